type Near = Int where -12 <= it <= 12
type Steps = u32 where it <= 6
type SmallStep = u32 where 1 <= it <= 5
data Piece { first: Near, steps: Steps, step: SmallStep }

fn Piece.span(self) -> Span { Span.between(0, @steps).times(@step).plus(u32.wrap(@first)) }

test "each number outside the gap came from some piece" (first: Piece, more: List<Piece>) {
  var joined = Patchy { hull: first.span() }
  for piece in more { joined = try joined.join(Patchy { hull: piece.span() }) }
  for index in 0..joined.hull.count() {
    number = joined.hull.nth(index)
    if joined.gap_after < number -% joined.hull.first < joined.gap_before { continue }
    expect first.span().has(number) or more.any(piece => piece.span().has(number))
  }
}

test "a range that's cut in three is whole again in any order" (whole: Piece) {
  span = whole.span()
  for a in 1..span.count() {
    for b in a + 1..span.count() {
      cuts = [(0, a), (a, b), (b, span.count())]
      parts = cuts
        .filter_map(((from, to)) => span.within(span.nth(from), span.nth(to - 1)))
        .map(hull => Patchy { hull })
      for (x, y, z) in [(0, 1, 2), (0, 2, 1), (1, 0, 2), (1, 2, 0), (2, 0, 1), (2, 1, 0)] {
        expect (try parts[x].join(parts[y])).join(parts[z]) == Patchy { hull: span }
      }
    }
  }
}
