// Numbers close to zero, on either side of it, so that they often meet and wrap.
type Near = Int where -30 <= it <= 30
type Few = List<Near> where it.size <= 8
type Factor = u32 where 1 <= it <= 9

fn excluding(numbers: [Int]) -> Exclusions {
  var exclusions = nothing_excluded
  for number in numbers {
    exclusions = exclusions.with_all_but(range(number + 1, number - 1))
  }

  exclusions
}

fn range(first: Int, last: Int) -> Span { Span.between(u32.wrap(first), u32.wrap(last)) }

// The ends of a range once it's trimmed.
fn Exclusions.ends(self, first: Int, last: Int) -> (Int, Int)? {
  trimmed = try @trim(range(first, last))
  (Int(i32.wrap(trimmed.first)), Int(i32.wrap(trimmed.last())))
}

fn plain_ends(numbers: [Int], first: Int, last: Int) -> (Int, Int)? {
  left = List.filled_by(last - first + 1, index => first + index).filter(n => not numbers.has(n))
  (try left.first(), try left.last())
}

test "trimming cuts just what's ruled out at the ends" (numbers: Few, a: Near, b: Near) {
  (first, last) = (min(a, b), max(a, b))
  expect excluding(numbers).ends(first, last) == plain_ends(numbers, first, last)
}

test "each operation on exclusions is exact, and gives a set just one form" (
  ours: Few,
  theirs: Few,
  by: Near,
) {
  expect excluding(ours).union(excluding(theirs)) == excluding(theirs + ours)
  expect excluding(ours).common(excluding(theirs)) == excluding(ours.filter(n => theirs.has(n)))
  expect excluding(ours).plus(u32.wrap(by)) == excluding(ours.map(n => n + by))
  expect excluding(ours).within(range(by, 40)) == excluding(ours.filter(n => n >= by))
  expect excluding(ours).within(anything) == excluding(ours)
}

test "a product is ruled out just if its number is" (numbers: Few, factor: Factor, near: Near) {
  product = near * factor
  expect (excluding(numbers).times(range(-30, 30), factor).ends(product, product) is none)
    == numbers.has(near)
}

test "past the limit on stretches, a trimmed end is right or else isn't given" (
  numbers: List<Near>,
  a: Near,
  b: Near,
) {
  many = List.filled_by(max_stretches, index => 100 + 10 * index) + numbers
  (first, last) = (min(a, b), max(a, b))
  expect excluding(many).size() <= max_stretches
  if excluding(many).ends(first, last) is some(ends) {
    expect ends == plain_ends(many, first, last)
  }

  expect excluding(many).ends(-99, 999) == (-99, 999)
}

test "trimming leaves nothing if everything is ruled out" {
  expect nothing_excluded.with_all_but(range(0, 1)).with_all_but(range(5, 6)).ends(0, 9) is none
}
