import random

type Small = u32 where it <= 6

test "a number joins alike, whether it's a literal or loaded from the image" (
  number: Small,
  first: Small,
  length: Small,
) {
  image = Image { base: 0, bytes: [u8(number)] }
  literal = Content.plain(constant(number))
  loaded = Content.plain(constant(0).load(image, :byte))
  range = Content.plain(:among(Span.between(first, first + length)))
  expect loaded.join(image, range) == literal.join(image, range)
  expect range.join(image, loaded) == range.join(image, literal)
}

fn random_content(image: Image, edit rng: random.Rng) -> Content {
  starts = [unknown, constant(u32(rng.below(8))), constant(u32(rng.below(8))).load(image, :byte)]
  var content = Content.plain(starts[rng.below(starts.size)])
  for _ in 0..rng.below(4) {
    number = (if rng.chance(0.2) { u32(1) << 31 } else { 0 }) +% u32.wrap(rng.below(10) - 2)
    content = match rng.below(7) {
      0 => :plain(content.as_address(image, 1).load(image, :byte))
      1 | 2 => {
        operator = Operator.all[rng.below(Operator.all.size)]
        content.computed(image, operator, :plain(constant(number)))
      }
      else => content.narrowed(image, Condition.all[rng.below(Condition.all.size)], number)
    }
  }

  content
}

// The tracker doesn't walk an edge again just because the place that it leads to has changed.
test "joining a path's content again can only narrow a gap" (seed: Int) {
  image = Image { base: 0, bytes: [0, 1, 2, 4, 4, 7] }
  var rng = random.new(seed)
  paths = List.filled_by(2 + rng.below(3), _ => random_content(image, edit rng))
  var all = paths[0]
  for path in paths { all = all.join(image, path) }
  for path in paths {
    again = all.join(image, path)
    expect again == all or (all is :patchy(patchy) and again.as_patchy()?.hull == patchy.hull)
  }
}

test "a span that only says how its numbers are aligned keeps what it has, and is kept" {
  image = Image { base: 0, bytes: [8, 0] }
  aligned = Content.plain(:among(anything.shifted_left(2)))
  expect aligned.join(image, :plain(constant(0).load(image, :half))) == aligned

  hull = Span.between(0, 0x8000_0007)
  wide = Content.patchy(Patchy { hull, gap_after: 0x8000_0005, gap_before: 0x8000_0007 })
  expect wide.join(image, :checked(0x8000_0000, anything.shifted_left(31), :index)) == wide
}
