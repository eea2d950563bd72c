type Small = u32 where it <= 6

test "a number joins alike, whether it's a literal or loaded from the image" (
  number: Small,
  first: Small,
  length: Small,
) {
  image = Image { base: 0, bytes: [u8(number)] }
  literal = Content.plain(constant(number))
  loaded = Content.plain(constant(0).load(image, :byte))
  range = Content.plain(:among(Span.between(first, first + length)))
  expect loaded.join(image, range) == literal.join(image, range)
  expect range.join(image, loaded) == range.join(image, literal)
}
