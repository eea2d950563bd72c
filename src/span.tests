fn Span.numbers(self) -> List<u32> { List.filled_by(@count(), index => @nth(index)) }

// Small spans close to zero, on either side of it, so that they often meet and wrap.
type Near = Int where -12 <= it <= 12
type Length = u32 where it <= 24
type SmallShift = u8 where it <= 3
data Small { first: Near, length: Length, shift: SmallShift }

fn Small.span(self) -> Span { Span(u32.wrap(@first), @length, u32(1) << @shift) }

// The same, with any small step.
type SmallStep = u32 where 1 <= it <= 12
data Stepped { first: Near, length: Length, step: SmallStep }

fn Stepped.span(self) -> Span { Span(u32.wrap(@first), @length, @step) }

fn Span.is_exactly(self, numbers: [u32]) -> Bool {
  @count() <= numbers.size and Set.of(@numbers()) == Set.of(numbers)
}

test "a span has the numbers that it lists" (small: Stepped, near: Near) {
  expect small.span().has(u32.wrap(near)) == small.span().numbers().has(u32.wrap(near))
}

test "arithmetic gains no numbers and loses none" (small: Small, addend: u32, count: Shift) {
  span = small.span()
  expect span.plus(addend).is_exactly(span.numbers().map(n => n +% addend))
  expect span.shifted_left(count).is_exactly(span.numbers().map(n => n <<% count))
  if not span.wraps() {
    expect span.shifted_right(count).is_exactly(span.numbers().map(n => n >> count))
  }
}

test "a product is exact, or else is no bound" (small: Stepped, factor: u32) {
  span = small.span()
  product = span.times(factor)
  expect product.is_exactly(span.numbers().map(n => n *% factor)) or product.is_unbounded()
  if 0 < factor < 1 << 26 { expect product.count() == span.count() }
}

test "dropping low bits gains no numbers, or else forgets the span" (
  small: Stepped,
  bits: SmallShift,
) {
  span = small.span().plus(12)
  shifted = span.shifted_right(bits)
  mask = 0xff & ~low_bits(bits)
  is_even = span.step.is_power_of_two() or span.step % (u32(1) << bits) == 0
  if is_even {
    expect shifted.is_exactly(span.numbers().map(n => n >> bits))
    expect span.masked(mask).is_exactly(span.numbers().map(n => n & mask))
  } else {
    expect shifted == anything and span.masked(mask) == anything.masked(mask)
  }
}

// The bits that are left when some are cleared at each end.
fn adjacent_bits(low: Shift, high: Shift) -> u32 { (u32.max_value() >> high) & ~low_bits(low) }

test "a mask gains no numbers, unless its results wrap around" (small: Small, addend: u32) {
  span = small.span().plus(addend)
  for low in 0..32 {
    for high in 0..32 {
      mask = adjacent_bits(Shift(low), Shift(high))
      results = span.numbers().map(n => n & mask)
      if results.is_sorted() { expect span.masked(mask).is_exactly(results) }
    }
  }
}

test "a masked field keeps its bounds when it's shifted right" {
  for low in 0..32 {
    for high in 0..32 {
      mask = adjacent_bits(Shift(low), Shift(high))
      if mask == u32.max_value() { continue }
      for count in 0..32 {
        field = anything.masked(mask).shifted_right(Shift(count))
        expect (field.first, field.last()) == (0, mask >> count)
      }
    }
  }

  expect anything.shifted_right(30) == anything
}

test "a union has the numbers of both, and no others" (a: Stepped, b: Stepped) {
  if a.span().union(b.span()) is some(both) {
    expect both.is_exactly(a.span().numbers() + b.span().numbers())
  }
}

test "narrowing keeps just the numbers in the range" (small: Stepped, low: Near, high: Near) {
  if low > high { return }
  kept = small.span().numbers().filter(n => low <= i32.wrap(n) <= high)
  narrowed = small.span().within(u32.wrap(low), u32.wrap(high))
  expect (narrowed.map(span => span.numbers()) else []) == kept
}

test "spreading has each number of the range that's in step" (
  small: Stepped,
  low: Near,
  high: Near,
) {
  span = small.span()
  if low > high or span.count() == 1 { return }
  in_step = List
    .filled_by(high - low + 1, index => low + index)
    .filter(n => (n - small.first) % span.step == 0)
    .map(n => u32.wrap(n))
  match span.spread_over(u32.wrap(low), u32.wrap(high)) {
    some(spread) => expect spread.numbers() == in_step
    none => expect not in_step.any(n => span.has(n))
  }
}

test "no operation loses a number" (
  first: u32,
  length: u32,
  shift: Shift,
  step: Step?,
  pick: u32,
  a: u32,
  b: u32,
) {
  span = Span(first, length, step else (u32(1) << shift))
  number = span.nth(pick % span.count())
  count: Shift = u8(a & 31)
  expect span.times(a).has(number *% a)
  expect span.shifted_left(count).has(number <<% count)
  expect span.shifted_right(count).has(number >> count)
  expect span.masked(a).has(number & a)
  expect span.without(a).has(number) or number == a
  expect (try span.within(number -% a / 2, number +% b / 2)).has(number)
}

test "ranges that touch are joined, and those with a gap aren't" {
  expect Span.between(0, 1).union(Span.between(2, 5)) == Span.between(0, 5)
  expect Span.between(1, 4).union(Span.single(0)) == Span.between(0, 4)
  expect Span.between(0, 5).union(Span.between(6, u32.max_value())) == anything
  expect Span.between(0, 1).union(Span.between(3, 5)) is none
  expect Span.single(0).union(Span.single(1)) is none
}

test "a mask bounds a number, without loosening a bound that it has" {
  expect anything.masked(0x1c).numbers() == [0, 4, 8, 12, 16, 20, 24, 28]
  expect anything.shifted_left(2).masked(0xf).numbers() == [0, 4, 8, 12]
  expect Span.between(0, 5).masked(0xff) == Span.between(0, 5)
  expect anything.masked(0b101) == anything
}

test "a number is only left out at an end" {
  expect Span.between(0, 5).without(5) == Span.between(0, 4)
  expect Span.between(0, 5).without(0) == Span.between(1, 5)
  expect Span.between(0, 5).without(3) == Span.between(0, 5)
}
