// Sets of evenly spaced 32-bit numbers, such as the indexes that pass a bounds check, or the
// addresses of a table's entries.
//
// No operation loses a number. They also try not to gain any, since a spare number would become a
// spare target of a jump, and whatever is there would be decoded.

pub type Shift = u8 where it < 32

// The numbers from `first` to `first + length` in steps of `1 << shift`. They wrap at 2^32, so a
// range of signed numbers is a span too. `Span.new` gives each set just one form.
pub type Span { pub readonly first: u32, pub readonly length: u32, pub readonly shift: Shift }
  where length & low_bits(shift) == 0, length != 0 or shift == 31

pub const anything = Span.between(0, u32.max_value())

// Rounds the length down to a whole number of steps.
fn Span.new(first: u32, length: u32, shift: Shift) -> Span {
  claim every number: u32 { result.has(number) == is_among(first, length, shift, number) }

  low = low_bits(shift)
  prove every number: u32 {
    is_among(first, length, shift, number)
      == if length <= low {
        is_among(first, 0, 31, number)
      } else {
        is_among(if length >= ~low { first & low } else { first }, length & ~low, shift, number)
      }
  } by bits

  if length <= low { return Span.single(first) }
  Span { first: if length >= ~low { first & low } else { first }, length: length & ~low, shift }
}

// One number is given the largest step, so that it fits any other.
pub fn Span.single(number: u32) -> Span { Span { first: number, length: 0, shift: 31 } }

pub fn Span.between(first: u32, last: u32) -> Span {
  claim every number: u32 { result.has(number) == (number -% first <= last -% first) }

  Span(first, last -% first, 0)
}

pub fn Span.number(self) -> u32? {
  if @length == 0 { @first } else { none }
}

pub fn Span.last(self) -> u32 { @first +% @length }

pub fn Span.count(self) -> Int { Int(@length >> @shift) + 1 }

pub fn Span.step(self) -> u32 { u32(1) << @shift }

pub fn Span.nth(self, index: Size) -> u32 {
  require index < @count()
  claim @has(result)

  @first +% (u32(index) << @shift)
}

pub spec fn Span.index_of(self, number: u32) -> Int { (number -% @first) >> @shift }

// Counting through a span finds each of its numbers.
pub proof fn Span.lists(self, number: u32) {
  require @has(number)
  claim @index_of(number) < @count() and @nth(@index_of(number)) == number
}

// Whether the span goes all the way around, so that it only says how its numbers are aligned.
pub fn Span.is_unbounded(self) -> Bool { @length == ~low_bits(@shift) }

pub fn Span.has(self, number: u32) -> Bool { is_among(@first, @length, @shift, number) }

fn is_among(first: u32, length: u32, shift: Shift, number: u32) -> Bool {
  distance = number -% first
  distance <= length and distance & low_bits(shift) == 0
}

pub fn Span.plus(self, addend: u32) -> Span {
  claim every number: u32 {
    if @has(number) { result.has(number +% addend) }
  }

  Span(@first +% addend, @length, @shift)
}

pub fn Span.shifted_left(self, count: Shift) -> Span {
  claim every number: u32 {
    if @has(number) { result.has(number <<% count) }
  }

  first = @first <<% count
  if @shift + count >= 32 {
    // Only the low bits are left, which all the numbers share.
    prove every number: u32 {
      if @has(number) { number <<% count == first }
    }

    return Span.single(first)
  }

  shift: Shift = @shift + count
  length = if @length > u32.max_value() >> count { u32.max_value() } else { @length <<% count }
  prove every number: u32 {
    if @has(number) { is_among(first, length, shift, number <<% count) }
  } by {
    prove is_among(first, length, shift, number <<% count) by bits
  }

  Span(first, length, shift)
}

// A shift alone isn't taken for a bounds check, so an unknown number stays that way.
pub fn Span.shifted_right(self, count: Shift) -> Span {
  claim every number: u32 {
    if @has(number) { result.has(number >> count) }
  }

  if self == anything or @wraps() { return anything }
  first = @first >> count
  length = (@last() >> count) - first
  shift: Shift = if @shift > count { @shift - count } else { 0 }
  prove every number: u32 {
    if @has(number) { is_among(first, length, shift, number >> count) }
  } by {
    prove is_among(first, length, shift, number >> count) by bits
  }

  Span(first, length, shift)
}

// The results of `and`. A mask with a gap in it leaves numbers that aren't evenly spaced.
pub fn Span.masked(self, mask: u32) -> Span {
  claim every number: u32 {
    if @has(number) { result.has(number & mask) }
  }

  if @length == 0 or mask == 0 { return Span.single(@first & mask) }
  zeros = Shift(mask.trailing_zeros())
  filled = mask | low_bits(zeros)
  if filled & (filled +% 1) != 0 { return anything }

  shift = max(@shift, zeros)
  prove mask & low_bits(zeros) == 0
  if @length <= filled - (@first & filled) {
    // The bits above the mask are the same in all the numbers, so the results are in order.
    prove every number: u32 {
      if @has(number) {
        is_among(@first & mask, (@last() & mask) -% (@first & mask), shift, number & mask)
      }
    } by {
      masking_keeps(@first, @length, @shift, zeros, mask, number)
    }

    Span(@first & mask, (@last() & mask) - (@first & mask), shift)
  } else {
    prove every number: u32 {
      if @has(number) {
        is_among(@first & mask & low_bits(shift), mask, shift, number & mask)
      }
    } by {
      prove is_among(@first & mask & low_bits(shift), mask, shift, number & mask) by bits
    }

    Span(@first & mask & low_bits(shift), mask, shift)
  }
}

// Keeps the numbers from `low` up to `high`, which may wrap. Returns none if there aren't any.
pub fn Span.within(self, low: u32, high: u32) -> Span? {
  claim every number: u32 {
    if @has(number) and number -% low <= high -% low { result is some(kept) and kept.has(number) }
  }

  // These count from `low`. If `end` is before `start`, the span leaves the range and comes back.
  limit = high -% low
  start = @first -% low
  end = start +% @length
  first = if end < start { start & low_bits(@shift) } else { start }
  last = if end < start and start <= limit { limit } else { min(end, limit) }
  prove every number: u32 {
    if @has(number) and number -% low <= limit {
      first <= last and is_among(low +% first, last -% first, @shift, number)
    }
  } by bits

  if first > last { return none }
  if last - first >= @length { self } else { Span(low +% first, last - first, @shift) }
}

// Leaves out a number if it's at either end.
pub fn Span.without(self, number: u32) -> Span {
  claim every other: u32 {
    if @has(other) and other != number { result.has(other) }
  } by bits

  if @length == 0 or @is_unbounded() or (number != @first and number != @last()) { return self }
  Span(if number == @first { @first +% @step() } else { @first }, @length - @step(), @shift)
}

// Returns none unless the numbers of the two make one span, with no others between them.
pub fn Span.union(self, other: Span) -> Span? {
  claim if result is some(both) {
    every number: u32 { both.has(number) == (@has(number) or other.has(number)) }
  }

  if @includes(other) { return self }
  if other.includes(self) { return other }
  @continued_by(other) else other.continued_by(self)
}

// The shortest span that starts where one of the two does, and has both. Returns none if that would
// take more than a full turn.
pub fn Span.hull(self, other: Span) -> Span? {
  claim if result is some(both) {
    every number: u32 {
      if @has(number) or other.has(number) { both.has(number) }
    }
  }

  forward = @stretched_over(other) else return other.stretched_over(self)
  backward = other.stretched_over(self) else return forward
  if forward.length <= backward.length { forward } else { backward }
}

fn Span.stretched_over(self, other: Span) -> Span? {
  claim if result is some(both) {
    every number: u32 {
      if @has(number) or other.has(number) { both.has(number) }
    }
  }

  distance = other.first -% @first
  if other.length > ~distance { return none }
  length = max(@length, distance +% other.length)
  shift = Shift((distance | @step() | other.step()).trailing_zeros())
  prove shift <= @shift and shift <= other.shift and distance & low_bits(shift) == 0 by bits
  prove every number: u32 {
    if @has(number) or other.has(number) { is_among(@first, length, shift, number) }
  } by {
    if @has(number) {
      stretching_keeps(@first, @length, @shift, @first, length, shift, number)
    } else {
      stretching_keeps(other.first, other.length, other.shift, @first, length, shift, number)
    }
  }

  Span(@first, length, shift)
}

fn Span.includes(self, other: Span) -> Bool {
  claim every number: u32 {
    if result and other.has(number) { @has(number) }
  } by bits

  other.shift >= @shift
    and @has(other.first)
    and (@is_unbounded() or other.length <= @length - (other.first -% @first))
}

// Joins on a span that starts inside this one, or one step after it.
fn Span.continued_by(self, other: Span) -> Span? {
  claim if result is some(both) {
    every number: u32 { both.has(number) == (@has(number) or other.has(number)) }
  }

  if @shift != other.shift and @length != 0 and other.length != 0 { return none }
  shift = min(@shift, other.shift)
  distance = other.first -% @first
  if distance & low_bits(shift) != 0 { return none }
  if distance > @length and distance - @length > u32(1) << shift { return none }

  // Anything longer than a full turn is unbounded.
  length = if other.length > ~distance {
    u32.max_value()
  } else {
    max(@length, distance + other.length)
  }

  prove every number: u32 {
    is_among(@first, length, shift, number) == (@has(number) or other.has(number))
  } by {
    joining_is_exact(@length, distance, other.length, length, shift, number -% @first)
    prove (number -% @first) -% distance == number -% other.first by bits
  }

  Span(@first, length, shift)
}

fn Span.wraps(self) -> Bool { @last() < @first }

fn low_bits(count: Shift) -> u32 { (u32(1) << count) - 1 }

// These are about plain numbers, so that they can be proved a bit at a time.
proof fn masking_keeps(
  first: u32,
  length: u32,
  shift: Shift,
  zeros: Shift,
  mask: u32,
  number: u32,
) {
  spec filled = mask | low_bits(zeros)
  spec last = first +% length

  require mask & low_bits(zeros) == 0, filled & (filled +% 1) == 0
  require length <= filled -% (first & filled), is_among(first, length, shift, number)

  claim is_among(
    first & mask,
    (last & mask) -% (first & mask),
    max(shift, zeros),
    number & mask,
  ) by bits
}

proof fn stretching_keeps(
  first: u32,
  length: u32,
  shift: Shift,
  wide_first: u32,
  wide_length: u32,
  wide_shift: Shift,
  number: u32,
) {
  spec distance = first -% wide_first

  require wide_shift <= shift, distance & low_bits(wide_shift) == 0
  require length <= ~distance, distance +% length <= wide_length
  require is_among(first, length, shift, number)

  claim is_among(wide_first, wide_length, wide_shift, number) by bits
}

// One span starts at 0 and the other at `distance`, and `both` is the length of their union.
proof fn joining_is_exact(
  length: u32,
  distance: u32,
  other_length: u32,
  both: u32,
  shift: Shift,
  number: u32,
) {
  require length & low_bits(shift) == 0,
    other_length & low_bits(shift) == 0,
    distance & low_bits(shift) == 0
  require distance <= length or distance -% length <= low_bits(shift) +% 1
  require both
    == if other_length > ~distance {
      u32.max_value()
    } else {
      max(length, distance +% other_length)
    }

  claim if is_among(0, length, shift, number) { is_among(0, both, shift, number) } by bits
  claim if is_among(distance, other_length, shift, number) {
    is_among(0, both, shift, number)
  } by bits

  claim if is_among(0, both, shift, number) and number > length {
    is_among(distance, other_length, shift, number)
  } by bits
}
