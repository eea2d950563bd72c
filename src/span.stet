// Sets of evenly spaced 32-bit numbers, such as the indexes that pass a bounds check, or the
// addresses of a table's entries.
//
// No operation loses a number. They also try not to gain any, since a spare number would become a
// spare target of a jump, and whatever is there would be decoded.

pub type Shift = u8 where it < 32

// The numbers from `first` to `first + length` in steps of `1 << shift`. They wrap at 2^32, so a
// range of signed numbers is a span too. `Span.new` gives each set just one form.
pub type Span { pub readonly first: u32, pub readonly length: u32, pub readonly shift: Shift }
  where length & low_bits(shift) == 0

pub const anything = Span.between(0, u32.max_value())

// Rounds the length down to a whole number of steps.
fn Span.new(first: u32, length: u32, shift: Shift) -> Span {
  low = low_bits(shift)
  if length <= low { return Span.single(first) }
  Span { first: if length >= ~low { first & low } else { first }, length: length & ~low, shift }
}

// One number is given the largest step, so that it fits any other.
pub fn Span.single(number: u32) -> Span { Span { first: number, length: 0, shift: 31 } }

pub fn Span.between(first: u32, last: u32) -> Span { Span(first, last -% first, 0) }

pub fn Span.number(self) -> u32? {
  if @length == 0 { @first } else { none }
}

pub fn Span.last(self) -> u32 { @first +% @length }

pub fn Span.count(self) -> Int { Int(@length >> @shift) + 1 }

pub fn Span.step(self) -> u32 { u32(1) << @shift }

pub fn Span.nth(self, index: Size) -> u32 {
  require index < @count()

  @first +% (u32(index) << @shift)
}

// Whether the span goes all the way around, so that it only says how its numbers are aligned.
pub fn Span.is_unbounded(self) -> Bool { @length == ~low_bits(@shift) }

pub fn Span.has(self, number: u32) -> Bool {
  distance = number -% @first
  distance <= @length and distance & low_bits(@shift) == 0
}

pub fn Span.plus(self, addend: u32) -> Span { Span(@first +% addend, @length, @shift) }

pub fn Span.shifted_left(self, count: Shift) -> Span {
  first = @first <<% count
  shift = Shift.of(@shift + count) else return Span.single(first)
  overflows = @length > u32.max_value() >> count
  Span(first, if overflows { u32.max_value() } else { @length <<% count }, shift)
}

// A shift alone isn't taken for a bounds check, so an unbounded span stays that way.
pub fn Span.shifted_right(self, count: Shift) -> Span {
  if @is_unbounded() or @wraps() { return anything }
  first = @first >> count
  Span(first, (@last() >> count) - first, if @shift > count { @shift - count } else { 0 })
}

// The results of `and`. A mask with a gap in it leaves numbers that aren't evenly spaced.
pub fn Span.masked(self, mask: u32) -> Span {
  if @length == 0 or mask == 0 { return Span.single(@first & mask) }
  filled = mask | (mask - 1)
  if filled & (filled +% 1) != 0 { return anything }

  shift = max(@shift, Shift(mask.trailing_zeros()))
  if not @wraps() and @last() <= filled {
    Span(@first & mask, (@last() & mask) - (@first & mask), shift)
  } else {
    Span(@first & mask & low_bits(shift), mask, shift)
  }
}

// Keeps the numbers from `low` up to `high`, which may wrap. Returns none if there aren't any.
pub fn Span.within(self, low: u32, high: u32) -> Span? {
  // These count from `low`. If `end` is before `start`, the span leaves the range and comes back.
  limit = high -% low
  start = @first -% low
  end = start +% @length
  first = if end < start { start & low_bits(@shift) } else { start }
  last = if end < start and start <= limit { limit } else { min(end, limit) }
  if first > last { return none }
  if last - first >= @length { self } else { Span(low +% first, last - first, @shift) }
}

// Leaves out a number if it's at either end.
pub fn Span.without(self, number: u32) -> Span {
  if @length == 0 or @is_unbounded() or (number != @first and number != @last()) { return self }
  Span(if number == @first { @first +% @step() } else { @first }, @length - @step(), @shift)
}

// Returns none unless the numbers of the two make one span, with no others between them.
pub fn Span.union(self, other: Span) -> Span? {
  if @includes(other) { return self }
  if other.includes(self) { return other }
  @continued_by(other) else other.continued_by(self)
}

fn Span.includes(self, other: Span) -> Bool {
  other.shift >= @shift
    and @has(other.first)
    and (@is_unbounded() or other.length <= @length - (other.first -% @first))
}

// Joins on a span that starts inside this one, or one step after it.
fn Span.continued_by(self, other: Span) -> Span? {
  if @shift != other.shift and @length != 0 and other.length != 0 { return none }
  shift = min(@shift, other.shift)
  distance = other.first -% @first
  if distance & low_bits(shift) != 0 { return none }
  if distance > @length and distance - @length > u32(1) << shift { return none }

  // Anything longer than a full turn is unbounded.
  Span(@first, max(@length, distance.saturating_add(other.length)), shift)
}

fn Span.wraps(self) -> Bool { @last() < @first }

fn low_bits(count: Shift) -> u32 { (u32(1) << count) - 1 }
