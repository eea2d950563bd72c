// Sets of evenly spaced 32-bit numbers, such as the indexes that pass a bounds check, or the
// addresses of a table's entries.
//
// No operation loses a number. They also try not to gain any, since a spare number would become a
// spare target of a jump, and whatever is there would be decoded.

pub type Shift = u8 where it < 32

type Step = u32 where 1 <= it <= largest_step

const largest_step: u32 = 1 << 31

// The numbers from `first` to `first + length`, `step` apart. They wrap at 2^32, so a range of
// signed numbers is a span too. `Span.new` gives each set just one form.
pub type Span { pub readonly first: u32, pub readonly length: u32, pub readonly step: Step }
  where length % step == 0, length != 0 or step == largest_step

pub const anything = Span.between(0, u32.max_value())

// Rounds the length down to a whole number of steps.
fn Span.new(first: u32, length: u32, step: Step) -> Span {
  claim every number: u32 { result.has(number) == is_among(first, length, step, number) }

  if length < step { return Span.single(first) }
  rounded = length - length % step
  Span { first: if rounded +% step == 0 { first % step } else { first }, length: rounded, step }
}

// One number is given the largest step, so that it's wide enough for any slot.
pub fn Span.single(number: u32) -> Span { Span { first: number, length: 0, step: largest_step } }

pub fn Span.between(first: u32, last: u32) -> Span {
  claim every number: u32 { result.has(number) == (number -% first <= last -% first) }

  Span(first, last -% first, 1)
}

pub fn Span.number(self) -> u32? {
  if @length == 0 { @first } else { none }
}

pub fn Span.last(self) -> u32 { @first +% @length }

pub fn Span.count(self) -> Int { Int(@length / @step) + 1 }

pub fn Span.nth(self, index: Size) -> u32 {
  require index < @count()
  claim @has(result)

  @first +% u32(index) * @step
}

pub spec fn Span.index_of(self, number: u32) -> Int { (number -% @first) / @step }

// Counting through a span finds each of its numbers.
pub proof fn Span.lists(self, number: u32) {
  require @has(number)
  claim @index_of(number) < @count() and @nth(@index_of(number)) == number
}

// Whether the span goes all the way around, so that it only says how its numbers are aligned.
pub fn Span.is_unbounded(self) -> Bool { @length +% @step == 0 }

// Whether there are numbers between those of the span.
pub fn Span.is_spaced(self) -> Bool { @spacing() > 1 }

pub fn Span.has(self, number: u32) -> Bool { is_among(@first, @length, @step, number) }

fn is_among(first: u32, length: u32, step: Step, number: u32) -> Bool {
  distance = number -% first
  distance <= length and distance % step == 0
}

pub fn Span.plus(self, addend: u32) -> Span {
  claim every number: u32 {
    if @has(number) { result.has(number +% addend) }
  }

  Span(@first +% addend, @length, @step)
}

// Products that go more than once around aren't evenly spaced, unless the factor is a power of two.
pub fn Span.times(self, factor: u32) -> Span {
  claim every number: u32 {
    if @has(number) { result.has(number *% factor) }
  }

  // A product never has more slots than its index, so it has none between them.
  claim result.is_unbounded() or result.count() <= @count()

  first = @first *% factor
  if @length == 0 { return Span.single(first) }
  if @length.checked_mul(factor) is some(length) and Step.of(@step * factor) is some(step) {
    prove every number: u32 {
      if @has(number) { is_among(first, length, step, number *% factor) }
    } by {
      multiplying_keeps(@first, @length, @step, factor, number)
    }

    return Span(first, length, step)
  }

  if not factor.is_power_of_two() { return anything }

  // With no step, only the low bits are left, which all the numbers share.
  prove every number: u32 {
    if @has(number) {
      is_aligned(number *% factor -% first, @step.trailing_zeros() + factor.trailing_zeros())
    }
  } by {
    product_is_aligned(@first, @step, factor, number)
  }

  shift = Shift.of(@step.trailing_zeros() + factor.trailing_zeros()) else return Span.single(first)
  Span(first, u32.max_value(), u32(1) << shift)
}

pub fn Span.shifted_left(self, count: Shift) -> Span {
  claim every number: u32 {
    if @has(number) { result.has(number <<% count) }
  }

  @times(u32(1) << count)
}

// A shift alone isn't taken for a bounds check, so an unknown number stays that way.
pub fn Span.shifted_right(self, count: Shift) -> Span {
  claim every number: u32 {
    if @has(number) { result.has(number >> count) }
  }

  if self == anything or @wraps() or not @stays_even_without(count) { return anything }
  first = @first >> count
  Span(first, (@last() >> count) - first, max(@step >> count, 1))
}

// The results of `and`. A mask with a gap in it leaves numbers that aren't evenly spaced.
pub fn Span.masked(self, mask: u32) -> Span {
  claim every number: u32 {
    if @has(number) { result.has(number & mask) }
  }

  if @length == 0 or mask == 0 { return Span.single(@first & mask) }
  zeros = Shift(mask.trailing_zeros())
  filled = mask | low_bits(zeros)
  if filled & (filled +% 1) != 0 { return anything }

  // If the bits above the mask are the same in all the numbers, the results are in order.
  step = max(@step, u32(1) << zeros)
  if @length <= filled - (@first & filled) and @stays_even_without(zeros) {
    prove every number: u32 {
      if @has(number) {
        is_among(@first & mask, (@last() & mask) -% (@first & mask), step, number & mask)
      }
    } by {
      masking_keeps(@first, @length, @step, zeros, mask, number)
    }

    return Span(@first & mask, (@last() & mask) - (@first & mask), step)
  }

  prove every number: u32 { is_among(0, mask, u32(1) << zeros, number & mask) }

  if not @step.is_power_of_two() { return Span(0, mask, u32(1) << zeros) }
  prove every number: u32 {
    if @has(number) { is_among((@first & mask) % step, mask, step, number & mask) }
  } by {
    masking_aligns(@first, Shift(@step.trailing_zeros()), zeros, mask, number)
  }

  Span((@first & mask) % step, mask, step)
}

// Whether the numbers are still evenly spaced once their lowest bits are dropped.
fn Span.stays_even_without(self, bits: Shift) -> Bool {
  @step.is_power_of_two() or @step & low_bits(bits) == 0
}

// Keeps the numbers from `low` up to `high`, which may wrap. Returns none if there aren't any.
pub fn Span.within(self, low: u32, high: u32) -> Span? {
  claim every number: u32 {
    if @has(number) and number -% low <= high -% low { result is some(kept) and kept.has(number) }
  }

  // These count from `low`. If `end` is before `start`, the span leaves the range and comes back.
  limit = high -% low
  start = @first -% low
  end = start +% @length
  is_in_two_parts = end < start and start <= limit
  if is_in_two_parts and not @step.is_power_of_two() { return self }

  first = if end < start { end % @step } else { start }
  last = if is_in_two_parts { limit } else { min(end, limit) }
  prove every number: u32 {
    if @has(number) and number -% low <= limit {
      first <= number -% low <= last and (number -% low - first) % @step == 0
    }
  } by {
    narrowing_keeps(start, @length, @step, limit, number -% @first)
  }

  if first > last { return none }
  if last - first >= @length { self } else { Span(low +% first, last - first, @step) }
}

// Like `within`, but carries on in step as far as both ends of the range.
pub fn Span.spread_over(self, low: u32, high: u32) -> Span? {
  claim every number: u32 {
    if @has(number) and number -% low <= high -% low { result is some(all) and all.has(number) }
  }

  inside = try @within(low, high)
  (start, limit) = (inside.first -% low, high -% low)
  if start > limit or inside.length > limit - start { return Span.between(low, high) }
  prove every number: u32 {
    if inside.has(number) {
      is_among(low +% start % @step, limit - start % @step, @step, number)
    }
  } by {
    spreading_keeps(start, number -% inside.first, @step)
  }

  Span(low +% start % @step, limit - start % @step, @step)
}

// Has each number that both spans do. Returns none if there aren't any.
pub fn Span.overlap(self, other: Span) -> Span? {
  claim every number: u32 {
    if @has(number) and other.has(number) { result is some(kept) and kept.has(number) }
  }

  // The one with the wider step is cut to the other's ends.
  if @step < other.step {
    other.within(@first, @last())
  } else {
    @within(other.first, other.last())
  }
}

// Leaves out a number if it's at either end.
pub fn Span.without(self, number: u32) -> Span {
  claim every other: u32 {
    if @has(other) and other != number { result.has(other) }
  }

  if @length == 0 or @is_unbounded() or (number != @first and number != @last()) { return self }
  Span(if number == @first { @first +% @step } else { @first }, @length - @step, @step)
}

// Returns none unless the numbers of the two make one span, with no others between them.
pub fn Span.union(self, other: Span) -> Span? {
  claim if result is some(both) {
    every number: u32 { both.has(number) == (@has(number) or other.has(number)) }
  }

  if @includes(other) { return self }
  if other.includes(self) { return other }
  @continued_by(other) else other.continued_by(self)
}

// The shortest span that starts where one of the two does, and has both. Returns none if that would
// take more than a full turn.
pub fn Span.hull(self, other: Span) -> Span? {
  claim if result is some(both) {
    every number: u32 {
      if @has(number) or other.has(number) { both.has(number) }
    }
  }

  forward = @stretched_over(other) else return other.stretched_over(self)
  backward = other.stretched_over(self) else return forward
  if forward.length <= backward.length { forward } else { backward }
}

fn Span.stretched_over(self, other: Span) -> Span? {
  claim if result is some(both) {
    every number: u32 {
      if @has(number) or other.has(number) { both.has(number) }
    }
  }

  distance = other.first -% @first
  if other.length > ~distance { return none }
  length = max(@length, distance +% other.length)
  if length == 0 { return self }
  Span(@first, length, try Step.of(distance.gcd(@spacing()).gcd(other.spacing())))
}

pub fn Span.includes(self, other: Span) -> Bool {
  claim every number: u32 {
    if result and other.has(number) { @has(number) }
  }

  prove every number: u32 {
    if @is_unbounded() and ((other.first -% @first) + (number -% other.first)) % @step == 0 {
      @has(number)
    }
  } by {
    multiples((other.first -% @first) + (number -% other.first), 1 << 32, @step)
  }

  other.spacing() % @step == 0
    and @has(other.first)
    and (@is_unbounded() or other.length <= @length - (other.first -% @first))
}

// Joins on a span that starts inside this one, or one step after it.
fn Span.continued_by(self, other: Span) -> Span? {
  claim if result is some(both) {
    every number: u32 { both.has(number) == (@has(number) or other.has(number)) }
  }

  if @step != other.step and @length != 0 and other.length != 0 { return none }
  step = min(@step, other.step)
  distance = other.first -% @first
  if distance % step != 0 { return none }
  if distance > @length and distance - @length > step { return none }
  prove every number: u32 {
    if other.length <= ~distance or step.is_power_of_two() {
      is_among(@first, joined_length(@length, distance, other.length), step, number)
        == (@has(number) or other.has(number))
    }
  } by {
    joining_is_exact(@length, distance, other.length, step, number -% @first)
  }

  if other.length <= ~distance {
    return Span(@first, max(@length, distance + other.length), step)
  }

  // After a full turn, only a power of two comes back to the same numbers.
  if step.is_power_of_two() { Span(@first, u32.max_value(), step) } else { none }
}

// The step, or 0 for one number, which fits in with any step.
fn Span.spacing(self) -> u32 {
  if @length == 0 { 0 } else { @step }
}

fn Span.wraps(self) -> Bool { @last() < @first }

fn low_bits(count: Shift) -> u32 { (u32(1) << count) - 1 }

// The rest of this file is lemmas about plain numbers.
proof fn multiples(a: Int, b: Int, step: Int) {
  require a >= 0, b >= 0, step > 0, a % step == 0, b % step == 0
  claim (a + b) % step == 0
  claim if a > b { (a - b) % step == 0 and a - b >= step }
}

proof fn multiple_of_multiple(number: Int, wide: Int, narrow: Int) {
  require number >= 0, wide > 0, narrow > 0, number % wide == 0, wide % narrow == 0
  claim number % narrow == 0
}

proof fn power_of_two_divides(step: u32) {
  require step.is_power_of_two()
  claim (1 << 32) % step == 0
}

proof fn multiplying_keeps(first: u32, length: u32, step: Step, factor: u32, number: u32) {
  require length * factor < 1 << 32, 1 <= step * factor <= largest_step
  require is_among(first, length, step, number)
  claim is_among(first *% factor, u32(length * factor), u32(step * factor), number *% factor)

  spec distance = number -% first
  mul_monotonic(distance, length, factor)
}

// Whether the lowest `zeros` bits are 0. That may be more bits than there are.
spec fn is_aligned(number: u32, zeros: Int) -> Bool {
  if 0 <= zeros < 32 { number % (u32(1) << zeros) == 0 } else { number == 0 }
}

proof fn product_is_aligned(first: u32, step: Step, factor: u32, number: u32) {
  require factor.is_power_of_two(), (number -% first) % step == 0
  claim is_aligned(
    number *% factor -% first *% factor,
    step.trailing_zeros() + factor.trailing_zeros(),
  )

  spec shift = Shift(step.trailing_zeros())
  spec count = Shift(factor.trailing_zeros())
  shifting_aligns(first, shift, count, number)
}

proof fn shifting_aligns(first: u32, shift: Shift, count: Shift, number: u32) {
  require (number -% first) % (u32(1) << shift) == 0
  claim is_aligned((number <<% count) -% (first <<% count), shift + count) by bits
}

proof fn masking_keeps(first: u32, length: u32, step: Step, zeros: Shift, mask: u32, number: u32) {
  spec filled = mask | low_bits(zeros)
  spec last = first +% length

  require mask & low_bits(zeros) == 0, filled & (filled +% 1) == 0
  require length <= filled -% (first & filled), is_among(first, length, step, number)
  require step.is_power_of_two() or step & low_bits(zeros) == 0

  claim is_among(
    first & mask,
    (last & mask) -% (first & mask),
    max(step, u32(1) << zeros),
    number & mask,
  )

  masking_keeps_order(first, length, zeros, mask, number)
  if step >= u32(1) << zeros { multiple_of_multiple(number -% first, step, u32(1) << zeros) }
}

proof fn masking_keeps_order(first: u32, length: u32, zeros: Shift, mask: u32, number: u32) {
  spec filled = mask | low_bits(zeros)
  spec distance = (number & mask) -% (first & mask)

  require mask & low_bits(zeros) == 0, filled & (filled +% 1) == 0
  require length <= filled -% (first & filled), number -% first <= length

  claim distance <= ((first +% length) & mask) -% (first & mask) by bits
  claim distance % (u32(1) << zeros) == 0 by bits
  claim if (number -% first) % (u32(1) << zeros) == 0 { distance == number -% first } by bits
}

proof fn masking_aligns(first: u32, shift: Shift, zeros: Shift, mask: u32, number: u32) {
  spec step = u32(1) << max(shift, zeros)

  require mask & low_bits(zeros) == 0, (number -% first) % (u32(1) << shift) == 0

  claim is_among((first & mask) % step, mask, step, number & mask) by bits
}

// A span starts at `start`, and one of its numbers is `distance` after that and at most `limit`.
proof fn narrowing_keeps(start: u32, length: u32, step: Step, limit: u32, distance: u32) {
  spec end = start +% length
  spec number = start +% distance
  spec first = if end < start { end % step } else { start }

  require length % step == 0, distance <= length, distance % step == 0, number <= limit
  require end >= start or start > limit or step.is_power_of_two()

  claim first <= number and (number - first) % step == 0

  if end < start {
    multiples(length, distance, step)
    spec steps = (length - distance) / step
    if number < start {
      division_is_unique(end, step, number / step + steps, number % step)
    } else {
      power_of_two_divides(step)
    }
  }
}

proof fn spreading_keeps(start: Int, distance: Int, step: Int) {
  require start >= 0, distance >= 0, step > 0, distance % step == 0
  claim (start - start % step + distance) % step == 0
}

spec fn joined_length(length: u32, distance: u32, other_length: u32) -> u32 {
  if other_length > ~distance { u32.max_value() } else { max(length, distance +% other_length) }
}

// One span starts at 0 and the other at `distance`.
proof fn joining_is_exact(length: u32, distance: u32, other_length: u32, step: Step, number: u32) {
  require length % step == 0, other_length % step == 0, distance % step == 0
  require distance <= length or distance - length <= step
  require other_length <= ~distance or step.is_power_of_two()

  claim is_among(0, joined_length(length, distance, other_length), step, number)
    == (is_among(0, length, step, number) or is_among(distance, other_length, step, number))

  if is_among(distance, other_length, step, number) {
    multiples(number -% distance, distance, step)
    if number < distance { power_of_two_divides(step) }
  }
}
