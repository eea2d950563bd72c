// The numbers that comparisons have ruled out inside a register's range. A range can't leave those
// out, but a later check may put one at its end, where it mustn't be a table's slot.
import ./span { Span, anything }

data Stretch {
  low: u32,
  high: u32,
  is_certain: Bool = true,      // If not, there's no telling which of its numbers are ruled out.
  is_from_range: Bool = false,  // If not, they were ruled out one at a time.
} where low <= high

Stretch is Ordered

fn Stretch.has(self, number: u32) -> Bool { @low <= number <= @high }

// Past this many, the closest are taken together as one that isn't certain. Forgetting one instead
// could leave a spare slot.
const max_stretches = 16

// The stretches are sorted, and no two touch.
pub type Exclusions { stretches: List<Stretch> = [] }

Exclusions is Equal

pub const nothing_excluded = Exclusions {}

pub spec fn Exclusions.rules_out(self, number: u32) -> Bool { any_rules_out(@stretches, number) }

spec fn any_rules_out(stretches: [Stretch], number: u32) -> Bool {
  any stretch in stretches { stretch.is_certain and stretch.has(number) }
}

pub fn Exclusions.size(self) -> Size { @stretches.size }

pub fn Exclusions.is_empty(self) -> Bool { @stretches.is_empty() }

// Whether one stretch rules out the whole of a span.
pub fn Exclusions.cover(self, span: Span) -> Bool {
  claim every number: u32 {
    if result and span.has(number) { @rules_out(number) }
  }

  @stretches.any(
    each => each.is_certain and each.has(span.first) and span.length <= each.high - span.first
  )
}

// Also rules out all that's beyond the ends of a span.
pub fn Exclusions.with_all_but(self, span: Span) -> Exclusions {
  claim every number: u32 {
    if span.has(number) and not @rules_out(number) { not result.rules_out(number) }
  }

  if span.length == u32.max_value() { return self }
  var stretches = copy @stretches
  (first, last) = (span.last() +% 1, span.first -% 1)
  add_range(edit stretches, first, last, is_from_range: first != last)
  Exclusions.of(stretches)
}

pub fn Exclusions.without_ranges(self) -> Exclusions {
  Exclusions { stretches: @stretches.filter(each => not each.is_from_range) }
}

pub fn Exclusions.union(self, other: Exclusions) -> Exclusions {
  claim every number: u32 {
    if result.rules_out(number) { @rules_out(number) or other.rules_out(number) }
  }

  if other.is_empty() { self } else { Exclusions.of(@stretches + other.stretches) }
}

pub fn Exclusions.common(self, other: Exclusions) -> Exclusions {
  claim every number: u32 {
    if result.rules_out(number) { @rules_out(number) and other.rules_out(number) }
  }

  var stretches = List<Stretch>(), at = 0, other_at = 0
  while @stretches.get(at) is some(ours) and other.stretches.get(other_at) is some(theirs) {
    invariant every number: u32 {
      if any_rules_out(stretches, number) { @rules_out(number) and other.rules_out(number) }
    }

    (low, high) = (max(ours.low, theirs.low), min(ours.high, theirs.high))
    is_certain = ours.is_certain and theirs.is_certain
    if low <= high { stretches.push(Stretch { ..ours, low, high, is_certain }) }
    if ours.high < theirs.high { at += 1 } else { other_at += 1 }
  }

  Exclusions.of(stretches)
}

// Forgets all that's beyond the ends of a span.
pub fn Exclusions.within(self, span: Span) -> Exclusions {
  claim every number: u32 {
    if result.rules_out(number) { @rules_out(number) }
  }

  if @is_empty() or span == anything { return self }
  var range = List<Stretch>()
  add_range(edit range, span.first, span.last())
  @common(Exclusions.of(range))
}

pub fn Exclusions.plus(self, addend: u32) -> Exclusions {
  claim every number: u32 {
    if result.rules_out(number +% addend) { @rules_out(number) }
  }

  if addend == 0 { return self }
  var moved = List<Stretch>()
  for each in @stretches {
    invariant every number: u32 {
      if any_rules_out(moved, number +% addend) { @rules_out(number) }
    }

    add_range(
      edit moved,
      each.low +% addend,
      each.high +% addend,
      each.is_certain,
      each.is_from_range,
    )
  }

  Exclusions.of(moved)
}

// Whether the numbers of a span all have different products, which keep their order.
pub fn is_room_for(room: Span, factor: u32) -> Bool {
  factor > 0 and room.length.checked_mul(factor) is not none
}

// What's ruled out for the product of a number that's in `room`.
pub fn Exclusions.times(self, room: Span, factor: u32) -> Exclusions {
  require is_room_for(room, factor)
  claim every number: u32 {
    if room.has(number) and result.rules_out(number *% factor) { @rules_out(number) }
  }

  @plus(0 -% room.first).times_up_to(room.length, factor).plus(room.first *% factor)
}

fn Exclusions.times_up_to(self, last: u32, factor: u32) -> Exclusions {
  require factor > 0, last.checked_mul(factor) is not none
  claim every number in 0..=last {
    if result.rules_out(number *% factor) { @rules_out(number) }
  }

  var products = List<Stretch>()
  for each in @stretches {
    if each.low > last { break }
    products.push(Stretch { ..each, low: each.low * factor, high: min(each.high, last) * factor })
  }

  Exclusions.of(products)
}

// Cuts what's ruled out from both ends of a span. Returns none if that leaves nothing, or if it
// isn't certain where the span would end.
pub fn Exclusions.trim(self, span: Span) -> Span? {
  claim if result is some(trimmed) {
    every number: u32 {
      if span.has(number) and not @rules_out(number) { trimmed.has(number) }
    }
  }

  // Neither end is a number that's ruled out.
  claim if result is some(trimmed) {
    not @rules_out(trimmed.first) and not @rules_out(trimmed.last())
  }

  var rest = span
  for _ in 0..=@stretches.size {
    at_end =
      @stretches.first_where(each => each.has(rest.first) or each.has(rest.last())) else return rest
    if not at_end.is_certain { return none }
    rest = try rest.within(at_end.high +% 1, at_end.low -% 1)
  }

  none
}

// Adds the numbers from `first` up to `last`, which may wrap.
fn add_range(
  edit stretches: List<Stretch>,
  first: u32,
  last: u32,
  is_certain: Bool = true,
  is_from_range: Bool = false,
) {
  claim every number: u32 {
    any_rules_out(stretches, number)
      == (any_rules_out(old stretches, number) or (is_certain and number -% first <= last -% first))
  }

  if first > last {
    stretches.push(Stretch { low: first, high: u32.max_value(), is_certain, is_from_range })
  }

  stretches.push(Stretch {
    low: if first > last { 0 } else { first },
    high: last,
    is_certain,
    is_from_range,
  })
}

fn Exclusions.of(take stretches: List<Stretch>) -> Exclusions {
  claim every number: u32 {
    if result.rules_out(number) { any_rules_out(old stretches, number) }
  }

  stretches.sort()
  var merged = List<Stretch>()
  for each in stretches {
    if merged.last() is some(last) and Int(each.low) - last.high <= 1 {
      is_certain = last.is_certain and each.is_certain
      is_from_range = last.is_from_range or each.is_from_range
      merged[merged.size - 1] = Stretch {
        low: last.low,
        high: max(last.high, each.high),
        is_certain,
        is_from_range,
      }
    } else {
      merged.push(each)
    }
  }

  while merged.size > max_stretches {
    var closest = 1
    for at in 2..merged.size {
      if distance_before(merged, at) < distance_before(merged, closest) { closest = at }
    }

    high = merged.remove(closest).high
    merged[closest - 1] = Stretch { low: merged[closest - 1].low, high, is_certain: false }
  }

  Exclusions { stretches: merged }
}

fn distance_before(stretches: [Stretch], at: Int) -> Int {
  Int(stretches[at].low) - stretches[at - 1].high
}
