// The rules for `Facts.extent`, the room that a narrow load, a shift or a product leaves a number.
part of facts

const non_negative = Span.between(0, u32.max_value() >> 1)

// Extents that meet are first widened to end here, which leaves room to multiply them.
const modest_size: u32 = 1 << 20

fn Facts.extent_after(self, image: Image, operator: Operator, right: Content) -> Span {
  claim every a: u32, b: u32 {
    if @may_be(image, a) and right.allows(image, b) { result.has(result_of(operator, a, b)) }
  }

  is_scaling = operator is :shift_left | :shift_right | :multiply
  if @extent == anything and not is_scaling { return anything }
  number = right.number(image) else return anything
  count: Shift = u8(number & 31)
  if operator is :shift_right and count > 0 {
    shifted = @checked_extent(image).shifted_right(count)
    return if shifted == anything { Span.between(0, u32.max_value() >> count) } else { shifted }
  }

  if is_scaling and Scale.of(operator, number) is some(scale) {
    // A known number has a product's spacing too, so that a state machine's first state gets the
    // same slots as those that are found through it.
    if @content.is_impossible() or @content.number(image) is not none {
      room = @room(image, scale.factor)
      return (@extent.within(room.first, room.last()) else room).times(scale.factor)
    }

    // What's loaded has no range of its own, to say how it's aligned.
    is_loaded = @entry is not none or @content is :plain(:loaded(_))
    if @extent == anything and is_loaded { return anything.times(scale.factor) }
  }

  if @extent == anything { return anything }
  compute(image, operator, :among(@checked_extent(image)), constant(number)).span(image)
}

// The part of the extent that checks have left. It isn't cut to one number, which has no spacing.
fn Facts.checked_extent(self, image: Image) -> Span {
  claim every number: u32 {
    if @may_be(image, number) { result.has(number) }
  }

  if @extent == anything { return anything }

  // A constant that has been multiplied mustn't pass for a number that a load has made positive.
  if @extent.is_spaced() and @content.number(image) is not none { return @extent }
  checked = @content.possible_numbers(image)
  part = @extent.within(checked.first, checked.last()) else return @extent
  only = part.number() else return part
  rest = @extent.within(only, @extent.last()) else return @extent
  if rest.count() > 1 { rest } else { @extent }
}

// As wide a range around the number as can be multiplied without wrapping, if it's sure to lie in
// one. Otherwise this is just the extent.
fn Facts.room(self, image: Image, factor: u32) -> Span {
  claim every number: u32 {
    if @may_be(image, number) { result.has(number) }
  }

  middle = if @content.is_impossible() { 0 } else { @content.number(image) else @extent.first }
  reach = non_negative.last() / max(factor, 1)
  around = Span.between(middle -% reach, middle +% reach)
  if @content.is_impossible() or @lies_in(image, around) { around } else { @extent }
}

// The table's bounds, with only the extent's multiples. Returns none if there's nothing to thin
// out.
fn Facts.thinned_bounds(self) -> Span? {
  claim if result is some(thinned) {
    every image: Image, number: u32 {
      if @may_be(image, number) { thinned.has(number) }
    }
  }

  bounds = try @content.table_bounds()
  if not @extent.is_spaced() or @extent.step <= bounds.step { return none }

  // If there are none, no number gets here, and the table is as long as its check says.
  multiples = try @extent.spread_over(bounds.first, bounds.last())
  bounds.overlap(multiples) else bounds
}

// A signed upper check of a number that can't be negative is as good as an unsigned one.
fn Facts.plainest(self, relation: Condition, limit: u32) -> Condition {
  claim every number: u32 {
    if @extent.has(number) {
      is_taken(result, number, limit) == is_taken(relation, number, limit)
    }
  }

  if not is_non_negative(@extent) or not non_negative.has(limit) { return relation }
  match relation {
    :less if limit > 0 => :below
    :less_or_equal => :below_or_equal
    else => relation
  }
}

// Extents that differ are widened at once, so that a loop that counts isn't walked for each turn.
fn Facts.extent_with(self, image: Image, other: Facts) -> Span {
  claim every number: u32 {
    if @may_be(image, number) or other.may_be(image, number) { result.has(number) }
  }

  if @extent == other.extent { return @extent }
  both = match (is_non_negative(@extent), is_non_negative(other.extent)) {
    (true, true) if other.extent.includes(@extent) => other.extent
    (true, true) => widened(@extent, other.extent)
    (true, false) => widened(@extent, other.content.possible_numbers(image))
    (false, true) => widened(other.extent, @content.possible_numbers(image))
    (false, false) => anything
  }

  if both != anything { return both }

  // A product that may be negative still has only its multiples.
  if @extent.is_spaced() and other.lies_in(image, @extent) { return @extent }
  is_wider = other.extent.includes(@extent) or @content.number(image) is not none
  if other.extent.is_spaced() and is_wider and @lies_in(image, other.extent) {
    other.extent
  } else {
    anything
  }
}

fn Facts.lies_in(self, image: Image, span: Span) -> Bool {
  span.includes(@extent) or span.includes(@content.possible_numbers(image))
}

fn widened(extent: Span, other: Span) -> Span {
  claim every number: u32 {
    if extent.has(number) or other.has(number) { result.has(number) }
  }

  if extent.includes(other) { return extent }
  both = extent.hull(other) else return anything
  if not is_non_negative(both) { return anything }
  last = if Span.between(0, modest_size).includes(both) { modest_size } else { non_negative.last() }
  both.spread_over(0, last) else anything
}

fn is_non_negative(span: Span) -> Bool { non_negative.includes(span) }
