// All that's known about the number in one register.
import ./content { Content, short_jump_size }
import ./entry { Entry }
import ./image { Image, Width }
import ./links { Scale }
import ./machine { Condition, Operator, can_load, is_taken, result_of }
import ./span { Shift, Span, anything }
import ./value { Value, compute, constant, unknown }

// By default, nothing is known.
pub data Facts {
  content: Content = Content.plain(unknown),
  // What a narrow load or a right shift has left room for. That's no bound for a table, but it may
  // show that the number isn't negative, or that its product doesn't wrap and so has only
  // multiples.
  extent: Span = anything,
  // The table that it's from. This outlasts a range check, after which `content` has just the
  // range.
  entry: Entry? = none,
}

pub const no_facts = Facts {}

const non_negative = Span.between(0, u32.max_value() >> 1)

// Extents that meet are first widened to end here, which leaves room to multiply them.
const modest_size: u32 = 1 << 20

// Whether a register that this describes may hold the number, when it was made from `loaded`.
pub spec fn Facts.allows(self, image: Image, number: u32, loaded: u32) -> Bool {
  @may_be(image, number) and fits(@entry, image, number, loaded)
}

spec fn Facts.may_be(self, image: Image, number: u32) -> Bool {
  @content.allows(image, number) and @extent.has(number)
}

spec fn fits(known: Entry?, image: Image, number: u32, loaded: u32) -> Bool {
  entry = known else return true
  entry.gives(image, loaded, number)
}

pub fn Facts.literal(number: u32) -> Facts { Facts { content: :plain(constant(number)) } }

// What's known of it as the address of a slot that has this size.
pub fn Facts.as_slot(self, slot_size: Int) -> Content {
  claim every image: Image, number: u32 {
    if @may_be(image, number) { result.allows(image, number) }
  }

  // The multiples only take slots away. They don't make a table of a known number that has none.
  if @content is :checked(some(_), passed, _) and passed.step < slot_size { return @content }
  bounds = @content.bounds() else return @content
  if not @extent.is_spaced() or @extent.step <= bounds.step { return @content }
  multiples = @extent.spread_over(bounds.first, bounds.last()) else return :plain(unknown)
  @content.with_bounds(bounds.overlap(multiples) else anything)
}

// Where a jump or a call through the register may go, leaving aside its entry.
pub fn Facts.as_target(self, image: Image) -> Value {
  claim every number: u32 {
    if @may_be(image, number) { result.allows(image, number) }
  }

  // As in `computed`, a shifted entry mustn't look like an index into a table of jumps.
  (if @entry is none { @as_slot(short_jump_size) } else { @content }).as_target(image)
}

pub fn Facts.loaded(image: Image, address: Content, width: Width) -> Facts {
  claim every at: u32, number: u32 {
    if address.allows(image, at) and can_load(image, at, width, number) {
      result.allows(image, number, number)
    }
  }

  value = address.as_address(image, width.size).load(image, width)
  entry = Entry.of(image, value)

  // Only `entry` knows what's been ruled out, so nothing else may lead a jump to the table.
  is_table = entry is not none and value.number(image) is none
  Facts {
    content: :plain(if is_table { unknown } else { value }),
    extent: Span.between(0, width.largest),
    entry,
  }
}

// What an operator leaves in its left operand.
pub fn Facts.computed(self, image: Image, operator: Operator, right: Facts) -> Facts {
  claim every a: u32, b: u32, ours: u32, theirs: u32 {
    if @allows(image, a, ours) and right.allows(image, b, theirs) {
      result.allows(
        image,
        result_of(operator, a, b),
        if @is_scaled_entry(image, right) { ours } else { theirs },
      )
    }
  }

  entry = if @is_scaled_entry(image, right) {
    @entry_after(image, operator, right)
  } else if operator is :add | :multiply {
    right.entry_after(image, operator, self)
  } else {
    none
  }

  // A range check of a shifted entry mustn't make it look like an index into a table of jumps.
  content = @content.computed(image, operator, right.content)
  is_only_aligned = entry is not none and content.span(image).is_unbounded()
  extent = if @is_index_second(image, operator, right) {
    right.extent_after(image, operator, @content)
  } else {
    @extent_after(image, operator, right.content)
  }

  Facts { content: if is_only_aligned { :plain(unknown) } else { content }, extent, entry }
}

// Whether this, the left operand, is the constant that the right one is multiplied or moved by. Of
// two constants, the index is one that's 0, or else the left one, unless more is known of the
// right.
fn Facts.is_index_second(self, image: Image, operator: Operator, right: Facts) -> Bool {
  if operator is not :add | :multiply { return false }
  ours = @content.number(image) else return false
  theirs = right.content.number(image) else return true
  ours != 0 and (theirs == 0 or (self == Facts.literal(ours) and right != Facts.literal(theirs)))
}

// Whether an operator's result takes its entry from this, the left operand, and not from the right.
pub fn Facts.is_scaled_entry(self, image: Image, right: Facts) -> Bool {
  @entry is not none and right.content.number(image) is not none
}

fn Facts.entry_after(self, image: Image, operator: Operator, right: Facts) -> Entry? {
  (try @entry).scaled(image, try Scale.of(operator, try right.content.number(image)))
}

fn Facts.extent_after(self, image: Image, operator: Operator, right: Content) -> Span {
  claim every a: u32, b: u32 {
    if @may_be(image, a) and right.allows(image, b) { result.has(result_of(operator, a, b)) }
  }

  is_scaling = operator is :shift_left | :shift_right | :multiply
  if @extent == anything and not is_scaling { return anything }
  number = right.number(image) else return anything
  count: Shift = u8(number & 31)
  if operator is :shift_right and count > 0 {
    shifted = @checked_extent(image).shifted_right(count)
    return if shifted == anything { Span.between(0, u32.max_value() >> count) } else { shifted }
  }

  if is_scaling and Scale.of(operator, number) is some(scale) {
    if @room(image, scale.factor) is some(room) { return room.times(scale.factor) }

    // What's loaded has no range of its own, to say how it's aligned.
    is_loaded = @entry is not none or @content is :plain(:loaded(_))
    if @extent == anything and is_loaded { return anything.times(scale.factor) }
  }

  if @extent == anything { return anything }
  compute(image, operator, :among(@checked_extent(image)), constant(number)).span(image)
}

// The part of the extent that checks have left. It isn't cut to one number, which has no spacing.
fn Facts.checked_extent(self, image: Image) -> Span {
  claim every number: u32 {
    if @may_be(image, number) { result.has(number) }
  }

  if @extent == anything { return anything }
  checked = @content.span(image)
  part = @extent.within(checked.first, checked.last()) else return @extent
  only = part.number() else return part
  rest = @extent.within(only, @extent.last()) else return @extent
  if rest.count() > 1 { rest } else { @extent }
}

// The part of the extent around a known number that can be multiplied without wrapping. A state
// machine's first state then has the same slots as those that are found through it.
fn Facts.room(self, image: Image, factor: u32) -> Span? {
  claim if result is some(room) {
    every number: u32 {
      if @may_be(image, number) { room.has(number) }
    }
  }

  if factor == 0 { return none }
  middle = if @content.is_impossible() { 0 } else { try @content.number(image) }
  reach = non_negative.last() / factor
  @extent.within(middle -% reach, middle +% reach)
}

// What's known on an edge that's only taken if the register has this relation to the limit.
pub fn Facts.narrowed(self, image: Image, relation: Condition, limit: u32) -> Facts {
  // No number that passes the check is ruled out.
  claim every number: u32, loaded: u32 {
    if @allows(image, number, loaded) and is_taken(relation, number, limit) {
      result.allows(image, number, loaded)
    }
  }

  Facts { ..self, content: @content.narrowed(image, @plainest(relation, limit), limit) }
}

// A signed upper check of a number that can't be negative is as good as an unsigned one.
fn Facts.plainest(self, relation: Condition, limit: u32) -> Condition {
  claim every number: u32 {
    if @extent.has(number) {
      is_taken(result, number, limit) == is_taken(relation, number, limit)
    }
  }

  if not is_non_negative(@extent) or not non_negative.has(limit) { return relation }
  match relation {
    :less if limit > 0 => :below
    :less_or_equal => :below_or_equal
    else => relation
  }
}

// What's known where two paths meet.
pub fn Facts.join(self, image: Image, other: Facts) -> Facts {
  claim every number: u32, loaded: u32 {
    if @allows(image, number, loaded) or other.allows(image, number, loaded) {
      result.allows(image, number, loaded)
    }
  }

  if @content.is_impossible() != other.content.is_impossible() {
    return if @content.is_impossible() { other } else { self }
  }

  content = @content.join(image, other.content)
  entry = @entry_with(other)
  if @extent == anything and other.extent == anything { return Facts { content, entry } }

  // Both sides of a signed check make this range again, but nothing has checked its lower end.
  is_unchecked =
    content == :plain(:among(non_negative)) and content != @content and content != other.content
  Facts {
    content: if is_unchecked { :plain(unknown) } else { content },
    extent: @extent_with(image, other),
    entry,
  }
}

fn Facts.entry_with(self, other: Facts) -> Entry? {
  if @entry == other.entry { return @entry }
  (try @entry).join(try other.entry)
}

// Extents that differ are widened at once, so that a loop that counts isn't walked for each turn.
fn Facts.extent_with(self, image: Image, other: Facts) -> Span {
  claim every number: u32 {
    if @may_be(image, number) or other.may_be(image, number) { result.has(number) }
  }

  if @extent == other.extent { return @extent }
  both = match (is_non_negative(@extent), is_non_negative(other.extent)) {
    (true, true) if other.extent.includes(@extent) => other.extent
    (true, true) => widened(@extent, other.extent)
    (true, false) => widened(@extent, other.content.span(image))
    (false, true) => widened(other.extent, @content.span(image))
    (false, false) => anything
  }

  if both != anything { return both }

  // A product that may be negative still has only its multiples.
  if @extent.is_spaced() and other.lies_in(image, @extent) { return @extent }
  is_wider = other.extent.includes(@extent) or @content.number(image) is not none
  if other.extent.is_spaced() and is_wider and @lies_in(image, other.extent) {
    other.extent
  } else {
    anything
  }
}

fn Facts.lies_in(self, image: Image, span: Span) -> Bool {
  span.includes(@extent) or span.includes(@content.span(image))
}

fn widened(extent: Span, other: Span) -> Span {
  claim every number: u32 {
    if extent.has(number) or other.has(number) { result.has(number) }
  }

  if extent.includes(other) { return extent }
  both = extent.hull(other) else return anything
  if not is_non_negative(both) { return anything }
  last = if Span.between(0, modest_size).includes(both) { modest_size } else { non_negative.last() }
  both.spread_over(0, last) else anything
}

fn is_non_negative(span: Span) -> Bool { non_negative.includes(span) }
