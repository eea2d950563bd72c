// All that's known about the number in one register. It's the top of three layers:
// - A `Value` is a set of numbers, and does the arithmetic.
// - A `Content` adds what checks have let through, which says how long a table is.
// - `Facts` adds what's no bound by itself, but may sharpen one: the extent, the exclusions and the
//   entry. `Registers` has one for each register, and knows how they're related.
//
// Three types record numbers that are missing, since a mistake costs something different in each:
// - A `Patchy` is a gap between ranges that have met. It may be too wide, since all that it does is
//   to keep the range from being a bound until another path fills it.
// - `Exclusions` are numbers that comparisons have ruled out inside a range, which is still a
//   bound. They only trim a table's ends, so they may lose track of those in the middle.
// - A `Sieve` rules out a table's entries, as they were loaded, and not the register's numbers.
//   Each one that it lost would become a target, so it's exact, or else the entry is given up.
part facts_extent, facts_excluded

import ./content { Content }
import ./entry { Entry }
import ./exclusions { Exclusions, is_room_for, nothing_excluded }
import ./image { Image, Width }
import ./links { Scale }
import ./machine { Condition, Operator, admitted, can_load, is_taken, result_of }
import ./span { Shift, Span, anything }
import ./value { Value, compute, constant, unknown }

// By default, nothing is known.
pub data Facts {
  content: Content = Content.plain(unknown),
  // What a narrow load or a right shift has left room for. That's no bound for a table, but it may
  // show that the number isn't negative, or that its product doesn't wrap and so has only
  // multiples.
  extent: Span = anything,
  // What comparisons have ruled out that `content` still has. It's only cut from the ends of the
  // range where that's used, so that paths which have parted at such a number still meet.
  excluded: Exclusions = nothing_excluded,
  // The table that it's from. This outlasts a range check, after which `content` has just the
  // range.
  entry: Entry? = none,
}

pub const no_facts = Facts {}

const short_jump_size = 2

// Whether a register that this describes may hold the number, when it was made from `loaded`.
pub spec fn Facts.allows(self, image: Image, number: u32, loaded: u32) -> Bool {
  @may_be(image, number) and fits(@entry, image, number, loaded)
}

spec fn Facts.may_be(self, image: Image, number: u32) -> Bool {
  @content.allows(image, number) and @extent.has(number) and not @excluded.rules_out(number)
}

spec fn fits(known: Entry?, image: Image, number: u32, loaded: u32) -> Bool {
  entry = known else return true
  entry.gives(image, loaded, number)
}

pub fn Facts.literal(number: u32) -> Facts { Facts { content: :plain(constant(number)) } }

// The content to load or jump through, if each slot has this size.
pub fn Facts.slot_address(self, slot_size: Int) -> Content {
  claim every image: Image, number: u32 {
    if @may_be(image, number) { result.allows(image, number) }
  }

  // The multiples only take slots away. They don't make a table of a known number that has none.
  if @content is :checked(_, passed, _) and passed.step < slot_size { return @content }
  @thinned_and_trimmed()
}

// The content, with only the extent's multiples in its range, and then trimmed.
fn Facts.thinned_and_trimmed(self) -> Content {
  claim every image: Image, number: u32 {
    if @may_be(image, number) { result.allows(image, number) }
  }

  @with_trimmed_bounds(@thinned_bounds() else return @trimmed())
}

// Where a jump or a call through the register may go, leaving aside its entry.
pub fn Facts.as_target(self, image: Image) -> Value {
  claim every number: u32 {
    if @may_be(image, number) { result.allows(image, number) }
  }

  // This is a known number on an edge that only some other number could take.
  if @content is :impossible(passed) and passed.count() == 1 { return unknown }

  // As in `computed`, a shifted entry mustn't look like an index into a table of jumps.
  slots = if @entry is none { @slot_address(short_jump_size) } else { @trimmed() }
  slots.as_address(image, short_jump_size)
}

pub fn Facts.loaded(image: Image, address: Content, width: Width) -> Facts {
  claim every at: u32, number: u32 {
    if address.allows(image, at) and can_load(image, at, width, number) {
      result.allows(image, number, number)
    }
  }

  value = address.as_address(image, width.size).load(image, width)
  entry = Entry.of(image, value)

  // Only `entry` knows what's been ruled out, so nothing else may lead a jump to the table.
  is_table = entry is not none and value.number(image) is none
  Facts {
    content: :plain(if is_table { unknown } else { value }),
    extent: Span.between(0, width.largest),
    entry,
  }
}

// What an operator leaves in its left operand.
pub fn Facts.computed(self, image: Image, operator: Operator, right: Facts) -> Facts {
  claim every a: u32, b: u32, ours: u32, theirs: u32 {
    if @allows(image, a, ours) and right.allows(image, b, theirs) {
      result.allows(
        image,
        result_of(operator, a, b),
        if @is_scaled_entry(image, right) { ours } else { theirs },
      )
    }
  }

  entry = @entry_after(image, operator, right)
  computed = @content_after(image, operator, right)

  // A range check of a shifted entry mustn't make it look like an index into a table of jumps.
  content = if entry is none { computed } else { computed.without_alignment(image) }
  (extent, excluded) = if @is_index_second(image, operator, right) {
    (right.extent_after(image, operator, @content), right.excluded_after(image, operator, @content))
  } else {
    (@extent_after(image, operator, right.content), @excluded_after(image, operator, right.content))
  }

  Facts { content, extent, excluded: excluded.within(content.let_through()), entry }
}

// Only a range that's scaled or moved takes along what's ruled out. Any other is trimmed first.
fn Facts.content_after(self, image: Image, operator: Operator, right: Facts) -> Content {
  claim every a: u32, b: u32 {
    if @may_be(image, a) and right.may_be(image, b) {
      result.allows(image, result_of(operator, a, b))
    }
  }

  untrimmed = @content.computed(image, operator, right.content)
  if @excluded.is_empty() and right.excluded.is_empty() { return untrimmed }
  if operator is not :bit_and | :shift_right and untrimmed.table_bounds() is not none {
    return untrimmed
  }

  @thinned_and_trimmed().computed(image, operator, right.thinned_and_trimmed())
}

// Whether this, the left operand, is the constant that the right one is multiplied or moved by. The
// result has the extent and the exclusions of the index. Of two constants, that's one that's 0, or
// else the left one, unless more is known of the right.
fn Facts.is_index_second(self, image: Image, operator: Operator, right: Facts) -> Bool {
  if operator is not :add | :multiply { return false }
  ours = @content.number(image) else return false
  theirs = right.content.number(image) else return true
  ours != 0 and (theirs == 0 or (self == Facts.literal(ours) and right != Facts.literal(theirs)))
}

// Whether an operator's result takes its entry from this, the left operand, and not from the right.
pub fn Facts.is_scaled_entry(self, image: Image, right: Facts) -> Bool {
  @entry is not none and right.content.number(image) is not none
}

fn Facts.entry_after(self, image: Image, operator: Operator, right: Facts) -> Entry? {
  if @is_scaled_entry(image, right) { return @entry_scaled_by(image, operator, right) }
  if operator is :add | :multiply { right.entry_scaled_by(image, operator, self) } else { none }
}

fn Facts.entry_scaled_by(self, image: Image, operator: Operator, right: Facts) -> Entry? {
  (try @entry).scaled(image, try Scale.of(operator, try right.content.number(image)))
}

// What's known on an edge that's only taken if the register has this relation to the limit.
pub fn Facts.narrowed(self, image: Image, relation: Condition, limit: u32) -> Facts {
  // No number that passes the check is ruled out.
  claim every number: u32, loaded: u32 {
    if @allows(image, number, loaded) and is_taken(relation, number, limit) {
      result.allows(image, number, loaded)
    }
  }

  plainest = @plainest(relation, limit)
  content = @content.narrowed(image, plainest, limit)

  // A test for equality is no bound.
  (low, high) = admitted(plainest, limit) else return Facts { ..self, content }
  @cut_to(content, if relation is :equal { anything } else { Span.between(low, high) })
}

// Adds the bounds of another number, from which this one was made by scaling.
pub fn Facts.made_from(self, image: Image, source: Facts, scale: Scale) -> Facts {
  claim every number: u32, loaded: u32, original: u32, theirs: u32 {
    if @allows(image, number, loaded)
        and source.allows(image, original, theirs)
        and number == scale.applied_to(original) {
      result.allows(image, number, loaded)
    }
  }

  var scaled = source.content.scaled(image, scale)
  if scaled.table_bounds() is none and not source.excluded.is_empty() {
    scaled = source.trimmed().scaled(image, scale)
  }

  excluded = @excluded.union(source.excluded_when_scaled(image, scale))
  Facts { ..self, excluded }.cut_to(@content.also(image, scaled), scaled.let_through())
}

// What's known where two paths meet.
pub fn Facts.join(self, image: Image, other: Facts) -> Facts {
  claim every number: u32, loaded: u32 {
    if @allows(image, number, loaded) or other.allows(image, number, loaded) {
      result.allows(image, number, loaded)
    }
  }

  if @content.is_impossible() != other.content.is_impossible() {
    return if @content.is_impossible() { other } else { self }
  }

  content = @content.join(image, other.content)
  entry = @entry_with(other)
  excluded = @excluded_with(image, other).within(content.let_through())
  if @extent == anything and other.extent == anything { return Facts { content, excluded, entry } }

  // Both sides of a signed check make this range again, but nothing has checked its lower end.
  is_unchecked =
    content == :plain(:among(non_negative)) and content != @content and content != other.content
  Facts {
    content: if is_unchecked { :plain(unknown) } else { content },
    extent: @extent_with(image, other),
    excluded,
    entry,
  }
}

fn Facts.entry_with(self, other: Facts) -> Entry? {
  if @entry == other.entry { return @entry }
  (try @entry).join(try other.entry)
}
