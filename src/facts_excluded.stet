// The rules for `Facts.excluded`, the numbers that comparisons have ruled out inside a range.
part of facts

// Takes the content that's left by a check of a range. Where the range cuts the old one in two,
// that content also has the numbers between the parts, so they're ruled out here.
fn Facts.cut_to(self, content: Content, range: Span) -> Facts {
  claim every image: Image, number: u32, loaded: u32 {
    if @allows(image, number, loaded) and content.allows(image, number) and range.has(number) {
      result.allows(image, number, loaded)
    }
  }

  passed = content.let_through()
  var excluded = copy @excluded
  if not range.includes(passed) { excluded = excluded.with_all_but(range) }
  if @content.table_bounds() is some(before)
      and not before.includes(passed)
      and before.overlap(passed) is not none {
    excluded = excluded.with_all_but(before)
  }

  // On an edge that no number can take, the table is as long as the latest range says, since a path
  // that's found later may get past that check.
  if excluded.cover(passed) {
    return Facts {
      ..self,
      content: :impossible(passed),
      excluded: excluded.within(passed).without_ranges(),
    }
  }

  Facts { ..self, content, excluded: excluded.within(passed) }
}

fn Facts.excluded_after(self, image: Image, operator: Operator, right: Content) -> Exclusions {
  claim every a: u32, b: u32 {
    if @may_be(image, a) and right.allows(image, b) {
      not result.rules_out(result_of(operator, a, b))
    }
  }

  if @excluded.is_empty() and @content.table_bounds() is none { return nothing_excluded }
  number = right.number(image) else return nothing_excluded
  if Scale.of(operator, number) is some(scale) { return @excluded_when_scaled(image, scale) }

  // A mask may change nothing, as when a byte is cut to eight bits.
  if operator is not :bit_and or not @lies_in(image, Span.between(0, number)) {
    return nothing_excluded
  }

  if number & (number +% 1) != 0 { return nothing_excluded }
  prove every a in u32(0)..=number { a & number == a } by bits
  @excluded.with_all_but(@content.let_through())
}

// If a product may wrap, a number that passes may have the same one as a number that doesn't.
fn Facts.excluded_when_scaled(self, image: Image, scale: Scale) -> Exclusions {
  claim every number: u32 {
    if @may_be(image, number) { not result.rules_out(scale.applied_to(number)) }
  }

  passed = @content.let_through()
  if @excluded.is_empty() and (passed == anything or is_room_for(passed, scale.factor)) {
    return nothing_excluded
  }

  if scale.factor == 1 { return @excluded.plus(scale.addend) }
  rooms = [passed, @room(image, scale.factor), @trimmed().let_through()]
  room = rooms.first_where(each => is_room_for(each, scale.factor)) else return nothing_excluded
  @excluded.with_all_but(passed).times(room, scale.factor).plus(scale.addend)
}

fn Facts.excluded_with(self, image: Image, other: Facts) -> Exclusions {
  claim every number: u32 {
    if @may_be(image, number) or other.may_be(image, number) { not result.rules_out(number) }
  }

  if @excluded == other.excluded { return @excluded }
  @excluded_beside(image, other).union(other.excluded_beside(image, self))
}

// What this path has ruled out that the other can't bring either.
fn Facts.excluded_beside(self, image: Image, other: Facts) -> Exclusions {
  claim every number: u32 {
    if @may_be(image, number) or other.may_be(image, number) { not result.rules_out(number) }
  }

  if @excluded.is_empty() { return nothing_excluded }

  // Known numbers may have parted at a comparison, and then it's their checks that count.
  goes_by_checks = match (@content, other.content) {
    (:plain(_), :plain(_)) => @content.number(image) is not none
    (_, :checked(number, _, _)) => @content.number(image) == number
    else => false
  }

  theirs = if goes_by_checks {
    other.content.let_through()
  } else {
    other.content.possible_numbers(image)
  }

  @excluded.common(other.excluded.with_all_but(theirs))
}

pub fn Facts.differs_only_in_excluded(self, other: Facts) -> Bool {
  @content == other.content and @extent == other.extent and @entry == other.entry
}

// The content, with no number at either end that has been ruled out.
fn Facts.trimmed(self) -> Content {
  claim every image: Image, number: u32 {
    if @may_be(image, number) { result.allows(image, number) }
  }

  if @excluded.is_empty() { return @content }
  @with_trimmed_bounds(@content.table_bounds() else return @content)
}

// Puts these bounds in the content, less any numbers at their ends that have been ruled out.
fn Facts.with_trimmed_bounds(self, bounds: Span) -> Content {
  claim every image: Image, number: u32 {
    if @may_be(image, number) and bounds.has(number) { result.allows(image, number) }
  }

  if @excluded.trim(bounds) is some(rest) { return @content.with_bounds(rest) }

  // There's no table, but a number is still known unless it's the one that was ruled out.
  if bounds.count() == 1 { :plain(unknown) } else { @content.with_bounds(anything) }
}
