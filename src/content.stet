// Keeps what a register may hold apart from what its checks have let through. This is the middle of
// the three layers that facts.stet describes.
//
// The two differ for a known number. It's the check that says how long a table is, even if the
// index is a constant. But a pointer or a limit is the same number after it has been compared. So
// after `mov r0, 2; cmp r0, 5; ja out`, `possible_numbers` is just 2, while `let_through` is 0
// to 5.
import ./image { Image }
import ./links { Scale }
import ./machine { Condition, Operator, admitted, is_taken, result_of }
import ./patchy { Patchy }
import ./span { Span, anything }
import ./value { Value, compute, constant, unknown }

// What a known number that has been checked is taken for, when it's used as an address.
pub type Role =
  | pointer  // It stands for itself alone.
  | moved    // It stands for all that its checks let through, but only until it's compared again.
  | index    // It stands for all that its checks let through.

fn Role.nearer_index(self, other: Role) -> Role {
  if Int(self) < Int(other) { other } else { self }
}

fn Role.nearer_pointer(self, other: Role) -> Role {
  if Int(self) < Int(other) { self } else { other }
}

fn Role.compared(self) -> Role {
  if self is :moved { :pointer } else { self }
}

// Only an index is scaled, but a pointer may be added to as well.
fn Role.after(self, operator: Operator) -> Role {
  match operator {
    :add | :subtract => if self is :pointer { :moved } else { self }
    :shift_left | :shift_right | :multiply => :index
    :move | :bit_and | :bit_or | :bit_xor => self
  }
}

pub type Content =
  | plain(Value)
  // A known number, which is among those that its checks have let through.
  | checked(number: u32, passed: Span, Role)
  // Nothing in the register could take this edge. The code beyond it is still followed, and has the
  // table that its checks allow.
  | impossible(passed: Span)
  // This is no bound for a table, role the entries in its gap may be anything.
  | patchy(Patchy)

// Whether a register that this describes may hold the number.
pub spec fn Content.allows(self, image: Image, number: u32) -> Bool {
  match self {
    :plain(value) => value.allows(image, number)
    :checked(only, passed, _) => only == number and passed.has(number)
    :impossible(_) => false
    :patchy(patchy) => patchy.hull.has(number)
  }
}

// Whether another path could add to what's known, where it would usually take away.
pub fn Content.is_provisional(self) -> Bool { @is_impossible() or self is :patchy(_) }

pub fn Content.number(self, image: Image) -> u32? {
  claim if result is some(only) {
    every number: u32 {
      if @allows(image, number) { number == only }
    }
  }

  match self {
    :plain(value) => value.number(image)
    :checked(number, _, _) => number
    :impossible(_) | :patchy(_) => none
  }
}

// What the register may hold. Use this to reason about the number itself, such as whether it's
// negative.
pub fn Content.possible_numbers(self, image: Image) -> Span {
  claim every number: u32 {
    if @allows(image, number) { result.has(number) }
  }

  if self is :patchy(patchy) { patchy.hull } else { @as_value().span(image) }
}

// The same as `possible_numbers`, but a table's entry stays a lookup.
fn Content.as_value(self) -> Value {
  claim every image: Image {
    every number: u32 {
      if @allows(image, number) { result.allows(image, number) }
    }
  }

  if self is :checked(number, _, _) { constant(number) } else { @value_let_through() }
}

// The range that checks or a mask have left, if a table may be that long. Use this to make slots.
// It's none for a constant that hasn't been checked, and for a range with a gap.
pub fn Content.table_bounds(self) -> Span? {
  claim if result is some(bounds) {
    every image: Image, number: u32 {
      if @allows(image, number) { bounds.has(number) }
    }
  }

  :among(span) = @value_let_through() else return none
  if span.is_unbounded() or @is_constant() { none } else { span }
}

// A range that has all that checks have let through, even if there's a gap. It's `anything` if
// there have been none. Use this to see what a check has added, or which exclusions still matter.
pub fn Content.let_through(self) -> Span {
  claim every image: Image, number: u32 {
    if @allows(image, number) { result.has(number) }
  }

  if self is :patchy(patchy) { patchy.hull } else { @table_bounds() else anything }
}

// The same as `as_value`, but a checked number gives way to all that its checks let through.
fn Content.value_let_through(self) -> Value {
  claim every image: Image {
    every number: u32 {
      if @allows(image, number) { result.allows(image, number) }
    }
  }

  match self {
    :plain(value) => value
    :checked(_, passed, _) | :impossible(passed) => :among(passed)
    :patchy(_) => unknown
  }
}

// Puts other bounds in the place of those that it has.
pub fn Content.with_bounds(self, bounds: Span) -> Content {
  claim every image: Image, number: u32 {
    if @allows(image, number) and bounds.has(number) { result.allows(image, number) }
  }

  match self {
    :checked(number, _, role) => checked(number, bounds, role)
    :impossible(_) => :impossible(bounds)
    :plain(_) | :patchy(_) => remainder(bounds)
  }
}

// Forgets a range that only says how its numbers are aligned.
pub fn Content.without_alignment(self, image: Image) -> Content {
  claim every number: u32 {
    if @allows(image, number) { result.allows(image, number) }
  }

  if @possible_numbers(image).is_unbounded() { :plain(unknown) } else { self }
}

// A known number stands for all that its checks let through, if those could be a table's slots. But
// one that's just as it was compared is a pointer.
pub fn Content.as_address(self, image: Image, slot_size: Int) -> Value {
  claim every number: u32 {
    if @allows(image, number) { result.allows(image, number) }
  }

  passed = match self {
    :plain(_) | :patchy(_) | :checked(_, _, :pointer) => return @as_value()
    :checked(_, span, _) | :impossible(span) => span
  }

  is_table = passed.step >= slot_size and image.has_all(passed.first, Int(passed.length) + 1)
  if is_table { :among(passed) } else { @as_value() }
}

pub fn Content.plus(self, addend: u32) -> Content {
  claim every image: Image {
    every number: u32 {
      if @allows(image, number) { result.allows(image, number +% addend) }
    }
  }

  match self {
    :plain(value) => :plain(value.plus(addend))
    :checked(_, _, _) | :impossible(_) if addend == 0 => self
    :checked(number, passed, role) =>
      :checked(number +% addend, passed.plus(addend), role.after(:add))
    :impossible(passed) => :impossible(passed.plus(addend))
    :patchy(_) => :plain(unknown)
  }
}

pub fn Content.scaled(self, image: Image, scale: Scale) -> Content {
  claim every number: u32 {
    if @allows(image, number) { result.allows(image, scale.applied_to(number)) }
  }

  @computed(image, :multiply, :plain(constant(scale.factor))).plus(scale.addend)
}

// What an operator leaves in its left operand.
pub fn Content.computed(self, image: Image, operator: Operator, right: Content) -> Content {
  claim every a: u32 {
    every b: u32 {
      if @allows(image, a) and right.allows(image, b) {
        result.allows(image, result_of(operator, a, b))
      }
    }
  }

  if operator is :move { return right }
  if @takes_checks_from(image, operator, right) {
    right.computed_in_order(image, operator, self)
  } else {
    @computed_in_order(image, operator, right)
  }
}

// Whether this, the left operand, is an unchecked constant, and the right one has checks to pass
// on. That doesn't depend on which is the index by `Facts.is_index_second`. A 0 is the index there,
// but it has no checks to say how long a table is.
fn Content.takes_checks_from(self, image: Image, operator: Operator, right: Content) -> Bool {
  operator is :add | :multiply
    and right is :checked(_, _, _) | :impossible(_)
    and self is :plain(_)
    and @number(image) is not none
}

// Only the left operand's checks carry over to the result.
fn Content.computed_in_order(self, image: Image, operator: Operator, right: Content) -> Content {
  claim every a: u32 {
    every b: u32 {
      if @allows(image, a) and right.allows(image, b) {
        result.allows(image, result_of(operator, a, b))
      }
    }
  }

  exact = compute(image, operator, @as_value(), right.as_value())
  if self is :plain(_) and @table_bounds() is not none and exact is :among(span) {
    return remainder(span)
  }

  if self is :impossible(_) { return :impossible(exact.span(image)) }
  :checked(_, passed, role) = self else return :plain(exact)
  wide = compute(image, operator, :among(passed), right.as_value()).span(image)
  if wide == anything and @is_half_checked() { return :plain(exact) }
  number = exact.number(image) else return :plain(exact)
  :checked(number, wide, if wide == passed { role } else { role.after(operator) })
}

// What's known on an edge that's only taken if the register has this relation to the limit.
pub fn Content.narrowed(self, image: Image, relation: Condition, limit: u32) -> Content {
  // No number that passes the check is ruled out.
  claim every number: u32 {
    if @allows(image, number) and is_taken(relation, number, limit) { result.allows(image, number) }
  }

  // A known number that passes is still known.
  claim if @number(image) is some(number) and is_taken(relation, number, limit) {
    result.number(image) == number or not @allows(image, number)
  }

  // A test for equality is no bound.
  if relation is :equal { return @compared() }
  if relation is :not_equal { return @compared().without(image, limit) }
  (low, high) = admitted(relation, limit) else return @compared()
  whole = Span.between(low, high)
  match self {
    :checked(number, passed, role) =>
      checked(number, passed.within(low, high) else whole, role.compared())
    :impossible(passed) => :impossible(passed.within(low, high) else whole)
    // A check that lets through too much for any table mustn't make a bound of the hull.
    :patchy(_) if whole.count() > image.bytes.size => :plain(:among(whole))
    :patchy(patchy) => remainder(patchy.hull.within(low, high) else return :impossible(whole))
    :plain(value) => {
      if value.number(image) is some(number) { return checked(number, whole, :pointer) }
      remainder(value.span(image).within(low, high) else return :impossible(whole))
    }
  }
}

fn Content.compared(self) -> Content {
  if self is :checked(number, passed, role) {
    :checked(number, passed, role.compared())
  } else {
    self
  }
}

// Adds the bounds that the same number has been found to have in another way.
pub fn Content.also(self, image: Image, other: Content) -> Content {
  claim every number: u32 {
    if @allows(image, number) and other.allows(image, number) { result.allows(image, number) }
  }

  if self is :plain(value) and value.number(image) is some(number) {
    if other.is_impossible() { return :impossible(other.table_bounds() else anything) }
    return checked(number, other.table_bounds() else return self, other.role())
  }

  bounds = other.table_bounds() else return self
  if self is :patchy(_) and bounds.count() > image.bytes.size { return self }
  own = if self is :checked(_, passed, _) { passed } else { @possible_numbers(image) }
  both = own.overlap(bounds) else return :impossible(bounds)
  if @is_impossible() or other.is_impossible() { return :impossible(both) }
  :checked(number, _, ours) = self else return remainder(both)
  checked(number, both, ours.nearer_index(other.role().compared()))
}

fn Content.without(self, image: Image, avoided: u32) -> Content {
  match self {
    :checked(number, passed, role) if number != avoided =>
      checked(number, passed.without(avoided), role)
    :checked(_, passed, _) | :impossible(passed) => :impossible(passed.without(avoided))
    :plain(value) if value.number(image) == avoided => :impossible(anything)
    :plain(:among(span)) if span.number() is none => remainder(span.without(avoided))
    :plain(_) | :patchy(_) => self
  }
}

// What's known where two paths meet.
pub fn Content.join(self, image: Image, other: Content) -> Content {
  claim every number: u32 {
    if @allows(image, number) or other.allows(image, number) { result.allows(image, number) }
  }

  if (self, other) is (:impossible(a), :impossible(b)) {
    return :impossible(a.union(b) else anything)
  }

  if @is_impossible() { return other }
  if other.is_impossible() { return self }
  if @yields_to(image, other) { return other }
  if other.yields_to(image, self) { return self }
  if self is :checked(_, _, _) or other is :checked(_, _, _) {
    if @number(image) is some(number) and other.number(image) == number {
      passed =
        @value_let_through().span(image).union(other.value_let_through().span(image)) else anything

      // It's a pointer if it is on either path.
      return :checked(number, passed, @role().nearer_pointer(other.role()))
    }
  }

  if self is :plain(a) and other is :plain(b) {
    joined = a.join(b)
    if joined != unknown { return :plain(joined) }
  }

  (ours, theirs) = (@as_literal(image), other.as_literal(image))
  range = ours.value_let_through().join(theirs.value_let_through())
  if range == unknown { ours.joined_across_gap(theirs) else :plain(unknown) } else { :plain(range) }
}

// Only the comparison of a known number makes a pointer.
fn Content.role(self) -> Role {
  if self is :checked(_, _, role) { role } else { :index }
}

// A known number that's checked at only one end adds nothing to a range that has it. Otherwise a
// state machine that starts from a constant would lose the bound that a signed check gives a byte.
fn Content.yields_to(self, image: Image, other: Content) -> Bool {
  :checked(number, _, _) = self else return false
  if not @is_half_checked() or other.is_half_checked() or other.is_constant() { return false }
  other.as_patchy() is some(range)
    and range.hull.has(number)
    and other.possible_numbers(image).has(number)
}

// Whether this is a known number whose checks leave out some numbers, but far too few for a table.
fn Content.is_half_checked(self) -> Bool {
  self is :checked(_, passed, _) and passed.length >= 1 << 30 and passed != anything
}

// Forgets where a known number was loaded from.
fn Content.as_literal(self, image: Image) -> Content {
  :plain(value) = self else return self
  :plain(constant(value.number(image) else return self))
}

// Two constants aren't taken for the ends of a range, so that a later check still says how long
// their table is.
fn Content.joined_across_gap(self, other: Content) -> Content? {
  claim if result is some(both) {
    every image: Image {
      every number: u32 {
        if @allows(image, number) or other.allows(image, number) { both.allows(image, number) }
      }
    }
  }

  if @is_constant() and other.is_constant() { return none }
  both = try (try @as_patchy()).join(try other.as_patchy())
  if both.has_gap() { :patchy(both) } else { :plain(:among(both.hull)) }
}

fn Content.is_constant(self) -> Bool { self is :plain(:among(span)) and span.number() is not none }

pub fn Content.is_impossible(self) -> Bool { self is :impossible(_) }

fn Content.as_patchy(self) -> Patchy? {
  match self {
    :plain(:among(hull)) | :checked(_, hull, _) | :impossible(hull) => Patchy { hull }
    :patchy(patchy) => patchy
    :plain(:loaded(_)) => none
  }
}

// A known number after a check that it may have failed.
fn checked(number: u32, passed: Span, role: Role) -> Content {
  if passed.has(number) { :checked(number, passed, role) } else { :impossible(passed) }
}

// What checks have left of a range. If that's one number, it's still an index, and a looser check
// mustn't widen it again, as it would a constant.
fn remainder(passed: Span) -> Content {
  if passed.number() is some(number) {
    :checked(number, passed, :index)
  } else {
    :plain(:among(passed))
  }
}
