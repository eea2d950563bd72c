// What's known about one register, together with what comparisons have let through.
//
// Those differ for a known number. It's the check that says how long a table is, even if the index
// is a constant. But a pointer or a limit is the same number after it has been compared.
import ./image { Image }
import ./links { Scale }
import ./machine { Condition, Operator, admitted, is_taken, result_of }
import ./patchy { Patchy }
import ./span { Span, anything }
import ./value { Value, compute, constant, unknown }

const short_jump_size = 2

pub type Content =
  | plain(Value)
  // There's no number on an edge that nothing in the register could take.
  | checked(number: u32?, passed: Span)
  // This is no bound for a table, since the entries in its gap may be anything.
  | patchy(Patchy)

// Whether a register that this describes may hold the number.
pub spec fn Content.allows(self, image: Image, number: u32) -> Bool {
  match self {
    :plain(value) => value.allows(image, number)
    :checked(only, passed) => only == number and passed.has(number)
    :patchy(patchy) => patchy.hull.has(number)
  }
}

// Whether another path could add to what's known, where it would usually take away.
pub fn Content.is_provisional(self) -> Bool { @is_impossible() or self is :patchy(_) }

pub fn Content.number(self, image: Image) -> u32? {
  claim if result is some(only) {
    every number: u32 {
      if @allows(image, number) { number == only }
    }
  }

  match self {
    :plain(value) => value.number(image)
    :checked(number, _) => number
    :patchy(_) => none
  }
}

pub fn Content.span(self, image: Image) -> Span {
  claim every number: u32 {
    if @allows(image, number) { result.has(number) }
  }

  if self is :patchy(patchy) { patchy.hull } else { @narrowest().span(image) }
}

// A known number stands for all that its checks let through, if those could be a table's slots.
pub fn Content.as_address(self, image: Image, slot_size: Int) -> Value {
  claim every number: u32 {
    if @allows(image, number) { result.allows(image, number) }
  }

  :checked(_, passed) = self else return @narrowest()
  is_table = passed.step >= slot_size and image.has(passed.first) and image.has(passed.last())
  if is_table { :among(passed) } else { @narrowest() }
}

// Where a jump or a call through the register may go.
pub fn Content.as_target(self, image: Image) -> Value {
  claim every number: u32 {
    if @allows(image, number) { result.allows(image, number) }
  }

  // This is a null pointer, say, on the edge where it has just been found not to be null.
  if self is :checked(none, passed) and passed.count() == 1 { return unknown }
  @as_address(image, short_jump_size)
}

pub fn Content.plus(self, addend: u32) -> Content {
  claim every image: Image {
    every number: u32 {
      if @allows(image, number) { result.allows(image, number +% addend) }
    }
  }

  match self {
    :plain(value) => :plain(value.plus(addend))
    :checked(only, passed) => :checked(only.map(number => number +% addend), passed.plus(addend))
    :patchy(_) => :plain(unknown)
  }
}

pub fn Content.scaled(self, image: Image, scale: Scale) -> Content {
  claim every number: u32 {
    if @allows(image, number) { result.allows(image, scale.applied_to(number)) }
  }

  @computed(image, :multiply, :plain(constant(scale.factor))).plus(scale.addend)
}

// What an operator leaves in its left operand.
pub fn Content.computed(self, image: Image, operator: Operator, right: Content) -> Content {
  claim every a: u32 {
    every b: u32 {
      if @allows(image, a) and right.allows(image, b) {
        result.allows(image, result_of(operator, a, b))
      }
    }
  }

  if operator is :move { return right }
  is_index_second = self is :plain(_) and @number(image) is not none and right is :checked(_, _)
  if is_index_second and operator is :add | :multiply {
    right.computed_in_order(image, operator, self)
  } else {
    @computed_in_order(image, operator, right)
  }
}

// Only the left operand's checks carry over to the result.
fn Content.computed_in_order(self, image: Image, operator: Operator, right: Content) -> Content {
  claim every a: u32 {
    every b: u32 {
      if @allows(image, a) and right.allows(image, b) {
        result.allows(image, result_of(operator, a, b))
      }
    }
  }

  exact = compute(image, operator, @narrowest(), right.narrowest())
  :checked(only, passed) = self else return :plain(exact)
  wide = compute(image, operator, :among(passed), right.narrowest()).span(image)
  if only is none { return :checked(none, wide) }
  if wide == anything and @is_half_checked() { return :plain(exact) }
  :checked(exact.number(image) else return :plain(exact), wide)
}

// What's known on an edge that's only taken if the register has this relation to the limit.
pub fn Content.narrowed(self, image: Image, relation: Condition, limit: u32) -> Content {
  // No number that passes the check is ruled out.
  claim every number: u32 {
    if @allows(image, number) and is_taken(relation, number, limit) { result.allows(image, number) }
  }

  // A known number that passes is still known.
  claim if @number(image) is some(number) and is_taken(relation, number, limit) {
    result.number(image) == number or not @allows(image, number)
  }

  // A test for equality is no bound.
  if relation is :equal { return self }
  if relation is :not_equal { return @without(image, limit) }
  (low, high) = admitted(relation, limit) else return self
  whole = Span.between(low, high)
  match self {
    :checked(number, passed) => checked(number, passed.within(low, high) else whole)
    // A check that lets through too much for any table mustn't make a bound of the hull.
    :patchy(_) if whole.count() > image.bytes.size => :plain(:among(whole))
    :patchy(patchy) => remainder(patchy.hull.within(low, high) else return :checked(none, whole))
    :plain(value) => {
      if value.number(image) is some(number) { return checked(number, whole) }
      remainder(value.span(image).within(low, high) else return :checked(none, whole))
    }
  }
}

// Adds the bounds that the same number has been found to have in another way.
pub fn Content.also(self, image: Image, other: Content) -> Content {
  claim every number: u32 {
    if @allows(image, number) and other.allows(image, number) { result.allows(image, number) }
  }

  :among(bounds) = other.widest() else return self
  if bounds.is_unbounded() or other.is_constant() { return self }
  if self is :patchy(_) and bounds.count() > image.bytes.size { return self }
  if @number(image) is not none and self is :plain(_) {
    return checked(if other.is_impossible() { none } else { @number(image) }, bounds)
  }

  own = if self is :checked(_, passed) { passed } else { @span(image) }
  both = own.overlap(bounds) else return :checked(none, bounds)
  if other.is_impossible() { return :checked(none, both) }
  if self is :checked(number, _) { checked(number, both) } else { remainder(both) }
}

fn Content.without(self, image: Image, avoided: u32) -> Content {
  match self {
    :checked(number, passed) =>
      checked(if number == avoided { none } else { number }, passed.without(avoided))
    :plain(value) if value.number(image) == avoided => :checked(none, Span.single(avoided))
    :plain(:among(span)) if span.number() is none => remainder(span.without(avoided))
    :plain(_) | :patchy(_) => self
  }
}

// What's known where two paths meet.
pub fn Content.join(self, image: Image, other: Content) -> Content {
  claim every number: u32 {
    if @allows(image, number) or other.allows(image, number) { result.allows(image, number) }
  }

  if @is_impossible() != other.is_impossible() {
    return if @is_impossible() { other } else { self }
  }

  if @yields_to(image, other) { return other }
  if other.yields_to(image, self) { return self }
  if self is :checked(_, _) or other is :checked(_, _) {
    only = @number(image)
    if @is_impossible() or (only is not none and only == other.number(image)) {
      return :checked(only, @widest().span(image).union(other.widest().span(image)) else anything)
    }
  }

  if self is :plain(a) and other is :plain(b) {
    joined = a.join(b)
    if joined != unknown { return :plain(joined) }
  }

  (ours, theirs) = (@as_literal(image), other.as_literal(image))
  range = ours.widest().join(theirs.widest())
  if range == unknown { ours.joined_across_gap(theirs) else :plain(unknown) } else { :plain(range) }
}

// A known number that's checked at only one end adds nothing to a range that has it. Otherwise a
// state machine that starts from a constant would lose the bound that a signed check gives a byte.
fn Content.yields_to(self, image: Image, other: Content) -> Bool {
  :checked(some(number), _) = self else return false
  if not @is_half_checked() or other.is_half_checked() or other.is_constant() { return false }
  other.as_patchy() is some(range) and range.hull.has(number) and other.span(image).has(number)
}

// Whether this is a known number whose checks leave out some numbers, but far too few for a table.
fn Content.is_half_checked(self) -> Bool {
  self is :checked(some(_), passed) and passed.length >= 1 << 30 and passed != anything
}

// Forgets where a known number was loaded from.
fn Content.as_literal(self, image: Image) -> Content {
  :plain(value) = self else return self
  :plain(constant(value.number(image) else return self))
}

// Two constants aren't taken for the ends of a range, so that a later check still says how long
// their table is.
fn Content.joined_across_gap(self, other: Content) -> Content? {
  claim if result is some(both) {
    every image: Image {
      every number: u32 {
        if @allows(image, number) or other.allows(image, number) { both.allows(image, number) }
      }
    }
  }

  if @is_constant() and other.is_constant() { return none }
  both = try (try @as_patchy()).join(try other.as_patchy())
  if both.has_gap() { :patchy(both) } else { :plain(:among(both.hull)) }
}

fn Content.is_constant(self) -> Bool { self is :plain(:among(span)) and span.number() is not none }

pub fn Content.is_impossible(self) -> Bool { self is :checked(none, _) }

fn Content.as_patchy(self) -> Patchy? {
  match self {
    :plain(:among(hull)) | :checked(_, hull) => Patchy { hull }
    :patchy(patchy) => patchy
    :plain(:loaded(_)) => none
  }
}

fn checked(only: u32?, passed: Span) -> Content {
  :checked(if only is some(number) and passed.has(number) { only } else { none }, passed)
}

// What checks have left of a range. If that's one number, a looser check mustn't widen it again, as
// it would a constant.
fn remainder(passed: Span) -> Content {
  if passed.number() is some(number) { :checked(number, passed) } else { :plain(:among(passed)) }
}

fn Content.narrowest(self) -> Value {
  claim every image: Image {
    every number: u32 {
      if @allows(image, number) { result.allows(image, number) }
    }
  }

  if self is :checked(some(number), _) { constant(number) } else { @widest() }
}

fn Content.widest(self) -> Value {
  claim every image: Image {
    every number: u32 {
      if @allows(image, number) { result.allows(image, number) }
    }
  }

  match self {
    :plain(value) => value
    :checked(_, passed) => :among(passed)
    :patchy(_) => unknown
  }
}
