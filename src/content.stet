// What's known about one register, together with what comparisons have let through.
//
// Those differ for a known number. It's the check that says how long a table is, even if the index
// is a constant. But a pointer or a limit is the same number after it has been compared.
import ./image { Image }
import ./machine { Condition, Operator, is_taken, result_of }
import ./span { Span, anything }
import ./value { Value, compute, constant }

const short_jump_size = 2

pub type Content =
  | plain(Value)
  // There's no number on an edge that nothing in the register could take.
  | checked(number: u32?, passed: Span)

// Whether a register that this describes may hold the number.
pub spec fn Content.allows(self, image: Image, number: u32) -> Bool {
  match self {
    :plain(value) => value.allows(image, number)
    :checked(only, passed) => only == number and passed.has(number)
  }
}

pub fn Content.is_impossible(self) -> Bool { self is :checked(none, _) }

pub fn Content.number(self, image: Image) -> u32? {
  claim if result is some(only) {
    every number: u32 {
      if @allows(image, number) { number == only }
    }
  }

  match self {
    :plain(value) => value.number(image)
    :checked(number, _) => number
  }
}

// A known number stands for all that its checks let through, if those could be a table's slots.
pub fn Content.as_address(self, image: Image, slot_size: Int) -> Value {
  claim every number: u32 {
    if @allows(image, number) { result.allows(image, number) }
  }

  :checked(_, passed) = self else return @narrowest()
  is_table = passed.step() >= slot_size and image.has(passed.first) and image.has(passed.last())
  if is_table { :among(passed) } else { @narrowest() }
}

// Where a jump or a call through the register may go.
pub fn Content.as_target(self, image: Image) -> Value {
  claim every number: u32 {
    if @allows(image, number) { result.allows(image, number) }
  }

  @as_address(image, short_jump_size)
}

pub fn Content.plus(self, addend: u32) -> Content {
  claim every image: Image {
    every number: u32 {
      if @allows(image, number) { result.allows(image, number +% addend) }
    }
  }

  match self {
    :plain(value) => :plain(value.plus(addend))
    :checked(only, passed) => :checked(only.map(number => number +% addend), passed.plus(addend))
  }
}

// What an operator leaves in its left operand.
pub fn Content.computed(self, image: Image, operator: Operator, right: Content) -> Content {
  claim every a: u32 {
    every b: u32 {
      if @allows(image, a) and right.allows(image, b) {
        result.allows(image, result_of(operator, a, b))
      }
    }
  }

  if operator is :move { return right }
  if operator is :add and self is :plain(value) and right is :checked(_, _) {
    if value.number(image) is some(addend) { return right.plus(addend) }
  }

  exact = compute(image, operator, @narrowest(), right.narrowest())
  :checked(only, passed) = self else return :plain(exact)
  wide = compute(image, operator, :among(passed), right.narrowest()).span(image)
  if only is none { return :checked(none, wide) }
  :checked(exact.number(image) else return :plain(exact), wide)
}

// What's known on an edge that's only taken if the register has this relation to the limit.
pub fn Content.narrowed(self, image: Image, relation: Condition, limit: u32) -> Content {
  // No number that passes the check is ruled out.
  claim every number: u32 {
    if @allows(image, number) and is_taken(relation, number, limit) { result.allows(image, number) }
  }

  // A known number that passes is still known.
  claim if @number(image) is some(number) and is_taken(relation, number, limit) {
    result.number(image) == number or not @allows(image, number)
  }

  if relation is :not_equal {
    return match self {
      :plain(:among(span)) => :plain(:among(span.without(limit)))
      :plain(:loaded(_)) => self
      :checked(number, passed) => checked(number, passed.without(limit))
    }
  }

  (low, high) = admitted(relation, limit) else return self
  whole = Span.between(low, high)
  match self {
    :checked(number, passed) => checked(number, passed.within(low, high) else whole)
    :plain(value) => {
      if value.number(image) is some(number) { return checked(number, whole) }
      :plain(:among(value.span(image).within(low, high) else whole))
    }
  }
}

// What's known where two paths meet.
pub fn Content.join(self, image: Image, other: Content) -> Content {
  claim every number: u32 {
    if @allows(image, number) or other.allows(image, number) { result.allows(image, number) }
  }

  if self is :plain(a) and other is :plain(b) { return :plain(a.join(b)) }
  if @is_impossible() != other.is_impossible() {
    return if @is_impossible() { other } else { self }
  }

  only = @number(image)
  if @is_impossible() or (only is not none and only == other.number(image)) {
    :checked(only, @widest().span(image).union(other.widest().span(image)) else anything)
  } else {
    :plain(@widest().join(other.widest()))
  }
}

fn checked(only: u32?, passed: Span) -> Content {
  :checked(if only is some(number) and passed.has(number) { only } else { none }, passed)
}

fn Content.narrowest(self) -> Value {
  claim every image: Image {
    every number: u32 {
      if @allows(image, number) { result.allows(image, number) }
    }
  }

  if self is :checked(some(number), _) { constant(number) } else { @widest() }
}

fn Content.widest(self) -> Value {
  claim every image: Image {
    every number: u32 {
      if @allows(image, number) { result.allows(image, number) }
    }
  }

  match self {
    :plain(value) => value
    :checked(_, passed) => :among(passed)
  }
}

// The first and the last number that pass a bounds check. A signed range wraps. Returns none if
// nothing passes, or the relation isn't an order.
fn admitted(relation: Condition, limit: u32) -> (u32, u32)? {
  claim if result is some((low, high)) {
    every number: u32 {
      (number -% low <= high -% low) == is_taken(relation, number, limit)
    }
  }

  is_signed = relation is :less | :less_or_equal | :greater | :greater_or_equal
  lowest: u32 = if is_signed { 1 << 31 } else { 0 }
  highest = lowest -% 1
  match relation {
    :equal | :not_equal => none
    :below | :less => if limit == lowest { none } else { (lowest, limit -% 1) }
    :above | :greater => if limit == highest { none } else { (limit +% 1, highest) }
    :below_or_equal | :less_or_equal => (lowest, limit)
    :above_or_equal | :greater_or_equal => (limit, highest)
  }
}
