// What's known about the number in one register.
import ./image { Image, Width }
import ./machine { Operator }
import ./span { Shift, Span, anything }

// `(entry << shift) + addend`, where the entry was loaded from one of the addresses. The entries
// themselves are only read if a jump uses them.
pub data Lookup { addresses: Span, width: Width, shift: Shift = 0, addend: u32 = 0 }

pub type Value = among(Span) | loaded(Lookup)

pub const unknown = Value.among(anything)

pub fn constant(number: u32) -> Value { :among(Span.single(number)) }

// Returns none if the entry isn't in the image, since other memory can change.
pub fn Lookup.result_at(self, image: Image, address: u32) -> u32? {
  ((try image.load(address, @width)) <<% @shift) +% @addend
}

pub fn Value.number(self, image: Image) -> u32? {
  match self {
    :among(span) => span.number()
    :loaded(lookup) => lookup.result_at(image, try lookup.addresses.number())
  }
}

// The result of a load, if this is its address.
pub fn Value.load(self, image: Image, width: Width) -> Value {
  addresses = @span(image)
  if addresses.is_unbounded() { unknown } else { :loaded(Lookup { addresses, width }) }
}

pub fn Value.plus(self, addend: u32) -> Value {
  match self {
    :among(span) => :among(span.plus(addend))
    :loaded(lookup) => :loaded(Lookup { ..lookup, addend: lookup.addend +% addend })
  }
}

pub fn Value.shifted_left(self, count: Shift) -> Value {
  match self {
    :among(span) => :among(span.shifted_left(count))
    :loaded(lookup) => {
      shift = Shift.of(lookup.shift + count) else return constant(lookup.addend <<% count)
      :loaded(Lookup { ..lookup, shift, addend: lookup.addend <<% count })
    }
  }
}

// A lookup of one entry is kept as a lookup where it can be, and isn't replaced by its number. That
// way it can still be joined with a lookup of the whole table that arrives by another path.
pub fn compute(image: Image, operator: Operator, left: Value, right: Value) -> Value {
  if operator is :move { return right }
  if operator is :add and left is :among(span) and span.number() is some(addend) {
    return right.plus(addend)
  }

  number = right.number(image) else {
    return if operator is :add and left.number(image) is some(addend) {
      right.plus(addend)
    } else {
      unknown
    }
  }

  count: Shift = u8(number & 31)
  match operator {
    :move => right
    :add => left.plus(number)
    :subtract => left.plus(0 -% number)
    :shift_left => left.shifted_left(count)
    :shift_right => :among(left.span(image).shifted_right(count))
    :bit_and => :among(left.span(image).masked(number))
    :multiply if number.is_power_of_two() => left.shifted_left(Shift(number.trailing_zeros()))
    :multiply => constant((left.number(image) else return unknown) *% number)
    :bit_or => constant((left.number(image) else return unknown) | number)
    :bit_xor => constant((left.number(image) else return unknown) ^ number)
  }
}

// What's known where two paths meet. It's unknown unless the two can be described exactly.
pub fn Value.join(self, other: Value) -> Value {
  match (self, other) {
    (:among(a), :among(b)) => :among(a.union(b) else anything)
    (:loaded(a), :loaded(b))
      if a.width == b.width and a.shift == b.shift and a.addend == b.addend =>
        :loaded(Lookup { ..a, addresses: a.addresses.union(b.addresses) else return unknown })
    else => unknown
  }
}

fn Value.span(self, image: Image) -> Span {
  if self is :among(span) { return span }
  Span.single(@number(image) else return anything)
}
