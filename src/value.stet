// Arithmetic on a set of numbers that's either a range or the entries of a table. It knows nothing
// of comparisons, and is the lowest of the three layers that facts.stet describes.
import ./image { Image, Width }
import ./machine { Operator, can_load, result_of }
import ./span { Shift, Span, anything }

// `(entry << shift) + addend`, where the entry was loaded from one of the addresses. The entries
// themselves are only read if a jump uses them.
pub data Lookup { addresses: Span, width: Width, shift: Shift = 0, addend: u32 = 0 }

pub type Value = among(Span) | loaded(Lookup)

pub const unknown = Value.among(anything)

// Whether a register that this describes may hold the number.
pub spec fn Value.allows(self, image: Image, number: u32) -> Bool {
  match self {
    :among(span) => span.has(number)
    :loaded(lookup) => any address: u32 {
      any entry: u32 { lookup.gives(image, address, entry, number) }
    }
  }
}

pub spec fn Lookup.gives(self, image: Image, address: u32, entry: u32, number: u32) -> Bool {
  @addresses.has(address)
    and can_load(image, address, @width, entry)
    and number == (entry <<% @shift) +% @addend
}

pub fn constant(number: u32) -> Value { :among(Span.single(number)) }

// Returns none if the entry isn't in the image, since other memory can change.
pub fn Lookup.result_at(self, image: Image, address: u32) -> u32? {
  ((try image.load(address, @width)) <<% @shift) +% @addend
}

// Whether both ends of the table are in the image.
pub fn Lookup.is_in(self, image: Image) -> Bool {
  image.has(@addresses.first) and image.has(@addresses.last())
}

pub fn Value.number(self, image: Image) -> u32? {
  claim if result is some(only) {
    every number: u32 {
      if @allows(image, number) { number == only }
    }
  }

  match self {
    :among(span) => span.number()
    :loaded(lookup) => lookup.result_at(image, try lookup.addresses.number())
  }
}

// The result of a load, if this is its address.
pub fn Value.load(self, image: Image, width: Width) -> Value {
  claim every address: u32 {
    every number: u32 {
      if @allows(image, address) and can_load(image, address, width, number) {
        result.allows(image, number)
      }
    }
  }

  addresses = @span(image)
  if addresses.is_unbounded() { unknown } else { :loaded(Lookup { addresses, width }) }
}

pub fn Value.plus(self, addend: u32) -> Value {
  claim every image: Image {
    every number: u32 {
      if @allows(image, number) { result.allows(image, number +% addend) }
    }
  }

  match self {
    :among(span) => :among(span.plus(addend))
    :loaded(lookup) => :loaded(Lookup { ..lookup, addend: lookup.addend +% addend })
  }
}

pub fn Value.shifted_left(self, count: Shift) -> Value {
  claim every image: Image {
    every number: u32 {
      if @allows(image, number) { result.allows(image, number <<% count) }
    }
  }

  match self {
    :among(span) => :among(span.shifted_left(count))
    :loaded(lookup) => {
      prove every entry: u32 {
        ((entry <<% lookup.shift) +% lookup.addend) <<% count
          == (if lookup.shift + count < 32 { entry <<% (lookup.shift + count) } else { 0 })
            +% (lookup.addend <<% count)
      } by {
        shifting_distributes(entry, lookup.shift, lookup.addend, count)
      }

      shift = Shift.of(lookup.shift + count) else return constant(lookup.addend <<% count)
      :loaded(Lookup { ..lookup, shift, addend: lookup.addend <<% count })
    }
  }
}

// An index may be scaled by any factor, and an entry only by a power of two.
pub fn Value.times(self, image: Image, factor: u32) -> Value {
  claim every number: u32 {
    if @allows(image, number) { result.allows(image, number *% factor) }
  }

  if factor.is_power_of_two() { return @shifted_left(Shift(factor.trailing_zeros())) }
  :among(@span(image).times(factor))
}

// A lookup of one entry is kept as a lookup where it can be, and isn't replaced by its number. That
// way it can still be joined with a lookup of the whole table that arrives by another path.
pub fn compute(image: Image, operator: Operator, left: Value, right: Value) -> Value {
  claim every a: u32 {
    every b: u32 {
      if left.allows(image, a) and right.allows(image, b) {
        result.allows(image, result_of(operator, a, b))
      }
    }
  }

  if operator is :move { return right }
  if operator is :add and left is :among(span) and span.number() is some(addend) {
    return right.plus(addend)
  }

  number = right.number(image) else {
    return match (operator, left.number(image)) {
      (:add, some(addend)) => right.plus(addend)
      (:multiply, some(factor)) => right.times(image, factor)
      else => unknown
    }
  }

  count: Shift = u8(number & 31)
  match operator {
    :move => right
    :add => left.plus(number)
    :subtract => left.plus(0 -% number)
    :shift_left => left.shifted_left(count)
    :shift_right => :among(left.span(image).shifted_right(count))
    :bit_and => :among(left.span(image).masked(number))
    :multiply => left.times(image, number)
    :bit_or => constant((left.number(image) else return unknown) | number)
    :bit_xor => constant((left.number(image) else return unknown) ^ number)
  }
}

// What's known where two paths meet. It's unknown unless their ranges make just one range.
pub fn Value.join(self, other: Value) -> Value {
  claim every image: Image {
    every number: u32 {
      if @allows(image, number) or other.allows(image, number) { result.allows(image, number) }
    }
  }

  match (self, other) {
    (:among(a), :among(b)) => :among(a.union(b) else anything)
    (:loaded(a), :loaded(b))
      if a.width == b.width and a.shift == b.shift and a.addend == b.addend =>
        :loaded(Lookup { ..a, addresses: a.addresses.union(b.addresses) else return unknown })
    else => unknown
  }
}

pub fn Value.span(self, image: Image) -> Span {
  claim every number: u32 {
    if @allows(image, number) { result.has(number) }
  }

  if self is :among(span) { return span }
  Span.single(@number(image) else return anything)
}

proof fn shifting_distributes(entry: u32, shift: Shift, addend: u32, count: Shift) {
  claim ((entry <<% shift) +% addend) <<% count
      == (if shift + count < 32 { entry <<% (shift + count) } else { 0 }) +% (addend <<% count) by {
    cases count
  }
}
