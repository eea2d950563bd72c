// A table's entry on its way to a jump, and what comparisons have ruled out for it.
import ./image { Image }
import ./links { Scale }
import ./machine { Condition, is_taken, admitted }
import ./sieve { Hole, Sieve, nothing_ruled_out }
import ./value { Lookup, Value }

// The sieve is about the entry as it was loaded, so shifting it or adding to it leaves that alone.
pub data Entry { lookup: Lookup, sieve: Sieve = nothing_ruled_out }

// Whether a register that this describes may hold the number, when it was made from `loaded`.
pub spec fn Entry.gives(self, image: Image, loaded: u32, number: u32) -> Bool {
  not @sieve.rules_out(loaded)
    and any address: u32 { @lookup.gives(image, address, loaded, number) }
}

pub spec fn Entry.allows(self, image: Image, number: u32) -> Bool {
  any loaded: u32 { @gives(image, loaded, number) }
}

pub fn Entry.is_passed_over(self, image: Image, address: u32) -> Bool {
  image.load(address, @lookup.width) is some(loaded) and @sieve.rules_out(loaded)
}

// Whether there's just one entry, and it isn't passed over.
pub fn Entry.is_known(self, image: Image) -> Bool {
  @lookup.addresses.number() is some(address) and not @is_passed_over(image, address)
}

// Returns none if there's no table to read: the value isn't loaded, or is a variable in other
// memory.
pub fn Entry.of(image: Image, value: Value) -> Entry? {
  :loaded(lookup) = value else return none
  if lookup.addresses.count() == 1 and value.number(image) is none {
    none
  } else {
    Entry { lookup }
  }
}

// Returns none unless the factor is a power of two.
pub fn Entry.scaled(self, image: Image, scale: Scale) -> Entry? {
  claim if result is some(scaled) {
    every loaded: u32, number: u32 {
      if @gives(image, loaded, number) { scaled.gives(image, loaded, scale.applied_to(number)) }
    }
  }

  :loaded(lookup) =
    Value.loaded(@lookup).times(image, scale.factor).plus(scale.addend) else return none
  Entry { lookup, sieve: @sieve }
}

// The entries for which the register doesn't have this relation to the limit.
pub fn Entry.failing(self, relation: Condition, limit: u32) -> List<Hole> {
  claim every loaded in 0..=@lookup.width.largest {
    result.any(hole => hole.has(loaded))
      != is_taken(relation, (loaded <<% @lookup.shift) +% @lookup.addend, limit)
  }

  (first, last) = admitted(relation.negated(), limit) else return []
  (low, high) = (first -% @lookup.addend, last -% @lookup.addend)
  var holes = List<Hole>()
  if @shifted_into(if low <= high { low } else { 0 }, high) is some(hole) { holes.push(hole) }
  if low > high and @shifted_into(low, u32.max_value()) is some(hole) { holes.push(hole) }
  holes
}

// The entries that are from `low` to `high` once they're shifted. Returns none if there aren't any.
fn Entry.shifted_into(self, low: u32, high: u32) -> Hole? {
  claim every loaded in 0..=@lookup.width.largest {
    (result is some(hole) and hole.has(loaded)) == (low <= loaded <<% @lookup.shift <= high)
  }

  shift = @lookup.shift
  first = low.ceil_div(u32(1) << shift)
  last = min(high >> shift, @lookup.width.largest)
  if first <= last { Hole { lost_bits: shift, low: first, high: last } } else { none }
}

// Returns none if the sieve has no room for the holes.
pub fn Entry.without(self, holes: [Hole]) -> Entry? {
  Entry { lookup: @lookup, sieve: try @sieve.with(holes) }
}

// What's known where two paths meet. Returns none unless both have an entry of one table.
pub fn Entry.join(self, other: Entry) -> Entry? {
  claim if result is some(both) {
    every image: Image, loaded: u32, number: u32 {
      if @gives(image, loaded, number) or other.gives(image, loaded, number) {
        both.gives(image, loaded, number)
      }
    }
  }

  :loaded(lookup) = Value.loaded(@lookup).join(:loaded(other.lookup)) else return none
  Entry { lookup, sieve: try @sieve.common(other.sieve) }
}
