// Decides where an indirect jump or call may go, from what's known about its register.
import ./entry { Entry }
import ./image { Image, Width }
import ./machine { decode }
import ./sieve { Sieve, nothing_ruled_out }
import ./span { Span }
import ./value { Value }

pub table Unproven | message: Str {
  unbounded        | "its target isn't bounded in the same way on every path"
  outside_image    | "its target is read from outside the image"
  entries_overlap  | "the entries of its table aren't proven to lie apart"
  bad_entry        | "an entry of its table doesn't lead to an instruction"
  not_jumps        | "its target is computed, and isn't in a table of jumps"
  too_costly       | "proving its targets would take too much work"
}

// Each slot of a table has a number that gives a target, or else is a `jmp`, and so the target
// itself.
pub data Table {
  slots: Span,
  width: Width?,      // This is none in a table of jumps.
  cases: List<u32?>,  // The target for each slot, or none if the code passes over its entry.
}

// `targets` is sorted, and has no repeats. There's no table if the register holds a constant.
pub type Resolution = resolved(targets: List<u32>, Table?) | unresolved(Unproven)

// What's known about the register of a jump or a call. Each part allows all that it may hold.
pub data Target { value: Value, entry: Entry? = none }

pub spec fn Target.allows(self, image: Image, number: u32) -> Bool {
  entry = @entry else return @value.allows(image, number)
  @value.allows(image, number) and entry.allows(image, number)
}

pub fn Target.join(self, other: Target) -> Target {
  claim every image: Image, number: u32 {
    if @allows(image, number) or other.allows(image, number) { result.allows(image, number) }
  }

  entry = if (@entry, other.entry) is (some(ours), some(theirs)) { ours.join(theirs) } else { none }
  Target { value: @value.join(other.value), entry }
}

// Every jump may name its own table, and each may be nearly as long as the image. So only this many
// entries are read in all, for each megabyte.
const entries_per_megabyte = 32 << 20

// No table may use more than this part of what's left, so that long ones can't starve the short.
const largest_share = 8

pub type Resolver {
  entries_left: Int,
  // Many jumps may share a table that fails at its end.
  refused: Map<(Value, Sieve), Unproven> = Map(),
}

pub fn Resolver.new(image: Image) -> Resolver {
  Resolver { entries_left: entries_per_megabyte * image.megabytes() }
}

// An entry that has been checked against a range may be an index itself, into a table of jumps.
// That's tried first, and otherwise the jump goes to the entries that pass.
pub fn Resolver.resolve_target(edit self, image: Image, target: Target) -> Resolution {
  // No number that the register may hold is missing from the targets.
  claim if result is :resolved(targets, _) {
    every number: u32 {
      if target.allows(image, number) { targets.has(number) }
    }
  }

  // The targets are just the numbers that one part allows.
  claim if result is :resolved(targets, _) {
    every number: u32 { targets.has(number) == target.value.allows(image, number) }
      or (target.entry is some(entry)
        and every number: u32 { targets.has(number) == entry.allows(image, number) })
  }

  entry = target.entry else return @resolve(image, target.value)
  if target.value is :among(span) and not span.is_unbounded() {
    by_range = @resolve(image, target.value)
    if by_range is :resolved(_, some(_)) or not entry.lookup.is_in(image) { return by_range }

    // A pointer that has passed its checks is a known number, and has no table.
    if by_range is :resolved(_, none) and entry.is_known(image) { return by_range }
  }

  @resolve(image, :loaded(entry.lookup), entry.sieve)
}

// The sieve only applies to a register that's loaded.
fn Resolver.resolve(
  edit self,
  image: Image,
  register: Value,
  sieve: Sieve = nothing_ruled_out,
) -> Resolution {
  // No number that the register may hold is missing from the targets, and there are no others.
  claim if result is :resolved(targets, _) {
    every number: u32 {
      targets.has(number) == allows(image, register, sieve, number)
    }
  }

  slots = match register {
    :among(span) => span
    :loaded(lookup) => lookup.addresses
  }

  if register is :among(span) {
    if span.number() is some(target) { return :resolved([target], none) }
    if span.is_unbounded() { return :unresolved(:unbounded) }
  }

  if @refused.get((register, sieve)) is some(why) { return :unresolved(why) }

  // Reading stops at the first slot that's outside the image.
  if min(slots.count(), image.bytes.size) > @entries_left / largest_share {
    return :unresolved(:too_costly)
  }

  table = match register {
    :among(_) => table_of_jumps(image, slots, edit @entries_left)
    :loaded(lookup) => table_of_numbers(image, Entry { lookup, sieve }, edit @entries_left)
  } catch why {
    @refused[(register, sieve)] = why
    return :unresolved(why)
  }

  var targets = table.cases.filter_map(case => case)
  if targets.is_empty() { return :unresolved(:bad_entry) }
  targets.sort()
  targets.dedup()
  :resolved(targets, table)
}

spec fn allows(image: Image, register: Value, sieve: Sieve, number: u32) -> Bool {
  :loaded(lookup) = register else return register.allows(image, number)
  Entry { lookup, sieve }.allows(image, number)
}

// A range alone would also describe a pointer that was only checked to lie in flash. Following that
// would decode every byte there, so each slot has to be a jump.
fn table_of_jumps(image: Image, slots: Span, edit entries_left: Int) -> Table fails Unproven {
  claim if succeeds {
    every number: u32 { result.cases.has(number) == slots.has(number) }
  }

  var cases = List<u32?>()
  for index in 0..slots.count() {
    invariant cases.size == index and every done in 0..index { cases[done] == slots.nth(done) }

    entries_left -= 1
    instruction = decode(image, slots.nth(index)) catch _ { fail :not_jumps }
    if instruction.operation is not :jump(_) or instruction.size > slots.step { fail :not_jumps }
    cases.push(instruction.address)
  }

  prove every number: u32 {
    if slots.has(number) { cases[slots.index_of(number)] == number }
  }

  Table { slots, width: none, cases }
}

fn table_of_numbers(image: Image, entry: Entry, edit entries_left: Int) -> Table fails Unproven {
  claim if succeeds {
    every number: u32 { result.cases.has(number) == entry.allows(image, number) }
  }

  lookup = entry.lookup
  slots = lookup.addresses
  if slots.step < lookup.width.size { fail :entries_overlap }
  if not lookup.is_in(image) { fail :outside_image }

  var cases = List<u32?>()
  for index in 0..slots.count() {
    invariant cases.size == index
      and every done in 0..index { is_case_at(image, entry, slots.nth(done), cases[done]) }

    entries_left -= 1
    target = lookup.result_at(image, slots.nth(index)) else fail :outside_image
    if entry.is_passed_over(image, slots.nth(index)) {
      cases.push(none)
      continue
    }

    // A bound that's looser than its table takes in other bytes, and so proves nothing about where
    // the table ends. A single pointer has no bound to doubt.
    if slots.count() > 1 {
      _ = decode(image, target) catch _ { fail :bad_entry }
    }

    cases.push(target)
  }

  prove every address: u32 {
    if slots.has(address) {
      is_case_at(image, entry, address, cases[slots.index_of(address)])
    }
  } by {
    slots.lists(address)
  }

  prove every index in 0..cases.size {
    if cases[index] is some(target) {
      lookup.gives(
        image,
        slots.nth(index),
        image.load(slots.nth(index), lookup.width) else 0,
        target,
      )
    }
  }

  Table { slots, width: lookup.width, cases }
}

spec fn is_case_at(image: Image, entry: Entry, address: u32, case: u32?) -> Bool {
  target = entry.lookup.result_at(image, address) else return false
  if entry.is_passed_over(image, address) { case is none } else { case == target }
}
