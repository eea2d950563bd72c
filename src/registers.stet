// What's known about all the registers and the flags at one point in the code.
import ./content { Content }
import ./exclusions { nothing_excluded }
import ./facts { Facts, no_facts }
import ./holder {
  Groups, Holder, Numbers, compared, holder_count, is_in, only, replaced, ungrouped,
}
import ./image { Image, Width }
import ./links { Link, Links, Scale }
import ./machine {
  Condition, is_taken, Operand, Operation, Operator, Place, Register, register_count,
}
import ./machine { State, can_step, changes_only, result_of }
import ./targets { Target }
import ./value { constant }

// The flags are from a `cmp` of `limit` with the number in `compared`.
data Comparison { limit: u32, is_limit_first: Bool }

// By default, nothing is known.
pub type Registers {
  // These are copied along every edge, and most are unknown or don't change. So they're shared.
  values: [Frozen<Facts>?; holder_count] = [none; holder_count],
  copies: Groups = ungrouped,     // These have the same number, so a check of one bounds them all.
  relatives: Groups = ungrouped,  // These were made from one load of a table's entry.
  links: Links = Links {},
  comparison: Comparison? = none,
}

Registers is Equal

pub const nothing_known = Registers {}

// How many times each register's value has been widened at one point in the code, and how many
// times it has only lost some of what was ruled out.
pub data Growth {
  widenings: [u8; holder_count] = [0; holder_count],
  lapses: [u8; holder_count] = [0; holder_count],
}

// A loop that counts would widen its counter once for each turn, so after this many it's unknown.
const max_growth = 8

const ordinary_burden = 3

// Whether all that's known is true of the machine in a state.
pub spec fn Registers.describes(self, image: Image, state: State) -> Bool {
  any numbers: Numbers {
    are_in(state, @comparison, numbers) and @matches(image, numbers)
  }
}

spec fn are_in(state: State, known: Comparison?, numbers: Numbers) -> Bool {
  every register in 0..register_count { numbers[register] == state.registers[register] }
    and is_true_of(known, state, numbers[compared])
}

spec fn is_true_of(known: Comparison?, state: State, subject: u32) -> Bool {
  comparison = known else return true
  if comparison.is_limit_first {
    state.left == comparison.limit and state.right == subject
  } else {
    state.right == comparison.limit and state.left == subject
  }
}

spec fn Registers.matches(self, image: Image, numbers: Numbers) -> Bool {
  any entries: Numbers { @fits(image, numbers, entries) }
}

// `entries` has the table's entry that each holder's number was made from, if it was.
spec fn Registers.fits(self, image: Image, numbers: Numbers, entries: Numbers) -> Bool {
  every holder in Holder(0)..holder_count {
    @facts(holder).allows(image, numbers[holder], entries[holder])
  }
    and @copies.agree(numbers)
    and @relatives.agree(entries)
    and @links.hold(numbers)
}

spec fn computed(numbers: Numbers, operator: Operator, left: Register, right: Operand) -> Numbers {
  replaced(numbers, left, result_of(operator, numbers[left], number_of(right, numbers)))
}

spec fn number_of(operand: Operand, numbers: Numbers) -> u32 {
  match operand {
    :register(register) => numbers[register]
    :number(number) => number
  }
}

pub proof fn nothing_known_is_always_true(image: Image, state: State) {
  claim nothing_known.describes(image, state)

  spec r = state.registers
  spec numbers: Numbers = [r[0], r[1], r[2], r[3], r[4], r[5], r[6], r[7], 0]
  prove nothing_known.fits(image, numbers, numbers)
}

claim every registers: Registers, image: Image, state: State, register: Register {
  if registers.describes(image, state) {
    registers.facts(register).content.allows(image, state.registers[register])
  }
}

// Where a jump or a call through the register may go.
pub fn Registers.target(self, image: Image, register: Register) -> Target {
  claim every state: State {
    if @describes(image, state) { result.allows(image, state.registers[register]) }
  }

  Target { value: @facts(register).as_target(image), entry: @facts(register).entry }
}

pub fn Registers.address(self, place: Place, width: Width) -> Content {
  claim every image: Image, state: State {
    if @describes(image, state) { result.allows(image, state.address(place)) }
  }

  base = place.base else return :plain(constant(place.displacement))
  @facts(base).slot_address(width.size).plus(place.displacement)
}

// Whether another path to the same point could add to what's known.
pub fn Registers.is_provisional(self) -> Bool {
  @values[..register_count].any(value => value is some(facts) and facts.content.is_provisional())
}

// How many links, entries, holes and exclusions there are, beyond those of an ordinary switch. Each
// makes an edge take about one step longer to walk.
pub fn Registers.burden(self) -> Size {
  var count = Int(@links.all.size)
  for value in @values {
    facts = value else continue
    count += facts.excluded.size()
    if facts.entry is some(entry) { count += 1 + entry.sieve.size() }
  }

  max(count - ordinary_burden, 0)
}

// Whether a branch could narrow anything.
pub fn Registers.has_comparison(self) -> Bool { @comparison is not none }

// Steps over an operation. A call changes nothing here, as nothing is passed along its edges.
pub fn Registers.apply(edit self, image: Image, operation: Operation) {
  claim every before: State, after: State {
    if (old self).describes(image, before) and can_step(image, operation, before, after) {
      @describes(image, after)
    }
  }

  match operation {
    :pop(register) | :input(register, _) => @overwrite(register, no_facts)
    :load(width, register, place) =>
      @overwrite(register, Facts.loaded(image, @address(place, width), width))
    :compute(:move, to, :register(source)) => @move(to, source)
    :compute(:add, left, :register(right)) if left == right =>
      @compute(image, :shift_left, left, :number(1))
    :compute(operator, left, right) => @compute(image, operator, left, right)
    :compare(left, right) => @compare(image, left, right)
    :nop | :halt | :ret | :push(_) | :output(_, _) | :store(_, _, _) => {}
    :branch(_, _) | :jump(_) | :call(_) | :indirect_jump(_) | :indirect_call(_) => {}
  }
}

// Narrows the compared registers, on an edge that's only taken if the condition holds.
pub fn Registers.assume(edit self, image: Image, condition: Condition) {
  claim every state: State {
    if (old self).describes(image, state) and is_taken(condition, state.left, state.right) {
      @describes(image, state)
    }
  }

  comparison = @comparison else return
  relation = if comparison.is_limit_first { condition.mirrored() } else { condition }
  subjects = @copies.of(compared)
  for holder in Holder(0)..holder_count {
    if is_in(subjects, holder) {
      @values[holder] = stored(@facts(holder).narrowed(image, relation, comparison.limit))
    }
  }

  for link in @links.all {
    invariant every numbers: Numbers, entries: Numbers {
      if (old self).fits(image, numbers, entries)
          and is_taken(relation, numbers[compared], comparison.limit) {
        @fits(image, numbers, entries)
      }
    }

    if link.source != compared { continue }
    @values[link.target] =
      stored(@facts(link.target).made_from(image, @facts(compared), link.scale))
  }

  @sift(relation, comparison.limit)
}

// Rules out the entries that fail a comparison, wherever the compared entry has got to.
fn Registers.sift(edit self, relation: Condition, limit: u32) {
  claim every numbers: Numbers, entries: Numbers, image: Image {
    if (old self).fits(image, numbers, entries) and is_taken(relation, numbers[compared], limit) {
      @fits(image, numbers, entries)
    }
  }

  relatives = @relatives.of(compared)
  if relatives == only(compared) and @facts(compared).entry is none { return }

  // If the compared entry was forgotten, there's no telling which of the others are ruled out.
  failing = @facts(compared).entry.map(entry => entry.failing(relation, limit))
  for holder in Holder(0)..holder_count {
    if not is_in(relatives, holder) { continue }
    facts = @facts(holder)
    entry = if facts.entry is some(before) and failing is some(holes) {
      before.without(holes)
    } else {
      none
    }

    @values[holder] = stored(Facts { ..facts, entry })
  }
}

// Keeps only what also holds on another path to the same point. Returns whether anything was lost.
pub fn Registers.merge(edit self, image: Image, other: Registers, edit growth: Growth) -> Bool {
  claim every state: State {
    if (old self).describes(image, state) or other.describes(image, state) {
      @describes(image, state)
    }
  }

  // The tracker stops when this is false, so no change may go unreported.
  claim result or self == old self

  var has_changed = @comparison is not none and @comparison != other.comparison
  if has_changed { @forget_comparison() }
  if @copies.merge(other.copies) { has_changed = true }
  if @relatives.merge(other.relatives) { has_changed = true }
  if @links.merge(other.links) { has_changed = true }
  for holder in Holder(0)..holder_count {
    invariant every numbers: Numbers, entries: Numbers {
      if (old self).fits(image, numbers, entries) { @fits(image, numbers, entries) }
    }

    invariant every numbers: Numbers, entries: Numbers {
      if other.fits(image, numbers, entries) {
        every done in Holder(0)..holder_count {
          done >= holder or @facts(done).allows(image, numbers[done], entries[done])
        }
      }
    }

    // Most are unknown, or the same on both paths, and this is much quicker than joining them.
    if @values[holder] is none or @values[holder] == other.values[holder] { continue }
    joined = @facts(holder).join(image, other.facts(holder))
    if joined == @facts(holder) { continue }
    kept = growth.limited(holder, @facts(holder), joined)
    if kept == @facts(holder) { continue }
    @values[holder] = stored(kept)
    has_changed = true
  }

  prove every numbers: Numbers {
    if (old self).matches(image, numbers) or other.matches(image, numbers) {
      @matches(image, numbers)
    }
  }

  has_changed
}

// Counts a change to a holder where paths meet, and returns what it keeps of the joined facts. Each
// kind of change is only allowed so often, so that the tracker comes to an end.
fn Growth.limited(edit self, holder: Holder, before: Facts, take joined: Facts) -> Facts {
  claim every image: Image, number: u32, loaded: u32 {
    if (old joined).allows(image, number, loaded) { result.allows(image, number, loaded) }
  }

  if not joined.differs_only_in_excluded(before) {
    @widenings[holder] += 1
    return if @widenings[holder] <= max_growth { joined } else { no_facts }
  }

  if @lapses[holder] < max_growth {
    @lapses[holder] += 1
    return joined
  }

  // The range is still a bound, so only the exclusions are given up. If a later path offers new
  // ones, they're dropped too, and then nothing has changed.
  Facts { ..joined, excluded: nothing_excluded }
}

pub fn Registers.facts(self, holder: Holder) -> read Facts {
  if @values[holder] is some(facts) { facts.value } else { no_facts }
}

fn stored(take facts: Facts) -> Frozen<Facts>? {
  if facts == no_facts { none } else { Frozen.of(facts) }
}

fn Registers.operand(self, operand: Operand) -> Facts {
  match operand {
    :register(register) => @facts(register)
    :number(number) => Facts.literal(number)
  }
}

// `origin` is the holder whose entry the value is made from, unless it's a fresh one.
fn Registers.set(edit self, holder: Holder, take value: Frozen<Facts>?, origin: Holder? = none) {
  claim @comparison == old @comparison
  claim every image: Image, numbers: Numbers, entries: Numbers, number: u32, loaded: u32 {
    if (old self).fits(image, numbers, entries)
        and @facts(holder).allows(image, number, loaded)
        and (origin is none or entries[origin else holder] == loaded) {
      @fits(image, replaced(numbers, holder, number), replaced(entries, holder, loaded))
    }
  }

  @values[holder] = value
  @copies.leave(holder)
  @links.forget(holder)
  if origin is some(relative) and @facts(holder).entry is not none {
    if relative != holder { @relatives.follow(holder, relative) }
  } else {
    @relatives.leave(holder)
  }
}

// Gives a register a number that's made from none of the others.
fn Registers.overwrite(edit self, register: Register, value: Facts) {
  claim every image: Image, before: State, after: State {
    if (old self).describes(image, before)
        and changes_only(register, before, after)
        and value.allows(image, after.registers[register], after.registers[register]) {
      @describes(image, after)
    }
  }

  @set(register, stored(value))
  prove every image: Image, numbers: Numbers, entries: Numbers, number: u32 {
    if (old self).fits(image, numbers, entries) and value.allows(image, number, number) {
      @fits(image, replaced(numbers, register, number), replaced(entries, register, number))
    }
  }
}

fn Registers.compute(edit self, image: Image, operator: Operator, left: Register, right: Operand) {
  claim every numbers: Numbers {
    if (old self).matches(image, numbers) {
      @matches(image, computed(numbers, operator, left, right))
    }
  }

  operand = @operand(right)
  value = @facts(left).computed(image, operator, operand)
  origin = if right is :register(register) and not @facts(left).is_scaled_entry(image, operand) {
    register
  } else {
    left
  }

  links = @links_after(image, operator, left, right)
  @set(left, stored(value), origin)
  @links.all.extend(links)
  prove every numbers: Numbers, entries: Numbers {
    if (old self).fits(image, numbers, entries) {
      @fits(
        image,
        computed(numbers, operator, left, right),
        replaced(entries, left, entries[origin]),
      )
    }
  } by {
    spec number = result_of(operator, numbers[left], number_of(right, numbers))
    spec theirs = entries[if right is :register(register) { register } else { left }]
    prove operand.allows(image, number_of(right, numbers), theirs)
    prove @facts(left).allows(image, number, entries[origin])
    prove every link in links { link.holds(replaced(numbers, left, number)) }
  }
}

// How an operator's result follows from the numbers that the other holders have.
fn Registers.links_after(
  self,
  image: Image,
  operator: Operator,
  left: Register,
  right: Operand,
) -> List<Link> {
  claim every link in result { link.target == left and link.source != left }
  claim every numbers: Numbers, entries: Numbers {
    if @fits(image, numbers, entries) {
      every link in result {
        link.scale.applied_to(numbers[link.source])
          == result_of(operator, numbers[left], number_of(right, numbers))
      }
    }
  }

  if @operand(right).content.number(image) is some(number)
      and Scale.of(operator, number) is some(scale) {
    prove every numbers: Numbers, entries: Numbers {
      if @fits(image, numbers, entries) {
        number == number_of(right, numbers)
          and scale.applied_to(numbers[left]) == result_of(operator, numbers[left], number)
      }
    }

    links = @links.leading_to(left, left, @copies.of(left), scale)
    if not links.is_empty() { return links }
  }

  // The constant may come first, as a table's address often does.
  if operator is not :add | :multiply { return [] }
  :register(index) = right else return []
  number = @facts(left).content.number(image) else return []
  @links.leading_to(left, index, @copies.of(index), Scale.of(operator, number) else return [])
}

fn Registers.move(edit self, to: Holder, source: Holder) {
  claim every image: Image, numbers: Numbers {
    if (old self).matches(image, numbers) {
      @matches(image, replaced(numbers, to, numbers[source]))
    }
  }

  if to == source { return }
  @set(to, @values[source], origin: source)
  prove every image: Image, numbers: Numbers, entries: Numbers {
    if (old self).fits(image, numbers, entries) {
      @fits(image, replaced(numbers, to, numbers[source]), replaced(entries, to, entries[source]))
    }
  }

  @links.share(to, source)
  @copies.follow(to, source)
  prove every image: Image, numbers: Numbers, entries: Numbers {
    if (old self).fits(image, numbers, entries) {
      @fits(image, replaced(numbers, to, numbers[source]), replaced(entries, to, entries[source]))
    }
  }
}

// Nothing is known of the flags unless one side is a known number.
fn Registers.compare(edit self, image: Image, left: Register, right: Operand) {
  claim every before: State, after: State {
    if (old self).describes(image, before)
        and can_step(image, :compare(left, right), before, after) {
      @describes(image, after)
    }
  }

  if @operand(right).content.number(image) is some(limit) {
    @move(compared, left)
    @comparison = Comparison { limit, is_limit_first: false }
  } else if right is :register(subject) and @facts(left).content.number(image) is some(limit) {
    @move(compared, subject)
    @comparison = Comparison { limit, is_limit_first: true }
    prove every numbers: Numbers {
      if (old self).matches(image, numbers) {
        numbers[left] == limit and @matches(image, replaced(numbers, compared, numbers[subject]))
      }
    }
  } else {
    @forget_comparison()
  }
}

fn Registers.forget_comparison(edit self) {
  claim @comparison is none
  claim every image: Image, numbers: Numbers, entries: Numbers {
    if (old self).fits(image, numbers, entries) { @fits(image, numbers, entries) }
  }

  @set(compared, none)
  @comparison = none
}
