// What's known about all the registers and the flags at one point in the code.
import ./content { Content }
import ./facts { Facts, no_facts }
import ./holder { Groups, Holder, Numbers, compared, holder_count, is_in, only, ungrouped }
import ./image { Image }
import ./links { Link, Links, Scale }
import ./machine {
  Condition, is_taken, Operand, Operation, Operator, Place, Register, register_count,
}
import ./machine { State, can_step }
import ./targets { Target }
import ./value { constant }

// The flags are from a `cmp` of `limit` with the number in `compared`.
data Comparison { limit: u32, is_limit_first: Bool }

// By default, nothing is known.
pub type Registers {
  // These are copied along every edge, and most are unknown or don't change. So they're shared.
  values: [Frozen<Facts>?; holder_count] = [none; holder_count],
  copies: Groups = ungrouped,     // These have the same number, so a check of one bounds them all.
  relatives: Groups = ungrouped,  // These were made from one load of a table's entry.
  links: Links = Links {},
  comparison: Comparison? = none,
}

Registers is Equal

pub const nothing_known = Registers {}

// How many times each register's value has been widened at one point in the code.
pub data Growth { counts: [u8; holder_count] = [0; holder_count] }

// A loop that counts would widen its counter once for each turn, so after this many it's unknown.
const max_growth = 8

const ordinary_burden = 3

// Whether all that's known is true of the machine in a state.
pub spec fn Registers.describes(self, image: Image, state: State) -> Bool {
  is_true_of(@comparison, state) and @fits(image, numbers_in(state, @comparison))
}

spec fn numbers_in(state: State, comparison: Comparison?) -> Numbers {
  r = state.registers
  is_limit_first = comparison is some(known) and known.is_limit_first
  [
    r[0],
    r[1],
    r[2],
    r[3],
    r[4],
    r[5],
    r[6],
    r[7],
    if is_limit_first { state.right } else { state.left },
  ]
}

spec fn Registers.fits(self, image: Image, numbers: Numbers) -> Bool {
  every holder in 0..holder_count { @facts(Holder(holder)).allows(image, numbers[holder]) }
    and @copies.agree(numbers)
    and @links.hold(numbers)
}

spec fn is_true_of(known: Comparison?, state: State) -> Bool {
  comparison = known else return true
  comparison.limit == if comparison.is_limit_first { state.left } else { state.right }
}

pub proof fn nothing_known_is_always_true(image: Image, state: State) {
  claim nothing_known.describes(image, state)
}

pub fn Registers.value(self, register: Register) -> Content {
  claim every image: Image {
    every state: State {
      if @describes(image, state) { result.allows(image, state.registers[register]) }
    }
  }

  @facts(register).content
}

// Where a jump or a call through the register may go.
pub fn Registers.target(self, image: Image, register: Register) -> Target {
  facts = @facts(register)
  Target { value: facts.content.as_target(image), entry: facts.entry }
}

pub fn Registers.address(self, place: Place) -> Content {
  claim every image: Image {
    every state: State {
      if @describes(image, state) { result.allows(image, state.address(place)) }
    }
  }

  base = place.base else return :plain(constant(place.displacement))
  @facts(base).content.plus(place.displacement)
}

// Whether another path to the same point could add to what's known.
pub fn Registers.is_provisional(self) -> Bool {
  @values[..register_count].any(value => value is some(facts) and facts.content.is_provisional())
}

// How many links, entries and holes there are, beyond those of an ordinary switch. Each makes an
// edge take about one step longer to walk.
pub fn Registers.burden(self) -> Size {
  var count = Int(@links.all.size)
  for value in @values {
    if value is some(facts) and facts.entry is some(entry) { count += 1 + entry.sieve.size() }
  }

  max(count - ordinary_burden, 0)
}

// Whether a branch could narrow anything.
pub fn Registers.has_comparison(self) -> Bool { @comparison is not none }

// Steps over an operation. A call changes nothing here, as nothing is passed along its edges.
pub fn Registers.apply(edit self, image: Image, operation: Operation) {
  claim every before: State {
    every after: State {
      if (old self).describes(image, before) and can_step(image, operation, before, after) {
        @describes(image, after)
      }
    }
  }

  match operation {
    :pop(register) | :input(register, _) => @set(register, none)
    :load(width, register, place) =>
      @set(register, stored(Facts.loaded(image, @address(place), width)))
    :compute(:move, to, :register(source)) => @move(to, source)
    :compute(:add, left, :register(right)) if left == right =>
      @compute(image, :shift_left, left, :number(1))
    :compute(operator, left, right) => @compute(image, operator, left, right)
    :compare(left, right) => @compare(image, left, right)
    :nop | :halt | :ret | :push(_) | :output(_, _) | :store(_, _, _) => {}
    :branch(_, _) | :jump(_) | :call(_) | :indirect_jump(_) | :indirect_call(_) => {}
  }
}

// Narrows the compared registers, on an edge that's only taken if the condition holds.
pub fn Registers.assume(edit self, image: Image, condition: Condition) {
  claim every state: State {
    if (old self).describes(image, state) and is_taken(condition, state.left, state.right) {
      @describes(image, state)
    }
  }

  comparison = @comparison else return
  relation = if comparison.is_limit_first { condition.mirrored() } else { condition }
  subjects = @copies.of(compared)
  for holder in Holder(0)..holder_count {
    if is_in(subjects, holder) {
      @values[holder] = stored(@facts(holder).narrowed(image, relation, comparison.limit))
    }
  }

  for link in @links.all {
    if link.source != compared { continue }
    scaled = @facts(compared).content.scaled(image, link.scale)
    facts = @facts(link.target)
    @values[link.target] = stored(Facts { ..facts, content: facts.content.also(image, scaled) })
  }

  @sift(relation, comparison.limit)
}

// Rules out the entries that fail a comparison, wherever the compared entry has got to.
fn Registers.sift(edit self, relation: Condition, limit: u32) {
  relatives = @relatives.of(compared)
  if relatives == only(compared) and @facts(compared).entry is none { return }

  // If the compared entry was forgotten, there's no telling which of the others are ruled out.
  failing = @facts(compared).entry.map(entry => entry.failing(relation, limit))
  for holder in Holder(0)..holder_count {
    if not is_in(relatives, holder) { continue }
    facts = @facts(holder)
    entry = if facts.entry is some(before) and failing is some(holes) {
      before.without(holes)
    } else {
      none
    }

    @values[holder] = stored(Facts { ..facts, entry })
  }
}

// Keeps only what also holds on another path to the same point. Returns whether anything was lost.
pub fn Registers.merge(edit self, image: Image, other: Registers, edit growth: Growth) -> Bool {
  claim every state: State {
    if (old self).describes(image, state) or other.describes(image, state) {
      @describes(image, state)
    }
  }

  // The tracker stops when this is false, so no change may go unreported.
  claim result or self == old self

  var has_changed = @comparison is not none and @comparison != other.comparison
  if has_changed { @forget_comparison() }
  if @copies.merge(other.copies) { has_changed = true }
  if @relatives.merge(other.relatives) { has_changed = true }
  if @links.merge(other.links) { has_changed = true }
  for holder in Holder(0)..holder_count {
    // Most are unknown, or the same on both paths, and this is much quicker than joining them.
    if @values[holder] is none or @values[holder] == other.values[holder] { continue }
    joined = @facts(holder).join(image, other.facts(holder))
    if joined != @facts(holder) {
      has_changed = true
      @values[holder] = if growth.counts[holder] < max_growth { stored(joined) } else { none }
      growth.counts[holder] += 1
    }
  }

  has_changed
}

fn Registers.facts(self, holder: Holder) -> read Facts {
  if @values[holder] is some(facts) { facts.value } else { no_facts }
}

fn stored(take facts: Facts) -> Frozen<Facts>? {
  if facts == no_facts { none } else { Frozen.of(facts) }
}

fn Registers.operand(self, operand: Operand) -> Facts {
  match operand {
    :register(register) => @facts(register)
    :number(number) => Facts.literal(number)
  }
}

fn Registers.set(edit self, holder: Holder, take value: Frozen<Facts>?) {
  @values[holder] = value
  @copies.leave(holder)
  @relatives.leave(holder)
  @links.forget(holder)
}

fn Registers.compute(edit self, image: Image, operator: Operator, left: Register, right: Operand) {
  operand = @operand(right)
  value = @facts(left).computed(image, operator, operand)
  var relatives = @relatives
  if value.entry is none {
    relatives.leave(left)
  } else if right is :register(origin)
      and origin != left
      and not @facts(left).is_scaled_entry(image, operand) {
    relatives.follow(left, origin)
  }

  links = @links_after(image, operator, left, right)
  @set(left, stored(value))
  @relatives = relatives
  @links.all.append(links)
}

// How an operator's result follows from the numbers that the other holders have.
fn Registers.links_after(
  self,
  image: Image,
  operator: Operator,
  left: Register,
  right: Operand,
) -> List<Link> {
  if @operand(right).content.number(image) is some(number)
      and Scale.of(operator, number) is some(scale) {
    links = @links.leading_to(left, left, @copies.of(left), scale)
    if not links.is_empty() { return links }
  }

  // The constant may come first, as a table's address often does.
  if operator is not :add | :multiply { return [] }
  :register(index) = right else return []
  number = @facts(left).content.number(image) else return []
  @links.leading_to(left, index, @copies.of(index), Scale.of(operator, number) else return [])
}

fn Registers.move(edit self, to: Holder, source: Holder) {
  if to == source { return }
  @set(to, @values[source])
  @links.share(to, source)
  @copies.follow(to, source)
  if @facts(to).entry is not none { @relatives.follow(to, source) }
}

// Nothing is known of the flags unless one side is a known number.
fn Registers.compare(edit self, image: Image, left: Register, right: Operand) {
  if @operand(right).content.number(image) is some(limit) {
    @move(compared, left)
    @comparison = Comparison { limit, is_limit_first: false }
  } else if right is :register(subject) and @facts(left).content.number(image) is some(limit) {
    @move(compared, subject)
    @comparison = Comparison { limit, is_limit_first: true }
  } else {
    @forget_comparison()
  }
}

fn Registers.forget_comparison(edit self) {
  @set(compared, none)
  @comparison = none
}
