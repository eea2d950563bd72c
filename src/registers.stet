// What's known about all the registers and the flags at one point in the code.
import ./content { Content }
import ./facts { Facts }
import ./image { Image }
import ./machine { Condition, is_taken, Operand, Operation, Place, Register, register_count }
import ./machine { State, can_step, changes_only }
import ./value { constant }

// A bit for each register.
type RegisterSet = u8

// The flags are from a `cmp` of `limit` with the number that's now in each of `subjects`.
data Comparison { subjects: RegisterSet, limit: u32, is_limit_first: Bool }

// By default, nothing is known.
pub type Registers {
  values: [Facts; register_count] = [Facts {}; register_count],
  // For each register, the others that hold the same number. A check of one bounds them all.
  copies: [RegisterSet; register_count] = [0; register_count],
  comparison: Comparison? = none,
}

Registers is Equal

pub const nothing_known = Registers {}

// How many times each register's value has been widened at one point in the code.
pub data Growth { counts: [u8; register_count] = [0; register_count] }

// A loop that counts would widen its counter once for each turn, so after this many it's unknown.
const max_growth = 8

// Whether all that's known is true of the machine in a state.
pub spec fn Registers.describes(self, image: Image, state: State) -> Bool {
  every register in 0..register_count { @values[register].allows(image, state.registers[register]) }
    and every register in 0..register_count {
      all_hold(@copies[register], state, state.registers[register])
    }
    and is_true_of(@comparison, state)
}

spec fn is_true_of(known: Comparison?, state: State) -> Bool {
  comparison = known else return true
  if comparison.is_limit_first {
    state.left == comparison.limit and all_hold(comparison.subjects, state, state.right)
  } else {
    state.right == comparison.limit and all_hold(comparison.subjects, state, state.left)
  }
}

spec fn all_hold(set: RegisterSet, state: State, number: u32) -> Bool {
  every register in 0..register_count {
    if is_in(set, register) { state.registers[register] == number }
  }
}

spec fn covers(image: Image, wide: Facts, narrow: Facts) -> Bool {
  every number: u32 {
    if narrow.allows(image, number) { wide.allows(image, number) }
  }
}

spec fn is_in(set: RegisterSet, register: Int) -> Bool { has_bit(set, register) }

pub proof fn nothing_known_is_always_true(image: Image, state: State) {
  claim nothing_known.describes(image, state)
}

pub fn Registers.value(self, register: Register) -> Content {
  claim every image: Image {
    every state: State {
      if @describes(image, state) { result.allows(image, state.registers[register]) }
    }
  }

  @values[register].content
}

pub fn Registers.address(self, place: Place) -> Content {
  claim every image: Image {
    every state: State {
      if @describes(image, state) { result.allows(image, state.address(place)) }
    }
  }

  base = place.base else return :plain(constant(place.displacement))
  @values[base].content.plus(place.displacement)
}

// Whether another path to the same point could add to what's known.
pub fn Registers.is_provisional(self) -> Bool {
  @values.any(value => value.content.is_provisional())
}

// Steps over an operation. A call changes nothing here, as nothing is passed along its edges.
pub fn Registers.apply(edit self, image: Image, operation: Operation) {
  claim every before: State {
    every after: State {
      if (old self).describes(image, before) and can_step(image, operation, before, after) {
        @describes(image, after)
      }
    }
  }

  match operation {
    :pop(register) | :input(register, _) => @set(register, Facts {})
    :load(width, register, place) => @set(register, Facts.loaded(image, @address(place), width))
    :compute(:move, to, :register(source)) => @move(to, source)
    :compute(:add, left, :register(right)) if left == right =>
      @set(left, @values[left].computed(image, :shift_left, Facts.literal(1)))
    :compute(operator, left, right) =>
      @set(left, @values[left].computed(image, operator, @operand(right)))
    :compare(left, right) => @comparison = @compare(image, left, right)
    :nop | :halt | :ret | :push(_) | :output(_, _) | :store(_, _, _) => {}
    :branch(_, _) | :jump(_) | :call(_) | :indirect_jump(_) | :indirect_call(_) => {}
  }
}

// Narrows the compared registers, on an edge that's only taken if the condition holds.
pub fn Registers.assume(edit self, image: Image, condition: Condition) {
  claim every state: State {
    if (old self).describes(image, state) and is_taken(condition, state.left, state.right) {
      @describes(image, state)
    }
  }

  comparison = @comparison else return
  relation = if comparison.is_limit_first { condition.mirrored() } else { condition }
  for register in 0..register_count {
    if comparison.subjects & only(register) != 0 {
      @values[register] = @values[register].narrowed(image, relation, comparison.limit)
    }
  }
}

// Keeps only what also holds on another path to the same point. Returns whether anything was lost.
pub fn Registers.merge(edit self, image: Image, other: Registers, edit growth: Growth) -> Bool {
  claim every state: State {
    if (old self).describes(image, state) or other.describes(image, state) {
      @describes(image, state)
    }
  }

  // The tracker stops when this is false, so no change may go unreported.
  claim result or self == old self

  var has_changed = false
  for register in 0..register_count {
    invariant every done in 0..register {
      covers(image, @values[done], (old self).values[done])
        and covers(image, @values[done], other.values[done])
        and @copies[done] == (old self).copies[done] & other.copies[done]
    }

    invariant every left in register..register_count {
      @values[left] == (old self).values[left] and @copies[left] == (old self).copies[left]
    }

    invariant has_changed or self == old self

    if @copies[register] & ~other.copies[register] != 0 {
      has_changed = true
      @copies[register] &= other.copies[register]
    }

    // Most registers are the same on both paths, and this is much quicker than joining them.
    if @values[register] == other.values[register] { continue }
    joined = @values[register].join(image, other.values[register])
    if joined != @values[register] {
      has_changed = true
      @values[register] = if growth.counts[register] < max_growth { joined } else { Facts {} }

      growth.counts[register] += 1
    }
  }

  comparison = common_comparison(@comparison, other.comparison)
  if comparison != @comparison { has_changed = true }
  @comparison = comparison
  has_changed
}

fn Registers.operand(self, operand: Operand) -> Facts {
  match operand {
    :register(register) => @values[register]
    :number(number) => Facts.literal(number)
  }
}

fn Registers.set(edit self, register: Register, value: Facts) {
  claim every image: Image {
    every before: State {
      every after: State {
        if (old self).describes(image, before)
            and changes_only(register, before, after)
            and value.allows(image, after.registers[register]) {
          @describes(image, after)
        }
      }
    }
  }

  @values[register] = value
  for edit others in @copies { others &= ~only(register) }
  @copies[register] = 0
  if edit @comparison is some(comparison) { comparison.subjects &= ~only(register) }
}

fn Registers.move(edit self, to: Register, source: Register) {
  claim every image: Image {
    every before: State {
      every after: State {
        if (old self).describes(image, before)
            and changes_only(to, before, after)
            and after.registers[to] == before.registers[source] {
          @describes(image, after)
        }
      }
    }
  }

  if to == source { return }
  @set(to, @values[source])
  equals = @with_copies(source)
  @copies[to] = equals
  for register in 0..register_count {
    if equals & only(register) != 0 { @copies[register] |= only(to) }
  }

  if edit @comparison is some(comparison) and comparison.subjects & only(source) != 0 {
    comparison.subjects |= only(to)
  }
}

// Returns none unless one side is a known number.
fn Registers.compare(self, image: Image, left: Register, right: Operand) -> Comparison? {
  if @operand(right).content.number(image) is some(limit) {
    return Comparison { subjects: @with_copies(left), limit, is_limit_first: false }
  }

  :register(subject) = right else return none
  limit = try @values[left].content.number(image)
  Comparison { subjects: @with_copies(subject), limit, is_limit_first: true }
}

fn Registers.with_copies(self, register: Register) -> RegisterSet {
  @copies[register] | only(register)
}

fn only(register: Size) -> RegisterSet { u8(1) << register }

fn common_comparison(a: Comparison?, b: Comparison?) -> Comparison? {
  (some(left), some(right)) = (a, b) else return none
  if left.limit != right.limit or left.is_limit_first != right.is_limit_first { return none }
  Comparison { ..left, subjects: left.subjects & right.subjects }
}
