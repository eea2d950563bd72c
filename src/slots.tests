// Draws the checks and the arithmetic before a jump, and works out which slots its table should
// have. The entries are bytes and all lead to an instruction, so nothing else would stop a spare
// one.
import random
import ./analysis { analyze }
import ./assembler { assemble }
import ./comparison { Comparison }
import ./machine { Condition }

// The slots of the jump after `source`, which leaves an offset into the table in r0. Returns none
// if it's unresolved. The jump's case goes on to `back`.
fn slots_after(source: Str, back: Str = "ret") -> List<Int>? {
  zeros = ".word 0; ".repeat(80)
  program = assemble("""
    {source}; ldb r1, [r0+table]; add r1, case; site: jmp r1
    case: {back}; out: ret; one: .byte 1, 1
    {zeros}table: {zeros}
    """)
  resolution = analyze(program.image, [program.image.base]).resolutions[program.at("site")]
  :resolved(_, some(table)) = resolution else return none
  List.filled_by(table.slots.count(), index => Int(table.slots.nth(index)) - program.at("table"))
}

type Factor = Int where 2 <= it <= 40
type Limit = Int where 0 <= it <= 120

// Each leaves a number in r0 that's no wider than a half, or only just.
const narrow = [
  "ldb r0, [r6]",
  "ldh r0, [r6]",
  "ldb r0, [0x9000]",
  "ldb r0, [one]",
  "and r2, 1; ldb r0, [r2+one]",
  "ldh r3, [r6]; mov r0, r3",
  "ldb r0, [r6]; shr r0, 1",
  "ldb r0, [r6]; add r0, 1",
  "ldb r0, [r6]; cmp r0, 97; jb out; sub r0, 97",
  "ldb r0, [r6]; jeq join; ldh r0, [r6]; join: nop",
  "ldb r0, [r6]; jeq join; add r0, 1; join: nop",
  "ldb r0, [r6]; jeq join; mov r0, 1; join: nop",
]

fn products(factor: Factor) -> List<Text> {
  twos = factor.trailing_zeros()
  [
    "mul r0, {factor}",
    "mov r5, {factor}; mul r5, r0; mov r0, r5",
    "mul r0, {factor >> twos}; shl r0, {twos}",
    "mul r0, {factor}; jeq on; add r0, {factor}; on: nop",
    "mul r0, {factor}; cmp r0, 7; jb on; nop; on: nop",
    "mul r0, {2 * factor}; shr r0, 1",
  ]
}

fn multiples(factor: Factor, limit: Limit) -> List<Int> {
  List.filled_by(limit / factor + 1, index => index * factor)
}

test "only the multiples are slots, where a byte or a half is multiplied and then checked" (
  factor: Factor,
  spare: Limit,
  is_signed: Bool,
) {
  limit = max(spare, 2 * factor)
  check = "cmp r0, {limit}; {if is_signed { "jgt" } else { "ja" }} out"
  for start in narrow {
    for product in products(factor) {
      // Two different constants that meet are unknown, and a constant takes just one way of a
      // branch.
      if start.ends_with("[one]") and product.contains("on:") { continue }
      expect slots_after("{start}; {product}; {check}") == multiples(factor, limit)
    }
  }
}

test "a product's slots move with what's added to it" (factor: Factor, limit: Limit, added: Limit) {
  start = "ldb r0, [r6]; mul r0, {factor}"
  expected = multiples(factor, limit).map(slot => slot + added)
  expect slots_after("{start}; cmp r0, {limit}; ja out; add r0, {added}") == expected

  check = "cmp r0, {added}; jb out; cmp r0, {added + limit}; ja out"
  expect slots_after("{start}; add r0, {added}; {check}") == expected
  expect slots_after("{start}; mov r2, {added}; add r2, r0; mov r0, r2; {check}") == expected
}

test "a state machine that multiplies a byte may start from a constant" (
  factor: Factor,
  limit: Limit,
  first: u8,
) {
  for product in products(factor)[..3] {
    state = if product.starts_with("mov") { 0 } else { first }
    source = "mov r0, {state}; top: {product}; cmp r0, {limit}; ja out"
    expect slots_after(source, back: "ldb r0, [r6]; jmp top") == multiples(factor, limit)
  }
}

test "a word that's shifted keeps its spacing wherever it's from, but other products may wrap" {
  start = each("in r0, 0", "ldw r0, [r6]", "ldw r0, [0x9000]", "and r2, 4; ldw r0, [r2+table]")
  expect slots_after("{start}; shl r0, 2; cmp r0, 4; ja out") == [0, 4]
  expect slots_after("{start}; mul r0, 3; cmp r0, 3; ja out") == [0, 1, 2, 3]
}

// Most limits are close together, so that the checks often rule out each other's ends.
fn random_check(edit rng: random.Rng) -> Comparison {
  Comparison {
    condition: if rng.chance(0.3) { :equal } else { Condition.all[rng.below(Condition.all.size)] },
    limit: rng.between(-2, 4) + if rng.chance(0.1) { 1 << 31 } else { 0 },
    is_limit_first: rng.chance(0.2),
  }
}

// Whether an index gets past the checks, whose branches all leave. A test that lets only an equal
// number through is no bound.
fn passes(index: Int, checks: [Comparison]) -> Bool {
  not checks.any(check => check.condition is not :not_equal and check.is_taken(u32.wrap(index)))
}

// Each stands for all the numbers up to the next, as far as the checks can tell.
const near = List.filled_by(9, n => n - 3)
const far = near.map(n => n + (1 << 31))

// Up to six checks that let some numbers through, but only near zero, and the table that they
// allow.
fn random_checks(edit rng: random.Rng) -> (List<Comparison>, List<Int>) {
  loop {
    checks = List.filled_by(rng.between(2, 6), _ => random_check(edit rng))
    passing = (near + far).filter(index => passes(index, checks))
    if passing.is_empty() or not passing.all(index => -2 <= index <= 4) { continue }
    return (checks, near.filter(index => passing[0] <= index <= passing[passing.size - 1]))
  }
}

fn text_of(checks: [Comparison], register: Str = "r0") -> Text {
  checks.map(check => check.text(register, "out")).join("")
}

test "a table runs from the first index that passes to the last, in any order of the checks" (
  seed: Int,
) {
  var rng = random.new(seed)
  (drawn, expected) = random_checks(edit rng)
  var checks = drawn
  for start in ["in r0, 0", "ldw r0, [0x9000]", "and r2, 4; ldw r0, [r2+table]"] {
    rng.shuffle(edit checks)
    expect slots_after("{start}; {text_of(checks)}") == expected
  }

  // The same goes for a known index, and for a state machine that starts from it. Of two constants
  // that are compared, the left one is taken to be the index.
  for edit check in checks {
    if check.is_limit_first {
      check = Comparison { ..check, condition: check.condition.mirrored(), is_limit_first: false }
    }
  }

  known = "mov r0, {expected[each(0, expected.size - 1)]}; top: {text_of(checks)}"
  expect slots_after(known) == expected
  expect slots_after(known, back: "in r0, 0; jmp top") == expected
}

test "a table keeps its ends wherever the index is copied, added to or scaled among its checks" (
  seed: Int,
  factor: Factor,
) {
  var rng = random.new(seed)
  (checks, expected) = random_checks(edit rng)
  at = rng.between(0, checks.size)
  (before, after) = (text_of(checks[..at]), text_of(checks[at..]))
  for route in [
    "mov r2, r0; mul r2, {factor}",
    "mov r3, r0; add r3, 1; mov r2, r3; mul r2, {factor}; sub r2, {factor}",
  ] {
    expect slots_after("in r0, 0; {before}{route}; {after}mov r0, r2")
      == expected.map(index => index * factor)
  }

  // A single number is ruled out just as well before a sum, or on a copy that has been added to.
  (single, others) = (
    checks.filter(check => check.condition is :equal),
    checks.filter(check => check.condition is not :equal),
  )
  on_sum = text_of(single.map(check => Comparison { ..check, limit: check.limit + 9 }), "r2")
  expect slots_after("in r2, 0; {on_sum}sub r2, 9; mov r0, r2; {text_of(others)}") == expected
  expect slots_after(
    "in r0, 0; mov r2, r0; add r2, 9; {on_sum}{text_of(others)}sub r2, 9; mov r0, r2"
  ) == expected
}

test "a byte's checks count together, before and after it's multiplied" (
  seed: Int,
  factor: Factor,
) {
  var rng = random.new(seed)
  (checks, _) = random_checks(edit rng)
  at = rng.between(0, checks.size)
  if checks.any(check => check.limit > 4) { return }
  scaled = text_of(checks[at..].map(check => Comparison { ..check, limit: check.limit * factor }))
  passing = near.filter(index => index >= 0 and passes(index, checks))
  if passing.is_empty() { return }
  for between in [
    "mul r0, {factor}",
    "and r0, 0xff; mul r0, {factor}",
    "sub r0, 1; mul r0, {factor}; add r0, {factor}",
  ] {
    slots = try slots_after("ldb r0, [r6]; {text_of(checks[..at])}{between}; {scaled}")
    expect passing.all(index => slots.has(index * factor))

    // A byte isn't negative, but its table may still be as long as its checks say.
    for end in [slots[0], slots[slots.size - 1]] {
      expect end % factor == 0 and (end < 0 or passing.has(end / factor))
    }
  }
}

test "a range is trimmed before a step that can't take along what's ruled out" {
  expect slots_after("cmp r0, 4; jeq out; ja out; shr r0, 1") == [0, 1]
  expect slots_after("cmp r0, 2; jeq out; ja out; and r0, 3") == [0, 1]
  expect slots_after("ldb r0, [r6]; shl r0, 1; cmp r0, 0; jeq out; cmp r0, 4; ja out; shr r0, 1")
    == [1, 2]
}

test "a looser check doesn't widen a range that has shrunk to one number" {
  expect slots_after("cmp r0, 1; ja out; {each("shr r0, 1", "and r0, 2")}; cmp r0, 3; ja out")
    == [0]
}

test "a known number is a pointer if its check allows slots outside the image" {
  expect slots_after("mov r0, 1; cmp r0, 1; jb out") == [1]
}

test "a constant on the left takes the checks of a known index that's added to it, even a 0" {
  for first in [0, 1] {
    expect slots_after("mov r2, 1; cmp r2, 2; ja out; mov r0, {first}; add r0, r2")
      == [first, first + 1, first + 2]
  }
}

test "a signed upper check is no bound for a constant that has been multiplied" {
  expect slots_after("mov r0, 1; shl r0, 2; add r0, 1; cmp r0, 20; jgt out") == [5]
}

test "a number is ruled out where paths meet just if it is on each" {
  rest = "on: cmp r0, 2; ja out"
  expect slots_after("jeq b; cmp r0, 2; jne on; ret; b: cmp r0, 2; jeq out; {rest}") == [0, 1]
  expect slots_after("cmp r0, 2; jne on; {each("mov r0, 0", "and r0, 1")}; {rest}") == [0, 1]
  expect slots_after("jeq on; cmp r0, 2; jeq out; {rest}") == [0, 1, 2]
  expect slots_after("{each("in r0, 0", "mov r0, 1")}; cmp r0, 2; jeq on; nop; {rest}") == [0, 1, 2]
}

test "an index that's taken out of the middle is followed, even if the paths part there" {
  expect slots_after("cmp r0, 4; ja out; cmp r0, 2; jeq out; jb on; nop; on: nop")
    == [0, 1, 2, 3, 4]
}

test "a jump whose checks leave no number still has a table, which a later path may need" {
  contradiction = each("cmp r0, 5; jbe out", "cmp r0, 5; jbe out; cmp r0, 255; jge out")
  source = "{contradiction}; top: cmp r0, 2; ja out"
  expect slots_after(source, back: each("ret", "in r0, 0; jmp top")) == [0, 1, 2]
}

test "a jump has no table if each slot is ruled out by a test of its own" {
  expect slots_after(each("cmp r0, 0; jeq out; ja out", "cmp r0, 0; ja out; jeq out")) is none
}

test "a state machine may start from the state that its check rules out" {
  source = "mov r0, 2; top: cmp r0, 2; jeq out; ja out"
  expect slots_after(source, back: "in r0, 0; jmp top") == [0, 1]
}

fn ruling_out(numbers: [Int]) -> Text {
  numbers.map(number => "cmp r0, {number}; jeq out; ").join("")
}

test "however many numbers are ruled out, a table has no slot for one at its end" (
  seed: Int,
  last: Limit,
) {
  var rng = random.new(seed)
  numbers = List.filled_by(rng.below(60), _ => rng.below(130))
  passing = List.filled_by(last + 1, index => Int(index)).filter(index => not numbers.has(index))
  slots = slots_after("{ruling_out(numbers)}cmp r0, {last}; ja out") else {
    expect numbers.size > 12 or passing.is_empty()
    return
  }

  expect (slots.first(), slots.last()) == (passing.first(), passing.last())
}

test "many tests for numbers beyond a table, or in its middle, leave it resolved" {
  others = List.filled_by(40, n => 2 * n + 11)
  expect slots_after("{ruling_out([2] + others)}cmp r0, 2; ja out") == [0, 1]
  expect slots_after("{ruling_out(others)}cmp r0, 100; ja out")?.size == 101
}
