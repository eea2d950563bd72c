// Draws the checks and the arithmetic before a jump, and works out which slots its table should
// have. The entries are bytes and all lead to an instruction, so nothing else would stop a spare
// one.
import ./analysis { analyze }
import ./assembler { assemble }

// The slots of the jump after `source`, which leaves an offset into the table in r0. Returns none
// if it's unresolved. The jump's case goes on to `back`.
fn slots_after(source: Str, back: Str = "ret") -> List<Int>? {
  zeros = ".word 0; ".repeat(80)
  program = assemble("""
    {source}; ldb r1, [r0+table]; add r1, case; site: jmp r1
    case: {back}; out: ret; one: .byte 1, 1
    {zeros}table: {zeros}
    """)
  resolution = analyze(program.image, [program.image.base]).resolutions[program.at("site")]
  :resolved(_, some(table)) = resolution else return none
  List.filled_by(table.slots.count(), index => Int(table.slots.nth(index)) - program.at("table"))
}

type Factor = Int where 2 <= it <= 40
type Limit = Int where 0 <= it <= 120

// Each leaves a number in r0 that's no wider than a half, or only just.
const narrow = [
  "ldb r0, [r6]",
  "ldh r0, [r6]",
  "ldb r0, [0x9000]",
  "ldb r0, [one]",
  "and r2, 1; ldb r0, [r2+one]",
  "ldh r3, [r6]; mov r0, r3",
  "ldb r0, [r6]; shr r0, 1",
  "ldb r0, [r6]; add r0, 1",
  "ldb r0, [r6]; cmp r0, 97; jb out; sub r0, 97",
  "ldb r0, [r6]; jeq join; ldh r0, [r6]; join: nop",
  "ldb r0, [r6]; jeq join; add r0, 1; join: nop",
  "ldb r0, [r6]; jeq join; mov r0, 1; join: nop",
]

fn products(factor: Factor) -> List<Text> {
  twos = factor.trailing_zeros()
  [
    "mul r0, {factor}",
    "mov r5, {factor}; mul r5, r0; mov r0, r5",
    "mul r0, {factor >> twos}; shl r0, {twos}",
    "mul r0, {factor}; jeq on; add r0, {factor}; on: nop",
    "mul r0, {factor}; cmp r0, 7; jb on; nop; on: nop",
    "mul r0, {2 * factor}; shr r0, 1",
  ]
}

fn multiples(factor: Factor, limit: Limit) -> List<Int> {
  List.filled_by(limit / factor + 1, index => index * factor)
}

test "only the multiples are slots, where a byte or a half is multiplied and then checked" (
  factor: Factor,
  spare: Limit,
  is_signed: Bool,
) {
  limit = max(spare, 2 * factor)
  check = "cmp r0, {limit}; {if is_signed { "jgt" } else { "ja" }} out"
  for start in narrow {
    for product in products(factor) {
      // Two different constants that meet are unknown, and a constant takes just one way of a
      // branch.
      if start.ends_with("[one]") and product.contains("on:") { continue }
      expect slots_after("{start}; {product}; {check}") == multiples(factor, limit)
    }
  }
}

test "the multiples move with what's added to them" (factor: Factor, limit: Limit, added: Limit) {
  start = "ldb r0, [r6]; mul r0, {factor}"
  expected = multiples(factor, limit).map(slot => slot + added)
  expect slots_after("{start}; cmp r0, {limit}; ja out; add r0, {added}") == expected

  check = "cmp r0, {added}; jb out; cmp r0, {added + limit}; ja out"
  expect slots_after("{start}; add r0, {added}; {check}") == expected
  expect slots_after("{start}; mov r2, {added}; add r2, r0; mov r0, r2; {check}") == expected
}

test "a state machine that multiplies a byte may start from a constant" (
  factor: Factor,
  limit: Limit,
  first: u8,
) {
  for product in products(factor)[..3] {
    state = if product.starts_with("mov") { 0 } else { first }
    source = "mov r0, {state}; top: {product}; cmp r0, {limit}; ja out"
    expect slots_after(source, back: "ldb r0, [r6]; jmp top") == multiples(factor, limit)
  }
}

test "a word that's shifted keeps its spacing wherever it's from, but other products may wrap" {
  start = each("in r0, 0", "ldw r0, [r6]", "ldw r0, [0x9000]", "and r2, 4; ldw r0, [r2+table]")
  expect slots_after("{start}; shl r0, 2; cmp r0, 4; ja out") == [0, 4]
  expect slots_after("{start}; mul r0, 3; cmp r0, 3; ja out") == [0, 1, 2, 3]
}
