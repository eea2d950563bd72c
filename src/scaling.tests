// Draws the ways in which a checked index gets to its slot. Each table has a slot past its bound,
// and the rest of each record is filled with the address of an instruction, so that a spare case
// would be followed.
import random
import ./assembler { assemble }
import ./found { Found, found_in }

type LastIndex = Int where 1 <= it <= 4
type Stride = Int where 1 <= it <= 40

table Base        | address: u32 {
  low             | 0
  across_sign_bit | 0x7fff_ffc0
  high            | 0xffff_f000
}

// A table of `jmp`s, or else of words.
data Layout { last: LastIndex, stride: Stride, has_jumps: Bool, base: Base }

fn Layout.slot_size(self) -> Int {
  if @has_jumps { 5 } else { 4 }
}

// `source` leaves the address of a slot in r2, or goes to `out`.
fn Layout.found_by(self, source: Str) -> Found {
  jump = if @has_jumps { "jmp r2" } else { "ldw r1, [r2]; jmp r1" }

  // An address is named by its first label.
  var text = "main: {source}; {jump}; slot0: ; table:\n"
  for index in 0..=@last + 1 {
    text.add(if @has_jumps { "slot{index}: jmp out" } else { ".word case{index}" })
    rest = max(@stride - @slot_size(), 0)
    text.add("{"; .word out".repeat(rest / 4)}{"; ret".repeat(rest % 4)}\n")
  }

  for index in 0..=@last + 1 { text.add("case{index}: ret\n") }
  found_in(assemble(text + "out: ret", @base.address))
}

// Every slot that the check allows, unless they overlap.
fn Layout.expected(self) -> Found {
  if @stride < @slot_size() { return Found { targets: none, data_size: 0 } }
  Found {
    targets: List.filled_by(@last + 1, index => if @has_jumps {
      "slot{index}"
    } else {
      "case{index}"
    }),
    data_size: if @has_jumps { 0 } else { 4 * (@last + 1) },
  }
}

// Each of these multiplies r2 by the stride.
fn Layout.scalings(self) -> List<Text> {
  twos = @stride.trailing_zeros()
  [
    "mul r2, {@stride}",
    "mov r5, {@stride}; mul r2, r5",
    "mov r5, {@stride}; mul r5, r2; mov r2, r5",
    "mul r2, {@stride >> twos}; shl r2, {twos}",
    "{"add r2, r2; ".repeat(twos)}mul r2, {@stride >> twos}",
  ]
}

test "a checked index may be multiplied by any stride" (layout: Layout) {
  last = layout.last
  checks = [
    "cmp r2, {last}; ja out",
    "mov r2, 1; cmp r2, {last}; ja out",
    "cmp r2, -1; jlt out; cmp r2, {last - 1}; jgt out; add r2, 1",
  ]

  for check in checks {
    for scaling in layout.scalings() {
      // A known index whose slots would overlap is taken for a pointer.
      if check.starts_with("mov") and layout.stride < layout.slot_size() { continue }
      expect layout.found_by("{check}; {scaling}; add r2, table") == layout.expected()
    }
  }
}

test "a scaled index keeps its slots through further comparisons" (layout: Layout, at: LastIndex) {
  start = "cmp r2, {layout.last}; ja out; mul r2, {layout.stride}; cmp r2, {at * layout.stride}"
  for further in ["jb go; nop", "jbe go; nop", "jb go; ja go; nop", "jeq go; and r2, 0xff"] {
    expect layout.found_by("{start}; {further}; go: add r2, table") == layout.expected()
  }
}

test "a byte or a half may be multiplied before its check" (layout: Layout) {
  check = "cmp r2, {layout.last * layout.stride}; ja out"
  for start in ["ldb r2, [r6]", "ldh r2, [0x9000]"] {
    for scaling in layout.scalings() {
      expect layout.found_by("{start}; {scaling}; {check}; add r2, table") == layout.expected()
    }
  }
}

test "a product that may wrap is no bound" {
  layout = Layout { last: 2, stride: 12, has_jumps: false, base: :low }
  source = each(
    "mul r2, 12; cmp r2, 24; ja out",
    "cmp r2, 0x15555556; ja out; mul r2, 12; cmp r2, 24; ja out",
    "cmp r2, 2; ja out; mul r2, 0x8000000c",
    "cmp r2, 2; jgt out; mul r2, 12",
  )
  expect layout.found_by("{source}; add r2, table").targets is none
}

test "a product and a sum may wrap, if all the slots do" {
  layout = Layout { last: 2, stride: 12, has_jumps: each(false, true), base: each(Base.all) }
  check = "cmp r2, 0x15555555; jb out; cmp r2, 0x15555557; ja out"
  expect layout.found_by("{check}; mul r2, 12; add r2, table+4") == layout.expected()
}

// Each leaves a number in r2 that can't be negative.
const never_negative = [
  "ldb r2, [r6]",
  "ldh r2, [0x9000]",
  "shr r2, 1",
  "shr r2, 31",
  "mov r5, 30; shr r2, r5",
  "ldb r3, [r6]; mov r2, r3",
  "ldb r2, [r6]; add r2, 1",
  "ldb r2, [r6]; cmp r2, 97; jb out; sub r2, 97",
  "ldb r2, [r6]; jeq join; ldh r2, [r6]; join: nop",
  "ldb r2, [r6]; jeq join; mov r2, 1; join: nop",
  "ldb r2, [r6]; cmp r2, 9; jgt join; nop; join: nop",
  "mov r2, 0; join: jeq go; ldb r2, [r6]; jmp join; go: nop",
]

test "a signed upper check is enough for a number that can't be negative" (layout: Layout) {
  last = layout.last
  checks = [
    "cmp r2, {last}; ja out",
    "cmp r2, {last}; jgt out",
    "cmp r2, {last + 1}; jge out",
    "mov r5, {last}; cmp r5, r2; jlt out",
  ]

  for start in never_negative {
    for check in checks {
      source = "{start}; {check}; mul r2, {layout.stride}; add r2, table"
      expect layout.found_by(source) == layout.expected()
    }
  }
}

const words = Layout { last: 2, stride: 4, has_jumps: false, base: :low }

// The table starts a slot late, so that an index of -1 would find a case.
test "a number that may be negative needs a lower check" {
  start = each(
    "ldw r2, [r6]",
    "shr r2, 0",
    "shr r2, 32",
    "shr r2, r5",
    "shr r2, 1; add r2, 1",
    "ldh r2, [r6]; shl r2, 16",
    "ldb r2, [r6]; sub r2, 1",
    "ldb r2, [r6]; cmp r2, 9; jgt join; nop; join: sub r2, 1",
    "ldb r2, [r6]; jeq join; ldw r2, [r6]; join: nop",
    "ldb r2, [r6]; jeq join; mov r2, -1; join: nop",
    "ldb r2, [r6]; call out",
  )
  expect words.found_by("{start}; cmp r2, 1; jgt out; shl r2, 2; add r2, table+4").targets is none
}

test "a width or a shift is no bound by itself" {
  start = each("shr r2, 31", "shr r2, 31; cmp r2, 0; jlt out", "ldb r2, [r6]; shr r2, 7")
  expect words.found_by("{start}; shl r2, 2; add r2, table").targets is none
}

test "a state machine with a signed check may start from a constant" (layout: Layout) {
  top = "mov r2, 0; top: cmp r2, {layout.last}; jgt out; mul r2, {layout.stride}; add r2, table"
  expect layout.found_by("{top}; jeq go; ldb r2, [r6]; jmp top; go: nop") == layout.expected()
}

// The steps of a check, among which the steps from an index to its slot are placed.
type Check = unsigned | signed | signed_byte | known | known_and_signed

fn Check.steps(self, last: Int) -> (Text, List<Text>) {
  match self {
    :unsigned => ("in r0, 0", ["cmp r0, {last}", "ja out"])
    :signed => ("in r0, 0", ["cmp r0, 0", "jlt out", "cmp r0, {last}", "jgt out"])
    :signed_byte => ("ldb r0, [r6]", ["cmp r0, {last}", "jgt out"])
    :known => ("mov r0, 1", ["cmp r0, {last + 1}", "ja out", "jeq out"])
    :known_and_signed => ("mov r0, 0", ["cmp r0, {last}", "jgt out", "cmp r0, 0", "jlt out"])
  }
}

// Each of these leaves the address of r0's slot in r2.
fn Layout.routes(self) -> List<Text> {
  @scalings().map(scaling => "mov r2, r0; {scaling}; add r2, table") + [
    "mov r3, r0; add r3, 3; mov r2, r3; mul r2, {@stride}; pop r3; add r2, table-{3 * @stride}",
    "mov r3, r0; mul r3, {@stride}; mov r2, table; add r2, r3",
    "mov r3, r0; sub r3, 1; mul r3, {@stride}; mov r4, table+{@stride}; add r3, r4; mov r2, r3",
  ]
}

test "an index may be copied, scaled and added to at any point of its check" (
  layout: Layout,
  check: Check,
  seed: Int,
) {
  // A known index whose slots would overlap is taken for a pointer.
  if check is :known | :known_and_signed and layout.stride < layout.slot_size() { return }
  var rng = random.new(seed)
  for route in layout.routes() {
    (start, checking) = check.steps(layout.last)
    var steps = route.split(';').map(step => "{step}"), at = 0
    for step in checking {
      at = rng.between(at, steps.size)
      steps.insert(at, step)
      at += 1
    }

    // Once it has been compared, the index's own register is free.
    steps.insert(
      max(at - 1, (steps.find("mov r2, r0") else steps.find("mov r3, r0") else 0) + 1),
      "pop r0",
    )
    expect layout.found_by("{start}; {steps.join("; ")}") == layout.expected()
  }
}

test "a check of some other number bounds nothing" {
  source = each(
    "mov r2, r0; shl r2, 2; in r0, 0; cmp r0, 2; ja out",
    "mov r2, r0; shl r2, 2; add r0, 1; cmp r0, 2; ja out",
    "mov r2, r0; shl r2, 2; shr r0, 1; cmp r0, 2; ja out",
    "mov r2, r0; shl r2, 2; ldw r0, [r0]; cmp r0, 2; ja out",
    "mov r2, r0; shl r2, 2; call out; cmp r0, 2; ja out",
    "mov r2, r0; shl r2, 2; add r2, r3; cmp r0, 2; ja out",
    "mov r2, r0; shl r2, 2; jeq go; pop r0; go: cmp r0, 2; ja out",
    "mov r2, r0; shl r2, 2; jeq go; shl r2, 1; go: cmp r0, 1; ja out",
    "cmp r2, 2; shl r2, 2; cmp r0, 2; ja out",
    "mov r2, r0; shl r0, 2; cmp r0, 8; ja out; shl r2, 2",
  )
  expect words.found_by("{source}; add r2, table").targets is none
}

test "an index that's scaled early is bounded across paths and loops" {
  source = each(
    "jeq other; mov r2, r0; shl r2, 2; jmp go; other: mov r2, r0; mul r2, 4; go: cmp r0, 2; ja out",
    "mov r2, r0; shl r2, 2; top: add r4, 1; cmp r4, r5; jne top; cmp r0, 2; ja out",
    "mov r2, r0; shl r2, 2; cmp r0, 2; jbe go; mov r2, 8; go: nop",
    "mov r2, r0; shl r2, 2; cmp r0, 2; ja out; cmp r0, 1; jb go; ja go; nop; go: nop",
    "mov r0, 0; top: mov r2, r0; shl r2, 2; cmp r0, 2; ja out; jeq go; add r0, 1; jmp top; go: nop",
  )
  expect words.found_by("{source}; add r2, table") == words.expected()
}
