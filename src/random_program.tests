// Makes tangled programs for the tests. Checks, table jumps and other code come in any order, and
// jump to each other's labels, so that many checks can be bypassed and some instructions overlap.
import random
import ./assembler { assemble }
import ./image { Image }

const label_count = 14

const conditions = ["jeq", "jne", "jb", "jae", "jbe", "ja", "jlt", "jge", "jle", "jgt"]

pub fn random_image(seed: Int) -> Image {
  var rng = random.new(seed), source = ""
  for index in 0..label_count {
    source.add("l{index}: ")
    for _ in 0..=rng.below(2) { source.add("{statement(edit rng)}; ") }
    if rng.chance(0.3) { source.add("{check(edit rng)}; ") }
    source.add("{transfer(edit rng)}\n")
  }

  source.add("words: ")
  for _ in 0..8 { source.add(".word {label(edit rng)}; ") }
  source.add("halves: ")
  for _ in 0..8 { source.add(".half {label(edit rng)}-l0; ") }
  source.add("jumps: ")
  for _ in 0..8 { source.add("jmp {label(edit rng)}; .byte 0, 0, 0; ") }
  assemble(source).image
}

// An instruction that goes on to the next one. It uses few registers, so that they often interact.
pub fn statement(edit rng: random.Rng) -> Text {
  a = "r{rng.below(3)}"
  b = if rng.chance(0.4) { "r{rng.below(3)}" } else { "{rng.below(8) - 1}" }
  match rng.below(10) {
    0 | 1 => "in {a}, 0"
    2 | 3 => "mov {a}, {b}"
    4 | 5 => "cmp {a}, {b}"
    6 => "ld{pick(edit rng, ["b", "h", "w"])} {a}, [r{rng.below(3)}+0x1000]"
    else => "{pick(edit rng, ["add", "sub", "and", "or", "xor", "shl", "shr", "mul"])} {a}, {b}"
  }
}

fn check(edit rng: random.Rng) -> Text {
  "cmp r0, {rng.below(6)}; {pick(edit rng, conditions)} {label(edit rng)}"
}

fn transfer(edit rng: random.Rng) -> Text {
  match rng.below(16) {
    0 | 1 => "ret"
    2 => pick(edit rng, ["halt", ".byte 0xff", "call 0x9000", "jeq 0x9000"])
    3 => "jmp {label(edit rng)}"
    4 | 5 => "call {label(edit rng)}"
    6 => "jeq {label(edit rng)}+{rng.below(3)}"
    7 | 8 => "{pick(edit rng, conditions)} {label(edit rng)}"
    9 => dispatch(edit rng)
    10 => "and r0, {rng.below(8)}; {dispatch(edit rng)}"
    11 | 12 => "cmp r0, {rng.below(6)}; ja {label(edit rng)}; {dispatch(edit rng)}"
    13 =>
      "cmp r0, {rng.below(6)}; ja {label(edit rng)}; {statement(edit rng)}; {dispatch(edit rng)}"
    else => "cmp r0, {rng.below(6)}; jbe {label(edit rng)}"
  }
}

fn dispatch(edit rng: random.Rng) -> Text {
  lookup = pick(edit rng, [
    "shl r0, 2; ldw r1, [r0+words]",
    "mov r1, r0; add r1, r1; ldh r1, [r1+halves]; add r1, l0",
    "mov r1, jumps; mul r0, 8; add r1, r0",
  ])
  "{lookup}; {pick(edit rng, ["jmp", "jmp", "call"])} r1"
}

fn label(edit rng: random.Rng) -> Text { "l{rng.below(label_count)}" }

fn pick(edit rng: random.Rng, choices: [Str]) -> Text { choices[rng.below(choices.size)] }
