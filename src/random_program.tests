// Makes tangled programs for the tests. Checks, table jumps and other code come in any order, and
// jump to each other's labels, so that many checks can be bypassed and some instructions overlap.
import random
import ./assembler { assemble }
import ./emulator { landmarks }
import ./image { Image, address_count }

const label_count = 14

const conditions = ["jeq", "jne", "jb", "jae", "jbe", "ja", "jlt", "jge", "jle", "jgt"]

pub data Sample { image: Image, entries: List<u32> }

pub fn random_sample(seed: Int) -> Sample {
  var writer = Writer.new(seed)
  source = writer.program()

  // The image may start at the first address, end at the last, or lie across the sign bit.
  size = assemble(source).image.bytes.size
  highest = address_count - size
  bases = [0, 0x1000, (1 << 31) - size / 2, highest, writer.rng.below(highest)]
  program = assemble(source, u32(bases[writer.rng.below(bases.size)]))

  // A further entry point may be in the middle of an instruction, or in a table.
  var entries: List<u32> = [program.image.base]
  for _ in 0..writer.rng.below(3) {
    anywhere = program.image.base + u32(writer.rng.below(size))
    entries.push(if writer.rng.chance(0.7) { program.at(writer.label()) } else { anywhere })
  }

  Sample { image: program.image, entries }
}

// Each program favors the first three of `registers`, so that they often interact.
pub data Writer { rng: random.Rng, registers: List<Text> }

pub fn Writer.new(seed: Int) -> Writer {
  var rng = random.new(seed), registers = List.filled_by(8, number => "r{number}")
  rng.shuffle(edit registers)
  Writer { rng, registers }
}

fn Writer.program(edit self) -> Text {
  var source = ""
  for index in 0..label_count {
    source.add("l{index}: ")
    for _ in 0..=@rng.below(2) { source.add("{@statement()}; ") }
    if @rng.chance(0.3) { source.add("{@compare()}; {@pick(conditions)} {@label()}; ") }
    source.add("{@transfer()}\n")
  }

  source.add("words: ")
  for _ in 0..8 { source.add(".word {@label()}; ") }
  source.add("halves: ")
  for _ in 0..8 { source.add(".half {@label()}-l0; ") }
  source.add("jumps: ")
  for _ in 0..8 { source.add("jmp {@label()}; .byte 0, 0, 0; ") }
  source.add("records: ")
  for _ in 0..8 {
    source.add("jmp {@label()}; .word {@label()}; .byte 0, 0, 0; ")
  }

  source + "end:"
}

// An instruction that goes on to the next one. It may name the labels `l0`, `words` and `end`.
pub fn Writer.statement(edit self) -> Text {
  a = @register()
  b = if @rng.chance(0.4) { @register() } else { @number() }
  match @rng.below(14) {
    0 | 1 => "in {a}, 0"
    2 | 3 => "mov {a}, {b}"
    4 | 5 => "cmp {a}, {b}"
    6 | 7 => "ld{@pick(["b", "h", "w"])} {a}, [{@place()}]"
    8 => "st{@pick(["b", "h", "w"])} {a}, [{@place()}]"
    9 => @pick(["push {a}", "pop {a}", "out {a}, 0"])
    else => "{@pick(["add", "sub", "and", "or", "xor", "shl", "shr", "mul"])} {a}, {b}"
  }
}

// Some of these lie across an end of the image.
fn Writer.place(edit self) -> Text {
  near = "{@pick(["l0", "words", "end"])}+{@rng.between(-4, 4)}"
  match @rng.below(5) {
    0 | 1 => near
    2 | 3 => "{@register()}+{near}"
    else => "{@register()}+{@rng.between(-4, 4)}"
  }
}

fn Writer.transfer(edit self) -> Text {
  index = @registers[0]
  match @rng.below(22) {
    0 | 1 => "ret"
    2 => @pick(["halt", ".byte 0xff", "call end+0x8000", "jeq l0-0x8000"])
    3 => "jmp {@label()}"
    4 | 5 => "call {@label()}"
    6 => "jeq {@label()}+{@rng.below(3)}"
    7 | 8 => "{@pick(conditions)} {@label()}"
    9 => @dispatch()
    10 => "and {index}, {@rng.below(8)}; {@dispatch()}"
    11 | 12 => "{@compare()}; ja {@label()}; {@dispatch()}"
    13 => "{@compare()}; ja {@label()}; {@statement()}; {@dispatch()}"
    14 | 15 => "{@range_check()}; {@dispatch()}"
    16 =>
      "{@pick(["ldb", "ldh"])} {index}, [{@place()}]; {@compare()}; jgt {@label()}; {@dispatch()}"
    17 | 18 | 19 => @early_dispatch()
    else => "{@compare()}; jbe {@label()}"
  }
}

fn Writer.compare(edit self) -> Text { "cmp {@registers[0]}, {@rng.below(6)}" }

// Checks both ends of a range of large numbers, which may wrap, and moves it to start at 0.
fn Writer.range_check(edit self) -> Text {
  index = @registers[0]
  low = @large_number()
  (too_low, too_high) = if @rng.chance(0.5) { ("jb", "ja") } else { ("jlt", "jgt") }
  lower = "cmp {index}, {low}; {too_low} {@label()}"
  upper = "cmp {index}, {low}+{@rng.below(6)}; {too_high} {@label()}"
  "{lower}; {upper}; sub {index}, {low}"
}

fn Writer.dispatch(edit self) -> Text {
  index = copy @registers[0]
  to = copy @registers[1]
  lookup = @pick([
    "shl {index}, 2; ldw {to}, [{index}+words]",
    "mov {to}, {index}; add {to}, {to}; ldh {to}, [{to}+halves]; add {to}, l0",
    "mov {to}, jumps; mul {index}, 8; add {to}, {index}",
    "mov {to}, 12; mul {to}, {index}; add {to}, records",
    "mul {index}, 12; ldw {to}, [{index}+records+5]",
  ])
  "{lookup}; {@jump_through(to)}"
}

// Scales a copy of the index before its check, or inside it, with other statements in the way.
fn Writer.early_dispatch(edit self) -> Text {
  to = copy @registers[1]
  var steps: List<Text> = ["mov {to}, {@registers[0]}", "mul {to}, 12", "add {to}, records"]
  steps.insert(@rng.below(4), @compare())
  if @rng.chance(0.5) { steps.insert(@rng.below(5), @statement()) }
  load = @pick(["", "ldw {to}, [{to}+5]"])
  "{steps.join("; ")}; ja {@label()}; {load}; {@jump_through(to)}"
}

// The target may be compared first.
fn Writer.jump_through(edit self, to: Str) -> Text {
  var source = ""
  while @rng.chance(0.25) {
    source.add("cmp {to}, {@label()}; {@pick(conditions)} {@label()}; ")
  }

  source + "{@pick(["jmp", "jmp", "call"])} {to}"
}

fn Writer.register(edit self) -> Text {
  @registers[@rng.below(if @rng.chance(0.85) { 3 } else { 8 })]
}

fn Writer.number(edit self) -> Text {
  match @rng.below(10) {
    0 | 1 => "{@large_number()}"
    2 => @pick(["l0", "words", "{u32.wrap(@rng.next())}"])
    else => "{@rng.below(8) - 1}"
  }
}

fn Writer.large_number(edit self) -> u32 {
  landmarks[@rng.below(landmarks.size)] -% u32(@rng.below(3))
}

fn Writer.label(edit self) -> Text { "l{@rng.below(label_count)}" }

fn Writer.pick(edit self, choices: [Str]) -> Text { choices[@rng.below(choices.size)] }
