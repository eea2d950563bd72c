// Draws comparisons of a table's entry on its way to the jump, and runs the program with each index
// to see which entries get there.
import ./analysis { analyze }
import ./assembler { Program, assemble }
import ./emulator { Machine }
import ./image { Width }
import ./machine { Condition, decode }

// The last three are no instruction's offset, unless a shift or a sum wraps.
const numbers: List<u32> = [0, 1, 2, 3, 4, 5, 0x7f7f_7f7f, 0x8000_0002, 0xffff_ffff]

type Pick = Size where it < 9
type Picks = List<Pick> where 2 <= it.size <= 5
type Shift = u8 where it <= 4
type Near = Int where -1 <= it <= 1

// The entry as it's loaded, once it's shifted, or once it's an address.
type Stage = loaded | shifted | added

// What's compared: the register itself, a copy from the stage that was set aside, or a copy that
// has had a constant taken from it.
type Subject = itself | earlier_copy | offset_copy

// There are two paths to the jump, and each shifts and adds for itself.
type Paths = both | first | second

// A comparison with the number that `pick` would give at that stage, or one next to it. Its branch
// leaves, or else skips a `nop`.
data Test {
  stage: Stage,
  subject: Subject,
  paths: Paths,
  condition: Condition,
  pick: Pick,
  near: Near,
  leaves: Bool,
}

type Tests = List<Test> where it.size <= 4

data Plan { entries: Picks, width: Width, shift: Shift, tests: Tests }

fn Plan.number(self, pick: Pick) -> u32 { numbers[pick] & @width.largest }

fn Plan.program(self) -> Program {
  var source = """
    table: .{@width.name} {@entries.map(pick => "{@number(pick)}").join(",")}
    main: cmp r0, {@entries.size}; jae out; mul r0, {@width.size}; ld{@width.suffix} r1, [r0+table]
    cmp r5, 0; jne second_path

    """
  for path in [Paths.first, :second] {
    source.add("{path.name}_path:\n")
    var later = ""
    for stage, step in ["", "shl r1, {@shift}", "add r1, first"] {
      source.add("{step}; mov r{2 + stage}, r1\n")
      for n, test in @tests {
        if Int(test.stage) != stage or (test.paths != :both and test.paths != path) { continue }
        text = @text_of(test, "{path.name}{n}")
        if test.subject is :earlier_copy { later.add(text) } else { source.add(text) }
      }
    }

    source.add("{later}jmp go\n")
  }

  assemble(source + "go: jmp r1; out: {"ret; ".repeat(17)}first: {"ret; ".repeat(100)}")
}

fn Plan.text_of(self, test: Test, label: Str) -> Text {
  number = @number(test.pick) <<% if test.stage is :loaded { 0 } else { @shift }
  limit = "{number}+{test.near}{if test.stage is :added { "+first" } else { "" }}"
  comparison = match test.subject {
    :itself => "cmp r1, {limit}"
    :earlier_copy => "cmp r{2 + Int(test.stage)}, {limit}"
    :offset_copy => "mov r6, r1; sub r6, 2; cmp r6, {limit}-2"
  }

  target = if test.leaves { "out" } else { label }
  "{comparison}; {test.condition.mnemonic} {target}; nop; {label}:\n"
}

// Where the jump goes for an index, or none if neither path gets to it.
fn target_for(program: Program, index: u32) -> u32? {
  for path in [u32(0), 1] {
    var machine = Machine.new(0), address = program.at("main")
    machine.registers[0] = index
    machine.registers[5] = path
    while address != program.at("out") {
      if address == program.at("go") { return machine.registers[1] }
      address = machine.run(program.image, decode(program.image, address) catch _ { panic("lost") })
    }
  }

  none
}

fn is_instruction(program: Program, address: u32) -> Bool {
  _ = decode(program.image, address) catch _ { return false }
  true
}

// The limit that README.md gives for words, whose top bits a shift loses.
fn Plan.tests_paths_across_shift(self) -> Bool {
  own = @tests.filter(test => test.paths != :both)
  @width is :word
    and @shift > 0
    and own.any(
      a => own.any(b => a.paths != b.paths and a.stage is :loaded and b.stage is not :loaded)
    )
}

fn Plan.expect_exact(self) {
  program = @program()
  analysis = analyze(program.image, [program.at("main")])
  resolution = analysis.resolutions[program.at("go")]
  cases = List.filled_by(@entries.size, index => target_for(program, u32(index)))
  targets = cases.filter_map(case => case)
  if targets.is_empty() or not targets.all(target => is_instruction(program, target)) {
    expect resolution is :unresolved(_)
    return
  }

  if resolution is :unresolved(_) and @tests_paths_across_shift() { return }
  expect resolution is :resolved(_, some(table)) and table.cases == cases
  expect analysis.map.size_of(:data) == @entries.size * @width.size
}

test "a jump goes to just the entries that get past its comparisons" (plan: Plan) {
  plan.expect_exact()
}
