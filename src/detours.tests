// The proofs allow the analysis to forget what it knows. These tests put further comparisons in a
// program's way, and check that they neither lose anything nor add anything.
import ./assembler { Program, assemble }
import ./comparison { Comparison }
import ./emulator { landmarks }
import ./found { found_in }
import ./image { Width }
import ./machine { Condition }

type Near = Int where -3 <= it <= 8

// Where a branch goes: out for good, past the next instruction, or there by way of the image's end.
type Way = out | past | aside

// A comparison of r7 with a number near a landmark, and where its branch goes.
data Detour { condition: Condition, landmark: u8, near: Near, is_limit_first: Bool, way: Way }

type Detours = List<Detour> where it.size <= 4

fn Detour.comparison(self) -> Comparison {
  limit = (landmarks.get(@landmark % 16) else 0) +% u32.wrap(@near)
  Comparison { condition: @condition, limit, is_limit_first: @is_limit_first }
}

fn Detour.is_taken(self, number: u32) -> Bool { @comparison().is_taken(number) }

fn Detour.leaves(self, number: u32) -> Bool { @way is :out and @is_taken(number) }

// The tables and their cases come first, so that their addresses don't depend on the detours.
fn program_with(before: Str, detours: [Detour], after: Str, base: u32) -> Program {
  var source = """
    out: ret; a: ret; b: ret; c: ret; d: ret; e: ret; f: ret; g: ret; h: ret
    table: .word a, b, c, d, e, f, g, h
    pool: .word a, table, 3
    main: {before}

    """
  for n, detour in detours {
    target = if detour.way is :out { "out" } else { "{detour.way.name}{n}" }
    source.add("{detour.comparison().text("r7", target)}nop; past{n}:\n")
  }

  source.add(after)
  for n in 0..detours.size { source.add("; aside{n}: jmp past{n}") }
  assemble(source, base)
}

test "comparing a known number makes no difference to what's found through it" (drawn: Detours) {
  uses = [
    ("a", "jmp r7"),
    ("table", "ldb r1, [r7+20]; ldw r1, [r7+24]; and r0, 4; add r0, r7; ldw r1, [r0]; jmp r1"),
    ("3", "cmp r0, r7; ja out; shl r0, 2; ldw r1, [r0+table]; jmp r1"),
  ]

  for base in [u32(0), 0x1000] {
    for index, (name, use) in uses {
      for before in ["mov r7, {name}", "ldw r7, [pool+{4 * index}]"] {
        direct = program_with(before, [], use, base)
        number = try direct.image.load(direct.at("pool") + u32(4 * index), :word)
        detours = drawn.filter(detour => not detour.leaves(number))
        expect found_in(direct).targets is not none
        expect found_in(program_with(before, detours, use, base)) == found_in(direct)
      }
    }
  }
}

// The pointer is to the second of some entries, and any of the others would lead somewhere else.
test "a known number that's loaded through as it was compared is a pointer" (
  drawn: Detours,
  width: Width,
  is_bounded_closely: Bool,
) {
  load = "ld{width.suffix} r1, [r7]"
  uses = [
    "{load}; add r1, a; jmp r1",
    "mov r2, r7; {load.replace("r7", "r2")}; add r1, a; jmp r1",
    "{load}; cmp r0, r1; ja out; shl r0, 2; ldw r1, [r0+table]; jmp r1",
  ]

  // Some have been moved or aligned since an earlier check, as a parser's pointer is.
  starts = [
    "mov r7, middle",
    "ldw r7, [pointer]",
    "mov r7, middle-1; cmp r7, end; jae out; add r7, 1",
    "mov r7, middle; cmp r7, end; jae out; and r7, -2",
  ]

  lower = if is_bounded_closely { "cmp r7, start; jb out" } else { "" }
  rest = "start: .{width.name} 1, 1; middle: .{width.name} 2, 3, 4; end: ; pointer: .word middle"
  for base in [u32(0), 0x1000] {
    for use in uses {
      for start in starts {
        // The entries come first, so that they're aligned and stay in one place.
        before = "jmp go; .byte 0, 0; {rest}; go: {start}"
        direct = program_with("{before}; mov r7, middle", [], use, base)
        detours = drawn.filter(detour => not detour.leaves(direct.at("middle")))
        checked = program_with("{before}; {lower}; cmp r7, end; jae out", detours, use, base)
        expect found_in(direct).targets is not none and found_in(checked) == found_in(direct)
      }
    }
  }
}

type LastIndex = u32 where it <= 5

fn switch_with(last: LastIndex, detours: [Detour]) -> Program {
  program_with("cmp r7, {last}; ja out", detours, "shl r7, 2; ldw r1, [r7+table]; jmp r1", 0x1000)
}

fn indexes_to(last: LastIndex) -> List<u32> { List.filled_by(last + 1, index => u32(index)) }

test "further comparisons add no case to a switch" (last: LastIndex, detours: Detours) {
  // If no index gets to the jump, its table is as long as the last checks say.
  if indexes_to(last).all(index => detours.any(detour => detour.leaves(index))) { return }
  cases = found_in(switch_with(last, [])).targets else panic("the switch is checked")
  expect (found_in(switch_with(last, detours)).targets else []).all(target => cases.has(target))
}

test "a branch that goes the same way for every index makes no difference" (
  last: LastIndex,
  drawn: Detours,
) {
  detours = drawn.filter(detour => {
    not detour.leaves(0)
      and indexes_to(last).all(index => detour.is_taken(index) == detour.is_taken(0))
  })

  direct = found_in(switch_with(last, []))
  expect direct.targets?.size == last + 1 and found_in(switch_with(last, detours)) == direct
}

type Case = u8 where it < 4
type Cases = List<Case> where 1 <= it.size <= 5

test "a jump goes to each entry but the one that it tests for" (
  cases: Cases,
  avoided: Case,
  width: Width,
) {
  load = "mul r0, {width.size}; ld{width.suffix} r1, [r0+entries]"
  entries = "entries: .{width.name} {cases.map(case => "{case}").join(",")}"
  starts = ["cmp r0, {cases.size}; jae out; {load}", "mov r0, 0; {load}", "mov r1, {cases[0]}"]
  for index, start in starts {
    // Each step is paired with what it makes of the avoided entry. The cases are two bytes apart.
    steps = [(start, "{avoided}"), ("shl r1, 1", "{2 * avoided}"), ("add r1, a", "a+{2 * avoided}")]
    possible = if index == 0 { cases[..] } else { cases[..1] }
    for tested in 0..steps.size {
      var source = ""
      for at, (step, number) in steps {
        source.add("{step}; ")
        if at == tested { source.add("cmp r1, {number}; jeq out; ") }
      }

      program = program_with(source, [], "jmp r1; {entries}", 0)
      targets = possible.filter(case => case != avoided).map(case => program.at("a") + 2 * case)
      expect Set.of(found_in(program).targets else [])
        == Set.of(targets.map(target => program.name(target)))
    }
  }
}
