// Checks that the parts of an analysis agree with each other, mostly on random programs.
// emulated_runs.tests checks that it misses nothing, and plain_model.tests that it invents nothing.
import random
import ./assembler { assemble }
import ./blocks { Edge }
import ./byte_map { Class, Conflict, DataRead }
import ./emulated_runs { expect_runs_in_graph }
import ./hint_text { hints_for, labeled_hints }
import ./machine { Instruction }
import ./noreturn
import ./random_hints { analyze_with, random_hints, random_hints_with_noreturn }
import ./random_program { Sample, random_sample }
import ./text_report

fn Analysis.class_at(self, address: u32) -> Class {
  offset = address - @image.base
  region = @map.regions.first_where(each => each.start <= offset < each.end)
  region?.class else panic("no region has {address}")
}

fn DataRead.bytes(self) -> List<u32> { List.filled_by(@width.size, index => @address + u32(index)) }

fn Instruction.bytes(self) -> List<u32> { List.filled_by(@size, index => @address + u32(index)) }

test "a fixed read is of just the bytes that the machine loads there" (seed: Int) {
  Sample { image, entries } = random_sample(seed)
  Explored { flow, reads } = explore(image, Set.of(entries).keys().sorted())
  for load in expect_runs_in_graph(analyze(image, entries), entries) {
    listed = reads.filter(read => read.reader == load.reader).flat_map(read => read.bytes())
    :load(_, _, place) = flow.instruction_at(load.reader).operation else panic("it's a load")
    if place.base is none or not listed.is_empty() { expect listed == load.bytes_in(image) }
  }
}

test "the classes and conflicts follow from the instructions and the reads" (seed: Int) {
  Sample { image, entries } = random_sample(seed)
  analysis = analyze(image, entries)
  reads = explore(image, Set.of(entries).keys().sorted()).reads
  code = Set.of(analysis.blocks.instructions.flat_map(instruction => instruction.bytes()))
  loaded = Set.of(reads.flat_map(read => read.bytes()))
  for offset in 0..image.bytes.size {
    address = image.base + u32(offset)
    expect analysis.class_at(address)
      == if code.has(address) { :code } else if loaded.has(address) { :data } else { :unknown }
  }

  starts = Set.of(analysis.blocks.instructions.map(instruction => instruction.address))
  var conflicts = List<Conflict>()
  for instruction in analysis.blocks.instructions {
    bytes = instruction.bytes()
    for inner in bytes[1..] {
      if starts.has(inner) { conflicts.push(:overlap(instruction.address, inner)) }
    }

    if not bytes.any(byte => loaded.has(byte)) { continue }
    read = reads.first_where(each => each.bytes().any(byte => bytes.has(byte)))
    conflicts.push(:code_as_data(instruction.address, read?.reader else panic("it was read")))
  }

  expect analysis.map.conflicts.size == conflicts.size
  expect conflicts.all(conflict => analysis.map.conflicts.has(conflict))
}

test "a load across an end of the image reads the bytes that are inside" {
  image = assemble("ldw r0, [0xfff]; ldw r0, [last]; halt; .byte 0; last: .byte 0, 0").image
  map = analyze(image, [image.base]).map
  expect map.conflicts == [:code_as_data(0x1000, 0x1000)]
  expect map.regions.map(region => (region.class, region.end))
    == [(:code, 13), (:unknown, 14), (:data, 16)]
}

test "code that's read through a checked pointer is a conflict" {
  image = assemble("mov r1, 0x1000; cmp r1, out; jae.s out; ldw r0, [r1]; out: ret").image
  expect analyze(image, [image.base]).map.conflicts == [:code_as_data(0x1000, 0x100e)]
}

test "a hinted byte is data, or else its instructions have conflicts" (seed: Int) {
  sample = random_sample(seed)
  hints = random_hints(seed, sample)
  analysis = analyze_with(sample, hints.lines)
  expect hints.data.all(address => analysis.class_at(address) is not :unknown)
  touching =
    analysis.blocks.instructions.filter(each => each.bytes().any(byte => hints.data.has(byte)))
  expect analysis.map.conflicts.filter(conflict => conflict is :hinted_data(_))
    == touching.map(each => each.address).sorted().map(address => Conflict.hinted_data(address))
}

// Returns the lines of the report, but for those that list unused hints.
fn Analysis.other_lines(self) -> List<Text> {
  var report = List<u8>()
  text_report.write(self, piece => report.extend(piece))
  report.split('\n').filter(line => not line.starts_with("  line ")).map(line => line.utf8_lossy())
}

test "reordering the hints changes only the list of unused ones" (seed: Int) {
  sample = random_sample(seed)
  expect_same_in_any_order(seed, sample, random_hints(seed, sample).lines)
  expect_same_in_any_order(seed, sample, random_hints_with_noreturn(seed, sample).lines)
}

fn expect_same_in_any_order(seed: Int, sample: Sample, take lines: List<Text>) {
  var rng = random.new(seed)
  before = analyze_with(sample, lines)
  rng.shuffle(edit lines)
  after = analyze_with(sample, lines)
  expect before.other_lines() == after.other_lines()
  expect before.unused_hints().map(hint => hint.address).sorted()
    == after.unused_hints().map(hint => hint.address).sorted()
}

test "the random hints lead to new tables, and undo others" {
  var gained = 0, undone = 0
  for seed in 0..200 {
    sample = random_sample(seed)
    plain = analyze(sample.image, sample.entries)
    hinted = analyze_with(sample, random_hints(seed, sample).lines)
    for site, resolution in hinted.resolutions {
      before = plain.resolutions.get(site)
      if before is none and resolution is :resolved(_, some(_)) { gained += 1 }
      if before is some(:resolved(_, _)) and resolution is :unresolved(_) { undone += 1 }
    }
  }

  expect gained > 10 and undone > 3
}

test "each block is in one function, which is only entered at its start" (seed: Int) {
  Sample { image, entries } = random_sample(seed)
  analysis = analyze(image, entries)
  listed = analysis.functions.flat_map(function => function.blocks)
  expect listed.sorted() == List.filled_by(analysis.blocks.all.size, index => u32(index))
  for function in analysis.functions {
    for index in function.blocks {
      for edge in analysis.blocks.edges_of(analysis.blocks.all[index]) {
        to = analysis.blocks.index_at(edge.target) else continue
        expect function.blocks.has(to) or analysis.functions.any(other => other.blocks[0] == to)
      }
    }
  }
}

test "the order of the entry points makes no difference" (seed: Int) {
  Sample { image, entries } = random_sample(seed)
  forward = analyze(image, entries)
  backward = analyze(image, entries.reversed() + entries)
  expect forward.resolutions == backward.resolutions and forward.map == backward.map
  expect forward.functions == backward.functions and forward.dead_ends == backward.dead_ends
}

// The tests above would pass if every jump were unresolved, or if the programs had none.
test "the random programs have tables that are resolved, and jumps that aren't" {
  var resolved = 0, unresolved = 0, conflicts = 0
  for seed in 0..100 {
    Sample { image, entries } = random_sample(seed)
    analysis = analyze(image, entries)
    unresolved += analysis.unresolved().size
    resolved += analysis.resolutions.count((_, resolution) => resolution is :resolved(_, some(_)))
    conflicts += analysis.map.conflicts.size
  }

  expect resolved > 100 and unresolved > 30 and conflicts > 10
}

test "any bytes, at any base, are covered exactly once" (
  bytes: List<u8>,
  base: u32,
  starts: List<u8>,
) {
  image = Image.at(base, bytes) else return
  analysis = analyze(image, starts.map(start => base +% u32(start)))
  var covered = 0
  for region in analysis.map.regions {
    expect region.start == covered and region.end > covered
    covered = region.end
  }

  expect covered == bytes.size
}

// Lists the labels of the functions that are said never to return.
fn never_returning(source: Str, hints: Str) -> Text {
  program = assemble(source)
  analysis = analyze(program.image, [program.image.base], labeled_hints(program, hints))
  analysis.functions
    .filter(each => not each.may_return)
    .map(each => program.name(each.start))
    .join(" ")
}

test "the caller of a `noreturn` routine never returns just if it doesn't without the hint" {
  hints = each("", "noreturn main", "noreturn main; noreturn f")
  expect never_returning("top: call f; ret; f: call main; ret; main: jmp r0", hints) == ""
  ending = each("halt", ".byte 0", "mov r1, stop; jmp r1; stop: halt")
  expect never_returning("top: call f; ret; f: call main; {ending}; main: jmp r0", hints) == "top f"
}

test "shared code may return if a wrong `noreturn` hint would hide the way that it does" {
  checks = "f: cmp r0, 1; jbe go; halt; g: cmp r0, 1; jbe go; call 9"
  switch = "go: shl r0, 2; ldw r1, [r0+table]; jmp r1; table: .word a, a; a: halt"
  expect never_returning("call g; jeq 9; call f; {checks}; {switch}", each("", "noreturn 9")) == ""
}

// What's found through the registers: where each indirect jump or call goes, and what's read.
fn expect_judged_alike(sample: Sample, lines: [Text]) {
  entries = Set.of(sample.entries).keys().sorted()
  others = lines.filter(line => not line.starts_with("noreturn"))
  plain = explore(sample.image, entries, hints_for(sample.image, others.join("\n")))
  hints = hints_for(sample.image, lines.join("\n"))
  var hinted = explore(sample.image, entries, hints)
  _ = noreturn.apply(edit hinted, entries, hints.noreturn)
  for site, resolution in hinted.flow.resolutions {
    expect plain.flow.resolutions.get(site) == resolution
  }

  expect hinted.reads == plain.reads.filter(read => hinted.flow.is_instruction(read.reader))
}

test "what's still reached is judged just as it is without the `noreturn` lines" (seed: Int) {
  sample = random_sample(seed)
  lines = random_hints_with_noreturn(seed, sample).lines
  expect_judged_alike(sample, lines)
  expect_judged_alike(sample, lines.filter(line => line.starts_with("noreturn")))
}

test "the random `noreturn` lines are taken, set aside and unused" {
  var assumed = 0, set_aside = 0, unused = 0
  for seed in 0..100 {
    sample = random_sample(seed)
    analysis = analyze_with(sample, random_hints_with_noreturn(seed, sample).lines)
    hinted =
      analysis.functions.filter(each => each.may_return and analysis.verdicts.has(each.start))
    assumed += hinted.count(each => each.is_assumed_not_to_return)
    set_aside += hinted.count(each => not each.is_assumed_not_to_return)
    unused += analysis.unused_hints().count(hint => hint.why is :not_called)
  }

  expect assumed > 20 and set_aside > 20 and unused > 20
}

test "the `noreturn` lines that no call leads to are listed, and change nothing else" (seed: Int) {
  sample = random_sample(seed)
  hints = random_hints_with_noreturn(seed, sample)
  analysis = analyze_with(sample, hints.lines)
  uncalled = hints.noreturn.keys().filter(target => {
    not analysis.blocks.all.any(block => analysis.blocks.edges_of(block)
      .has(Edge { kind: :call, target }))
  })

  listed = analysis.unused_hints().filter(hint => hint.why is :not_called).map(hint => hint.address)
  expect Set.of(listed) == Set.of(uncalled)

  unused_lines = uncalled.map(routine => "noreturn {routine}")
  without = analyze_with(sample, hints.lines.filter(line => not unused_lines.has(line)))
  expect analysis.blocks == without.blocks and analysis.functions == without.functions
  expect analysis.resolutions == without.resolutions and analysis.map == without.map
}
