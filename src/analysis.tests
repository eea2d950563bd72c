// Checks that the parts of an analysis agree with each other, mostly on random programs.
// emulated_runs.tests checks that it misses nothing, and plain_model.tests that it invents nothing.
import random
import ./assembler { assemble }
import ./byte_map { Class, Conflict, DataRead }
import ./emulated_runs { expect_runs_in_graph }
import ./machine { Instruction }
import ./random_hints { analyze_with, random_hints, random_hints_with_noreturn }
import ./random_program { Sample, random_sample }
import ./text_report

fn Analysis.class_at(self, address: u32) -> Class {
  offset = address - @image.base
  region = @map.regions.first_where(each => each.start <= offset < each.end)
  region?.class else panic("no region has {address}")
}

fn DataRead.bytes(self) -> List<u32> { List.filled_by(@width.size, index => @address + u32(index)) }

fn Instruction.bytes(self) -> List<u32> { List.filled_by(@size, index => @address + u32(index)) }

test "a fixed read is of just the bytes that the machine loads there" (seed: Int) {
  Sample { image, entries } = random_sample(seed)
  Explored { flow, reads } = explore(image, Set.of(entries).keys().sorted())
  for load in expect_runs_in_graph(analyze(image, entries), entries) {
    listed = reads.filter(read => read.reader == load.reader).flat_map(read => read.bytes())
    :load(_, _, place) = flow.instruction_at(load.reader).operation else panic("it's a load")
    if place.base is none or not listed.is_empty() { expect listed == load.bytes_in(image) }
  }
}

test "the classes and conflicts follow from the instructions and the reads" (seed: Int) {
  Sample { image, entries } = random_sample(seed)
  analysis = analyze(image, entries)
  reads = explore(image, Set.of(entries).keys().sorted()).reads
  code = Set.of(analysis.blocks.instructions.flat_map(instruction => instruction.bytes()))
  loaded = Set.of(reads.flat_map(read => read.bytes()))
  for offset in 0..image.bytes.size {
    address = image.base + u32(offset)
    expect analysis.class_at(address)
      == if code.has(address) { :code } else if loaded.has(address) { :data } else { :unknown }
  }

  starts = Set.of(analysis.blocks.instructions.map(instruction => instruction.address))
  var conflicts = List<Conflict>()
  for instruction in analysis.blocks.instructions {
    bytes = instruction.bytes()
    for inner in bytes[1..] {
      if starts.has(inner) { conflicts.push(:overlap(instruction.address, inner)) }
    }

    if not bytes.any(byte => loaded.has(byte)) { continue }
    read = reads.first_where(each => each.bytes().any(byte => bytes.has(byte)))
    conflicts.push(:code_as_data(instruction.address, read?.reader else panic("it was read")))
  }

  expect analysis.map.conflicts.size == conflicts.size
  expect conflicts.all(conflict => analysis.map.conflicts.has(conflict))
}

test "a load across an end of the image reads the bytes that are inside" {
  image = assemble("ldw r0, [0xfff]; ldw r0, [last]; halt; .byte 0; last: .byte 0, 0").image
  map = analyze(image, [image.base]).map
  expect map.conflicts == [:code_as_data(0x1000, 0x1000)]
  expect map.regions.map(region => (region.class, region.end))
    == [(:code, 13), (:unknown, 14), (:data, 16)]
}

test "code that's read through a checked pointer is a conflict" {
  image = assemble("mov r1, 0x1000; cmp r1, out; jae.s out; ldw r0, [r1]; out: ret").image
  expect analyze(image, [image.base]).map.conflicts == [:code_as_data(0x1000, 0x100e)]
}

test "a hinted byte is data, or else its instructions have conflicts" (seed: Int) {
  sample = random_sample(seed)
  hints = random_hints(seed, sample)
  analysis = analyze_with(sample, hints.lines)
  expect hints.data.all(address => analysis.class_at(address) is not :unknown)
  touching =
    analysis.blocks.instructions.filter(each => each.bytes().any(byte => hints.data.has(byte)))
  expect analysis.map.conflicts.filter(conflict => conflict is :hinted_data(_))
    == touching.map(each => each.address).sorted().map(address => Conflict.hinted_data(address))
}

// Returns the lines of the report, but for those that list unused hints.
fn Analysis.other_lines(self) -> List<Text> {
  var report = List<u8>()
  text_report.write(self, piece => report.extend(piece))
  report.split('\n').filter(line => not line.starts_with("  line ")).map(line => line.utf8_lossy())
}

test "reordering the hints changes only the list of unused ones" (seed: Int) {
  sample = random_sample(seed)
  expect_same_in_any_order(seed, sample, random_hints(seed, sample).lines)
  expect_same_in_any_order(seed, sample, random_hints_with_noreturn(seed, sample).lines)
}

fn expect_same_in_any_order(seed: Int, sample: Sample, take lines: List<Text>) {
  var rng = random.new(seed)
  before = analyze_with(sample, lines)
  rng.shuffle(edit lines)
  after = analyze_with(sample, lines)
  expect before.other_lines() == after.other_lines()
  expect before.unused_hints().map(hint => hint.address).sorted()
    == after.unused_hints().map(hint => hint.address).sorted()
}

test "the random hints lead to new tables, and undo others" {
  var gained = 0, undone = 0
  for seed in 0..200 {
    sample = random_sample(seed)
    plain = analyze(sample.image, sample.entries)
    hinted = analyze_with(sample, random_hints(seed, sample).lines)
    for site, resolution in hinted.resolutions {
      before = plain.resolutions.get(site)
      if before is none and resolution is :resolved(_, some(_)) { gained += 1 }
      if before is some(:resolved(_, _)) and resolution is :unresolved(_) { undone += 1 }
    }
  }

  expect gained > 10 and undone > 3
}

test "each block is in one function, which is only entered at its start" (seed: Int) {
  Sample { image, entries } = random_sample(seed)
  analysis = analyze(image, entries)
  listed = analysis.functions.flat_map(function => function.blocks)
  expect listed.sorted() == List.filled_by(analysis.blocks.all.size, index => u32(index))
  for function in analysis.functions {
    for index in function.blocks {
      for edge in analysis.blocks.edges_of(analysis.blocks.all[index]) {
        to = analysis.blocks.index_at(edge.target) else continue
        expect function.blocks.has(to) or analysis.functions.any(other => other.blocks[0] == to)
      }
    }
  }
}

test "the order of the entry points makes no difference" (seed: Int) {
  Sample { image, entries } = random_sample(seed)
  forward = analyze(image, entries)
  backward = analyze(image, entries.reversed() + entries)
  expect forward.resolutions == backward.resolutions and forward.map == backward.map
  expect forward.functions == backward.functions and forward.dead_ends == backward.dead_ends
}

// The tests above would pass if every jump were unresolved, or if the programs had none.
test "the random programs have tables that are resolved, and jumps that aren't" {
  var resolved = 0, unresolved = 0, conflicts = 0
  for seed in 0..100 {
    Sample { image, entries } = random_sample(seed)
    analysis = analyze(image, entries)
    unresolved += analysis.unresolved().size
    resolved += analysis.resolutions.count((_, resolution) => resolution is :resolved(_, some(_)))
    conflicts += analysis.map.conflicts.size
  }

  expect resolved > 100 and unresolved > 30 and conflicts > 10
}

test "any bytes, at any base, are covered exactly once" (
  bytes: List<u8>,
  base: u32,
  starts: List<u8>,
) {
  image = Image.at(base, bytes) else return
  analysis = analyze(image, starts.map(start => base +% u32(start)))
  var covered = 0
  for region in analysis.map.regions {
    expect region.start == covered and region.end > covered
    covered = region.end
  }

  expect covered == bytes.size
}
