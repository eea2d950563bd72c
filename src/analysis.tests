// Checks the whole analysis of random programs: against running them, that it misses nothing, and
// against a plain version, that it invents nothing.
import ./assembler { assemble }
import ./blocks { Edge }
import ./byte_map { Class, Conflict, DataRead }
import ./emulator { Load, Machine }
import ./flow { EdgeKind }
import ./machine { Instruction }
import ./random_program { Sample, random_sample }

// Whether the graph lets control go from one instruction to the other.
fn Analysis.has_step(self, source: u32, target: u32, kinds: [EdgeKind]) -> Bool {
  @blocks.all.any(block => {
    addresses = @blocks.instructions_of(block).map(instruction => instruction.address)
    index = addresses.find(source) else return false
    if addresses.get(index + 1) is some(next) { return next == target }
    kinds.any(kind => @blocks.edges_of(block).has(Edge { kind, target }))
  })
}

fn Analysis.function_at(self, start: u32) -> read Function {
  @functions.first_where(function => function.start == start) else panic("no function at {start}")
}

// Runs until the machine stops, or jumps to somewhere that the analysis says it can't see.
fn expect_run_in_graph(analysis: Analysis, entry: u32, edit machine: Machine) {
  var address = entry, calls = List<(Instruction, u32)>()
  for _ in 0..100 {
    instruction = decode(analysis.image, address) catch _ { return }
    is_unresolved = analysis.resolutions.get(address) is some(:unresolved(_))
    address = machine.run(analysis.image, instruction)
    expect_entry_was_loaded(analysis, instruction, address, machine)
    match instruction.operation {
      :halt => return
      :ret => {
        (call, callee) = calls.pop() else {
          expect analysis.function_at(entry).may_return
          return
        }

        address = call.next()
        expect analysis.function_at(callee).may_return
        expect analysis.has_step(call.address, address, [:resume])
      }
      :call(_) | :indirect_call(_) => {
        expect is_unresolved or analysis.has_step(instruction.address, address, [:call])
        if is_unresolved or not analysis.image.has(address) {
          machine.scramble()
          address = instruction.next()
          expect analysis.has_step(instruction.address, address, [:resume])
        } else {
          calls.push((instruction, address))
        }
      }
      else => {
        if is_unresolved { return }
        expect analysis.has_step(instruction.address, address, [:next, :jump, :case])
      }
    }
  }
}

// A jump through a table of numbers goes where one of the entries that the machine loaded says.
fn expect_entry_was_loaded(analysis: Analysis, site: Instruction, target: u32, machine: Machine) {
  some(:resolved(_, some(table))) = analysis.resolutions.get(site.address) else return
  width = table.width else return
  expect machine.loads.any(load => {
    if load.size != width.size or not table.slots.has(load.address) { return false }
    table.cases[(load.address -% table.slots.first) / table.slots.step] == target
  })
}

// Runs a program several times from each entry point, and returns what it loaded.
fn expect_runs_in_graph(analysis: Analysis, entries: [u32]) -> List<Load> {
  var loads = List<Load>()
  for entry in entries {
    for seed in 0..20 {
      var machine = Machine.new(seed)
      expect_run_in_graph(analysis, entry, edit machine)
      loads.append(machine.loads)
    }
  }

  loads
}

test "every step that the machine takes is in the graph" (seed: Int) {
  Sample { image, entries } = random_sample(seed)
  _ = expect_runs_in_graph(analyze(image, entries), entries)
}

fn Analysis.class_at(self, address: u32) -> Class {
  offset = address - @image.base
  region = @map.regions.first_where(each => each.start <= offset < each.end)
  region?.class else panic("no region has {address}")
}

fn DataRead.bytes(self) -> List<u32> { List.filled_by(@width.size, index => @address + u32(index)) }

fn Instruction.bytes(self) -> List<u32> { List.filled_by(@size, index => @address + u32(index)) }

test "a fixed read is of just the bytes that the machine loads there" (seed: Int) {
  Sample { image, entries } = random_sample(seed)
  Explored { flow, reads } = explore(image, Set.of(entries).keys().sorted())
  for load in expect_runs_in_graph(analyze(image, entries), entries) {
    listed = reads.filter(read => read.reader == load.reader).flat_map(read => read.bytes())
    :load(_, _, place) = flow.instruction_at(load.reader).operation else panic("it's a load")
    if place.base is none or not listed.is_empty() { expect listed == load.bytes_in(image) }
  }
}

test "the classes and conflicts follow from the instructions and the reads" (seed: Int) {
  Sample { image, entries } = random_sample(seed)
  analysis = analyze(image, entries)
  reads = explore(image, Set.of(entries).keys().sorted()).reads
  code = Set.of(analysis.blocks.instructions.flat_map(instruction => instruction.bytes()))
  loaded = Set.of(reads.flat_map(read => read.bytes()))
  for offset in 0..image.bytes.size {
    address = image.base + u32(offset)
    expect analysis.class_at(address)
      == if code.has(address) { :code } else if loaded.has(address) { :data } else { :unknown }
  }

  starts = Set.of(analysis.blocks.instructions.map(instruction => instruction.address))
  var conflicts = List<Conflict>()
  for instruction in analysis.blocks.instructions {
    bytes = instruction.bytes()
    for inner in bytes[1..] {
      if starts.has(inner) { conflicts.push(:overlap(instruction.address, inner)) }
    }

    if not bytes.any(byte => loaded.has(byte)) { continue }
    read = reads.first_where(each => each.bytes().any(byte => bytes.has(byte)))
    conflicts.push(:code_as_data(instruction.address, read?.reader else panic("it was read")))
  }

  expect analysis.map.conflicts.size == conflicts.size
  expect conflicts.all(conflict => analysis.map.conflicts.has(conflict))
}

test "a load across an end of the image reads the bytes that are inside" {
  image = assemble("ldw r0, [0xfff]; ldw r0, [last]; halt; .byte 0; last: .byte 0, 0").image
  map = analyze(image, [image.base]).map
  expect map.conflicts == [:code_as_data(0x1000, 0x1000)]
  expect map.regions.map(region => (region.class, region.end))
    == [(:code, 13), (:unknown, 14), (:data, 16)]
}

test "code that's read through a checked pointer is a conflict" {
  image = assemble("mov r1, 0x1000; cmp r1, out; jae.s out; ldw r0, [r1]; out: ret").image
  expect analyze(image, [image.base]).map.conflicts == [:code_as_data(0x1000, 0x100e)]
}

// The plain version: rules that are applied to everything, over and over, until nothing changes. It
// takes the targets of indirect jumps from the analysis.
data Model { reached: Set<u32>, returning: Set<u32> = Set(), called: Set<u32> = Set() }

fn model_of(analysis: Analysis, entries: [u32]) -> Model {
  var model = Model { reached: Set.of(entries) }
  loop {
    before = copy model
    for address in before.reached { model.apply_rules(analysis, address) }
    if model == before { return model }
  }
}

fn Model.apply_rules(edit self, analysis: Analysis, address: u32) {
  instruction = decode(analysis.image, address) catch why {
    if why is not :invalid { @returning.add(address) }
    return
  }

  resolution = analysis.resolutions.get(address)
  is_unresolved = resolution is some(:unresolved(_))
  indirect: List<u32> = if resolution is some(:resolved(all, _)) { all } else { [] }
  callees: List<u32> = match instruction.operation {
    :call(target) => [target]
    :indirect_call(_) => indirect
    else => []
  }

  resumes = is_unresolved or callees.any(callee => @returning.has(callee))
  successors: List<u32> = match instruction.operation {
    :halt | :ret => []
    :jump(target) => [target]
    :branch(_, target) => [target, instruction.next()]
    :indirect_jump(_) => indirect
    :call(_) | :indirect_call(_) => if resumes { [instruction.next()] } else { [] }
    else => [instruction.next()]
  }

  @called.extend(callees)
  @reached.extend(callees + successors)
  leaves =
    instruction.operation is :ret or (instruction.operation is :indirect_jump(_) and is_unresolved)
  if leaves or successors.any(next => @returning.has(next)) { @returning.add(address) }
}

test "the code, the functions and which of them return agree with the plain version" (seed: Int) {
  Sample { image, entries } = random_sample(seed)
  analysis = analyze(image, entries)
  model = model_of(analysis, entries)

  dead_ends = Set.of(analysis.dead_ends.map(dead_end => dead_end.target))
  code = analysis.blocks.instructions.map(instruction => instruction.address)
  expect code.sorted() == model.reached.difference(dead_ends).keys().sorted()
  expect model.reached.has_all(dead_ends)
  for instruction in analysis.blocks.instructions {
    expect analysis.resolutions.has(instruction.address)
      == (instruction.indirect_register() is not none)
  }

  for function in analysis.functions {
    expect function.may_return == model.returning.has(function.start)
    expect (function.origin is :shared)
      != (model.called.has(function.start) or entries.has(function.start))
  }

  expect model.called.difference(dead_ends)
    .all(callee => analysis.function_at(callee).start == callee)
}

test "each block is in one function, which is only entered at its start" (seed: Int) {
  Sample { image, entries } = random_sample(seed)
  analysis = analyze(image, entries)
  listed = analysis.functions.flat_map(function => function.blocks)
  expect listed.sorted() == List.filled_by(analysis.blocks.all.size, index => u32(index))
  for function in analysis.functions {
    for index in function.blocks {
      for edge in analysis.blocks.edges_of(analysis.blocks.all[index]) {
        to = analysis.blocks.index_at(edge.target) else continue
        expect function.blocks.has(to) or analysis.functions.any(other => other.blocks[0] == to)
      }
    }
  }
}

test "the order of the entry points makes no difference" (seed: Int) {
  Sample { image, entries } = random_sample(seed)
  forward = analyze(image, entries)
  backward = analyze(image, entries.reversed() + entries)
  expect forward.resolutions == backward.resolutions and forward.map == backward.map
  expect forward.functions == backward.functions and forward.dead_ends == backward.dead_ends
}

// The tests above would pass if every jump were unresolved, or if the programs had none.
test "the random programs have tables that are resolved, and jumps that aren't" {
  var resolved = 0, unresolved = 0, conflicts = 0
  for seed in 0..100 {
    Sample { image, entries } = random_sample(seed)
    analysis = analyze(image, entries)
    unresolved += analysis.unresolved().size
    resolved += analysis.resolutions.count((_, resolution) => resolution is :resolved(_, some(_)))
    conflicts += analysis.map.conflicts.size
  }

  expect resolved > 100 and unresolved > 30 and conflicts > 10
}

test "any bytes, at any base, are covered exactly once" (
  bytes: List<u8>,
  base: u32,
  starts: List<u8>,
) {
  image = Image.at(base, bytes) else return
  analysis = analyze(image, starts.map(start => base +% u32(start)))
  var covered = 0
  for region in analysis.map.regions {
    expect region.start == covered and region.end > covered
    covered = region.end
  }

  expect covered == bytes.size
}
