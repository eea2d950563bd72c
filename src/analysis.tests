// Checks the whole analysis of random programs: against running them, that it misses nothing, and
// against a plain version, that it invents nothing.
import random
import ./assembler { assemble }
import ./blocks { Edge }
import ./byte_map { Class, Conflict, DataRead }
import ./emulator { Load, Machine }
import ./flow { EdgeKind }
import ./hint_text { hints_for, labeled_hints }
import ./machine { Instruction }
import ./noreturn
import ./random_hints { DrawnHints, random_hints, random_hints_with_noreturn }
import ./random_program { Sample, random_sample }
import ./text_report

// Whether the graph lets control go from one instruction to the other.
fn Analysis.has_step(self, source: u32, target: u32, kinds: [EdgeKind]) -> Bool {
  @blocks.all.any(block => {
    addresses = @blocks.instructions_of(block).map(instruction => instruction.address)
    index = addresses.find(source) else return false
    if addresses.get(index + 1) is some(next) { return next == target }
    kinds.any(kind => @blocks.edges_of(block).has(Edge { kind, target }))
  })
}

fn Analysis.function_at(self, start: u32) -> read Function {
  @functions.first_where(function => function.start == start) else panic("no function at {start}")
}

// Runs until the machine stops, or jumps to somewhere that the analysis says it can't see. From a
// site that has given targets, it mostly goes on as if one of them were right.
fn expect_run_in_graph(analysis: Analysis, entry: u32, edit machine: Machine) {
  var address = entry, calls = List<(Instruction, u32)>()
  for _ in 0..100 {
    instruction = decode(analysis.image, address) catch _ { return }
    var is_unresolved = analysis.resolutions.get(address) is some(:unresolved(_))
    given = analysis.hints.targets_for(address)
    address = machine.run(analysis.image, instruction)
    if is_unresolved and not given.is_empty() and machine.rng.chance(0.9) {
      address = given[machine.rng.below(given.size)]
      is_unresolved = false
    }

    expect_entry_was_loaded(analysis, instruction, address, machine)
    match instruction.operation {
      :halt => return
      :ret => {
        (call, callee) = calls.pop() else {
          expect analysis.function_at(entry).may_return
          return
        }

        address = call.next()
        expect analysis.function_at(callee).may_return
        expect analysis.has_step(call.address, address, [:resume])
      }
      :call(_) | :indirect_call(_) => {
        expect is_unresolved or analysis.has_step(instruction.address, address, [:call])
        if is_unresolved or not analysis.image.has(address) {
          machine.scramble()
          address = instruction.next()
          expect analysis.has_step(instruction.address, address, [:resume])
        } else {
          calls.push((instruction, address))
        }
      }
      else => {
        if is_unresolved { return }
        expect analysis.has_step(instruction.address, address, [:next, :jump, :case])
      }
    }
  }
}

// A jump through a table of numbers goes where one of the entries that the machine loaded says.
fn expect_entry_was_loaded(analysis: Analysis, site: Instruction, target: u32, machine: Machine) {
  some(:resolved(_, some(table))) = analysis.resolutions.get(site.address) else return
  width = table.width else return
  expect machine.loads.any(load => {
    if load.size != width.size or not table.slots.has(load.address) { return false }
    table.cases[(load.address -% table.slots.first) / table.slots.step] == target
  })
}

// Runs a program several times from each entry point, and returns what it loaded.
fn expect_runs_in_graph(analysis: Analysis, entries: [u32]) -> List<Load> {
  var loads = List<Load>()
  for entry in entries {
    for seed in 0..20 {
      var machine = Machine.new(seed)
      expect_run_in_graph(analysis, entry, edit machine)
      loads.append(machine.loads)
    }
  }

  loads
}

test "every step that the machine takes is in the graph" (seed: Int) {
  Sample { image, entries } = random_sample(seed)
  _ = expect_runs_in_graph(analyze(image, entries), entries)
}

fn analyze_with(sample: Sample, lines: [Text]) -> Analysis {
  from sample

  analyze(sample.image, sample.entries, hints_for(sample.image, lines.join("\n")))
}

test "every step is in the graph along given edges too, however wrong they are" (seed: Int) {
  sample = random_sample(seed)
  _ = expect_runs_in_graph(analyze_with(sample, random_hints(seed, sample).lines), sample.entries)
}

fn Analysis.class_at(self, address: u32) -> Class {
  offset = address - @image.base
  region = @map.regions.first_where(each => each.start <= offset < each.end)
  region?.class else panic("no region has {address}")
}

fn DataRead.bytes(self) -> List<u32> { List.filled_by(@width.size, index => @address + u32(index)) }

fn Instruction.bytes(self) -> List<u32> { List.filled_by(@size, index => @address + u32(index)) }

test "a fixed read is of just the bytes that the machine loads there" (seed: Int) {
  Sample { image, entries } = random_sample(seed)
  Explored { flow, reads } = explore(image, Set.of(entries).keys().sorted())
  for load in expect_runs_in_graph(analyze(image, entries), entries) {
    listed = reads.filter(read => read.reader == load.reader).flat_map(read => read.bytes())
    :load(_, _, place) = flow.instruction_at(load.reader).operation else panic("it's a load")
    if place.base is none or not listed.is_empty() { expect listed == load.bytes_in(image) }
  }
}

test "the classes and conflicts follow from the instructions and the reads" (seed: Int) {
  Sample { image, entries } = random_sample(seed)
  analysis = analyze(image, entries)
  reads = explore(image, Set.of(entries).keys().sorted()).reads
  code = Set.of(analysis.blocks.instructions.flat_map(instruction => instruction.bytes()))
  loaded = Set.of(reads.flat_map(read => read.bytes()))
  for offset in 0..image.bytes.size {
    address = image.base + u32(offset)
    expect analysis.class_at(address)
      == if code.has(address) { :code } else if loaded.has(address) { :data } else { :unknown }
  }

  starts = Set.of(analysis.blocks.instructions.map(instruction => instruction.address))
  var conflicts = List<Conflict>()
  for instruction in analysis.blocks.instructions {
    bytes = instruction.bytes()
    for inner in bytes[1..] {
      if starts.has(inner) { conflicts.push(:overlap(instruction.address, inner)) }
    }

    if not bytes.any(byte => loaded.has(byte)) { continue }
    read = reads.first_where(each => each.bytes().any(byte => bytes.has(byte)))
    conflicts.push(:code_as_data(instruction.address, read?.reader else panic("it was read")))
  }

  expect analysis.map.conflicts.size == conflicts.size
  expect conflicts.all(conflict => analysis.map.conflicts.has(conflict))
}

test "a load across an end of the image reads the bytes that are inside" {
  image = assemble("ldw r0, [0xfff]; ldw r0, [last]; halt; .byte 0; last: .byte 0, 0").image
  map = analyze(image, [image.base]).map
  expect map.conflicts == [:code_as_data(0x1000, 0x1000)]
  expect map.regions.map(region => (region.class, region.end))
    == [(:code, 13), (:unknown, 14), (:data, 16)]
}

test "code that's read through a checked pointer is a conflict" {
  image = assemble("mov r1, 0x1000; cmp r1, out; jae.s out; ldw r0, [r1]; out: ret").image
  expect analyze(image, [image.base]).map.conflicts == [:code_as_data(0x1000, 0x100e)]
}

// The plain version: rules that are applied to everything, over and over, until nothing changes. It
// takes the targets of resolved jumps from the analysis.
data Model {
  reached: Set<u32>,
  returning: Set<u32> = Set(),
  called: Set<u32> = Set(),
  plainly_returning: Set<u32> = Set(),  // These need no code that can't be seen to do so.
  stopping_calls: Set<u32> = Set(),     // With no `noreturn` lines, these resume but never return.
  resuming: Set<u32> = Set(),
}

fn model_of(analysis: Analysis, entries: [u32], hints: DrawnHints) -> Model {
  var model = Model { reached: Set.of(entries) }
  if not hints.noreturn.is_empty() {
    lines = hints.lines.filter(line => not line.starts_with("noreturn"))
    unassumed = analyze(analysis.image, entries, hints_for(analysis.image, lines.join("\n")))
    plain = model_of(unassumed, entries, DrawnHints { ..hints, noreturn: Set() })
    model.stopping_calls = plain.resuming.difference(plain.returning)
  }

  loop {
    before = copy model
    for address in before.reached { model.apply_rules(analysis, hints, address) }
    if model == before { return model }
  }
}

fn Model.apply_rules(edit self, analysis: Analysis, hints: DrawnHints, address: u32) {
  instruction = decode(analysis.image, address) catch why {
    if why is not :invalid { @returning.add(address) }
    return
  }

  resolution = analysis.resolutions.get(address)
  is_unresolved = resolution is some(:unresolved(_))
  indirect: List<u32> = if resolution is some(:resolved(all, _)) {
    all
  } else {
    hints.given_to(address)
  }

  callees: List<u32> = match instruction.operation {
    :call(target) => [target]
    :indirect_call(_) => indirect
    else => []
  }

  resumes = is_unresolved
    or callees.any(callee => @returning.has(callee) and not @is_assumed(hints, callee))
  successors: List<u32> = match instruction.operation {
    :halt | :ret => []
    :jump(target) => [target]
    :branch(_, target) => [target, instruction.next()]
    :indirect_jump(_) => indirect
    :call(_) | :indirect_call(_) => if resumes { [instruction.next()] } else { [] }
    else => [instruction.next()]
  }

  @called.extend(callees)
  @reached.extend(callees + successors)
  leaves =
    instruction.operation is :ret or (instruction.operation is :indirect_jump(_) and is_unresolved)
  if leaves or successors.any(next => @returning.has(next)) { @returning.add(address) }

  if resumes { @resuming.add(address) }
  if not resumes
      and callees.any(callee => @is_assumed(hints, callee))
      and not @stopping_calls.has(address) {
    @returning.add(address)
  }

  is_plain = not is_unresolved
    and (callees.is_empty() or callees.any(callee => @plainly_returning.has(callee)))
  if instruction.operation is :ret
      or (is_plain and successors.any(next => @plainly_returning.has(next))) {
    @plainly_returning.add(address)
  }
}

fn Model.is_assumed(self, hints: DrawnHints, routine: u32) -> Bool {
  hints.noreturn.has(routine) and @returning.has(routine) and not @plainly_returning.has(routine)
}

fn expect_same_as_model(analysis: Analysis, entries: [u32], hints: DrawnHints) {
  model = model_of(analysis, entries, hints)

  dead_ends = Set.of(analysis.dead_ends.map(dead_end => dead_end.target))
  code = analysis.blocks.instructions.map(instruction => instruction.address)
  expect code.sorted() == model.reached.difference(dead_ends).keys().sorted()
  expect model.reached.has_all(dead_ends)
  for instruction in analysis.blocks.instructions {
    expect analysis.resolutions.has(instruction.address)
      == (instruction.indirect_register() is not none)
  }

  for function in analysis.functions {
    expect function.may_return == model.returning.has(function.start)
    expect function.is_assumed_not_to_return
      == (model.called.has(function.start) and model.is_assumed(hints, function.start))
    expect (function.origin is :shared)
      != (model.called.has(function.start) or entries.has(function.start))
  }

  set_aside = analysis.unused_hints().filter(hint => hint.why is :returns).map(hint => hint.address)
  expect Set.of(set_aside)
    == hints.noreturn.intersection(model.called).intersection(model.plainly_returning)

  expect model.called.difference(dead_ends)
    .all(callee => analysis.function_at(callee).start == callee)
}

test "the code, the functions and which of them return agree with the plain version" (seed: Int) {
  Sample { image, entries } = random_sample(seed)
  expect_same_as_model(analyze(image, entries), entries, DrawnHints {})
}

test "they agree with hints too, and an unresolved site has just its given edges" (seed: Int) {
  sample = random_sample(seed)
  hints = random_hints(seed, sample)
  analysis = analyze_with(sample, hints.lines)
  expect_same_as_model(analysis, sample.entries, hints)
  for block in analysis.blocks.all {
    if analysis.resolution_of(block) is not some(:unresolved(_)) { continue }
    edges = analysis.blocks.edges_of(block).filter(edge => edge.kind is not :resume)
    given = hints.given_to(analysis.blocks.last_of(block).address)
    expect edges.map(edge => edge.target) == Set.of(given).keys().sorted()
  }
}

test "a hinted byte is data, or else its instructions have conflicts" (seed: Int) {
  sample = random_sample(seed)
  hints = random_hints(seed, sample)
  analysis = analyze_with(sample, hints.lines)
  expect hints.data.all(address => analysis.class_at(address) is not :unknown)
  touching =
    analysis.blocks.instructions.filter(each => each.bytes().any(byte => hints.data.has(byte)))
  expect analysis.map.conflicts.filter(conflict => conflict is :hinted_data(_))
    == touching.map(each => each.address).sorted().map(address => Conflict.hinted_data(address))
}

// Returns the lines of the report, but for those that list unused hints.
fn Analysis.other_lines(self) -> List<Text> {
  var report = List<u8>()
  text_report.write(self, piece => report.extend(piece))
  report.split('\n').filter(line => not line.starts_with("  line ")).map(line => line.utf8_lossy())
}

test "reordering the hints changes only the list of unused ones" (seed: Int) {
  sample = random_sample(seed)
  expect_same_in_any_order(seed, sample, random_hints(seed, sample).lines)
  expect_same_in_any_order(seed, sample, random_hints_with_noreturn(seed, sample).lines)
}

fn expect_same_in_any_order(seed: Int, sample: Sample, take lines: List<Text>) {
  var rng = random.new(seed)
  before = analyze_with(sample, lines)
  rng.shuffle(edit lines)
  after = analyze_with(sample, lines)
  expect before.other_lines() == after.other_lines()
  expect before.unused_hints().map(hint => hint.address).sorted()
    == after.unused_hints().map(hint => hint.address).sorted()
}

test "the random hints lead to new tables, and undo others" {
  var gained = 0, undone = 0
  for seed in 0..200 {
    sample = random_sample(seed)
    plain = analyze(sample.image, sample.entries)
    hinted = analyze_with(sample, random_hints(seed, sample).lines)
    for site, resolution in hinted.resolutions {
      before = plain.resolutions.get(site)
      if before is none and resolution is :resolved(_, some(_)) { gained += 1 }
      if before is some(:resolved(_, _)) and resolution is :unresolved(_) { undone += 1 }
    }
  }

  expect gained > 10 and undone > 3
}

test "each block is in one function, which is only entered at its start" (seed: Int) {
  Sample { image, entries } = random_sample(seed)
  analysis = analyze(image, entries)
  listed = analysis.functions.flat_map(function => function.blocks)
  expect listed.sorted() == List.filled_by(analysis.blocks.all.size, index => u32(index))
  for function in analysis.functions {
    for index in function.blocks {
      for edge in analysis.blocks.edges_of(analysis.blocks.all[index]) {
        to = analysis.blocks.index_at(edge.target) else continue
        expect function.blocks.has(to) or analysis.functions.any(other => other.blocks[0] == to)
      }
    }
  }
}

test "the order of the entry points makes no difference" (seed: Int) {
  Sample { image, entries } = random_sample(seed)
  forward = analyze(image, entries)
  backward = analyze(image, entries.reversed() + entries)
  expect forward.resolutions == backward.resolutions and forward.map == backward.map
  expect forward.functions == backward.functions and forward.dead_ends == backward.dead_ends
}

// The tests above would pass if every jump were unresolved, or if the programs had none.
test "the random programs have tables that are resolved, and jumps that aren't" {
  var resolved = 0, unresolved = 0, conflicts = 0
  for seed in 0..100 {
    Sample { image, entries } = random_sample(seed)
    analysis = analyze(image, entries)
    unresolved += analysis.unresolved().size
    resolved += analysis.resolutions.count((_, resolution) => resolution is :resolved(_, some(_)))
    conflicts += analysis.map.conflicts.size
  }

  expect resolved > 100 and unresolved > 30 and conflicts > 10
}

test "any bytes, at any base, are covered exactly once" (
  bytes: List<u8>,
  base: u32,
  starts: List<u8>,
) {
  image = Image.at(base, bytes) else return
  analysis = analyze(image, starts.map(start => base +% u32(start)))
  var covered = 0
  for region in analysis.map.regions {
    expect region.start == covered and region.end > covered
    covered = region.end
  }

  expect covered == bytes.size
}

// Lists the labels of the functions that are said never to return.
fn never_returning(source: Str, hints: Str) -> Text {
  program = assemble(source)
  analysis = analyze(program.image, [program.image.base], labeled_hints(program, hints))
  analysis.functions
    .filter(each => not each.may_return)
    .map(each => program.name(each.start))
    .join(" ")
}

test "the caller of a `noreturn` routine never returns just if it doesn't without the hint" {
  hints = each("", "noreturn main", "noreturn main; noreturn f")
  expect never_returning("top: call f; ret; f: call main; ret; main: jmp r0", hints) == ""
  ending = each("halt", ".byte 0", "mov r1, stop; jmp r1; stop: halt")
  expect never_returning("top: call f; ret; f: call main; {ending}; main: jmp r0", hints) == "top f"
}

test "shared code may return if a wrong `noreturn` hint would hide the way that it does" {
  checks = "f: cmp r0, 1; jbe go; halt; g: cmp r0, 1; jbe go; call 9"
  switch = "go: shl r0, 2; ldw r1, [r0+table]; jmp r1; table: .word a, a; a: halt"
  expect never_returning("call g; jeq 9; call f; {checks}; {switch}", each("", "noreturn 9")) == ""
}

test "what's assumed not to return agrees with the plain version" (seed: Int) {
  sample = random_sample(seed)
  hints = random_hints_with_noreturn(seed, sample)
  expect_same_as_model(analyze_with(sample, hints.lines), sample.entries, hints)
}

// What's found through the registers: where each indirect jump or call goes, and what's read.
fn expect_judged_alike(sample: Sample, lines: [Text]) {
  entries = Set.of(sample.entries).keys().sorted()
  others = lines.filter(line => not line.starts_with("noreturn"))
  plain = explore(sample.image, entries, hints_for(sample.image, others.join("\n")))
  hints = hints_for(sample.image, lines.join("\n"))
  var hinted = explore(sample.image, entries, hints)
  _ = noreturn.apply(edit hinted, entries, hints.noreturn)
  for site, resolution in hinted.flow.resolutions {
    expect plain.flow.resolutions.get(site) == resolution
  }

  expect hinted.reads == plain.reads.filter(read => hinted.flow.is_instruction(read.reader))
}

test "what's still reached is judged just as it is without the `noreturn` lines" (seed: Int) {
  sample = random_sample(seed)
  lines = random_hints_with_noreturn(seed, sample).lines
  expect_judged_alike(sample, lines)
  expect_judged_alike(sample, lines.filter(line => line.starts_with("noreturn")))
}

// Runs on wherever the hints are wrong. Code outside the image returns at once.
fn expect_no_harm_in_run(analysis: Analysis, entry: u32, edit machine: Machine) {
  var address = entry, calls = List<(u32, u32)>(), has_left_proven_code = false
  for _ in 0..100 {
    if analysis.image.has(address) {
      instruction = decode(analysis.image, address) catch _ { return }
      expect has_left_proven_code or analysis.blocks.instructions.has(instruction)
      if analysis.resolutions.get(address) is some(:unresolved(_)) { has_left_proven_code = true }
      address = machine.run(analysis.image, instruction)
      if instruction.operation is :halt { return }
      if instruction.operation is :call(_) | :indirect_call(_) {
        calls.push((address, instruction.next()))
      }

      if instruction.operation is not :ret { continue }
    } else {
      has_left_proven_code = true
      machine.scramble()
    }

    callee = calls.last().map(call => call.0) else entry
    expect analysis.functions.all(function => function.start != callee or function.may_return)
    address = (calls.pop() else return).1
  }
}

test "no `noreturn` line hides what proven code runs, or makes a function that returns never return" (
  seed: Int,
) {
  sample = random_sample(seed)
  analysis = analyze_with(sample, random_hints_with_noreturn(seed, sample).lines)
  for function in analysis.functions {
    if function.origin is :shared { continue }
    for run in 0..10 {
      var machine = Machine.new(run)
      expect_no_harm_in_run(analysis, function.start, edit machine)
    }
  }
}

test "the random `noreturn` lines are taken, set aside and unused" {
  var assumed = 0, set_aside = 0, unused = 0
  for seed in 0..100 {
    sample = random_sample(seed)
    analysis = analyze_with(sample, random_hints_with_noreturn(seed, sample).lines)
    hinted =
      analysis.functions.filter(each => each.may_return and analysis.verdicts.has(each.start))
    assumed += hinted.count(each => each.is_assumed_not_to_return)
    set_aside += hinted.count(each => not each.is_assumed_not_to_return)
    unused += analysis.unused_hints().count(hint => hint.why is :not_called)
  }

  expect assumed > 20 and set_aside > 20 and unused > 20
}

test "the `noreturn` lines that no call leads to are listed, and change nothing else" (seed: Int) {
  sample = random_sample(seed)
  hints = random_hints_with_noreturn(seed, sample)
  analysis = analyze_with(sample, hints.lines)
  uncalled = hints.noreturn.keys().filter(target => {
    not analysis.blocks.all.any(block => analysis.blocks.edges_of(block)
      .has(Edge { kind: :call, target }))
  })

  listed = analysis.unused_hints().filter(hint => hint.why is :not_called).map(hint => hint.address)
  expect Set.of(listed) == Set.of(uncalled)

  unused_lines = uncalled.map(routine => "noreturn {routine}")
  without = analyze_with(sample, hints.lines.filter(line => not unused_lines.has(line)))
  expect analysis.blocks == without.blocks and analysis.functions == without.functions
  expect analysis.resolutions == without.resolutions and analysis.map == without.map
}
