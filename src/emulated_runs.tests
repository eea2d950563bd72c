// Runs random programs on the emulator, to check that the analysis misses nothing that they do.
import ./analysis { Analysis, analyze }
import ./blocks { Edge }
import ./emulator { Load, Machine }
import ./flow { EdgeKind }
import ./machine { Instruction, decode }
import ./random_hints { analyze_with, random_hints, random_hints_with_noreturn }
import ./random_program { Sample, random_sample }

fn Analysis.may_return(self, start: u32) -> Bool {
  @functions.any(function => function.start == start and function.may_return)
}

// Whether the graph lets control go from one instruction to the other.
fn Analysis.has_step(self, source: u32, target: u32, kinds: [EdgeKind]) -> Bool {
  @blocks.all.any(block => {
    addresses = @blocks.instructions_of(block).map(instruction => instruction.address)
    index = addresses.find(source) else return false
    if addresses.get(index + 1) is some(next) { return next == target }
    kinds.any(kind => @blocks.edges_of(block).has(Edge { kind, target }))
  })
}

// Runs until the machine stops, or jumps to somewhere that the analysis says it can't see. From a
// site that has given targets, it mostly goes on as if one of them were right.
fn expect_run_in_graph(analysis: Analysis, entry: u32, edit machine: Machine) {
  var address = entry, calls = List<(Instruction, u32)>()
  for _ in 0..100 {
    instruction = decode(analysis.image, address) catch _ { return }
    var is_unresolved = analysis.resolutions.get(address) is some(:unresolved(_))
    given = analysis.hints.targets_for(address)
    address = machine.run(analysis.image, instruction)
    if is_unresolved and not given.is_empty() and machine.rng.chance(0.9) {
      address = given[machine.rng.below(given.size)]
      is_unresolved = false
    }

    expect_entry_was_loaded(analysis, instruction, address, machine)
    match instruction.operation {
      :halt => return
      :ret => {
        (call, callee) = calls.pop() else {
          expect analysis.may_return(entry)
          return
        }

        address = call.next()
        expect analysis.may_return(callee)
        expect analysis.has_step(call.address, address, [:resume])
      }
      :call(_) | :indirect_call(_) => {
        expect is_unresolved or analysis.has_step(instruction.address, address, [:call])
        if is_unresolved or not analysis.image.has(address) {
          machine.scramble()
          address = instruction.next()
          expect analysis.has_step(instruction.address, address, [:resume])
        } else {
          calls.push((instruction, address))
        }
      }
      else => {
        if is_unresolved { return }
        expect analysis.has_step(instruction.address, address, [:next, :jump, :case])
      }
    }
  }
}

// A jump through a table of numbers goes where one of the entries that the machine loaded says.
fn expect_entry_was_loaded(analysis: Analysis, site: Instruction, target: u32, machine: Machine) {
  some(:resolved(_, some(table))) = analysis.resolutions.get(site.address) else return
  width = table.width else return
  expect machine.loads.any(load => {
    if load.size != width.size or not table.slots.has(load.address) { return false }
    table.cases[(load.address -% table.slots.first) / table.slots.step] == target
  })
}

// Runs a program several times from each entry point, and returns what it loaded.
pub fn expect_runs_in_graph(analysis: Analysis, entries: [u32]) -> List<Load> {
  var loads = List<Load>()
  for entry in entries {
    for seed in 0..20 {
      var machine = Machine.new(seed)
      expect_run_in_graph(analysis, entry, edit machine)
      loads.append(machine.loads)
    }
  }

  loads
}

test "every step that the machine takes is in the graph" (seed: Int) {
  Sample { image, entries } = random_sample(seed)
  _ = expect_runs_in_graph(analyze(image, entries), entries)
}

test "every step is in the graph along given edges too, however wrong they are" (seed: Int) {
  sample = random_sample(seed)
  _ = expect_runs_in_graph(analyze_with(sample, random_hints(seed, sample).lines), sample.entries)
}

// Runs on wherever the hints are wrong. Code outside the image returns at once.
fn expect_no_harm_in_run(analysis: Analysis, entry: u32, edit machine: Machine) {
  var address = entry, calls = List<(u32, u32)>(), has_left_proven_code = false
  for _ in 0..100 {
    if analysis.image.has(address) {
      instruction = decode(analysis.image, address) catch _ { return }
      expect has_left_proven_code or analysis.blocks.instructions.has(instruction)
      if analysis.resolutions.get(address) is some(:unresolved(_)) { has_left_proven_code = true }
      address = machine.run(analysis.image, instruction)
      if instruction.operation is :halt { return }
      if instruction.operation is :call(_) | :indirect_call(_) {
        calls.push((address, instruction.next()))
      }

      if instruction.operation is not :ret { continue }
    } else {
      has_left_proven_code = true
      machine.scramble()
    }

    callee = calls.last().map(call => call.0) else entry
    expect analysis.functions.all(function => function.start != callee or function.may_return)
    address = (calls.pop() else return).1
  }
}

test "no `noreturn` line hides what proven code runs, or makes a function that returns never return" (
  seed: Int,
) {
  sample = random_sample(seed)
  analysis = analyze_with(sample, random_hints_with_noreturn(seed, sample).lines)
  for function in analysis.functions {
    if function.origin is :shared { continue }
    for run in 0..10 {
      var machine = Machine.new(run)
      expect_no_harm_in_run(analysis, function.start, edit machine)
    }
  }
}
