// Checks the analysis of random programs against a slow, plain version, so that it invents nothing.
import ./analysis { Analysis, analyze }
import ./hint_text { hints_for }
import ./machine { decode }
import ./random_hints { DrawnHints, analyze_with, random_hints, random_hints_with_noreturn }
import ./random_program { Sample, random_sample }

// The plain version: rules that are applied to everything, over and over, until nothing changes. It
// takes the targets of resolved jumps from the analysis.
data Model {
  reached: Set<u32>,
  returning: Set<u32> = Set(),
  called: Set<u32> = Set(),
  plainly_returning: Set<u32> = Set(),  // These need no code that can't be seen to do so.
  stopping_calls: Set<u32> = Set(),     // With no `noreturn` lines, these resume but never return.
  resuming: Set<u32> = Set(),
}

fn model_of(analysis: Analysis, entries: [u32], hints: DrawnHints) -> Model {
  var model = Model { reached: Set.of(entries) }
  if not hints.noreturn.is_empty() {
    lines = hints.lines.filter(line => not line.starts_with("noreturn"))
    unassumed = analyze(analysis.image, entries, hints_for(analysis.image, lines.join("\n")))
    plain = model_of(unassumed, entries, DrawnHints { ..hints, noreturn: Set() })
    model.stopping_calls = plain.resuming.difference(plain.returning)
  }

  loop {
    before = copy model
    for address in before.reached { model.apply_rules(analysis, hints, address) }
    if model == before { return model }
  }
}

fn Model.apply_rules(edit self, analysis: Analysis, hints: DrawnHints, address: u32) {
  instruction = decode(analysis.image, address) catch why {
    if why is not :invalid { @returning.add(address) }
    return
  }

  resolution = analysis.resolutions.get(address)
  is_unresolved = resolution is some(:unresolved(_))
  indirect: List<u32> = if resolution is some(:resolved(all, _)) {
    all
  } else {
    hints.given_to(address)
  }

  callees: List<u32> = match instruction.operation {
    :call(target) => [target]
    :indirect_call(_) => indirect
    else => []
  }

  resumes = is_unresolved
    or callees.any(callee => @returning.has(callee) and not @is_assumed(hints, callee))
  successors: List<u32> = match instruction.operation {
    :halt | :ret => []
    :jump(target) => [target]
    :branch(_, target) => [target, instruction.next()]
    :indirect_jump(_) => indirect
    :call(_) | :indirect_call(_) => if resumes { [instruction.next()] } else { [] }
    else => [instruction.next()]
  }

  @called.extend(callees)
  @reached.extend(callees + successors)
  leaves =
    instruction.operation is :ret or (instruction.operation is :indirect_jump(_) and is_unresolved)
  if leaves or successors.any(next => @returning.has(next)) { @returning.add(address) }

  if resumes { @resuming.add(address) }
  if not resumes
      and callees.any(callee => @is_assumed(hints, callee))
      and not @stopping_calls.has(address) {
    @returning.add(address)
  }

  is_plain = not is_unresolved
    and (callees.is_empty() or callees.any(callee => @plainly_returning.has(callee)))
  if instruction.operation is :ret
      or (is_plain and successors.any(next => @plainly_returning.has(next))) {
    @plainly_returning.add(address)
  }
}

fn Model.is_assumed(self, hints: DrawnHints, routine: u32) -> Bool {
  hints.noreturn.has(routine) and @returning.has(routine) and not @plainly_returning.has(routine)
}

fn expect_same_as_model(analysis: Analysis, entries: [u32], hints: DrawnHints) {
  model = model_of(analysis, entries, hints)

  dead_ends = Set.of(analysis.dead_ends.map(dead_end => dead_end.target))
  code = analysis.blocks.instructions.map(instruction => instruction.address)
  expect code.sorted() == model.reached.difference(dead_ends).keys().sorted()
  expect model.reached.has_all(dead_ends)
  for instruction in analysis.blocks.instructions {
    expect analysis.resolutions.has(instruction.address)
      == (instruction.indirect_register() is not none)
  }

  for function in analysis.functions {
    expect function.may_return == model.returning.has(function.start)
    expect function.is_assumed_not_to_return
      == (model.called.has(function.start) and model.is_assumed(hints, function.start))
    expect (function.origin is :shared)
      != (model.called.has(function.start) or entries.has(function.start))
  }

  set_aside = analysis.unused_hints().filter(hint => hint.why is :returns).map(hint => hint.address)
  expect Set.of(set_aside)
    == hints.noreturn.intersection(model.called).intersection(model.plainly_returning)

  expect model.called.difference(dead_ends)
    .all(callee => analysis.functions.any(function => function.start == callee))
}

test "the code, the functions and which of them return agree with the plain version" (seed: Int) {
  Sample { image, entries } = random_sample(seed)
  expect_same_as_model(analyze(image, entries), entries, DrawnHints {})
}

test "with hints, the plain version agrees, and an unresolved site has just its given edges" (
  seed: Int,
) {
  sample = random_sample(seed)
  hints = random_hints(seed, sample)
  analysis = analyze_with(sample, hints.lines)
  expect_same_as_model(analysis, sample.entries, hints)
  for block in analysis.blocks.all {
    if analysis.resolution_of(block) is not some(:unresolved(_)) { continue }
    edges = analysis.blocks.edges_of(block).filter(edge => edge.kind is not :resume)
    given = hints.given_to(analysis.blocks.last_of(block).address)
    expect edges.map(edge => edge.target) == Set.of(given).keys().sorted()
  }
}

test "what's assumed not to return agrees with the plain version" (seed: Int) {
  sample = random_sample(seed)
  hints = random_hints_with_noreturn(seed, sample)
  expect_same_as_model(analyze_with(sample, hints.lines), sample.entries, hints)
}
