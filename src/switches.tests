// Checks which jumps are resolved, and to what, against a plain version that works out its own
// targets. It looks at the plan of a program, and never at its bytes.
import random
import ./analysis { Analysis, analyze }
import ./assembler { Program, assemble }
import ./emulator { Machine }
import ./hint_text { labeled_hints }
import ./machine { decode }

const switch_count = 5

// A table has a null after this many entries, so a check that allows more is too loose.
const case_count = 4
const no_limit = 99

// How a case or a default ends. All but `ret` and `start` skip the check of the switch they go to.
type Ending =
  | ret
  | start(switch: Int)
  | fresh_index(switch: Int, limit: Int)  // Reads another index, and checks it against `limit`.
  | same_index(switch: Int)

// `given` is how the code ends that a hint gives to the switch's jump.
data Switch { limit: Int, default: Ending, cases: List<Ending>, given: Ending? = none }
data Plan { switches: List<Switch>, entries: List<Int> }

fn random_plan(seed: Int) -> Plan {
  var rng = random.new(seed)
  tangle = 0.05 + rng.float() * 0.4
  switches = List.filled_by(switch_count, _ => Switch {
    limit: rng.below(case_count),
    default: if rng.chance(0.6) { :start(rng.below(switch_count)) } else { :ret },
    cases: List.filled_by(case_count, _ => random_ending(edit rng, tangle)),
  })

  Plan { switches, entries: List.filled_by(1 + rng.below(3), _ => rng.below(switch_count)) }
}

fn hinted_plan(seed: Int) -> Plan {
  var plan = random_plan(seed), rng = random.new(~seed)
  for edit switch in plan.switches {
    if rng.chance(0.7) { switch.given = random_ending(edit rng, 0.7) }
  }

  plan
}

fn random_ending(edit rng: random.Rng, tangle: F64) -> Ending {
  switch = rng.below(switch_count)
  if not rng.chance(tangle) {
    return if rng.chance(0.3) { :start(switch) } else { :ret }
  }

  match rng.below(4) {
    0 => :same_index(switch)
    1 => :fresh_index(switch, rng.below(case_count + 1))
    else => :fresh_index(switch, no_limit)
  }
}

// Each case also loads a note of its own, which is data only if that case is reached.
fn Plan.program(self) -> Program {
  var source = ""
  for s, switch in @switches {
    source.add("start{s}: in r0, 0; cmp r0, {switch.limit}; ja default{s}\n")
    source.add("go{s}: mov r1, r0; shl r1, 2\n")
    source.add("lookup{s}: ldw r1, [r1+table{s}]; jump{s}: jmp r1\n")
    source.add("default{s}: {ending_text(switch.default)}\ntable{s}: ")
    for c in 0..case_count { source.add(".word case{s}_{c}; ") }
    source.add(".word 0\n")
    for c, ending in switch.cases {
      source.add("case{s}_{c}: mov r2, note{s}_{c}; ldh r2, [r2+1]; {ending_text(ending)}\n")
      source.add("note{s}_{c}: .word 0\n")
    }

    if switch.given is some(ending) { source.add("given{s}: {ending_text(ending)}\n") }
  }

  assemble(source)
}

fn ending_text(ending: Ending) -> Text {
  match ending {
    :ret => "ret"
    :start(s) => "jmp start{s}"
    :fresh_index(s, limit) if limit == no_limit => "in r0, 0; jmp go{s}"
    :fresh_index(s, limit) => "in r0, 0; cmp r0, {limit}; jbe go{s}; ret"
    :same_index(s) => "jmp go{s}"
  }
}

fn Plan.analyze(self, program: Program) -> Analysis {
  from program

  hinted = all_switches.filter(s => @switches[s].given is not none)
  hints = labeled_hints(program, hinted.map(s => "targets jump{s} given{s}").join(";"))
  analyze(program.image, @entries.map(s => program.at("start{s}")), hints)
}

// The plain version. Returns the largest index that gets to each reached jump, if control begins
// at `starts` and only the tables of `followed` lead anywhere. The other jumps lead to what's
// given.
fn Plan.limits(
  self,
  starts: [Ending],
  followed: [Int],
  takes_all_given: Bool = false,
) -> Map<Int, Int> {
  var limits = Map<Int, Int>(), taken = Set.of(starts.map(ending => (ending, no_limit)))
  loop {
    before = copy taken
    for (ending, index) in before {
      (s, limit) = match ending {
        :ret => continue
        :start(to) => (to, @switches[to].limit)
        :fresh_index(to, limit) => (to, limit)
        :same_index(to) => (to, index)
      }

      limits[s] = max(limits.get(s) else 0, limit)
      if ending is :start(_) { taken.add((@switches[s].default, no_limit)) }
      if followed.has(s) {
        taken.extend(@switches[s].cases.first_items(limit + 1).map(case => (case, limit)))
      }

      if @switches[s].given is some(given) and (takes_all_given or not followed.has(s)) {
        taken.add((given, limit))
      }
    }

    if taken == before { return limits }
  }
}

const all_switches = List.filled_by(switch_count, s => Int(s))

fn resolved_switches(program: Program, analysis: Analysis) -> List<Int> {
  all_switches.filter(s => analysis.resolutions.get(program.at("jump{s}")) is some(:resolved(_, _)))
}

fn Plan.limits_in(self, program: Program, analysis: Analysis) -> Map<Int, Int> {
  @limits(@entries.map(s => Ending.start(s)), resolved_switches(program, analysis))
}

// Whether a switch's cases could get back to its jump with too large an index, through any tables
// and given targets.
fn Plan.may_undo_itself(self, s: Int) -> Bool {
  var unhinted = copy self
  unhinted.switches[s].given = none
  anywhere = @switches[s].cases.filter(ending => ending != :same_index(s))
  others = all_switches.filter(other => other != s)
  (unhinted.limits(anywhere, others, takes_all_given: true).get(s) else 0) >= case_count
}

fn expect_exact_targets(plan: Plan) {
  program = plan.program()
  analysis = plan.analyze(program)
  limits = plan.limits_in(program, analysis)
  expect analysis.resolutions.keys() == limits.keys().sorted().map(s => program.at("jump{s}"))
  for s, limit in limits {
    :resolved(targets, _) = analysis.resolutions[program.at("jump{s}")] else continue
    expect limit < case_count
    expect targets == List.filled_by(limit + 1, c => program.at("case{s}_{c}"))
  }
}

test "a resolved jump has just the targets that its checks allow" (seed: Int) {
  expect_exact_targets(random_plan(seed))
  expect_exact_targets(hinted_plan(seed))
}

fn expect_checked_jumps_resolved(plan: Plan) {
  program = plan.program()
  analysis = plan.analyze(program)
  resolved = resolved_switches(program, analysis)
  for s, limit in plan.limits_in(program, analysis) {
    expect resolved.has(s) or limit >= case_count or plan.may_undo_itself(s)
  }
}

test "a jump that's checked on every path is resolved, unless it may undo its own check" (
  seed: Int,
) {
  expect_checked_jumps_resolved(random_plan(seed))
  expect_checked_jumps_resolved(hinted_plan(seed))
}

test "a jump is blamed for the given targets of a suspect that only it leads to" {
  expect_checked_jumps_resolved(hinted_plan(each(714, 970, 1857, 6421)))
}

test "a jump may undo itself through another's cases, and then that one's given targets" {
  expect_checked_jumps_resolved(hinted_plan(each(39_871, 51_708, 55_075, 104_649)))
}

// Runs a program with every input that its checks can tell apart, as far as the unresolved jumps.
// Returns the addresses of the bytes that each instruction loads.
fn Plan.run_all(self, program: Program, unresolved: [Int]) -> Map<u32, Set<u32>> {
  stops = unresolved.map(s => program.at("jump{s}"))
  var loaded = Map<u32, Set<u32>>(), seen = Set<(u32, u32)>()
  var runs = @entries.map(s => (program.at("start{s}"), Machine.new(0)))
  while runs.pop() is some((address, before)) {
    if stops.has(address) or not seen.add((address, before.registers[0])) { continue }
    var machine = copy before
    instruction = decode(program.image, address)
    next = machine.run(program.image, instruction)
    if machine.loads.pop() is some(load) {
      loaded.get_or_insert(address, Set()).extend(load.bytes_in(program.image))
    }

    match instruction.operation {
      :ret => {}
      :input(_, _) => for index in 0..=case_count + 1 {
        machine.registers[0] = u32(index)
        runs.push((next, machine))
      }
      else => runs.push((next, machine))
    }
  }

  loaded
}

test "the data is just the bytes that some run loads" (seed: Int) {
  // A case that passes its index on has just one, where the analysis allows the whole check's.
  var plan = random_plan(seed)
  for edit switch in plan.switches {
    for edit case in switch.cases {
      if case is :same_index(to) { case = :start(to) }
    }
  }

  program = plan.program()
  analysis = plan.analyze(program)
  var data = Set<u32>()
  for region in analysis.map.regions {
    if region.class is not :data { continue }
    for offset in region.start..region.end { data.add(program.image.base + u32(offset)) }
  }

  // The lookup for an unresolved jump only makes data if its address never varies.
  unresolved = all_switches.filter(s => not resolved_switches(program, analysis).has(s))
  var loaded = Set<u32>()
  for reader, bytes in plan.run_all(program, unresolved) {
    if unresolved.any(s => reader == program.at("lookup{s}")) and bytes.size > 4 { continue }
    loaded.add_all(bytes)
  }

  expect data == loaded
}

test "the plans have jumps that are resolved, bypassed, and undone by their own cases" {
  var resolved = 0, bypassed = 0, undone = 0
  for seed in 0..100 {
    plan = random_plan(seed)
    program = plan.program()
    analysis = plan.analyze(program)
    followed = resolved_switches(program, analysis)
    resolved += followed.size
    for s, limit in plan.limits_in(program, analysis) {
      if limit >= case_count { bypassed += 1 } else if not followed.has(s) { undone += 1 }
    }
  }

  expect resolved > 100 and bypassed > 20 and undone > 20
}
