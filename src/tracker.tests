import ./assembler { assemble }
import ./content { Content }
import ./machine { register_count, transfers_control }
import ./random_program { Sample, random_sample }
import ./span { Span }
import ./targets { Resolver }
import ./value { Value, constant, unknown }

fn settled(edit flow: Flow, edit tracker: Tracker) -> List<Site> {
  flow.settle()
  for start in flow.take_fresh_starts() { tracker.enter(flow, start) }
  tracker.settle(flow)
}

// Returns what the register of the program's one indirect jump may hold.
fn target_in(source: Str, steps: Int = 1_000_000) -> Value {
  image = assemble(source).image
  var flow = Flow.new(image, [image.base])
  var tracker = Tracker.new(flow, steps)
  [site] = settled(edit flow, edit tracker) else panic("expected one indirect jump")
  site.target.value
}

fn up_to(last: u32) -> Value { :among(Span.between(0, last)) }

test "each way out of a branch learns its own half of the check" {
  expect target_in("cmp r0, 3; ja out; jmp r0; out: ret") == up_to(3)
  expect target_in("cmp r0, 3; jb in; ret; in: jmp r0") == up_to(2)
}

test "a check has to be on every path" {
  expect target_in("jeq go; cmp r0, 3; ja out; go: jmp r0; out: ret") == unknown
  expect target_in("jeq b; cmp r0, 3; jbe go; ret; b: cmp r0, 5; ja out; go: jmp r0; out: ret")
    == up_to(5)
  expect target_in("cmp r0, 3; jbe go; mov r0, 3; go: jmp r0") == up_to(3)
}

test "a value lasts through loops and long blocks that leave it alone" {
  expect target_in("mov r7, 9; top: add r0, 1; jne top; {"nop;".repeat(600)} jmp r7") == constant(9)
  expect target_in("and r7, 1; top: add r7, 1; jne top; jmp r7") == unknown
}

test "once the tracker's steps are used up, a place that changes forgets everything" {
  source = "mov r7, 9; and r0, 1; top: add r0, 1; jne top; jmp r7"
  expect target_in(source) == constant(9) and target_in(source, steps: 10) == unknown
  expect target_in("cmp r0, 3; ja out; jmp r0; out: ret", steps: 0) == up_to(3)
}

test "once the tracker's steps are used up, a run that has many links forgets everything" {
  scaled = "mov r1, r0; shl r1, 1; mov r2, r1; shl r2, 1; mov r3, r2; shl r3, 1"
  source = "{scaled}; cmp r0, 3; ja out; jmp r0; out: ret"
  expect target_in(source) == up_to(3) and target_in(source, steps: 0) == unknown
}

test "nothing is known after a call, or in a callee" {
  expect target_in("mov r0, 9; call f; jmp r0; f: ret") == unknown
  expect target_in("mov r0, 9; call f; halt; f: jmp r0") == unknown
}

test "only a load whose address never varies is a fixed read" {
  program = assemble("""
    mov r1, a; first: ldh r0, [r1+2]; ldw r0, [0x9000]
    top: ldb r0, [r1]; add r1, 1; jne top; ret
    a: .word 0
    """)
  var flow = Flow.new(program.image, [program.image.base])
  var tracker = Tracker.new(flow, steps_allowed(program.image))
  _ = settled(edit flow, edit tracker)
  expect tracker.fixed_reads(flow)
    == [DataRead { address: program.at("a") + 2, width: :half, reader: program.at("first") }]
}

// Whether an anchor is at the address, and already allows all that the registers do.
fn Tracker.allows(self, image: Image, address: u32, registers: Registers) -> Bool {
  var anchor = copy (@anchors.first_where(each => each.address == address) else return false)
  before = contents(anchor.registers)
  if not anchor.registers.merge(image, registers, edit anchor.growth) { return true }

  // A range that fell between two gaps may narrow the gap the second time. That allows no more.
  after = contents(anchor.registers)
  before != after and before.map(each => without_gap(each)) == after.map(each => without_gap(each))
}

fn contents(registers: Registers) -> List<Content> {
  List.filled_by(register_count, register => registers.facts(u8(register)).content)
}

fn without_gap(content: Content) -> Content {
  if content is :patchy(patchy) { :plain(:among(patchy.hull)) } else { content }
}

// Steps from an anchor as far as the next ones, and returns the addresses on the way.
fn Tracker.expect_passed_on(self, flow: Flow, anchor: Anchor) -> List<u32> {
  var registers = copy anchor.registers, walked: List<u32> = [], next: u32? = anchor.address
  while next.take() is some(address) {
    walked.push(address)
    instruction = flow.instruction_at(address)
    registers.apply(flow.image, instruction.operation)
    flow.each_edge(instruction, (kind, target) => {
      if not flow.is_instruction(target) { return }
      var arriving = if kind is :call | :resume { nothing_known } else { copy registers }
      if instruction.operation is :branch(condition, _) {
        arriving.assume(flow.image, if kind is :next { condition.negated() } else { condition })
      }

      if transfers_control(instruction.operation) or @anchors.any(each => each.address == target) {
        expect @allows(flow.image, target, arriving)
      } else {
        next = target
      }
    })
  }

  walked
}

// The proofs cover one instruction, branch or merge. This checks that they add up to whole paths.
fn expect_settled(seed: Int) {
  Sample { image, entries } = random_sample(seed)
  for steps in [steps_allowed(image), 100] {
    var flow = Flow.new(image, entries), resolver = Resolver.new(image)
    var tracker = Tracker.new(flow, steps), reported = Map<u32, Target>()
    loop {
      sites = settled(edit flow, edit tracker)
      if sites.is_empty() { break }
      for site in sites {
        address = site.instruction.address
        if reported.get(address) == site.target { continue }
        reported[address] = site.target
        flow.set_resolution(site.instruction, resolver.resolve_target(image, site.target))
        tracker.revisit(address)
      }
    }

    expect entries.all(
      entry => not flow.is_instruction(entry) or tracker.allows(image, entry, nothing_known)
    )
    walked = tracker.anchors.flat_map(anchor => tracker.expect_passed_on(flow, anchor))
    expect Set.of(walked).size == walked.size
    for address in walked {
      register = flow.instruction_at(address).indirect_register() else continue
      anchor = tracker.anchors.first_where(each => each.address == address)
      expect reported.get(address) == anchor.map(each => each.registers.target(image, register))
      expect reported.has(address)
    }
  }
}

test "once the tracker has settled, walking any edge again would allow no more" (seed: Int) {
  expect_settled(seed)
}

test "the tracker settles where a range falls between two gaps" { expect_settled(-345_400) }

test "the tracker settles where a loaded number meets a range" { expect_settled(926_882_798_727) }

test "the tracker settles where a number that's only aligned meets a range" { expect_settled(969) }
