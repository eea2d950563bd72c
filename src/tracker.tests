import ./assembler { assemble }
import ./span { Span }
import ./value { constant, unknown }

fn settled(edit flow: Flow, edit tracker: Tracker) -> List<Site> {
  flow.settle()
  for start in flow.take_fresh_starts() { tracker.enter(flow, start) }
  tracker.settle(flow)
}

// Returns what the register of the program's one indirect jump may hold.
fn target_in(source: Str, steps: Int = 1_000_000) -> Value {
  image = assemble(source).image
  var flow = Flow.new(image, [image.base])
  var tracker = Tracker.new(flow, steps)
  [site] = settled(edit flow, edit tracker) else panic("expected one indirect jump")
  site.target
}

fn up_to(last: u32) -> Value { :among(Span.between(0, last)) }

test "each way out of a branch learns its own half of the check" {
  expect target_in("cmp r0, 3; ja out; jmp r0; out: ret") == up_to(3)
  expect target_in("cmp r0, 3; jb in; ret; in: jmp r0") == up_to(2)
}

test "a check has to be on every path" {
  expect target_in("jeq go; cmp r0, 3; ja out; go: jmp r0; out: ret") == unknown
  expect target_in("jeq b; cmp r0, 3; jbe go; ret; b: cmp r0, 5; ja out; go: jmp r0; out: ret")
    == up_to(5)
  expect target_in("cmp r0, 3; jbe go; mov r0, 3; go: jmp r0") == up_to(3)
}

test "a value lasts through loops and long blocks that leave it alone" {
  expect target_in("mov r7, 9; top: add r0, 1; jne top; {"nop;".repeat(600)} jmp r7") == constant(9)
  expect target_in("and r7, 1; top: add r7, 1; jne top; jmp r7") == unknown
}

test "once its steps are used up, a place that changes forgets everything" {
  source = "mov r7, 9; and r0, 1; top: add r0, 1; jne top; jmp r7"
  expect target_in(source) == constant(9) and target_in(source, steps: 10) == unknown
  expect target_in("cmp r0, 3; ja out; jmp r0; out: ret", steps: 0) == up_to(3)
}

test "nothing is known after a call, or in a callee" {
  expect target_in("mov r0, 9; call f; jmp r0; f: ret") == unknown
  expect target_in("mov r0, 9; call f; halt; f: jmp r0") == unknown
}

test "only a load whose address never varies is a fixed read" {
  program = assemble("""
    mov r1, a; first: ldh r0, [r1+2]; ldw r0, [0x9000]
    top: ldb r0, [r1]; add r1, 1; jne top; ret
    a: .word 0
    """)
  var flow = Flow.new(program.image, [program.image.base])
  var tracker = Tracker.new(flow, steps_allowed(program.image))
  _ = settled(edit flow, edit tracker)
  expect tracker.fixed_reads(flow)
    == [DataRead { address: program.at("a") + 2, width: :half, reader: program.at("first") }]
}
