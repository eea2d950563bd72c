import random
import ./assembler { assemble }
import ./emulator { Machine }
import ./entry { Entry }
import ./machine { decode }
import ./random_program { Writer }
import ./span { Span }

const no_image = Image { base: 0, bytes: [] }

// Steps through straight code, in which no branch is taken.
fn after(source: Str) -> Registers {
  image = assemble(source).image
  var registers = nothing_known, address = image.base
  while image.has(address) {
    instruction = decode(image, address) catch why { panic("{why.message}") }
    registers.apply(image, instruction.operation)
    if instruction.operation is :branch(condition, _) {
      registers.assume(image, condition.negated())
    }

    address = instruction.next()
  }

  registers
}

// Returns the first and the last number that r0's checks let through.
fn bounds_of_r0(source: Str) -> (u32, u32)? {
  span = match after(source).facts(0).content {
    :plain(:among(passed)) | :checked(_, passed, _) | :impossible(passed) => passed
    :plain(:loaded(_)) | :patchy(_) => return none
  }

  if span.is_unbounded() { none } else { (span.first, span.last()) }
}

test bounds_of_r0 {
  "cmp r0, 5; ja 0"                                         => (0, 5)
  "cmp r0, 5; jae 0"                                        => (0, 4)
  "cmp r0, 5; jgt 0"                                        => (0x8000_0000, 5)
  "cmp r0, 5; jgt 0; cmp r0, 0; jlt 0"                      => (0, 5)
  "cmp r0, 3; jb 0; cmp r0, 5; ja 0; sub r0, 3"             => (0, 2)
  "cmp r0, 5; ja 0; cmp r0, 100; ja 0"                      => (0, 5)
  "cmp r0, 5; ja 0; jeq 0"                                  => (0, 4)
  "mov r0, 2; cmp r0, 5; ja 0"                              => (0, 5)
  "mov r1, 5; cmp r0, r1; ja 0"                             => (0, 5)
  "mov r1, 5; cmp r1, r0; jbe 0"                            => (0, 4)
  "cmp r0, r1; ja 0"                                        => none
  "cmp r1, 5; ja 0"                                         => none
  "cmp r0, 5; pop r0; ja 0"                                 => none
  "cmp r0, 5; cmp r1, r2; ja 0"                             => none
  "mov r0, r1; cmp r1, 5; ja 0"                             => (0, 5)
  "mov r1, r0; mov r2, r1; cmp r2, 5; ja 0"                 => (0, 5)
  "cmp r1, 5; mov r0, r1; ja 0"                             => (0, 5)
  "mov r0, r1; add r1, 1; cmp r1, 5; ja 0"                  => none
  "mov r0, r1; add r0, 1; cmp r1, 5; ja 0"                  => (1, 6)
  "cmp r0, 5; mul r0, 3; ja 0; jeq 0"                       => (0, 12)
  "mov r0, r1; shl r0, 2; pop r1; cmp r1, 5; ja 0"          => none
  "mov r0, r1; shl r0, 2; cmp r0, 8; ja 0; cmp r1, 5; ja 0" => (0, 8)
  "mov r0, r1; shl r0, 2; cmp r0, 80; ja 0; cmp r1, 5; ja 0" => (0, 20)
}

test "where paths meet, only what holds on both is kept" {
  var registers = after("mov r1, r0; mov r2, 7; cmp r0, 5"), growth = Growth {}
  expect not registers.merge(no_image, after("mov r2, 7; mov r1, r0; cmp r1, 5"), edit growth)
  expect registers.merge(no_image, after("mov r2, 8; cmp r0, 5"), edit growth)
  expect registers == after("cmp r0, 5")
  expect registers.merge(no_image, after("cmp r0, 6"), edit growth)
  expect registers == nothing_known
}

test "a value that keeps growing becomes unknown" {
  var registers = after("and r0, 1"), growth = Growth {}
  for limit in 2..=max_growth + 2 {
    expect registers.merge(no_image, after("cmp r0, {limit}; ja 0; cmp r1, r2"), edit growth)
  }

  expect registers == nothing_known
}

test "a range is kept however often what's ruled out inside it shrinks" {
  tests = List.filled_by(max_growth + 4, n => "cmp r0, {2 * n + 1}; jeq 0")
  var registers = after("and r0, 63; {tests.join("; ")}; cmp r1, r2"), growth = Growth {}
  for count in reverse 1..tests.size {
    other = after("and r0, 63; {tests[..count].join("; ")}; cmp r1, r2")
    expect registers.merge(no_image, other, edit growth) == (tests.size - count <= max_growth + 1)
  }

  expect registers == after("and r0, 63")
}

fn Entry.may_be(self, image: Image, number: u32) -> Bool {
  addresses = @lookup.addresses
  addresses.count() > 100
    or List
      .filled_by(addresses.count(), index => addresses.nth(index))
      .filter(address => not @is_passed_over(image, address))
      .any(address => (@lookup.result_at(image, address) else number) == number)
}

fn Registers.allows(self, image: Image, machine: Machine) -> Bool {
  List.filled_by(register_count, register => register).all(register => {
    number = machine.registers[register]
    facts = @facts(u8(register))
    if not facts.extent.has(number) { return false }
    if facts.excluded.trim(Span.single(number)) is none { return false }
    if facts.entry is some(entry) and not entry.may_be(image, number) { return false }
    match facts.content {
      :checked(only, passed, _) => only == number and passed.has(number)
      :impossible(_) => false
      :patchy(patchy) => patchy.hull.has(number)
      :plain(:among(span)) => span.has(number)
      :plain(:loaded(lookup)) => Entry { lookup }.may_be(image, number)
    }
  })
}

test "what's known is true of the machine, through statements, branches and merges" (seed: Int) {
  var rng = random.new(seed), machine = Machine.new(seed)
  var registers = nothing_known, earlier = nothing_known
  var writer = Writer.new(seed)
  image =
    assemble("l0: ; words: {List.filled_by(60, _ => writer.statement()).join("; ")}; end:").image
  var address = image.base
  while image.has(address) {
    instruction = decode(image, address)
    address = machine.run(image, instruction)
    registers.apply(image, instruction.operation)

    condition = Condition.all[rng.below(Condition.all.size)]
    registers.assume(image, if machine.holds(condition) { condition } else { condition.negated() })
    if rng.chance(0.2) {
      var growth = Growth {}
      if rng.chance(0.5) { swap(edit registers, edit earlier) }
      _ = registers.merge(image, earlier, edit growth)
    }

    if rng.chance(0.3) { earlier = copy registers }
    expect registers.allows(image, machine)
  }
}
