import codec
import ./assembler { assemble }
import ./exploring { dispatch, explored, switch }

test "a table is as long as its check says" {
  expect explored("cmp r0, 1; ja out; {dispatch}; a: ret; b: ret; c: ret; out: ret")
    == "[a b]: a b out"
  expect explored("and r0, 1; {dispatch}; a: ret; b: ret; c: ret") == "[a b]: a b"
}

test "without a check on every path, a jump is unresolved and its table is not followed" {
  cases = "a: ret; b: ret; c: ret; out: ret"
  expect explored("{dispatch}; {cases}") == "unbounded: "
  expect explored("jeq go; cmp r0, 1; ja out; go: {dispatch}; {cases}") == "unbounded: go out"
  expect explored("cmp r0, 1; ja out; in r0, 0; {dispatch}; {cases}") == "unbounded: out"
  expect explored("cmp r0, 1; ja out; call out; {dispatch}; {cases}") == "unbounded: out"
}

test "a signed check needs a lower bound too" {
  cases = "a: ret; b: ret; c: ret; out: ret"
  expect explored("cmp r0, 1; jgt out; {dispatch}; {cases}") == "unbounded: out"
  expect explored("cmp r0, 1; jgt out; cmp r0, 0; jlt out; {dispatch}; {cases}") == "[a b]: a b out"
}

test "a case that gets back to the jump without the check takes back all that the table led to" {
  expect explored("cmp r0, 1; ja out; go: {dispatch}; a: pop r0; jmp go; b: ret; c: ret; out: ret")
    == "unbounded: go out"
  expect explored("cmp r0, 1; ja out; go: {dispatch}; a: call go; b: ret; c: ret; out: ret")
    == "unbounded: go out"
}

test "a case that comes back with a looser check makes the table longer" {
  expect explored("and r0, 1; go: {dispatch}; a: pop r0; cmp r0, 2; jbe go; b: ret; c: ret")
    == "[a b c]: go a b c"
}

test "a state machine may start without its check" {
  expect explored("mov r0, 0; go: {dispatch}; a: pop r0; and r0, 1; jmp go; b: ret; c: ret")
    == "[a b]: go a b"
}

test "a table of offsets is resolved if its address was loaded before a loop" {
  expect explored("""
    ldw r7, [pointer]
    top: in r0, 0; sub r0, 65; cmp r0, 2; jae top
    add r0, r7; ldb r0, [r0]; add r0, r0; add r0, a; jmp r0
    pointer: .word table; table: .byte 1, 0, 2
    a: jmp.s top; b: jmp.s top; c: ret
    """)
    == "[a b]: top a b"
}

test "a masked index into a table of jumps is resolved" {
  expect explored("and r0, 2; add r0, a; jmp r0; a: jmp.s c; b: jmp.s c; c: ret") == "[a b]: a b c"
}

test "a table that's only reached through another is resolved" {
  second = "and r2, 4; ldw r2, [r2+more]; jmp r2; more: .word d, e; d: ret; e: ret"
  expect explored("and r0, 1; {dispatch}; c: ret; a: ret; b: {second}") == "[a b] [d e]: a b d e"
}

test "a function whose cases all stop never returns, and one that's unresolved may" {
  cases = "a: halt; b: halt; c: ret"
  expect explored("call f; after: ret; f: and r0, 1; {dispatch}; {cases}") == "[a b]: f a b"
  expect explored("call f; after: ret; f: {dispatch}; {cases}") == "unbounded: after f"
}

test "an indirect call resumes if any callee may return, or if it's unresolved" {
  call = "and r0, 4; ldw r1, [r0+table]; call r1; after: ret; table: .word f, g"
  expect explored("{call}; f: halt; g: ret") == "[f g]: after f g"
  expect explored("{call}; f: halt; g: halt") == "[f g]: f g"
  expect explored("ldw r1, [0x9000]; call r1; after: ret") == "outside_image: after"
}

test "a case that lands in the middle of a block is merged with what ran into it" {
  program = assemble("""
    mov r1, x; inside: ldb r2, [r1]
    and r0, 1; {dispatch}; a: mov r1, y; jmp inside; b: ret; c: ret; x: .byte 0; y: .byte 0
    """)
  reads = explore(program.image, [program.image.base]).reads
  expect reads.map(read => read.address) == [program.at("table"), program.at("table") + 4]
}

// Lists the switches whose jumps are resolved. Control begins at the label `a`.
fn resolved_in(switches: [Text]) -> Text {
  program = assemble(switches.join("") + "out: ret")
  flow = explore(program.image, [program.at("a")]).flow
  program.labels.keys()
    .filter(name => program.labels.has("{name}_table"))
    .filter(name => flow.resolutions.get(program.at("{name}_table") - 1) is some(:resolved(_, _)))
    .sorted()
    .join(" ")
}

// Runs `resolved_in` with the switches in each order of address.
fn resolved_in_any_order(switches: [Text]) -> Text {
  var rotated = copy switches
  expected = resolved_in(switches)
  for _ in switches {
    rotated.push(rotated.remove(0))
    expect resolved_in(rotated) == expected and resolved_in(rotated.reversed()) == expected
  }

  expected
}

test "a jump isn't blamed for a path that was taken back with another jump's cases" {
  bytes = try codec.from_hex(
    "28005900019518000000560002761039000000192800a1efffffff2800a10a000000280059000195"
      + "0c00000056000276104100000019030303140000001b0000003600000037000000"
  )
  image = Image { base: 0, bytes }
  flow = explore(image, [0]).flow
  expect flow.resolutions[0x13] == :unresolved(:unbounded)
  expect flow.resolutions[0x35] is :resolved([0x36, 0x37], _)
}

test "only the jump that undoes itself is ruled out, even if they're all in one loop" {
  expect resolved_in_any_order([
    switch("a", "b", "jeq a_go; jeq b_go; jmp c_go"),
    switch("b", "c", "jmp a"),
    switch("c", "a", "jmp b"),
  ]) == "b c"
}

test "a jump that's cleared may undo another" {
  expect resolved_in_any_order([
    switch("a", "b", "jeq a_go; jmp b_go"),
    switch("b", "c", "jmp c_go"),
    switch("c", "d", "jmp d_go"),
    switch("d", "out", "ret"),
  ]) == "b d"
}

test "a jump isn't blamed for one that's only reached through it" {
  expect resolved_in_any_order([
    switch("a", "out", "jmp b"),
    switch("b", "out", "jeq b_go; jmp a_go"),
  ]) == "a"

  // Here `c` keeps `b` from being followed until `a` has its turn.
  expect resolved_in_any_order([
    switch("a", "c", "jmp b"),
    switch("b", "out", "jeq b_go; jmp a_go"),
    switch("c", "out", "jeq c_go; jeq b_go; jmp a_go"),
  ]) == "a"
}

test "of two jumps that undo each other, one is resolved" {
  expect resolved_in([switch("a", "b", "jmp b_go"), switch("b", "out", "jmp a_go")]) == "a"
}

test "a ring of three jumps that undo each other comes to an end" {
  ring = [switch("a", "b", "jmp b_go"), switch("b", "c", "jmp c_go"), switch("c", "d", "jmp a_go")]
  expect resolved_in(ring + [switch("d", "out", "ret")]) == "b d"
}

// Each jump gets indexes up to 1 from its check, and 3 and 4 from its own second case. Those only
// join if the first case of the jump before has filled the gap, so each is undone after that one.
fn dominoes(count: Int) -> Text {
  var source = ""
  for n in 0..count {
    source.add("""
      head{n}: jeq head{n + 1}; in r0, 0; and r0, 1; go{n}: shl r0, 2; ldw r1, [r0+table{n}]; jmp r1

      """)
  }

  source.add("head{count}: ; go{count}: ; out: ret\n")
  for n in 0..count {
    source.add("""
      table{n}: .word fill{n}, gap{n}, out, out, out
      gap{n}: in r0, 0; and r0, 1; add r0, 3; jmp go{n}
      fill{n}: in r0, 0; cmp r0, 4; jbe go{n + 1}; ret

      """)
  }

  source
}

fn reasons_in(source: Str) -> List<Unproven?> {
  image = assemble(source).image
  explore(image, [image.base]).flow.resolutions
    .map((_, resolution) => if resolution is :unresolved(why) { some(why) } else { none })
}

test "if jumps keep being undone, the last attempt follows none" {
  sound = "jeq head0; mov r2, out; jmp r2;"
  few = reasons_in(sound + dominoes(3))
  expect few.count(why => why is none) == 1 and few.count(why => why == :unbounded) == 3

  many = reasons_in(sound + dominoes(50))
  expect many.size == 51 and many.all(why => why is not none) and many.has(:too_costly)
}

test "a mask after a check doesn't make the table longer" {
  digit = "cmp r0, 0x30; jb out; cmp r0, 0x31; ja out; and r0, 3"
  expect explored("{digit}; {dispatch}, c; a: ret; b: ret; c: ret; out: ret") == "[a b]: a b out"
}

test "a mask of the top bits is a bound" {
  expect explored("and r0, 0x80000000; shr r0, 31; {dispatch}; a: ret; b: ret; c: ret")
    == "[a b]: a b"
}

test "a loop may compare its limit with its counter" {
  top = "mov r3, 2; mov r2, 0; top: cmp r3, r2; jbe out; mov r0, r2"
  expect explored("{top}; {dispatch}; a: nop; b: add r2, 1; jmp top; c: ret; out: ret")
    == "[a b]: top a b out"
}

test "a further comparison neither loses a bound nor loosens it" {
  rest = "go: {dispatch}; a: ret; b: ret; c: ret; out: ret"
  further = each(
    "cmp r0, 0; jge go; nop",
    "cmp r0, 2; jb go; cmp r0, 2; ja out",
    "jb go; cmp r0, 2; ja out",
  )
  expect explored("cmp r0, 1; ja out; {further}; {rest}") == "[a b]: go a b out"
}

test "the parts of a checked range may come back in any order" {
  rest = "go: {dispatch}, a, a, out; a: ret; b: ret; c: ret; out: ret"
  expect explored("cmp r0, 4; ja out; cmp r0, 2; jb go; ja go; nop; {rest}").starts_with("[a b c]:")

  splits = "cmp r0, 3; jle x; p: cmp r0, 1; jge y; q: cmp r0, 5; ja out"
  expect explored("cmp r0, 4; ja out; {splits}; {rest}; x: jmp p; y: jmp q").starts_with("[a b c]:")
}

test "a range with a gap is no bound, until it's checked again" {
  gap = "cmp r0, 4; ja out; cmp r0, 2; jb go; ja go; ret; go:"
  rest = "{dispatch}, a, a; a: ret; b: ret; c: ret; out: ret"
  expect explored("{gap} {rest}") == "unbounded: go out"
  expect explored("{gap} cmp r0, 0; jlt out; {rest}") == "unbounded: go out"
  expect explored("{gap} cmp r0, 4; ja out; {rest}") == "[a b c]: go a b c out"
}

test "an entry that's tested for and passed over isn't a target" {
  lookup = "and r0, 1; ldb r0, [r0+table]; cmp r0, 0; jeq out; add r0, table; jmp r0"
  expect explored("{lookup}; table: .byte a-table, 0; a: ret; out: ret") == "[a]: a out"
}

test "an entry is only passed over if every path rules it out" {
  lookup = "and r0, 4; ldw r0, [r0+table]"
  rest = "go: jmp r0; table: .word a, b; a: ret; b: ret; out: ret"
  expect explored("{lookup}; cmp r0, b; jeq go; nop; {rest}") == "[a b]: go a b"
  expect explored("{lookup}; cmp r0, 0; jeq out; cmp r0, b; jeq out; {rest}") == "[a]: go a out"
  expect explored("{lookup}; cmp r0, b; jb go; cmp r0, 0; jeq go; ret; {rest}") == "[a]: go a"
  expect explored("{lookup}; cmp r0, a; jeq out; cmp r0, b; jae out; {rest}") == "bad_entry: go out"
}

test "past the limit on what's ruled out, a jump is unresolved" {
  lookup = "and r0, 4; ldw r0, [r0+table]; cmp r0, b; jeq out"
  rest = "jmp r0; table: .word a, b; a: ret; b: ret; out: ret"
  tests = List.filled_by(8, n => "cmp r0, {2 * n}; jeq out")
  expect explored("{lookup}; {tests[..7].join("; ")}; {rest}") == "[a]: a out"
  expect explored("{lookup}; {tests.join("; ")}; {rest}") == "unbounded: out"
}

test "a check of one entry says nothing of the next that the same load gives" {
  lookup = "top: mov r2, r1; in r0, 0; and r0, 4; ldw r1, [r0+table]"
  rest = "cmp r2, b; jeq top; jmp r1; table: .word a, b; a: ret; b: ret"
  expect explored("and r0, 4; ldw r1, [r0+table]; {lookup}; {rest}") == "[a b]: top a b"
}

test "an entry that's checked may index a second table" {
  first = "and r0, 1; ldb r0, [r0+first]; cmp r0, 1; {each("ja", "jgt")} out"
  cases = "first: .byte 0, 9; a: jmp.s out; b: jmp.s out; c: jmp.s out; out: ret"
  expect explored("{first}; {dispatch}; {cases}") == "[a b]: a b out"
  expect explored("{first}; shl r0, 1; add r0, a; jmp r0; {cases}") == "[a b]: a b out"
}

test "a range check of an entry's target doesn't make a table of the jumps in that range" {
  lookup = "and r0, 1; ldb r0, [r0+table]; shl r0, 1; add r0, a"
  rest = "jmp r0; table: .byte 0, 2; a: jmp.s out; b: jmp.s out; c: jmp.s out; out: ret"
  expect explored("{lookup}; cmp r0, a; jb out; cmp r0, b; ja out; {rest}") == "[a]: a out"
}

test "jumps that were followed as a second table are taken back if it turns out not to be one" {
  lookup = "in r0, 0; and r0, 1; ldb r0, [r0+table]"
  rest =
    "go: shl r0, 1; add r0, a; jmp r0; table: .byte 0, 9; a: jmp.s out; b: jmp.s more; out: ret"
  more = "more: {lookup}; cmp r0, 5; jbe go; ret"
  expect explored("{lookup}; cmp r0, 1; ja out; {rest}; {more}") == "not_jumps: go out"
}

test "a state machine whose entry is checked may start without its check" {
  lookup = "mov r0, 0; go: shl r0, 2; ldw r1, [r0+table]; cmp r1, c; jae a; jmp r1"
  rest = "table: .word a, b, c; a: pop r0; cmp r0, 2; jbe go; b: ret; c: ret"
  expect explored("{lookup}; {rest}") == "[a b]: go a b"
}

test "a number that's loaded from the image is still known where paths meet" {
  cases = "a: ret; b: ret; c: ret; pool: .word 1, a"
  expect explored("cmp r0, 1; jbe go; ldw r0, [pool]; go: {dispatch}; {cases}") == "[a b]: go a b"
  expect explored("mov r0, a; jeq go; ldw r0, [pool+4]; go: jmp r0; {cases}") == "[a]: go a"
}

test "a copy of a range with a gap is no bound, until it's checked again" {
  gap = "cmp r2, 4; ja out; mov r0, r2; add r0, 0; cmp r2, 2; jb go; ja go; ret; go:"
  rest = "{dispatch}, a, a; a: ret; b: ret; c: ret; out: ret"
  expect explored("{gap} cmp r2, 0; jlt out; {rest}") == "unbounded: go out"
  expect explored("{gap} cmp r2, 4; ja out; {rest}") == "[a b c]: go a b c out"
}

test "a site may return even if none of its given targets does" {
  expect explored("call f; after: ret; f: jmp r0; a: halt", "targets f a") == "unbounded: after f a"
  expect explored("go: call r0; after: ret; a: halt", "targets go a") == "unbounded: go after a"
}

test "the registers and the flags carry along a given case, but not a given call" {
  rest = "next: ja c; {dispatch}; a: ret; b: ret; c: ret"
  expect explored("cmp r0, 1; go: jmp r7; {rest}", "targets go next")
    == "unbounded [a b]: go next a b c"
  expect explored("cmp r0, 1; go: call r7; {rest}", "targets go next")
    == "unbounded unbounded: go next c"
}

test "a path to a site that's found late carries along its given cases too" {
  source = "and r0, 1; go: jmp r7; next: {dispatch}; b: ret; c: ret; a: pop r0"
  expect explored("{source}; cmp r0, 2; jbe go; ret", "targets go next")
    == "unbounded [b c a]: go next b c a"
  expect explored("{source}; jmp go", "targets go next") == "unbounded unbounded: go next"
}

test "a jump that its own cases undo follows its given targets" {
  source = "and r0, 4; go: ldw r1, [r0+table]; site: jmp r1; table: .word a, b"
  expect explored("{source}; a: pop r0; jmp go; b: ret", "targets site a") == "unbounded: go site a"
}

test "a resolved jump ignores given targets that would undo it" {
  source = "and r0, 4; go: ldw r1, [r0+table]; site: jmp r1; table: .word a, a"
  expect explored("{source}; a: ret; b: pop r0; jmp go", "targets site b") == "[a]: go site a"
}

test "a long chain of given targets that each undo the next jump leaves other jumps resolved" {
  step = each(1, 49)
  var source = "jeq head0; mov r2, out; jmp r2\n", given = "targets head50 site0"
  for n in 0..50 {
    source.add("head{n}: jeq head{n + 1}; mov r1, out; site{n}: jmp r1\n")
    given.add("; targets site{n} site{(n + step) % 50}")
  }

  expect explored("{source} head50: jmp r7; out: ret", given)
    .starts_with("[out]{" unbounded".repeat(51)}:")
}

test "a jump isn't blamed for the given targets of one that ends up resolved" {
  // `a` undoes itself and `b`. Only the hint for `b` would take the case of `c` back to its jump.
  source = """
    mov r2, c0; jeq b; jeq c
    mov r0, a0; a_go: jmp r0; a0: pop r0; pop r1; jeq a_go; jmp b_go
    b: mov r1, out; b_go: jmp r1
    c: jmp r2; c0: pop r2; jmp b
    out: ret
    """
  expect explored(source) == "unbounded [out] [c0]: a_go b b_go c c0 out"
  expect explored(source, "targets b_go c") == explored(source)
}

test "a jump's cases may get back to it through the given targets of one that they undo" {
  source =
    "jeq b; mov r0, a0; a_go: jmp r0; a0: pop r0; jmp b_go; b: mov r1, out; b_go: jmp r1; out: ret"
  expect explored(source) == "[a0] unbounded: a_go a0 b b_go"
  expect explored(source, "targets b_go a_go") == "unbounded [out]: a_go b b_go out"
}

test "a known number is an index once it has been scaled or added to" {
  rest = "add r1, a; jmp r1; table: .byte 0, 1, 1; a: ret; b: ret; out: ret"
  lookup = each(
    "cmp r0, 1; ja out; ldb r1, [r0+table]",
    "cmp r0, 1; ja out; add r0, table; ldb r1, [r0]",
    "mov r2, table; add r2, r0; cmp r0, 1; ja out; ldb r1, [r2]",
    "cmp r0, 1; ja out; shl r0, 1; add r0, table; cmp r0, a; jae out; ldb r1, [r0]",
  )
  expect explored("mov r0, 0; {lookup}; {rest}") == "[a b]: a b out"
}
