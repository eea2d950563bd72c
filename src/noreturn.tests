import ./analysis { analyze }
import ./assembler { assemble }
import ./blocks { Edge }
import ./explore { explore }
import ./exploring { dispatch, explored, switch }
import ./hint_text { hints_for, labeled_hints }
import ./random_hints { analyze_with, random_hints_with_noreturn }
import ./random_program { Sample, random_sample }

test "the bytes after a call to a `noreturn` routine are code only if something else reaches them" {
  expect explored("call f; after: ret; f: jmp r0", "noreturn f") == "unbounded: f"
  expect explored("call f; after: ret; f: .byte 0xa1", "noreturn f") == ": "
  expect explored("jeq after; call 9; after: ret", "noreturn 9") == ": after"
}

test "a function that calls or jumps to a `noreturn` routine may still return" {
  source = "call f; after: call 9; junk: ret; f: {each("call", "jmp")} 9; ret"
  expect explored(source, "noreturn 9") == ": after f"
  expect explored(source, "noreturn 9; noreturn f") == ": f"
}

test "a call that doesn't resume still undoes a check" {
  source = "cmp r0, 1; jbe go; call 9; go: {dispatch}; a: ret; b: ret; c: ret"
  expect explored(source, each("", "noreturn 9")) == "unbounded: go"

  in_case = "and r0, 1; go: {dispatch}; a: call 9; jmp go; b: ret; c: ret"
  expect explored(in_case, each("", "noreturn 9")) == "unbounded: go"
}

test "a `noreturn` line is set aside if proven code alone gets its routine to a ret" {
  routine = each(
    "ret",
    "jeq 9; jmp a",
    "call a; ret",
    "mov r1, a; call r1; ret",
    "jeq a; call f; jmp r0",
    "and r0, 1; {dispatch}",
  )
  source = "call f; after: ret; f: {routine}; a: ret; b: halt; c: halt"
  expect explored(source).contains("after")
  expect explored(source, "noreturn f; noreturn a") == explored(source)
}

test "a `noreturn` line holds if each ret is beyond code that can't be seen" {
  routine = each("call 9; ret", "call r0; ret", "jmp r0", "call g; ret", "call a; jmp 9")
  source = "call f; after: ret; f: {routine}; a: ret; g: jmp r0"
  expect explored(source, "targets f a").contains("after")
  expect not explored(source, "targets f a; noreturn f").contains("after")
}

test "a `noreturn` line changes nothing if its call is taken back with a jump's cases" {
  source =
    switch("a", "out", "jmp b") + switch("b", "out", "jeq a_go; call 9; jmp b_go") + "out: ret"
  expect explored(source).starts_with("[a0 a1] unbounded:")
  expect explored(source, "noreturn 9") == explored(source)
}

test "a `noreturn` line doesn't change which of two jumps that undo each other is resolved" {
  source = switch("a", "b", "call 9; jmp b_go") + switch("b", "out", "jmp a_go") + "out: ret"
  expect explored(source, each("", "noreturn 9")).starts_with("[a0 a1] unbounded:")
}

// Lists the labels of the functions that are said never to return.
fn never_returning(source: Str, hints: Str) -> Text {
  program = assemble(source)
  analysis = analyze(program.image, [program.image.base], labeled_hints(program, hints))
  analysis.functions
    .filter(each => not each.may_return)
    .map(each => program.name(each.start))
    .join(" ")
}

test "the caller of a `noreturn` routine never returns just if it doesn't without the hint" {
  hints = each("", "noreturn main", "noreturn main; noreturn f")
  expect never_returning("top: call f; ret; f: call main; ret; main: jmp r0", hints) == ""
  ending = each("halt", ".byte 0", "mov r1, stop; jmp r1; stop: halt")
  expect never_returning("top: call f; ret; f: call main; {ending}; main: jmp r0", hints) == "top f"
}

test "shared code may return if a wrong `noreturn` hint would hide the way that it does" {
  checks = "f: cmp r0, 1; jbe go; halt; g: cmp r0, 1; jbe go; call 9"
  switch = "go: shl r0, 2; ldw r1, [r0+table]; jmp r1; table: .word a, a; a: halt"
  expect never_returning("call g; jeq 9; call f; {checks}; {switch}", each("", "noreturn 9")) == ""
}

// What's found through the registers: where each indirect jump or call goes, and what's read.
fn expect_judged_alike(sample: Sample, lines: [Text]) {
  entries = Set.of(sample.entries).keys().sorted()
  others = lines.filter(line => not line.starts_with("noreturn"))
  plain = explore(sample.image, entries, hints_for(sample.image, others.join("\n")))
  hints = hints_for(sample.image, lines.join("\n"))
  var hinted = explore(sample.image, entries, hints)
  _ = apply(edit hinted, entries, hints.noreturn)
  for site, resolution in hinted.flow.resolutions {
    expect plain.flow.resolutions.get(site) == resolution
  }

  expect hinted.reads == plain.reads.filter(read => hinted.flow.is_instruction(read.reader))
}

test "what's still reached is judged just as it is without the `noreturn` lines" (seed: Int) {
  sample = random_sample(seed)
  lines = random_hints_with_noreturn(seed, sample).lines
  expect_judged_alike(sample, lines)
  expect_judged_alike(sample, lines.filter(line => line.starts_with("noreturn")))
}

test "the random `noreturn` lines are taken, set aside and unused" {
  var assumed = 0, set_aside = 0, unused = 0
  for seed in 0..100 {
    sample = random_sample(seed)
    analysis = analyze_with(sample, random_hints_with_noreturn(seed, sample).lines)
    hinted =
      analysis.functions.filter(each => each.may_return and analysis.verdicts.has(each.start))
    assumed += hinted.count(each => each.is_assumed_not_to_return)
    set_aside += hinted.count(each => not each.is_assumed_not_to_return)
    unused += analysis.unused_hints().count(hint => hint.why is :not_called)
  }

  expect assumed > 20 and set_aside > 20 and unused > 20
}

test "the `noreturn` lines that no call leads to are listed, and change nothing else" (seed: Int) {
  sample = random_sample(seed)
  hints = random_hints_with_noreturn(seed, sample)
  analysis = analyze_with(sample, hints.lines)
  uncalled = hints.noreturn.keys().filter(target => {
    not analysis.blocks.all.any(block => analysis.blocks.edges_of(block)
      .has(Edge { kind: :call, target }))
  })

  listed = analysis.unused_hints().filter(hint => hint.why is :not_called).map(hint => hint.address)
  expect Set.of(listed) == Set.of(uncalled)

  unused_lines = uncalled.map(routine => "noreturn {routine}")
  without = analyze_with(sample, hints.lines.filter(line => not unused_lines.has(line)))
  expect analysis.blocks == without.blocks and analysis.functions == without.functions
  expect analysis.resolutions == without.resolutions and analysis.map == without.map
}
