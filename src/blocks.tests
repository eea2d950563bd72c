import ./assembler { assemble }
import ./settled_flow { settled_flow }

// Lists each block as its label, its number of instructions and its edges.
fn blocks_in(source: Str) -> Text {
  program = assemble(source)
  blocks = Blocks.of(settled_flow(program))
  blocks.all
    .map(block => {
      edges = blocks.edges_of(block).map(edge => " {edge.kind.name} {program.name(edge.target)}")
      "{program.name(block.start)} {blocks.instructions_of(block).size}{edges.join("")}"
    })
    .join(", ")
}

test "a straight run is one block" {
  expect blocks_in("a: nop; push r0; add r0, 1000; ret") == "a 4"
}

test "a jump into a run splits it" {
  expect blocks_in("a: nop; b: nop; jne b; c: ret") == "a 1 next b, b 2 jump b next c, c 1"
}

test "a call ends its block, and resumes only if the callee may return" {
  expect blocks_in("a: call f; b: call g; ret; f: ret; g: halt")
    == "a 1 call f resume b, b 1 call g, f 1, g 1"
}

test "overlapping decodings are separate blocks, and another starts where they meet" {
  // The four bytes of the mov's number are nops too.
  expect blocks_in("a: jeq c; b: .byte 0x60, 0; c: .word 0x01010101; d: ret")
    == "a 1 jump c next b, b 1 next d, c 4 next d, d 1"
}

test "a halt inside another instruction doesn't run on into what follows both" {
  expect blocks_in("a: jeq c; b: .byte 0x50, 0; c: halt; ret") == "a 1 jump c next b, b 2, c 1"
}

test "an edge to something that isn't an instruction is kept" {
  expect blocks_in("a: jeq 0x9000; b: nop; x: .byte 0") == "a 1 jump 9000 next b, b 1 next x"
}
