import ./assembler { assemble }
import ./settled_flow { settled_flow }

// Lists each function as its origin and the labels of its blocks.
fn functions_in(source: Str) -> Text {
  program = assemble(source)
  entry = program.at("main")
  flow = settled_flow(program, entry)
  blocks = Blocks.of(flow)
  find(flow, blocks, [entry], Map())
    .map(function => {
      labels = function.blocks.map(index => program.name(blocks.all[index].start))
      "{function.origin.name} {labels.join(" ")}"
    })
    .join(", ")
}

test "a function starts at each entry point and each callee" {
  expect functions_in("main: call f; a: jeq b; c: call main; b: ret; f: jeq f; d: ret")
    == "entry main a c b, called f d"
}

test "a function's first block needn't have its lowest address" {
  expect functions_in("a: ret; main: jeq a; b: jmp a") == "entry main a b"
}

test "a tail call or a fall into another function doesn't take its blocks" {
  expect functions_in("main: call f; a: call g; b: jmp f; g: nop; f: ret")
    == "entry main a b, called g, called f"
}

test "code that two functions jump into is a function of its own" {
  expect functions_in("main: call f; a: jmp tail; f: nop; tail: jeq end; b: nop; end: ret")
    == "entry main a, called f, shared tail b end"
}
