import ./assembler { assemble }
import ./settled_flow { settled_flow }

// Lists the labels that are reached from the first byte. Those that can't return end with "!".
fn reached(source: Str) -> Text {
  program = assemble(source)
  flow = settled_flow(program)
  program.labels
    .filter_map((label, address) => {
      if not flow.is_instruction(address) { return none }
      if flow.may_return(address) { "{label}" } else { "{label}!" }
    })
    .join(" ")
}

test "both ways of a branch are followed, and nothing after a jump, a ret or a halt" {
  expect reached("a: jeq c; b: ret; x: nop; c: jmp d; y: nop; d: halt; z: ret") == "a b c! d!"
}

test "the bytes after a call are code only if the callee may return" {
  expect reached("a: call f; b: ret; f: ret") == "a b f"
  expect reached("a: call f; b: ret; f: halt") == "a! f!"
  expect reached("a: call f; b: ret; f: jmp f") == "a! f!"
  expect reached("a: call f; b: ret; f: jeq g; halt; g: ret") == "a b f g"
}

test "the bytes after a call that never returns are code if something else reaches them" {
  expect reached("a: jeq b; c: call f; b: ret; f: halt") == "a c! b f!"
}

test "never returning passes through calls and tail calls" {
  expect reached("a: call f; b: ret; f: call g; c: ret; g: jmp h; h: halt") == "a! f! g! h!"
}

test "recursion returns only if it has a way out" {
  expect reached("f: call g; a: ret; g: call f; b: ret") == "f! g!"
  expect reached("f: call g; a: ret; g: jeq b; call f; b: ret") == "f a g b"
}

test "code that can't be seen may return" {
  expect reached("a: call 0x9000; b: jmp 0x9000") == "a b"
  expect reached("a: call f; b: ret; f: nop") == "a b f"
  expect reached("a: call f; b: ret; f: .byte 0xa1") == "a b"
  expect reached("a: call f; b: ret; f: .byte 0x60, 0xff") == "a b"
}

test "an invalid instruction stops the machine" {
  expect reached("a: call f; b: ret; f: nop; x: .byte 0xff") == "a! f!"
}
