// Decodes bytes that are placed at 0x1000.
fn decoded(bytes: [u8]) -> Instruction { decode(Image { base: 0x1000, bytes: copy bytes }, 0x1000) }

fn operation_in(bytes: [u8]) -> Operation {
  instruction = decoded(bytes)
  expect instruction.size == bytes.size
  instruction.operation
}

test operation_in {
  [0x02]                      => :halt
  [0x0f]                      => :push(7)
  [0x19]                      => :indirect_jump(1)
  [0x22]                      => :indirect_call(2)
  [0x2b, 9]                   => :input(3, port: 9)
  [0x41, 0x27]                => :compute(:add, 2, :register(7))
  [0x56, 1, 2]                => :compute(:shift_left, 1, :number(2))
  [0x59, 4, 0xff]             => :compare(4, :number(0xffff_ffff))
  [0x60, 5, 1, 2, 3, 4]       => :compute(:move, 5, :number(0x0403_0201))
  [0x71, 0x12, 0xfc]          => :load(:half, 1, Place { base: 2, displacement: 0xffff_fffc })
  [0x7e, 0x38, 0, 0, 0, 2]    => :store(:word, 3, Place { base: none, displacement: 0x0200_0000 })
  [0x85, 0xfe]                => :branch(:above, 0x1000)
  [0x99, 0, 1, 0, 0]          => :branch(:greater, 0x1105)
  [0xa0, 0x7f]                => :jump(0x1081)
  [0xa3, 0, 0xe0, 0xff, 0xff] => :call(0xffff_f005)
}

test "bytes that aren't an instruction say why" {
  expect decoded([]) fails :outside
  expect decoded([each(0x00, 0x04, 0x4a, 0x73, 0x8a, 0xa4, 0xff), 0, 0, 0, 0, 0]) fails :invalid
  expect decoded([0x40, each(0x08, 0x80)]) fails :invalid
  expect decoded([0x50, 8, 0]) fails :invalid
  expect decoded([0x70, 0x09, 0]) fails :invalid
  expect decoded([0xa3, 0, 0, 0]) fails :truncated
}

test "the machine has as many opcodes as MACHINE.md lists" {
  var count = 0
  for opcode in 0..256 {
    _ = decoded([u8(opcode), 0, 0, 0, 0, 0]) catch _ { continue }
    count += 1
  }

  expect count == 3 + 6 * 8 + 3 * 10 + 4 * 3 + 2 * 10 + 4
}
