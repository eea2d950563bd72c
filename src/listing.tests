import ./assembler { assemble }
import ./machine { decode }

test operation_text {
  :compute(:add, 1, :number(0xffff_fffc))                        => "add r1, -4"
  :compare(0, :number(0x100))                                    => "cmp r0, 0x100"
  :load(:word, 1, Place { base: 0, displacement: 0x2040 })       => "ldw r1, [r0+0x2040]"
  :load(:byte, 1, Place { base: 0, displacement: 0 })            => "ldb r1, [r0]"
  :store(:half, 2, Place { base: 7, displacement: 0xffff_fffe }) => "sth r2, [r7-2]"
  :store(:word, 2, Place { base: none, displacement: 16 })       => "stw r2, [0x00000010]"
  :branch(:above, 0x1234)                                        => "ja 0x00001234"
}

test "an instruction that's listed, assembled and decoded is unchanged" (
  operation: Operation,
  base: u16,
) {
  program = assemble(operation_text(operation), base)
  instruction = decode(program.image, base)
  expect instruction.operation == operation and instruction.size == program.image.bytes.size
}

test "the assembler knows labels, short forms and data" {
  program = assemble("top: jne.s end; jmp.s top # A comment.\nend: .half end-top; .text hi")
  expect program.image.bytes == [0x81, 2, 0xa0, 0xfc, 4, 0, 'h', 'i']
  expect program.at("end") == 0x1004 and program.name(0x1000) == "top"
}
