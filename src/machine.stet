// The instructions of the Wren machine, and their decoder. MACHINE.md has the encoding.
must not panic

import ./image { Image, Width }

pub const register_count = 8
pub const max_instruction_size = 6

pub type Register = u8 where it < register_count
pub type InstructionSize = u8 where 1 <= it <= max_instruction_size

// The rows of Operator and Condition are in the order of their opcodes.
pub table Operator | mnemonic: Str {
  move             | "mov"
  add              | "add"
  subtract         | "sub"
  bit_and          | "and"
  bit_or           | "or"
  bit_xor          | "xor"
  shift_left       | "shl"
  shift_right      | "shr"
  multiply         | "mul"
}

// What an operator leaves in its left operand.
pub spec fn result_of(operator: Operator, left: u32, right: u32) -> u32 {
  match operator {
    :move => right
    :add => left +% right
    :subtract => left -% right
    :bit_and => left & right
    :bit_or => left | right
    :bit_xor => left ^ right
    :shift_left => left <<% u8(right & 31)
    :shift_right => left >> u8(right & 31)
    :multiply => left *% right
  }
}

// Whether a load may give a number. Unless it's wholly in the image, it may give any that fits.
pub spec fn can_load(image: Image, address: u32, width: Width, number: u32) -> Bool {
  if image.load(address, width) is some(stored) {
    number == stored
  } else {
    number < 1 << (8 * width.size)
  }
}

pub table Condition | mnemonic: Str {
  equal             | "jeq"
  not_equal         | "jne"
  below             | "jb"
  above_or_equal    | "jae"
  below_or_equal    | "jbe"
  above             | "ja"
  less              | "jlt"
  greater_or_equal  | "jge"
  less_or_equal     | "jle"
  greater           | "jgt"
}

// Whether a branch is taken after `cmp left, right`.
pub spec fn is_taken(condition: Condition, left: u32, right: u32) -> Bool {
  match condition {
    :equal => left == right
    :not_equal => left != right
    :below => left < right
    :above_or_equal => left >= right
    :below_or_equal => left <= right
    :above => left > right
    :less => signed(left) < signed(right)
    :greater_or_equal => signed(left) >= signed(right)
    :less_or_equal => signed(left) <= signed(right)
    :greater => signed(left) > signed(right)
  }
}

spec fn signed(number: u32) -> Int {
  if number < 1 << 31 { number } else { number - (1 << 32) }
}

pub proof fn conditions_agree(condition: Condition, left: u32, right: u32) {
  claim is_taken(condition.negated(), left, right) == not is_taken(condition, left, right)
  claim is_taken(condition.mirrored(), right, left) == is_taken(condition, left, right)
}

// The condition under which a branch isn't taken.
pub table Condition.negated(self) -> Condition {
  :equal            => :not_equal
  :not_equal        => :equal
  :below            => :above_or_equal
  :above_or_equal   => :below
  :below_or_equal   => :above
  :above            => :below_or_equal
  :less             => :greater_or_equal
  :greater_or_equal => :less
  :less_or_equal    => :greater
  :greater          => :less_or_equal
}

// The same condition, for a `cmp` whose operands are swapped.
pub table Condition.mirrored(self) -> Condition {
  :equal            => :equal
  :not_equal        => :not_equal
  :below            => :above
  :above_or_equal   => :below_or_equal
  :below_or_equal   => :above_or_equal
  :above            => :below
  :less             => :greater
  :greater_or_equal => :less_or_equal
  :less_or_equal    => :greater_or_equal
  :greater          => :less
}

// The first and the last number that pass a comparison, as a range that may wrap. Returns none if
// nothing passes.
pub fn admitted(relation: Condition, limit: u32) -> (u32, u32)? {
  claim if result is some((low, high)) {
    every number: u32 {
      (number -% low <= high -% low) == is_taken(relation, number, limit)
    }
  }

  claim if result is none {
    every number: u32 { not is_taken(relation, number, limit) }
  }

  is_signed = relation is :less | :less_or_equal | :greater | :greater_or_equal
  lowest: u32 = if is_signed { 1 << 31 } else { 0 }
  highest = lowest -% 1
  match relation {
    :equal => (limit, limit)
    :not_equal => (limit +% 1, limit -% 1)
    :below | :less => if limit == lowest { none } else { (lowest, limit -% 1) }
    :above | :greater => if limit == highest { none } else { (limit +% 1, highest) }
    :below_or_equal | :less_or_equal => (lowest, limit)
    :above_or_equal | :greater_or_equal => (limit, highest)
  }
}

pub type Operand = register(Register) | number(u32)

// The address that a load or a store uses.
pub data Place { base: Register?, displacement: u32 }

pub type Operation =
  | nop
  | halt
  | ret
  | push(Register)
  | pop(Register)
  | input(Register, port: u8)
  | output(Register, port: u8)
  | compute(Operator, Register, Operand)
  | compare(Register, Operand)
  | load(Width, Register, Place)
  | store(Width, Register, Place)
  | branch(Condition, target: u32)
  | jump(target: u32)
  | call(target: u32)
  | indirect_jump(Register)
  | indirect_call(Register)

pub data Instruction { address: u32, size: InstructionSize, operation: Operation }

// The registers, and the operands of the latest `cmp`.
pub data State { registers: [u32; register_count], left: u32, right: u32 }

pub spec fn State.operand(self, operand: Operand) -> u32 {
  match operand {
    :register(register) => @registers[register]
    :number(number) => number
  }
}

pub spec fn State.address(self, place: Place) -> u32 {
  base = place.base else return place.displacement
  @registers[base] +% place.displacement
}

// Whether an operation may change one state into the other, by MACHINE.md. For a call, that's the
// state in which its callee starts.
pub spec fn can_step(image: Image, operation: Operation, before: State, after: State) -> Bool {
  match operation {
    :pop(register) | :input(register, _) => changes_only(register, before, after)
    :load(width, register, place) => changes_only(register, before, after)
      and can_load(image, before.address(place), width, after.registers[register])
    :compute(operator, left, right) => changes_only(left, before, after)
      and after.registers[left]
        == result_of(operator, before.registers[left], before.operand(right))
    :compare(left, right) => after.registers == before.registers
      and after.left == before.registers[left]
      and after.right == before.operand(right)
    :nop | :halt | :ret | :push(_) | :output(_, _) | :store(_, _, _) => after == before
    :branch(_, _) | :jump(_) | :call(_) | :indirect_jump(_) | :indirect_call(_) => after == before
  }
}

pub spec fn changes_only(register: Register, before: State, after: State) -> Bool {
  after.left == before.left and after.right == before.right and every other in 0..register_count {
    other == register or after.registers[other] == before.registers[other]
  }
}

// Why there's no instruction at an address.
pub table Undecodable | message: Str {
  outside             | "is outside the image"
  truncated           | "is an instruction that the end of the image cuts short"
  invalid             | "is not an instruction"
}

pub fn Instruction.next(self) -> u32 { @address +% u32(@size) }

// Returns the register that has the target, if this is an indirect jump or call.
pub fn Instruction.indirect_register(self) -> Register? {
  if @operation is :indirect_jump(register) | :indirect_call(register) { register } else { none }
}

// Whether the operation may do anything but go on to the next instruction.
pub table transfers_control(operation: Operation) -> Bool {
  :halt or :ret or :branch(_, _) or :jump(_) or :call(_)                   => true
  :indirect_jump(_) or :indirect_call(_)                                   => true
  :nop or :push(_) or :pop(_) or :input(_, _) or :output(_, _)             => false
  :compute(_, _, _) or :compare(_, _) or :load(_, _, _) or :store(_, _, _) => false
}

pub fn decode(image: Image, address: u32) -> Instruction fails Undecodable {
  // An instruction starts where it was asked for, and all of its bytes are in the image.
  claim if succeeds {
    result.address == address
      and image.base <= address
      and Int(address) + result.size <= image.base + image.bytes.size
  }

  offset = image.offset_of(address) else fail :outside
  opcode = image.bytes[offset]
  size = size_of(opcode) else fail :invalid
  if size > image.bytes.size - offset { fail :truncated }

  operands = image.bytes[offset + 1..offset + size]
  operation = operation_of(opcode, operands, address +% u32(size)) else fail :invalid
  Instruction { address, size, operation }
}

table size_of(opcode: u8) -> InstructionSize? {
  0x01..=0x03 or 0x08..=0x27                => 1
  0x28..=0x37 or 0x40..=0x49                => 2
  0x80..=0x89 or 0xa0 or 0xa2               => 2
  0x50..=0x59 or 0x70..=0x72 or 0x78..=0x7a => 3
  0x90..=0x99 or 0xa1 or 0xa3               => 5
  0x60..=0x69 or 0x74..=0x76 or 0x7c..=0x7e => 6
  else                                      => none
}

// `operands` is the rest of the instruction, and `next` is the address that follows it.
fn operation_of(opcode: u8, operands: [u8], next: u32) -> Operation? {
  register: Register = opcode & 7
  match opcode {
    0x01 => :nop
    0x02 => :halt
    0x03 => :ret
    0x08..=0x0f => :push(register)
    0x10..=0x17 => :pop(register)
    0x18..=0x1f => :indirect_jump(register)
    0x20..=0x27 => :indirect_call(register)
    0x28..=0x2f => :input(register, port: try operands.first())
    0x30..=0x37 => :output(register, port: try operands.first())
    0x40..=0x4f => {
      pair = try operands.first()
      arithmetic(opcode, try Register.of(pair >> 4), :register(try Register.of(pair & 15)))
    }
    0x50..=0x6f => {
      left = try Register.of(try operands.first())
      arithmetic(opcode, left, :number(try number_in(operands[1..])))
    }
    0x70..=0x7f => memory_access(opcode, operands)
    0x80..=0x9f => :branch(try Condition.all.get(opcode & 15), next +% try number_in(operands))
    0xa0 | 0xa1 => :jump(next +% try number_in(operands))
    0xa2 | 0xa3 => :call(next +% try number_in(operands))
    else => none
  }
}

fn arithmetic(opcode: u8, left: Register, right: Operand) -> Operation? {
  if opcode & 15 == 9 { return :compare(left, right) }
  :compute(try Operator.all.get(opcode & 15), left, right)
}

fn memory_access(opcode: u8, operands: [u8]) -> Operation? {
  width = try Width.all.get(opcode & 3)
  pair = try operands.first()
  register = try Register.of(pair >> 4)
  base: Register? = if pair & 15 == 8 { none } else { try Register.of(pair & 15) }
  place = Place { base, displacement: try number_in(operands[1..]) }
  if opcode < 0x78 { :load(width, register, place) } else { :store(width, register, place) }
}

// Reads the number that ends an instruction, which is one signed byte or four bytes.
fn number_in(bytes: [u8]) -> u32? {
  if bytes is [byte] { u32.wrap(i8.wrap(byte)) } else { bytes.le32(0) }
}
