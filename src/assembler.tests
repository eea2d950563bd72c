// An assembler for the tests, written from MACHINE.md. It shares no code with the decoder.
//
// Statements are separated by line ends or `;`, and `#` begins a comment. A statement may begin
// with `label:`. `.byte`, `.half` and `.word` emit numbers, and `.text` emits a word's letters. A
// number is a sum or a difference of literals and labels, without spaces. An instruction takes its
// short form if its number is a small literal, or if it's a jump or a call that ends with `.s`.
import ./image { Image }

const operators = ["mov", "add", "sub", "and", "or", "xor", "shl", "shr", "mul", "cmp"]
const conditions = ["jeq", "jne", "jb", "jae", "jbe", "ja", "jlt", "jge", "jle", "jgt"]
const accesses = ["ldb", "ldh", "ldw", "", "", "", "", "", "stb", "sth", "stw"]

pub data Program { image: Image, labels: Map<Text, u32> }

pub fn assemble(source: Str, base: u32 = 0x1000) -> Program {
  var assembler = Assembler { base }
  assembler.pass(source)
  assembler.are_labels_known = true
  assembler.pass(source)
  Program { image: Image { base, bytes: assembler.bytes }, labels: assembler.labels }
}

pub fn Program.at(self, label: Str) -> u32 { @labels.get(label) else panic("no label {label}") }

// Returns the label at an address, or else the address in hex.
pub fn Program.name(self, address: u32) -> Text {
  for label, each in @labels {
    if each == address { return label }
  }

  address.hex(1)
}

type Assembler {
  base: u32,
  bytes: List<u8> = [],
  labels: Map<Text, u32> = Map(),
  are_labels_known: Bool = false,
}

fn Assembler.pass(edit self, source: Str) {
  @bytes.clear()
  for line in source.lines() {
    for statement in line.cut('#').0.split(';') {
      (before, after) = statement.cut(':')
      if after is not none { @labels[before.trim()] = u32.wrap(@base + @bytes.size) }
      (mnemonic, operands) = (after else before).trim().cut(' ')
      @statement(mnemonic, (operands else "").split(',').map(operand => operand.trim()))
    }
  }
}

fn Assembler.statement(edit self, mnemonic: Str, operands: [Str]) {
  first = operands[0]
  match mnemonic {
    "" => {}
    ".byte" => for operand in operands { @bytes.push(u8.wrap(@number(operand))) }
    ".half" => for operand in operands { @bytes.put_le16(u16.wrap(@number(operand))) }
    ".word" => for operand in operands { @bytes.put_le32(u32.wrap(@number(operand))) }
    ".text" => @bytes.extend(first)
    "nop" => @bytes.push(0x01)
    "halt" => @bytes.push(0x02)
    "ret" => @bytes.push(0x03)
    "push" => @bytes.push(0x08 + register(first))
    "pop" => @bytes.push(0x10 + register(first))
    "jmp" if is_register(first) => @bytes.push(0x18 + register(first))
    "call" if is_register(first) => @bytes.push(0x20 + register(first))
    "in" => @bytes.extend([0x28 + register(first), u8(@number(operands[1]))])
    "out" => @bytes.extend([0x30 + register(first), u8(@number(operands[1]))])
    "jmp.s" => @short_jump(0xa0, first)
    "jmp" => @long_jump(0xa1, first)
    "call.s" => @short_jump(0xa2, first)
    "call" => @long_jump(0xa3, first)
    else => if operators.find(mnemonic) is some(operator) {
      @arithmetic(u8(operator), register(first), operands[1])
    } else if accesses.find(mnemonic) is some(access) {
      @access(0x70 + u8(access), register(first), operands[1].trim_chars(ascii_set("[]")))
    } else {
      condition = conditions.find(mnemonic.trim_suffix(".s")) else panic("what is {mnemonic}?")
      if mnemonic.ends_with(".s") {
        @short_jump(0x80 + u8(condition), first)
      } else {
        @long_jump(0x90 + u8(condition), first)
      }
    }
  }
}

fn Assembler.arithmetic(edit self, operator: u8, left: u8, right: Str) {
  if is_register(right) {
    @bytes.extend([0x40 + operator, left * 16 + register(right)])
  } else {
    @with_number(0x50 + operator, 0x60 + operator, left, right)
  }
}

fn Assembler.access(edit self, opcode: u8, left: u8, place: Str) {
  if is_register(place.first_bytes(2)) {
    @with_number(opcode, opcode + 4, left * 16 + register(place[..2]), "0{place[2..]}")
  } else {
    @with_number(opcode, opcode + 4, left * 16 + 8, place)
  }
}

fn Assembler.with_number(edit self, short_opcode: u8, long_opcode: u8, registers: u8, text: Str) {
  number = @number(text)
  if terms(text).all(term => term[0].is_digit()) and -128 <= number < 128 {
    @bytes.extend([short_opcode, registers, u8.wrap(number)])
  } else {
    @bytes.extend([long_opcode, registers])
    @bytes.put_le32(u32.wrap(number))
  }
}

fn Assembler.short_jump(edit self, opcode: u8, target: Str) {
  distance = @number(target) - (@base + @bytes.size + 2)
  if @are_labels_known and not (-128 <= distance < 128) { panic("{target} is too far") }
  @bytes.extend([opcode, u8.wrap(distance)])
}

fn Assembler.long_jump(edit self, opcode: u8, target: Str) {
  distance = @number(target) - (@base + @bytes.size + 5)
  @bytes.push(opcode)
  @bytes.put_le32(u32.wrap(distance))
}

fn Assembler.number(self, text: Str) -> Int {
  var sum = 0
  for term in text.replace("-", "+-").split('+') {
    if term.is_empty() { continue }
    sum += if term.strip_prefix("-") is some(rest) { -@term(rest) } else { @term(term) }
  }

  sum
}

fn Assembler.term(self, text: Str) -> Int {
  literal = if text.strip_prefix("0x") is some(hex) { hex.parse_digits(16) } else { text.to_int() }
  if literal is some(number) { return number }
  if @labels.get(text) is some(address) { return address }
  if @are_labels_known { panic("no label {text}") }
  0
}

fn terms(text: Str) -> List<Str> { text.split_in(ascii_set("+-")).filter(term => term != "") }

fn is_register(text: Str) -> Bool { text.size == 2 and text[0] == 'r' and text[1] is '0'..='7' }

fn register(text: Str) -> u8 {
  if not is_register(text) { panic("{text} isn't a register") }
  text[1] - '0'
}
