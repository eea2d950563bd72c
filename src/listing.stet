// Reads and writes addresses, and writes instructions in the notation of MACHINE.md.
import ./machine { Operand, Operation, Place }

pub fn address_text(address: u32) -> Text { "0x{address.hex(8)}" }

// An address is decimal, or hex after `0x`.
pub fn parse_address(text: Str) -> u32? {
  lower = text.lower_ascii()
  number = if lower.strip_prefix("0x") is some(hex) {
    hex.parse_digits(16)
  } else {
    lower.parse_digits(10)
  }

  u32.of(try number)
}

pub fn operation_text(operation: Operation) -> Text {
  match operation {
    :nop => "nop"
    :halt => "halt"
    :ret => "ret"
    :push(register) => "push r{register}"
    :pop(register) => "pop r{register}"
    :input(register, port) => "in r{register}, {port}"
    :output(register, port) => "out r{register}, {port}"
    :compute(operator, left, right) => "{operator.mnemonic} r{left}, {operand_text(right)}"
    :compare(left, right) => "cmp r{left}, {operand_text(right)}"
    :load(width, register, place) => "ld{width.suffix} r{register}, [{place_text(place)}]"
    :store(width, register, place) => "st{width.suffix} r{register}, [{place_text(place)}]"
    :branch(condition, target) => "{condition.mnemonic} {address_text(target)}"
    :jump(target) => "jmp {address_text(target)}"
    :call(target) => "call {address_text(target)}"
    :indirect_jump(register) => "jmp r{register}"
    :indirect_call(register) => "call r{register}"
  }
}

fn operand_text(operand: Operand) -> Text {
  match operand {
    :register(register) => "r{register}"
    :number(number) => number_text(number)
  }
}

fn place_text(place: Place) -> Text {
  base = place.base else return address_text(place.displacement)
  if place.displacement == 0 { return "r{base}" }
  displacement = number_text(place.displacement)
  if displacement.starts_with("-") { "r{base}{displacement}" } else { "r{base}+{displacement}" }
}

// A small number is likely a count, so it's in decimal. Any other is likely an address or a mask.
fn number_text(number: u32) -> Text {
  signed = i32.wrap(number)
  if -256 < signed < 256 { "{signed}" } else { "0x{number.hex(1)}" }
}
