// A comparison with a constant and its branch, which the tests put in a program's way.
import ./emulator { Machine }
import ./machine { Condition }

pub data Comparison { condition: Condition, limit: Int, is_limit_first: Bool }

// The limit goes in r5, so that it can be either operand.
pub fn Comparison.text(self, register: Str, target: Str) -> Text {
  operands = if @is_limit_first { "r5, {register}" } else { "{register}, r5" }
  "mov r5, {@limit}; cmp {operands}; {@condition.mnemonic} {target}; "
}

// Whether the emulator takes the branch, if the register has this number.
pub fn Comparison.is_taken(self, number: u32) -> Bool {
  var machine = Machine.new(0)
  limit = u32.wrap(@limit)
  machine.compared = if @is_limit_first { (limit, number) } else { (number, limit) }
  machine.holds(@condition)
}
