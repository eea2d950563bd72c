// Runs a Wren program, for the tests to compare the analysis with. It's written from MACHINE.md,
// and shares only the decoder with the program.
import random
import ./image { Image }
import ./machine { Condition, Instruction, Operand, Operator, Place }

// The numbers at which a shift, a sign, a width or an encoding changes.
pub const landmarks: List<u32> = [0, 32, 0x80, 0x100, 0x1_0000, 0x8000_0000, 0xffff_ff80]

// The instruction at `reader` loaded `size` bytes from `address`.
pub data Load { reader: u32, address: u32, size: Int }

pub data Machine {
  rng: random.Rng,
  registers: [u32; 8] = [0; 8],
  compared: (u32, u32) = (0, 0),
  stack: List<u32> = [],
  stored: Map<u32, u8> = Map(),
  loads: List<Load> = [],
}

pub fn Machine.new(seed: Int) -> Machine {
  var machine = Machine { rng: random.new(seed) }
  machine.scramble()
  machine
}

// Does what unknown code might.
pub fn Machine.scramble(edit self) {
  for register in 0..8 { @registers[register] = @any_number() }
  @compared = (@any_number(), @any_number())
  @stack.clear()
  @stored.clear()
}

// Returns the address that a jump or a call goes to, or else the next instruction's. The caller
// keeps the return stack.
pub fn Machine.run(edit self, image: Image, instruction: Instruction) -> u32 {
  match instruction.operation {
    :push(register) => @stack.push(@registers[register])
    :pop(register) => @registers[register] = @stack.pop() else @any_number()
    :input(register, _) => @registers[register] = @any_number()
    :compute(operator, left, right) =>
      @registers[left] = result_of(operator, @registers[left], @operand(right))
    :compare(left, right) => @compared = (@registers[left], @operand(right))
    :load(width, register, place) => {
      @loads.push(Load { reader: instruction.address, address: @address(place), size: width.size })
      @registers[register] = @load(image, @address(place), width.size)
    }
    :store(width, register, place) => for index in 0..width.size {
      @stored[@address(place) +% u32(index)] = @registers[register].le_bytes()[index]
    }
    :branch(condition, target) => if @holds(condition) { return target }
    :jump(target) | :call(target) => return target
    :indirect_jump(register) | :indirect_call(register) => return @registers[register]
    :nop | :halt | :ret | :output(_, _) => {}
  }

  instruction.address +% u32(instruction.size)
}

// Returns the addresses of those of its bytes that are in the image.
pub fn Load.bytes_in(self, image: Image) -> List<u32> {
  List
    .filled_by(@size, index => @address +% u32(index))
    .filter(address => address -% image.base < image.bytes.size)
}

pub fn Machine.holds(self, condition: Condition) -> Bool {
  (left, right) = @compared
  match condition {
    :equal => left == right
    :not_equal => left != right
    :below => left < right
    :above_or_equal => left >= right
    :below_or_equal => left <= right
    :above => left > right
    :less => i32.wrap(left) < i32.wrap(right)
    :greater_or_equal => i32.wrap(left) >= i32.wrap(right)
    :less_or_equal => i32.wrap(left) <= i32.wrap(right)
    :greater => i32.wrap(left) > i32.wrap(right)
  }
}

fn result_of(operator: Operator, left: u32, right: u32) -> u32 {
  match operator {
    :move => right
    :add => left +% right
    :subtract => left -% right
    :bit_and => left & right
    :bit_or => left | right
    :bit_xor => left ^ right
    :shift_left => left <<% (right % 32)
    :shift_right => left >> (right % 32)
    :multiply => left *% right
  }
}

fn Machine.operand(self, operand: Operand) -> u32 {
  match operand {
    :register(register) => @registers[register]
    :number(number) => number
  }
}

fn Machine.address(self, place: Place) -> u32 {
  (place.base.map(base => @registers[base]) else 0) +% place.displacement
}

// The image hides whatever was stored at its addresses.
fn Machine.load(edit self, image: Image, address: u32, size: Int) -> u32 {
  var number = u32(0)
  for index in reverse 0..size {
    at = address +% u32(index)
    byte = image.bytes.get(at -% image.base) else @stored.get(at) else u8.wrap(@any_number())
    number = (number << 8) | byte
  }

  number
}

// Most are on either side of the limits that the tests' programs check.
fn Machine.any_number(edit self) -> u32 {
  if @rng.chance(0.1) { return u32.wrap(@rng.next()) }
  landmark = if @rng.chance(0.6) { 0 } else { landmarks[@rng.below(landmarks.size)] }
  landmark +% u32.wrap(@rng.below(10) - 3)
}
