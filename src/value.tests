const rom = Image { base: 0x100, bytes: [3, 0, 5, 0, 7, 0, 0xff, 0xff] }
const index = Value.among(Span.between(0, 2))

fn halves(addresses: Value) -> Value { addresses.load(rom, :half) }

test "an index is scaled, added to a base and looked up" {
  addresses = compute(rom, :add, constant(0x100), compute(rom, :multiply, index, constant(2)))
  :loaded(lookup) = compute(rom, :subtract, halves(addresses).shifted_left(4), constant(1))
    else panic("the lookup was lost")
  expect lookup.addresses == Span.between(0, 2).shifted_left(1).plus(0x100)
  expect lookup.result_at(rom, 0x102) == 5 * 16 - 1
}

test "a load from one address in the image is a number, and one from elsewhere isn't" {
  expect halves(constant(0x104)).number(rom) == 7
  expect halves(constant(0x107)).number(rom) is none
  expect halves(constant(0x200)).number(rom) is none
  expect compute(rom, :add, halves(constant(0x104)), index) == :among(Span.between(7, 9))
}

test "numbers are computed as the machine does" (a: u32, b: u32, operator: Operator) {
  expected = match operator {
    :move => b
    :add => a +% b
    :subtract => a -% b
    :bit_and => a & b
    :bit_or => a | b
    :bit_xor => a ^ b
    :shift_left => a <<% (b % 32)
    :shift_right => a >> (b % 32)
    :multiply => a *% b
  }

  expect compute(rom, operator, constant(a), constant(b)).number(rom) == expected
}

test "lookups are joined only if they're of one table, and used alike" {
  table = halves(index.shifted_left(1).plus(0x100))
  expect table.join(halves(constant(0x102))) == table
  expect table.join(halves(constant(0x103))) == unknown
  expect table.join(table.plus(1)) == unknown
  expect table.join(constant(3)) == unknown
}

test "an entry that's shifted all the way out leaves only what was added to it" {
  expect halves(constant(0x200)).shifted_left(20).plus(3).shifted_left(12) == constant(3 << 12)
}
