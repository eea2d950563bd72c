import ./assembler { assemble }
import ./span { Shift }
import ./value { Lookup, constant, unknown }

// The addresses from 0x1000 on, a power of two apart.
fn slots(count: u32, shift: Shift) -> Span {
  Span.between(0, count - 1).shifted_left(shift).plus(0x1000)
}

fn words(addresses: Span) -> Value { :loaded(Lookup { addresses, width: :word }) }

fn resolve(image: Image, register: Value) -> Resolution {
  var resolver = Resolver.new(image)
  resolver.resolve(image, register)
}

const pointers = assemble(".word b, a, b, 0x9000; a: ret; b: ret").image
const jumps = assemble("jmp.s a; jmp.s a; nop; a: ret").image

test "a constant is its own target" {
  expect resolve(pointers, constant(0x9000)) == :resolved([0x9000], none)
}

test "a table keeps its cases in order, and has each target once" {
  table = Table { slots: slots(3, 2), width: :word, cases: [0x1011, 0x1010, 0x1011] }
  expect resolve(pointers, words(slots(3, 2))) == :resolved([0x1010, 0x1011], table)
}

test "a single pointer may lead out of the image" {
  expect resolve(pointers, words(Span.single(0x100c))) is :resolved([0x9000], some(_))
}

test "a computed target is followed into a table of jumps" {
  expect resolve(jumps, :among(slots(2, 1))) is :resolved([0x1000, 0x1002], some(_))
}

test "a target that's neither a constant nor in a sound table is unresolved, with a reason" {
  expect resolve(pointers, unknown) == :unresolved(:unbounded)
  expect resolve(pointers, words(slots(4, 2))) == :unresolved(:bad_entry)
  expect resolve(pointers, words(slots(6, 2))) == :unresolved(:outside_image)
  expect resolve(pointers, words(Span.single(0x1010))) == :unresolved(:outside_image)
  expect resolve(pointers, words(slots(3, 1))) == :unresolved(:entries_overlap)
  expect resolve(jumps, :among(slots(3, 1))) == :unresolved(:not_jumps)
  expect resolve(jumps, :among(slots(3, 0))) == :unresolved(:not_jumps)
}

test "a table that was refused isn't read again" {
  var resolver = Resolver { entries_left: 100 }
  for _ in 0..3 {
    expect resolver.resolve(pointers, words(slots(4, 2))) == :unresolved(:bad_entry)
    expect resolver.entries_left == 96
  }

  expect resolver.resolve(pointers, words(slots(3, 2))) is :resolved(_, _)
}

test "when few entries are left to read, long tables are given up before short ones" {
  var resolver = Resolver { entries_left: 3 * largest_share }
  expect resolver.resolve(pointers, words(slots(3, 2))) is :resolved(_, _)
  expect resolver.resolve(pointers, words(slots(3, 2))) == :unresolved(:too_costly)
  expect resolver.resolve(jumps, :among(slots(2, 1))) is :resolved(_, _)
  expect resolver.entries_left == 3 * largest_share - 5
}
