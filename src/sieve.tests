// Holes in the lowest two to four bits, so that every entry can be tried.
type Bits = u8 where 2 <= it <= 4
data Drawn { bits: Bits, a: u8, b: u8 }
type Few = List<Drawn> where it.size <= 4

fn Drawn.hole(self) -> Hole {
  mask = (u32(1) << @bits) - 1
  Hole { lost_bits: 32 - @bits, low: min(@a & mask, @b & mask), high: max(@a & mask, @b & mask) }
}

fn sieve_of(drawn: [Drawn]) -> Sieve {
  nothing_ruled_out.with(drawn.map(each => each.hole())) else panic("so few holes always fit")
}

test "a sieve rules out just what its holes have, in any order" (drawn: Few) {
  expect sieve_of(drawn) == sieve_of(drawn.reversed())
  for entry in u32(0)..32 {
    expect sieve_of(drawn).rules_out(entry) == drawn.any(each => each.hole().has(entry))
  }
}

test "two sieves have in common just what both rule out" (a: Few, b: Few) {
  (ours, theirs) = (sieve_of(a), sieve_of(b))
  expect ours.common(ours) == ours

  // Holes of different widths may overlap in too many places.
  if (a + b).all(each => each.bits == (a + b)[0].bits) { expect ours.common(theirs) is not none }
  both = ours.common(theirs) else return
  for entry in u32(0)..32 {
    expect both.rules_out(entry) == (ours.rules_out(entry) and theirs.rules_out(entry))
  }
}

test "holes that touch count as one, and a ninth is too many" {
  singles = List.filled_by(18, n => Hole { lost_bits: 0, low: u32(n), high: u32(n) })
  apart = singles.filter(hole => hole.low % 2 == 0)
  expect nothing_ruled_out.with(singles)?.holes.size == 1
  expect nothing_ruled_out.with(apart[..8]) is not none and nothing_ruled_out.with(apart) is none
}
