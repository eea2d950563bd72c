// The entries of a table that comparisons have ruled out.
//
// A sieve is always exact. An entry that it forgot would be followed, and whatever that leads to
// would be called code, so an operation that can't be exact returns none.
import ./span { Shift }

// The entries that are from `low` to `high` without their top `lost_bits`. A comparison of an entry
// that has been shifted left can't see those.
pub data Hole { lost_bits: Shift, low: u32, high: u32 }
  where low <= high <= u32.max_value() >> lost_bits

Hole is Ordered

pub fn Hole.has(self, entry: u32) -> Bool { @low <= @kept(entry) <= @high }

fn Hole.kept(self, entry: u32) -> u32 { entry & (u32.max_value() >> @lost_bits) }

// A range and two single numbers make at most four holes. The rest leave room for comparisons whose
// two sides meet again.
const max_holes = 8

// The holes are sorted, and no two touch.
pub type Sieve { holes: List<Hole> = [] }

Sieve is Equal

pub const nothing_ruled_out = Sieve {}

pub fn Sieve.size(self) -> Size { @holes.size }

pub fn Sieve.rules_out(self, entry: u32) -> Bool { @holes.any(hole => hole.has(entry)) }

// Rules out more entries. Returns none if there'd be too many holes.
pub fn Sieve.with(self, holes: [Hole]) -> Sieve? {
  claim if result is some(wider) {
    every entry: u32 {
      wider.rules_out(entry) == (@rules_out(entry) or holes.any(hole => hole.has(entry)))
    }
  }

  var sieve = copy self
  for hole in holes { sieve.add(hole) }

  if sieve.holes.size > max_holes { none } else { sieve }
}

// Rules out the entries that both do. Returns none if there'd be too many holes.
pub fn Sieve.common(self, other: Sieve) -> Sieve? {
  claim if result is some(both) {
    every entry: u32 {
      both.rules_out(entry) == (@rules_out(entry) and other.rules_out(entry))
    }
  }

  // Most holes are the same on both paths, and only the rest have to be tried in pairs.
  shared = @holes.filter(hole => other.covers(hole)) + other.holes.filter(hole => @covers(hole))
  ours = @holes.filter(hole => not other.covers(hole))
  theirs = other.holes.filter(hole => not @covers(hole))
  nothing_ruled_out.with(shared + try overlaps(ours, theirs))
}

fn overlaps(ours: [Hole], theirs: [Hole]) -> List<Hole>? {
  claim if result is some(holes) {
    every entry: u32 {
      any_has(holes, entry) == (any_has(ours, entry) and any_has(theirs, entry))
    }
  }

  var holes = List<Hole>()
  for row, a in ours {
    for column, b in theirs {
      invariant every entry: u32 {
        any_has(holes, entry)
          == ((any_has(ours[..row], entry) and any_has(theirs, entry))
            or (a.has(entry) and any_has(theirs[..column], entry)))
      }

      holes.append(try if a.lost_bits <= b.lost_bits { a.overlap(b) } else { b.overlap(a) })
    }
  }

  holes
}

spec fn any_has(holes: [Hole], entry: u32) -> Bool {
  any hole in holes { hole.has(entry) }
}

fn Sieve.add(edit self, hole: Hole) {
  claim every entry: u32 {
    @rules_out(entry) == ((old self).rules_out(entry) or hole.has(entry))
  }

  var merged = hole
  for done, each in @holes {
    invariant merged.lost_bits == hole.lost_bits
      and merged.low <= hole.low
      and hole.high <= merged.high
    invariant every entry: u32 {
      merged.has(entry)
        == (hole.has(entry) or any met in @holes[..done] { met.touches(hole) and met.has(entry) })
    }

    if each.touches(hole) {
      merged = Hole { ..hole, low: min(merged.low, each.low), high: max(merged.high, each.high) }
    }
  }

  @holes.retain(each => not each.touches(hole))
  @holes.insert(@holes.count(each => each < merged), merged)
}

fn Sieve.covers(self, hole: Hole) -> Bool {
  @holes.any(
    each => each.lost_bits == hole.lost_bits and each.low <= hole.low and hole.high <= each.high
  )
}

fn Hole.touches(self, other: Hole) -> Bool {
  @lost_bits == other.lost_bits and Int(max(@low, other.low)) - min(@high, other.high) <= 1
}

// The entries that are in both. The hole with fewer bits comes again for each value of the bits
// that it lacks. Returns none if this one runs through too many of those.
fn Hole.overlap(self, coarse: Hole) -> List<Hole>? {
  require @lost_bits <= coarse.lost_bits
  claim if result is some(holes) {
    every entry: u32 { any_has(holes, entry) == (@has(entry) and coarse.has(entry)) }
  }

  period = 1 << (32 - coarse.lost_bits)
  (first, last) = (@low / period, @high / period)
  if last - first > max_holes { return none }

  var holes = List<Hole>()
  for turn in first..last + 1 {
    invariant every entry: u32 {
      any_has(holes, entry) == (@has(entry) and coarse.has(entry) and @kept(entry) / period < turn)
    }

    prove every entry: u32 {
      (turn * period + coarse.low <= @kept(entry) <= turn * period + coarse.high)
        == (coarse.has(entry) and @kept(entry) / period == turn)
    } by {
      prove coarse.kept(entry) == @kept(entry) % period by bits
      in_turn(@kept(entry), period, turn, coarse.low, coarse.high)
    }

    low = max(turn * period + coarse.low, @low)
    high = min(turn * period + coarse.high, @high)
    if low <= high {
      holes.push(Hole { lost_bits: @lost_bits, low: u32(low), high: u32(high) })
    }
  }

  holes
}

proof fn in_turn(number: Int, period: Int, turn: Int, low: Int, high: Int) {
  require number >= 0, turn >= 0, 0 <= low <= high < period
  claim (turn * period + low <= number <= turn * period + high)
    == (low <= number % period <= high and number / period == turn)
}
