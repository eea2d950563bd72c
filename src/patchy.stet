// Ranges that have met with a gap between them. The paths that a comparison has split may come back
// in any order, so a later one may still fill the gap.
import ./span { Span }

// Some of the numbers of `hull`. All are there but those between the two ends of the gap, which
// count from its first number.
pub data Patchy { hull: Span, gap_after: u32 = 0, gap_before: u32 = 0 }

pub fn Patchy.has_gap(self) -> Bool { @gap_after != @gap_before }

// Several gaps count as one, from the first to the last. Returns none if there'd be no bounds left.
pub fn Patchy.join(self, other: Patchy) -> Patchy? {
  claim if result is some(both) {
    every number: u32 {
      if @hull.has(number) or other.hull.has(number) { both.hull.has(number) }
    }
  }

  hull = try @hull.hull(other.hull)
  if hull.is_unbounded() { return none }

  // A span that goes all the way around has no ends to make a new hull from.
  is_new = hull != @hull and hull != other.hull
  if is_new and (@hull.is_unbounded() or other.hull.is_unbounded()) { return none }

  var gap_after = Int(hull.length), gap_before = 0
  for ours in @gaps_in(hull) {
    for theirs in other.gaps_in(hull) {
      after = max(ours.0, theirs.0)
      before = min(ours.1, theirs.1)
      if before - after > hull.step {
        gap_after = min(gap_after, after)
        gap_before = max(gap_before, before)
      }
    }
  }

  if gap_before == 0 { return Patchy { hull } }
  Patchy { hull, gap_after: u32(gap_after), gap_before: u32(gap_before) }
}

// Where this lacks numbers of a wider span: before it, inside it and after it.
fn Patchy.gaps_in(self, wider: Span) -> [(Int, Int); 3] {
  first = Int(@hull.first -% wider.first)
  last = first + @hull.length
  inside = if @hull.step == wider.step {
    (first + @gap_after, first + @gap_before)
  } else {
    (first, last)
  }

  [(0, first), inside, (last, Int(wider.length))]
}
