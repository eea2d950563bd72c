// Remembers which numbers were worked out from which, so that a later check of an index also bounds
// what has already been made from it.
//
// A link only leads from a number to what was made from it. A check of the result says nothing of
// the source, and a source that changes loses its links.
import ./holder { Holder, HolderSet, Numbers, differ_only_at, holder_count, is_in }
import ./machine { Operator, result_of }

// Multiplies by `factor`, and then adds `addend`.
pub data Scale { factor: u32 = 1, addend: u32 = 0 }

pub spec fn Scale.applied_to(self, number: u32) -> u32 { number *% @factor +% @addend }

// What an operator does to its left operand, if that's to scale it or add to it.
pub fn Scale.of(operator: Operator, right: u32) -> Scale? {
  claim if result is some(scale) {
    every left: u32 { scale.applied_to(left) == result_of(operator, left, right) }
  }

  match operator {
    :add => Scale { addend: right }
    :subtract => Scale { addend: 0 -% right }
    :shift_left => Scale { factor: u32(1) << (right & 31) }
    :multiply => Scale { factor: right }
    :move | :bit_and | :bit_or | :bit_xor | :shift_right => none
  }
}

fn Scale.then(self, next: Scale) -> Scale {
  claim every number: u32 {
    result.applied_to(number) == next.applied_to(@applied_to(number))
  }

  Scale { factor: @factor *% next.factor, addend: @addend *% next.factor +% next.addend }
}

pub data Link { source: Holder, target: Holder, scale: Scale }

pub spec fn Link.holds(self, numbers: Numbers) -> Bool {
  numbers[@target] == @scale.applied_to(numbers[@source])
}

// There's at most one link between two holders, and a chain has a link for each pair in it.
pub data Links { all: List<Link> = [] }

pub spec fn Links.hold(self, numbers: Numbers) -> Bool {
  every link in @all { link.holds(numbers) }
}

// The links that `target` would have if it were made from `origin`. `equals` is the holders that
// have the origin's number.
pub fn Links.leading_to(
  self,
  target: Holder,
  origin: Holder,
  equals: HolderSet,
  scale: Scale,
) -> List<Link> {
  claim every link in result { link.target == target and link.source != target }
  claim every numbers: Numbers {
    if @hold(numbers) and every holder in Holder(0)..holder_count {
      if is_in(equals, holder) { numbers[holder] == numbers[origin] }
    } {
      every link in result {
        link.scale.applied_to(numbers[link.source]) == scale.applied_to(numbers[origin])
      }
    }
  }

  var links = List<Link>()
  for link in @all {
    if link.target == origin and link.source != target {
      links.push(Link { source: link.source, target, scale: link.scale.then(scale) })
    }
  }

  for source in Holder(0)..holder_count {
    if is_in(equals, source) and source != target { links.push(Link { source, target, scale }) }
  }

  links
}

// Notes that a holder has been overwritten.
pub fn Links.forget(edit self, holder: Holder) {
  claim every before: Numbers, after: Numbers {
    if (old self).hold(before) and differ_only_at(holder, before, after) { @hold(after) }
  }

  @all.retain(link => link.source != holder and link.target != holder)
}

// Gives a holder that has no links those of the one that it's a copy of.
pub fn Links.share(edit self, to: Holder, original: Holder) {
  claim every numbers: Numbers {
    if (old self).hold(numbers) and numbers[to] == numbers[original] { @hold(numbers) }
  }

  for index in 0..@all.size {
    link = @all[index]
    if link.source == original { @all.push(Link { ..link, source: to }) }
    if link.target == original { @all.push(Link { ..link, target: to }) }
  }
}

// Keeps the links that another path has too. Returns whether any were lost.
pub fn Links.merge(edit self, other: Links) -> Bool {
  claim every numbers: Numbers {
    if (old self).hold(numbers) or other.hold(numbers) { @hold(numbers) }
  }

  claim result or self == old self

  if self == other { return false }
  size = @all.size
  @all.retain(link => other.all.has(link))
  @all.size < size
}
