// The places whose numbers are tracked: the registers, and the number that the flags are about.
import ./machine { register_count }

pub const holder_count = register_count + 1

pub type Holder = u8 where it < holder_count

// What the latest `cmp` compared with a constant. It's kept apart from its register, since that may
// change before the branch.
pub const compared: Holder = register_count

// The number that each holder has, at one moment of a run.
pub type Numbers = [u32; holder_count]

pub spec fn replaced(numbers: Numbers, holder: Holder, number: u32) -> Numbers {
  var after = numbers
  after[holder] = number
  after
}

pub spec fn differ_only_at(holder: Holder, before: Numbers, after: Numbers) -> Bool {
  every other in 0..holder_count { other == holder or after[other] == before[other] }
}

// A bit for each holder.
pub type HolderSet = u16

pub fn only(holder: Holder) -> HolderSet { u16(1) << holder }

pub fn is_in(set: HolderSet, holder: Holder) -> Bool { set & only(holder) != 0 }

// Which holders have something in common. By default, none do.
pub type Groups { others: [HolderSet; holder_count] = [0; holder_count] }

Groups is Equal

pub const ungrouped = Groups {}

// Whether the holders in each group have the same number.
pub spec fn Groups.agree(self, numbers: Numbers) -> Bool {
  every a in 0..holder_count {
    every b in Holder(0)..holder_count {
      if is_in(@others[a], b) { numbers[a] == numbers[b] }
    }
  }
}

// A holder's group, which includes it.
pub fn Groups.of(self, holder: Holder) -> HolderSet { @others[holder] | only(holder) }

pub fn Groups.leave(edit self, holder: Holder) {
  claim every before: Numbers, after: Numbers {
    if (old self).agree(before) and differ_only_at(holder, before, after) { @agree(after) }
  }

  for edit others in @others { others &= ~only(holder) }
  @others[holder] = 0
}

// Moves a holder to the group of another.
pub fn Groups.follow(edit self, holder: Holder, leader: Holder) {
  require holder != leader
  claim every before: Numbers, after: Numbers {
    if (old self).agree(before)
        and differ_only_at(holder, before, after)
        and after[holder] == before[leader] {
      @agree(after)
    }
  }

  @leave(holder)
  group = @of(leader)
  @others[holder] = group
  for member in Holder(0)..holder_count {
    if is_in(group, member) { @others[member] |= only(holder) }
  }
}

// Parts the holders that another path has apart. Returns whether there were any.
pub fn Groups.merge(edit self, other: Groups) -> Bool {
  claim every numbers: Numbers {
    if (old self).agree(numbers) or other.agree(numbers) { @agree(numbers) }
  }

  claim result or self == old self

  if self == other { return false }
  before = @others
  for holder in 0..holder_count { @others[holder] &= other.others[holder] }
  @others != before
}
