// The places whose numbers are tracked: the registers, and the number that the flags are about.
import ./machine { register_count }

pub const holder_count = register_count + 1

pub type Holder = u8 where it < holder_count

// What the latest `cmp` compared with a constant. It's kept apart from its register, since that may
// change before the branch.
pub const compared: Holder = register_count

// The number that each holder has, at one moment of a run.
pub type Numbers = [u32; holder_count]

// A bit for each holder.
pub type HolderSet = u16

pub fn only(holder: Size) -> HolderSet { u16(1) << holder }

pub fn is_in(set: HolderSet, holder: Size) -> Bool { set & only(holder) != 0 }
