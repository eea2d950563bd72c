// Carries what's known about the registers along the edges of a Flow, until nothing changes.
//
// Only the start of each straight run, its anchor, stores the registers. The Flow may gain edges
// between calls of `settle`, and then only the runs that they change are walked again.
import ./byte_map { DataRead }
import ./flow { Flow }
import ./image { Image }
import ./machine { Instruction }
import ./registers { Growth, Registers, nothing_known }
import ./targets { Target }

// A run also ends at each multiple of this, so that an edge into the middle of a long block costs
// only a short walk.
const max_run_size = 256

// A step is an instruction or an edge that's walked. Each register can widen in turn, and so have
// all the code walked a hundred times. After this many steps, an anchor that changes forgets
// everything, and so can't change again. So does a run whose registers are a burden.
const steps_per_megabyte = 96 << 20

pub fn steps_allowed(image: Image) -> Int { steps_per_megabyte * image.megabytes() }

// `registers` holds on every path to the address that has been walked.
type Anchor {
  address: u32,
  registers: Registers,
  growth: Growth = Growth {},
  is_queued: Bool = false,
}

const no_anchor = u32.max_value()

pub type Tracker {
  pub readonly steps_left: Int,
  base: u32,
  anchors: List<Anchor> = [],
  anchor_by_offset: List<u32>,  // The run that each instruction was in when it was last walked.
  queue: Heap<Turn> = Heap(),
}

// Taking the lowest address first usually walks a run just once. A run whose registers are
// provisional is put off until the rest are done, since what it passes on can't be taken back.
data Turn { is_put_off: Bool, address: u32 }

Turn is Ordered

// An indirect jump or call, and what its register may hold.
pub data Site { instruction: Instruction, target: Target }

pub fn Tracker.new(flow: Flow, steps_left: Int) -> Tracker {
  anchor_by_offset = List.filled(flow.image.bytes.size, no_anchor)
  Tracker { steps_left, base: flow.image.base, anchor_by_offset }
}

pub fn Tracker.is_exhausted(self) -> Bool { @steps_left < 0 }

// Notes that control can get to an address with anything in the registers.
pub fn Tracker.enter(edit self, flow: Flow, address: u32) { @arrive(flow, address, nothing_known) }

// Has an indirect jump pass its registers on again, after it has gained targets.
pub fn Tracker.revisit(edit self, site: u32) { @enqueue(@anchor_by_offset[site - @base]) }

// Returns the sites that are new or may have changed, in order of address.
pub fn Tracker.settle(edit self, flow: Flow) -> List<Site> {
  var sites = List<u32>()
  while @queue.pop((a, b) => a < b) is some(turn) {
    index = @anchor_by_offset[turn.address - @base]
    if not turn.is_put_off and @anchors[index].registers.is_provisional() {
      @queue.push(Turn { ..turn, is_put_off: true }, (a, b) => a < b)
      continue
    }

    last = @walk(flow, index)
    if last.indirect_register() is not none { sites.push(last.address) }
  }

  sites.sort()
  sites.dedup()
  sites.map(address => {
    instruction = flow.instruction_at(address)
    register = instruction.indirect_register() else panic("only indirect ones were kept")
    anchor = @anchors[@anchor_by_offset[address - @base]]
    Site { instruction, target: anchor.registers.target(flow.image, register) }
  })
}

// Returns the loads from the image whose address is the same on every path.
pub fn Tracker.fixed_reads(self, flow: Flow) -> List<DataRead> {
  var reads = List<DataRead>()
  for anchor in @anchors {
    var registers = copy anchor.registers
    _ = step_through_run(flow, anchor.address, edit registers, (instruction, before) => {
      if instruction.operation is :load(width, _, place)
          and before.address(place, width).number(flow.image) is some(address) {
        add_read(edit reads, flow.image, DataRead { address, width, reader: instruction.address })
      }
    })
  }

  reads
}

// A load across an end of the image still reads the bytes that are inside it.
fn add_read(edit reads: List<DataRead>, image: Image, read: DataRead) {
  if image.load(read.address, read.width) is not none { return reads.push(read) }
  for index in 0..read.width.size {
    address = read.address +% u32(index)
    if image.has(address) { reads.push(DataRead { ..read, address, width: :byte }) }
  }
}

// Steps through a run, passes the registers to its successors, and returns its last instruction.
fn Tracker.walk(edit self, flow: Flow, index: u32) -> Instruction {
  @anchors[index].is_queued = false
  var registers = copy @anchors[index].registers
  last = step_through_run(flow, @anchors[index].address, edit registers, (instruction, _) => {
    @anchor_by_offset[instruction.address - @base] = index
    @steps_left -= 1
  })

  var burden = registers.burden()
  if burden > 0 and @is_exhausted() {
    registers = nothing_known
    burden = 0
  }

  flow.each_edge(last, (kind, target) => {
    // The Flow reports these as fresh starts.
    if kind is :call | :resume { return }
    @steps_left -= burden
    :branch(condition, _) = last.operation else return @arrive(flow, target, registers)
    if not registers.has_comparison() { return @arrive(flow, target, registers) }
    var narrowed = copy registers
    narrowed.assume(flow.image, if kind is :jump { condition } else { condition.negated() })
    @arrive(flow, target, narrowed)
  })

  last
}

fn Tracker.arrive(edit self, flow: Flow, address: u32, registers: Registers) {
  if not flow.is_instruction(address) { return }
  @steps_left -= 1
  index = @anchor_by_offset[address - @base]
  if index != no_anchor and @anchors[index].address == address {
    edit anchor = @anchors[index]
    if not anchor.registers.merge(flow.image, registers, edit anchor.growth) { return }
    if @is_exhausted() { @anchors[index].registers = nothing_known }
    @enqueue(index)
    return
  }

  // If this splits a run, its first part has to pass its registers to the new anchor.
  if index != no_anchor { @enqueue(index) }
  new_index = u32(@anchors.size)
  @anchors.push(Anchor { address, registers })
  @anchor_by_offset[address - @base] = new_index
  @enqueue(new_index)
}

fn Tracker.enqueue(edit self, index: u32) {
  edit anchor = @anchors[index]
  if anchor.is_queued { return }
  anchor.is_queued = true
  @queue.push(Turn { is_put_off: false, address: anchor.address }, (a, b) => a < b)
}

// Visits each instruction with the registers before it, and returns the last one.
//
// An indirect jump or call is a run by itself, so that what its register may hold is stored.
fn step_through_run(
  flow: Flow,
  start: u32,
  edit registers: Registers,
  visit: fn(Instruction, Registers),
) -> Instruction {
  var instruction = flow.instruction_at(start)
  loop {
    visit(instruction, registers)
    registers.apply(flow.image, instruction.operation)
    if flow.ends_block(instruction) { return instruction }
    next = flow.instruction_at(instruction.next())
    is_at_boundary = next.address / max_run_size != start / max_run_size
    if is_at_boundary or next.indirect_register() is not none { return instruction }
    instruction = next
  }
}
