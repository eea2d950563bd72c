// Finds the instructions that control can reach, and those from which it can get to a `ret`.
//
// Each answer needs the other, since the bytes after a call are reached only if the callee can
// return. So both start empty and only ever grow, and each edge is handled once for each of them.
// That's also why functions that only call each other are found never to return.
import ./image { Image }
import ./machine { Instruction, decode, transfers_control }
import ./targets { Resolution }
import ./waiters { Waiters }

pub type EdgeKind =
  | next    // to the following instruction
  | jump    // by a jump, or a branch that's taken
  | case    // by an indirect jump
  | call    // to a callee
  | resume  // to the instruction after a call, once the callee has returned

// What's known about the address of one byte. Each is a bit of `Flow.marks`.
table Mark        | bit: u8 {
  reached         | 1
  decoded         | 2
  starts_block    | 4
  starts_function | 8
  may_return      | 16
  resumes         | 32
}

// An instruction that has something to do once the address that it leads to may return.
data Waiter { offset: u32, is_call: Bool }

pub type Flow {
  pub readonly image: read Image,
  pub readonly resolutions: Map<u32, Resolution> = Map(),  // By the address of the jump or call.
  given: Map<u32, List<u32>> = Map(),                      // The targets of unresolved ones.
  marks: List<u8>,                                         // By offset.
  waiters: Waiters<Waiter>,
  undecoded: List<u32> = [],
  newly_returning: List<u32> = [],
  fresh_starts: List<u32> = [],
}

pub fn Flow.new(image: Image, entries: [u32]) -> Flow {
  size = image.bytes.size
  var flow = Flow { image, marks: List.filled(size, u8(0)), waiters: Waiters.new(size) }
  for entry in entries { flow.start_function(entry) }
  flow
}

// Follows edges until there's nothing more to learn. An indirect jump or call leads nowhere until
// it has been given a resolution.
pub fn Flow.settle(edit self) {
  loop {
    if @undecoded.pop() is some(offset) {
      @visit(offset)
    } else if @newly_returning.pop() is some(offset) {
      while @waiters.pop(offset) is some(waiter) { @wake(waiter) }
    } else {
      break
    }
  }
}

// Gives an indirect jump or call its targets. An unresolved one leads to any that are `given`,
// and since those may be incomplete, also to code that can't be seen. Nothing that was reached
// through an earlier resolution is taken back.
pub fn Flow.set_resolution(
  edit self,
  site: Instruction,
  take resolution: Resolution,
  given: [u32] = [],
) {
  require given.is_empty() or resolution is :unresolved(_)

  offset = site.address - @image.base
  is_call = site.operation is :indirect_call(_)
  addresses: [u32] = if resolution is :resolved(proven, _) { proven } else { given }
  for target in addresses {
    if is_call { @add_call(offset, target) } else { @add_jump(offset, target) }
  }

  if resolution is :unresolved(_) {
    if is_call { @resume_after(offset) } else { @set_returning(offset) }
  }

  if not given.is_empty() { @given[site.address] = given }
  @resolutions[site.address] = resolution
}

// Leaves out of a finished Flow what's only reached after calls that are taken not to come back.
// `comes_back` is asked about the callee of each `call` edge that's kept. Nothing else is judged
// again, so what's left has the same targets, and may return just if it did.
pub fn Flow.prune(edit self, entries: [u32], comes_back: fn(u32) -> Bool) {
  var kept = Flow.new(@image, entries)
  while kept.undecoded.pop() is some(offset) {
    if @has(offset, :may_return) { kept.mark(offset, :may_return) }
    if @has(offset, :decoded) { kept.copy_edges(self, offset, comes_back) }
  }

  @resolutions.retain((site, _) => kept.is_instruction(site))
  @marks = take kept.marks
}

// Returns the addresses found since the last call where nothing is known about the registers: the
// starts of functions, and where calls resume.
pub fn Flow.take_fresh_starts(edit self) -> List<u32> { replace(edit @fresh_starts, []) }

pub fn Flow.is_instruction(self, address: u32) -> Bool { @is_marked(address, :decoded) }

// Whether the address is reached in any way but from the one plain instruction that ends there.
pub fn Flow.starts_block(self, address: u32) -> Bool { @is_marked(address, :starts_block) }

pub fn Flow.ends_block(self, instruction: Instruction) -> Bool {
  next = instruction.next()
  transfers_control(instruction.operation) or @starts_block(next) or not @is_instruction(next)
}

// Whether the address is an entry point, or is called.
pub fn Flow.starts_function(self, address: u32) -> Bool { @is_marked(address, :starts_function) }

// Whether control that's at this address may get back to its caller.
pub fn Flow.may_return(self, address: u32) -> Bool { @is_marked(address, :may_return) }

pub fn Flow.is_unresolved(self, instruction: Instruction) -> Bool {
  instruction.indirect_register() is not none
    and @resolutions.get(instruction.address) is some(:unresolved(_))
}

// The address has to be one for which `is_instruction` holds.
pub fn Flow.instruction_at(self, address: u32) -> Instruction {
  decode(@image, address) catch _ { panic("this address was decoded before") }
}

// Calls `visit` for each place that control may go to from a reached instruction.
pub fn Flow.each_edge(self, instruction: Instruction, visit: fn(EdgeKind, u32)) {
  match instruction.operation {
    :halt | :ret => {}
    :indirect_jump(_) => for target in @targets_of(instruction) { visit(:case, target) }
    :indirect_call(_) => for target in @targets_of(instruction) { visit(:call, target) }
    :jump(target) => visit(:jump, target)
    :call(target) => visit(:call, target)
    :branch(_, target) => {
      visit(:jump, target)
      visit(:next, instruction.next())
    }
    else => visit(:next, instruction.next())
  }

  if @is_marked(instruction.address, :resumes) { visit(:resume, instruction.next()) }
}

fn Flow.targets_of(self, site: Instruction) -> [u32] {
  if @resolutions.get(site.address) is some(:resolved(addresses, _)) { return addresses }
  if @given.get(site.address) is some(addresses) { addresses } else { [] }
}

fn Flow.visit(edit self, offset: u32) {
  instruction = decode(@image, @image.base + offset) catch why {
    // The machine stops at an invalid instruction, but the rest of a truncated one is unknown.
    if why is :truncated { @set_returning(offset) }
    return
  }

  @mark(offset, :decoded)
  match instruction.operation {
    :halt | :indirect_jump(_) | :indirect_call(_) => {}
    :ret => @set_returning(offset)
    :jump(target) => @add_jump(offset, target)
    :call(target) => @add_call(offset, target)
    :branch(_, target) => {
      @add_jump(offset, target)
      @add_jump(offset, instruction.next())
    }
    else => @add_step(offset, instruction.next())
  }
}

// Reaches what an instruction leads to in a finished Flow, but for a `resume` that no callee needs.
fn Flow.copy_edges(edit self, whole: Flow, offset: u32, comes_back: fn(u32) -> Bool) {
  @mark(offset, :decoded)
  instruction = whole.instruction_at(@image.base + offset)
  var resumes = whole.is_unresolved(instruction)
  whole.each_edge(instruction, (kind, target) => {
    if kind is :call {
      may_return = whole.may_return(target) or not whole.image.has(target)
      if comes_back(target) and may_return { resumes = true }
      return @start_function(target)
    }

    if kind is :resume {
      if not resumes { return }
      @mark(offset, :resumes)
    }

    to = whole.image.offset_of(target) else return
    @reach(to)
    if transfers_control(instruction.operation) { @mark(to, :starts_block) }
  })
}

fn Flow.add_jump(edit self, from: u32, target: u32) {
  @add_step(from, target)
  if @image.offset_of(target) is some(to) { @mark(to, :starts_block) }
}

// Code outside the image is unknown, so here and in `add_call` it's assumed to be able to return.
fn Flow.add_step(edit self, from: u32, target: u32) {
  to = @image.offset_of(target) else return @set_returning(from)
  @reach(to)
  @wait_for(to, Waiter { offset: from, is_call: false })
}

fn Flow.add_call(edit self, from: u32, callee: u32) {
  to = @image.offset_of(callee) else return @resume_after(from)
  @start_function(callee)
  @wait_for(to, Waiter { offset: from, is_call: true })
}

fn Flow.start_function(edit self, address: u32) {
  offset = @image.offset_of(address) else return
  if @has(offset, :starts_function) { return }
  @fresh_starts.push(address)
  @reach(offset)
  @mark(offset, :starts_block)
  @mark(offset, :starts_function)
}

fn Flow.resume_after(edit self, call: u32) {
  if @has(call, :resumes) { return }
  @mark(call, :resumes)
  next = @instruction_at(@image.base + call).next()
  @fresh_starts.push(next)
  @add_jump(call, next)
}

fn Flow.reach(edit self, offset: Size) {
  if @has(offset, :reached) {
    // Even without a jump, two overlapping instructions can end at the same address.
    @mark(offset, :starts_block)
  } else {
    @mark(offset, :reached)
    @undecoded.push(u32(offset))
  }
}

fn Flow.set_returning(edit self, offset: u32) {
  if @has(offset, :may_return) { return }
  @newly_returning.push(offset)
  @mark(offset, :may_return)
}

fn Flow.wait_for(edit self, awaited: Size, waiter: Waiter) {
  if @has(awaited, :may_return) { @wake(waiter) } else { @waiters.add(awaited, waiter) }
}

fn Flow.wake(edit self, waiter: Waiter) {
  if waiter.is_call { @resume_after(waiter.offset) } else { @set_returning(waiter.offset) }
}

fn Flow.is_marked(self, address: u32, mark: Mark) -> Bool {
  @image.offset_of(address) is some(offset) and @has(offset, mark)
}

fn Flow.has(self, offset: Size, mark: Mark) -> Bool { @marks[offset] & mark.bit != 0 }

fn Flow.mark(edit self, offset: Size, mark: Mark) { @marks[offset] |= mark.bit }
