// Finds the instructions that control can reach, and those from which it can get to a `ret`.
//
// Each answer needs the other, since the bytes after a call are reached only if the callee can
// return. So both start empty and only ever grow, and each edge is handled once for each of them.
// That's also why functions that only call each other are found never to return.
//
// A `noreturn` hint only overrules what's assumed of code that can't be seen. So with such hints a
// third answer grows in the same way: what gets to a `ret` by proven edges inside the image.
import ./image { Image }
import ./machine { Instruction, decode, transfers_control }
import ./targets { Resolution }

pub type EdgeKind =
  | next    // to the following instruction
  | jump    // by a jump, or a branch that's taken
  | case    // by an indirect jump
  | call    // to a callee
  | resume  // to the instruction after a call, once the callee has returned

// What's known about the address of one byte. Each is a bit of `Flow.marks`.
table Mark           | bit: u8 {
  reached            | 1
  decoded            | 2
  starts_block       | 4
  starts_function    | 8
  may_return         | 16
  resumes            | 32
  reaches_ret        | 64
  callee_reaches_ret | 128
}

// An instruction that has something to do once the address that it leads to may return, and again
// once that reaches a `ret`. The waiters for one address form a linked list.
type Waiter { offset: u32, is_call: Bool, is_proven: Bool, next: u32 = no_waiter }

// Index 0 of `Flow.waiters` is a placeholder, so that it can end a list.
const no_waiter: u32 = 0

// The lists that are as long as the image are indexed by offset.
pub type Flow {
  pub readonly image: read Image,
  pub readonly resolutions: Map<u32, Resolution> = Map(),  // By the address of the jump or call.
  given: Map<u32, List<u32>> = Map(),  // The targets of unresolved ones.
  pub readonly hinted_callees: Set<u32> = Set(),  // The `noreturn` routines that are called.
  noreturn: Set<u32> = Set(),
  unassumed_marks: List<u8> = [],  // The marks that were found without the `noreturn` hints.
  marks: List<u8>,
  first_waiter: List<u32>,
  waiters: List<Waiter> = [Waiter { offset: 0, is_call: false, is_proven: false }],
  undecoded: List<u32> = [],
  newly_returning: List<u32> = [],
  fresh_starts: List<u32> = [],
  fresh_sites: List<u32> = [],  // With `noreturn` hints, the indirect ones that have no resolution.
}

pub fn Flow.new(image: Image, entries: [u32]) -> Flow {
  size = image.bytes.size
  var flow = Flow {
    image,
    marks: List.filled(size, u8(0)),
    first_waiter: List.filled(size, no_waiter),
  }

  for entry in entries { flow.start_function(entry) }
  flow
}

// What's left of a finished Flow if calls to some routines don't resume. Each indirect jump or call
// that's still reached keeps its targets.
pub fn Flow.assuming(take self, entries: [u32], take noreturn: Set<u32>) -> Flow {
  var flow = Flow.new(@image, entries)
  flow.noreturn = noreturn
  flow.unassumed_marks = take @marks
  loop {
    flow.settle()
    site = flow.instruction_at(flow.fresh_sites.pop() else return flow)
    resolution = @resolutions.swap_remove(site.address) else panic("it was reached before")
    flow.set_resolution(site, resolution, @given.swap_remove(site.address) else [])
  }
}

// Follows edges until there's nothing more to learn. An indirect jump or call leads nowhere until
// it has been given a resolution.
pub fn Flow.settle(edit self) {
  loop {
    if @undecoded.pop() is some(offset) {
      @visit(offset)
    } else if @newly_returning.pop() is some(offset) {
      @wake_waiters(offset)
    } else {
      break
    }
  }
}

// Gives an indirect jump or call its targets. An unresolved one leads to any that are `given`,
// and since those may be incomplete, also to code that can't be seen. Nothing that was reached
// through an earlier resolution is taken back.
pub fn Flow.set_resolution(
  edit self,
  site: Instruction,
  take resolution: Resolution,
  given: [u32] = [],
) {
  require given.is_empty() or resolution is :unresolved(_)

  offset = site.address - @image.base
  is_call = site.operation is :indirect_call(_)
  addresses: [u32] = if resolution is :resolved(proven, _) { proven } else { given }
  is_proven = resolution is :resolved(_, _)
  for target in addresses {
    if is_call {
      @add_call(offset, target, is_proven)
    } else {
      @add_jump(offset, target, is_proven)
    }
  }

  if not is_proven {
    if is_call { @resume_after(offset) } else { @set_returning(offset) }
  }

  if not given.is_empty() { @given[site.address] = given }
  @resolutions[site.address] = resolution
}

// Returns the addresses found since the last call where nothing is known about the registers: the
// starts of functions, and where calls resume.
pub fn Flow.take_fresh_starts(edit self) -> List<u32> { replace(edit @fresh_starts, []) }

pub fn Flow.is_instruction(self, address: u32) -> Bool { @is_marked(address, :decoded) }

// Whether the address is reached in any way but from the one plain instruction that ends there.
pub fn Flow.starts_block(self, address: u32) -> Bool { @is_marked(address, :starts_block) }

pub fn Flow.ends_block(self, instruction: Instruction) -> Bool {
  next = instruction.next()
  transfers_control(instruction.operation) or @starts_block(next) or not @is_instruction(next)
}

// Whether the address is an entry point, or is called.
pub fn Flow.starts_function(self, address: u32) -> Bool { @is_marked(address, :starts_function) }

// Whether control that's at this address may get back to its caller.
pub fn Flow.may_return(self, address: u32) -> Bool { @is_marked(address, :may_return) }

// Whether there are `noreturn` hints, and proven edges inside the image lead from here to a `ret`.
pub fn Flow.reaches_ret(self, address: u32) -> Bool { @is_marked(address, :reaches_ret) }

// Whether it's only a hint that keeps the calls to this address from resuming.
pub fn Flow.is_assumed_not_to_return(self, address: u32) -> Bool {
  @hinted_callees.has(address) and @may_return(address) and not @reaches_ret(address)
}

// The address has to be one for which `is_instruction` holds.
pub fn Flow.instruction_at(self, address: u32) -> Instruction {
  decode(@image, address) catch _ { panic("this address was decoded before") }
}

// Calls `visit` for each place that control may go to from a reached instruction.
pub fn Flow.each_edge(self, instruction: Instruction, visit: fn(EdgeKind, u32)) {
  match instruction.operation {
    :halt | :ret => {}
    :indirect_jump(_) => for target in @targets_of(instruction) { visit(:case, target) }
    :indirect_call(_) => for target in @targets_of(instruction) { visit(:call, target) }
    :jump(target) => visit(:jump, target)
    :call(target) => visit(:call, target)
    :branch(_, target) => {
      visit(:jump, target)
      visit(:next, instruction.next())
    }
    else => visit(:next, instruction.next())
  }

  if @is_marked(instruction.address, :resumes) { visit(:resume, instruction.next()) }
}

fn Flow.targets_of(self, site: Instruction) -> [u32] {
  if @resolutions.get(site.address) is some(:resolved(addresses, _)) { return addresses }
  if @given.get(site.address) is some(addresses) { addresses } else { [] }
}

fn Flow.visit(edit self, offset: u32) {
  instruction = decode(@image, @image.base + offset) catch why {
    // The machine stops at an invalid instruction, but the rest of a truncated one is unknown.
    if why is :truncated { @set_returning(offset) }
    return
  }

  @mark(offset, :decoded)
  match instruction.operation {
    :halt => {}
    :indirect_jump(_) | :indirect_call(_) => if not @noreturn.is_empty() {
      @fresh_sites.push(instruction.address)
    }
    :ret => @set_returning(offset, @strongest_mark())
    :jump(target) => @add_jump(offset, target)
    :call(target) => @add_call(offset, target)
    :branch(_, target) => {
      @add_jump(offset, target)
      @add_jump(offset, instruction.next())
    }
    else => @add_step(offset, instruction.next())
  }
}

fn Flow.add_jump(edit self, from: u32, target: u32, is_proven: Bool = true) {
  @add_step(from, target, is_proven)
  if @image.offset_of(target) is some(to) { @mark(to, :starts_block) }
}

// Code outside the image is unknown, so here and in `add_call` it's assumed to be able to return.
fn Flow.add_step(edit self, from: u32, target: u32, is_proven: Bool = true) {
  to = @image.offset_of(target) else return @set_returning(from)
  @reach(to)
  @wait_for(to, Waiter { offset: from, is_call: false, is_proven })
}

fn Flow.add_call(edit self, from: u32, callee: u32, is_proven: Bool = true) {
  if @noreturn.has(callee) { @hinted_callees.add(callee) }
  to = @image.offset_of(callee) else return @come_back(from, callee)
  @start_function(callee)
  @wait_for(to, Waiter { offset: from, is_call: true, is_proven })
}

fn Flow.start_function(edit self, address: u32) {
  offset = @image.offset_of(address) else return
  if @has(offset, :starts_function) { return }
  @fresh_starts.push(address)
  @reach(offset)
  @mark(offset, :starts_block)
  @mark(offset, :starts_function)
}

// Handles a callee that may return. A hint may be wrong, so it takes away the call's `resume`, but
// is no reason to say that the caller never returns.
fn Flow.come_back(edit self, call: u32, callee: u32) {
  if not @noreturn.has(callee) { return @resume_after(call) }
  if @unassumed_marks[call] & Mark.may_return.bit != 0 { @set_returning(call) }
}

fn Flow.resume_after(edit self, call: u32) {
  if @has(call, :resumes) { return }
  @mark(call, :resumes)
  next = @instruction_at(@image.base + call).next()
  @fresh_starts.push(next)
  @add_jump(call, next, is_proven: false)
}

// A call whose callee reaches a `ret` goes on as a plain instruction does, whatever the hints say.
fn Flow.step_over(edit self, call: u32) {
  if @has(call, :callee_reaches_ret) { return }
  @mark(call, :callee_reaches_ret)
  @resume_after(call)
  @add_step(call, @instruction_at(@image.base + call).next())
}

fn Flow.reach(edit self, offset: Size) {
  if @has(offset, :reached) {
    // Even without a jump, two overlapping instructions can end at the same address.
    @mark(offset, :starts_block)
  } else {
    @mark(offset, :reached)
    @undecoded.push(u32(offset))
  }
}

// Only a `noreturn` hint needs to know more than that an address may return.
fn Flow.strongest_mark(self) -> Mark {
  if @noreturn.is_empty() { :may_return } else { :reaches_ret }
}

fn Flow.set_returning(edit self, offset: u32, mark: Mark = :may_return) {
  if @has(offset, mark) { return }
  @newly_returning.push(offset)
  @mark(offset, mark)
  @mark(offset, :may_return)
}

fn Flow.wait_for(edit self, awaited: Size, waiter: Waiter) {
  if @has(awaited, :may_return) { @wake(waiter, awaited) }
  if @has(awaited, @strongest_mark()) { return }
  @waiters.push(Waiter { ..waiter, next: @first_waiter[awaited] })
  @first_waiter[awaited] = u32(@waiters.size - 1)
}

fn Flow.wake_waiters(edit self, offset: u32) {
  var index = @first_waiter[offset]
  while index != no_waiter {
    waiter = @waiters[index]
    @wake(waiter, offset)
    index = waiter.next
  }
}

fn Flow.wake(edit self, waiter: Waiter, awaited: Size) {
  reaches_ret = waiter.is_proven and @has(awaited, :reaches_ret)
  if not waiter.is_call {
    @set_returning(waiter.offset, if reaches_ret { :reaches_ret } else { :may_return })
  } else if reaches_ret {
    @step_over(waiter.offset)
  } else {
    @come_back(waiter.offset, @image.base + u32(awaited))
  }
}

fn Flow.is_marked(self, address: u32, mark: Mark) -> Bool {
  @image.offset_of(address) is some(offset) and @has(offset, mark)
}

fn Flow.has(self, offset: Size, mark: Mark) -> Bool { @marks[offset] & mark.bit != 0 }

fn Flow.mark(edit self, offset: Size, mark: Mark) { @marks[offset] |= mark.bit }
