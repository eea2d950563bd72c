// Applies the `noreturn` hints to a finished exploration.
//
// A hint may be wrong, so it has no say in what's proven, or in what may return. It only leaves out
// the code after calls. And it only overrules what's assumed of code that can't be seen, so it's
// set aside if proven edges inside the image lead from its routine to a `ret`.
import ./explore { Explored }
import ./flow { Flow }
import ./waiters { Waiters }

pub type Verdict = accepted | set_aside

// Returns a verdict for each of the routines that a call still leads to.
pub fn apply(edit found: Explored, entries: [u32], routines: Set<u32>) -> Map<u32, Verdict> {
  var verdicts = Map<u32, Verdict>()
  if routines.is_empty() { return verdicts }

  returning = reaching_ret(found.flow, routines)
  found.flow.prune(entries, callee => {
    if not routines.has(callee) { return true }
    comes_back = returning.has(callee)
    verdicts[callee] = if comes_back { :set_aside } else { :accepted }
    comes_back
  })

  found.reads.retain(read => found.flow.is_instruction(read.reader))
  verdicts
}

// Follows the blocks forward from the routines, and passes each `ret` back to those that lead to
// it. The lists that are as long as the image are indexed by the offset of a block's start.
type Search {
  flow: read Flow,
  progress: List<Progress>,
  waiters: Waiters<Waiter>,
  unvisited: List<u32> = [],
  newly_returning: List<u32> = [],
}

type Progress = unseen | seen | reaches_ret

// A block that reaches a `ret` if the awaited one does. If that's its callee, then the block where
// the call resumes has to as well.
data Waiter { block: u32, resumes_at: u32? }

fn reaching_ret(flow: Flow, routines: Set<u32>) -> Set<u32> {
  size = flow.image.bytes.size
  var search = Search { flow, progress: List.filled(size, :unseen), waiters: Waiters.new(size) }
  for routine in routines {
    if flow.starts_function(routine) { search.see(routine - flow.image.base) }
  }

  search.settle()
  routines.filter(routine => {
    flow.image.offset_of(routine) is some(offset) and search.progress[offset] is :reaches_ret
  })
}

fn Search.settle(edit self) {
  loop {
    if @unvisited.pop() is some(block) {
      @visit(block)
    } else if @newly_returning.pop() is some(block) {
      while @waiters.pop(block) is some(waiter) { @wake(waiter) }
    } else {
      break
    }
  }
}

fn Search.see(edit self, block: u32) {
  if @progress[block] is not :unseen { return }
  @progress[block] = :seen
  @unvisited.push(block)
}

fn Search.visit(edit self, block: u32) {
  flow = @flow
  if not flow.is_instruction(flow.image.base + block) { return }
  var last = flow.instruction_at(flow.image.base + block)
  while not flow.ends_block(last) { last = flow.instruction_at(last.next()) }
  if last.operation is :ret { return @set_returning(block) }

  // Given targets aren't proven.
  if flow.is_unresolved(last) { return }
  flow.each_edge(last, (kind, target) => match kind {
    :next | :jump | :case => @wait_for(target, Waiter { block, resumes_at: none })
    :call => @wait_for(target, Waiter { block, resumes_at: last.next() })
    :resume => {}
  })
}

fn Search.wait_for(edit self, address: u32, waiter: Waiter) {
  awaited = @flow.image.offset_of(address) else return
  if @progress[awaited] is :reaches_ret { return @wake(waiter) }
  @see(u32(awaited))
  @waiters.add(awaited, waiter)
}

fn Search.wake(edit self, waiter: Waiter) {
  next = waiter.resumes_at else return @set_returning(waiter.block)
  @wait_for(next, Waiter { ..waiter, resumes_at: none })
}

fn Search.set_returning(edit self, block: u32) {
  if @progress[block] is :reaches_ret { return }
  @progress[block] = :reaches_ret
  @newly_returning.push(block)
}
