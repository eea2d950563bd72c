// Alternates between following edges and resolving indirect jumps, until neither finds anything
// new.
//
// A jump can look proven until code that's found later, even one of its own cases, gets to it
// without its check. The jump is then undone. What was found through it has no proof, so the
// exploration starts again.
//
// An undone jump isn't ruled out at once, since the code that undid it may have been found through
// another jump that's undone too. It becomes a suspect. The next attempt follows the suspects last,
// and one at a time, which shows the ones that undo themselves.
//
// A jump's given targets are followed as soon as it's unresolved, even by being undone. So one
// attempt finds a whole chain of jumps whose given targets each undo the next.
import ./byte_map { DataRead }
import ./flow { Flow }
import ./hints { Hints, no_hints }
import ./image { Image }
import ./targets { Resolution, Resolver, Target, Unproven }
import ./tracker { Site, Tracker, steps_allowed }
import ./value { unknown }

// Jumps that undo each other in a ring would do so forever. So after this many attempts, any jump
// that can't be resolved is ruled out.
const patient_attempts = 8

// An image can be made to undo one more jump in each attempt. The attempt after this many follows
// no indirect jump or call, so it can't fail.
const max_failed_attempts = 12

// `reads` has the bytes that are known to be loaded: the jump tables, and then the fixed reads.
pub data Explored { flow: Flow, reads: List<DataRead> }

// What the attempts have learned, by the addresses of the jumps and calls.
type History {
  resolver: Resolver,
  steps_left: Int,
  failed_attempts: Int = 0,
  ruled_out: Map<u32, Unproven> = Map(),
  suspects: Map<u32, Int> = Map(),  // The one with the lowest rank gets the first turn.
  lowest_rank: Int = 0,
  hinted_sites: Set<u32> = Set(),   // Some attempt has followed their given targets.
  ignored_sites: Set<u32> = Set(),  // Their given targets are left out.
}

type Attempt {
  flow: Flow,
  tracker: Tracker,
  resolved_from: Map<u32, Target> = Map(),
  held: Map<u32, Int> = Map(),       // The suspects that have been reached, numbered in that order.
  turns: Heap<(Int, u32)> = Heap(),  // The rank and address of each that's yet to be followed.
  released: Set<u32> = Set(),
}

data Undone { site: u32, why: Unproven }

// Of the hints, this only uses the given targets.
pub fn explore(image: Image, entries: [u32], hints: Hints = no_hints) -> Explored {
  from image

  var history = History { resolver: Resolver.new(image), steps_left: steps_allowed(image) }
  first = attempt_until_sound(image, entries, hints, edit history)

  // A jump that ends up resolved may have had its given targets followed in a failed attempt, and
  // another may have been blamed for where they led. So this tries once more without those hints.
  ignored = history.hinted_sites.keys()
    .filter(site => first.flow.resolutions.get(site) is some(:resolved(_, _)))
  if ignored.is_empty() { return first }
  retry_without(image, entries, hints, ignored, history) else first
}

// Starts afresh on the work that's left, without the given targets of some sites. Returns none if
// that leaves one of them unresolved, or reaches a limit.
fn retry_without(
  image: Image,
  entries: [u32],
  hints: Hints,
  ignored: [u32],
  take history: History,
) -> Explored? {
  from image

  var fresh = History {
    resolver: take history.resolver,
    steps_left: history.steps_left,
    ignored_sites: Set.of(ignored),
  }

  second = attempt_until_sound(image, entries, hints, edit fresh)
  is_worse = fresh.steps_left < 0 or second.flow.resolutions.any((site, resolution) => {
    resolution is :unresolved(why) and (why is :too_costly or fresh.ignored_sites.has(site))
  })

  if is_worse { none } else { second }
}

fn attempt_until_sound(
  image: Image,
  entries: [u32],
  hints: Hints,
  edit history: History,
) -> Explored {
  from image

  loop {
    flow = Flow.new(image, entries)
    var attempt = Attempt { tracker: Tracker.new(flow, history.steps_left), flow }
    is_sound = attempt.run(hints, edit history)
    history.steps_left = attempt.tracker.steps_left
    if is_sound {
      reads = table_reads(attempt.flow) + attempt.tracker.fixed_reads(attempt.flow)
      return Explored { flow: take attempt.flow, reads }
    }

    history.failed_attempts += 1
  }
}

// Returns false if any jump was undone.
fn Attempt.run(edit self, hints: Hints, edit history: History) -> Bool {
  var is_sound = true, turn: u32? = none, held_before_turn = 0
  var undone = @follow(hints, edit history)
  loop {
    if not undone.is_empty() {
      is_sound = false
      history.blame(turn, undone)
    }

    (_, suspect) = @turns.pop((a, b) => a < b) else return is_sound
    held_before = @held.size
    @released.add(suspect)
    @tracker.revisit(suspect)
    undone = @follow(hints, edit history)

    // Ruling out a suspect wouldn't stop its given targets. So they belong to the turn that led to
    // it, as those of any other unresolved jump do.
    is_given_only = history.hinted_sites.has(suspect) and not @resolved_from.has(suspect)
    if turn is none or not is_given_only or @held[suspect] < held_before_turn {
      turn = suspect
      held_before_turn = held_before
    }
  }
}

// Follows everything but the suspects that are waiting for their turns.
fn Attempt.follow(edit self, hints: Hints, edit history: History) -> List<Undone> {
  var undone = List<Undone>()
  loop {
    @flow.settle()
    for start in @flow.take_fresh_starts() { @tracker.enter(@flow, start) }
    sites = @tracker.settle(@flow)
    if sites.is_empty() { return undone }

    for site in sites {
      address = site.instruction.address
      if history.suspects.get(address) is some(rank) and not @released.has(address) {
        if @held.has(address) { continue }
        @held[address] = @held.size
        @turns.push((rank, address), (a, b) => a < b)
      } else if @update(site, hints, edit history) is some(why) {
        if @resolved_from.has(address) { undone.push(Undone { site: address, why }) }
        if history.failed_attempts >= patient_attempts { history.ruled_out[address] = why }
      }
    }
  }
}

// Resolves a site that's new or has changed. Returns the reason if it has just become unresolved.
fn Attempt.update(edit self, site: Site, hints: Hints, edit history: History) -> Unproven? {
  address = site.instruction.address

  // An attempt can't take back an edge, so a jump never loses a target without being undone.
  target = if @resolved_from.get(address) is some(earlier) {
    earlier.join(site.target)
  } else {
    site.target
  }

  if @resolved_from.get(address) == target { return none }
  if @flow.resolutions.get(address) is some(:unresolved(_)) { return none }

  resolution: Resolution = if history.ruled_out.get(address) is some(why) {
    :unresolved(why)
  } else if history.failed_attempts == max_failed_attempts
      or (@tracker.is_exhausted() and target == Target { value: unknown }) {
    :unresolved(:too_costly)
  } else {
    @keeping_targets(address, history.resolver.resolve_target(@flow.image, target))
  }

  reason = if resolution is :unresolved(why) { some(why) } else { none }
  if reason is none { @resolved_from[address] = target }
  given: [u32] = if reason is none or history.ignored_sites.has(address) {
    []
  } else {
    hints.targets_for(address)
  }

  if not given.is_empty() { history.hinted_sites.add(address) }
  if reason is none or not given.is_empty() { @tracker.revisit(address) }

  @flow.set_resolution(site.instruction, resolution, given)
  reason
}

// A checked entry may look like an index into a table of jumps until its range grows. The jumps
// that it then doesn't go to have been followed already.
fn Attempt.keeping_targets(self, site: u32, take resolution: Resolution) -> Resolution {
  some(:resolved(before, _)) = @flow.resolutions.get(site) else return resolution
  :resolved(targets, _) = resolution else return resolution
  is_kept =
    before.all(target => targets.get(targets.partition_point(each => each < target)) == target)
  if is_kept { resolution } else { :unresolved(:not_jumps) }
}

// Learns from the jumps that were undone in one suspect's turn, or before the first turn.
fn History.blame(edit self, turn: u32?, undone: [Undone]) {
  has_new_suspect = undone.any(each => not @suspects.has(each.site))
  for each in undone { _ = @suspects.get_or_insert(each.site, 0) }
  culprit = turn else return

  // Next time it goes first, so that those it undid are unresolved before they're followed.
  @lowest_rank -= 1
  @suspects[culprit] = @lowest_rank

  // A jump that was followed in the same turn, and undone too, might be the one at fault.
  if not has_new_suspect and undone.first_where(each => each.site == culprit) is some(own) {
    @ruled_out[culprit] = own.why
  }
}

fn table_reads(flow: Flow) -> List<DataRead> {
  var reads = List<DataRead>()
  for reader, resolution in flow.resolutions {
    :resolved(_, some(table)) = resolution else continue
    width = table.width else continue
    for index in 0..table.slots.count() {
      reads.push(DataRead { address: table.slots.nth(index), width, reader })
    }
  }

  reads
}
