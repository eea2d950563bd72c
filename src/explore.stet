// Alternates between following edges and resolving indirect jumps, until neither finds anything
// new.
import ./byte_map { DataRead }
import ./flow { Flow }
import ./image { Image }
import ./targets { Resolution, Unproven, resolve }
import ./tracker { Tracker }
import ./value { Value }

// `reads` has the bytes that are known to be loaded: the jump tables, and then the fixed reads.
pub data Explored { flow: Flow, reads: List<DataRead> }

// A jump can look proven until code that's found later, even one of its own cases, gets to it
// without its check. What was found through that jump then has no proof, so this starts again with
// the jump known to be unresolved. Each attempt rules out more jumps, and two are nearly always
// enough.
pub fn explore(image: Image, entries: [u32]) -> Explored {
  from image

  var unproven = Map<u32, Unproven>()
  loop {
    var flow = Flow.new(image, entries)
    var tracker = Tracker.new(flow)
    if attempt(edit flow, edit tracker, edit unproven) {
      reads = table_reads(flow) + tracker.fixed_reads(flow)
      return Explored { flow, reads }
    }
  }
}

// Adds to `unproven` each site that it can't resolve. Returns false if it had followed one of
// those.
fn attempt(edit flow: Flow, edit tracker: Tracker, edit unproven: Map<u32, Unproven>) -> Bool {
  var is_sound = true, resolved_from = Map<u32, Value>()
  loop {
    flow.settle()
    for start in flow.take_fresh_starts() { tracker.enter(flow, start) }
    sites = tracker.settle(flow)
    if sites.is_empty() { return is_sound }

    for site in sites {
      address = site.instruction.address
      if resolved_from.get(address) == site.target { continue }
      resolution: Resolution = if unproven.get(address) is some(why) {
        :unresolved(why)
      } else {
        resolve(flow.image, site.target)
      }

      if resolution is :unresolved(why) {
        unproven[address] = why
        if resolved_from.has(address) { is_sound = false }
      } else {
        resolved_from[address] = site.target
        tracker.revisit(address)
      }

      flow.set_resolution(site.instruction, resolution)
    }
  }
}

fn table_reads(flow: Flow) -> List<DataRead> {
  var reads = List<DataRead>()
  for reader, resolution in flow.resolutions {
    :resolved(_, some(table)) = resolution else continue
    width = table.width else continue
    for index in 0..table.slots.count() {
      reads.push(DataRead { address: table.slots.nth(index), width, reader })
    }
  }

  reads
}
