// Runs the passes in order, and gathers all that they find out about an image.
import ./blocks { Block, Blocks }
import ./byte_map { ByteMap }
import ./explore { Explored, explore }
import ./functions { Function }
import ./hints { Hints, no_hints }
import ./image { Image }
import ./machine { Undecodable, decode }
import ./noreturn { Verdict }
import ./targets { Resolution, Unproven }

// Control goes to `target`, where there's nothing to follow. `source` is none for an entry point.
pub data DeadEnd { source: u32?, target: u32, why: Undecodable }

// A line of the hints whose site isn't an unresolved jump or call, or whose routine isn't called or
// gets to a `ret`.
pub data UnusedHint { line: Int, address: u32, why: Unused }

pub type Unused = resolved | not_found | not_called | returns

pub data Analysis {
  image: read Image,
  hints: Hints,
  blocks: Blocks,
  functions: List<Function>,
  resolutions: Map<u32, Resolution>,  // One for each indirect jump or call, in order of address.
  verdicts: Map<u32, Verdict>,        // One for each `noreturn` routine that a call leads to.
  map: ByteMap,
  dead_ends: List<DeadEnd>,
}

// `given_entries` has all the entry points, including those of the hints.
pub fn analyze(image: Image, given_entries: [u32], take hints: Hints = no_hints) -> Analysis {
  from image

  // Sorting makes the result the same for any order of the entry points.
  var entries = given_entries.sorted()
  entries.dedup()

  var found = explore(image, entries, hints)
  verdicts = noreturn.apply(edit found, entries, hints.noreturn)
  Explored { flow, reads } = take found
  blocks = Blocks.of(flow)
  Analysis {
    image,
    functions: functions.find(flow, blocks, entries, verdicts),
    resolutions: Map.of(flow.resolutions.keys().sorted(), site => (site, flow.resolutions[site])),
    verdicts,
    map: ByteMap.of(image, blocks.instructions, reads, hints.data),
    dead_ends: dead_ends(image, blocks, entries),
    blocks,
    hints,
  }
}

// Returns none unless the block ends with an indirect jump or call.
pub fn Analysis.resolution_of(self, block: Block) -> read Resolution? {
  from self

  last = @blocks.last_of(block)
  if last.indirect_register() is none { none } else { @resolutions.get(last.address) }
}

// Returns the address of each unresolved jump or call, and the reason.
pub fn Analysis.unresolved(self) -> List<(u32, Unproven)> {
  @resolutions.filter_map((site, resolution) => {
    if resolution is :unresolved(why) { (site, why) } else { none }
  })
}

// Returns them in the order of their lines.
pub fn Analysis.unused_hints(self) -> List<UnusedHint> {
  @hints.subject_lines.filter_map(hint => {
    (address, why) = match hint.subject {
      :site(site) => (site, try @why_site_is_unused(site))
      :routine(routine) => (routine, try @why_routine_is_unused(routine))
    }

    UnusedHint { line: hint.line, address, why }
  })
}

fn Analysis.why_routine_is_unused(self, routine: u32) -> Unused? {
  match @verdicts.get(routine) {
    some(:accepted) => none
    some(:set_aside) => :returns
    none => :not_called
  }
}

fn Analysis.why_site_is_unused(self, site: u32) -> Unused? {
  match @resolutions.get(site) {
    some(:unresolved(_)) => none
    some(:resolved(_, _)) => :resolved
    none => :not_found
  }
}

fn dead_ends(image: Image, blocks: Blocks, entries: [u32]) -> List<DeadEnd> {
  var found = entries.filter_map(entry => dead_end(image, none, entry))
  for block in blocks.all {
    for edge in blocks.edges_of(block) {
      if blocks.index_at(edge.target) is not none { continue }
      source = blocks.last_of(block).address
      found.push(dead_end(image, source, edge.target) else panic("an edge's target has no block"))
    }
  }

  found
}

fn dead_end(image: Image, source: u32?, target: u32) -> DeadEnd? {
  _ = decode(image, target) catch why { return DeadEnd { source, target, why } }
  none
}
