// Groups the blocks into functions, so that each block is in exactly one.
//
// A function starts at each entry point and each address that's called, and has the blocks that can
// only be reached through its start. Where two functions run into the same code, a `shared`
// function starts. Copying that code into both would make the output quadratic in the size of the
// image.
import graph { Graph }
import ./blocks { Blocks }
import ./flow { Flow }
import ./noreturn { Verdict }

// How a function was found. The first that applies is used.
pub type Origin = entry | called | shared

pub data Function {
  start: u32,
  origin: Origin,
  may_return: Bool,
  is_assumed_not_to_return: Bool,
  blocks: List<u32>,  // Positions in `Blocks.all`: the first block, and then the rest by address.
}

// Returns the functions in order of address.
pub fn find(
  flow: Flow,
  blocks: Blocks,
  entries: [u32],
  verdicts: Map<u32, Verdict>,
) -> List<Function> {
  // With one root above all the known starts, each subtree of its dominator tree is a function.
  root = blocks.all.size
  tree = graph_without_calls(flow, blocks).dominators(root).tree
  entry_set = Set.of(entries)
  tree.successors(root).sorted().map(first => {
    start = blocks.all[first].start
    origin: Origin = if entry_set.has(start) {
      :entry
    } else if flow.starts_function(start) {
      :called
    } else {
      :shared
    }

    Function {
      start,
      origin,
      may_return: flow.may_return(start),
      is_assumed_not_to_return: flow.may_return(start) and verdicts.get(start) == :accepted,
      blocks: subtree(tree, first),
    }
  })
}

// Has a node for each block, and then the root.
fn graph_without_calls(flow: Flow, blocks: Blocks) -> Graph {
  var graph = Graph.of(blocks.all, (edit partial, block) => {
    for edge in blocks.edges_of(block) {
      if edge.kind is not :call and blocks.index_at(edge.target) is some(to) { partial.add(to) }
    }
  })

  for index, block in blocks.all {
    if flow.starts_function(block.start) { graph.add(index) }
  }

  graph.end_node()
  graph
}

// Returns `top`, and then the nodes below it in increasing order.
fn subtree(tree: Graph, top: u32) -> List<u32> {
  var nodes: List<u32> = [top], visited = 0
  while visited < nodes.size {
    nodes.extend(tree.successors(nodes[visited]))
    visited += 1
  }

  nodes[1..].sort()
  nodes
}
