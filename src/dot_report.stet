// Writes each function as a Graphviz graph, with a box for each block.
import ./analysis { Analysis }
import ./blocks { Block }
import ./flow { EdgeKind }
import ./functions { Function }
import ./listing { address_text, operation_text }
import ./text_report { heading }

pub fn write<E>(analysis: Analysis, add: fn([u8]) fails E) {
  for function in analysis.functions { write_function(analysis, function, add) }
}

// An edge that leaves the function gets a node with just its target's address.
pub fn write_function<E>(analysis: Analysis, function: Function, add: fn([u8]) fails E) {
  add("""
    digraph "{address_text(function.start)}" \{
      label="{heading(analysis, function)}"; labelloc=t
      node [fontname=monospace]

    """)
  for index in function.blocks { add(block_text(analysis, analysis.blocks.all[index])) }
  add("}\n")
}

// No text that goes into a label has a quote or a backslash in it.
fn block_text(analysis: Analysis, block: Block) -> Text {
  name = address_text(block.start)
  var text = "  \"{name}\" [shape=box, label=\"{name}:\\l"
  for instruction in analysis.blocks.instructions_of(block) {
    text.add("{operation_text(instruction.operation)}\\l")
  }

  is_unresolved = analysis.resolution_of(block) is some(:unresolved(_))
  text.add(if is_unresolved { "(unresolved)\\l\", color=red]\n" } else { "\"]\n" })
  for edge in analysis.blocks.edges_of(block) {
    text.add("  \"{name}\" -> \"{address_text(edge.target)}\"{style(edge.kind)}\n")
  }

  text
}

table style(kind: EdgeKind) -> Str {
  :next or :resume => ""
  :jump            => " [color=darkgreen]"
  :case            => " [color=blue]"
  :call            => " [style=dashed]"
}
