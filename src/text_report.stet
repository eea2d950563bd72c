// Writes an analysis for a person to read: a summary, the problems, the map and the functions.
import codec
import ./analysis { Analysis, DeadEnd, UnusedHint }
import ./blocks { Block }
import ./byte_map { Class, Conflict }
import ./functions { Function }
import ./listing { address_text, operation_text }
import ./machine { Instruction, max_instruction_size }
import ./targets { Table, Unproven }

pub fn write<E>(analysis: Analysis, add: fn([u8]) fails E) {
  add(summary(analysis))

  unresolved = analysis.unresolved()
  if not unresolved.is_empty() { add("\nunresolved\n") }
  for (site, why) in unresolved {
    add("  {address_text(site)}: {reason_text(analysis, site, why)}\n")
  }

  if not analysis.map.conflicts.is_empty() { add("\nconflicts\n") }
  for conflict in analysis.map.conflicts { add("  {conflict_text(conflict)}\n") }

  if not analysis.dead_ends.is_empty() { add("\ndead ends\n") }
  for dead_end in analysis.dead_ends { add("  {dead_end_text(dead_end)}\n") }

  unused = analysis.unused_hints()
  if not unused.is_empty() { add("\nunused hints\n") }
  for hint in unused { add("  line {hint.line}: {unused_text(hint)}\n") }

  add("\nmap\n")
  for region in analysis.map.regions {
    first = address_text(analysis.image.base + u32(region.start))
    last = address_text(analysis.image.base + u32(region.end - 1))
    add("  {first}-{last}  {region.class.name.pad_end(7)}  {region.end - region.start}\n")
  }

  for function in analysis.functions {
    add("\n")
    write_function(analysis, function, add)
  }
}

pub fn write_function<E>(analysis: Analysis, function: Function, add: fn([u8]) fails E) {
  add("{heading(analysis, function)}\n")
  for index in function.blocks { add(block_text(analysis, analysis.blocks.all[index])) }
}

pub fn heading(analysis: Analysis, function: Function) -> Text {
  ending = if function.is_assumed_not_to_return {
    "assumed not to return"
  } else if function.may_return {
    "may return"
  } else {
    "never returns"
  }

  "function {named_address(analysis, function.start)} ({function.origin.name}, {ending})"
}

fn named_address(analysis: Analysis, address: u32) -> Text {
  name = analysis.hints.names.get(address) else return address_text(address)
  "{address_text(address)} {name}"
}

fn summary(analysis: Analysis) -> Text {
  sizes = Class.all.map(class => "{analysis.map.size_of(class)} {class.name}").join(", ")
  never_returning = analysis.functions.count(function => not function.may_return)
  """
    bytes      {analysis.image.bytes.size} ({sizes})
    functions  {analysis.functions.size} ({never_returning} never returning)
    blocks     {analysis.blocks.all.size}
    indirect   {analysis.resolutions.size} ({analysis.unresolved().size} unresolved)
    conflicts  {analysis.map.conflicts.size}
    dead ends  {analysis.dead_ends.size}

    """
}

fn reason_text(analysis: Analysis, site: u32, why: Unproven) -> Text {
  match analysis.hints.targets_for(site).size {
    0 => why.message
    1 => "{why.message} (1 target given)"
    count => "{why.message} ({count} targets given)"
  }
}

fn conflict_text(conflict: Conflict) -> Text {
  match conflict {
    :overlap(outer, inner) =>
      "{address_text(inner)} starts inside the instruction at {address_text(outer)}"
    :code_as_data(instruction, reader) =>
      "{address_text(instruction)} is code, and {address_text(reader)} reads it as data"
    :hinted_data(instruction) => "{address_text(instruction)} is code, and a hint says it's data"
  }
}

fn dead_end_text(dead_end: DeadEnd) -> Text {
  source = dead_end.source.map(address => address_text(address)) else "an entry point"
  "{source} leads to {address_text(dead_end.target)}, which {dead_end.why.message}"
}

fn unused_text(hint: UnusedHint) -> Text {
  match hint.why {
    :resolved => "{address_text(hint.address)} is resolved without it"
    :not_found => "no indirect jump or call was found at {address_text(hint.address)}"
    :not_called => "no call leads to {address_text(hint.address)}"
    :returns => "{address_text(hint.address)} gets to a ret"
  }
}

fn block_text(analysis: Analysis, block: Block) -> Text {
  var text = "  block {address_text(block.start)}\n"
  for instruction in analysis.blocks.instructions_of(block) {
    add_instruction(edit text, analysis, instruction)
  }

  add_resolution(edit text, analysis, block)

  for edge in analysis.blocks.edges_of(block) {
    text.add("    -> {edge.kind.name} {named_address(analysis, edge.target)}\n")
  }

  text
}

fn add_resolution(edit text: Text, analysis: Analysis, block: Block) {
  resolution = analysis.resolution_of(block) else return
  site = analysis.blocks.last_of(block).address
  match resolution {
    :unresolved(why) => text.add("    unresolved: {reason_text(analysis, site, why)}\n")
    :resolved(_, none) => {}
    :resolved(_, some(table)) => {
      text.add("    table: {slots_text(table)}\n")
      for index, case in table.cases {
        target = case.map(address => address_text(address)) else "passed over"
        text.add("      {address_text(table.slots.nth(index))}  {target}\n")
      }
    }
  }
}

fn slots_text(table: Table) -> Text {
  width = table.width else return table.cases.size.with_noun("jump", "jumps")
  "{table.cases.size.with_noun("entry", "entries")} of {width.size.with_noun("byte", "bytes")}"
}

fn add_instruction(edit text: Text, analysis: Analysis, instruction: Instruction) {
  offset = instruction.address - analysis.image.base
  encoding = codec.hex(analysis.image.bytes[offset..Int(offset) + instruction.size])
  text.add("    {address_text(instruction.address)}  {encoding.pad_end(2 * max_instruction_size)}")
  text.add("  {operation_text(instruction.operation)}\n")
}
