// Writes an analysis as one JSON object. The types here are its schema.
import json { Json }
import ./analysis { Analysis, DeadEnd }
import ./blocks { Block }
import ./byte_map { Conflict }
import ./functions { Function }
import ./listing { operation_text }
import ./targets { Table }

data RegionJson is Json { start: Int, size: Int, class: Text }

// `other` is the instruction that starts inside this one, or that reads it. Hinted data has none.
data ConflictJson is Json { kind: Text, instruction: u32, other: u32? }
data DeadEndJson is Json { source: u32?, target: u32, reason: Text }
data UnusedHintJson is Json { line: Int, site: u32, reason: Text }

data FunctionJson is Json {
  start: u32,
  origin: Text,
  may_return: Bool,
  assumed_not_to_return: Bool?,  // This is true, or left out.
  blocks: List<BlockJson>,
  name: Text?,
}

data BlockJson {
  start: u32,
  instructions: List<InstructionJson>,
  edges: List<EdgeJson>,
  table: TableJson?,
  unresolved: Text?,
}

data InstructionJson { address: u32, size: Int, text: Text }
data EdgeJson { kind: Text, target: u32, name: Text? }

// A table of jumps has no `entry_size`. A case is null if the code passes over its entry.
data TableJson { start: u32, stride: Int, entry_size: Int?, cases: List<u32?> }

pub fn write<E>(analysis: Analysis, add: fn([u8]) fails E) {
  image = analysis.image
  add("\{\"base\":{image.base},\"size\":{image.bytes.size}")
  write_list("map", analysis.map.regions, add, region => json.encode(RegionJson {
    start: image.base + region.start,
    size: region.end - region.start,
    class: region.class.name,
  }))

  write_list("conflicts", analysis.map.conflicts, add, each => json.encode(conflict_json(each)))
  write_list("dead_ends", analysis.dead_ends, add, each => json.encode(dead_end_json(each)))
  if analysis.hints.is_from_file {
    write_list("unused_hints", analysis.unused_hints(), add, each => {
      json.encode(UnusedHintJson { line: each.line, site: each.address, reason: each.why.name })
    })
  }

  write_list(
    "functions",
    analysis.functions,
    add,
    each => json.encode(function_json(analysis, each)),
  )
  add("}\n")
}

pub fn write_function<E>(analysis: Analysis, function: Function, add: fn([u8]) fails E) {
  add("{json.encode(function_json(analysis, function))}\n")
}

// Writes a member with an item on each line, so that the whole report is never in memory.
fn write_list<T, E>(name: Str, items: [T], add: fn([u8]) fails E, encode: fn(T) -> Text) {
  add(",\n\"{name}\":[")
  for index, item in items {
    add(if index == 0 { "\n" } else { ",\n" })
    add(encode(item))
  }

  add("]")
}

fn conflict_json(conflict: Conflict) -> ConflictJson {
  match conflict {
    :overlap(instruction, other) => ConflictJson { kind: "overlap", instruction, other }
    :code_as_data(instruction, other) => ConflictJson { kind: "code_as_data", instruction, other }
    :hinted_data(instruction) => ConflictJson { kind: "hinted_data", instruction, other: none }
  }
}

fn dead_end_json(dead_end: DeadEnd) -> DeadEndJson {
  DeadEndJson { source: dead_end.source, target: dead_end.target, reason: dead_end.why.name }
}

fn function_json(analysis: Analysis, function: Function) -> FunctionJson {
  FunctionJson {
    start: function.start,
    origin: function.origin.name,
    may_return: function.may_return,
    assumed_not_to_return: if function.is_assumed_not_to_return { true } else { none },
    blocks: function.blocks.map(index => block_json(analysis, analysis.blocks.all[index])),
    name: analysis.hints.names.get(function.start),
  }
}

fn block_json(analysis: Analysis, block: Block) -> BlockJson {
  resolution = analysis.resolution_of(block)
  BlockJson {
    start: block.start,
    instructions: analysis.blocks.instructions_of(block).map(each => InstructionJson {
      address: each.address,
      size: each.size,
      text: operation_text(each.operation),
    }),
    edges: analysis.blocks.edges_of(block).map(edge => EdgeJson {
      kind: edge.kind.name,
      target: edge.target,
      name: analysis.hints.names.get(edge.target),
    }),
    table: if resolution is some(:resolved(_, some(table))) { table_json(table) } else { none },
    unresolved: if resolution is some(:unresolved(why)) { why.name } else { none },
  }
}

fn table_json(table: Table) -> TableJson {
  TableJson {
    start: table.slots.first,
    stride: if table.cases.size > 1 { table.slots.step } else { 0 },
    entry_size: table.width?.size,
    cases: table.cases,
  }
}
