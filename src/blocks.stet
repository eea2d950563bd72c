// Splits the reached instructions into basic blocks: straight runs that are entered only at the top
// and left only at the bottom. A call ends its block, since it may not come back.
import ./flow { EdgeKind, Flow }
import ./machine { Instruction }

// The target isn't a block if it's outside the image, or isn't an instruction.
pub data Edge { kind: EdgeKind, target: u32 }

// A run of positions in one of the lists that all the blocks share.
data Positions { from: u32, to: u32 }

pub type Block { pub readonly start: u32, instructions: Positions, edges: Positions }

const no_block = u32.max_value()

pub type Blocks {
  pub readonly all: List<Block> = [],  // In order of address.
  pub readonly instructions: List<Instruction> = [],
  edges: List<Edge> = [],
  base: u32,
  index_by_offset: List<u32>,
}

pub fn Blocks.of(flow: Flow) -> Blocks {
  size = flow.image.bytes.size
  var blocks = Blocks { base: flow.image.base, index_by_offset: List.filled(size, no_block) }
  for offset in 0..size {
    address = flow.image.base + u32(offset)
    if flow.starts_block(address) and flow.is_instruction(address) {
      blocks.index_by_offset[offset] = u32(blocks.all.size)
      blocks.add(flow, address)
    }
  }

  blocks
}

// Returns the position in `all` of the block that starts at an address.
pub fn Blocks.index_at(self, address: u32) -> u32? {
  index = try @index_by_offset.get(Int(address) - @base)
  if index == no_block { none } else { index }
}

pub fn Blocks.instructions_of(self, block: Block) -> [Instruction] {
  from self

  @instructions[block.instructions.from..block.instructions.to]
}

pub fn Blocks.last_of(self, block: Block) -> Instruction {
  @instructions[block.instructions.to - 1]
}

pub fn Blocks.edges_of(self, block: Block) -> [Edge] {
  from self

  @edges[block.edges.from..block.edges.to]
}

fn Blocks.add(edit self, flow: Flow, start: u32) {
  first_instruction = u32(@instructions.size)
  var last = flow.instruction_at(start)
  @instructions.push(last)
  while not flow.ends_block(last) {
    last = flow.instruction_at(last.next())
    @instructions.push(last)
  }

  first_edge = u32(@edges.size)
  flow.each_edge(last, (kind, target) => @edges.push(Edge { kind, target }))
  @all.push(Block {
    start,
    instructions: Positions { from: first_instruction, to: u32(@instructions.size) },
    edges: Positions { from: first_edge, to: u32(@edges.size) },
  })
}
