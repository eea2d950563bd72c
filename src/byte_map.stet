// Classifies each byte of the image, and finds the bytes that are read in more than one way.
import ./image { Image, Width }
import ./machine { Instruction, max_instruction_size }

pub type Class = code | data | unknown

// The offsets from `start` up to but not including `end`.
pub data Region { start: Size, end: Size, class: Class }

// Bytes of the image that the instruction at `reader` loads.
pub data DataRead { address: u32, width: Width, reader: u32 }

pub type Conflict =
  | overlap(outer: u32, inner: u32)  // The instruction at `inner` starts inside the one at `outer`.
  | code_as_data(instruction: u32, reader: u32)  // The one at `reader` loads some of its bytes.

pub data ByteMap { regions: List<Region>, conflicts: List<Conflict> }

// All the instructions and reads have to lie in the image. A byte that's both run and loaded is
// code.
pub fn ByteMap.of(image: Image, instructions: [Instruction], reads: [DataRead]) -> ByteMap {
  claim tiles(result.regions, image.bytes.size)
  claim every region in result.regions {
    every offset in region.start..region.end {
      region.class == class_of(image.base + offset, instructions, reads)
    }
  }

  var classes = List.filled(image.bytes.size, Class.unknown)
  for done, read in reads {
    invariant every offset, class in classes {
      class == class_of(image.base + offset, [], reads[..done])
    }

    start = Int(read.address) - image.base
    classes[start..start + read.width.size].fill(:data)
  }

  // The size of the instruction that starts at each offset, or 0.
  var sizes = List.filled(image.bytes.size, u8(0))
  for done, instruction in instructions {
    invariant every offset, class in classes {
      class == class_of(image.base + offset, instructions[..done], reads)
    }

    start = Int(instruction.address) - image.base
    classes[start..start + instruction.size].fill(:code)
    sizes[start] = instruction.size
  }

  conflicts = overlaps(image.base, sizes) + code_read_as_data(image.base, sizes, reads)
  ByteMap { regions: regions_of(classes), conflicts }
}

pub fn ByteMap.size_of(self, class: Class) -> Int {
  @regions.sum(region => if region.class == class { region.end - region.start } else { 0 })
}

spec fn class_of(address: Int, instructions: [Instruction], reads: [DataRead]) -> Class {
  if any instruction in instructions { runs(instruction, address) } { return :code }
  if any read in reads { loads(read, address) } { :data } else { :unknown }
}

spec fn runs(instruction: Instruction, address: Int) -> Bool {
  instruction.address <= address < instruction.address + instruction.size
}

spec fn loads(read: DataRead, address: Int) -> Bool {
  read.address <= address < read.address + read.width.size
}

// Whether the regions cover the offsets below `size` in order, with no gap and no overlap.
spec fn tiles(regions: [Region], size: Int) -> Bool {
  if regions.size == 0 { return size == 0 }
  regions[0].start == 0
    and regions[regions.size - 1].end == size
    and every region in regions { region.start < region.end }
    and every index in 1..regions.size { regions[index].start == regions[index - 1].end }
}

fn regions_of(classes: [Class]) -> List<Region> {
  claim tiles(result, classes.size)
  claim every region in result {
    every offset in region.start..region.end { classes[offset] == region.class }
  }

  var regions = List<Region>(), start = 0
  for last in 0..classes.size {
    invariant start <= last
      and (start < classes.size or last == classes.size)
      and tiles(regions, start)

    invariant every region in regions {
      region.end <= start
        and every offset in region.start..region.end { classes[offset] == region.class }
    }

    end = last + 1
    if end == classes.size or classes[end] != classes[start] {
      regions.push(Region { start, end, class: classes[start] })
      start = end
    }
  }

  regions
}

fn overlaps(base: u32, sizes: [u8]) -> List<Conflict> {
  var conflicts = List<Conflict>()
  for outer, size in sizes {
    for inner in outer + 1..outer + size {
      if sizes[inner] > 0 {
        conflicts.push(:overlap(base + u32(outer), base + u32(inner)))
      }
    }
  }

  conflicts
}

// Has one conflict for each instruction that's read, which names its first reader in `reads`.
fn code_read_as_data(base: u32, sizes: [u8], reads: [DataRead]) -> List<Conflict> {
  var readers = Map<u32, u32>()
  for read in reads {
    start = Int(read.address) - base
    for offset in max(start - max_instruction_size + 1, 0)..start + read.width.size {
      if sizes[offset] > 0 and offset + sizes[offset] > start {
        _ = readers.get_or_insert(base + u32(offset), read.reader)
      }
    }
  }

  readers.keys().sorted().map(address => Conflict.code_as_data(address, readers[address]))
}
