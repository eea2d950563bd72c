// Classifies each byte of the image, and finds the bytes that are read in more than one way.
import ./image { Image, Width }
import ./machine { Instruction, max_instruction_size }

pub type Class = code | data | unknown

// The offsets from `start` up to but not including `end`.
pub data Region { start: Size, end: Size, class: Class }

// Bytes of the image that the instruction at `reader` loads.
pub data DataRead { address: u32, width: Width, reader: u32 }

// Bytes of the image that a hint says are data.
pub data HintedBytes { address: u32, size: u32 }

pub type Conflict =
  | overlap(outer: u32, inner: u32)  // The instruction at `inner` starts inside the one at `outer`.
  | code_as_data(instruction: u32, reader: u32)  // The one at `reader` loads some of its bytes.
  | hinted_data(instruction: u32)

pub data ByteMap { regions: List<Region>, conflicts: List<Conflict> }

// All the instructions, reads and hinted bytes have to lie in the image. A byte that's run is
// code, even if it's also loaded or hinted.
pub fn ByteMap.of(
  image: Image,
  instructions: [Instruction],
  reads: [DataRead],
  hinted: [HintedBytes] = [],
) -> ByteMap {
  claim tiles(result.regions, image.bytes.size)
  claim every region in result.regions {
    every offset in region.start..region.end {
      region.class == class_of(image.base + offset, instructions, reads, hinted)
    }
  }

  // No conflict is missed, and none is invented.
  claim if has_one_size_per_address(instructions) {
    every outer in instructions {
      every inner in instructions {
        if starts_inside(outer, inner) {
          result.conflicts.has(:overlap(outer.address, inner.address))
        }
      }
    }
  }

  claim if has_one_size_per_address(instructions) {
    every instruction in instructions {
      every read in reads {
        if touches(read, instruction.address, instruction.size) {
          reports_read(result.conflicts, instruction.address)
        }
      }
    }
  }

  claim every instruction in instructions {
    if has_hinted_byte(instruction, hinted) {
      result.conflicts.has(:hinted_data(instruction.address))
    }
  }

  claim every conflict in result.conflicts { is_real(conflict, instructions, reads, hinted) }

  var classes = hinted_classes(image, hinted)
  hinted_code = code_hinted_as_data(image.base, instructions, classes)
  for done, read in reads {
    invariant every offset, class in classes {
      class == class_of(image.base + offset, [], reads[..done], hinted)
    }

    start = Int(read.address) - image.base
    classes[start..start + read.width.size].fill(:data)
  }

  // The size of the instruction that starts at each offset, or 0.
  var sizes = List.filled(image.bytes.size, u8(0))
  for done, instruction in instructions {
    invariant every offset, class in classes {
      class == class_of(image.base + offset, instructions[..done], reads, hinted)
    }

    invariant every offset, size in sizes {
      size <= max_instruction_size
        and (size == 0
          or any each in instructions { each.address == image.base + offset and each.size == size })
    }

    invariant every each in instructions[..done] {
      0 <= each.address - image.base < sizes.size and sizes[each.address - image.base] > 0
    }

    start = Int(instruction.address) - image.base
    classes[start..start + instruction.size].fill(:code)
    sizes[start] = instruction.size
  }

  conflicts =
    overlaps(image.base, sizes) + code_read_as_data(image.base, sizes, reads) + hinted_code
  ByteMap { regions: regions_of(classes), conflicts }
}

pub fn ByteMap.size_of(self, class: Class) -> Int {
  @regions.sum(region => if region.class == class { region.end - region.start } else { 0 })
}

spec fn class_of(
  address: Int,
  instructions: [Instruction],
  reads: [DataRead],
  hinted: [HintedBytes],
) -> Class {
  if any instruction in instructions { runs(instruction, address) } { return :code }
  if is_hinted(address, hinted) { return :data }
  if any read in reads { loads(read, address) } { :data } else { :unknown }
}

spec fn runs(instruction: Instruction, address: Int) -> Bool {
  instruction.address <= address < instruction.address + instruction.size
}

spec fn loads(read: DataRead, address: Int) -> Bool {
  read.address <= address < read.address + read.width.size
}

spec fn is_hinted(address: Int, hinted: [HintedBytes]) -> Bool {
  any range in hinted { range.address <= address < range.address + range.size }
}

spec fn has_hinted_byte(instruction: Instruction, hinted: [HintedBytes]) -> Bool {
  any address in instruction.address..instruction.address + instruction.size {
    is_hinted(address, hinted)
  }
}

spec fn has_one_size_per_address(instructions: [Instruction]) -> Bool {
  every a in instructions {
    every b in instructions { a.address != b.address or a.size == b.size }
  }
}

spec fn starts_inside(outer: Instruction, inner: Instruction) -> Bool {
  inner.address != outer.address and runs(outer, inner.address)
}

// Whether a read has any of the `size` bytes from `address` on.
spec fn touches(read: DataRead, address: Int, size: Int) -> Bool {
  size > 0 and read.address < address + size and address < read.address + read.width.size
}

spec fn reports_read(conflicts: [Conflict], address: Int) -> Bool {
  any conflict in conflicts {
    conflict is :code_as_data(instruction, _) and instruction == address
  }
}

spec fn is_real(
  conflict: Conflict,
  instructions: [Instruction],
  reads: [DataRead],
  hinted: [HintedBytes],
) -> Bool {
  match conflict {
    :overlap(first, second) => any outer in instructions {
      any inner in instructions {
        outer.address == first and inner.address == second and starts_inside(outer, inner)
      }
    }
    :code_as_data(address, reader) => any instruction in instructions {
      any read in reads {
        instruction.address == address
          and read.reader == reader
          and touches(read, address, instruction.size)
      }
    }
    :hinted_data(address) => any instruction in instructions {
      instruction.address == address and has_hinted_byte(instruction, hinted)
    }
  }
}

// Whether the regions cover the offsets below `size` in order, with no gap and no overlap.
spec fn tiles(regions: [Region], size: Int) -> Bool {
  if regions.size == 0 { return size == 0 }
  regions[0].start == 0
    and regions[regions.size - 1].end == size
    and every region in regions { region.start < region.end }
    and every index in 1..regions.size { regions[index].start == regions[index - 1].end }
}

// The class of each byte by the hints alone. Filling each range would take quadratic time, since
// they may all overlap.
fn hinted_classes(image: Image, hinted: [HintedBytes]) -> List<Class> {
  claim result.size == image.bytes.size
  claim every offset, class in result {
    class == if is_hinted(image.base + offset, hinted) { :data } else { :unknown }
  }

  var classes = List.filled(image.bytes.size, Class.unknown)
  if hinted.is_empty() { return classes }

  // The size of the longest range that starts at each offset.
  var longest = List.filled(image.bytes.size, u32(0))
  for done, range in hinted {
    invariant every offset, size in longest {
      size == 0 or any each in hinted { each.address == image.base + offset and each.size == size }
    }

    invariant every each in hinted[..done] {
      0 <= each.address - image.base < longest.size
        and longest[each.address - image.base] >= each.size
    }

    start = Int(range.address) - image.base
    longest[start] = max(longest[start], range.size)
  }

  var end = 0
  for offset, size in longest {
    invariant every start in 0..offset { start + longest[start] <= end }
    invariant end == 0 or any start in 0..offset { start + longest[start] == end }
    invariant every at, class in classes {
      class == if at < offset and is_hinted(image.base + at, hinted) { :data } else { :unknown }
    }

    end = max(end, offset + size)
    if offset < end { classes[offset] = :data }
  }

  classes
}

// Has one conflict for each instruction that has a byte of data, in order of address.
fn code_hinted_as_data(base: u32, instructions: [Instruction], classes: [Class]) -> List<Conflict> {
  claim every instruction in instructions {
    if has_data(base, classes, instruction) { result.has(:hinted_data(instruction.address)) }
  }

  claim every conflict in result {
    any instruction in instructions {
      conflict == :hinted_data(instruction.address) and has_data(base, classes, instruction)
    }
  }

  var addresses = List<u32>()
  for done, instruction in instructions {
    invariant every each in instructions[..done] {
      if has_data(base, classes, each) { addresses.has(each.address) }
    }

    invariant every address in addresses {
      any each in instructions { each.address == address and has_data(base, classes, each) }
    }

    start = Int(instruction.address) - base
    if classes[start..start + instruction.size].has(:data) { addresses.push(instruction.address) }
  }

  addresses.sorted().map(address => Conflict.hinted_data(address))
}

spec fn has_data(base: u32, classes: [Class], instruction: Instruction) -> Bool {
  any offset, class in classes { class is :data and runs(instruction, base + offset) }
}

fn regions_of(classes: [Class]) -> List<Region> {
  claim tiles(result, classes.size)
  claim every region in result {
    every offset in region.start..region.end { classes[offset] == region.class }
  }

  var regions = List<Region>(), start = 0
  for last in 0..classes.size {
    invariant start <= last
      and (start < classes.size or last == classes.size)
      and tiles(regions, start)

    // The regions so far lie before `start`, and each has a single class.
    invariant every region in regions {
      region.end <= start
        and every offset in region.start..region.end { classes[offset] == region.class }
    }

    end = last + 1
    if end == classes.size or classes[end] != classes[start] {
      regions.push(Region { start, end, class: classes[start] })
      start = end
    }
  }

  regions
}

fn overlaps(base: u32, sizes: [u8]) -> List<Conflict> {
  claim every outer in 0..sizes.size { has_overlaps(result, base, sizes, outer, sizes.size) }
  claim every conflict in result { is_overlap(conflict, base, sizes) }

  var conflicts = List<Conflict>()
  for outer, size in sizes {
    for inner in outer + 1..outer + size {
      if sizes[inner] > 0 {
        conflicts.push(:overlap(base + u32(outer), base + u32(inner)))
      }
    }
  }

  conflicts
}

// Whether each instruction that starts inside the one at `outer`, and before `end`, is listed.
spec fn has_overlaps(conflicts: [Conflict], base: u32, sizes: [u8], outer: Int, end: Int) -> Bool {
  every inner in 0..sizes.size {
    if 0 <= outer < inner < end and inner < outer + sizes[outer] and sizes[inner] > 0 {
      any conflict in conflicts {
        conflict is :overlap(a, b) and a == base + outer and b == base + inner
      }
    }
  }
}

spec fn is_overlap(conflict: Conflict, base: u32, sizes: [u8]) -> Bool {
  conflict is :overlap(outer, inner)
    and outer < inner < outer + size_at(base, sizes, outer)
    and size_at(base, sizes, inner) > 0
}

spec fn size_at(base: u32, sizes: [u8], address: Int) -> Int {
  if 0 <= address - base < sizes.size { sizes[address - base] } else { 0 }
}

// Has one conflict for each instruction that's read, which names its first reader in `reads`.
fn code_read_as_data(base: u32, sizes: [u8], reads: [DataRead]) -> List<Conflict> {
  claim every read in reads {
    every offset, size in sizes {
      if size <= max_instruction_size and touches(read, base + offset, size) {
        reports_read(result, base + offset)
      }
    }
  }

  claim every conflict in result {
    conflict is :code_as_data(address, reader) and is_read_by(base, sizes, reads, address, reader)
  }

  var readers = Map<u32, u32>()
  for done, read in reads {
    invariant every address, reader in readers { is_read_by(base, sizes, reads, address, reader) }

    start = Int(read.address) - base
    for offset in max(start - max_instruction_size + 1, 0)..start + read.width.size {
      invariant every earlier in reads[..done] {
        has_readers(readers, base, sizes, earlier, sizes.size)
      }

      invariant has_readers(readers, base, sizes, read, offset)

      if sizes[offset] > 0 and offset + sizes[offset] > start {
        _ = readers.get_or_insert(base + u32(offset), read.reader)
      }
    }
  }

  readers.keys().sorted().map(address => Conflict.code_as_data(address, readers[address]))
}

// Whether each instruction that a read touches, and that starts before `end`, has a reader.
spec fn has_readers(
  readers: Map<u32, u32>,
  base: u32,
  sizes: [u8],
  read: DataRead,
  end: Int,
) -> Bool {
  every offset, size in sizes {
    if offset < end and size <= max_instruction_size and touches(read, base + offset, size) {
      base + offset < 1 << 32 and readers.has(u32(base + offset))
    }
  }
}

spec fn is_read_by(base: u32, sizes: [u8], reads: [DataRead], address: u32, reader: u32) -> Bool {
  any read in reads {
    read.reader == reader and touches(read, address, size_at(base, sizes, address))
  }
}
