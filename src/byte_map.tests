import ./machine { InstructionSize }

const blank = Image { base: 100, bytes: List.filled(24, u8(0)) }

fn instruction(address: u32, size: InstructionSize) -> Instruction {
  Instruction { address, size, operation: :nop }
}

test "code wins over data, and each disagreement is reported" {
  instructions = [instruction(100, 6), instruction(102, 1), instruction(105, 2)]
  reads = [DataRead { address: 106, width: :word, reader: 100 }]
  expect ByteMap.of(blank, instructions, reads) == ByteMap {
    regions: [
      Region { start: 0, end: 7, class: :code },
      Region { start: 7, end: 10, class: :data },
      Region { start: 10, end: 24, class: :unknown },
    ],
    conflicts: [:overlap(100, 102), :overlap(100, 105), :code_as_data(105, 100)],
  }
}

test "each hinted instruction has one conflict for it, after the others and by address" {
  instructions = [instruction(100, 6), instruction(106, 1), instruction(102, 1)]
  reads = [DataRead { address: 106, width: :byte, reader: 100 }]
  hinted = [HintedBytes { address: 105, size: 4 }, HintedBytes { address: 101, size: 2 }]
  expect ByteMap.of(blank, instructions, reads, hinted).conflicts == [
    :overlap(100, 102),
    :code_as_data(106, 100),
    :hinted_data(100),
    :hinted_data(102),
    :hinted_data(106),
  ]
}

test "an empty image has no regions" {
  expect ByteMap.of(Image { base: 0, bytes: [] }, [], []).regions.is_empty()
}

// Anything that starts at one of these addresses fits in `blank`.
type Start = u32 where 100 <= it <= 118

fn covers(start: u32, size: Int, address: Int) -> Bool { start <= address < start + size }

test "the map agrees with asking about each byte" (
  code: List<(Start, InstructionSize)>,
  loads: List<(Start, Width)>,
  ends: List<(Start, Start)>,
) {
  sizes = Map.of_pairs(code)
  instructions = sizes.map((address, size) => instruction(address, size))
  reads = loads.map(((address, width)) => DataRead { address, width, reader: 7 })
  hinted = ends.map(((a, b)) => HintedBytes { address: min(a, b), size: max(a, b) - min(a, b) + 1 })
  map = ByteMap.of(blank, instructions, reads, hinted)

  var conflicts = List<Conflict>()
  for offset in 0..24 {
    runs = instructions.filter(each => covers(each.address, each.size, 100 + offset))
    is_read = reads.any(read => covers(read.address, read.width.size, 100 + offset))
    is_hinted_byte = hinted.any(range => covers(range.address, range.size, 100 + offset))
    expected: Class = if runs.size > 0 {
      :code
    } else if is_read or is_hinted_byte {
      :data
    } else {
      :unknown
    }

    holders = map.regions.filter(region => region.start <= offset < region.end)
    expect holders.map(region => region.class) == [expected]

    for one in runs {
      if is_read { conflicts.push_unique(:code_as_data(one.address, 7)) }
      if is_hinted_byte { conflicts.push_unique(:hinted_data(one.address)) }
      for other in runs {
        if one.address < other.address {
          conflicts.push_unique(:overlap(one.address, other.address))
        }
      }
    }
  }

  expect map.conflicts.size == conflicts.size and conflicts.all(each => map.conflicts.has(each))
}
