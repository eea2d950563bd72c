// Makes hints for the random programs. They're all accepted, and most are wrong.
import random
import ./analysis { Analysis, analyze }
import ./hint_text { hints_for }
import ./machine { decode }
import ./random_program { Sample }

// The lines of a file, and what they mean.
pub data DrawnHints {
  lines: List<Text> = [],
  edges: List<(u32, u32)> = [],  // Each is a site and one of its given targets.
  data: Set<u32> = Set(),
  noreturn: Set<u32> = Set(),
}

pub fn DrawnHints.given_to(self, site: u32) -> List<u32> {
  @edges.filter(edge => edge.0 == site).map(edge => edge.1)
}

pub fn random_hints(seed: Int, sample: Sample) -> DrawnHints {
  image = sample.image
  addresses = List.filled_by(image.bytes.size, offset => image.base + u32(offset))
  var sites: List<u32> = [image.base], targets: List<u32> = [0, image.base -% 1]
  for address in addresses {
    instruction = decode(image, address) catch _ { continue }
    if instruction.indirect_register() is not none { sites.push(address) }
    if instruction.size > 1 { targets.push(address) }
  }

  var rng = random.new(seed), hints = DrawnHints {}
  for site in sites {
    while rng.chance(0.5) {
      target = targets[rng.below(targets.size)]
      hints.lines.push("targets {site} {target}")
      hints.lines.push("name {target} at_{target}")
      hints.edges.push((site, target))
    }

    start = addresses[rng.below(addresses.size - 32)]
    if rng.chance(0.1) {
      size = u32(1 + rng.below(32))
      hints.lines.push("data {start} {size}")
      for address in start..start + size { hints.data.add(address) }
    } else if rng.chance(0.2) {
      stride = u32(4 + rng.below(9))
      hints.lines.push("table {site} {start} 3 {stride}")
      for entry in [start, start + stride, start + 2 * stride] {
        for address in entry..entry + 4 { hints.data.add(address) }
        if image.load(entry, :word) is some(target) and target != 0 {
          hints.edges.push((site, target))
        }
      }
    }
  }

  hints
}

// Also has `noreturn` lines for most of what's called, and for what any bytes would call.
pub fn random_hints_with_noreturn(seed: Int, sample: Sample) -> DrawnHints {
  image = sample.image
  var rng = random.new(~seed), hints = random_hints(seed, sample)
  analysis = analyze_with(sample, hints.lines)
  var routines = analysis.functions.map(function => function.start)
  for offset in 0..image.bytes.size {
    instruction = decode(image, image.base + u32(offset)) catch _ { continue }
    if instruction.operation is :call(callee) { routines.push(callee) }
  }

  for routine in routines {
    if rng.chance(0.4) { continue }
    hints.lines.push("noreturn {routine}")
    hints.noreturn.add(routine)
  }

  hints
}

pub fn analyze_with(sample: Sample, lines: [Text]) -> Analysis {
  from sample

  analyze(sample.image, sample.entries, hints_for(sample.image, lines.join("\n")))
}
