import random

const rom = Image { base: 0, bytes: [0, 1, 2, 4, 4, 7] }

fn random_facts(edit rng: random.Rng) -> Facts {
  starts = [Facts {}, Facts.literal(u32(rng.below(8)))]
  var facts = copy starts[rng.below(starts.size)]
  for _ in 0..rng.below(5) {
    number = (if rng.chance(0.2) { u32(1) << 31 } else { 0 }) +% u32.wrap(rng.below(10) - 2)
    facts = match rng.below(7) {
      0 | 1 => Facts.loaded(rom, facts.content, Width.all[rng.below(2)])
      2 | 3 =>
        facts.computed(rom, Operator.all[rng.below(Operator.all.size)], Facts.literal(number))
      else => facts.narrowed(rom, Condition.all[rng.below(Condition.all.size)], number)
    }
  }

  facts
}

// The tracker doesn't walk an edge again just because the place that it leads to has changed.
test "joining a path's facts again can only narrow a gap" (seed: Int) {
  var rng = random.new(seed)
  paths = List.filled_by(2 + rng.below(3), _ => random_facts(edit rng))
  var all = copy paths[0]
  for path in paths[1..] { all = all.join(rom, path) }
  for path in paths {
    again = all.join(rom, path)
    is_same_hull = all.content is :patchy(_)
      and again.content.possible_numbers(rom) == all.content.possible_numbers(rom)
    expect again == all or (is_same_hull and again == Facts { ..all, content: again.content })
  }
}
