import random
import ./links { by_equipment }
import ./sample_networks { link, oven }
import ./sweep { earliest_entries }

test "each start has its own bit, which stops at the deadline" {
  network = oven()
  schedule = Schedule.of(network)
  starts = List<u32>.filled(64, 4) + [1, 3]
  names = List<Str>.filled(64, "other") + ["early", "late"]
  expect masks_by(29, schedule, starts, 5).pick(2, names).is_empty()
  expect masks_by(30, schedule, starts, 5).pick(2, names) == ["early"]
  expect masks_by(after_all, schedule, starts, 5).pick(2, names) == ["early", "late"]
  expect masks_by(after_all, schedule, starts, 5).pick(1, names) == ["early"]
}

const lot_count = 12
const campaign_count = 3

fn drawn_network(edit rng: random.Rng) -> Network {
  material = List.filled_by(rng.below(16), _ => {
    link(u32(rng.below(lot_count)), u32(rng.below(lot_count)))
  })

  visits = List.filled_by(rng.below(16), _ => {
    (source, target) = (u32(rng.below(lot_count)), u32(lot_count + rng.below(campaign_count)))
    opens = rng.below(20)
    Gate { source, target, cause: by_equipment, opens, closes: opens + rng.below(12) }
  })

  var network = Network { node_count: lot_count + campaign_count, material, visits }
  network.sort()
  network
}

test "bits that wait get just as far as each would by itself" (seed: u32) {
  var rng = random.new(seed)
  network = drawn_network(edit rng)
  schedule = Schedule.of(network)
  starts = List.filled_by(lot_count, lot => u32(lot))
  for deadline in [before_all, rng.below(32), after_all] {
    masks = masks_by(deadline, schedule, starts, network.node_count)
    for start in starts {
      for node, entry in earliest_entries(network, [start]) {
        expect masks.has_start(u32(node), start)
          == (entry.time <= deadline and entry.time < after_all)
      }
    }
  }
}
