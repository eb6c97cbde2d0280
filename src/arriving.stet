// What it means to get through a network in order of time. The claims use these words, and none of
// it runs.

part proofs/arriving

import ./diary { Depth }
import ./network { Gate }
import ./times { after_all, before_all }

pub spec fn arrives_within(gates: [Gate], source: Int, target: Int, time: Int, steps: Int) -> Bool {
  decreases max(steps, 0)

  source == target and before_all <= time
    or steps > 0 and any gate in gates {
      gate.target == target
        and gate.opens <= time
        and arrives_within(gates, source, gate.source, min(time, gate.closes), steps - 1)
    }
}

// Whether something that's at `source` from the first can be at `target` by this time.
pub spec fn arrives(gates: [Gate], source: Int, target: Int, time: Int) -> Bool {
  opaque

  any depth: Depth { arrives_within(gates, source, target, time, depth.steps) }
}

pub spec fn are_same_gates(gates: [Gate], others: [Gate]) -> Bool {
  (every gate in gates { others.has(gate) }) and every other in others { gates.has(other) }
}

// Whether each of `gates` has one in `others` that goes the opposite way, as time runs backward.
pub spec fn are_reversed(gates: [Gate], others: [Gate]) -> Bool {
  every gate in gates {
    any other in others { is_reversed(gate, other) }
  }
}

pub spec fn is_reversed(gate: Gate, other: Gate) -> Bool {
  other.source == gate.target
    and other.target == gate.source
    and other.opens == -gate.closes
    and other.closes == -gate.opens
}
