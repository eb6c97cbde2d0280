// Finds when each node of a network is first reached, and how.
//
// Each time that gates open, the search spreads through all that are open then. So it gets to each
// node at the earliest time that any chain could.
//
// network.stet explains the words, and how this fits with the rest of the search.

part proofs/sweep

import ./arriving { arrives, arrives_later, arrives_on, holds_on_arrival }
import ./diary { Depth }
import ./network { Gate, Network }
import ./times { after_all, before_all }

type GateNumber = i32

pub const no_gate: GateNumber = -1

// When a node was first reached, and through which gate. `depth` counts the gates from a start.
pub data Entry {
  time: Int,
  gate: GateNumber,
  depth: ProofOnly<Depth> = proof_only(Depth { steps: 0 }),
}

const at_start = Entry { time: before_all, gate: no_gate }
const unreached = Entry { time: after_all, gate: no_gate }

// Whether a node's entry is through a gate that was open then, from a node that had been reached.
pub spec fn is_way_in(gates: [Gate], entries: [Entry], node: Int) -> Bool {
  entry = entries.get(node) else return false
  gate = gates.get(entry.gate) else return false
  gate.target == node
    and gate.opens <= entry.time <= gate.closes
    and gate.source < entries.size
    and entries[gate.source].time <= entry.time
    and 0 <= entries[gate.source].depth.steps < entry.depth.steps
}

pub spec fn are_earliest(gates: [Gate], starts: [u32], entries: [Entry]) -> Bool {
  opaque

  every node, entry in entries {
    before_all <= entry.time <= after_all
      and (every time in before_all..=after_all {
        (any start in starts { arrives(gates, start, node, time) })
          == (entry.time <= time and entry.time < after_all)
      })
      and if entry.gate == no_gate {
        entry.time == after_all or any start in starts { start == node }
      } else {
        entry.time < after_all and is_way_in(gates, entries, node)
      }
  }
}

// Each node's earliest entry, from any of the starts.
pub fn earliest_entries(network: Network, starts: [u32]) -> List<Entry> {
  proved require network.is_sorted()
  claim result.size == network.node_count and are_earliest(network.gates(), starts, result)

  var sweep = Sweep.new(network, starts)
  while sweep.opened < network.gate_count() {
    // It has reached each node that can be reached before now, and none that can't by now.
    invariant sweep.is_right(network) and sweep.sees_to_all(network.gates())

    time = network.gate(sweep.opened).opens
    if time > sweep.now {
      sweep.settle(network)
      proof waiting_is_right(sweep, network, time)
      sweep.now = time
    }

    sweep.open_next(network)
  }

  sweep.settle(network)
  proof entries_are_earliest(sweep, network)
  take sweep.entries
}

// The first `opened` gates have opened. Those out of a node are in a list, which begins at its
// `newest` and goes on through each one's `older`. `pending` has the nodes that have been reached,
// but not yet left.
//
// A Schedule's lists wouldn't do here, since they drop the numbers of the gates of material, which
// a chain needs. They also take two passes to lay out, and a sweep leaves each node only once.
// Following the newest gate first is part of what picks a grade's chain.
type Sweep {
  entries: List<Entry>,
  newest: List<GateNumber>,
  older: List<GateNumber>,
  opened: Size = 0,
  pending: List<u32> = [],
  now: Int = before_all,
  starts: ProofOnly<List<u32>>,
}

fn Sweep.new(network: Network, starts: [u32]) -> Sweep {
  proved require network.is_sorted()
  claim result.is_right(network) and result.opened == 0 and result.starts == starts

  var entries = List.filled(network.node_count, unreached)
  for at, start in starts {
    invariant are_started(entries, starts, at)

    entries[start] = at_start
  }

  Sweep {
    entries,
    newest: List.filled(network.node_count, no_gate),
    older: List.filled(network.gate_count(), no_gate),
    starts: proof_only(starts),
  }
}

inline fn Sweep.open_next(edit self, network: Network) {
  proved require @is_right(network) and @sees_to_all(network.gates())
  proved require @opened < network.gates().size and network.gates()[@opened].opens == @now
  claim @is_right(network) and @sees_to_all(network.gates())

  number = GateNumber(@opened)
  @older[number] = replace(edit @newest[network.gate(number).source], number)
  @opened += 1
  @pass(network, number)
}

fn Sweep.settle(edit self, network: Network) {
  proved require @is_right(network) and @sees_to_all(network.gates())
  claim @is_right(network) and @sees_to_all(network.gates())
  claim @pending.is_empty() and @opened == old @opened

  while not @pending.is_empty() { @leave(network, @pending.remove(@pending.size - 1)) }
}

// Goes through each of a node's open gates.
inline fn Sweep.leave(edit self, network: Network, node: u32) {
  spec gates = network.gates()
  proved require @is_right(network) and every other in 0..@opened {
    gates[other].source == node or is_seen_to(gates[other], @entries, @pending, @now)
  }

  claim @is_right(network) and @sees_to_all(gates) and @opened == old @opened

  var number = @newest[node]
  while number != no_gate {
    invariant number == no_gate or 0 <= number < @opened and gates[number].source == node
    invariant every other in 0..@opened {
      gates[other].source == node and other <= number
        or is_seen_to(gates[other], @entries, @pending, @now)
    }

    if @now <= network.gate(number).closes { @pass(network, number) }
    number = @older[number]
  }
}

inline fn Sweep.pass(edit self, network: Network, number: GateNumber) {
  spec gates = network.gates()
  proved require @is_right(network) and 0 <= number < @opened and @now <= gates[number].closes
  claim @is_right(network) and is_seen_to(gates[number], @entries, @pending, @now)
  claim every other in gates {
    if is_seen_to(other, old @entries, old @pending, @now) {
      is_seen_to(other, @entries, @pending, @now)
    }
  }

  gate = network.gate(number)
  if @entries[gate.source].time == after_all or @entries[gate.target].time < after_all { return }
  @entries[gate.target] = Entry {
    time: @now,
    gate: number,
    depth: proof_only(Depth { steps: @entries[gate.source].depth.steps + 1 }),
  }

  @pending.push(gate.target)
  proof passing_is_timely(old self, network, number, @entries[gate.target])
}
