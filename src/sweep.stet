// Passes bits through a network in order of time.
//
// Each time that gates open, the bits spread through all that are open then. So a
// node gets each bit at the earliest time that any chain could bring it.

part proofs/sweep

import ./arriving { arrives, arrives_at_once, arrives_later, arrives_on, holds_on_arrival }
import ./bits { is_set }
import ./masks { Masks }
import ./network { Gate, Network, after_all, before_all }

type GateNumber = i32

pub const no_gate: GateNumber = -1

// When a node was first reached, and through which gate.
pub data Entry { time: Int, gate: GateNumber }

const at_start = Entry { time: before_all, gate: no_gate }
const unreached = Entry { time: after_all, gate: no_gate }

// Whether a node's entry is through a gate that was open then, from a node that had been reached.
pub spec fn is_way_in(gates: [Gate], entries: [Entry], node: Int) -> Bool {
  entry = entries.get(node) else return false
  gate = gates.get(entry.gate) else return false
  gate.target == node
    and gate.opens <= entry.time <= gate.closes
    and gate.source < entries.size
    and entries[gate.source].time <= entry.time
}

pub spec fn are_earliest(gates: [Gate], starts: [u32], entries: [Entry]) -> Bool {
  opaque

  every node, entry in entries {
    before_all <= entry.time <= after_all
      and (every time in before_all..=after_all {
        (any start in starts { arrives(gates, start, node, time) })
          == (entry.time <= time and entry.time < after_all)
      })
      and if entry.gate == no_gate {
        entry.time == after_all or any start in starts { start == node }
      } else {
        entry.time < after_all and is_way_in(gates, entries, node)
      }
  }
}

// Each node's earliest entry, from any of the starts.
pub fn earliest_entries(network: Network, starts: [u32]) -> List<Entry> {
  proved require network.is_sorted()
  claim result.size == network.node_count and are_earliest(network.gates(), starts, result)

  var sweep = Sweep.new(network)
  for at, start in starts {
    invariant sweep.is_fresh(network) and every done in 0..at { starts[done] < network.node_count }

    sweep.seed(start, 0)
  }

  sweep.run(network, after_all)
  proof entries_are_earliest(sweep, network, starts)
  take sweep.entries
}

// The gates that have opened out of a node are in a list, which begins at its `newest` and goes on
// through each one's `older`. `pending` has the nodes that have bits to pass on.
type Sweep {
  words: List<u64>,
  entries: List<Entry>,
  newest: List<GateNumber>,
  older: List<GateNumber> = [],
  pending: List<u32> = [],
  now: Int = before_all,
  seeds: ProofOnly<List<u64>>,  // The words as they were before any gate opened.
}

fn Sweep.new(network: Network) -> Sweep {
  claim result.is_fresh(network) and every word in result.words { word == 0 }

  words = List<u64>.filled(network.node_count, 0)
  Sweep {
    seeds: proof_only(words),
    words,
    entries: List.filled(network.node_count, unreached),
    newest: List.filled(network.node_count, no_gate),
  }
}

fn Sweep.seed(edit self, start: u32, bit: Size) {
  @words[start] = with_bit(@words[start], bit)
  @entries[start] = at_start
  @seeds = proof_only(@words)
}

fn with_bit(word: u64, bit: Size) -> u64 {
  claim result != 0 and every other in 0..64 {
    has_bit(result, other) == (other == bit or has_bit(word, other))
  }

  word | u64(1) << bit
}

fn Sweep.run(edit self, network: Network, deadline: Int) {
  proved require @is_fresh(network) and network.is_sorted() and before_all <= deadline <= after_all
  claim @is_right(network) and @seeds == old @words
  claim are_exact(network.gates(), @seeds, @words, deadline)

  proof fresh_is_right(self, network)
  while @older.size < network.gate_count() {
    // Each node has every bit that can get there before now, and none that can't by now.
    invariant @is_right(network) and @sees_to_all(network.gates())

    time = network.gate(@older.size).opens
    if time > deadline { break }
    if time > @now {
      @settle(network)
      proof waiting_is_right(self, network, time)
      @now = time
    }

    @open_next(network)
  }

  @settle(network)
  proof settled_is_exact(self, network, deadline)
}

inline fn Sweep.open_next(edit self, network: Network) {
  proved require @is_right(network) and @sees_to_all(network.gates())
  proved require @older.size < network.gates().size and network.gates()[@older.size].opens == @now
  claim @is_right(network) and @sees_to_all(network.gates())

  number = GateNumber(@older.size)
  @older.push(replace(edit @newest[network.gate(number).source], number))
  @pass(network, number)
}

// This waits for all the gates that open at one time, so that bits go around a loop together.
fn Sweep.settle(edit self, network: Network) {
  proved require @is_right(network) and @sees_to_all(network.gates())
  claim @is_right(network) and @sees_to_all(network.gates())
  claim @pending.is_empty() and @older.size == old @older.size

  while not @pending.is_empty() { @leave(network, @pending.remove(@pending.size - 1)) }
}

// Passes a node's bits through its open gates, and drops those that have closed from its list.
inline fn Sweep.leave(edit self, network: Network, node: u32) {
  spec gates = network.gates()
  proved require @is_right(network) and every other in 0..@older.size {
    gates[other].source == node or is_seen_to(gates[other], @words, @pending, @now)
  }

  claim @is_right(network) and @sees_to_all(gates) and @older.size == old @older.size

  var number = @first_open(network, @newest[node])
  @newest[node] = number
  while number != no_gate {
    invariant number == no_gate
      or 0 <= number < @older.size and gates[number].source == node and @now <= gates[number].closes
    invariant every other in 0..@older.size {
      gates[other].source == node and other <= number
        or is_seen_to(gates[other], @words, @pending, @now)
    }

    @prefetch(network, number)
    @pass(network, number)
    next = @first_open(network, @older[number])
    @older[number] = next
    number = next
  }
}

const lookahead = 32

// Bits mostly go on through later gates of material, or earlier visits to the same campaign. Their
// lots may be anywhere, if the records were shuffled.
inline fn Sweep.prefetch(self, network: Network, number: Int) {
  if network.material.get(number + lookahead) is some(link) {
    @words.prefetch(link.target)
    @newest.prefetch(link.target)
  } else if network.visits.get((number - network.material.size) / 2 - lookahead) is some(visit) {
    @words.prefetch(visit.source)
    @newest.prefetch(visit.source)
  }
}

inline fn Sweep.first_open(self, network: Network, first: GateNumber) -> GateNumber {
  spec gates = network.gates()
  proved require are_listed(gates, @newest, @older, @now)
    and no_gate <= first < @older.size <= gates.size
  claim skips_closed(gates, first, result, @now)
    and (result == no_gate or @now <= gates[result].closes)

  var number = first
  while number != no_gate and network.gate(number).closes < @now { number = @older[number] }

  number
}

inline fn Sweep.pass(edit self, network: Network, number: GateNumber) {
  spec gates = network.gates()
  proved require @is_right(network) and 0 <= number < @older.size and @now <= gates[number].closes
  claim @is_right(network) and is_seen_to(gates[number], @words, @pending, @now)
  claim every other in gates {
    if is_seen_to(other, old @words, old @pending, @now) {
      is_seen_to(other, @words, @pending, @now)
    }
  }

  gate = network.gate(number)
  had = @words[gate.target]
  has = had | @words[gate.source]
  if has == had { return }
  if had == 0 { @entries[gate.target] = Entry { time: @now, gate: number } }
  @words[gate.target] = has
  @pending.push(gate.target)
  proof passing_is_right(old self, self, network, number)
}
