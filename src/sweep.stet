// Passes bits through a network in order of time.
//
// The gates are opened one by one, and after each the bits spread through all that are open. So a
// node gets each bit at the earliest time that any chain could bring it.

import ./masks { Masks }
import ./network { Network, after_all, before_all }
import ./threads

type GateNumber = i32

pub const no_gate: GateNumber = -1

// When a node was first reached, and through which gate.
pub data Entry { time: Int, gate: GateNumber }

const at_start = Entry { time: before_all, gate: no_gate }
const unreached = Entry { time: after_all, gate: no_gate }

// Each node's earliest entry, from any of the starts.
pub fn earliest_entries(network: Network, starts: [u32]) -> List<Entry> {
  var sweep = Sweep.new(network)
  for start in starts { sweep.seed(start, 0) }
  sweep.run(network, after_all)
  take sweep.entries
}

// Gives bit n to each of the first `count` nodes that start n gets to by the deadline. Each word of
// bits has a sweep of its own, so the threads share nothing that they write.
pub fn masks_by(deadline: Int, network: Network, starts: [u32], count: Size) -> Masks {
  columns = threads.filled_by(network.node_count, starts.size.ceil_div(64), word => {
    words_by(deadline, network, starts[64 * word..].first_items(64))
  })

  Masks.of_columns(columns, count)
}

fn words_by(deadline: Int, network: Network, starts: [u32]) -> List<u64> {
  var sweep = Sweep.new(network)
  for bit, start in starts { sweep.seed(start, bit) }
  sweep.run(network, deadline)
  take sweep.words
}

// The gates that have opened out of a node are in a list, which begins at its `newest` and goes on
// through each one's `older`. `pending` has the nodes that have bits to pass on.
type Sweep {
  words: List<u64>,
  entries: List<Entry>,
  newest: List<GateNumber>,
  older: List<GateNumber> = [],
  pending: List<u32> = [],
  now: Int = before_all,
}

fn Sweep.new(network: Network) -> Sweep {
  Sweep {
    words: List.filled(network.node_count, 0),
    entries: List.filled(network.node_count, unreached),
    newest: List.filled(network.node_count, no_gate),
  }
}

fn Sweep.seed(edit self, start: u32, bit: Size) {
  @words[start] |= u64(1) << bit
  @entries[start] = at_start
}

fn Sweep.run(edit self, network: Network, deadline: Int) {
  while @older.size < network.gate_count() and network.gate(@older.size).opens <= deadline {
    @open_next(network)
    while @pending.pop() is some(node) { @leave(network, node) }
  }
}

inline fn Sweep.open_next(edit self, network: Network) {
  number = GateNumber(@older.size)
  gate = network.gate(number)
  @now = gate.opens
  @older.push(replace(edit @newest[gate.source], number))
  @pass(network, number)
}

// Passes a node's bits through its open gates, and drops those that have closed from its list.
inline fn Sweep.leave(edit self, network: Network, node: u32) {
  var number = @first_open(network, @newest[node])
  @newest[node] = number
  while number != no_gate {
    @pass(network, number)
    next = @first_open(network, @older[number])
    @older[number] = next
    number = next
  }
}

inline fn Sweep.first_open(self, network: Network, first: GateNumber) -> GateNumber {
  var number = first
  while number != no_gate and network.gate(number).closes < @now { number = @older[number] }
  number
}

inline fn Sweep.pass(edit self, network: Network, number: GateNumber) {
  gate = network.gate(number)
  had = @words[gate.target]
  has = had | @words[gate.source]
  if has == had { return }
  if had == 0 { @entries[gate.target] = Entry { time: @now, gate: number } }
  @words[gate.target] = has
  @pending.push(gate.target)
}
