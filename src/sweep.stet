// Passes bits through a network in order of time.
//
// Each time that gates open, the bits spread through all that are open then. So a
// node gets each bit at the earliest time that any chain could bring it.

import ./masks { Masks }
import ./network { Network, after_all, before_all }
import ./threads

type GateNumber = i32

pub const no_gate: GateNumber = -1

// When a node was first reached, and through which gate.
pub data Entry { time: Int, gate: GateNumber }

const at_start = Entry { time: before_all, gate: no_gate }
const unreached = Entry { time: after_all, gate: no_gate }

// Each node's earliest entry, from any of the starts.
pub fn earliest_entries(network: Network, starts: [u32]) -> List<Entry> {
  var sweep = Sweep.new(network)
  for start in starts { sweep.seed(start, 0) }
  sweep.run(network, after_all)
  take sweep.entries
}

// Gives bit n to each of the first `count` nodes that start n gets to by the deadline. Each word of
// bits has a sweep of its own, so the threads share nothing that they write.
pub fn masks_by(deadline: Int, network: Network, starts: [u32], count: Size) -> Masks {
  columns = threads.filled_by(network.node_count, starts.size.ceil_div(64), word => {
    words_by(deadline, network, starts[64 * word..].first_items(64))
  })

  Masks.of_columns(columns, count)
}

fn words_by(deadline: Int, network: Network, starts: [u32]) -> List<u64> {
  var sweep = Sweep.new(network)
  for bit, start in starts { sweep.seed(start, bit) }
  sweep.run(network, deadline)
  take sweep.words
}

// The gates that have opened out of a node are in a list, which begins at its `newest` and goes on
// through each one's `older`. `pending` has the nodes that have bits to pass on.
type Sweep {
  words: List<u64>,
  entries: List<Entry>,
  newest: List<GateNumber>,
  older: List<GateNumber> = [],
  pending: List<u32> = [],
  now: Int = before_all,
}

fn Sweep.new(network: Network) -> Sweep {
  Sweep {
    words: List.filled(network.node_count, 0),
    entries: List.filled(network.node_count, unreached),
    newest: List.filled(network.node_count, no_gate),
  }
}

fn Sweep.seed(edit self, start: u32, bit: Size) {
  @words[start] |= u64(1) << bit
  @entries[start] = at_start
}

fn Sweep.run(edit self, network: Network, deadline: Int) {
  while @older.size < network.gate_count() {
    time = network.gate(@older.size).opens
    if time > deadline { break }
    if time > @now {
      @settle(network)
      @now = time
    }

    @open_next(network)
  }

  @settle(network)
}

inline fn Sweep.open_next(edit self, network: Network) {
  number = GateNumber(@older.size)
  @older.push(replace(edit @newest[network.gate(number).source], number))
  @pass(network, number)
}

// This waits for all the gates that open at one time, so that bits go around a loop together.
fn Sweep.settle(edit self, network: Network) {
  while @pending.pop() is some(node) { @leave(network, node) }
}

// Passes a node's bits through its open gates, and drops those that have closed from its list.
inline fn Sweep.leave(edit self, network: Network, node: u32) {
  var number = @first_open(network, @newest[node])
  @newest[node] = number
  while number != no_gate {
    @prefetch(network, number)
    @pass(network, number)
    next = @first_open(network, @older[number])
    @older[number] = next
    number = next
  }
}

const lookahead = 32

// Bits mostly go on through later gates of material, or earlier visits to the same campaign. Their
// lots may be anywhere, if the records were shuffled.
inline fn Sweep.prefetch(self, network: Network, number: Int) {
  if network.material.get(number + lookahead) is some(link) {
    @words.prefetch(link.target)
    @newest.prefetch(link.target)
  } else if network.visits.get((number - network.material.size) / 2 - lookahead) is some(visit) {
    @words.prefetch(visit.source)
    @newest.prefetch(visit.source)
  }
}

inline fn Sweep.first_open(self, network: Network, first: GateNumber) -> GateNumber {
  var number = first
  while number != no_gate and network.gate(number).closes < @now { number = @older[number] }
  number
}

inline fn Sweep.pass(edit self, network: Network, number: GateNumber) {
  gate = network.gate(number)
  had = @words[gate.target]
  has = had | @words[gate.source]
  if has == had { return }
  if had == 0 { @entries[gate.target] = Entry { time: @now, gate: number } }
  @words[gate.target] = has
  @pending.push(gate.target)
}
