// Passes bits through a network, holding them back until a gate is about to close.
//
// If each went on as soon as it could, starts that get in at different times would each cross the
// whole network alone.
//
// network.stet explains the words, and how this fits with the rest of the search.

part proofs/flood

import ./arriving { arrives, arrives_later, arrives_on, holds_on_arrival }
import ./bits { is_set }
import ./masks { Masks }
import ./network { Gate, Network }
import ./schedule { Schedule, are_exits_of, listed_at }
import ./threads
import ./times { after_all, before_all }

// Gives bit n to each of the first `count` nodes that start n gets to by the deadline. Each word of
// bits has a flood of its own, so the threads share nothing that they write.
pub fn masks_by(deadline: Int, schedule: Schedule, starts: [u32], count: Size) -> Masks {
  spec gates = schedule.network.gates()
  proved require before_all <= deadline <= after_all and count <= schedule.network.node_count
  claim every place: u32, bit: Int {
    if place < count {
      is_set(result.mask_at(place), bit)
        == (0 <= bit < starts.size and arrives(gates, starts[bit], place, deadline))
    }
  }

  columns = threads.filled_by(schedule.network.node_count, starts.size.ceil_div(64), word => {
    words_by(deadline, schedule, starts, 64 * word)
  })

  Masks.of_columns(columns, count)
}

// Has the bits of 64 starts, from `first` on.
fn words_by(deadline: Int, schedule: Schedule, starts: [u32], first: Size) -> List<u64> {
  spec gates = schedule.network.gates()
  proved require before_all <= deadline <= after_all
  claim result.size == schedule.network.node_count and every node, word in result {
    every bit in 0..64 {
      has_bit(word, bit)
        == (first + bit < starts.size and arrives(gates, starts[first + bit], node, deadline))
    }
  }

  var seeds = List<u64>.filled(schedule.network.node_count, 0)
  for next in 0..min(64, starts.size - first) {
    invariant every bit in 0..next { starts[first + bit] < seeds.size }
    invariant every node, seed in seeds {
      every bit in 0..64 {
        has_bit(seed, bit) == (bit < next and starts[first + bit] == node)
      }
    }

    start = starts[first + next]
    seeds[start] = with_bit(seeds[start], next)
  }

  spread_by(deadline, schedule, seeds)
}

fn with_bit(word: u64, bit: Size) -> u64 {
  claim every other in 0..64 {
    has_bit(result, other) == (other == bit or has_bit(word, other))
  }

  word | u64(1) << bit
}

fn spread_by(deadline: Int, schedule: Schedule, take seeds: List<u64>) -> List<u64> {
  spec gates = schedule.network.gates()
  proved require before_all <= deadline <= after_all and seeds.size == schedule.network.node_count
  claim result.size == seeds.size
    and every node, word in result { is_exact(gates, seeds, node, word, deadline) }

  spec first_seeds = seeds
  var flood = Flood.new(schedule, seeds), passed: Size = 0
  while schedule.closings.get(passed) is some(time) and time < deadline {
    // Each gate that has closed has passed on all the bits that could get to it in time.
    invariant flood.is_past(schedule, passed)

    proof waiting_is_right(flood, schedule, passed, time)
    flood.now = time
    flood.settle(schedule, due_by: time)
    proof settled_is_past(flood, schedule, passed)
    passed += 1
  }

  proof waiting_is_right(flood, schedule, passed, deadline)
  flood.now = deadline
  flood.settle(schedule, due_by: after_all)
  prove every node, word in flood.words { is_exact(gates, first_seeds, node, word, deadline) } by {
    settled_is_exact(flood, schedule, after_all, node)
  }

  take flood.words
}

// A node that `is_waiting` will be left later, so it can gather more bits until then. Either it
// hasn't fallen due yet, or it's `pending` in this round, or it's `held` for the next.
type Flood {
  words: List<u64>,
  is_waiting: List<Bool>,
  first_exit: List<u32>,  // A node's earlier exits have all closed.
  last_round: List<u8>,
  round: u8 = 0,
  pending: List<u32> = [],
  held: List<u32> = [],
  nodes_due: Size = 0,
  visits_opened: Size = 0,
  now: Int = before_all,
  seeds: ProofOnly<List<u64>>,  // The words as they were at first.
}

fn Flood.new(schedule: Schedule, take seeds: List<u64>) -> Flood {
  proved require seeds.size == schedule.network.node_count
  claim result.is_right(schedule) and result.sees_to_all(schedule) and result.loses_none(schedule)
  claim result.seeds == seeds and result.now == before_all and result.is_past(schedule, 0)
  claim result.held.is_empty()

  proof seeds_are_timely(schedule.network, seeds)
  Flood {
    seeds: proof_only(seeds),
    is_waiting: List.filled(seeds.size, true),
    first_exit: schedule.exits.bounds,
    last_round: List.filled(seeds.size, 0),
    words: seeds,
  }
}

// Gives each node that's due by then all the bits that can get to it by now.
inline fn Flood.settle(edit self, schedule: Schedule, due_by: Int) {
  proved require @held.is_empty()
  proved require @is_right(schedule) and @sees_to_all(schedule) and @loses_none(schedule)
  claim @is_right(schedule) and @sees_to_all(schedule) and @loses_none(schedule)
  claim @is_settled(schedule, due_by)

  while schedule.order.get(@nodes_due) is some(node) and schedule.due[node] <= due_by {
    invariant @is_right(schedule) and @sees_to_all(schedule) and @loses_none(schedule)

    @nodes_due += 1
    @leave(schedule, node)
  }

  while schedule.network.visits.get(@visits_opened) is some(visit) and visit.opens <= @now {
    @open(schedule, visit)
  }

  while not @pending.is_empty() { @go_round(schedule) }
}

// Going depth first, bits gather along a long line, where they'd otherwise chase each other down
// it. Leaving each node at most once keeps them from crossing a tangle one at a time.
inline fn Flood.go_round(edit self, schedule: Schedule) {
  proved require @is_right(schedule) and @sees_to_all(schedule) and @loses_none(schedule)
  claim @is_right(schedule) and @sees_to_all(schedule) and @loses_none(schedule)
  claim @held.is_empty()

  @round = @round +% 1  // If a node's number comes up again, it just waits an extra round.
  while @pending.pop() is some(node) {
    if replace(edit @last_round[node], @round) == @round {
      @held.push(node)
    } else {
      @leave(schedule, node)
    }
  }

  swap(edit @pending, edit @held)
}

inline fn Flood.open(edit self, schedule: Schedule, visit: Gate) {
  proved require @is_right(schedule) and @sees_to_all(schedule) and @loses_none(schedule)
  proved require schedule.network.visits.get(@visits_opened) == visit and visit.opens <= @now
  claim @is_right(schedule) and @sees_to_all(schedule) and @loses_none(schedule)

  spec number = @gates_opened(schedule)
  spec gates = schedule.network.gates()
  prove gates[number] == visit
    and gates[number + 1] == Gate { ..visit, source: visit.target, target: visit.source }
  @pass(schedule, visit.source, visit.target)
  @pass(schedule, visit.target, visit.source)
  @visits_opened += 1
}

// Passes a node's bits through all of its open gates.
inline fn Flood.leave(edit self, schedule: Schedule, node: u32) {
  proved require @is_right(schedule) and @sees_to_all(schedule)
  proved require every other in 0..@is_waiting.size {
    other == node or @will_leave(schedule, other)
  }

  claim @is_right(schedule) and @sees_to_all(schedule) and @loses_none(schedule)

  @is_waiting[node] = false
  if @words[node] == 0 { return }
  @pass_to_outputs(schedule, node)
  @pass_through_exits(schedule, node)
}

inline fn Flood.pass_to_outputs(edit self, schedule: Schedule, node: u32) {
  spec gates = schedule.network.gates()
  proved require @is_right(schedule) and @loses_none(schedule) and node < @words.size
  claim @is_right(schedule) and @loses_none(schedule) and @continues(old self)
  claim every number in 0..schedule.network.material.size {
    gates[number].source != node or @sees_to(node, gates[number].target)
  }

  outputs = schedule.outputs.at(node)
  prove outputs == listed_at(schedule.outputs, node)
  for at, output in outputs {
    invariant every done in 0..at { @sees_to(node, outputs[done]) }

    @pass(schedule, node, output)
  }
}

inline fn Flood.pass_through_exits(edit self, schedule: Schedule, node: u32) {
  spec gates = schedule.network.gates()
  proved require @is_right(schedule) and @loses_none(schedule) and node < @words.size
  claim @is_right(schedule) and @loses_none(schedule) and @continues(old self)
  claim every number in schedule.network.material.size..@gates_opened(schedule) {
    gates[number].source != node
      or gates[number].closes < @now
      or @sees_to(node, gates[number].target)
  }

  exits = schedule.exits
  prove are_exits_of(
    schedule.network,
    node,
    exits.items,
    exits.bounds[node],
    exits.bounds[node + 1],
  )
  for at in @first_exit[node]..exits.bounds[node + 1] {
    invariant @is_right(schedule) and @loses_none(schedule) and @continues(old self)
    invariant every done in exits.bounds[node]..at {
      exits.items[done].closes < @now or @sees_to(node, exits.items[done].target)
    }

    exit = exits.items[at]
    if exit.number >= @gates_opened(schedule) { break }
    if @now <= exit.closes {
      @pass(schedule, node, exit.target)
    } else if at == @first_exit[node] {
      @first_exit[node] += 1
    }
  }
}

inline fn Flood.gates_opened(self, schedule: Schedule) -> Int {
  schedule.network.first_gate_of(@visits_opened)
}

inline fn Flood.pass(edit self, schedule: Schedule, source: u32, target: u32) {
  proved require @is_right(schedule) and @loses_none(schedule)
  proved require is_open_between(schedule.network.gates(), source, target, @now)
  claim @is_right(schedule) and @loses_none(schedule) and @continues(old self)
  claim @sees_to(source, target)

  had = @words[target]
  has = had | @words[source]
  if has == had { return }
  proof passing_is_timely(schedule.network.gates(), @seeds, @words, @now, source, target)
  @words[target] = has
  if not replace(edit @is_waiting[target], true) { @pending.push(target) }
}
