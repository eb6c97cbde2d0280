part of sweep

spec fn any_arrives(gates: [Gate], starts: [u32], node: Int, time: Int) -> Bool {
  opaque

  any start in starts { arrives(gates, start, node, time) }
}

spec fn is_reached(entries: [Entry], node: Int) -> Bool {
  entries.get(node) is some(entry) and entry.time < after_all
}

// Whether each node's list has exactly its gates that have opened.
spec fn are_listed(gates: [Gate], newest: [GateNumber], older: [GateNumber], opened: Int) -> Bool {
  opaque

  opened <= gates.size
    and older.size == gates.size
    and (every node, first in newest {
      first == no_gate or 0 <= first < opened and gates[first].source == node
    })
    and (every number, next in older {
      next == no_gate or 0 <= next < number and gates[next].source == gates[number].source
    })
    and every number in 0..opened {
      gates[number].source < newest.size
        and number <= newest[gates[number].source]
        and every later in number + 1..opened {
          if gates[later].source == gates[number].source { number <= older[later] }
        }
    }
}

// Whether each entry is the earliest, and no node that lacks one could be reached before now.
spec fn are_timely(gates: [Gate], starts: [u32], entries: [Entry], now: Int) -> Bool {
  opaque

  (every start in starts { is_reached(entries, start) }) and every node, entry in entries {
    if entry.time == after_all {
      entry.gate == no_gate and not any_arrives(gates, starts, node, now - 1)
    } else {
      before_all <= entry.time <= now
        and 0 <= entry.depth.steps
        and any_arrives(gates, starts, node, entry.time)
        and not any_arrives(gates, starts, node, entry.time - 1)
        and if entry.gate == no_gate {
          any start in starts { start == node }
        } else {
          is_way_in(gates, entries, node)
        }
    }
  }
}

spec fn Sweep.is_right(self, network: Network) -> Bool {
  gates = network.gates()
  network.is_sorted()
    and @entries.size == network.node_count
    and @newest.size == network.node_count
    and @opened <= gates.size
    and before_all <= @now < after_all
    and (every number, gate in gates {
      if number < @opened { gate.opens <= @now } else { @now <= gate.opens }
    })
    and are_listed(gates, @newest, @older, @opened)
    and are_timely(gates, @starts, @entries, @now)
}

// Whether the gate leads nowhere new, or its source is waiting to be left.
spec fn is_seen_to(gate: Gate, entries: [Entry], pending: [u32], now: Int) -> Bool {
  gate.closes < now
    or pending.has(gate.source)
    or not is_reached(entries, gate.source)
    or is_reached(entries, gate.target)
}

spec fn Sweep.sees_to_all(self, gates: [Gate]) -> Bool {
  every number, gate in gates {
    if number < @opened { is_seen_to(gate, @entries, @pending, @now) }
  }
}

// Whether just the first `count` starts have been reached.
spec fn are_started(entries: [Entry], starts: [u32], count: Int) -> Bool {
  count <= starts.size
    and (every at in 0..count { is_reached(entries, starts[at]) })
    and every node, entry in entries {
      entry == unreached or entry == at_start and any at in 0..count { starts[at] == node }
    }
}

proof fn any_arrives_later(gates: [Gate], starts: [u32], node: Int, time: Int, later: Int) {
  require time <= later
  claim if any_arrives(gates, starts, node, time) {
    before_all <= time and any_arrives(gates, starts, node, later)
  }

  prove every start in starts {
    if arrives(gates, start, node, time) {
      before_all <= time and arrives(gates, start, node, later)
    }
  } by {
    arrives_later(gates, start, node, time, later)
  }
}

proof fn passing_is_timely(sweep: Sweep, network: Network, number: GateNumber, entry: Entry) {
  spec gates = network.gates()

  require sweep.is_right(network), 0 <= number < sweep.opened

  spec gate = gates[number]

  require sweep.now <= gate.closes, gate.target < sweep.entries.size
  require is_reached(sweep.entries, gate.source), not is_reached(sweep.entries, gate.target)

  require entry.time == sweep.now,
    entry.gate == number,
    sweep.entries[gate.source].depth.steps < entry.depth.steps

  spec entries = sweep.entries.with_item_at(gate.target, entry)
  claim are_timely(gates, sweep.starts, entries, sweep.now)

  prove every start in sweep.starts {
    if arrives(gates, start, gate.source, sweep.now) {
      arrives(gates, start, gate.target, sweep.now)
    }
  } by {
    arrives_on(gates, start, gate, sweep.now)
  }

  any_arrives_later(gates, sweep.starts, gate.source, sweep.entries[gate.source].time, sweep.now)
}

// Once no node is pending, no more can be reached until the next gate opens.
proof fn settled_misses_none(sweep: Sweep, network: Network, until: Int) {
  spec gates = network.gates()

  require sweep.is_right(network), sweep.sees_to_all(gates), sweep.pending.is_empty()
  require until <= after_all, sweep.opened == gates.size or until < gates[sweep.opened].opens

  claim every node in 0..sweep.entries.size {
    if any_arrives(gates, sweep.starts, node, until) { is_reached(sweep.entries, node) }
  } by {
    prove every start in sweep.starts {
      if arrives(gates, start, node, until) { is_reached(sweep.entries, node) }
    } by {
      none_is_missed(sweep, network, until, start, node)
    }
  }
}

proof fn none_is_missed(sweep: Sweep, network: Network, until: Int, start: u32, node: Int) {
  spec gates = network.gates()

  require sweep.is_right(network), sweep.sees_to_all(gates), sweep.pending.is_empty()
  require sweep.opened == gates.size or until < gates[sweep.opened].opens
  require until <= after_all, sweep.starts.has(start)

  claim if arrives(gates, start, node, until) { is_reached(sweep.entries, node) }

  (entries, now) = (sweep.entries, sweep.now)

  prove every time in before_all..=until {
    every number, gate in gates {
      if gate.opens <= time
          and arrives(gates, start, gate.source, min(time, gate.closes))
          and is_reached(entries, gate.source) {
        arrives(gates, start, gate.target, time) and is_reached(entries, gate.target)
      }
    }
  } by {
    prove number < sweep.opened and gate.opens <= gate.closes and gate.target < entries.size
    if gate.closes < now {
      arrives_later(gates, start, gate.source, min(time, gate.closes), gate.closes)
      arrives_on(gates, start, gate, now - 1)
    }
  }

  holds_on_arrival(
    gates,
    (other, time) => arrives(gates, start, other, min(time, until)) and is_reached(entries, other)
      or until < time,
    start,
    node,
    until,
  )
}

proof fn waiting_is_right(before: Sweep, network: Network, time: Int) {
  spec gates = network.gates()

  require before.is_right(network), before.sees_to_all(gates), before.pending.is_empty()
  require before.opened < gates.size, before.now < time, time == gates[before.opened].opens

  claim Sweep { ..before, now: time }.is_right(network)

  settled_misses_none(before, network, time - 1)
}

proof fn entries_are_earliest(sweep: Sweep, network: Network) {
  spec gates = network.gates()

  require sweep.is_right(network), sweep.sees_to_all(gates)
  require sweep.pending.is_empty(), sweep.opened == gates.size

  claim are_earliest(gates, sweep.starts, sweep.entries)

  starts = sweep.starts
  settled_misses_none(sweep, network, after_all)
  prove every node, entry in sweep.entries {
    every time in before_all..=after_all {
      (any start in starts { arrives(gates, start, node, time) })
        == (entry.time <= time and entry.time < after_all)
    }
  } by {
    prove (any start in starts { arrives(gates, start, node, time) })
      == any_arrives(gates, starts, node, time)
    if time < entry.time { any_arrives_later(gates, starts, node, time, entry.time - 1) }
  }
}
