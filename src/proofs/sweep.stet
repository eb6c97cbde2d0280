part of sweep

// Whether a node that had this bit at first gets to `node` by this time.
spec fn brings(gates: [Gate], seeds: [u64], bit: Int, node: Int, time: Int) -> Bool {
  opaque

  any source, seed in seeds { has_bit(seed, bit) and arrives(gates, source, node, time) }
}

spec fn has_all(word: u64, other: u64) -> Bool {
  every bit in 0..64 {
    if has_bit(other, bit) { has_bit(word, bit) }
  }
}

// Whether the lists have all the gates that are open, and otherwise just some that have closed.
spec fn are_listed(gates: [Gate], newest: [GateNumber], older: [GateNumber], now: Int) -> Bool {
  opaque

  older.size <= gates.size
    and (every node, first in newest {
      first == no_gate or 0 <= first < older.size and gates[first].source == node
    })
    and (every number, next in older {
      next == no_gate or 0 <= next < number and gates[next].source == gates[number].source
    })
    and every number in 0..older.size {
      if now <= gates[number].closes {
        gates[number].source < newest.size
          and number <= newest[gates[number].source]
          and every later in number + 1..older.size {
            if gates[later].source == gates[number].source { number <= older[later] }
          }
      }
    }
}

// Whether going back from one of a node's gates to another only skips some that have closed.
spec fn skips_closed(gates: [Gate], first: Int, last: Int, now: Int) -> Bool {
  no_gate <= last <= first < gates.size
    and (last == no_gate or gates[last].source == gates[first].source)
    and every number in last + 1..=first {
      if gates[number].source == gates[first].source { gates[number].closes < now }
    }
}

// Whether the nodes have all the bits that can get there before now, and none that can't by now.
spec fn are_timely(gates: [Gate], seeds: [u64], words: [u64], now: Int) -> Bool {
  opaque

  seeds.size == words.size and every node, word in words {
    every bit in 0..64 {
      if has_bit(word, bit) {
        brings(gates, seeds, bit, node, now)
      } else {
        not has_bit(seeds[node], bit) and not brings(gates, seeds, bit, node, now - 1)
      }
    }
  }
}

spec fn is_first(gates: [Gate], seeds: [u64], node: Int, time: Int) -> Bool {
  opaque

  (any bit in 0..64 { brings(gates, seeds, bit, node, time) })
    and every bit in 0..64 { not brings(gates, seeds, bit, node, time - 1) }
}

spec fn are_entered(gates: [Gate], seeds: [u64], words: [u64], entries: [Entry], now: Int) -> Bool {
  opaque

  seeds.size == words.size and entries.size == words.size and every node, entry in entries {
    if words[node] == 0 {
      entry == unreached
    } else {
      before_all <= entry.time <= now
        and is_first(gates, seeds, node, entry.time)
        and if entry.gate == no_gate { seeds[node] != 0 } else { is_way_in(gates, entries, node) }
    }
  }
}

spec fn Sweep.is_right(self, network: Network) -> Bool {
  gates = network.gates()
  network.is_sorted()
    and @words.size == network.node_count
    and @newest.size == network.node_count
    and @older.size <= gates.size
    and before_all <= @now < after_all
    and (every number, gate in gates {
      if number < @older.size { gate.opens <= @now } else { @now <= gate.opens }
    })
    and are_listed(gates, @newest, @older, @now)
    and are_timely(gates, @seeds, @words, @now)
    and are_entered(gates, @seeds, @words, @entries, @now)
}

spec fn word_at(words: [u64], node: Int) -> u64 { words.get(node) else 0 }

// Whether the gate has nothing to pass, or its source is waiting to be left.
spec fn is_seen_to(gate: Gate, words: [u64], pending: [u32], now: Int) -> Bool {
  gate.closes < now
    or pending.has(gate.source)
    or has_all(word_at(words, gate.target), word_at(words, gate.source))
}

spec fn Sweep.sees_to_all(self, gates: [Gate]) -> Bool {
  every number, gate in gates {
    if number < @older.size { is_seen_to(gate, @words, @pending, @now) }
  }
}

spec fn Sweep.is_fresh(self, network: Network) -> Bool {
  @words.size == network.node_count
    and @newest.size == network.node_count
    and @entries.size == network.node_count
    and @older.is_empty()
    and @now == before_all
    and @seeds == @words
    and (every first in @newest { first == no_gate })
    and every node, entry in @entries {
      entry == if @words[node] == 0 { unreached } else { at_start }
    }
}

spec fn are_exact(gates: [Gate], seeds: [u64], words: [u64], time: Int) -> Bool {
  every node, word in words {
    every bit in 0..64 { has_bit(word, bit) == brings(gates, seeds, bit, node, time) }
  }
}

proof fn some_bit(word: u64) {
  claim (word != 0) == any bit in 0..64 { has_bit(word, bit) }
}

proof fn brings_later(gates: [Gate], seeds: [u64], bit: Int, node: Int, time: Int, later: Int) {
  require time <= later
  claim if brings(gates, seeds, bit, node, time) {
    before_all <= time and brings(gates, seeds, bit, node, later)
  }

  prove every source in 0..seeds.size {
    if arrives(gates, source, node, time) {
      before_all <= time and arrives(gates, source, node, later)
    }
  } by {
    arrives_later(gates, source, node, time, later)
  }
}

proof fn fresh_is_right(sweep: Sweep, network: Network) {
  require sweep.is_fresh(network), network.is_sorted()
  claim sweep.is_right(network)

  (gates, seeds) = (network.gates(), sweep.words)
  prove every node, word in seeds {
    every bit in 0..64 {
      not brings(gates, seeds, bit, node, before_all - 1)
        and (not has_bit(word, bit) or brings(gates, seeds, bit, node, before_all))
    }
  } by {
    brings_later(gates, seeds, bit, node, before_all - 1, before_all)
  }
}

proof fn passing_is_right(before: Sweep, after: Sweep, network: Network, number: GateNumber) {
  spec gates = network.gates()

  require before.is_right(network),
    0 <= number < before.older.size,
    before.now <= gates[number].closes

  spec gate = gates[number]
  spec had = word_at(before.words, gate.target)
  spec has = had | word_at(before.words, gate.source)

  require gate.target < before.entries.size,
    gate.target < before.words.size,
    gate.source < before.words.size
  require has != had, after.words == before.words.with_item_at(gate.target, has)
  require after.entries
    == if had == 0 {
      before.entries.with_item_at(gate.target, Entry { time: before.now, gate: number })
    } else {
      before.entries
    }

  claim are_timely(gates, before.seeds, after.words, before.now)
  claim are_entered(gates, before.seeds, after.words, after.entries, before.now)

  (seeds, now) = (before.seeds, before.now)
  prove every source in 0..seeds.size {
    if arrives(gates, source, gate.source, now) { arrives(gates, source, gate.target, now) }
  } by {
    arrives_on(gates, source, gate, now)
  }

  prove every bit in 0..64 {
    if brings(gates, seeds, bit, gate.source, now) { brings(gates, seeds, bit, gate.target, now) }
  }
}

// Once the bits have settled, nothing more can arrive until the next gate opens.
proof fn settled_is_exact(sweep: Sweep, network: Network, until: Int) {
  spec gates = network.gates()

  require sweep.is_right(network), sweep.sees_to_all(gates), sweep.pending.is_empty()
  require sweep.now <= until <= after_all
  require sweep.older.size == gates.size or until < gates[sweep.older.size].opens

  claim are_exact(gates, sweep.seeds, sweep.words, until)

  (seeds, words) = (sweep.seeds, sweep.words)
  prove every node, word in words {
    every bit in 0..64 { has_bit(word, bit) == brings(gates, seeds, bit, node, until) }
  } by {
    brings_later(gates, seeds, bit, node, sweep.now, until)
    prove every source, seed in seeds {
      if has_bit(seed, bit) and arrives(gates, source, node, until) { has_bit(word, bit) }
    } by {
      none_is_missed(sweep, network, until, source, bit, node)
    }
  }
}

proof fn none_is_missed(
  sweep: Sweep,
  network: Network,
  until: Int,
  source: Int,
  bit: Int,
  node: Int,
) {
  spec gates = network.gates()

  require sweep.is_right(network), sweep.sees_to_all(gates), sweep.pending.is_empty()
  require sweep.older.size == gates.size or until < gates[sweep.older.size].opens
  require until <= after_all, 0 <= source < sweep.seeds.size, has_bit(sweep.seeds[source], bit)

  claim if arrives(gates, source, node, until) { has_bit(word_at(sweep.words, node), bit) }

  (words, now) = (sweep.words, sweep.now)
  prove has_bit(word_at(words, source), bit)

  prove every time in before_all..=until {
    every number, gate in gates {
      if gate.opens <= time
          and arrives(gates, source, gate.source, min(time, gate.closes))
          and has_bit(word_at(words, gate.source), bit) {
        arrives(gates, source, gate.target, time) and has_bit(word_at(words, gate.target), bit)
      }
    }
  } by {
    arrives_on(gates, source, gate, time)
    prove number < sweep.older.size and gate.opens <= gate.closes and gate.target < words.size
    if gate.closes < now {
      arrives_later(gates, source, gate.source, min(time, gate.closes), gate.closes)
      arrives_on(gates, source, gate, now - 1)
    }
  }

  holds_on_arrival(
    gates,
    (other, time) => arrives(gates, source, other, min(time, until))
        and has_bit(word_at(words, other), bit)
      or until < time,
    source,
    node,
    until,
  )
}

proof fn waiting_is_right(before: Sweep, network: Network, time: Int) {
  spec gates = network.gates()

  require before.is_right(network), before.sees_to_all(gates), before.pending.is_empty()
  require before.older.size < gates.size, before.now < time, time == gates[before.older.size].opens

  claim Sweep { ..before, now: time }.is_right(network)

  settled_is_exact(before, network, time - 1)
}

proof fn entries_are_earliest(sweep: Sweep, network: Network, starts: [u32]) {
  spec gates = network.gates()

  require sweep.is_right(network), are_exact(gates, sweep.seeds, sweep.words, after_all)
  require every start in starts { start < sweep.seeds.size }
  require every node, seed in sweep.seeds {
    every bit in 0..64 {
      has_bit(seed, bit) == (bit == 0 and any start in starts { start == node })
    }
  }

  claim are_earliest(gates, starts, sweep.entries) and sweep.entries.size == network.node_count

  seeds = sweep.seeds
  prove every node, entry in sweep.entries {
    every time in before_all..=after_all {
      (any start in starts { arrives(gates, start, node, time) })
        == (entry.time <= time and entry.time < after_all)
    }
  } by {
    prove (any start in starts { arrives(gates, start, node, time) })
      == brings(gates, seeds, 0, node, time)
    prove every bit in 1..64 { not brings(gates, seeds, bit, node, entry.time) }
    some_bit(sweep.words[node])
    brings_later(gates, seeds, 0, node, time, after_all)
    if entry.time <= time {} else { brings_later(gates, seeds, 0, node, time, entry.time - 1) }
  }
}
