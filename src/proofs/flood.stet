part of flood

// Whether a node that had this bit at first gets to `node` by this time.
spec fn brings(gates: [Gate], seeds: [u64], bit: Int, node: Int, time: Int) -> Bool {
  opaque

  any source, seed in seeds { has_bit(seed, bit) and arrives(gates, source, node, time) }
}

spec fn is_exact(gates: [Gate], seeds: [u64], node: Int, word: u64, time: Int) -> Bool {
  every bit in 0..64 { has_bit(word, bit) == brings(gates, seeds, bit, node, time) }
}

spec fn word_at(words: [u64], node: Int) -> u64 { words.get(node) else 0 }

spec fn has_all(word: u64, other: u64) -> Bool {
  every bit in 0..64 {
    if has_bit(other, bit) { has_bit(word, bit) }
  }
}

// Whether the node had this bit at first, or can get it through a gate that closes by this time.
spec fn is_owed(gates: [Gate], seeds: [u64], bit: Int, node: Int, time: Int) -> Bool {
  opaque

  has_bit(word_at(seeds, node), bit) or any gate in gates {
    gate.target == node
      and gate.closes <= time
      and brings(gates, seeds, bit, gate.source, gate.closes)
  }
}

// Whether no node has a bit that can't get there by now, or lacks one that it was owed by `past`.
spec fn are_timely(gates: [Gate], seeds: [u64], words: [u64], now: Int, past: Int) -> Bool {
  opaque

  every node, word in words {
    every bit in 0..64 {
      if has_bit(word, bit) {
        brings(gates, seeds, bit, node, now)
      } else {
        not is_owed(gates, seeds, bit, node, past)
      }
    }
  }
}

spec fn is_open_between(gates: [Gate], source: u32, target: u32, time: Int) -> Bool {
  any gate in gates {
    gate.source == source and gate.target == target and gate.opens <= time <= gate.closes
  }
}

// Whether the first `count` gates have opened by now, and none of the rest closed by `past`.
spec fn are_opened(gates: [Gate], count: Int, now: Int, past: Int) -> Bool {
  count <= gates.size and every number, gate in gates {
    if number < count { gate.opens <= now } else { past < gate.closes }
  }
}

spec fn skip_only_closed(schedule: Schedule, first_exit: [u32], now: Int) -> Bool {
  opaque

  first_exit.size == schedule.exits.bounds.size and every node, first in first_exit {
    schedule.exits.bounds[node] <= first and every at in schedule.exits.bounds[node]..first {
      at < schedule.exits.items.size and schedule.exits.items[at].closes < now
    }
  }
}

spec fn Flood.is_right(self, schedule: Schedule) -> Bool { @can_wait_until(schedule, @now) }

// Whether no bit would have missed a gate by this time, or gone through one too soon.
spec fn Flood.can_wait_until(self, schedule: Schedule, time: Int) -> Bool {
  gates = schedule.network.gates()
  @words.size == schedule.network.node_count
    and @is_waiting.size == @words.size
    and @seeds.size == @words.size
    and before_all <= time <= after_all
    and are_opened(gates, @gates_opened(schedule), time, time - 1)
    and are_timely(gates, @seeds, @words, time, time - 1)
    and skip_only_closed(schedule, @first_exit, time)
}

// Whether there's nothing to pass from one node to the other, or the first is waiting to be left.
spec fn Flood.sees_to(self, source: u32, target: u32) -> Bool {
  is_seen_to(@words, @is_waiting, source, target)
}

spec fn is_seen_to(words: [u64], is_waiting: [Bool], source: u32, target: u32) -> Bool {
  opaque

  is_waiting.get(source) == true or has_all(word_at(words, target), word_at(words, source))
}

spec fn Flood.continues(self, before: Flood) -> Bool {
  every source: u32, target: u32 {
    if before.sees_to(source, target) { @sees_to(source, target) }
  }
}

spec fn Flood.sees_to_all(self, schedule: Schedule) -> Bool {
  every number, gate in schedule.network.gates() {
    if number < @gates_opened(schedule) and @now <= gate.closes {
      @sees_to(gate.source, gate.target)
    }
  }
}

spec fn Flood.will_leave(self, schedule: Schedule, node: Int) -> Bool {
  @is_waiting.get(node) != true
    or (any other in @pending { other == node })
    or (any other in @held { other == node })
    or any at in @nodes_due..schedule.order.size { schedule.order[at] == node }
}

// Whether each node that's waiting will have its turn.
spec fn Flood.loses_none(self, schedule: Schedule) -> Bool {
  every node in 0..@is_waiting.size { @will_leave(schedule, node) }
}

spec fn Flood.is_settled(self, schedule: Schedule, due_by: Int) -> Bool {
  @pending.is_empty()
    and @held.is_empty()
    and (schedule.order.size <= @nodes_due
      or schedule.due.get(schedule.order[@nodes_due]) is some(time) and due_by < time)
    and (schedule.network.visits.size <= @visits_opened
      or @now < schedule.network.visits[@visits_opened].opens)
}

// Whether it's done with the first `count` closings, and hasn't gone by any other.
spec fn Flood.is_past(self, schedule: Schedule, count: Int) -> Bool {
  opaque

  gates = schedule.network.gates()
  are_opened(gates, @gates_opened(schedule), @now, @now)
    and are_timely(gates, @seeds, @words, @now, @now)
    and every at, time in schedule.closings {
      if at < count { time <= @now } else { @now <= time }
    }
}

proof fn brings_later(gates: [Gate], seeds: [u64], bit: Int, node: Int, time: Int, later: Int) {
  require time <= later
  claim if brings(gates, seeds, bit, node, time) { brings(gates, seeds, bit, node, later) }

  prove every source in 0..seeds.size {
    if arrives(gates, source, node, time) { arrives(gates, source, node, later) }
  } by {
    arrives_later(gates, source, node, time, later)
  }
}

proof fn seeds_are_timely(network: Network, seeds: [u64]) {
  spec gates = network.gates()

  require network.is_sorted()

  claim are_timely(gates, seeds, seeds, before_all, before_all - 1)
  claim are_timely(gates, seeds, seeds, before_all, before_all)
  claim are_opened(gates, network.material.size, before_all, before_all)

  prove every node, word in seeds {
    every bit in 0..64 {
      not has_bit(word, bit) or brings(gates, seeds, bit, node, before_all)
    }
  }
}

proof fn passing_is_timely(
  gates: [Gate],
  seeds: [u64],
  words: [u64],
  now: Int,
  source: u32,
  target: u32,
) {
  require are_timely(gates, seeds, words, now, now - 1), is_open_between(gates, source, target, now)
  require source < words.size, target < words.size

  claim are_timely(
    gates,
    seeds,
    words.with_item_at(target, words[target] | words[source]),
    now,
    now - 1,
  )

  prove every gate in gates {
    every origin in 0..seeds.size {
      if gate.opens <= now <= gate.closes and arrives(gates, origin, gate.source, now) {
        arrives(gates, origin, gate.target, now)
      }
    }
  } by {
    arrives_on(gates, origin, gate, now)
  }

  prove every bit in 0..64 {
    if brings(gates, seeds, bit, source, now) { brings(gates, seeds, bit, target, now) }
  }
}

// Whatever can pass bits to a node that's due is due as well, so none of them is still waiting.
proof fn settled_is_exact(flood: Flood, schedule: Schedule, due_by: Int, node: Int) {
  spec gates = schedule.network.gates()

  require flood.is_right(schedule), flood.sees_to_all(schedule), flood.loses_none(schedule)
  require flood.is_settled(schedule, due_by), flood.now <= due_by, is_due(schedule, node, due_by)

  claim is_exact(gates, flood.seeds, node, word_at(flood.words, node), flood.now)

  word = word_at(flood.words, node)
  prove every bit in 0..64 {
    has_bit(word, bit) == brings(gates, flood.seeds, bit, node, flood.now)
  } by {
    prove every source, seed in flood.seeds {
      if has_bit(seed, bit) and arrives(gates, source, node, flood.now) { has_bit(word, bit) }
    } by {
      none_is_missed(flood, schedule, due_by, source, bit, node)
    }
  }
}

spec fn is_due(schedule: Schedule, node: Int, time: Int) -> Bool {
  schedule.due.get(node) is some(due) and due <= time
}

proof fn all_have_opened(flood: Flood, schedule: Schedule, due_by: Int) {
  spec gates = schedule.network.gates()

  require flood.is_settled(schedule, due_by)

  claim every number in flood.gates_opened(schedule)..gates.size {
    flood.now < gates[number].opens <= gates[number].closes
  }
}

proof fn none_is_missed(
  flood: Flood,
  schedule: Schedule,
  due_by: Int,
  source: Int,
  bit: Int,
  node: Int,
) {
  spec gates = schedule.network.gates()

  require flood.is_right(schedule), flood.sees_to_all(schedule), flood.now <= due_by
  require every other in 0..flood.is_waiting.size {
    if is_due(schedule, other, due_by) { not flood.is_waiting[other] }
  }

  require every number in flood.gates_opened(schedule)..gates.size {
    flood.now < gates[number].opens
  }

  require 0 <= source < flood.seeds.size,
    0 <= bit < 64,
    has_bit(flood.seeds[source], bit),
    is_due(schedule, node, due_by)

  claim if arrives(gates, source, node, flood.now) { has_bit(word_at(flood.words, node), bit) }

  (seeds, words, now) = (flood.seeds, flood.words, flood.now)
  prove has_bit(word_at(words, source), bit)

  prove every time in before_all..=now {
    every number, gate in gates {
      if gate.opens <= time
          and arrives(gates, source, gate.source, min(time, gate.closes))
          and (not is_due(schedule, gate.source, due_by)
            or has_bit(word_at(words, gate.source), bit)) {
        arrives(gates, source, gate.target, time)
          and (not is_due(schedule, gate.target, due_by)
            or has_bit(word_at(words, gate.target), bit))
      }
    }
  } by {
    arrives_on(gates, source, gate, time)
    prove number < flood.gates_opened(schedule) and gate.target < words.size
    if gate.closes < now {
      arrives_later(gates, source, gate.source, min(time, gate.closes), gate.closes)
      prove is_owed(gates, seeds, bit, gate.target, now - 1)
    }
  }

  holds_on_arrival(
    gates,
    (other, time) => arrives(gates, source, other, min(time, now))
        and (not is_due(schedule, other, due_by) or has_bit(word_at(words, other), bit))
      or now < time,
    source,
    node,
    now,
  )
}

// A gate that closes now comes from a node that's due, so it has passed on all that it ever could.
proof fn settled_is_past(flood: Flood, schedule: Schedule, at: Int) {
  require flood.is_right(schedule), flood.sees_to_all(schedule), flood.loses_none(schedule)
  require flood.is_settled(schedule, flood.now),
    schedule.closings.get(at) == flood.now,
    flood.now < after_all
  claim flood.is_past(schedule, at + 1)

  (gates, seeds, words, now) = (schedule.network.gates(), flood.seeds, flood.words, flood.now)
  all_have_opened(flood, schedule, now)
  prove every gate in gates {
    if gate.closes == now {
      every bit in 0..64 {
        if brings(gates, seeds, bit, gate.source, now) { has_bit(word_at(words, gate.target), bit) }
      }
    }
  } by {
    prove flood.is_waiting.get(gate.source) != true
    settled_is_exact(flood, schedule, now, gate.source)
  }

  prove are_timely(gates, seeds, words, now, now)
}

// No gate closes between one closing and the next, so nothing more is owed.
proof fn waiting_is_right(flood: Flood, schedule: Schedule, count: Size, time: Int) {
  require flood.is_right(schedule), flood.is_past(schedule, count), flood.now <= time <= after_all
  require schedule.closings.size <= count or time <= schedule.closings[count]
  claim flood.can_wait_until(schedule, time)

  (gates, seeds, now) = (schedule.network.gates(), flood.seeds, flood.now)
  unfold flood.is_past(schedule, count)
  prove every node, word in flood.words {
    every bit in 0..64 {
      if has_bit(word, bit) {
        brings(gates, seeds, bit, node, time)
      } else {
        not is_owed(gates, seeds, bit, node, time - 1)
      }
    }
  } by {
    brings_later(gates, seeds, bit, node, now, time)
  }
}
