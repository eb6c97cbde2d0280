part of arriving

pub proof fn arrives_at_depth(gates: [Gate], source: Int, target: Int, time: Int, depth: Depth) {
  claim if arrives_within(gates, source, target, time, depth.steps) {
    arrives(gates, source, target, time)
  }
}

pub proof fn arrives_at_once(gates: [Gate], node: Int, time: Int) {
  claim if before_all <= time { arrives(gates, node, node, time) }
}

pub proof fn arrives_on(gates: [Gate], source: Int, gate: Gate, time: Int) {
  require gates.has(gate), gate.opens <= time
  claim if arrives(gates, source, gate.source, min(time, gate.closes)) {
    arrives(gates, source, gate.target, time)
  }

  prove every depth: Depth {
    if arrives_within(gates, source, gate.source, min(time, gate.closes), depth.steps) {
      arrives(gates, source, gate.target, time)
    }
  } by {
    arrives_at_depth(gates, source, gate.target, time, Depth { steps: max(depth.steps, 0) + 1 })
  }

  unfold arrives(gates, source, gate.source, min(time, gate.closes))
}

// Whether a rule about nodes and times holds at the source, and is kept by every gate.
pub spec fn is_kept(gates: [Gate], holds: fn(Int, Int) -> Bool, source: Int) -> Bool {
  every time in before_all..=after_all {
    holds(source, time) and every gate in gates {
      if gate.opens <= time and holds(gate.source, min(time, gate.closes)) {
        holds(gate.target, time)
      }
    }
  }
}

proof fn holds_within(
  gates: [Gate],
  holds: fn(Int, Int) -> Bool,
  source: Int,
  target: Int,
  time: Int,
  steps: Int,
) {
  require is_kept(gates, holds, source), time <= after_all
  require arrives_within(gates, source, target, time, steps)

  decreases max(steps, 0)

  claim before_all <= time and holds(target, time)

  if steps > 0 {
    prove every gate in gates {
      if gate.opens <= time
          and arrives_within(gates, source, gate.source, min(time, gate.closes), steps - 1) {
        before_all <= time and holds(gate.target, time)
      }
    } by {
      holds_within(gates, holds, source, gate.source, min(time, gate.closes), steps - 1)
    }
  }
}

pub proof fn holds_on_arrival(
  gates: [Gate],
  holds: fn(Int, Int) -> Bool,
  source: Int,
  target: Int,
  time: Int,
) {
  require is_kept(gates, holds, source), time <= after_all
  claim if arrives(gates, source, target, time) { before_all <= time and holds(target, time) }

  prove every depth: Depth {
    if arrives_within(gates, source, target, time, depth.steps) {
      before_all <= time and holds(target, time)
    }
  } by {
    holds_within(gates, holds, source, target, time, depth.steps)
  }
}

proof fn later_within(gates: [Gate], source: Int, target: Int, time: Int, later: Int, steps: Int) {
  require time <= later, arrives_within(gates, source, target, time, steps)

  decreases max(steps, 0)

  claim before_all <= time and arrives_within(gates, source, target, later, steps)

  if steps > 0 {
    prove every gate in gates {
      if arrives_within(gates, source, gate.source, min(time, gate.closes), steps - 1) {
        before_all <= time
          and arrives_within(gates, source, gate.source, min(later, gate.closes), steps - 1)
      }
    } by {
      later_within(
        gates,
        source,
        gate.source,
        min(time, gate.closes),
        min(later, gate.closes),
        steps - 1,
      )
    }
  }
}

pub proof fn arrives_later(gates: [Gate], source: Int, target: Int, time: Int, later: Int) {
  require time <= later
  claim if arrives(gates, source, target, time) {
    before_all <= time and arrives(gates, source, target, later)
  }

  prove every depth: Depth {
    if arrives_within(gates, source, target, time, depth.steps) {
      before_all <= time and arrives(gates, source, target, later)
    }
  } by {
    later_within(gates, source, target, time, later, depth.steps)
  }
}

pub proof fn still_arrives(gates: [Gate], others: [Gate], source: Int, target: Int, deadline: Int) {
  require deadline <= after_all, every gate in gates { deadline < gate.opens or others.has(gate) }
  claim if arrives(gates, source, target, deadline) { arrives(others, source, target, deadline) }

  prove every time in before_all..=deadline {
    every gate in gates {
      if gate.opens <= time and arrives(others, source, gate.source, min(time, gate.closes)) {
        arrives(others, source, gate.target, time)
      }
    }
  } by {
    arrives_on(others, source, gate, time)
  }

  holds_on_arrival(
    gates,
    (node, time) => deadline < time or arrives(others, source, node, time),
    source,
    target,
    deadline,
  )
}

// Whether going back from `target` to a node, by the time that it's reached, goes on to `source`.
spec fn goes_on_back(
  others: [Gate],
  source: Int,
  target: Int,
  deadline: Int,
  node: Int,
  time: Int,
) -> Bool {
  deadline < time
    or not arrives(others, target, node, min(deadline, -time))
    or arrives(others, target, source, deadline)
}

pub proof fn arrives_back(gates: [Gate], others: [Gate], source: Int, target: Int, deadline: Int) {
  require deadline == before_all or deadline == after_all
  require are_reversed(gates, others), every gate in gates { gate.has_valid_times() }
  claim if arrives(gates, source, target, deadline) { arrives(others, target, source, deadline) }

  prove every time in before_all..=deadline {
    every gate in gates {
      if gate.opens <= time and arrives(others, target, gate.target, min(deadline, -time)) {
        arrives(others, target, gate.source, min(deadline, -min(time, gate.closes)))
      }
    }
  } by {
    back = min(deadline, -min(time, gate.closes))
    if others.first_where(other => is_reversed(gate, other)) is some(opposite) {
      arrives_later(others, target, gate.target, min(deadline, -time), min(back, opposite.closes))
      arrives_on(others, target, opposite, back)
    }
  }

  holds_on_arrival(
    gates,
    (node, time) => goes_on_back(others, source, target, deadline, node, time),
    source,
    target,
    deadline,
  )
}
