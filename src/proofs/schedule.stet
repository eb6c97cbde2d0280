part of schedule

pub spec fn listed_at(lists: ByNode<u32>, node: Int) -> [u32] {
  lists.items.slice(lists.bounds.get(node) else 0, lists.bounds.get(node + 1) else 0) else []
}

pub spec fn are_outputs(network: Network, outputs: ByNode<u32>) -> Bool {
  opaque

  gates = network.gates()
  every node in 0..network.node_count {
    (every output in listed_at(outputs, node) {
      any number in 0..network.material.size {
        gates[number].source == node and gates[number].target == output
      }
    })
      and every number in 0..network.material.size {
        gates[number].source != node or listed_at(outputs, node).has(gates[number].target)
      }
  }
}

spec fn have_all_inputs(network: Network, inputs: ByNode<u32>) -> Bool {
  every link in network.material {
    network.node_count <= link.target or listed_at(inputs, link.target).has(link.source)
  }
}

pub spec fn are_exits(network: Network, exits: ByNode<Exit>) -> Bool {
  opaque

  exits.bounds.size == network.node_count + 1 and every node in 0..network.node_count {
    are_exits_of(network, node, exits.items, exits.bounds[node], exits.bounds[node + 1])
  }
}

// Whether `exits[start..stop]` has exactly the gates of the node's visits, in order.
pub spec fn are_exits_of(
  network: Network,
  node: Int,
  exits: [Exit],
  start: u32,
  stop: u32,
) -> Bool {
  gates = network.gates()
  start <= stop
    and (every at in start..stop {
      at < exits.size
        and exits[at].number < gates.size
        and gates[exits[at].number].source == node
        and gates[exits[at].number].target == exits[at].target
        and gates[exits[at].number].closes == exits[at].closes
        and every earlier in start..at { exits[earlier].number < exits[at].number }
    })
    and every number in network.material.size..gates.size {
      gates[number].source != node or any at in start..stop { exits.get(at)?.number == number }
    }
}

spec fn is_soon_enough(gate: Gate, due: [Int]) -> Bool {
  gate.source < due.size
    and gate.target < due.size
    and (due[gate.source] <= gate.opens
      or gate.closes == after_all and due[gate.source] <= due[gate.target])
}

pub spec fn are_soon_enough(network: Network, due: [Int]) -> Bool {
  opaque

  due.size == network.node_count
    and (every time in due { time <= after_all })
    and every gate in network.gates() { is_soon_enough(gate, due) }
}

spec fn Upstream.sees_to(self, link: MaterialLink) -> Bool {
  link.source < @due.size
    and link.target < @due.size
    and (@pending.has(link.target) or @due[link.source] <= @due[link.target])
}

spec fn Upstream.is_ready_for(self, visit: Gate) -> Bool {
  visit.source < @due.size
    and visit.target < @due.size
    and @due[visit.source] <= visit.opens
    and @due[visit.target] <= visit.opens
}

spec fn are_no_later(times: [Int], others: [Int]) -> Bool {
  times.size == others.size and every node, time in times { time <= others[node] }
}

spec fn has_node(order: [u32], node: Int) -> Bool {
  any other in order { other == node }
}

pub spec fn is_by_time(due: [Int], order: [u32]) -> Bool {
  opaque

  (every node in 0..due.size { has_node(order, node) }) and every later, node in order {
    node < due.size and every earlier in 0..later {
      order[earlier] < due.size and due[order[earlier]] <= due[node]
    }
  }
}

pub spec fn are_closings(gates: [Gate], closings: [Int]) -> Bool {
  opaque

  closings.is_sorted()
    and (every time in closings { before_all <= time })
    and every gate in gates { gate.closes == after_all or closings.has(gate.closes) }
}
