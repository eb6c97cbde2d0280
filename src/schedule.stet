// Works out how long bits can wait at each node of a network, and lists the ways out of each.
//
// Bits that wait go on together, as one word. They only have to get through each gate before it
// closes, and those of material never do.
//
// network.stet explains the words, and how this fits with the rest of the search.

part proofs/schedule

import parallel
import ./by_node { ByNode }
import ./network { Gate, MaterialLink, Network, gates_by_kind }
import ./threads
import ./times { after_all, before_all }

// A visit's gate, as its source sees it.
pub data Exit { number: u32, target: u32, closes: Int }

// A node is due when the first visit opens there, or anywhere that its material goes. Until then,
// no bit that waits there can miss a gate.
//
// Every flood reads a node's ways out each time that it leaves it, so they're laid out side by
// side, with no more in each than a flood needs.
pub type Schedule {
  pub readonly network: read Network,
  pub readonly outputs: ByNode<u32>,
  pub readonly exits: ByNode<Exit>,
  pub readonly due: List<Int>,
  pub readonly order: List<u32>,     // All the nodes, as they fall due.
  pub readonly closings: List<Int>,  // The times that the visits close, in order.
}
  claim @network.is_sorted()
  claim are_outputs(@network, @outputs) and are_exits(@network, @exits)
  claim are_soon_enough(@network, @due) and is_by_time(@due, @order)
  claim are_closings(@network.gates(), @closings)

pub fn Schedule.of(network: Network) -> Schedule {
  from network
  proved require network.is_sorted()
  claim identical(result.network, network)

  ((due, order), outputs, exits, closings) = threads.all_four(
    network.gate_count(),
    () => due_in_order(network),
    () => outputs_in(network),
    () => exits_in(network),
    () => closings_in(network),
  )

  Schedule { network, outputs, exits, due, order, closings }
}

fn outputs_in(network: Network) -> ByNode<u32> {
  claim are_outputs(network, result)

  ByNode<u32>.of(
    network,
    0,
    u32(network.first_gate_of(0)),
    gate => gate.source,
    (_, gate) => gate.target,
  )
}

fn inputs_in(network: Network) -> ByNode<u32> {
  claim have_all_inputs(network, result)

  ByNode<u32>.of(
    network,
    0,
    u32(network.first_gate_of(0)),
    gate => gate.target,
    (_, gate) => gate.source,
  )
}

fn exits_in(network: Network) -> ByNode<Exit> {
  claim are_exits(network, result)

  (first, end) = (u32(network.first_gate_of(0)), u32(network.gate_count()))
  ByNode<Exit>.of(
    network,
    first,
    end,
    gate => gate.source,
    (number, gate) => Exit { number, target: gate.target, closes: gate.closes },
  )
}

fn closings_in(network: Network) -> List<Int> {
  proved require network.is_sorted()
  claim are_closings(network.gates(), result)

  proof gates_by_kind(network)
  var closings = network.visits.map(visit => visit.closes)
  parallel.sort_by_int(edit closings, time => time)
  closings
}

// Nodes that are due together go downstream, as the network's material does.
fn due_in_order(network: Network) -> (List<Int>, List<u32>) {
  proved require network.is_sorted()
  claim are_soon_enough(network, result.0) and is_by_time(result.0, result.1)

  due = due_times(network)
  var order = nodes_downstream(network)
  parallel.sort_by_int(edit order, node => due[node])
  (due, order)
}

fn nodes_downstream(network: Network) -> List<u32> {
  claim every node in result { node < network.node_count }
  claim every node in 0..network.node_count { has_node(result, node) }

  var order = List<u32>(), is_listed = List.filled(network.node_count, false)
  for link in network.material {
    if not replace(edit is_listed[link.source], true) { order.push(link.source) }
  }

  for next in 0..network.node_count {
    invariant every node in 0..network.node_count {
      if is_listed[node] or node < next { has_node(order, node) }
    }

    if not is_listed[next] { order.push(u32(next)) }
  }

  order
}

// Searches upstream from each visit. Those are in order, so it only gets to each node once.
fn due_times(network: Network) -> List<Int> {
  proved require network.is_sorted()
  claim are_soon_enough(network, result)

  inputs = inputs_in(network)
  var search = Upstream { due: List.filled(network.node_count, after_all) }
  for at, visit in network.visits {
    invariant every done in 0..at { search.is_ready_for(network.visits[done]) }

    search.hasten(visit.source, visit.opens)
    search.hasten(visit.target, visit.opens)
    search.finish(inputs, proof_only(network.material))
  }

  take search.due
}

// The inputs of the `pending` nodes may still be due later than those nodes are.
type Upstream { due: List<Int>, pending: List<u32> = [] }

inline fn Upstream.finish(edit self, inputs: ByNode<u32>, material: ProofOnly<List<MaterialLink>>) {
  proved require every link in material {
    @sees_to(link) and listed_at(inputs, link.target).has(link.source)
  }

  claim @pending.is_empty() and are_no_later(@due, old @due)
  claim every link in material { @sees_to(link) }

  while not @pending.is_empty() {
    node = @pending.remove(@pending.size - 1)
    time = @due[node]
    sources = inputs.at(node)
    for at, input in sources {
      invariant are_no_later(@due, old @due) and (@due[node] == time or @pending.has(node))
      invariant every link in material { link.target == node or @sees_to(link) }
      invariant every done in 0..at { sources[done] < @due.size and @due[sources[done]] <= time }

      @hasten(input, time)
    }
  }
}

inline fn Upstream.hasten(edit self, node: u32, time: Int) {
  if @due[node] <= time { return }
  @due[node] = time
  @pending.push(node)
}
