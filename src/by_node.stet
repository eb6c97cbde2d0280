// Lists something about each of a network's gates, under the node at one of its ends.

part proofs/by_node

import ./network { Gate, Network }
import ./totals { add_up }

// Node n's items are `items[bounds[n]..bounds[n + 1]]`, in the order of their gates. `numbers` says
// which gate each came from.
pub type ByNode<T: Plain> {
  pub readonly bounds: List<u32>,
  pub readonly items: List<T>,
  pub readonly numbers: ProofOnly<List<u32>>,
}

// Covers the gates in `first..end`.
pub inline fn ByNode.of(
  network: Network,
  first: u32,
  end: u32,
  node_of: pure fn(Gate) -> u32,
  item_of: pure fn(u32, Gate) -> T,
) -> ByNode<T> {
  spec gates = network.gates()
  spec nodes = gates.map(gate => node_of(gate))
  proved require first <= end <= gates.size
  claim result.bounds.size == network.node_count + 1 and result.items.size == result.numbers.size
  claim are_grouped(nodes, first, end, result.bounds, result.numbers)
  claim every at, number in result.numbers {
    number < end and identical(result.items[at], item_of(number, gates[number]))
  }

  var bounds = List<u32>.filled(network.node_count + 1, 0)
  for number in first..end {
    invariant every node in 0..bounds.size - 1 {
      bounds[node + 1] == tally(nodes, first, number, node)
    }

    bounds[node_of(network.gate(number)) + 1] += 1
  }

  _ = add_up(edit bounds)

  // Each item is overwritten, so any will do at first.
  var items = List.filled_by(end - first, _ => item_of(first, network.gate(first)))
  var next = copy bounds
  spec var numbers = range_list(first, end).map(_ => first)
  for number in first..end {
    // Each node has its gates so far, from its bound up to its `next`.
    invariant are_dealt(nodes, first, number, bounds, next, numbers) and next.size == bounds.size
    invariant items.size == numbers.size and every at, other in numbers {
      other < end and identical(items[at], item_of(other, gates[other]))
    }

    gate = network.gate(number)
    node = node_of(gate)
    spec before = next
    items[next[node]] = item_of(number, gate)
    next[node] += 1
    proof one_more_is_dealt(nodes, first, number, end, bounds, before, next, numbers)
    spec numbers = numbers.with_item_at(before[node], number)
  }

  ByNode { bounds, items, numbers: proof_only(numbers) }
}

pub inline fn ByNode.at(self, node: Size) -> [T] { @items[@bounds[node]..@bounds[node + 1]] }
