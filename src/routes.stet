// Shortest paths from a set of starts to every node that they reach.

import graph { Network }

// A path's step from `source`, along the edge with this number.
pub data Hop { source: u32, edge: u32 }

// A network has at most 2^30 nodes, so neither of these is a real hop.
const unreached = Hop { source: 0xffff_ffff, edge: 0 }
const at_start = Hop { source: 0xffff_ffff, edge: 1 }

// Paths share their beginnings, so each node keeps just the hop that arrives at it. Written out,
// they could take memory that grows as the square of the graph's size.
pub type Routes { last_hop: List<Hop> }

// A breadth-first search. Of two starts that are equally near a node, the earlier one gets it.
pub fn Routes.search(network: Network, starts: [u32]) -> Routes {
  var last_hop = List.filled(network.graph.node_count, unreached)
  for start in starts { last_hop[start] = at_start }

  var queue = copy starts, next = 0
  while next < queue.size {
    source = queue[next]
    next += 1
    for index, target in network.successors(source) {
      if last_hop[target] != unreached { continue }
      last_hop[target] = Hop { source, edge: network.out_edges(source)[index] }
      queue.push(target)
    }
  }

  Routes { last_hop }
}

pub fn Routes.reaches(self, node: Int) -> Bool { @last_hop[node] != unreached }

// Returns none for a start, and for a node that isn't reached.
pub fn Routes.hop_to(self, node: Int) -> Hop? {
  hop = @last_hop[node]
  if hop == unreached or hop == at_start { none } else { hop }
}

// The hops from the nearest start to `node`, each with the node that it arrives at.
pub fn Routes.path_to(self, node: u32) -> List<(Hop, u32)>? {
  if not @reaches(node) { return none }
  var path = List<(Hop, u32)>(), target = node
  while @hop_to(target) is some(hop) {
    path.push((hop, target))
    target = hop.source
  }

  path.reverse()
  path
}
