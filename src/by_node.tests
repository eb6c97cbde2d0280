import ./sample_networks { link }

type Node = u32 where it < 5

test "each node has its own gates, in order" (links: [(Node, Node)], skipped: Node) {
  material = links.map(((source, target)) => link(source, target))
  network = Network { node_count: 5, material, visits: [] }
  (first, end) = (min(skipped, u32(links.size)), u32(links.size))
  listed = ByNode<u32>.of(network, first, end, gate => gate.target, (number, _) => number)
  all = List.filled_by(end - first, at => first + u32(at))
  for node in 0..5 {
    expect listed.at(node) == all.filter(number => links[number].1 == node)
  }
}
