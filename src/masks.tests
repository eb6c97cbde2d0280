import random
import ./graphs { inputs_of, outputs_of }
import ./levels { Levels }
import ./reach { Reach }

// Compares the masks with a separate search from each start.
fn expect_same_as_searches(inputs: Graph, starts: [u32]) {
  outputs = inputs.reversed()
  reach = Reach.search(outputs_of(inputs), starts)
  (levels, node_in) = (Levels.of(inputs_of(inputs)), reach.lots.bits.list())
  masks = Masks.spread(Rows.of(reach, node_in, levels, :forward), reach)

  reached = starts.map(start => outputs.reached([Int(start)]))
  all_bits = List.filled_by(starts.size, bit => bit)
  names = all_bits.map(bit => "{bit}")
  for node in 0..inputs.node_count {
    expected = all_bits.filter(bit => reached[bit][node]).map(bit => names[bit][..])
    expect reach.lots.bits.has(u32(node)) == not expected.is_empty()
    place = reach.lots.find(u32(node)) else continue
    expect masks.pick(place, names) == expected and masks.count(place) == expected.size
  }
}

type Node = u8 where it < 8

test "a node has the bits of the starts that lead to it" (edges: [(Node, Node)], starts: [Node]) {
  inputs = try Graph.from_edges(8, edges.map(((node, input)) => (Int(node), Int(input))))
  expect_same_as_searches(inputs, Set.of(starts).keys().map(start => u32(start)))
}

test "no bit is lost at the end of a word" {
  count = each(1, 63, 64, 65, 128, 129)
  tree = Graph.filled_by(200, (edit graph, node) => graph.add(node / 2))
  expect_same_as_searches(tree, List.filled_by(count, node => u32(node)))
}

test "no row is lost where a level is divided among threads" {
  // Three words don't divide a share evenly.
  start_count = 3 * 64
  per_level = words_per_share / 3 + 50
  var rng = random.new(1)
  inputs = Graph.filled_by(3 * per_level, (edit graph, node) => {
    level = node / per_level
    if level == 0 { return }
    choices = if level == 1 { start_count } else { per_level }
    for _ in 0..8 { graph.add((level - 1) * per_level + rng.below(choices)) }
  })

  expect_same_as_searches(inputs, List.filled_by(start_count, node => u32(node)))
}
