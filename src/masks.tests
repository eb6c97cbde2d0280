import random

// Compares the masks with a separate search from each start.
fn expect_same_as_searches(inputs: Graph, starts: [u32]) {
  levels = Levels.of(inputs)
  masks = Masks.spread(levels, starts)
  outputs = inputs.reversed()
  reached = starts.map(start => outputs.reached([Int(start)]))
  all_bits = List.filled_by(starts.size, bit => bit)
  for node, row in levels.row_of {
    expected = all_bits.filter(bit => reached[bit][node])
    expect masks.bits(row) == expected and masks.count(row) == expected.size
    expect masks.has_any(row) == not expected.is_empty()
  }
}

type Node = u8 where it < 8

test "a node has the bits of the starts that lead to it" (edges: [(Node, Node)], starts: [Node]) {
  inputs = try Graph.from_edges(8, edges.map(((node, input)) => (Int(node), Int(input))))
  expect_same_as_searches(inputs, starts.map(start => u32(start)))
}

test "no bit is lost at the end of a word" {
  count = each(1, 63, 64, 65, 128, 129)
  tree = Graph.filled_by(200, (edit graph, node) => graph.add(node / 2))
  expect_same_as_searches(tree, List.filled_by(count, node => u32(node)))
}

test "no row is lost where a level is divided among threads" {
  // Three words don't divide a share evenly.
  start_count = 3 * 64
  per_level = words_per_share / 3 + 50
  var rng = random.new(1)
  inputs = Graph.filled_by(3 * per_level, (edit graph, node) => {
    level = node / per_level
    if level == 0 { return }
    for _ in 0..8 { graph.add((level - 1) * per_level + rng.below(per_level)) }
  })

  expect_same_as_searches(inputs, List.filled_by(start_count, node => u32(node)))
}
