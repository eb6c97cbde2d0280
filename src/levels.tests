import graph { Graph }
import ./graphs { inputs_of }

const node_count = 8

type Node = Int where 0 <= it < node_count

test "a node is one level after its deepest input" {
  levels = Levels.of(inputs_of(Graph.of_lists([[1, 3], [2], [], []])))
  expect levels.count == 3
  expect List.filled_by(4, lot => levels.level_of(u32(lot))) == [3, 2, 1, 1]
}

test "an empty graph has no levels" { expect Levels.of(inputs_of(Graph.new())).count == 0 }

test "only a loop shares a level, and other inputs come earlier" (edges: List<(Node, Node)>) {
  inputs = try Graph.from_edges(node_count, edges.map(((node, input)) => (Int(node), Int(input))))
  levels = Levels.of(inputs_of(inputs))
  for (node, input) in edges {
    expect levels.level_of(u32(input)) <= levels.level_of(u32(node))
    expect (levels.level_of(u32(input)) == levels.level_of(u32(node)))
      == inputs.reached([input])[node]
  }
}

test "levels keep counting past what fits in 16 bits" {
  count = Int(u16.max_value()) + each(0, 1)
  chain = Graph.filled_by(count, (edit graph, lot) => {
    if lot > 0 { graph.add(lot - 1) }
  })

  levels = Levels.of(inputs_of(chain))
  expect levels.count == count and levels.level_of(u32(count - 1)) == count
}
