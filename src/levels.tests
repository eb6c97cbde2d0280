import graph { Graph }
import ./graphs { links_of }

const node_count = 8

type Node = Int where 0 <= it < node_count

test "a node is one level after its deepest input" {
  levels = Levels.of(links_of(Graph.of_lists([[1, 3], [2], [], []])))
  expect levels.count == 3
  expect levels.level_of == [3, 2, 1, 1]
}

test "an empty graph has no levels" { expect Levels.of(links_of(Graph.new())).count == 0 }

test "only a loop shares a level, and other inputs come earlier" (edges: List<(Node, Node)>) {
  inputs = try Graph.from_edges(node_count, edges.map(((node, input)) => (Int(node), Int(input))))
  level_of = Levels.of(links_of(inputs)).level_of
  for (node, input) in edges {
    expect level_of[input] <= level_of[node]
    expect (level_of[input] == level_of[node]) == inputs.reached([input])[node]
  }
}
