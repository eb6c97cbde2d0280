const node_count = 8

type Node = Int where 0 <= it < node_count

fn Levels.level_of(self, node: Int) -> Int { @bounds.count(bound => bound <= @row_of[node]) - 1 }

test "a node is one level after its deepest input" {
  levels = Levels.of(Graph.of_lists([[1, 3], [2], [], []]))
  expect levels.count() == 3
  expect [0, 1, 2, 3].map(node => levels.level_of(node)) == [2, 1, 0, 0]
}

test "an empty graph has no levels" { expect Levels.of(Graph.new()).count() == 0 }

test "only a loop shares a row, and other inputs come earlier" (edges: List<(Node, Node)>) {
  inputs = try Graph.from_edges(node_count, edges.map(((node, input)) => (Int(node), Int(input))))
  levels = Levels.of(inputs)
  for a in 0..node_count {
    for b in 0..node_count {
      is_loop = inputs.reached([a])[b] and inputs.reached([b])[a]
      expect (levels.row_of[a] == levels.row_of[b]) == is_loop
    }
  }

  for (node, input) in edges {
    if levels.row_of[node] == levels.row_of[input] { continue }
    expect levels.level_of(input) < levels.level_of(node)
    expect levels.inputs.successors(levels.row_of[node]).has(levels.row_of[input])
  }
}
