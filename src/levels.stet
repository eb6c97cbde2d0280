// Arranges a graph in levels, so that everything that feeds a level is in an earlier one.
//
// Rework and shared equipment can make lots feed each other in a loop. Whatever reaches one lot of
// a loop reaches them all, so they share a row, and the rows then have no loops.

import graph { Components, Graph }

pub type Levels {
  pub readonly row_of: List<u32>,  // The row of each node.
  pub readonly bounds: List<Int>,  // Level n has the rows in bounds[n]..bounds[n + 1].
  pub readonly inputs: Graph,      // From each row to the other rows that feed it.
}

// `inputs` has an edge from each node to each one that feeds it.
pub fn Levels.of(inputs: Graph) -> Levels {
  components = inputs.strongly_connected_components()
  (row_of_component, bounds) = rows_by_depth(depths(inputs, components))
  row_of = components.labels.map(component => row_of_component[component])

  var component_in_row = List<u32>.filled(components.count, 0)
  for component, row in row_of_component { component_in_row[row] = u32(component) }

  row_inputs = Graph.parallel_filled_by(components.count, (edit rows, row) => {
    for node in components.members(component_in_row[row]) {
      for input in inputs.successors(node) {
        if row_of[input] != row { rows.push(row_of[input]) }
      }
    }
  })

  Levels { row_of, bounds, inputs: row_inputs }
}

pub fn Levels.count(self) -> Size { @bounds.size - 1 }

// The length of the longest path into each component. One pass is enough, because components are
// numbered after all that feed them.
fn depths(inputs: Graph, components: Components) -> List<u32> {
  var depth_of = List<u32>.filled(components.count, 0)
  for node in components.order {
    component = components.labels[node]
    for input in inputs.successors(node) {
      other = components.labels[input]
      if other != component {
        depth_of[component] = max(depth_of[component], depth_of[other] + 1)
      }
    }
  }

  depth_of
}

// A counting sort. It returns each component's row, and the bounds of the levels.
fn rows_by_depth(depth_of: [u32]) -> (List<u32>, List<Int>) {
  deepest = depth_of.max() else return ([], [0])
  var bounds = List.filled(Int(deepest) + 2, 0)
  for depth in depth_of { bounds[depth + 1] += 1 }
  for level in 1..bounds.size { bounds[level] += bounds[level - 1] }

  var next_row = copy bounds, rows = List<u32>()
  for depth in depth_of {
    rows.push(u32(next_row[depth]))
    next_row[depth] += 1
  }

  (rows, bounds)
}
