// Arranges lots in levels, so that everything that feeds a level is in an earlier one.
//
// Rework and shared equipment can make lots feed each other in a loop. The lots of a loop share a
// level, so a link stays on one level exactly if it's part of a loop.

import graph { Graph }

pub type Levels { pub readonly level_of: List<u32>, pub readonly count: Int }

// `inputs` has an edge from each lot to each one that feeds it. One pass is enough, because
// components are numbered after all that feed them.
pub fn Levels.of(inputs: Graph) -> Levels {
  components = inputs.strongly_connected_components()
  var depth_of = List<u32>.filled(components.count, 0)
  for node in components.order {
    component = components.labels[node]
    for input in inputs.successors(node) {
      other = components.labels[input]
      if other != component {
        depth_of[component] = max(depth_of[component], depth_of[other] + 1)
      }
    }
  }

  Levels {
    level_of: components.labels.map(component => depth_of[component]),
    count: depth_of.max().map(deepest => Int(deepest) + 1) else 0,
  }
}
