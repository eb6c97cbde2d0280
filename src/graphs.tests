// Makes links for tests.

import graph { Graph }
import ./links { Links }

// Each lot is linked to its successors in the graph.
pub fn links_of(graph: Graph) -> Links {
  var links = Links { bounds: [0], words: [] }
  for lot in 0..graph.node_count {
    links.words.extend(graph.successors(lot))
    links.bounds.push(u32(links.words.size))
  }

  links
}
