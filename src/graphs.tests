// Makes links for tests, from a graph that has an edge from each lot to each one that feeds it.

import graph { Graph }
import ./inputs { Inputs }
import ./links { Outputs }
import ./transfers { Transfers }

fn mixes_in(graph: Graph) -> Transfers {
  var transfers = Transfers {}
  for lot in 0..graph.node_count {
    transfers.announce(:mix, graph.successors(lot).size + 1)
    transfers.lots.extend(graph.successors(lot))
    transfers.lots.push(u32(lot))
  }

  transfers
}

pub fn inputs_of(graph: Graph) -> Inputs { Inputs.of(graph.node_count, mixes_in(graph), []) }

pub fn outputs_of(graph: Graph) -> Outputs { Outputs.of(graph.node_count, mixes_in(graph), []) }
