// The graph of what fed what.

import graph { Network }
import ./logbook { Residue }
import ./transfers { TransferKind, Transfers }

// That's the limit of the graph package.
internal const too_large = "a history has over 2^30 lots or links"

// Why one lot leads to another. A carryover has the number of its equipment.
internal type Cause = transfer(TransferKind) | carryover(u32)

// `outputs` has an edge from each lot to each that it fed, and `causes` has each edge's cause.
internal data Links { outputs: Network, inputs: Network, causes: List<Cause> }

internal fn Links.of(lot_count: Size, transfers: Transfers, residues: [Residue]) -> Links {
  var edges = List<(Int, Int)>(), causes = List<Cause>()
  for number in 0..transfers.count() {
    transfer = transfers.at(number)
    for output in transfer.outputs {
      for input in transfer.inputs {
        edges.push((input, output))
        causes.push(:transfer(transfer.kind))
      }
    }
  }

  for residue in residues {
    edges.push((residue.source, residue.target))
    causes.push(:carryover(residue.equipment))
  }

  outputs = Network.from_edges(lot_count, edges) else panic(too_large)
  Links { inputs: outputs.reversed(), outputs, causes }
}
