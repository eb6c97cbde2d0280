// The graph of what fed what.

import graph { Network }
import parallel
import ./equipment { EquipmentLog }
import ./records { Transfer, TransferKind }

// Why one lot leads to another. A carryover has the number of its equipment.
internal type Cause = transfer(TransferKind) | carryover(u32)

// `outputs` has an edge from each lot to each that it fed, and `causes` has each edge's cause.
internal data Links { outputs: Network, causes: List<Cause> }

// `lot_of` has the number of the lot in each mention.
internal fn Links.of(
  lot_count: Size,
  lot_of: [u32],
  transfers: [Transfer],
  take logs: List<EquipmentLog>,
) -> Links {
  var edges = List<(Int, Int)>(), causes = List<Cause>()
  for transfer in transfers {
    for input in transfer.inputs(lot_of) {
      edges.push((input, lot_of[transfer.lot]))
      causes.push(:transfer(transfer.kind))
    }
  }

  logs.parallel_each((_, edit log) => log.sort())
  for equipment, carryovers in parallel.map(logs, log => log.carryovers()) {
    uses = logs[equipment].uses
    for link in carryovers {
      edges.push((lot_of[uses[link.source].lot], lot_of[uses[link.target].lot]))
      causes.push(:carryover(u32(equipment)))
    }
  }

  outputs = Network.from_edges(lot_count, edges) else panic("a history has over 2^30 lots or links")
  Links { outputs, causes }
}
