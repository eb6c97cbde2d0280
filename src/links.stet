// The graph of what fed what.

import graph { Network }
import parallel
import ./equipment { EquipmentLog }
import ./records { Transfer, TransferKind }

// That's the limit of the graph package.
internal const too_large = "a history has over 2^30 lots or links"

// Why one lot leads to another. A carryover has the number of its equipment.
internal type Cause = transfer(TransferKind) | carryover(u32)

// `outputs` has an edge from each lot to each that it fed, and `causes` has each edge's cause.
internal data Links {
  outputs: Network,
  inputs: Network,
  causes: List<Cause>,
  equipment_names: List<Text>,
}

// `lot_of` has the number of the lot in each mention.
internal fn Links.of(
  lot_count: Size,
  lot_of: [u32],
  transfers: [Transfer],
  take logs: List<(Text, EquipmentLog)>,
) -> Links {
  var edges = List<(Int, Int)>(), causes = List<Cause>()
  for transfer in transfers {
    for input in transfer.inputs(lot_of) {
      edges.push((input, lot_of[transfer.lot]))
      causes.push(:transfer(transfer.kind))
    }
  }

  logs.parallel_each((_, edit entry) => entry.1.sort())
  for equipment, carryovers in parallel.map(logs, ((_, log)) => log.carryovers()) {
    (_, log) = logs[equipment]
    for link in carryovers {
      edges.push((lot_of[log.uses[link.source].lot], lot_of[log.uses[link.target].lot]))
      causes.push(:carryover(u32(equipment)))
    }
  }

  outputs = Network.from_edges(lot_count, edges) else panic(too_large)
  Links {
    inputs: outputs.reversed(),
    outputs,
    causes,
    equipment_names: logs.map(((name, _)) => name),
  }
}
