// Makes small networks by hand, for tests. Nodes 0 to 4 are lots, and node 5 is a campaign.

import ./links { by_equipment, by_mixing }
import ./network { Gate, MaterialLink, Network }

pub fn link(source: u32, target: u32) -> MaterialLink {
  MaterialLink { source, target, cause: by_mixing }
}

pub fn visit(lot: u32, opens: Int, closes: Int) -> Gate {
  Gate { source: lot, target: 5, cause: by_equipment, opens, closes }
}

// Lots 0 to 3 visit the campaign, and lot 4 is mixed from lot 0.
pub fn oven() -> Network {
  Network {
    node_count: 6,
    material: [link(0, 4)],
    visits: [visit(0, 0, 100), visit(1, 10, 20), visit(2, 30, 50), visit(3, 50, 70)],
  }
}
