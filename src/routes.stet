// Shortest paths from a set of starts to every lot that they reach.

import ./bits { Placed }
import ./leading { Link, any_leads }
import ./links { Cause }
import ./reach { Reach }

// A path's step from the lot in the place `source`.
pub data Hop { source: u32, cause: Cause }

// A history has at most 2^30 lots, so this isn't a real hop.
const at_start = Hop { source: 0xffff_ffff, cause: 0 }

// Paths share their beginnings, so each place keeps just the hop that arrives at it. Written out,
// they could take memory that grows as the square of the graph's size.
pub type Routes {
  pub readonly lots: Placed,
  pub readonly lot_in: List<u32>,
  last_hop: List<Hop>,
  pub readonly links: ProofOnly<List<Link>>,
  pub readonly starts: ProofOnly<List<u32>>,
}
  claim every lot: Int { @lots.holds(lot) == any_leads(@links, @starts, lot) }
  claim @lot_in.size == @lots.count
    and every place, lot in @lot_in { lot == @lots.bits.member(place) }

pub fn Routes.of(reach: Reach) -> Routes {
  claim identical(result.lots, reach.lots)
  claim result.links == reach.links and result.starts == reach.start_lots

  var last_hop = List.filled(reach.lots.count, at_start)
  for link in reach.arrivals {
    last_hop[link.target] = Hop { source: link.source, cause: link.cause }
  }

  Routes {
    lots: reach.lots,
    lot_in: reach.lots.bits.list(),
    last_hop,
    links: reach.links,
    starts: reach.start_lots,
  }
}

pub fn Routes.reaches(self, lot: u32) -> Bool { @lots.bits.has(lot) }

// Returns none for a start.
pub inline fn Routes.hop_to(self, place: u32) -> Hop? {
  hop = @last_hop[place]
  if hop.source == at_start.source { none } else { hop }
}

// The places on the path from the nearest start to `place`, beginning with the last.
pub inline fn Routes.path_back_from(self, place: u32) -> List<u32> {
  var path = List<u32>(), at = place
  path.reserve(32)
  loop {
    path.push(at)
    at = (@hop_to(at) else return path).source
  }
}
