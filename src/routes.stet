// Shortest paths from a set of starts to every lot that they reach.

import ./bits { Placed }
import ./capacity { most_lots }
import ./hops { Hop, Hops, Turns, no_hop }
import ./leading { Link, any_leads }
import ./reach { Reach }

pub type Routes {
  pub readonly lots: Placed,
  pub readonly lot_in: List<u32>,
  pub readonly hops: Hops,
  pub readonly links: ProofOnly<List<Link>>,
  pub readonly starts: ProofOnly<List<u32>>,
}
  claim @hops.last.size == @lots.count and @lots.count <= most_lots
  claim every place, hop in @hops.last { is_hop(@lots, @links, @starts, place, hop) }
  claim every lot: Int { @lots.holds(lot) == any_leads(@links, @starts, lot) }
  claim @lot_in.size == @lots.count
    and every place, lot in @lot_in { lot == @lots.bits.member(place) }

spec fn is_hop(lots: Placed, links: [Link], starts: [u32], place: Int, hop: Hop) -> Bool {
  (source, target) = (lots.bits.member(hop.source), lots.bits.member(place))
  if any start in starts { start == target } { return hop.source == no_hop.source }
  hop.source != no_hop.source and links.has(Link { source, target, cause: hop.cause })
}

// Whether this hop is one of the links.
pub spec fn Routes.has_hop(self, hop: Hop, place: u32) -> Bool {
  @lot_in.get(hop.source) is some(source)
    and @lot_in.get(place) is some(target)
    and @links.has(Link { source, target, cause: hop.cause })
}

pub spec fn Routes.is_start(self, place: u32) -> Bool {
  @lot_in.get(place) is some(lot) and @starts.has(lot)
}

pub fn Routes.of(reach: Reach) -> Routes {
  claim identical(result.lots, reach.lots)
  claim result.links == reach.links and result.starts == reach.start_lots

  var last_hop = List.filled(reach.lots.count, no_hop)
  for at, link in reach.arrivals {
    invariant every place, hop in last_hop {
      spec turn = reach.turns[place]
      hop
        == if 0 <= turn < at {
          Hop { source: reach.arrivals[turn].source, cause: reach.arrivals[turn].cause }
        } else {
          no_hop
        }
    }

    last_hop[link.target] = Hop { source: link.source, cause: link.cause }
  }

  Routes {
    lots: reach.lots,
    lot_in: reach.lots.bits.list(),
    hops: Hops.of(last_hop, proof_only(Turns { by_place: reach.turns })),
    links: reach.links,
    starts: reach.start_lots,
  }
}

pub fn Routes.reaches(self, lot: u32) -> Bool { @lots.bits.has(lot) }

// Returns none for a start.
pub inline fn Routes.hop_to(self, place: u32) -> Hop? {
  claim (result is none) == @is_start(place)
  claim if result is some(hop) { @has_hop(hop, place) and hop == @hops.at(place) }

  @hops.to(place)
}

// The places on the path from the nearest start to `place`, beginning with the last.
pub inline fn Routes.path_back_from(self, place: u32) -> List<u32> {
  claim terminates
  claim result.first() == place and @hops.goes_back(result) and @is_start(result[result.size - 1])

  @hops.path_back_from(place)
}
