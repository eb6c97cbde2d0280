// Shortest paths from a set of starts to every lot that they reach.

import ./bits { Placed }
import ./leading { Link, any_leads }
import ./links { Cause }
import ./reach { Reach }

// A path's step from the lot in the place `source`.
pub data Hop { source: u32, cause: Cause }

// A history has at most 2^30 lots, so this isn't a real hop.
const at_start = Hop { source: 0xffff_ffff, cause: 0 }

// Paths share their beginnings, so each place keeps just the hop that arrives at it. Written out,
// they could take memory that grows as the square of the graph's size.
pub type Routes {
  pub readonly lots: Placed,
  pub readonly lot_in: List<u32>,
  last_hop: List<Hop>,
  pub readonly links: ProofOnly<List<Link>>,
  pub readonly starts: ProofOnly<List<u32>>,
  turns: ProofOnly<List<Int>>,
}
  claim @last_hop.size == @lots.count and @turns.size == @lots.count
  claim every place, hop in @last_hop { is_hop(@lots, @links, @starts, place, hop) }
  claim every place, hop in @last_hop {
    hop.source == at_start.source
      or @turns.get(hop.source) is some(turn) and -1 <= turn < @turns[place]
  }
  claim every lot: Int { @lots.holds(lot) == any_leads(@links, @starts, lot) }
  claim @lot_in.size == @lots.count
    and every place, lot in @lot_in { lot == @lots.bits.member(place) }

spec fn is_hop(lots: Placed, links: [Link], starts: [u32], place: Int, hop: Hop) -> Bool {
  (source, target) = (lots.bits.member(hop.source), lots.bits.member(place))
  if any start in starts { start == target } { return hop.source == at_start.source }
  hop.source != at_start.source and links.has(Link { source, target, cause: hop.cause })
}

// Whether this hop is one of the links.
pub spec fn Routes.has_hop(self, hop: Hop, place: u32) -> Bool {
  @lot_in.get(hop.source) is some(source)
    and @lot_in.get(place) is some(target)
    and @links.has(Link { source, target, cause: hop.cause })
}

pub spec fn Routes.is_start(self, place: u32) -> Bool {
  @lot_in.get(place) is some(lot) and @starts.has(lot)
}

// Whether each place is followed by the one that its hop comes from.
pub spec fn Routes.goes_back(self, path: [u32]) -> Bool {
  every at in 1..path.size { @hop_at(path[at - 1]).source == path[at] }
}

pub spec fn Routes.hop_at(self, place: u32) -> Hop { @last_hop.get(place) else at_start }

pub fn Routes.of(reach: Reach) -> Routes {
  claim identical(result.lots, reach.lots)
  claim result.links == reach.links and result.starts == reach.start_lots

  var last_hop = List.filled(reach.lots.count, at_start)
  for at, link in reach.arrivals {
    invariant every place, hop in last_hop {
      spec turn = reach.turns[place]
      hop
        == if 0 <= turn < at {
          Hop { source: reach.arrivals[turn].source, cause: reach.arrivals[turn].cause }
        } else {
          at_start
        }
    }

    last_hop[link.target] = Hop { source: link.source, cause: link.cause }
  }

  Routes {
    lots: reach.lots,
    lot_in: reach.lots.bits.list(),
    last_hop,
    links: reach.links,
    starts: reach.start_lots,
    turns: reach.turns,
  }
}

pub fn Routes.reaches(self, lot: u32) -> Bool { @lots.bits.has(lot) }

// Returns none for a start.
pub inline fn Routes.hop_to(self, place: u32) -> Hop? {
  claim (result is none) == @is_start(place)
  claim if result is some(hop) { @has_hop(hop, place) and hop == @hop_at(place) }

  hop = @last_hop[place]
  if hop.source == at_start.source { none } else { hop }
}

// The places on the path from the nearest start to `place`, beginning with the last.
pub inline fn Routes.path_back_from(self, place: u32) -> List<u32> {
  claim terminates
  claim result.first() == place and @goes_back(result) and @is_start(result[result.size - 1])

  var path = List<u32>(), at = place
  path.reserve(32)
  loop {
    spec turn = @turns.get(at) else 0

    decreases max(turn + 1, 0)

    path.push(at)
    at = (@hop_to(at) else return path).source
  }
}
