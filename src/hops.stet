// A chain to each of the lots that a question reaches.
//
// Chains share their beginnings, so each place keeps just the hop that arrives at it. Written out,
// they could take memory that grows as the square of the graph's size.

import ./links { Cause }

// A chain's step from the lot in the place `source`.
pub data Hop { source: u32, cause: Cause }

// This is for a place whose chain has no steps. A history has at most 2^30 lots, so it isn't a real
// hop, and it takes less room than an optional would.
pub const no_hop = Hop { source: 0xffff_ffff, cause: 0 }

pub spec data Turns { by_place: List<Int> }

pub type Hops { pub readonly last: List<Hop>, turns: ProofOnly<Turns> }
  claim go_in_turn(@last, @turns.by_place)

// Whether each hop is from a place with an earlier turn, so that no chain goes round in a circle.
pub spec fn go_in_turn(last: [Hop], turns: [Int]) -> Bool {
  turns.size == last.size and every place, hop in last {
    hop.source == no_hop.source or turns.get(hop.source) is some(turn) and -1 <= turn < turns[place]
  }
}

pub spec fn Hops.at(self, place: Int) -> Hop? {
  hop = try @last.get(place)
  if hop.source == no_hop.source { none } else { hop }
}

// Whether each place is followed by the one that its hop comes from.
pub spec fn Hops.goes_back(self, path: [u32]) -> Bool {
  every at in 1..path.size { @at(path[at - 1]) is some(hop) and hop.source == path[at] }
}

pub fn Hops.of(take last: List<Hop>, turns: ProofOnly<Turns>) -> Hops {
  proved require go_in_turn(last, turns.by_place)
  claim result.last == last

  Hops { last, turns }
}

// Returns none if the place's chain has no steps.
pub inline fn Hops.to(self, place: u32) -> Hop? {
  claim place < @last.size and result == @at(place)

  hop = @last[place]
  if hop.source == no_hop.source { none } else { hop }
}

// The places on the chain to `place`, beginning with the last.
pub inline fn Hops.path_back_from(self, place: u32) -> List<u32> {
  claim terminates
  claim result.first() == place and @goes_back(result)
  claim result[result.size - 1] < @last.size and @at(result[result.size - 1]) is none

  var path = List<u32>(), at = place
  path.reserve(32)
  loop {
    spec turn = @turns.by_place.get(at) else 0

    decreases max(turn + 1, 0)

    path.push(at)
    at = (@to(at) else return path).source
  }
}
