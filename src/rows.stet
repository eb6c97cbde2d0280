// Decides which of the reached lots need masks of their own, and puts those in order of level.
//
// Most lots are reached by just one link, and so have the same bits as its source. They share its
// row. The lots of a loop share a row too, and the rows then have no loops.

part proofs/rows

import graph { Graph, UnionFind }
import ./bits { Bits }
import ./leading { Link, leads, leads_through, link_leads }
import ./levels { Levels }
import ./reach { Reach }

pub data Rows {
  row_of: List<u32>,              // The row of each place.
  bounds: List<Int>,              // Level n has the rows in bounds[n]..bounds[n + 1].
  inputs: Graph,                  // From each row to the other rows that feed it.
  leaders: ProofOnly<List<u32>>,  // For each row, a place that leads to all of its others.
}

// Which way a search went. Going backward, a lot gets its bits from the lots that it fed.
pub table Direction | sign: Int {
  forward           | 1
  backward          | -1
}

// A junction is a start, or a lot that several links reach. Each lot takes its bits from one.
data Junctions { junction_of: List<u32>, places: List<u32>, feeds: List<(u32, u32)> }

// `lot_in` has the lot in each place.
pub fn Rows.of(reach: Reach, lot_in: [u32], levels: Levels, direction: Direction) -> Rows {
  proved require every place, lot in lot_in { lot == reach.lots.bits.member(place) }
  proved require levels.only_join_loops(reach.links)
  claim result.are_for(reach)

  junctions = Junctions.of(reach)
  level_of = junctions.places.map(place => direction.sign * levels.level_of(lot_in[place]))
  prove every feed in junctions.feeds {
    if level_of[feed.0] == level_of[feed.1] {
      connects(reach, junctions.places[feed.1], junctions.places[feed.0])
    }
  } by {
    level_is_a_loop(reach, levels, junctions.places[feed.0], junctions.places[feed.1])
  }

  loop_of = junctions.loops(level_of, proof_only(reach))
  order = Order.of(level_of, loop_of)
  rows = Rows {
    row_of: junctions.junction_of.map(junction => order.row_of[junction]),
    inputs: order.inputs(junctions.feeds),
    bounds: copy order.bounds,
    leaders: proof_only(order.loops.map(junction => junctions.places.get(junction) else 0)),
  }

  proof rows_are_right(reach, junctions, loop_of, order, rows)
  rows
}

pub fn Rows.level_count(self) -> Size { @bounds.size - 1 }

fn Junctions.of(reach: Reach) -> Junctions {
  claim result.are_for(reach)

  is_met = met_places(reach)
  var junctions = Junctions.at_starts(reach, proof_only(is_met))
  for at in 0..reach.arrivals.size {
    invariant junctions.have_arrivals(reach, is_met, at)

    junctions.add_arrival(reach, is_met, at)
  }

  for at, link in reach.meetings {
    invariant junctions.have_arrivals(reach, is_met, reach.arrivals.size)
    invariant every done in 0..at {
      junctions.join(reach.meetings[done].source, reach.meetings[done].target)
    }

    proof meeting_connects(reach, at, junctions.place_for(link.source))
    junctions.feeds.push((junctions.junction_of[link.source], junctions.junction_of[link.target]))
  }

  junctions
}

fn met_places(reach: Reach) -> Bits {
  claim every link in reach.meetings { result.holds(link.target) }

  var is_met = Bits.with_room_for(reach.lots.count)
  for link in reach.meetings { is_met.add(link.target) }
  is_met
}

fn Junctions.at_starts(reach: Reach, is_met: ProofOnly<Bits>) -> Junctions {
  claim result.have_arrivals(reach, is_met, 0)

  var junction_of = List<u32>.filled(reach.lots.count, 0)
  for junction, start in reach.starts {
    invariant every done in 0..junction {
      reach.starts.get(junction_of[reach.starts[done]]) == reach.starts[done]
    }

    junction_of[start] = u32(junction)
  }

  proof all_connect_to_themselves(reach)
  Junctions { junction_of, places: reach.starts, feeds: [] }
}

inline fn Junctions.add_arrival(edit self, reach: Reach, is_met: Bits, at: Size) {
  proved require @have_arrivals(reach, is_met, at)
  claim @have_arrivals(reach, is_met, at + 1)

  link = reach.arrivals[at]
  proof arrival_connects(reach, at, @place_for(link.source))
  proof all_connect_to_themselves(reach)
  source = @junction_of[link.source]
  if is_met.has(link.target) {
    junction = u32(@places.size)
    @junction_of[link.target] = junction
    @places.push(link.target)
    @feeds.push((source, junction))
  } else {
    @junction_of[link.target] = source
  }
}

// For each junction, the first one that's on the same loop, which is usually itself.
fn Junctions.loops(self, level_of: [Int], reach: ProofOnly<Reach>) -> List<Size> {
  proved require level_of.size == @places.size and @have_true_feeds(reach)
  proved require every feed in @feeds {
    if level_of[feed.0] == level_of[feed.1] { connects(reach, @places[feed.1], @places[feed.0]) }
  }

  claim @have_loops(reach, result)

  var loops = UnionFind.new()
  for (source, target) in @feeds {
    invariant every junction in 0..@places.size {
      @are_looped(reach, junction, loops.smallest_in_set(junction))
    }

    if level_of[source] != level_of[target] { continue }
    proof loops_join(
      self,
      reach,
      source,
      target,
      loops.smallest_in_set(source),
      loops.smallest_in_set(target),
    )
    _ = loops.union(source, target)
  }

  loops.labels(@places.size)
}

// A row for each loop of junctions, in order of level. `loops` has the loop in each row.
data Order { row_of: List<u32>, bounds: List<Int>, count: Size, loops: ProofOnly<List<Size>> }

fn Order.of(level_of: [Int], loop_of: [Size]) -> Order {
  require level_of.size == loop_of.size
  claim result.is_for(loop_of)

  var sorted = List.filled_by(loop_of.size, junction => u32(junction))
  sorted.sort_by_int(junction => level_of[junction])

  var row_of_loop = List<u32?>.filled(loop_of.size, none)
  var order = Order {
    row_of: List.filled(loop_of.size, 0),
    bounds: [0],
    count: 0,
    loops: proof_only([]),
  }

  for at, junction in sorted {
    invariant order.loops.size == order.count
      and order.bounds.first() == 0
      and order.row_of.size == loop_of.size
    invariant every first, row in row_of_loop {
      row is none or order.loops.get(row else 0) is some(same) and same == first
    }

    invariant every done in 0..at { order.has_row_for(loop_of, sorted[done]) }

    if at > 0 and level_of[sorted[at - 1]] != level_of[junction] { order.bounds.push(order.count) }
    if row_of_loop[loop_of[junction]] is some(row) {
      order.row_of[junction] = row
    } else {
      row_of_loop[loop_of[junction]] = u32(order.count)
      order.row_of[junction] = u32(order.count)
      order.loops = proof_only(order.loops + [loop_of[junction]])
      order.count += 1
    }
  }

  order.bounds.push(order.count)

  order
}

fn Order.inputs(self, feeds: [(u32, u32)]) -> Graph {
  claim @has_inputs(feeds, result)

  var edges = List<(Int, Int)>()
  for at, (source, target) in feeds {
    invariant every done in 0..at {
      spec edge = @edge_for(feeds[done])
      edge.0 == edge.1 or edges.has(edge)
    }

    if @row_of[source] != @row_of[target] { edges.push((@row_of[target], @row_of[source])) }
  }

  inputs = Graph.from_edges(@count, edges) else panic("there are no more rows than lots")

  inputs
}
