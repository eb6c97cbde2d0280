// Decides which of the reached lots need masks of their own, and puts those in order of level.
//
// Most lots are reached by just one link, and so have the same bits as its source. They share its
// row. The lots of a loop share a row too, and the rows then have no loops.

import graph { Graph, UnionFind }
import ./bits { Bits }
import ./reach { Reach }

pub data Rows {
  row_of: List<u32>,  // The row of each place.
  bounds: List<Int>,  // Level n has the rows in bounds[n]..bounds[n + 1].
  inputs: Graph,      // From each row to the other rows that feed it.
}

// A junction is a start, or a lot that several links reach. Each lot takes its bits from one.
data Junctions { junction_of: List<u32>, places: List<u32>, feeds: List<(u32, u32)> }

// `level_of` gives each place's level. It has to rise along every link, except inside a loop.
pub fn Rows.of(reach: Reach, level_of: fn(u32) -> Int) -> Rows {
  Junctions { junction_of, places, feeds } = Junctions.of(reach)
  levels = places.map(place => level_of(place))
  var loops = UnionFind.new()
  for (source, target) in feeds {
    if levels[source] == levels[target] { _ = loops.union(source, target) }
  }

  loop_of = loops.labels(places.size)
  var in_order = List.filled_by(places.size, junction => u32(junction))
  in_order.sort_by_int(junction => levels[junction])

  var row_of_loop = List<u32?>.filled(places.size, none), bounds: List<Int> = [0], row_count = 0
  var row_of = List<u32>.filled(places.size, 0)
  for level in in_order.chunks_by(junction => levels[junction]) {
    for junction in level {
      row = row_of_loop[loop_of[junction]] else u32(row_count)
      if Int(row) == row_count { row_count += 1 }
      row_of_loop[loop_of[junction]] = row
      row_of[junction] = row
    }

    bounds.push(row_count)
  }

  edges = feeds.filter_map(((source, target)) => {
    (input, row) = (Int(row_of[source]), Int(row_of[target]))
    if input == row { none } else { some((row, input)) }
  })

  Rows {
    row_of: junction_of.map(junction => row_of[junction]),
    bounds,
    inputs: Graph.from_edges(row_count, edges) else panic("there are no more rows than lots"),
  }
}

pub fn Rows.level_count(self) -> Size { @bounds.size - 1 }

fn Junctions.of(reach: Reach) -> Junctions {
  var is_met = Bits.with_room_for(reach.lots.count)
  for link in reach.meetings { is_met.add(link.target) }

  var junction_of = List<u32>.filled(reach.lots.count, 0)
  var places = copy reach.starts, feeds = List<(u32, u32)>()
  for junction, start in reach.starts { junction_of[start] = u32(junction) }
  for link in reach.arrivals {
    junction_of[link.target] = junction_of[link.source]
    if not is_met.has(link.target) { continue }
    junction_of[link.target] = u32(places.size)
    places.push(link.target)
    feeds.push((junction_of[link.source], junction_of[link.target]))
  }

  for link in reach.meetings {
    feeds.push((junction_of[link.source], junction_of[link.target]))
  }

  Junctions { junction_of, places, feeds }
}
