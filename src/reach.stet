// The part of a history that some starting lots lead to. A question only works on that part, and
// knows each lot by its place in it.

import graph { Network }
import ./bits { Bits, Placed }

pub data Arrival { source: u32, target: u32, edge: u32 }

pub data Meeting { source: u32, target: u32 }

// Every link out of a reached lot is either an arrival, which was the first to reach its target, or
// a meeting. A lot's arrival comes before those that leave it.
pub data Reach { lots: Placed, starts: List<u32>, arrivals: List<Arrival>, meetings: List<Meeting> }

// A breadth-first search. Of two starts that are equally near a lot, the earlier one gets it.
pub fn Reach.search(links: Network, starts: [u32]) -> Reach {
  var reached = Bits.with_room_for(links.graph.node_count)
  var arrivals = List<Arrival>(), meetings = List<Meeting>()
  for start in starts { reached.add(start) }

  var next = 0
  while next < starts.size + arrivals.size {
    source = if next < starts.size { starts[next] } else { arrivals[next - starts.size].target }
    next += 1
    for index, target in links.successors(source) {
      if reached.has(target) {
        meetings.push(Meeting { source, target })
      } else {
        reached.add(target)
        arrivals.push(Arrival { source, target, edge: links.out_edges(source)[index] })
      }
    }
  }

  lots = Placed.of(reached)
  for edit link in arrivals {
    (link.source, link.target) = (lots.place_of(link.source), lots.place_of(link.target))
  }

  for edit link in meetings {
    (link.source, link.target) = (lots.place_of(link.source), lots.place_of(link.target))
  }

  Reach { starts: starts.map(start => lots.place_of(start)), lots, arrivals, meetings }
}
