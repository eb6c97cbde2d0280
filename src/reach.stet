// The part of a history that some starting lots lead to. A question only works on that part, and
// knows each lot by its place in it.

import ./bits { Bits, Placed }
import ./links { Cause, Linked }

pub data Arrival { source: u32, target: u32, cause: Cause }

pub data Meeting { source: u32, target: u32 }

// Every link out of a reached lot is either an arrival, which was the first to reach its target, or
// a meeting. A lot's arrival comes before those that leave it.
pub data Reach { lots: Placed, starts: List<u32>, arrivals: List<Arrival>, meetings: List<Meeting> }

// A breadth-first search. Of two starts that are equally near a lot, the earlier one gets it.
pub fn Reach.search<L: Linked>(links: L, starts: [u32]) -> Reach {
  var reached = Bits.with_room_for(links.lot_count())
  var arrivals = List<Arrival>(), meetings = List<Meeting>()
  for start in starts { reached.add(start) }

  var next = 0
  while next < starts.size + arrivals.size {
    source = if next < starts.size { starts[next] } else { arrivals[next - starts.size].target }
    next += 1

    // A lot's links are two cache misses away, so those of lots further on are fetched meanwhile.
    if arrivals.get(next - starts.size + 24) is some(far) { links.prefetch_start(far.target) }
    if arrivals.get(next - starts.size + 12) is some(near) { links.prefetch_links(near.target) }

    links.each_from(source, (target, cause) => {
      if reached.has(target) {
        meetings.push(Meeting { source, target })
      } else {
        reached.add(target)
        arrivals.push(Arrival { source, target, cause })
      }
    })
  }

  lots = Placed.of(reached)
  for edit link in arrivals {
    (link.source, link.target) = (lots.place_of(link.source), lots.place_of(link.target))
  }

  for edit link in meetings {
    (link.source, link.target) = (lots.place_of(link.source), lots.place_of(link.target))
  }

  Reach { starts: starts.map(start => lots.place_of(start)), lots, arrivals, meetings }
}
