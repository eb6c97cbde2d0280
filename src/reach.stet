// The part of a history that some starting lots lead to. A question only works on that part, and
// knows each lot by its place in it.

part proofs/reach

import ./bits { Bits, Placed }
import ./capacity { most_lots }
import ./leading { Link, any_leads, any_leads_on, leads, stays_inside }
import ./links { Cause, Linked }

// The first link to reach its target.
pub data Arrival { source: u32, target: u32, cause: Cause }

// A link to a lot that had already been reached.
pub data Meeting { source: u32, target: u32 }

// Every link out of a reached lot is either an arrival or a meeting. A lot's arrival comes before
// those that leave it, and `turns` says where each is.
pub type Reach {
  pub readonly lots: Placed,
  pub readonly starts: List<u32>,
  pub readonly arrivals: List<Arrival>,
  pub readonly meetings: List<Meeting>,
  pub readonly links: ProofOnly<List<Link>>,
  pub readonly start_lots: ProofOnly<List<u32>>,
  pub readonly turns: ProofOnly<List<Int>>,
}
  claim every lot: Int { @lots.holds(lot) == any_leads(@links, @start_lots, lot) }
  claim @lots.count <= most_lots and @turns.size == @lots.count
  claim are_placed(@lots, @start_lots, @starts)
  claim is_in_turn(@turns, @starts, @arrivals) and every turn in @turns { turn != unreached }
  claim are_same_links(@lots, @links, @arrivals, @meetings)

// A breadth-first search. Of two starts that are equally near a lot, the earlier one gets it.
pub fn Reach.search<L: Linked>(table: L, starts: [u32]) -> Reach {
  claim result.links == table.links() and result.start_lots == starts

  Search.run(table, starts).into_reach(starts, proof_only(table.links()))
}

// This has the lots' own numbers, since their places aren't known until it ends.
type Search {
  reached: Bits,
  arrivals: List<Arrival> = [],
  meetings: List<Meeting> = [],
  turns: ProofOnly<List<Int>>,
}

inline fn Search.run<L: Linked>(table: L, starts: [u32]) -> Search {
  claim result.is_sound(table.links(), starts) and result.is_done(table.links())

  var search = Search.at_starts(table.lot_count(), starts, proof_only(table.links()))
  var next = 0
  while next < starts.size + search.arrivals.size {
    // All that's been reached has a chain, and only the lots in the queue have links to follow.
    invariant search.is_sound(table.links(), starts)
    invariant every link in table.links() {
      if search.has_left(starts, next, link.source) { search.has_followed(link) }
    }

    at = next - starts.size
    source = if at < 0 { starts[next] } else { search.arrivals[at].target }

    // A lot's links are two cache misses away, so those of lots further on are fetched meanwhile.
    if search.arrivals.get(at + 25) is some(far) { table.prefetch_start(far.target) }
    if search.arrivals.get(at + 13) is some(near) { table.prefetch_links(near.target) }

    search.leave(table, source, proof_only(starts))
    next += 1
  }

  search
}

fn Search.at_starts(lot_count: Size, starts: [u32], links: ProofOnly<List<Link>>) -> Search {
  require lot_count <= most_lots
  claim result.is_sound(links, starts) and result.arrivals.is_empty()

  var reached = Bits.with_room_for(lot_count)
  reached.add_all(starts)
  prove every start in starts { any_leads(links, starts, start) }

  Search { reached, turns: proof_only(first_turns(reached)) }
}

inline fn Search.leave<L: Linked>(edit self, table: L, source: u32, starts: ProofOnly<List<u32>>) {
  proved require @is_sound(table.links(), starts) and @reached.holds(source)
  claim @is_sound(table.links(), starts) and @continues(old self)
  claim every link in table.links() {
    if link.source == source { @has_followed(link) }
  }

  var cursor = table.cursor_at(source)
  while table.next_link(edit cursor) is some((target, cause)) {
    invariant every link: Link {
      if table.links_ahead(cursor).has(link) { table.links().has(link) }
    }

    invariant every link in table.links() {
      if link.source == source { table.links_ahead(cursor).has(link) or @has_followed(link) }
    }

    @follow(Arrival { source, target, cause }, proof_only(table.links()), starts)
  }
}

inline fn Search.follow(
  edit self,
  step: Arrival,
  links: ProofOnly<List<Link>>,
  starts: ProofOnly<List<u32>>,
) {
  proved require @is_sound(links, starts) and @reached.holds(step.source) and links.has(step.link())
  claim @is_sound(links, starts) and @continues(old self) and @reached.holds(step.source)
  claim @has_followed(step.link())

  proof any_leads_on(links, starts, step.link())
  if @reached.has(step.target) {
    @meetings.push(Meeting { source: step.source, target: step.target })
  } else {
    @reached.add(step.target)
    @turns = proof_only(@turns.with_item_at(step.target, @arrivals.size))
    @arrivals.push(step)
  }
}

fn Search.into_reach(take self, start_lots: [u32], links: ProofOnly<List<Link>>) -> Reach {
  proved require @is_sound(links, start_lots) and @is_done(links)
  claim result.links == links and result.start_lots == start_lots

  spec search = self
  lots = Placed.of(take @reached)
  var arrivals = take @arrivals, meetings = take @meetings
  place_arrivals(lots, edit arrivals)
  place_meetings(lots, edit meetings)
  starts = start_lots.map(start => lots.place_of(start))
  proof {
    search_is_exact(search, links, start_lots)
    turns_are_placed(search, links, lots, start_lots, starts, arrivals)
    links_are_placed(search, links, lots, start_lots, arrivals, meetings)
  }

  Reach {
    lots,
    starts,
    arrivals,
    meetings,
    links,
    start_lots: proof_only(start_lots),
    turns: proof_only(placed_turns(lots, search.turns)),
  }
}

fn place_arrivals(lots: Placed, edit arrivals: [Arrival]) {
  claim are_arrivals_placed(lots, old arrivals, arrivals)

  for edit link in arrivals {
    (link.source, link.target) = (lots.place_of(link.source), lots.place_of(link.target))
  }
}

fn place_meetings(lots: Placed, edit meetings: [Meeting]) {
  claim are_meetings_placed(lots, old meetings, meetings)

  for edit link in meetings {
    (link.source, link.target) = (lots.place_of(link.source), lots.place_of(link.target))
  }
}
