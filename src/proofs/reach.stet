part of reach

// A lot's turn is the position of its arrival, or else one of these.
const is_start = -1
pub const unreached = -2

pub spec fn is_in_turn(turns: [Int], starts: [u32], arrivals: [Arrival]) -> Bool {
  (every start in starts { start < turns.size and turns[start] == is_start })
    and (every at, link in arrivals {
      link.source < turns.size
        and link.target < turns.size
        and is_start <= turns[link.source] < at
        and turns[link.target] == at
    })
    and every lot, turn in turns {
      unreached <= turn < arrivals.size
        and (turn != is_start or any start in starts { start == lot })
        and (turn < 0 or arrivals[turn].target == lot)
    }
}

pub spec fn is_among(arrivals: [Arrival], meetings: [Meeting], source: Int, target: Int) -> Bool {
  (any link in arrivals { link.source == source and link.target == target })
    or any link in meetings { link.source == source and link.target == target }
}

spec fn is_linked(links: [Link], source: Int, target: Int) -> Bool {
  any link in links { link.source == source and link.target == target }
}

pub spec fn are_placed(lots: Placed, members: [u32], places: [u32]) -> Bool {
  places.size == members.size and every at, place in places {
    place < lots.count and lots.bits.member(place) == members[at]
  }
}

// Whether the arrivals and meetings are exactly the links that leave these lots.
pub spec fn are_same_links(
  lots: Placed,
  links: [Link],
  arrivals: [Arrival],
  meetings: [Meeting],
) -> Bool {
  (every link in arrivals {
    links.has(Link {
      source: lots.bits.member(link.source),
      target: lots.bits.member(link.target),
      cause: link.cause,
    })
  })
    and (every link in meetings {
      link.source < lots.count
        and link.target < lots.count
        and is_linked(links, lots.bits.member(link.source), lots.bits.member(link.target))
    })
    and every link in links {
      if lots.holds(link.source) {
        lots.holds(link.target)
          and is_among(arrivals, meetings, lots.place(link.source), lots.place(link.target))
      }
    }
}

spec fn Arrival.link(self) -> Link { Link { source: @source, target: @target, cause: @cause } }

// All that it has found so far is right.
spec fn Search.is_sound(self, links: [Link], starts: [u32]) -> Bool {
  @turns.size == @reached.room()
    and @reached.room() <= most_lots
    and (every lot, turn in @turns { @reached.holds(lot) == (turn != unreached) })
    and (every lot, turn in @turns { turn == unreached or any_leads(links, starts, lot) })
    and is_in_turn(@turns, starts, @arrivals)
    and (every link in @arrivals { links.has(link.link()) })
    and every link in @meetings {
      @reached.holds(link.source)
        and @reached.holds(link.target)
        and is_linked(links, link.source, link.target)
    }
}

spec fn Search.has_followed(self, link: Link) -> Bool {
  is_among(@arrivals, @meetings, link.source, link.target)
}

spec fn Search.is_done(self, links: [Link]) -> Bool {
  every link in links {
    if @reached.holds(link.source) { @has_followed(link) }
  }
}

// Whether a lot is among the first `count` in the queue.
spec fn Search.has_left(self, starts: [u32], count: Int, lot: Int) -> Bool {
  (any at, start in starts { at < count and start == lot })
    or any at, link in @arrivals { starts.size + at < count and link.target == lot }
}

spec fn Search.continues(self, earlier: Search) -> Bool {
  earlier.arrivals.size <= @arrivals.size
    and earlier.meetings.size <= @meetings.size
    and (every at, link in earlier.arrivals { @arrivals[at] == link })
    and every at, link in earlier.meetings { @meetings[at] == link }
}

spec fn first_turns(starts: Bits) -> [Int] {
  range_list(0, starts.room()).map(lot => if starts.holds(lot) { is_start } else { unreached })
}

proof fn search_is_exact(search: Search, links: [Link], starts: [u32]) {
  require search.is_sound(links, starts), search.is_done(links)
  claim every lot: Int { search.reached.holds(lot) == any_leads(links, starts, lot) }

  prove every lot: Int {
    every start in starts {
      if leads(links, start, lot) { search.reached.holds(lot) }
    }
  } by {
    stays_inside(links, other => search.reached.holds(other), start, lot)
  }
}

spec fn are_arrivals_placed(lots: Placed, before: [Arrival], after: [Arrival]) -> Bool {
  after.size == before.size and every at, link in after {
    link.source == lots.place(before[at].source)
      and link.target == lots.place(before[at].target)
      and link.cause == before[at].cause
  }
}

spec fn are_meetings_placed(lots: Placed, before: [Meeting], after: [Meeting]) -> Bool {
  after.size == before.size and every at, link in after {
    link.source == lots.place(before[at].source) and link.target == lots.place(before[at].target)
  }
}

spec fn placed_turns(lots: Placed, turns: [Int]) -> [Int] {
  range_list(0, lots.count).map(place => turns.get(lots.bits.member(place)) else unreached)
}

proof fn turns_are_placed(
  search: Search,
  links: [Link],
  lots: Placed,
  start_lots: [u32],
  starts: [u32],
  arrivals: [Arrival],
) {
  spec turns = placed_turns(lots, search.turns)

  require search.is_sound(links, start_lots), lots.bits == search.reached
  require are_arrivals_placed(lots, search.arrivals, arrivals)
  require starts.size == start_lots.size
    and every at, start in starts { start == lots.place(start_lots[at]) }

  claim are_placed(lots, start_lots, starts)
  claim is_in_turn(turns, starts, arrivals)
  claim turns.size == lots.count and every turn in turns { turn != unreached }

  prove every lot in 0..search.turns.size {
    if search.turns[lot] != unreached {
      lots.place(lot) < lots.count
        and lots.bits.member(lots.place(lot)) == lot
        and turns[lots.place(lot)] == search.turns[lot]
    }
  }
}

proof fn links_are_placed(
  search: Search,
  links: [Link],
  lots: Placed,
  starts: [u32],
  arrivals: [Arrival],
  meetings: [Meeting],
) {
  require search.is_sound(links, starts), search.is_done(links), lots.bits == search.reached
  require are_arrivals_placed(lots, search.arrivals, arrivals)
  require are_meetings_placed(lots, search.meetings, meetings)
  claim are_same_links(lots, links, arrivals, meetings)

  prove every lot in 0..search.turns.size {
    if lots.holds(lot) {
      lots.place(lot) < lots.count and lots.bits.member(lots.place(lot)) == lot
    }
  }
}
