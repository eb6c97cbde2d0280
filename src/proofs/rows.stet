part of rows

// Whether the lot in one place leads to the lot in another.
pub spec fn connects(reach: Reach, source: u32, target: u32) -> Bool {
  opaque

  leads(reach.links, reach.lots.bits.member(source), reach.lots.bits.member(target))
}

// Whether a place gets all of another's bits.
pub spec fn Rows.join(self, source: u32, target: u32) -> Bool {
  @row_of.get(source) is some(input)
    and @row_of.get(target) is some(row)
    and (input == row or row < @inputs.node_count and @inputs.successors(row).has(input))
}

// Whether bits that pass along the rows follow every link, and only go where chains do.
pub spec fn Rows.are_for(self, reach: Reach) -> Bool {
  @row_of.size == reach.lots.count
    and @leaders.size == @inputs.node_count
    and @bounds.first() == 0
    and @bounds.last() == @leaders.size
    and (every place, row in @row_of {
      row < @leaders.size and connects(reach, @leaders[row], u32(place))
    })
    and (every start in reach.starts { connects(reach, start, @leaders[@row_of[start]]) })
    and (every row, leader in @leaders {
      every input in @inputs.successors(row) {
        input < @leaders.size and connects(reach, @leaders[input], leader)
      }
    })
    and (every link in reach.arrivals { @join(link.source, link.target) })
    and every link in reach.meetings { @join(link.source, link.target) }
}

pub proof fn connects_through(reach: Reach, source: u32, middle: u32, target: u32) {
  claim if connects(reach, source, middle) and connects(reach, middle, target) {
    connects(reach, source, target)
  }

  lots = reach.lots.bits
  leads_through(reach.links, lots.member(source), lots.member(middle), lots.member(target))
}

proof fn all_connect_to_themselves(reach: Reach) {
  claim every place: u32 { connects(reach, place, place) }
}

proof fn arrival_connects(reach: Reach, at: Int, place: u32) {
  require 0 <= at < reach.arrivals.size, connects(reach, place, reach.arrivals[at].source)
  claim connects(reach, place, reach.arrivals[at].target)

  (link, lots) = (reach.arrivals[at], reach.lots.bits)
  link_leads(reach.links, Link {
    source: lots.member(link.source),
    target: lots.member(link.target),
    cause: link.cause,
  })

  connects_through(reach, place, link.source, link.target)
}

proof fn meeting_connects(reach: Reach, at: Int, place: u32) {
  require 0 <= at < reach.meetings.size, connects(reach, place, reach.meetings[at].source)
  claim connects(reach, place, reach.meetings[at].target)

  prove every link in reach.links { leads(reach.links, link.source, link.target) } by {
    link_leads(reach.links, link)
  }

  connects_through(reach, place, reach.meetings[at].source, reach.meetings[at].target)
}

proof fn level_is_a_loop(reach: Reach, levels: Levels, source: u32, target: u32) {
  require levels.only_join_loops(reach.links), connects(reach, source, target)
  require levels.level(reach.lots.bits.member(source))
    == levels.level(reach.lots.bits.member(target))
  claim connects(reach, target, source)

  link = Link {
    source: reach.lots.bits.member(source),
    target: reach.lots.bits.member(target),
    cause: 0,
  }

  prove leads(reach.links, link.source, link.target)
    and leads(reach.links, link.target, link.source)
}

spec fn Junctions.place_for(self, place: u32) -> u32 {
  @places.get(@junction_of.get(place) else 0) else 0
}

spec fn Junctions.join(self, source: u32, target: u32) -> Bool {
  @junction_of.get(source) is some(from)
    and @junction_of.get(target) is some(to)
    and (from == to or @feeds.has((from, to)))
}

spec fn Junctions.have_true_feeds(self, reach: Reach) -> Bool {
  every feed in @feeds {
    feed.0 < @places.size
      and feed.1 < @places.size
      and connects(reach, @places[feed.0], @places[feed.1])
  }
}

// Whether they're right for the starts and the first `count` arrivals.
spec fn Junctions.have_arrivals(self, reach: Reach, is_met: Bits, count: Int) -> Bool {
  @junction_of.size == reach.lots.count
    and @have_true_feeds(reach)
    and (every at, link in reach.arrivals { at >= count or @join(link.source, link.target) })
    and every place, junction in @junction_of {
      if reach.turns[place] < count {
        junction < @places.size
          and connects(reach, @places[junction], u32(place))
          and (@places[junction] == place or reach.turns[place] >= 0 and not is_met.holds(place))
      }
    }
}

spec fn Junctions.are_for(self, reach: Reach) -> Bool {
  @junction_of.size == reach.lots.count
    and @have_true_feeds(reach)
    and (every place, junction in @junction_of {
      junction < @places.size and connects(reach, @places[junction], u32(place))
    })
    and (every start in reach.starts { @place_for(start) == start })
    and (every link in reach.arrivals { @join(link.source, link.target) })
    and every link in reach.meetings { @join(link.source, link.target) }
}

spec fn Junctions.are_looped(self, reach: Reach, one: Int, other: Int) -> Bool {
  @places.get(one) is some(a)
    and @places.get(other) is some(b)
    and connects(reach, a, b)
    and connects(reach, b, a)
}

spec fn Junctions.have_loops(self, reach: Reach, loop_of: [Size]) -> Bool {
  loop_of.size == @places.size
    and every junction, first in loop_of { @are_looped(reach, junction, first) }
}

proof fn looped_through(all: Junctions, reach: Reach, one: Int, middle: Int, other: Int) {
  require all.are_looped(reach, one, middle), all.are_looped(reach, middle, other)
  claim all.are_looped(reach, one, other)

  connects_through(reach, all.places[one], all.places[middle], all.places[other])
}

proof fn loops_join(all: Junctions, reach: Reach, a: Int, b: Int, root_a: Int, root_b: Int) {
  require all.are_looped(reach, a, b),
    all.are_looped(reach, a, root_a),
    all.are_looped(reach, b, root_b)
  claim every other in 0..all.places.size {
    if all.are_looped(reach, other, root_a) { all.are_looped(reach, other, root_b) }
  } by {
    looped_through(all, reach, other, root_a, root_b)
  }

  claim every other in 0..all.places.size {
    if all.are_looped(reach, other, root_b) { all.are_looped(reach, other, root_a) }
  }
}

spec fn Order.has_row_for(self, loop_of: [Size], junction: Int) -> Bool {
  @row_of.get(junction) is some(row) and row < @loops.size and loop_of.get(junction) == @loops[row]
}

spec fn Order.is_for(self, loop_of: [Size]) -> Bool {
  @loops.size == @count
    and @bounds.first() == 0
    and @bounds.last() == @count
    and every junction in 0..loop_of.size { @has_row_for(loop_of, junction) }
}

spec fn Order.edge_for(self, feed: (u32, u32)) -> (Int, Int) {
  (@row_of.get(feed.1) else 0, @row_of.get(feed.0) else 0)
}

spec fn Order.has_inputs(self, feeds: [(u32, u32)], inputs: Graph) -> Bool {
  inputs.node_count == @count
    and (every row in 0..@count {
      every input in inputs.successors(row) {
        any feed in feeds { @edge_for(feed) == (row, Int(input)) }
      }
    })
    and every feed in feeds {
      (row, input) = @edge_for(feed)
      row == input or row < @count and inputs.successors(row).has(u32(input))
    }
}

proof fn rows_are_right(
  reach: Reach,
  junctions: Junctions,
  loop_of: [Size],
  order: Order,
  rows: Rows,
) {
  require junctions.are_for(reach), junctions.have_loops(reach, loop_of), order.is_for(loop_of)
  require order.has_inputs(junctions.feeds, rows.inputs), rows.bounds == order.bounds
  require rows.leaders == order.loops.map(junction => junctions.places.get(junction) else 0)
  require rows.row_of.size == reach.lots.count
  require every place, junction in junctions.junction_of {
    order.row_of.get(junction) == rows.row_of[place]
  }

  claim rows.are_for(reach)

  (places, leaders) = (junctions.places, rows.leaders)
  prove every junction, place in places {
    order.has_row_for(loop_of, junction)
      and connects(reach, place, leaders[order.row_of[junction]])
      and connects(reach, leaders[order.row_of[junction]], place)
  }

  prove every place, row in rows.row_of {
    row < leaders.size and connects(reach, leaders[row], u32(place))
  } by {
    connects_through(reach, leaders[row], places[junctions.junction_of[place]], u32(place))
  }

  prove every feed in junctions.feeds {
    connects(reach, leaders[order.row_of[feed.0]], leaders[order.row_of[feed.1]])
  }
}
