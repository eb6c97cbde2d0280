part of levels

// The links here go backward, from each lot to its inputs.

spec fn state_of(level_of: [u32], lot: u32) -> u32 { level_of.get(lot) else unseen }

// An open lot's position in `open`. It's negative for any other.
spec fn position_of(level_of: [u32], lot: u32) -> Int { Int(state_of(level_of, lot)) - is_open }

spec fn stay_seen(before: [u32], after: [u32]) -> Bool {
  after.size == before.size
    and every lot, state in before { state == unseen or after[lot] != unseen }
}

// Whether the lots that have levels have the right ones.
spec fn are_settled(inputs: Inputs, level_of: [u32]) -> Bool {
  every lot: u32, input: u32 {
    if inputs.has(lot, input) and unseen < state_of(level_of, lot) < is_open {
      unseen < state_of(level_of, input) < state_of(level_of, lot)
        or state_of(level_of, input) == state_of(level_of, lot)
          and leads(inputs.links(), input, lot)
    }
  }
}

spec fn Search.is_idle(self, level_of: [u32]) -> Bool {
  @path.is_empty()
    and @open.is_empty()
    and @groups.is_empty()
    and every state in level_of { state < is_open }
}

spec fn Search.is_right(self, inputs: Inputs, level_of: [u32]) -> Bool {
  opaque

  @has_shape(level_of)
    and @is_connected(inputs)
    and @misses_no_input(inputs, level_of)
    and @is_on_lists(inputs)
}

// The path goes up through the open lots, and passes the first lot of each group.
spec fn Search.has_shape(self, level_of: [u32]) -> Bool {
  (every at, lot in @open { position_of(level_of, lot) == at })
    and (every lot, state in level_of {
      state < is_open or @open.get(state - is_open) is some(same) and same == lot
    })
    and (@open.is_empty() or @groups.first() is some(group) and group.first == 0)
    and (every later, group in @groups {
      every at in 0..later { @groups[at].first < group.first }
    })
    and (every frame in @path { 0 <= position_of(level_of, frame.lot) < @open.size })
    and (every later, frame in @path {
      every at in 0..later {
        position_of(level_of, @path[at].lot) < position_of(level_of, frame.lot)
      }
    })
    and every group in @groups {
      any frame in @path { position_of(level_of, frame.lot) == group.first }
    }
}

spec fn Search.is_in_group(self, at: Int, group: Int) -> Bool {
  0 <= group < @groups.size
    and @groups[group].first <= at
    and (group + 1 == @groups.size or at < @groups[group + 1].first)
}

// An open lot leads to all the later ones, and to the first of its group.
spec fn Search.is_connected(self, inputs: Inputs) -> Bool {
  opaque

  (every later, lot in @open {
    every at in 0..later + 1 { leads(inputs.links(), @open[at], lot) }
  })
    and every number, group in @groups {
      every at, lot in @open {
        if @is_in_group(at, number) { leads(inputs.links(), lot, @open[group.first]) }
      }
    }
}

// Whether an input is in the group, or has a level that the group's `highest` allows for.
spec fn Search.counts(self, level_of: [u32], group: Int, input: u32) -> Bool {
  @is_in_group(position_of(level_of, input), group)
    or 0 <= group < @groups.size
      and unseen < state_of(level_of, input) < is_open
      and state_of(level_of, input) <= @groups[group].highest
}

spec fn Search.has_counted(self, level_of: [u32], input: u32) -> Bool {
  @counts(level_of, @groups.size - 1, input)
}

spec fn Search.misses_no_input(self, inputs: Inputs, level_of: [u32]) -> Bool {
  opaque

  every group in 0..@groups.size {
    every at, lot in @open {
      every input: u32 {
        if @is_in_group(at, group) and inputs.has(lot, input) {
          @counts(level_of, group, input)
            or any frame in @path { frame.lot == lot and lists(inputs.words, frame.next, input) }
        }
      }
    }
  }
}

spec fn Search.is_on_lists(self, inputs: Inputs) -> Bool {
  every frame in @path {
    every input: u32 {
      if lists(inputs.words, frame.next, input) { inputs.has(frame.lot, input) }
    }
  }
}

spec fn Search.lead_to(self, inputs: Inputs, target: u32) -> Bool {
  every lot in @open { leads(inputs.links(), lot, target) }
}

proof fn all_lead_to(search: Search, inputs: Inputs, level_of: [u32], input: u32) {
  require search.is_right(inputs, level_of)
  require search.path.last() is some(frame) and lists(inputs.words, frame.next, input)
  claim search.lead_to(inputs, input)

  top = search.path[search.path.size - 1].lot
  first = search.open[search.groups[search.groups.size - 1].first]
  link_leads(inputs.links(), Link { source: top, target: input, cause: by_mixing })
  prove search.open[position_of(level_of, top)] == top and leads(inputs.links(), first, top)
  prove every lot in search.open { leads(inputs.links(), lot, input) } by {
    leads_through(inputs.links(), lot, first, top)
  }
}

proof fn entering_is_right(
  before: Search,
  after: Search,
  inputs: Inputs,
  was: [u32],
  now: [u32],
  lot: u32,
) {
  require before.is_right(inputs, was), before.lead_to(inputs, lot), was.get(lot) == unseen
  require before.open.size < is_open, now == was.with_item_at(lot, u32(is_open + before.open.size))
  require after.open == before.open + [lot]
  require after.groups == before.groups + [Group { first: u32(before.open.size), highest: 0 }]
  require after.path == before.path + [Frame { lot, next: inputs.first.get(lot) else 0 }]
  claim after.is_right(inputs, now)

  prove after.is_connected(inputs)

  prove after.misses_no_input(inputs, now)
}

// Whether this is `before` with only `count` groups, and the last of those raised to `level`.
spec fn Search.is_raised(self, before: Search, count: Int, level: u32) -> Bool {
  @open == before.open
    and @path == before.path
    and 0 < count <= before.groups.size
    and @groups.size == count
    and every at, group in @groups {
      group.first == before.groups[at].first
        and group.highest == max(before.groups[at].highest, if at == count - 1 { level } else { 0 })
    }
}

proof fn joining_is_right(
  before: Search,
  after: Search,
  inputs: Inputs,
  level_of: [u32],
  input: u32,
) {
  require before.is_right(inputs, level_of), before.lead_to(inputs, input)
  require before.groups.last() is some(top)
    and 0 <= position_of(level_of, input) < top.first
    and after.is_raised(before, before.groups.size - 1, top.highest)
  claim after.is_right(inputs, level_of)

  prove after.is_connected(inputs) by {
    first = before.open[before.groups[before.groups.size - 2].first]
    prove every lot in before.open { leads(inputs.links(), lot, first) } by {
      leads_through(inputs.links(), lot, input, first)
    }
  }

  prove after.misses_no_input(inputs, level_of)
}

proof fn passing_is_right(
  before: Search,
  after: Search,
  inputs: Inputs,
  level_of: [u32],
  input: u32,
) {
  spec top = before.path.size - 1

  require before.is_right(inputs, level_of), before.has_counted(level_of, input)
  require after.open == before.open, after.groups == before.groups
  require top >= 0, after.path.size == before.path.size, after.path[top].lot == before.path[top].lot
  require every at in 0..top { after.path[at] == before.path[at] }
  require every other: u32 {
    lists(inputs.words, before.path[top].next, other)
      == (other == input or lists(inputs.words, after.path[top].next, other))
  }

  claim after.is_right(inputs, level_of)

  unfold before.is_right(inputs, level_of)
  prove after.has_shape(level_of)

  prove after.misses_no_input(inputs, level_of) by {
    prove every group in before.groups {
      group.first <= position_of(level_of, before.path[top].lot)
    }
  }
}

proof fn backing_is_right(before: Search, after: Search, inputs: Inputs, level_of: [u32]) {
  spec top = before.path.size - 1

  require before.is_right(inputs, level_of), top >= 0, before.path[top].next == 0
  require after.open == before.open, after.groups == before.groups, after.path == before.path[..top]
  require before.groups.last() is some(last) and before.open.get(last.first) != before.path[top].lot

  claim after.is_right(inputs, level_of)

  unfold before.is_right(inputs, level_of)

  prove after.misses_no_input(inputs, level_of) by {
    unfold before.misses_no_input(inputs, level_of)
  }
}

proof fn closing_is_right(before: Search, after: Search, inputs: Inputs, was: [u32], now: [u32]) {
  spec top = before.path.size - 1
  spec last = before.groups.last() else Group { first: 0, highest: 0 }

  require before.is_right(inputs, was), are_settled(inputs, was), top >= 0, before.groups.size > 0
  require before.path[top].next == 0, before.open.get(last.first) == before.path[top].lot
  require after.path == before.path[..top], after.open == before.open[..last.first]
  require after.groups == before.groups[..before.groups.size - 1]
  require last.highest + 1 < is_open, now.size == was.size
  require every lot, state in now {
    state
      == if any at in last.first..before.open.size { before.open[at] == lot } {
        last.highest + 1
      } else {
        was[lot]
      }
  }

  claim after.is_right(inputs, now)
  claim are_settled(inputs, now)

  prove every lot, state in now {
    state == if was[lot] >= is_open + last.first { last.highest + 1 } else { was[lot] }
  }

  prove after.misses_no_input(inputs, now)

  prove every lot: u32, input: u32 {
    if inputs.has(lot, input) and position_of(was, lot) >= last.first {
      before.has_counted(was, input)
        and (position_of(was, input) < 0 or leads(inputs.links(), input, lot))
    }
  } by {
    leads_through(inputs.links(), input, before.open[last.first], lot)
  }
}

// A chain between two lots of one level is part of a loop.
pub proof fn level_chain_loops(levels: Levels, inputs: Inputs, source: Int, target: Int) {
  require levels.are_for(inputs)
  claim if leads(inputs.links(), source, target) and levels.level(source) == levels.level(target) {
    leads(inputs.links(), target, source)
  }

  prove every link in inputs.links() {
    if is_below(levels, inputs, source, link.source) {
      is_below(levels, inputs, source, link.target)
    }
  } by {
    leads_through(inputs.links(), link.target, link.source, source)
  }

  leads_to_itself(inputs.links(), source)
  stays_inside(inputs.links(), lot => is_below(levels, inputs, source, lot), source, target)
}

spec fn is_below(levels: Levels, inputs: Inputs, top: Int, lot: Int) -> Bool {
  levels.level(lot) < levels.level(top)
    or levels.level(lot) == levels.level(top) and leads(inputs.links(), lot, top)
}
