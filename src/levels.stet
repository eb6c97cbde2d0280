// Arranges lots in levels, so that everything that feeds a level is in an earlier one.
//
// Rework and shared equipment can make lots feed each other in a loop. The lots of a loop share a
// level, so a link stays on one level exactly if it's part of a loop.

part proofs/levels

import ./capacity { most_lots }
import ./inputs { Inputs, lists }
import ./leading { Link, leads, leads_through, leads_to_itself, link_leads, stays_inside }
import ./links { by_mixing }
import ./threads

// Levels count from 1. Few histories are deep enough to need the `wide` list, and the other is then
// empty.
pub type Levels { narrow: List<u16>, wide: List<u32>, pub readonly count: Int }

pub spec fn Levels.level(self, lot: Int) -> Int {
  if @wide.is_empty() { @narrow.get(lot) else 0 } else { @wide.get(lot) else 0 }
}

// Whether each input is in an earlier level, or else is in the same one and on the same loop.
pub spec fn Levels.are_for(self, inputs: Inputs) -> Bool {
  opaque

  inputs.first.size <= most_lots and every lot: u32, input: u32 {
    if inputs.has(lot, input) {
      @level(input) < @level(lot)
        or @level(input) == @level(lot) and leads(inputs.links(), input, lot)
    }
  }
}

// Whether every chain between two lots of one level is part of a loop.
pub spec fn Levels.only_join_loops(self, all: [Link]) -> Bool {
  opaque

  every link: Link {
    if leads(all, link.source, link.target) and @level(link.source) == @level(link.target) {
      leads(all, link.target, link.source)
    }
  }
}

pub fn Levels.level_of(self, lot: u32) -> Int {
  claim result == @level(lot)

  if @wide.is_empty() { @narrow[lot] } else { @wide[lot] }
}

// Until a lot has its level, it has one of these. An open lot also has its position in `open`.
const unseen: u32 = 0
const is_open: u32 = 1 << 31

// Lots are numbered roughly in order of time, so most come after all their inputs, and need no
// search.
pub fn Levels.of(inputs: Inputs) -> Levels {
  require inputs.first.size <= most_lots
  claim result.are_for(inputs)

  var level_of = List.filled(inputs.first.size, unseen), search = Search {}
  for lot in 0..level_of.size {
    invariant are_settled(inputs, level_of) and every done in 0..lot { level_of[done] != unseen }

    if level_of[lot] != unseen { continue }
    if highest_input(inputs, lot, level_of) is some(highest) {
      level_of[lot] = level_after(highest)
    } else {
      search.run(inputs, u32(lot), edit level_of)
    }
  }

  Levels.packed(level_of)
}

fn Levels.packed(take level_of: List<u32>) -> Levels {
  claim every lot: u32 { result.level(lot) == (level_of.get(lot) else 0) }

  deepest = level_of.max() else 0
  if deepest > u32(u16.max_value()) { return Levels { narrow: [], wide: level_of, count: deepest } }
  narrow = threads.filled_by(level_of.size, level_of.size, lot => u16(level_of[lot]))
  Levels { narrow, wide: [], count: deepest }
}

inline fn level_after(level: u32) -> u32 {
  require level < is_open - 1

  level + 1
}

// Returns 0 for a lot with no inputs, and none if an input doesn't have its level yet.
inline fn highest_input(inputs: Inputs, lot: Int, level_of: [u32]) -> u32? {
  claim if result is some(highest) {
    every input: u32 {
      if inputs.has(lot, input) { unseen < state_of(level_of, input) <= highest }
    }
  }

  var at = Int(inputs.first[lot]), highest: u32 = 0
  if at == 0 { return highest }
  loop {
    invariant at > 0 and every input: u32 {
      if inputs.has(lot, input) {
        lists(inputs.words, at, input) or unseen < state_of(level_of, input) <= highest
      }
    }

    if inputs.well_after(at) is some(later) { level_of.prefetch(later) }
    (next_input, rest) = inputs.read_at(at)
    level = level_of[next_input]
    if level == unseen { return none }
    highest = max(highest, level)
    if rest == 0 { return highest }
    at = rest
  }
}

// `next` is the position, in the inputs' words, of the first that's still to be looked at, or 0.
data Frame { lot: u32, next: u32 }

// The open lots from `first` up to the next group are all on one loop. `highest` is the highest
// level that's been found to feed them.
data Group { first: u32, highest: u32 }

// The path-based search for strongly connected components, with no recursion.
type Search { path: List<Frame> = [], open: List<u32> = [], groups: List<Group> = [] }

// Gives a level to `start`, and to everything that leads to it.
fn Search.run(edit self, inputs: Inputs, start: u32, edit level_of: [u32]) {
  proved require @is_idle(level_of) and are_settled(inputs, level_of)
  proved require state_of(level_of, start) == unseen
  claim @is_idle(level_of) and are_settled(inputs, level_of)
  claim stay_seen(old level_of, level_of) and state_of(level_of, start) != unseen

  @enter(inputs, start, edit level_of)
  while @path.last() is some(frame) {
    invariant @is_right(inputs, level_of) and are_settled(inputs, level_of)
    invariant stay_seen(old level_of, level_of) and state_of(level_of, start) != unseen

    if frame.next == 0 {
      @leave(proof_only(inputs), edit level_of)
      continue
    }

    (input, rest) = inputs.read_at(frame.next)
    state = level_of[input]
    proof all_lead_to(self, inputs, level_of, input)
    if state == unseen {
      @enter(inputs, input, edit level_of)
      continue
    }

    if state < is_open { @raise(state) } else { @join_back_to(input, proof_only(inputs), level_of) }

    spec joined = self
    @path[@path.size - 1].next = u32(rest)
    proof passing_is_right(joined, self, inputs, level_of, input)
  }
}

inline fn Search.enter(edit self, inputs: Inputs, lot: u32, edit level_of: [u32]) {
  proved require @is_right(inputs, level_of) and are_settled(inputs, level_of)
  proved require state_of(level_of, lot) == unseen and @lead_to(inputs, lot)
  claim @is_right(inputs, level_of) and are_settled(inputs, level_of)
  claim stay_seen(old level_of, level_of) and state_of(level_of, lot) != unseen

  position = u32(@open.size)
  level_of[lot] = is_open + position
  @open.push(lot)
  @groups.push(Group { first: position, highest: 0 })
  @path.push(Frame { lot, next: inputs.first[lot] })
  proof entering_is_right(old self, self, inputs, old level_of, level_of, lot)
}

inline fn Search.leave(edit self, inputs: ProofOnly<Inputs>, edit level_of: [u32]) {
  proved require @is_right(inputs, level_of) and are_settled(inputs, level_of)
  proved require @path.last() is some(top) and top.next == 0
  claim @is_right(inputs, level_of) and are_settled(inputs, level_of)
  claim stay_seen(old level_of, level_of)

  lot = @path.remove(@path.size - 1).lot
  group = @groups[@groups.size - 1]
  if @open[group.first] != lot {
    proof backing_is_right(old self, self, inputs, level_of)
    return
  }

  level = level_after(group.highest)
  for at in Int(group.first)..@open.size { level_of[@open[at]] = level }

  @open.truncate(group.first)
  @groups.pop()
  proof closing_is_right(old self, self, inputs, old level_of, level_of)
}

inline fn Search.raise(edit self, level: u32) {
  edit highest = @groups[@groups.size - 1].highest
  highest = max(highest, level)
}

// A link has closed a loop through this open lot.
fn Search.join_back_to(edit self, lot: u32, inputs: ProofOnly<Inputs>, level_of: [u32]) {
  proved require @is_right(inputs, level_of) and @lead_to(inputs, lot)
  claim @is_right(inputs, level_of) and @path == old @path and @has_counted(level_of, lot)

  position = level_of[lot] - is_open
  while @groups[@groups.size - 1].first > position {
    spec before = self
    @raise(@groups.remove(@groups.size - 1).highest)
    proof joining_is_right(before, self, inputs, level_of, lot)
  }
}
