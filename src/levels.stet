// Arranges lots in levels, so that everything that feeds a level is in an earlier one.
//
// Rework and shared equipment can make lots feed each other in a loop. The lots of a loop share a
// level, so a link stays on one level exactly if it's part of a loop.

import ./inputs { Inputs, is_last }
import ./threads

// Levels count from 1. Few histories are deep enough to need the `wide` list, and the other is then
// empty.
pub type Levels { narrow: List<u16>, wide: List<u32>, pub readonly count: Int }

pub fn Levels.level_of(self, lot: u32) -> Int {
  if @wide.is_empty() { @narrow[lot] } else { @wide[lot] }
}

// Until a lot has its level, it has one of these. An open lot also has its position in `open`.
const unseen: u32 = 0
const is_open: u32 = 1 << 31

// Lots are numbered roughly in order of time, so most come after all their inputs, and need no
// search.
pub fn Levels.of(inputs: Inputs) -> Levels {
  var level_of = List.filled(inputs.first.size, unseen), search = Search {}
  for lot in 0..level_of.size {
    if level_of[lot] != unseen { continue }
    if highest_input(inputs, lot, level_of) is some(highest) {
      level_of[lot] = highest + 1
    } else {
      search.run(inputs, u32(lot), edit level_of)
    }
  }

  deepest = level_of.max() else 0
  if deepest > u32(u16.max_value()) { return Levels { narrow: [], wide: level_of, count: deepest } }
  narrow = threads.filled_by(level_of.size, level_of.size, lot => u16(level_of[lot]))
  Levels { narrow, wide: [], count: deepest }
}

// Returns 0 for a lot with no inputs, and none if an input doesn't have its level yet.
inline fn highest_input(inputs: Inputs, lot: Int, level_of: [u32]) -> u32? {
  var at = Int(inputs.first[lot]), highest: u32 = 0
  if at == 0 { return highest }
  loop {
    // The words further on are mostly those of the lots that come next.
    if inputs.words.get(at + 48) is some(later) { level_of.prefetch(later & ~is_last) }
    word = inputs.words[at]
    level = level_of[word & ~is_last]
    if level == unseen { return none }
    highest = max(highest, level)
    if word >= is_last { return highest }
    at += 1
  }
}

// `next` is the position, in the inputs' words, of the first that's still to be looked at, or 0.
data Frame { lot: u32, next: u32 }

// The open lots from `first` up to the next group are all on one loop. `highest` is the highest
// level that's been found to feed them.
data Group { first: u32, highest: u32 }

// The path-based search for strongly connected components, with no recursion.
type Search { path: List<Frame> = [], open: List<u32> = [], groups: List<Group> = [] }

// Gives a level to `start`, and to everything that leads to it.
fn Search.run(edit self, inputs: Inputs, start: u32, edit level_of: [u32]) {
  @enter(inputs, start, edit level_of)
  while @path.last() is some(frame) {
    if frame.next == 0 {
      @leave(frame.lot, edit level_of)
      continue
    }

    word = inputs.words[frame.next]
    input = word & ~is_last
    state = level_of[input]
    if state == unseen {
      @enter(inputs, input, edit level_of)
      continue
    }

    @path[@path.size - 1].next = if word >= is_last { 0 } else { frame.next + 1 }
    if state < is_open { @raise(state) } else { @join_back_to(state - is_open) }
  }
}

inline fn Search.enter(edit self, inputs: Inputs, lot: u32, edit level_of: [u32]) {
  position = u32(@open.size)
  level_of[lot] = is_open + position
  @open.push(lot)
  @groups.push(Group { first: position, highest: 0 })
  @path.push(Frame { lot, next: inputs.first[lot] })
}

inline fn Search.leave(edit self, lot: u32, edit level_of: [u32]) {
  @path.pop()
  group = @groups[@groups.size - 1]
  if @open[group.first] != lot { return }
  for member in @open[group.first..] { level_of[member] = group.highest + 1 }
  @open.truncate(group.first)
  @groups.pop()
}

inline fn Search.raise(edit self, level: u32) {
  edit highest = @groups[@groups.size - 1].highest
  highest = max(highest, level)
}

// A link has closed a loop through the open lot at `position`.
fn Search.join_back_to(edit self, position: u32) {
  while @groups[@groups.size - 1].first > position {
    @raise(@groups.remove(@groups.size - 1).highest)
  }
}
