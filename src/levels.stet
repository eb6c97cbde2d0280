// Arranges lots in levels, so that everything that feeds a level is in an earlier one.
//
// Rework and shared equipment can make lots feed each other in a loop. The lots of a loop share a
// level, so a link stays on one level exactly if it's part of a loop.

import ./links { Links }

// Levels count from 1.
pub type Levels { pub readonly level_of: List<u32>, pub readonly count: Int }

// Until a lot has its level, it has one of these. An open lot also has its position in `open`.
const unseen: u32 = 0
const is_open: u32 = 1 << 31

// Lots are numbered roughly in order of time, so most come after all their inputs, and need no
// search.
pub fn Levels.of(inputs: Links) -> Levels {
  var level_of = List.filled(inputs.lot_count(), unseen), search = Search {}
  for lot in 0..level_of.size {
    if level_of[lot] != unseen { continue }
    var highest: u32 = 0, lowest: u32 = 1
    for input in inputs.words_of(lot) {
      highest = max(highest, level_of[input])
      lowest = min(lowest, level_of[input])
    }

    if lowest == unseen {
      search.run(inputs, u32(lot), edit level_of)
    } else {
      level_of[lot] = highest + 1
    }
  }

  Levels { count: level_of.max() else 0, level_of }
}

// `next` is the position, in the links' words, of the first input that's still to be looked at.
data Frame { lot: u32, next: u32 }

// The open lots from `first` up to the next group are all on one loop. `highest` is the highest
// level that's been found to feed them.
data Group { first: u32, highest: u32 }

// The path-based search for strongly connected components, with no recursion.
type Search { path: List<Frame> = [], open: List<u32> = [], groups: List<Group> = [] }

// Gives a level to `start`, and to everything that leads to it.
fn Search.run(edit self, inputs: Links, start: u32, edit level_of: [u32]) {
  @enter(inputs, start, edit level_of)
  while @path.last() is some(frame) {
    if frame.next == inputs.bounds[frame.lot + 1] {
      @leave(frame.lot, edit level_of)
      continue
    }

    input = inputs.words[frame.next]
    state = level_of[input]
    if state == unseen {
      @enter(inputs, input, edit level_of)
      continue
    }

    @path[@path.size - 1].next += 1
    if state < is_open { @raise(state) } else { @join_back_to(state - is_open) }
  }
}

inline fn Search.enter(edit self, inputs: Links, lot: u32, edit level_of: [u32]) {
  position = u32(@open.size)
  level_of[lot] = is_open + position
  @open.push(lot)
  @groups.push(Group { first: position, highest: 0 })
  @path.push(Frame { lot, next: inputs.bounds[lot] })
}

inline fn Search.leave(edit self, lot: u32, edit level_of: [u32]) {
  @path.pop()
  group = @groups[@groups.size - 1]
  if @open[group.first] != lot { return }
  for member in @open[group.first..] { level_of[member] = group.highest + 1 }
  @open.truncate(group.first)
  @groups.pop()
}

inline fn Search.raise(edit self, level: u32) {
  edit highest = @groups[@groups.size - 1].highest
  highest = max(highest, level)
}

// A link has closed a loop through the open lot at `position`.
fn Search.join_back_to(edit self, position: u32) {
  while @groups[@groups.size - 1].first > position {
    @raise(@groups.remove(@groups.size - 1).highest)
  }
}
