// Finds which of many starts lead to each reached lot, with one bit for each start.

part proofs/masks

import graph { Graph }
import ./bits { Placed, count_bits, each_bit, is_set, nth_set, rank, set_bit }
import ./leading { Link, leads, stays_inside }
import ./reach { Reach }
import ./rows { Rows, connects, connects_through }
import ./threads

// A thread gets at least this much of a level, since a smaller share costs more to hand over than
// to work out.
const words_per_share = 4096

// Each row's mask is `width` words in a row.
pub type Masks { row_of: List<u32>, width: Size, words: List<u64> }

pub spec fn Masks.mask_at(self, place: u32) -> [u64] {
  row_in(@words, @width, @row_of.get(place) else 0)
}

// Whether each lot's mask has the bits of exactly the starts that lead to it.
pub spec fn Masks.are_for(self, lots: Placed, links: [Link], starts: [u32]) -> Bool {
  opaque

  every place: u32, bit: Int {
    if place < lots.count {
      is_set(@mask_at(place), bit)
        == (0 <= bit < starts.size and leads(links, starts[bit], lots.bits.member(place)))
    }
  }
}

// Gives bit n to the search's start n, and to all that it leads to.
pub fn Masks.spread(take rows: Rows, reach: Reach) -> Masks {
  proved require rows.are_for(reach)
  claim result.are_for(reach.lots, reach.links, reach.start_lots)

  if reach.starts.is_empty() { return Masks { row_of: [], width: 0, words: [] } }

  width = reach.starts.size.ceil_div(64)
  var words = seeded(rows, reach.starts, width)
  spec (seeds, layout) = (words, rows)

  // A thread reads only finished levels and writes only its own rows, so the order in which threads
  // run can't change the result. An input that wasn't in a finished level would panic.
  share_size = words_per_share.round_up(width)
  for level in 0..rows.level_count() {
    // The earlier levels have all their bits, and the rest still have just the starts' own.
    invariant is_spread_up_to(words, seeds, rows.inputs, width, rows.bounds[level] * width)

    start = rows.bounds[level] * width
    end = rows.bounds[level + 1] * width
    spec before = words
    fill_level(words[..start], edit words[start..end], rows.inputs, width, share_size)
    proof one_more_level(before, words, seeds, rows.inputs, width, start, end)
  }

  masks = Masks { row_of: take rows.row_of, width, words }
  proof masks_are_right(masks, seeds, layout, reach)
  masks
}

// Each of `count` places gets a row of its own, and column n has word n of them all.
pub fn Masks.of_columns(columns: [List<u64>], count: Size) -> Masks {
  proved require every column in columns { count <= column.size }
  claim every place: u32, bit: Int {
    if place < count {
      is_set(result.mask_at(place), bit)
        == (0 <= bit < 64 * columns.size and has_bit(columns[bit / 64][place], bit % 64))
    }
  }

  width = columns.size
  words = threads.filled_by(count * width, count * width, at => columns[at % width][at / width])
  Masks { row_of: List.filled_by(count, place => u32(place)), width, words }
}

fn seeded(rows: Rows, starts: [u32], width: Size) -> List<u64> {
  proved require starts.size <= 64 * width
  claim result.size == rows.inputs.node_count * width
    and are_seeds(result, width, rows.row_of, starts, starts.size)

  var words = List<u64>.filled(rows.inputs.node_count * width, 0)
  for bit, place in starts {
    spec before = words
    set_bit(edit words, 64 * (Int(rows.row_of[place]) * width) + bit)
    proof sets_one_bit(before, words, width, rows.row_of[place], bit)
  }

  words
}

fn fill_level(finished: [u64], edit level: [u64], inputs: Graph, width: Size, share_size: Int) {
  claim every at, word in level {
    is_combined(word, (old level)[at], finished, inputs, width, finished.size + at)
  }

  level.parallel_chunks(share_size, (offset, edit share) => {
    invariant every at, word in level {
      if at < offset {
        is_combined(word, (old level)[at], finished, inputs, width, finished.size + at)
      } else {
        word == (old level)[at]
      }
    }

    fill_share(finished, edit share, finished.size + offset, inputs, width)
  })
}

// `start` is where the share begins among all the words.
inline fn fill_share(finished: [u64], edit share: [u64], start: Size, inputs: Graph, width: Size) {
  require width > 0, start % width == 0, share.size % width == 0, finished.size <= start
  claim every at, word in share {
    is_combined(word, (old share)[at], finished, inputs, width, start + at)
  }

  var row = start / width, done = 0
  while done < share.size {
    invariant 0 <= done <= share.size and start + done == row * width

    fill_row(finished, edit share[done..done + width], row, inputs)
    row += 1
    done += width
  }
}

inline fn fill_row(finished: [u64], edit mask: [u64], row: Size, inputs: Graph) {
  spec start = row * old mask.size
  proved require finished.size <= start
  claim every at, word in mask {
    is_combined(word, (old mask)[at], finished, inputs, mask.size, start + at)
  }

  combine(edit mask, finished, inputs.successors(row))
}

// Adds the bits of some finished rows to a mask, a whole word at a time.
fn combine(edit mask: [u64], finished: [u64], rows: [u32]) {
  claim is_union(mask, old mask, finished, rows)
  claim every row in rows { row * mask.size + mask.size <= finished.size }

  for row in rows { add_words(edit mask, finished.chunk(row, mask.size)) }
}

fn add_words(edit mask: [u64], input: [u64]) {
  require input.size == mask.size
  claim every at in 0..mask.size {
    every bit in 0..64 {
      has_bit(mask[at], bit) == (has_bit((old mask)[at], bit) or has_bit(input[at], bit))
    }
  }

  for at in 0..mask.size { mask[at] |= input[at] }
}

// Whether `mask` has exactly the bits that are in `own` or in one of the rows.
spec fn is_union(mask: [u64], own: [u64], finished: [u64], rows: [u32]) -> Bool {
  mask.size == own.size and every at in 0..mask.size {
    every bit in 0..64 {
      has_bit(mask[at], bit)
        == (has_bit(own[at], bit) or any row in rows {
          finished.get(row * mask.size + at) is some(word) and has_bit(word, bit)
        })
    }
  }
}

fn Masks.mask(self, place: u32) -> [u64] {
  claim result == @mask_at(place)

  @words.chunk(@row_of[place], @width)
}

pub fn Masks.count(self, place: u32) -> Int {
  claim result == rank(@mask_at(place), 64 * @mask_at(place).size)

  count_bits(@mask(place))
}

// An item for each start that leads to a place, in order. `item_of` is given the start's bit.
inline fn Masks.map_starts<T>(self, place: u32, item_of: pure fn(Int) -> T) -> List<T> {
  claim result.size == rank(@mask_at(place), 64 * @mask_at(place).size)
  claim every at, item in result { identical(item, item_of(nth_set(@mask_at(place), at))) }

  var items = List<T>()
  mask = @mask(place)
  each_bit(mask, 0, mask.size, (_count, bit) => {
    invariant items.size == _count
      and every at, item in items { identical(item, item_of(nth_set(mask, at))) }

    items.push(item_of(bit))
  })

  items
}

// The names of those starts. `names` has one for each start.
pub fn Masks.pick(self, place: u32, names: [Str]) -> List<Str> {
  from names
  claim are_picked(@mask_at(place), names, result)

  @map_starts(place, bit => names[bit])
}

// The numbers of those starts.
pub fn Masks.starts_at(self, place: u32) -> List<Int> {
  claim result.size == rank(@mask_at(place), 64 * @mask_at(place).size)
  claim every at, start in result { start == nth_set(@mask_at(place), at) }

  @map_starts(place, bit => bit)
}

pub fn Masks.has_start(self, place: u32, start: Size) -> Bool {
  claim result == is_set(@mask_at(place), start)

  (@mask(place)[start / 64] & (u64(1) << (start % 64))) != 0
}
