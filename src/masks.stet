// Finds which of many starts lead to each reached lot, with one bit for each start.

import graph { Graph }
import ./bits { count_bits, each_bit }
import ./rows { Rows }

// A thread gets at least this much of a level, since a smaller share costs more to hand over than
// to work out.
const words_per_share = 4096

// Each row's mask is `width` words in a row.
pub type Masks { row_of: List<u32>, width: Size, words: List<u64> }

// Gives bit n to the place `starts[n]`, and to all that it leads to.
pub fn Masks.spread(take rows: Rows, starts: [u32]) -> Masks {
  if starts.is_empty() { return Masks { row_of: [], width: 0, words: [] } }

  width = starts.size.ceil_div(64)
  var words = List<u64>.filled(rows.inputs.node_count * width, 0)
  for bit, place in starts {
    words[Int(rows.row_of[place]) * width + bit / 64] |= u64(1) << (bit % 64)
  }

  // A thread reads only finished levels and writes only its own rows, so the order in which threads
  // run can't change the result.
  share_size = words_per_share.round_up(width)
  for level in 1..rows.level_count() {
    start = rows.bounds[level] * width
    end = rows.bounds[level + 1] * width
    fill_level(words[..start], edit words[start..end], rows.inputs, width, share_size)
  }

  Masks { row_of: take rows.row_of, width, words }
}

fn fill_level(finished: [u64], edit level: [u64], inputs: Graph, width: Size, share_size: Int) {
  level.parallel_chunks(share_size, (offset, edit share) => {
    first_row = (finished.size + offset) / width
    for index in 0..share.size / width {
      combine(edit share.chunk(index, width), finished, inputs.successors(first_row + index))
    }
  })
}

// Adds the bits of some finished rows to a mask, a whole word at a time.
fn combine(edit mask: [u64], finished: [u64], rows: [u32]) {
  claim is_union(mask, old mask, finished, rows)

  for row in rows { add_words(edit mask, finished.chunk(row, mask.size)) }
}

fn add_words(edit mask: [u64], input: [u64]) {
  require input.size == mask.size
  claim every at in 0..mask.size {
    every bit in 0..64 {
      has_bit(mask[at], bit) == (has_bit((old mask)[at], bit) or has_bit(input[at], bit))
    }
  }

  for at in 0..mask.size { mask[at] |= input[at] }
}

spec fn has_bit(word: u64, bit: Int) -> Bool { 0 <= bit < 64 and ((word >> bit) & 1) == 1 }

// Whether `mask` has exactly the bits that are in `own` or in one of the rows.
spec fn is_union(mask: [u64], own: [u64], finished: [u64], rows: [u32]) -> Bool {
  mask.size == own.size and every at in 0..mask.size {
    every bit in 0..64 {
      has_bit(mask[at], bit)
        == (has_bit(own[at], bit) or any row in rows {
          finished.get(row * mask.size + at) is some(word) and has_bit(word, bit)
        })
    }
  }
}

fn Masks.mask(self, place: u32) -> [u64] { @words.chunk(@row_of[place], @width) }

pub fn Masks.count(self, place: u32) -> Int { count_bits(@mask(place)) }

// The names of the starts that lead to a place, in order. `names` has one for each start.
pub fn Masks.pick(self, place: u32, names: [Str]) -> List<Str> {
  from names

  var picked = List<Str>()
  each_bit(@mask(place), 0, @width, (_, bit) => picked.push(names[bit]))
  picked
}
