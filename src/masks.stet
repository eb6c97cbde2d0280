// Finds which of many starting nodes lead to each node of a graph, with one bit for each start.

import graph { Graph }
import ./levels { Levels }

// A thread gets at least this much of a level, since a smaller share costs more to hand over than
// to work out.
const words_per_share = 4096

// Each row's mask is `width` words in a row.
pub type Masks { width: Size, words: List<u64> }

// Gives bit n to the node `starts[n]`, and to all that it leads to.
pub fn Masks.spread(levels: Levels, starts: [u32]) -> Masks {
  if starts.is_empty() { return Masks { width: 0, words: [] } }

  width = starts.size.ceil_div(64)
  var words = List<u64>.filled(levels.inputs.node_count * width, 0)
  for bit, node in starts {
    words[Int(levels.row_of[node]) * width + bit / 64] |= u64(1) << (bit % 64)
  }

  // A thread reads only finished levels and writes only its own rows, so the order in which threads
  // run can't change the result.
  share_size = words_per_share.round_up(width)
  for level in 1..levels.count() {
    start = levels.bounds[level] * width
    end = levels.bounds[level + 1] * width
    fill_level(words[..start], edit words[start..end], levels.inputs, width, share_size)
  }

  Masks { width, words }
}

fn fill_level(finished: [u64], edit level: [u64], inputs: Graph, width: Size, share_size: Int) {
  level.parallel_chunks(share_size, (offset, edit share) => {
    first_row = (finished.size + offset) / width
    for index in 0..share.size / width {
      combine(edit share.chunk(index, width), finished, inputs.successors(first_row + index))
    }
  })
}

// Adds the bits of some finished rows to a mask, a whole word at a time.
fn combine(edit mask: [u64], finished: [u64], rows: [u32]) {
  claim is_union(mask, old mask, finished, rows)

  for row in rows { add_words(edit mask, finished.chunk(row, mask.size)) }
}

fn add_words(edit mask: [u64], input: [u64]) {
  require input.size == mask.size
  claim every at in 0..mask.size {
    every bit in 0..64 {
      has_bit(mask[at], bit) == (has_bit((old mask)[at], bit) or has_bit(input[at], bit))
    }
  }

  for at in 0..mask.size { mask[at] |= input[at] }
}

spec fn has_bit(word: u64, bit: Int) -> Bool { 0 <= bit < 64 and ((word >> bit) & 1) == 1 }

// Whether `mask` has exactly the bits that are in `own` or in one of the rows.
spec fn is_union(mask: [u64], own: [u64], finished: [u64], rows: [u32]) -> Bool {
  mask.size == own.size and every at in 0..mask.size {
    every bit in 0..64 {
      has_bit(mask[at], bit)
        == (has_bit(own[at], bit) or any row in rows {
          finished.get(row * mask.size + at) is some(word) and has_bit(word, bit)
        })
    }
  }
}

fn Masks.mask(self, row: Int) -> [u64] { @words[row * @width..(row + 1) * @width] }

pub fn Masks.has_any(self, row: Int) -> Bool { @mask(row).any(word => word != 0) }

pub fn Masks.count(self, row: Int) -> Int { @mask(row).sum(word => Int(word.count_ones())) }

// The bits that a row has, from the lowest.
pub fn Masks.bits(self, row: Int) -> List<Int> {
  var bits = List<Int>()
  for at, word in @mask(row) {
    var rest = word
    while rest != 0 {
      bits.push(at * 64 + rest.trailing_zeros())
      rest &= rest - 1
    }
  }

  bits
}
