// Each lot's links to the lots that fed it.

import ./leading { Link, gathered }
import ./links { Cause, Cursor, Linked, by_mixing }
import ./logbook { Residue }
import ./transfers { Transfers }

// A lot's inputs begin at `words[first[lot]]`, and the last of them has the bit `is_last`. The
// portions of a split share one list. A lot with no inputs has 0 in `first`.
pub type Inputs { pub readonly first: List<u32>, pub readonly words: List<u32> }

pub const is_last: u32 = 1 << 31

// Nearly every lot gets all its inputs from one record, so one pass finds them. A lot that has more
// gets a longer list afterward.
pub fn Inputs.of(lot_count: Size, transfers: Transfers, residues: [Residue]) -> Inputs {
  var first = List<u32>.filled(lot_count, 0)
  var words = List<u32>.filled(transfers.lots.size + 1, 0)
  var end = 1
  var extras = residues.map(residue => (residue.target, residue.source))
  for number in 0..transfers.count() {
    transfer = transfers.at(number)
    if transfer.inputs.is_empty() { continue }

    // Copying a fixed count is quicker, and the next transfer overwrites what's too many.
    (start, count, rest) = (end, transfer.inputs.size, transfers.lots[transfers.bounds[number]..])
    if count <= 8 <= rest.size {
      words[start..][..8].copy_from(rest[..8])
    } else {
      words[start..][..count].copy_from(transfer.inputs)
    }

    end += count
    words[end - 1] = transfer.inputs[count - 1] | is_last
    for output in transfer.outputs {
      if first[output] == 0 {
        first[output] = u32(start)
      } else {
        for input in transfer.inputs { extras.push((output, input)) }
      }
    }
  }

  words.truncate(end)
  extras.sort_by_int(((lot, _)) => lot)
  for at, (lot, input) in extras {
    if at == 0 or extras[at - 1].0 != lot {
      var old_word = Int(replace(edit first[lot], u32(words.size)))
      while old_word != 0 {
        word = words[old_word]
        words.push(word & ~is_last)
        old_word = if word >= is_last { 0 } else { old_word + 1 }
      }
    }

    has_more = extras.get(at + 1) is some((next, _)) and next == lot
    words.push(if has_more { input } else { input | is_last })
  }

  Inputs { first, words }
}

pub Inputs is Linked {
  inline fn lot_count(self) -> Size { @first.size }

  inline fn prefetch_start(self, lot: u32) { @first.prefetch(lot) }

  inline fn prefetch_links(self, lot: u32) { @words.prefetch(@first[lot]) }

  spec fn links(self) -> [Link] {
    opaque

    claim every link: Link { result.has(link) == @links_from(link.source).has(link) }

    gathered(@first.size, lot => @links_from(lot))
  }

  spec fn links_ahead(self, cursor: Cursor) -> [Link] { decoded(@words, cursor.at, cursor.source) }

  // A list marks its own end, after which `at` is 0.
  inline fn cursor_at(self, lot: u32) -> Cursor { Cursor { source: lot, at: @first[lot], end: 0 } }

  // The causes aren't kept, since no chain is followed backward.
  inline fn next_link(self, edit cursor: Cursor) -> (u32, Cause)? {
    if cursor.at == 0 { return none }
    word = @words[cursor.at]
    cursor.at = if word >= is_last { 0 } else { cursor.at + 1 }
    (word & ~is_last, by_mixing)
  }
}

pub spec fn Inputs.links_from(self, lot: Int) -> [Link] {
  decoded(@words, @first.get(lot) else 0, lot)
}

// The links in the list that begins at `words[at]`.
pub spec fn decoded(words: [u32], at: Int, source: Int) -> [Link] {
  decreases words.size - at
  claim every link in result { link.source == source and link.cause == by_mixing }

  if not 0 < at < words.size { return [] }
  link = Link { source, target: words[at] & ~is_last, cause: by_mixing }
  if words[at] >= is_last { [link] } else { [link] + decoded(words, at + 1, source) }
}
