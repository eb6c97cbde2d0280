// Each lot's links to the lots that it fed.

import ./leading { Link, gathered }
import ./logbook { Residue }
import ./transfers { Transfer, TransferKind, Transfers }

// A link's word has two bits for its kind, and the rest for a lot.
const lot_bits = 30
pub const most_lots = 1 << lot_bits

internal const too_large = "a history has over 2^30 lots or links"

// Why one lot leads to another: by mixing, splitting or rework, or else through the equipment whose
// number is this much more than `by_equipment`.
pub type Cause = u32

pub const by_mixing: Cause = 0
pub const by_splitting: Cause = 1
pub const by_rework: Cause = 2
pub const by_equipment: Cause = 3

table cause_of(kind: TransferKind) -> Cause {
  :mix                       => by_mixing
  :split                     => by_splitting
  :rework_as or :rework_into => by_rework
}

// How far a search has got through one lot's links.
pub data Cursor { source: u32, at: Size, end: Size }

// Links that a search can follow, in one direction.
pub trait Linked {
  spec links(self) -> [Link]
  spec links_ahead(self, cursor: Cursor) -> [Link]

  lot_count(self) -> Size
  prefetch_start(self, lot: u32)
  prefetch_links(self, lot: u32)

  cursor_at(self, lot: u32) -> Cursor
    claim result.source == lot
    claim every link: Link {
      @links_ahead(result).has(link) == (link.source == lot and @links().has(link))
    }

  // Returns the lot at the link's other end, and its cause.
  next_link(self, edit cursor: Cursor) -> (u32, Cause)?
    claim cursor.source == old cursor.source
    claim @links_ahead(old cursor) == match result {
      some((target, cause)) =>
        [Link { source: cursor.source, target, cause }] + @links_ahead(cursor)
      none => []
    }
}

// Lot n's links are in `words[bounds[n]..bounds[n + 1]]`. Each is a word with its kind and the lot
// at its other end. One that's marked `by_equipment` is followed by the equipment's number.
pub type Outputs { bounds: List<u32>, words: List<u32> }

inline fn word_for(lot: u32, kind: Cause) -> u32 { lot | kind << lot_bits }

// Links of material come first, as they were recorded, and the order decides between chains that
// are equally short. Lot n's are counted in `next[n + 2]`, and `next[n + 1]` is then where the next
// one goes, which leaves `next` as the bounds.
pub fn Outputs.of(lot_count: Size, transfers: Transfers, residues: [Residue]) -> Outputs {
  var next = List<u32>.filled(lot_count + 2, 0)
  transfers.each_block((start, end, lots_ahead) => {
    for lot in lots_ahead { next.prefetch(lot + 2) }
    for number in start..end {
      transfer = transfers.at(number)
      for input in transfer.inputs { next[input + 2] += u32(transfer.outputs.size) }
    }
  })

  for residue in residues { next[residue.source + 2] += 2 }
  word_count = add_up(edit next)
  if max(lot_count, word_count - residues.size) > most_lots { panic(too_large) }

  var words = List<u32>.filled(word_count, 0)
  transfers.each_block((start, end, lots_ahead) => {
    for lot in lots_ahead { next.prefetch(lot + 1) }
    for lot in transfers.lots[transfers.bounds[start]..transfers.bounds[end]] {
      words.prefetch(next[lot + 1])
    }

    for number in start..end { put_links(transfers.at(number), edit words, edit next) }
  })

  for residue in residues {
    put(edit words, edit next[residue.source + 1], word_for(residue.target, by_equipment))
    put(edit words, edit next[residue.source + 1], residue.equipment)
  }

  next.pop()
  Outputs { bounds: next, words }
}

inline fn put_links(transfer: Transfer, edit words: [u32], edit next: [u32]) {
  kind = cause_of(transfer.kind)
  if transfer.outputs is [output] {
    for input in transfer.inputs {
      put(edit words, edit next[input + 1], word_for(output, kind))
    }
  } else {
    edit at = next[transfer.inputs[0] + 1]
    for output in transfer.outputs { put(edit words, edit at, word_for(output, kind)) }
  }
}

// Turns counts into running totals, and returns the last.
fn add_up(edit counts: [u32]) -> Int {
  var total: u32 = 0
  for edit count in counts {
    total += count
    count = total
  }

  total
}

inline fn put(edit words: [u32], edit at: u32, word: u32) {
  words[at] = word
  at += 1
}

pub Outputs is Linked {
  inline fn lot_count(self) -> Size { @bounds.size - 1 }

  inline fn prefetch_start(self, lot: u32) { @bounds.prefetch(lot) }

  inline fn prefetch_links(self, lot: u32) { @words.prefetch(@bounds[lot]) }

  spec fn links(self) -> [Link] {
    opaque

    claim every link: Link { result.has(link) == @links_from(link.source).has(link) }

    gathered(@bounds.size, lot => @links_from(lot))
  }

  spec fn links_ahead(self, cursor: Cursor) -> [Link] {
    decoded(@words.slice(cursor.at, cursor.end) else [], cursor.source)
  }

  inline fn cursor_at(self, lot: u32) -> Cursor {
    Cursor { source: lot, at: @bounds[lot], end: @bounds[lot + 1] }
  }

  inline fn next_link(self, edit cursor: Cursor) -> (u32, Cause)? {
    words = @words[cursor.at..cursor.end]
    word = try words.first()
    var cause = word >> lot_bits
    cursor.at += 1
    if cause == by_equipment {
      cause += words[1]
      cursor.at += 1
    }

    (word % most_lots, cause)
  }
}

spec fn Outputs.links_from(self, lot: Int) -> [Link] {
  if not 0 <= lot < @bounds.size - 1 { return [] }
  decoded(@words.slice(@bounds[lot], @bounds[lot + 1]) else [], lot)
}

spec fn decoded(words: [u32], source: Int) -> [Link] {
  claim every link in result { link.source == source }

  word = words.first() else return []
  (target, cause) = (word % most_lots, word >> lot_bits)
  if cause != by_equipment {
    return [Link { source, target, cause }] + decoded(words[1..], source)
  }

  equipment = words.get(1) else return []
  [Link { source, target, cause: cause + equipment }] + decoded(words[2..], source)
}
