// Each lot's links to the lots that it fed.

import ./logbook { Residue }
import ./transfers { Transfer, TransferKind, Transfers }

// A link's word has two bits for its kind, and the rest for a lot.
const lot_bits = 30

internal const too_large = "a history has over 2^30 lots or links"

// Why one lot leads to another: by mixing, splitting or rework, or else through the equipment whose
// number is this much more than `by_equipment`.
pub type Cause = u32

pub const by_mixing: Cause = 0
pub const by_splitting: Cause = 1
pub const by_rework: Cause = 2
pub const by_equipment: Cause = 3

table cause_of(kind: TransferKind) -> Cause {
  :mix                       => by_mixing
  :split                     => by_splitting
  :rework_as or :rework_into => by_rework
}

// Links that a search can follow, in one direction.
pub trait Linked {
  lot_count(self) -> Size
  prefetch_start(self, lot: u32)
  prefetch_links(self, lot: u32)
  each_from(self, lot: u32, visit: fn(u32, Cause))
}

// Lot n's links are in `words[bounds[n]..bounds[n + 1]]`. Each is a word with its kind and the lot
// at its other end. One that's marked `by_equipment` is followed by the equipment's number.
pub type Outputs { bounds: List<u32>, words: List<u32> }

inline fn word_for(lot: u32, kind: Cause) -> u32 { lot | kind << lot_bits }

// Links of material come first, as they were recorded, and the order decides between chains that
// are equally short. Lot n's are counted in `next[n + 2]`, and `next[n + 1]` is then where the next
// one goes, which leaves `next` as the bounds.
pub fn Outputs.of(lot_count: Size, transfers: Transfers, residues: [Residue]) -> Outputs {
  var next = List<u32>.filled(lot_count + 2, 0)
  transfers.each_block((start, end, lots_ahead) => {
    for lot in lots_ahead { next.prefetch(lot + 2) }
    for number in start..end {
      transfer = transfers.at(number)
      for input in transfer.inputs { next[input + 2] += u32(transfer.outputs.size) }
    }
  })

  for residue in residues { next[residue.source + 2] += 2 }
  word_count = add_up(edit next)
  if max(lot_count, word_count - residues.size) > 1 << lot_bits { panic(too_large) }

  var words = List<u32>.filled(word_count, 0)
  transfers.each_block((start, end, lots_ahead) => {
    for lot in lots_ahead { next.prefetch(lot + 1) }
    for lot in transfers.lots[transfers.bounds[start]..transfers.bounds[end]] {
      words.prefetch(next[lot + 1])
    }

    for number in start..end { put_links(transfers.at(number), edit words, edit next) }
  })

  for residue in residues {
    put(edit words, edit next[residue.source + 1], word_for(residue.target, by_equipment))
    put(edit words, edit next[residue.source + 1], residue.equipment)
  }

  next.pop()
  Outputs { bounds: next, words }
}

inline fn put_links(transfer: Transfer, edit words: [u32], edit next: [u32]) {
  kind = cause_of(transfer.kind)
  if transfer.outputs is [output] {
    for input in transfer.inputs {
      put(edit words, edit next[input + 1], word_for(output, kind))
    }
  } else {
    edit at = next[transfer.inputs[0] + 1]
    for output in transfer.outputs { put(edit words, edit at, word_for(output, kind)) }
  }
}

// Turns counts into running totals, and returns the last.
fn add_up(edit counts: [u32]) -> Int {
  var total: u32 = 0
  for edit count in counts {
    total += count
    count = total
  }

  total
}

inline fn put(edit words: [u32], edit at: u32, word: u32) {
  words[at] = word
  at += 1
}

pub Outputs is Linked {
  inline fn lot_count(self) -> Size { @bounds.size - 1 }

  inline fn prefetch_start(self, lot: u32) { @bounds.prefetch(lot) }

  inline fn prefetch_links(self, lot: u32) { @words.prefetch(@bounds[lot]) }

  inline fn each_from(self, lot: u32, visit: fn(u32, Cause)) {
    words = @words[@bounds[lot]..@bounds[lot + 1]]
    var at = 0
    while at < words.size {
      word = words[at]
      var cause = word >> lot_bits
      at += 1
      if cause == by_equipment {
        cause += words[at]
        at += 1
      }

      visit(word & ((1 << lot_bits) - 1), cause)
    }
  }
}
