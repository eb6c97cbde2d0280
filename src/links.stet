// The graph of what fed what.

import ./logbook { Residue }
import ./transfers { TransferKind, Transfers }

// A link's word has two bits for its kind, and the rest for a lot.
const lot_bits = 30

internal const too_large = "a history has over 2^30 lots or links"

// Why one lot leads to another: by mixing, splitting or rework, or else through the equipment whose
// number is this much more than `by_equipment`.
pub type Cause = u32

pub const by_mixing: Cause = 0
pub const by_splitting: Cause = 1
pub const by_rework: Cause = 2
pub const by_equipment: Cause = 3

table cause_of(kind: TransferKind) -> Cause {
  :mix                       => by_mixing
  :split                     => by_splitting
  :rework_as or :rework_into => by_rework
}

// Lot n's links are in `words[bounds[n]..bounds[n + 1]]`. Each is a word with its kind and the lot
// at its other end. One that's marked `by_equipment` is followed by the equipment's number.
pub data Links { bounds: List<u32>, words: List<u32> }

inline fn word_for(lot: u32, kind: Cause) -> u32 { lot | kind << lot_bits }

// Each lot's links to the lots that it fed. Those of material come first, as they were recorded,
// and the order decides between chains that are equally short.
pub fn Links.to_outputs(lot_count: Size, transfers: Transfers, residues: [Residue]) -> Links {
  var next = List<u32>.filled(lot_count + 2, 0)
  for number in 0..transfers.count() {
    transfer = transfers.at(number)
    for input in transfer.inputs { next[input + 2] += u32(transfer.outputs.size) }
  }

  for residue in residues { next[residue.source + 2] += 2 }
  var words = List<u32>.filled(add_up(edit next), 0)
  for number in 0..transfers.count() {
    transfer = transfers.at(number)
    kind = cause_of(transfer.kind)
    if transfer.outputs is [output] {
      for input in transfer.inputs {
        put(edit words, edit next[input + 1], word_for(output, kind))
      }
    } else {
      edit at = next[transfer.inputs[0] + 1]
      for output in transfer.outputs { put(edit words, edit at, word_for(output, kind)) }
    }
  }

  for residue in residues {
    put(edit words, edit next[residue.source + 1], word_for(residue.target, by_equipment))
    put(edit words, edit next[residue.source + 1], residue.equipment)
  }

  next.pop()
  Links { bounds: next, words }
}

// Each lot's links to the lots that fed it. They don't say why, so each word is just a lot.
pub fn Links.to_inputs(lot_count: Size, transfers: Transfers, residues: [Residue]) -> Links {
  var next = List<u32>.filled(lot_count + 2, 0)
  for number in 0..transfers.count() {
    transfer = transfers.at(number)
    for output in transfer.outputs { next[output + 2] += u32(transfer.inputs.size) }
  }

  for residue in residues { next[residue.target + 2] += 1 }
  link_count = add_up(edit next)
  if max(lot_count, link_count) > 1 << lot_bits { panic(too_large) }

  var words = List<u32>.filled(link_count, 0)
  for number in 0..transfers.count() {
    transfer = transfers.at(number)
    if transfer.inputs is [input] {
      for output in transfer.outputs { put(edit words, edit next[output + 1], input) }
    } else {
      edit at = next[transfer.outputs[0] + 1]
      for input in transfer.inputs { put(edit words, edit at, input) }
    }
  }

  for residue in residues {
    put(edit words, edit next[residue.target + 1], residue.source)
  }

  next.pop()
  Links { bounds: next, words }
}

// Turns counts into running totals, and returns the last.
fn add_up(edit counts: [u32]) -> Int {
  var total: u32 = 0
  for edit count in counts {
    total += count
    count = total
  }

  total
}

inline fn put(edit words: [u32], edit at: u32, word: u32) {
  words[at] = word
  at += 1
}

pub inline fn Links.lot_count(self) -> Size { @bounds.size - 1 }

pub inline fn Links.words_of(self, lot: Int) -> [u32] { @words[@bounds[lot]..@bounds[lot + 1]] }

pub inline fn Links.each_from(self, lot: Int, visit: fn(u32, Cause)) {
  words = @words_of(lot)
  var at = 0
  while at < words.size {
    word = words[at]
    var cause = word >> lot_bits
    at += 1
    if cause == by_equipment {
      cause += words[at]
      at += 1
    }

    visit(word & ((1 << lot_bits) - 1), cause)
  }
}
