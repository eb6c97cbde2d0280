// Each lot's links to the lots that it fed.

part proofs/links

import ./capacity { lot_bits, most_lots, too_large }
import ./leading { Link, gathered }
import ./logbook { Residue }
import ./totals { add_up }
import ./transfers { Transfer, TransferKind, Transfers }

// Why one lot leads to another: by mixing, splitting or rework, or else through the equipment whose
// number is this much more than `by_equipment`.
pub type Cause = u32

pub const by_mixing: Cause = 0
pub const by_splitting: Cause = 1
pub const by_rework: Cause = 2
pub const by_equipment: Cause = 3

pub table cause_of(kind: TransferKind) -> Cause {
  :mix                       => by_mixing
  :split                     => by_splitting
  :rework_as or :rework_into => by_rework
}

// How far a search has got through one lot's links.
pub data Cursor { source: u32, at: Size, end: Size }

// Links that a search can follow, in one direction.
pub trait Linked {
  spec links(self) -> [Link]
  spec links_ahead(self, cursor: Cursor) -> [Link]

  lot_count(self) -> Size
  prefetch_start(self, lot: u32)
  prefetch_links(self, lot: u32)

  cursor_at(self, lot: u32) -> Cursor
    claim result.source == lot
    claim every link: Link {
      @links_ahead(result).has(link) == (link.source == lot and @links().has(link))
    }

  // Returns the lot at the link's other end, and its cause.
  next_link(self, edit cursor: Cursor) -> (u32, Cause)?
    claim cursor.source == old cursor.source
    claim @links_ahead(old cursor) == match result {
      some((target, cause)) =>
        [Link { source: cursor.source, target, cause }] + @links_ahead(cursor)
      none => []
    }
}

// Lot n's links are in `words[bounds[n]..bounds[n + 1]]`. Each is a word with its kind and the lot
// at its other end. One that's marked `by_equipment` is followed by the equipment's number.
pub type Outputs { bounds: List<u32>, words: List<u32> }

// Each transfer links every one of its inputs to every one of its outputs, and each residue is a
// link.
pub spec fn is_recorded(transfers: Transfers, residues: [Residue], link: Link) -> Bool {
  (any number, kind in transfers.kinds {
    link.cause == cause_of(kind)
      and (any input in transfers.inputs_of(number) { input == link.source })
      and any output in transfers.outputs_of(number) { output == link.target }
  }) or any residue in residues { link == link_of(residue) }
}

pub spec fn link_of(residue: Residue) -> Link {
  Link { source: residue.source, target: residue.target, cause: by_equipment + residue.equipment }
}

inline fn word_for(lot: u32, kind: Cause) -> u32 {
  require lot < most_lots, kind <= by_equipment
  claim result == lot + kind * most_lots

  lot | kind << lot_bits
}

// Links of material come first, as they were recorded, and the order decides between chains that
// are equally short. `next[n + 1]` is where lot n's next word goes, which leaves `next` as the
// bounds.
pub fn Outputs.of(lot_count: Size, transfers: Transfers, residues: [Residue]) -> Outputs {
  claim every link: Link {
    result.links().has(link) == is_recorded(transfers, residues, link)
  }

  spec material = transfer_links(transfers, transfers.kinds.size)
  spec all = with_residues(material, residues, residues.size)
  var next = count_words(lot_count, transfers, residues)
  word_count = add_up(edit next)
  if max(lot_count, word_count - residues.size) > most_lots { panic(too_large) }

  var layout = Layout {
    words: List.filled(word_count, 0),
    starts: proof_only(next),
    next,
    done: proof_only([]),
  }

  layout.put_transfers(transfers)
  for at, residue in residues {
    invariant layout.done == with_residues(material, residues, at)

    layout.put_residue(residue)
  }

  spec full = layout
  layout.next.pop()
  outputs = Outputs { bounds: take layout.next, words: take layout.words }
  proof reads_back(full, outputs)
  proof all_are_recorded(transfers, residues)
  outputs
}

// Lot n's count is at `n + 2`.
fn count_words(lot_count: Size, transfers: Transfers, residues: [Residue]) -> List<u32> {
  spec material = transfer_links(transfers, transfers.kinds.size)
  claim are_counts(result, with_residues(material, residues, residues.size))

  var counts = List<u32>.filled(lot_count + 2, 0)
  transfers.each_block((start, end, lots_ahead) => {
    for lot in lots_ahead { counts.prefetch(lot + 2) }
    for number in start..end { count_transfer(edit counts, transfers, number) }
  })

  for at, residue in residues {
    invariant are_counts(counts, with_residues(material, residues, at))

    counts[residue.source + 2] += 2
  }

  counts
}

inline fn count_transfer(edit counts: [u32], transfers: Transfers, number: Int) {
  spec done = transfer_links(transfers, number)
  proved require are_counts(counts, done)
  claim are_counts(counts, transfer_links(transfers, number + 1))

  transfer = transfers.at(number)
  spec cause = cause_of(transfer.kind)
  for at, input in transfer.inputs {
    spec so_far = with_pairs(done, transfer.inputs, at, transfer.outputs, cause)

    invariant are_counts(counts, so_far)

    counts[input + 2] += u32(transfer.outputs.size)
    proof size_of_fan(so_far, input, transfer.outputs, transfer.outputs.size, cause)
  }
}

// `starts` is `next` as it was at first, and `done` has the links that have been put in.
type Layout {
  words: List<u32>,
  next: List<u32>,
  starts: ProofOnly<List<u32>>,
  done: ProofOnly<List<Link>>,
}

inline fn Layout.put_transfers(edit self, transfers: Transfers) {
  proved require @is_right() and @done.is_empty()
  claim @is_right() and @starts == old @starts
  claim @done == transfer_links(transfers, transfers.kinds.size)

  spec starts = @starts
  transfers.each_block((start, end, lots_ahead) => {
    for lot in lots_ahead { @next.prefetch(lot + 1) }
    for lot in transfers.lots[transfers.bounds[start]..transfers.bounds[end]] {
      @words.prefetch(@next[lot + 1])
    }

    for number in start..end {
      invariant @is_right() and @starts == starts and @done == transfer_links(transfers, number)

      @put_transfer(transfers.at(number))
    }
  })
}

inline fn Layout.put_transfer(edit self, transfer: Transfer) {
  proved require @is_right() and (transfer.inputs.size == 1 or transfer.outputs.size == 1)
  claim @is_right() and @starts == old @starts
  claim @done == with_pairs(
    old @done,
    transfer.inputs,
    transfer.inputs.size,
    transfer.outputs,
    cause_of(transfer.kind),
  )

  cause = cause_of(transfer.kind)
  if transfer.outputs is [output] {
    for input in transfer.inputs { @put_link(input, output, cause) }
  } else {
    input = transfer.inputs[0]
    for at, output in transfer.outputs {
      invariant @done == with_fan(old @done, input, transfer.outputs, at, cause)

      @put_link(input, output, cause)
    }
  }
}

inline fn Layout.put_link(edit self, source: u32, target: u32, cause: Cause) {
  spec link = Link { source, target, cause }
  proved require @is_right() and cause < by_equipment
  claim @is_right() and @starts == old @starts and @done == old @done + [link]

  put(edit @words, edit @next[source + 1], word_for(target, cause))
  @done = proof_only(@done + [link])
  proof stays_right(old self, self, link)
}

inline fn Layout.put_residue(edit self, residue: Residue) {
  proved require @is_right()
  claim @is_right() and @starts == old @starts and @done == old @done + [link_of(residue)]

  put(edit @words, edit @next[residue.source + 1], word_for(residue.target, by_equipment))
  put(edit @words, edit @next[residue.source + 1], residue.equipment)
  @done = proof_only(@done + [link_of(residue)])
  proof stays_right(old self, self, link_of(residue))
}

inline fn put(edit words: [u32], edit at: u32, word: u32) {
  words[at] = word
  at += 1
}

pub Outputs is Linked {
  inline fn lot_count(self) -> Size { @bounds.size - 1 }

  inline fn prefetch_start(self, lot: u32) { @bounds.prefetch(lot) }

  inline fn prefetch_links(self, lot: u32) { @words.prefetch(@bounds[lot]) }

  spec fn links(self) -> [Link] {
    opaque

    claim every link: Link { result.has(link) == @links_from(link.source).has(link) }

    gathered(@bounds.size, lot => @links_from(lot))
  }

  spec fn links_ahead(self, cursor: Cursor) -> [Link] {
    decoded(@words.slice(cursor.at, cursor.end) else [], cursor.source)
  }

  inline fn cursor_at(self, lot: u32) -> Cursor {
    Cursor { source: lot, at: @bounds[lot], end: @bounds[lot + 1] }
  }

  inline fn next_link(self, edit cursor: Cursor) -> (u32, Cause)? {
    words = @words[cursor.at..cursor.end]
    word = try words.first()
    var cause = word >> lot_bits
    cursor.at += 1
    if cause == by_equipment {
      cause += words[1]
      cursor.at += 1
    }

    (word % most_lots, cause)
  }
}

spec fn Outputs.links_from(self, lot: Int) -> [Link] {
  if not 0 <= lot < @bounds.size - 1 { return [] }
  decoded(@words.slice(@bounds[lot], @bounds[lot + 1]) else [], lot)
}

spec fn decoded(words: [u32], source: Int) -> [Link] {
  claim every link in result { link.source == source }

  word = words.first() else return []
  (target, cause) = (word % most_lots, word >> lot_bits)
  if cause != by_equipment {
    return [Link { source, target, cause }] + decoded(words[1..], source)
  }

  equipment = words.get(1) else return []
  [Link { source, target, cause: cause + equipment }] + decoded(words[2..], source)
}
