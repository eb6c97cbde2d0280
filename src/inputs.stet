// Each lot's links to the lots that fed it.

part proofs/inputs

import ./leading { Link, gathered }
import ./links { Cause, Cursor, Linked, by_mixing }
import ./logbook { Residue }
import ./transfers { Transfer, Transfers }

// A lot's inputs begin at `words[first[lot]]`, and the last of them has the bit `is_last`. The
// portions of a split share one list. A lot with no inputs has 0 in `first`.
pub type Inputs { pub readonly first: List<u32>, pub readonly words: List<u32> }

const is_last: u32 = 1 << 31

pub spec fn Inputs.has(self, lot: Int, input: Int) -> Bool {
  lists(@words, @first.get(lot) else 0, input)
}

// Whether the list that begins at `words[at]` has this input.
pub spec fn lists(words: [u32], at: Int, input: Int) -> Bool {
  decreases words.size - at
  claim if result { 0 <= input < is_last }

  0 < at < words.size
    and ((words[at] & ~is_last) == input or words[at] < is_last and lists(words, at + 1, input))
}

// Reads one input of a list. Also returns where the list goes on, which is 0 if it doesn't.
pub inline fn Inputs.read_at(self, at: Size) -> (u32, Size) {
  word = @words[at]
  (word & ~is_last, if word >= is_last { 0 } else { at + 1 })
}

// The words further on are mostly the inputs of the lots that come next, so this is one to fetch.
pub inline fn Inputs.well_after(self, at: Size) -> u32? { (try @words.get(at + 48)) & ~is_last }

// Nearly every lot gets all its inputs from one record, so one pass finds them. A lot that has more
// gets a longer list afterward.
pub fn Inputs.of(lot_count: Size, transfers: Transfers, residues: [Residue]) -> Inputs {
  proved require are_unmarked(transfers) and every residue in residues { residue.source < is_last }
  claim every lot: u32, input: u32 {
    result.has(lot, input)
      == (is_moved(transfers, transfers.kinds.size, input, lot)
        or any residue in residues { residue.source == input and residue.target == lot })
  }

  var draft = Draft {
    first: List.filled(lot_count, 0),
    words: List.filled(transfers.lots.size + 1, 0),
    extras: residues.map(residue => (residue.target, residue.source)),
  }

  spec carried = draft.extras
  for number in 0..transfers.count() {
    invariant every lot: u32, input: u32 {
      draft.has(lot, input)
        == (is_moved(transfers, number, input, lot) or carried.has((lot, input)))
    }

    transfer = transfers.at(number)
    if transfer.inputs.is_empty() { continue }
    start = draft.add_list(transfer.inputs, transfers.lots[transfers.bounds[number]..])
    draft.give_list(start, transfer)
  }

  draft.finish()
}

// `words[..end]` has the lists so far. `extras` has other pairs of a lot and one of its inputs.
type Draft { first: List<u32>, words: List<u32>, end: Size = 1, extras: List<(u32, u32)> }

// `rest` begins with the inputs. Returns where their list starts.
inline fn Draft.add_list(edit self, inputs: [u32], rest: [u32]) -> u32 {
  proved require @is_valid() and inputs.size > 0 and inputs.is_prefix_of(rest)
  proved require every input in inputs { input < is_last }
  claim @is_valid() and @has_list(result, inputs)
  claim every lot: u32, input: u32 { @has(lot, input) == (old self).has(lot, input) }

  // Copying a fixed count is quicker, and the next transfer overwrites what's too many.
  (start, count) = (@end, inputs.size)
  if count <= 8 <= rest.size {
    @words[start..][..8].copy_from(rest[..8])
  } else {
    @words[start..][..count].copy_from(inputs)
  }

  @end += count
  @words[@end - 1] = inputs[count - 1] | is_last
  proof one_more_list((old self).used(), @used())
  u32(start)
}

inline fn Draft.give_list(edit self, start: u32, transfer: Transfer) {
  proved require @is_valid() and @has_list(start, transfer.inputs)
  claim @is_valid()
  claim every lot: u32, input: u32 {
    @has(lot, input)
      == ((old self).has(lot, input) or transfer.outputs.has(lot) and transfer.inputs.has(input))
  }

  for output in transfer.outputs {
    if @first[output] == 0 {
      @first[output] = start
    } else {
      add_extras(edit @extras, output, transfer.inputs)
    }
  }
}

fn add_extras(edit extras: List<(u32, u32)>, lot: u32, inputs: [u32]) {
  claim every pair: (u32, u32) {
    extras.has(pair) == ((old extras).has(pair) or pair.0 == lot and inputs.has(pair.1))
  }

  for input in inputs { extras.push((lot, input)) }
}

fn Draft.finish(take self) -> Inputs {
  proved require @is_valid()
  claim every lot: u32, input: u32 { result.has(lot, input) == @has(lot, input) }

  @words.truncate(@end)
  @extras.sort_by_int(((lot, _)) => lot)
  var inputs = Inputs { first: take @first, words: take @words }, start = 0
  extras = take @extras
  while start < extras.size { start = inputs.lengthen(extras, start) }

  inputs
}

// Gives a lot a new list, which also has its extras from `start` on. Returns where those end.
inline fn Inputs.lengthen(edit self, extras: [(u32, u32)], start: Size) -> Size {
  proved require are_closed(@first, @words) and every extra in extras { extra.1 < is_last }
  claim are_closed(@first, @words) and start < result <= extras.size
  claim every lot: u32, input: u32 {
    @has(lot, input)
      == ((old self).has(lot, input) or any at in start..result { extras[at] == (lot, input) })
  }

  lot = extras[start].0
  old_list = replace(edit @first[lot], u32(@words.size))
  copy_list(edit @words, old_list)

  var end = start
  while end < extras.size and extras[end].0 == lot {
    invariant every input: u32 {
      has_after(old @words, @words, input)
        == (lists(old @words, old_list, input) or any at in start..end { extras[at].1 == input })
    }

    @words.push(extras[end].1)
    end += 1
  }

  spec open = @words
  @words[@words.size - 1] |= is_last
  prove every at in old @words.size..@words.size { (@words[at] & ~is_last) == open[at] }
  proof one_more_list(old @words, @words)
  end
}

// Appends a copy of the list that begins at `start`, without marking its end.
inline fn copy_list(edit words: List<u32>, start: u32) {
  proved require is_closed(words) and start < words.size
  claim is_open_after(old words, words)
  claim every input: u32 {
    has_after(old words, words, input) == lists(old words, start, input)
  }

  var at = Int(start)
  while at != 0 {
    invariant every input: u32 {
      lists(old words, start, input)
        == (has_after(old words, words, input) or lists(old words, at, input))
    }

    word = words[at]
    words.push(word & ~is_last)
    at = if word >= is_last { 0 } else { at + 1 }
  }
}

pub Inputs is Linked {
  inline fn lot_count(self) -> Size { @first.size }

  inline fn prefetch_start(self, lot: u32) { @first.prefetch(lot) }

  inline fn prefetch_links(self, lot: u32) { @words.prefetch(@first[lot]) }

  spec fn links(self) -> [Link] {
    opaque

    claim every link: Link { result.has(link) == @links_from(link.source).has(link) }

    gathered(@first.size, lot => @links_from(lot))
  }

  spec fn links_ahead(self, cursor: Cursor) -> [Link] { decoded(@words, cursor.at, cursor.source) }

  // A list marks its own end, after which `at` is 0.
  inline fn cursor_at(self, lot: u32) -> Cursor { Cursor { source: lot, at: @first[lot], end: 0 } }

  // The causes aren't kept, since no chain is followed backward.
  inline fn next_link(self, edit cursor: Cursor) -> (u32, Cause)? {
    if cursor.at == 0 { return none }
    (input, next) = @read_at(cursor.at)
    cursor.at = next
    (input, by_mixing)
  }
}

pub spec fn Inputs.links_from(self, lot: Int) -> [Link] {
  decoded(@words, @first.get(lot) else 0, lot)
}

// The links in the list that begins at `words[at]`.
pub spec fn decoded(words: [u32], at: Int, source: Int) -> [Link] {
  decreases words.size - at
  claim every link: Link {
    result.has(link)
      == (link.source == source and link.cause == by_mixing and lists(words, at, link.target))
  }

  if not 0 < at < words.size { return [] }
  link = Link { source, target: words[at] & ~is_last, cause: by_mixing }
  if words[at] >= is_last { [link] } else { [link] + decoded(words, at + 1, source) }
}
