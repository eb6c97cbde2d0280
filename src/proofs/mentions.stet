part of mentions

// A batch of mentions, with the names that had numbers before it and those that it adds.
spec data Batch {
  waiting: List<Spelling>,
  long_names: List<u8>,
  known: List<Name>,
  new: List<Name>,
}

spec fn share_of(waiting: [Spelling], number: Int) -> [Spelling] {
  waiting.slice(number * piece_size, min((number + 1) * piece_size, waiting.size)) else []
}

spec fn have_looked_up(
  pieces: [Piece],
  waiting: [Spelling],
  long_names: [u8],
  known: [Name],
) -> Bool {
  every number, piece in pieces {
    piece.has_looked_up(names_of(share_of(waiting, number), long_names), long_names, known)
  }
}

spec fn miss_only_new(pieces: [Piece], mentioned: [Name], long_names: [u8], known: [Name]) -> Bool {
  every piece in pieces { piece.misses_only_new(mentioned, long_names, known) }
}

spec fn are_numbers(all: [Name], pieces: [Piece], long_names: [u8], numbers: [List<u32>]) -> Bool {
  numbers.size <= pieces.size
    and every at, ids in numbers { are_ids(all, names_of(pieces[at].missing, long_names), ids) }
}

spec fn are_new(names: [Name], mentioned: [Name], known: [Name]) -> Bool {
  every name in names { mentioned.has(name) and not known.has(name) }
}

spec fn Source.is_valid(self, pieces: [Piece], long_names: [u8]) -> Bool {
  @piece < pieces.size
    and @at < pieces[@piece].missing.size
    and pieces[@piece].missing[@at].is_valid(long_names)
}

spec fn Source.name(self, pieces: [Piece], long_names: [u8]) -> [u8] {
  if @is_valid(pieces, long_names) { pieces[@piece].missing[@at].name(long_names) } else { [] }
}

spec fn Newcomers.is_valid(self, pieces: [Piece], long_names: [u8]) -> Bool {
  @hashes.size == @names.size
    and @sources.size == @names.size
    and are_distinct(@names)
    and every at, name in @names {
      @sources[at].is_valid(pieces, long_names)
        and @sources[at].name(pieces, long_names) == name
        and @hashes[at] == hash_for(name)
    }
}

spec fn is_found_at(slots: [u32], home: Int, slot: Int, position: Int) -> Bool {
  0 <= slot < slots.size and slots[slot] == position + 1 and every passed, entry in slots {
    if is_passed(home, passed, slot) { entry != 0 }
  }
}

// Whether a search for each name comes to it before any vacant slot.
spec fn Newcomers.are_all_found(self) -> Bool {
  opaque

  every position, name in @names {
    any slot in 0..@slots.size { is_found_at(@slots, @home(hash_for(name)), slot, position) }
  }
}
