// Numbers the names of lots from 0, in the order that they're first mentioned.
//
// Mentions wait, and are looked up a batch at a time. Threads each take a piece of the batch, drop
// its repeats and look up the rest. One thread numbers the names that weren't found, in order, and
// the others then store them.

part proofs/mentions

import ./capacity { most_lots, too_large }
import ./index { is_passed, still_has }
import ./names { Known, Name, Names, are_distinct, are_ids, ends_with_buffer, names_in }
import ./offsets { Offsets }
import ./pieces { Piece, are_valid, lookahead, names_of, piece_size }
import ./spelling { Spelling, hash_for, longest_short }
import ./threads

// The names that a batch mentions for the first time, in order.
type Newcomers {
  hashes: List<u32> = [],
  sources: List<Source> = [],
  slots: List<u32> = [],  // A hash table of their positions plus 1.
  names: ProofOnly<List<Name>> = proof_only([]),
}

// Where a newcomer is, among the names that the pieces didn't find.
data Source { piece: u32, at: u32 }

pub type Mentions {
  known: Known = Known {},
  waiting: List<Spelling> = [],
  long_names: List<u8> = [],
  pieces: List<Piece> = [],
  newcomers: Newcomers = Newcomers {},
  ids: List<u32> = [],
}
  claim @known.is_valid() and are_valid(@waiting, @long_names)

// The names that have numbers, in the order of those.
pub spec fn Mentions.numbered(self) -> [Name] { @known.all() }

pub spec fn Mentions.batch(self) -> [Name] { names_of(@waiting, @long_names) }

pub fn Mentions.new() -> Mentions {
  claim result.numbered().is_empty() and result.batch().is_empty()

  Mentions {}
}

pub inline fn Mentions.waiting_count(self) -> Size { @waiting.size }

pub fn Mentions.name_count(self) -> Size { @known.count() }

// Returns the mention's position in its batch.
pub inline fn Mentions.add(edit self, name: Str) -> ignorable u32 {
  claim @batch() == (old self).batch() + [name.bytes] and result == (old self).batch().size
  claim @numbered() == (old self).numbered()

  position = u32(@waiting.size)
  if name.size <= longest_short { @waiting.push(Spelling.of_short(name)) } else { @add_long(name) }
  position
}

fn Mentions.add_long(edit self, name: Str) {
  proved require name.size > longest_short
  claim @batch() == (old self).batch() + [name.bytes] and @numbered() == (old self).numbered()

  @waiting.push(Spelling.of_long(@long_names.size, @long_names.size + name.size))
  @long_names.extend(name)
}

// Ends the batch. `use_ids` gets the number of the name in each mention, and how many names there
// now are. It runs while other threads store the new names.
pub inline fn Mentions.look_up(edit self, use_ids: nonblocking fn(edit [u32], Size)) {
  piece_count = @waiting.size.ceil_div(piece_size)
  @pieces.grow_to(piece_count, Piece.new())
  edit pieces = @pieces[..piece_count]
  look_up_pieces(edit pieces, @waiting, @long_names, @known)

  numbers =
    @newcomers.number(pieces, @long_names, @known, proof_only(names_of(@waiting, @long_names)))
  count = @known.count() + @newcomers.hashes.size
  if count > most_lots { panic(too_large) }

  batch: ProofOnly<Batch> = proof_only(
    Batch { waiting: @waiting, long_names: @long_names, known: @known.all(), new: @newcomers.names }
  )

  edit ids = @ids
  ids.grow_to(@waiting.size, 0)
  edit known = @known
  threads.both_editing(
    @waiting.size,
    () => {
      write_ids(pieces, numbers, edit ids[..@waiting.size], batch)
      use_ids(edit ids[..@waiting.size], count)
    },
    edit known,
    (edit names) => store(edit names, @newcomers, pieces, @long_names),
  )

  @waiting.clear()
  @long_names.clear()
}

pub fn Mentions.into_names(take self) -> Names {
  require @waiting_count() == 0
  claim result.all() == @numbered()

  (take @known).into_names()
}

fn look_up_pieces(edit pieces: [Piece], waiting: [Spelling], long_names: [u8], known: Known) {
  proved require are_valid(waiting, long_names) and known.is_valid()
  claim have_looked_up(pieces, waiting, long_names, known.all())
  claim miss_only_new(pieces, names_of(waiting, long_names), long_names, known.all())

  pieces.parallel_each((number, edit piece) => {
    look_up_piece(edit piece, number, waiting, long_names, known)
  })
}

inline fn look_up_piece(
  edit piece: Piece,
  number: Size,
  waiting: [Spelling],
  long_names: [u8],
  known: Known,
) {
  proved require are_valid(waiting, long_names) and known.is_valid()
  claim piece.has_looked_up(
    names_of(share_of(waiting, number), long_names),
    long_names,
    known.all(),
  )
  claim piece.misses_only_new(names_of(waiting, long_names), long_names, known.all())

  share = waiting.chunk_up_to(number, piece_size)

  piece.look_up(share, long_names, known)
}

fn write_ids(pieces: [Piece], numbers: [List<u32>], edit ids: [u32], batch: ProofOnly<Batch>) {
  spec all = batch.known + batch.new
  spec mentioned = names_of(batch.waiting, batch.long_names)
  proved require ids.size == batch.waiting.size and ids.size <= pieces.size * piece_size
  proved require have_looked_up(pieces, batch.waiting, batch.long_names, batch.known)
  proved require numbers.size == pieces.size and are_numbers(all, pieces, batch.long_names, numbers)
  claim are_ids(all, mentioned, ids)

  for number, piece in pieces {
    invariant every at in 0..min(number * piece_size, ids.size) {
      all.get(ids[at]) == mentioned[at]
    }

    (start, end) = (number * piece_size, min((number + 1) * piece_size, ids.size))
    piece.write_ids(numbers[number], edit ids[start..end])
  }
}

// Several pieces may have missed the same name. Returns the ids of the names that each one missed.
fn Newcomers.number(
  edit self,
  pieces: [Piece],
  long_names: [u8],
  known: Known,
  mentioned: ProofOnly<List<Name>>,
) -> List<List<u32>> {
  proved require miss_only_new(pieces, mentioned, long_names, known.all())
  claim @is_valid(pieces, long_names) and are_new(@names, mentioned, known.all())
  claim result.size == pieces.size and are_numbers(known.all() + @names, pieces, long_names, result)

  @hashes.clear()
  @sources.clear()
  @slots.clear()
  @names = proof_only([])
  @slots.grow_by(4 << u64(pieces.sum(piece => piece.missing.size)).bit_width(), 0)

  var numbers = List<List<u32>>()
  for number in 0..pieces.size {
    invariant numbers.size == number
      and are_numbers(known.all() + @names, pieces, long_names, numbers)

    numbers.push(@number_piece(pieces, number, long_names, known, proof_only(mentioned)))
  }

  numbers
}

inline fn Newcomers.number_piece(
  edit self,
  pieces: [Piece],
  number: Size,
  long_names: [u8],
  known: Known,
  mentioned: ProofOnly<List<Name>>,
) -> List<u32> {
  proved require number < pieces.size and miss_only_new(pieces, mentioned, long_names, known.all())
  proved require @is_valid(pieces, long_names) and @are_all_found()
  proved require are_new(@names, mentioned, known.all())
  claim @is_valid(pieces, long_names) and @are_all_found()
  claim are_new(@names, mentioned, known.all()) and (old @names).is_prefix_of(@names)
  claim are_ids(known.all() + @names, names_of(pieces[number].missing, long_names), result)

  (missing, hashes) = (pieces[number].missing[..], pieces[number].missing_hashes[..])
  first_id = known.count()
  var ids = List<u32>.filled(hashes.size, 0)
  for at, hash in hashes {
    if hashes.get(at + lookahead) is some(later) { @slots.prefetch(@home(later)) }
    missing.prefetch(at + lookahead)
    source = Source { piece: u32(number), at: u32(at) }
    ids[at] = u32(first_id + @find_or_add(pieces, source, hash, long_names))
  }

  ids
}

inline fn Newcomers.home(self, hash: u32) -> Int { Int(hash) & (@slots.size - 1) }

// Returns the name's position among the newcomers.
inline fn Newcomers.find_or_add(
  edit self,
  pieces: [Piece],
  source: Source,
  hash: u32,
  long_names: [u8],
) -> Int {
  spec name = source.name(pieces, long_names)
  proved require @is_valid(pieces, long_names) and @are_all_found()
  proved require source.is_valid(pieces, long_names) and hash == hash_for(name)
  claim @is_valid(pieces, long_names) and @are_all_found() and @names.get(result) == name
  claim @names == old @names or @names == old @names + [name]

  var slot = @home(hash)
  while @slots[slot] != 0 {
    invariant every passed, entry in @slots {
      if is_passed(@home(hash), passed, slot) { entry != 0 and @names.get(entry - 1) != name }
    }

    other = @slots[slot] - 1
    if @hashes[other] == hash
        and source.spelling(pieces).is_same(@sources[other].spelling(pieces), long_names) {
      return other
    }

    slot = if slot + 1 < @slots.size { slot + 1 } else { 0 }
  }

  @hashes.push(hash)
  @sources.push(source)
  @names = proof_only(@names + [name])
  @slots[slot] = u32(@hashes.size)
  @hashes.size - 1
}

inline fn Source.spelling(self, pieces: [Piece]) -> Spelling { pieces[@piece].missing[@at] }

fn store(edit known: Known, newcomers: Newcomers, pieces: [Piece], long_names: [u8]) {
  proved require known.is_valid() and newcomers.is_valid(pieces, long_names)
  proved require known.all().size + newcomers.names.size <= most_lots
  proved require every name in newcomers.names { not known.all().has(name) }
  claim known.is_valid() and known.all() == (old known).all() + newcomers.names

  first_id = known.count()
  known.make_room_for(first_id + newcomers.hashes.size)
  spec roomy = known.index
  threads.both_editing(
    newcomers.hashes.size,
    () => append_names(newcomers, pieces, long_names, edit known.bytes, edit known.offsets),
    edit known.index,
    (edit index) => index.add_all(newcomers.hashes, first_id),
  )

  proof still_has(roomy, known.index)
}

fn append_names(
  newcomers: Newcomers,
  pieces: [Piece],
  long_names: [u8],
  edit bytes: List<u8>,
  edit offsets: Offsets,
) {
  spec before = names_in(old bytes, old offsets)
  proved require newcomers.is_valid(pieces, long_names) and ends_with_buffer(offsets, bytes.size)
  claim ends_with_buffer(offsets, bytes.size)
  claim names_in(bytes, offsets) == before + newcomers.names

  var end = bytes.size
  bytes.grow_by(newcomers.sources.size * longest_short + long_names.size, 0)
  edit out = bytes[..]
  for at, source in newcomers.sources {
    invariant names_in(out[..end], offsets) == before + newcomers.names[..at]

    end = append_name(source.spelling(pieces), long_names, edit out, end, edit offsets)
  }

  bytes.truncate(end)
}

// Returns where the name ends.
inline fn append_name(
  spelling: Spelling,
  long_names: [u8],
  edit out: [u8],
  start: Size,
  edit offsets: Offsets,
) -> Size {
  spec name = spelling.name(long_names)
  proved require spelling.is_valid(long_names)
    and start <= out.size
    and ends_with_buffer(offsets, start)
  claim result <= out.size and ends_with_buffer(offsets, result)
  claim names_in(out[..result], offsets) == names_in((old out)[..start], old offsets) + [name]

  var end = start
  if spelling.is_short() {
    end += spelling.write(edit out[start..])
  } else {
    letters = spelling.long_name(long_names)
    end += letters.size
    out[start..end].copy_from(letters)
  }

  prove out[..end] == (old out)[..start] + name
  offsets.push(end)
  end
}
