// Numbers names from 0, in the order that they're first mentioned.
//
// Mentions wait, and are looked up a batch at a time. Threads each take a piece of the batch, drop
// its repeats and look up the rest. One thread then adds the names that weren't found, in order.

import parallel
import ./index { Index }
import ./names { Names, name_in }
import ./offsets { Offsets }
import ./spelling { Spelling, hash_of, is_same_name, longest_short }

// A long name is kept in `long_names`, and its spelling's `first` says where.
type Waiting { spellings: List<Spelling> = [], long_names: List<u8> = [] }

inline fn Waiting.long_name(self, spelling: Spelling) -> [u8] {
  @long_names[Int(spelling.first)..][..spelling.size]
}

inline fn Waiting.hash(self, spelling: Spelling) -> u32 {
  if spelling.is_short() { spelling.short_hash() } else { hash_of(@long_name(spelling)) }
}

inline fn Waiting.is_name(self, spelling: Spelling, name: [u8]) -> Bool {
  if spelling.is_short() {
    spelling.matches(Spelling.of(name))
  } else {
    @long_name(spelling) == name
  }
}

inline fn Waiting.is_same(self, a: Spelling, b: Spelling) -> Bool {
  if a.is_short() { a.matches(b) } else { a.size == b.size and @long_name(a) == @long_name(b) }
}

// The names that have numbers so far.
type Known {
  bytes: List<u8> = [],
  offsets: Offsets = Offsets.new(),
  index: Index = Index.with_room_for(0),
}

inline fn Known.name(self, id: Int) -> [u8] { name_in(@bytes, @offsets, id) }

pub type Mentions {
  known: Known = Known {},
  waiting: Waiting = Waiting {},
  pieces: List<Piece> = [],
}

pub fn Mentions.new() -> Mentions { Mentions {} }

pub inline fn Mentions.waiting_count(self) -> Size { @waiting.spellings.size }

pub fn Mentions.name_count(self) -> Size { @known.offsets.span_count() }

// Returns the mention's position in its batch.
pub inline fn Mentions.add(edit self, name: Str) -> ignorable u32 {
  position = u32(@waiting_count())
  if name.size <= longest_short {
    @waiting.spellings.push(Spelling.of(name))
  } else {
    @waiting.add_long(name)
  }

  position
}

fn Waiting.add_long(edit self, name: Str) {
  @spellings.push(Spelling { first: u64(@long_names.size), middle: 0, last: 0, size: name.size })
  @long_names.extend(name)
}

// Ends the batch, and appends the number of the name in each of its mentions to `ids`.
pub fn Mentions.look_up(edit self, edit ids: List<u32>) {
  piece_count = @waiting_count().ceil_div(piece_size)
  @pieces.grow_to(piece_count, Piece {})
  edit pieces = @pieces[..piece_count]
  pieces.parallel_each((number, edit piece) => {
    piece.look_up(@waiting.spellings.chunk_up_to(number, piece_size), @waiting, @known)
  })

  first_new = @known.offsets.span_count()
  @known.make_room(first_new + pieces.sum(piece => piece.missing.size))
  for number, edit piece in pieces {
    spellings = @waiting.spellings.chunk_up_to(number, piece_size)
    @known.add_missing(edit piece, spellings, @waiting, first_new)
    piece.append_ids(edit ids)
  }

  @waiting.spellings.clear()
  @waiting.long_names.clear()
}

pub fn Mentions.into_names(take self) -> Names {
  require @waiting_count() == 0

  Known { bytes, offsets, index } = take @known
  Names { text: bytes.into_text() else panic("each name was a Str"), offsets, index }
}

const piece_size = 4096
const recent_size = 4 * piece_size

// The first mention of a name in a piece, give or take a repeat that wasn't noticed.
data Sighting { position: u32, hash: u32 }

// One thread's work on a part of a batch. Its lists are used again for the next batch.
type Piece {
  first_of: List<u16> = [],  // For each mention, the position of the sighting that it repeats.
  ids: List<u32> = [],       // By position, and only for sightings.
  sightings: List<Sighting> = [],
  likely: List<Sighting> = [],
  missing: List<Sighting> = [],
}

// A lookup misses the cache three times in a row: at its bucket, its offset and its bytes. Taking
// each of those steps for many names at once lets the misses overlap. Whether a name is new can't
// be predicted, so these loops sort names into lists by counting, and not by branching.
simd fn Piece.look_up(edit self, spellings: [Spelling], waiting: Waiting, known: Known) {
  count = spellings.size
  none_yet = Sighting { position: 0, hash: 0 }
  @first_of.grow_to(count, 0)
  @first_of.truncate(count)
  @ids.grow_to(count, 0)
  @sightings.grow_to(count, none_yet)
  @likely.grow_to(count, none_yet)
  @missing.grow_to(count, none_yet)
  edit first_of = @first_of[..count]
  edit ids = @ids[..count]
  edit sightings = @sightings[..]
  edit likely = @likely[..]
  edit missing = @missing[..]

  var recent = [u16(0); recent_size], sighting_count = 0
  for position, spelling in spellings {
    hash = waiting.hash(spelling)
    edit latest = recent[hash % recent_size]
    is_repeat = waiting.is_same(spelling, spellings[latest]) & (position > 0)
    latest = if is_repeat { latest } else { u16(position) }
    first_of[position] = latest
    sightings[sighting_count] = Sighting { position: u32(position), hash }
    sighting_count += Int(not is_repeat)
  }

  var likely_count = 0
  for at, sighting in sightings[..sighting_count] {
    if at + 32 < sighting_count { known.index.prefetch(sightings[at + 32].hash) }
    (is_likely, id) = known.index.guess(sighting.hash)
    ids[sighting.position] = if is_likely { id } else { unknown }
    likely[likely_count] = sighting
    likely_count += Int(is_likely)
  }

  for at, sighting in likely[..likely_count] {
    if at + 32 < likely_count { known.offsets.prefetch(ids[likely[at + 32].position]) }
    if at + 16 < likely_count {
      known.bytes.prefetch(known.offsets.span(ids[likely[at + 16].position]).0)
    }

    spelling = spellings[sighting.position]
    if waiting.is_name(spelling, known.name(ids[sighting.position])) { continue }
    ids[sighting.position] =
      known.index.find(sighting.hash, id => waiting.is_name(spelling, known.name(id))) else unknown
  }

  var missing_count = 0
  for sighting in sightings[..sighting_count] {
    missing[missing_count] = sighting
    missing_count += Int(ids[sighting.position] == unknown)
  }

  @missing.truncate(missing_count)
}

// There are at most 2^30 names.
const unknown: u32 = 0xffff_ffff

fn Piece.append_ids(self, edit ids: List<u32>) {
  start = ids.size
  ids.grow_by(@first_of.size, 0)
  for at, edit id in ids[start..] { id = @ids[@first_of[at]] }
}

fn Known.make_room(edit self, count: Size) {
  if count <= @index.room() { return }
  @index = Index.with_room_for(0)
  hashes = parallel.filled_by(@offsets.span_count(), id => hash_of(@name(id)))
  @index = Index.of(hashes, count)
}

// The piece has already been compared with the names before `first_new`.
simd fn Known.add_missing(
  edit self,
  edit piece: Piece,
  spellings: [Spelling],
  waiting: Waiting,
  first_new: Int,
) {
  var end = @bytes.size
  for at, sighting in piece.missing {
    if at + 16 < piece.missing.size { @index.prefetch(piece.missing[at + 16].hash) }
    spelling = spellings[sighting.position]
    found =
      @index.find(sighting.hash, id => id >= first_new and waiting.is_name(spelling, @name(id)))
    if found is some(id) {
      piece.ids[sighting.position] = id
      continue
    }

    if @bytes.size - end < spelling.size + longest_short {
      @bytes.grow_by(spelling.size + longest_short * (piece.missing.size - at), 0)
    }

    if spelling.is_short() {
      spelling.write(edit @bytes[end..])
    } else {
      @bytes[end..][..spelling.size].copy_from(waiting.long_name(spelling))
    }

    id = u32(@offsets.span_count())
    end += spelling.size
    @offsets.push(end)
    @index.add(sighting.hash, id)
    piece.ids[sighting.position] = id
  }

  @bytes.truncate(end)
}
