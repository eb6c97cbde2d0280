// Numbers the names of lots from 0, in the order that they're first mentioned.
//
// Mentions wait, and are looked up a batch at a time. Threads each take a piece of the batch, drop
// its repeats and look up the rest. One thread numbers the names that weren't found, in order, and
// the others then store them.

import ./index { Index }
import ./names { Names, name_in }
import ./offsets { Offsets }
import ./spelling { Spelling, hash_of, longest_short }
import ./threads

// The names that have numbers so far.
type Known {
  bytes: List<u8> = [],
  offsets: Offsets = Offsets.new(),
  index: Index = Index.with_room_for(0),
}

inline fn Known.name(self, id: Int) -> [u8] { name_in(@bytes, @offsets, id) }

// The names that a batch mentions for the first time, in order.
type Newcomers {
  hashes: List<u32> = [],
  sources: List<Source> = [],
  slots: List<u32> = [],  // A hash table of their positions plus 1.
}

// Where a newcomer is, among the names that the pieces didn't find.
data Source { piece: u32, at: u32 }

pub type Mentions {
  known: Known = Known {},
  waiting: List<Spelling> = [],
  long_names: List<u8> = [],
  pieces: List<Piece> = [],
  newcomers: Newcomers = Newcomers {},
  ids: List<u32> = [],
}

pub fn Mentions.new() -> Mentions { Mentions {} }

pub inline fn Mentions.waiting_count(self) -> Size { @waiting.size }

pub fn Mentions.name_count(self) -> Size { @known.offsets.span_count() }

// Returns the mention's position in its batch.
pub inline fn Mentions.add(edit self, name: Str) -> ignorable u32 {
  position = u32(@waiting.size)
  if name.size <= longest_short { @waiting.push(Spelling.of_short(name)) } else { @add_long(name) }
  position
}

fn Mentions.add_long(edit self, name: Str) {
  @waiting.push(Spelling.of_long(@long_names.size, @long_names.size + name.size))
  @long_names.extend(name)
}

// Ends the batch. `use_ids` gets the number of the name in each mention, and how many names there
// now are. It runs while other threads store the new names.
pub inline fn Mentions.look_up(edit self, use_ids: nonblocking fn(edit [u32], Size)) {
  piece_count = @waiting.size.ceil_div(piece_size)
  @pieces.grow_to(piece_count, Piece {})
  edit pieces = @pieces[..piece_count]
  pieces.parallel_each((number, edit piece) => {
    piece.look_up(@waiting.chunk_up_to(number, piece_size), @long_names, @known)
  })

  first_new = @known.offsets.span_count()
  numbers = @newcomers.number(pieces, @long_names, first_new)
  edit ids = @ids
  ids.grow_to(@waiting.size, 0)
  edit known = @known
  threads.both_editing(
    @waiting.size,
    () => {
      for number, piece in pieces {
        piece.write_ids(numbers[number], edit ids.chunk_up_to(number, piece_size))
      }

      use_ids(edit ids[..@waiting.size], first_new + @newcomers.hashes.size)
    },
    edit known,
    (edit names) => names.add(@newcomers, pieces, @long_names),
  )

  @waiting.clear()
  @long_names.clear()
}

pub fn Mentions.into_names(take self) -> Names {
  require @waiting_count() == 0

  Known { bytes, offsets, index } = take @known
  Names { text: bytes.into_text() else panic("each name was a Str"), offsets, index }
}

inline fn hash_with(spelling: Spelling, long_names: [u8]) -> u32 {
  if spelling.is_short() { spelling.short_hash() } else { hash_of(spelling.long_name(long_names)) }
}

inline fn is_name(spelling: Spelling, long_names: [u8], name: [u8]) -> Bool {
  if spelling.is_short() {
    spelling.is_short_name(name)
  } else {
    spelling.long_name(long_names) == name
  }
}

inline fn are_same(a: Spelling, b: Spelling, long_names: [u8]) -> Bool {
  if a.is_short() { return a.matches(b) }
  not b.is_short() and a.long_name(long_names) == b.long_name(long_names)
}

const piece_size = 8192
const recent_size = 2 * piece_size

// Marks an id that's really a position in `missing`. There are at most 2^30 names.
const is_missing: u32 = 1 << 31

// One thread's work on a part of a batch. A sighting is the first mention of a name in the piece,
// give or take a repeat that wasn't noticed. The lists are used again for the next batch.
type Piece {
  hashes: List<u32> = [],       // For each mention.
  sighting_of: List<u16> = [],  // For each mention.
  positions: List<u16> = [],    // For each sighting.
  ids: List<u32> = [],          // For each sighting.
  chosen: List<u16> = [],       // The sightings that the next step is about.
  missing: List<Spelling> = [],
  missing_hashes: List<u32> = [],
}

// Whether a name is new can't be predicted, so these steps choose by arithmetic and not by
// branching.
fn Piece.look_up(edit self, spellings: [Spelling], long_names: [u8], known: Known) {
  @hashes.clear()
  for spelling in spellings { @hashes.push(hash_with(spelling, long_names)) }

  @sighting_of.grow_to(spellings.size, 0)
  @sighting_of.truncate(spellings.size)
  @positions.grow_to(spellings.size, 0)
  count = find_sightings(spellings, long_names, @hashes, edit @sighting_of, edit @positions)
  for at, position in @positions[..count] { @hashes[at] = @hashes[position] }

  @ids.grow_to(count, 0)
  @ids.truncate(count)
  @chosen.grow_to(count, 0)
  likely = guess_ids(known.index, @hashes[..count], edit @ids, edit @chosen)
  confirm_ids(known, spellings, long_names, @positions, @hashes, @chosen[..likely], edit @ids)

  var missing_count = 0
  for sighting, id in @ids {
    @chosen[missing_count] = u16(sighting)
    missing_count += Int(id == is_missing)
  }

  @missing.clear()
  @missing_hashes.clear()
  for at, sighting in @chosen[..missing_count] {
    @ids[sighting] = is_missing | u32(at)
    @missing.push(spellings[@positions[sighting]])
    @missing_hashes.push(@hashes[sighting])
  }
}

// Returns how many there are.
fn find_sightings(
  spellings: [Spelling],
  long_names: [u8],
  hashes: [u32],
  edit sighting_of: [u16],
  edit positions: [u16],
) -> Int {
  require hashes.size == spellings.size, sighting_of.size == spellings.size
  require spellings.size <= piece_size

  // First, each mention gets the position of an earlier one of the same name, or else its own.
  var recent = [u16(0); recent_size]
  for position, hash in hashes {
    sighting_of[position] = replace(edit recent[hash % recent_size], u16(position))
  }

  for position, spelling in spellings {
    earlier = Int(sighting_of[position])
    is_repeat = Int(are_same(spelling, spellings[earlier], long_names))
    sighting_of[position] = u16(position + (earlier - position) * is_repeat)
  }

  var count = 0
  for position in 0..spellings.size {
    earlier = replace(edit sighting_of[position], u16(count))
    sighting_of[position] = sighting_of[earlier]
    positions[count] = u16(position)
    count += Int(Int(earlier) == position)
  }

  count
}

// A lookup misses the cache three times in a row: at its bucket, its offset and its bytes. Fetching
// each of those for a name that's further on lets the misses overlap.
const lookahead = 32

// Lists the sightings that may be of known names in `likely`, and returns how many there are.
simd fn guess_ids(index: Index, hashes: [u32], edit ids: [u32], edit likely: [u16]) -> Int {
  require ids.size == hashes.size, hashes.size <= piece_size

  var count = 0
  for sighting, hash in hashes {
    if sighting + lookahead < hashes.size { index.prefetch(hashes[sighting + lookahead]) }
    guess = index.guess(hash)
    is_likely = guess.has_match | guess.is_full
    if guess.is_full & (not guess.has_match) { index.prefetch_overflow(hash) }
    ids[sighting] = is_missing ^ ((is_missing ^ guess.number) * u32(Int(guess.has_match)))
    likely[count] = u16(sighting)
    count += Int(is_likely)
  }

  count
}

simd fn confirm_ids(
  known: Known,
  spellings: [Spelling],
  long_names: [u8],
  positions: [u16],
  hashes: [u32],
  likely: [u16],
  edit ids: [u32],
) {
  for at, sighting in likely {
    if at + lookahead < likely.size { known.offsets.prefetch(ids[likely[at + lookahead]]) }
    if at + lookahead / 2 < likely.size and ids[likely[at + lookahead / 2]] != is_missing {
      (start, end) = known.offsets.span(ids[likely[at + lookahead / 2]])
      known.bytes.prefetch(start)
      known.bytes.prefetch(end - 1)
    }

    spelling = spellings[positions[sighting]]
    guess = ids[sighting]
    if guess != is_missing and is_name(spelling, long_names, known.name(guess)) { continue }
    found = known.index.find(hashes[sighting], id => is_name(spelling, long_names, known.name(id)))
    ids[sighting] = found else is_missing
  }
}

// `numbers` has the id of each name that the piece didn't find.
fn Piece.write_ids(self, numbers: [u32], edit out: [u32]) {
  var ids = copy @ids
  for at, sighting in @chosen[..numbers.size] { ids[sighting] = numbers[at] }
  for position, sighting in @sighting_of { out[position] = ids[sighting] }
}

// Several pieces may have missed the same name. Returns the ids of the names that each one missed.
fn Newcomers.number(
  edit self,
  pieces: [Piece],
  long_names: [u8],
  first_id: Int,
) -> List<List<u32>> {
  @hashes.clear()
  @sources.clear()
  @slots.clear()
  slot_count = 4 << u64(pieces.sum(piece => piece.missing.size)).bit_width()
  @slots.grow_by(slot_count, 0)
  List.filled_by(pieces.size, number => {
    missing = pieces[number].missing
    hashes = pieces[number].missing_hashes
    List.filled_by(hashes.size, at => {
      hash = hashes[at]
      if hashes.get(at + lookahead) is some(later) {
        @slots.prefetch(Int(later) & (slot_count - 1))
      }

      missing.prefetch(at + lookahead)
      var slot = Int(hash) & (slot_count - 1)
      while @slots[slot] != 0 {
        other = @slots[slot] - 1
        if @hashes[other] == hash {
          source = @sources[other]
          if are_same(missing[at], pieces[source.piece].missing[source.at], long_names) {
            return u32(first_id + other)
          }
        }

        slot = (slot + 1) & (slot_count - 1)
      }

      @hashes.push(hash)
      @sources.push(Source { piece: u32(number), at: u32(at) })
      @slots[slot] = u32(@hashes.size)
      u32(first_id + @hashes.size - 1)
    })
  })
}

fn Known.add(edit self, newcomers: Newcomers, pieces: [Piece], long_names: [u8]) {
  first_id = @offsets.span_count()
  count = first_id + newcomers.hashes.size
  if count > @index.room() {
    @index = Index.with_room_for(0)
    hashes = threads.filled_by(first_id, first_id, id => hash_of(@name(id)))
    @index = Index.with_room_for(count)
    @index.add_all(hashes, 0)
  }

  edit index = @index
  edit bytes = @bytes
  edit offsets = @offsets
  threads.both_editing(
    newcomers.hashes.size,
    () => append_names(newcomers.sources, pieces, long_names, edit bytes, edit offsets),
    edit index,
    (edit table) => table.add_all(newcomers.hashes, first_id),
  )
}

fn append_names(
  sources: [Source],
  pieces: [Piece],
  long_names: [u8],
  edit bytes: List<u8>,
  edit offsets: Offsets,
) {
  var end = bytes.size
  bytes.grow_by(sources.size * longest_short + long_names.size, 0)
  edit out = bytes[..]
  for source in sources {
    spelling = pieces[source.piece].missing[source.at]
    if spelling.is_short() {
      end += spelling.write(edit out[end..])
    } else {
      name = spelling.long_name(long_names)
      out[end..end + name.size].copy_from(name)
      end += name.size
    }

    offsets.push(end)
  }

  bytes.truncate(end)
}
