// Looks up one thread's part of a batch of mentions, among the names that already have numbers.

part proofs/pieces

import ./index { Index }
import ./names { Known, Name }
import ./spelling { Spelling, hash_for }

pub const piece_size = 8192
const recent_size = 2 * piece_size

// The id of a name that wasn't found. There are at most 2^30 names.
const not_found: u32 = 1 << 31

// One thread's work on a part of a batch. A sighting is the first mention of a name in the piece,
// give or take a repeat that wasn't noticed. The lists are used again for the next batch.
pub type Piece {
  hashes: List<u32> = [],       // For each mention, and later for each sighting.
  sighting_of: List<u16> = [],  // For each mention.
  positions: List<u16> = [],    // For each sighting.
  ids: List<u32> = [],          // For each sighting.
  chosen: List<u16> = [],       // The sightings that the next step is about. Last, the missing.
  pub readonly missing: List<Spelling> = [],
  pub readonly missing_hashes: List<u32> = [],
}

pub fn Piece.new() -> Piece { Piece {} }

// Whether a name is new can't be predicted, so these steps choose by arithmetic and not by
// branching.
pub fn Piece.look_up(edit self, spellings: [Spelling], long_names: [u8], known: Known) {
  spec mentioned = names_of(spellings, long_names)
  proved require are_valid(spellings, long_names) and known.is_valid()
  claim @has_looked_up(mentioned, long_names, known.all())
  claim @misses_only_new(mentioned, long_names, known.all())

  count = @sight(spellings, long_names)
  @ids.grow_to(count, 0)
  @ids.truncate(count)
  @chosen.grow_to(count, 0)
  likely = guess_ids(known.index, @hashes[..count], edit @ids, edit @chosen)
  confirm_ids(known, spellings, long_names, @positions, @hashes, @chosen[..likely], edit @ids)

  @list_missing(spellings)
}

// Finds the sightings and their hashes, and returns how many there are.
inline fn Piece.sight(edit self, spellings: [Spelling], long_names: [u8]) -> Int {
  spec mentioned = names_of(spellings, long_names)
  proved require are_valid(spellings, long_names)
  claim are_sightings(mentioned, @sighting_of, @positions, result) and result <= @hashes.size
  claim every at in 0..result { @hashes[at] == hash_for(mentioned[@positions[at]]) }

  @hashes.clear()
  for at, spelling in spellings {
    invariant @hashes.size == at
      and every done, hash in @hashes { hash == hash_for(mentioned[done]) }

    @hashes.push(spelling.hash(long_names))
  }

  @sighting_of.grow_to(spellings.size, 0)
  @sighting_of.truncate(spellings.size)
  @positions.grow_to(spellings.size, 0)
  count = find_sightings(spellings, long_names, @hashes, edit @sighting_of, edit @positions)
  for at, position in @positions[..count] { @hashes[at] = @hashes[position] }

  count
}

inline fn Piece.list_missing(edit self, spellings: [Spelling]) {
  claim identical(self, Piece {
    ..old self,
    chosen: @chosen,
    missing: @missing,
    missing_hashes: @missing_hashes,
  })

  claim @missing_hashes.size == @missing.size and @missing.size <= @chosen.size
  claim every sighting, id in @ids {
    id != not_found or any at in 0..@missing.size { @chosen[at] == sighting }
  }

  claim every at, spelling in @missing {
    @ids.get(@chosen[at]) == not_found
      and @hashes.get(@chosen[at]) == @missing_hashes[at]
      and @positions.get(@chosen[at]) is some(position)
      and spellings.get(position) == spelling
  }

  var count = 0
  for sighting, id in @ids {
    @chosen[count] = u16(sighting)
    count += Int(id == not_found)
  }

  @missing.clear()
  @missing_hashes.clear()
  for sighting in @chosen[..count] {
    @missing.push(spellings[@positions[sighting]])
    @missing_hashes.push(@hashes[sighting])
  }
}

// Returns how many there are.
fn find_sightings(
  spellings: [Spelling],
  long_names: [u8],
  hashes: [u32],
  edit sighting_of: [u16],
  edit positions: [u16],
) -> Int {
  spec mentioned = names_of(spellings, long_names)
  require hashes.size == spellings.size, sighting_of.size == spellings.size
  require spellings.size <= piece_size
  proved require are_valid(spellings, long_names)
  claim are_sightings(mentioned, sighting_of, positions, result)

  // First, each mention gets the position of an earlier one of the same name, or else its own.
  var recent = [u16(0); recent_size]
  for position, hash in hashes {
    invariant every earlier in recent { earlier <= position }
    invariant every at in 0..position { sighting_of[at] <= at }

    sighting_of[position] = replace(edit recent[hash % recent_size], u16(position))
  }

  for position, spelling in spellings {
    invariant every at in 0..position { mentioned[sighting_of[at]] == mentioned[at] }

    earlier = Int(sighting_of[position])
    is_repeat = Int(spelling.is_same(spellings[earlier], long_names))
    sighting_of[position] = u16(position + (earlier - position) * is_repeat)
  }

  var count = 0
  for position in 0..spellings.size {
    invariant 0 <= count <= min(position, positions.size)
    invariant every at in 0..position {
      sighting_of[at] < count and mentioned[positions[sighting_of[at]]] == mentioned[at]
    }

    earlier = replace(edit sighting_of[position], u16(count))
    sighting_of[position] = sighting_of[earlier]
    positions[count] = u16(position)
    count += Int(Int(earlier) == position)
  }

  count
}

// A lookup misses the cache three times in a row: at its bucket, its offset and its bytes. Fetching
// each of those for a name that's further on lets the misses overlap.
pub const lookahead = 32

// Lists the sightings that may be of known names in `likely`, and returns how many there are.
simd fn guess_ids(index: Index, hashes: [u32], edit ids: [u32], edit likely: [u16]) -> Int {
  require ids.size == hashes.size, hashes.size <= piece_size
  claim 0 <= result <= likely.size and every at in 0..result { likely[at] < hashes.size }
  claim every sighting, hash in hashes {
    (ids[sighting] == not_found and index.lacks(hash))
      or any at in 0..result { likely[at] == sighting }
  }

  var count = 0
  for sighting, hash in hashes {
    if sighting + lookahead < hashes.size { index.prefetch(hashes[sighting + lookahead]) }
    guess = index.guess(hash)
    is_likely = guess.has_match | guess.is_full
    if guess.is_full & (not guess.has_match) { index.prefetch_overflow(hash) }
    ids[sighting] = not_found ^ ((not_found ^ guess.number) * u32(Int(guess.has_match)))
    likely[count] = u16(sighting)
    count += Int(is_likely)
  }

  count
}

simd fn confirm_ids(
  known: Known,
  spellings: [Spelling],
  long_names: [u8],
  positions: [u16],
  hashes: [u32],
  likely: [u16],
  edit ids: [u32],
) {
  spec mentioned = names_of(spellings, long_names)
  proved require are_valid(spellings, long_names) and known.is_valid()
  proved require every sighting in likely {
    sighting < min(positions.size, ids.size)
      and positions[sighting] < spellings.size
      and hashes.get(sighting) == hash_for(mentioned[positions[sighting]])
  }

  claim every sighting in likely {
    is_id(known.all(), mentioned[positions[sighting]], ids[sighting])
  }

  claim every sighting, id in ids {
    id == (old ids)[sighting] or any other in likely { other == sighting }
  }

  for at, sighting in likely {
    if at + lookahead < likely.size { known.offsets.prefetch(ids[likely[at + lookahead]]) }
    if at + lookahead / 2 < likely.size and ids[likely[at + lookahead / 2]] != not_found {
      (start, end) = known.offsets.span(ids[likely[at + lookahead / 2]])
      known.bytes.prefetch(start)
      known.bytes.prefetch(end - 1)
    }

    spelling = spellings[positions[sighting]]
    guess = ids[sighting]
    if is_spelled(known, guess, spelling, long_names) { continue }
    ids[sighting] = search(known, spelling, long_names, hashes[sighting])
  }
}

inline fn is_spelled(known: Known, id: u32, spelling: Spelling, long_names: [u8]) -> Bool {
  known.name(id) is some(name) and spelling.is_name(name, long_names)
}

inline fn search(known: Known, spelling: Spelling, long_names: [u8], hash: u32) -> u32 {
  spec name = spelling.name(long_names)
  proved require known.is_valid() and spelling.is_valid(long_names) and hash == hash_for(name)
  claim is_id(known.all(), name, result)

  known.index.find(hash, id => is_spelled(known, id, spelling, long_names)) else not_found
}

// `numbers` has the id of each name that the piece didn't find.
pub fn Piece.write_ids(self, numbers: [u32], edit out: [u32]) {
  claim @are_its_ids(numbers, out)

  var ids = copy @ids
  for at, sighting in @chosen[..numbers.size] {
    invariant ids.size == @ids.size
      and every other, id in ids { @is_its_id(numbers, at, other, id) }

    ids[sighting] = numbers[at]
  }

  for position, sighting in @sighting_of { out[position] = ids[sighting] }
}
