// A hash table of numbers, which leaves it to its caller to keep what they stand for.

import parallel

// A slot is 0 if it's vacant. Otherwise its low bits are a number plus 1, and the bits that the
// number doesn't need are those of its hash. A bucket fills from the front, and a full one
// overflows into the next.
const bucket_size = 16

type Bucket = [u32; bucket_size]

// The count of buckets is a power of two. `number_mask` is one less than the count of slots.
pub type Index { buckets: List<Bucket>, number_mask: u32 }

pub fn Index.with_room_for(count: Size) -> Index {
  var slot_count = bucket_size
  while room_in(slot_count) < count { slot_count *= 2 }
  Index {
    buckets: List.filled(slot_count / bucket_size, [u32(0); bucket_size]),
    number_mask: u32(slot_count - 1),
  }
}

fn room_in(slot_count: Int) -> Int { slot_count / 4 * 3 }

pub fn Index.room(self) -> Int { room_in(@buckets.size * bucket_size) }

inline fn Index.home(self, hash: u32) -> Int { Int(hash) & (@buckets.size - 1) }

inline fn Index.after(self, at: Int) -> Int { (at + 1) & (@buckets.size - 1) }

pub inline fn Index.prefetch(self, hash: u32) { @buckets.prefetch(@home(hash)) }

// A bit for each slot that's in use, and has this hash's high bits.
inline fn lanes_like(bucket: Bucket, hash: u32, number_mask: u32) -> u32 {
  var lanes: u32 = 0
  for lane in 0..bucket_size {
    is_like = ((bucket[lane] ^ (hash & ~number_mask)) -% 1) < number_mask
    lanes |= if is_like { u32(1) << lane } else { 0 }
  }

  lanes
}

inline fn is_full(bucket: Bucket) -> Bool { bucket[bucket_size - 1] != 0 }

// Returns false if the bucket is full.
inline fn try_put(edit bucket: Bucket, slot: u32) -> Bool {
  var vacant: u32 = 0
  for lane in 0..bucket_size {
    vacant |= if bucket[lane] == 0 { u32(1) << lane } else { 0 }
  }

  if vacant == 0 { return false }
  bucket[vacant.trailing_zeros()] = slot
  true
}

inline fn slot_for(hash: u32, number: u32, number_mask: u32) -> u32 {
  (hash & ~number_mask) | (number + 1)
}

pub inline fn Index.find(self, hash: u32, is_wanted: fn(u32) -> Bool) -> u32? {
  var at = @home(hash)
  loop {
    var lanes = lanes_like(@buckets[at], hash, @number_mask)
    while lanes != 0 {
      number = (@buckets[at][lanes.trailing_zeros()] & @number_mask) - 1
      if is_wanted(number) { return number }
      lanes &= lanes - 1
    }

    if not is_full(@buckets[at]) { return none }
    at = @after(at)
  }
}

// A first look at one bucket. `number` is only of use if it `has_match`. If the bucket has no match
// and isn't full, nothing has that hash.
pub data Guess { has_match: Bool, number: u32, is_full: Bool }

// This has no branches.
pub inline fn Index.guess(self, hash: u32) -> Guess {
  at = @home(hash)
  lanes = lanes_like(@buckets[at], hash, @number_mask)
  lane = (lanes | 1 << (bucket_size - 1)).trailing_zeros()
  number = (@buckets[at][lane] & @number_mask) -% 1
  Guess { has_match: lanes != 0, number, is_full: is_full(@buckets[at]) }
}

pub inline fn Index.prefetch_overflow(self, hash: u32) { @buckets.prefetch(@after(@home(hash))) }

// `number` has to be less than the room.
pub inline fn Index.add(edit self, hash: u32, number: u32) {
  slot = slot_for(hash, number, @number_mask)
  var at = @home(hash)
  while not try_put(edit @buckets[at], slot) { at = @after(at) }
}

const part_count = 3
const fewest_for_threads = 1024

// Adds a number for each hash, counting from `first_number`. Each thread fills one part of the
// table, and the few numbers that would overflow a part are added afterward.
pub fn Index.add_all(edit self, hashes: [u32], first_number: Size) {
  require first_number + hashes.size <= @room()

  parts = if hashes.size < fewest_for_threads { 1 } else { part_count }
  bounds = List.filled_by(parts + 1, number => number * @buckets.size / parts)
  number_mask = @number_mask
  left_over = parallel.map_parts(edit @buckets, bounds, (number, edit share) => {
    fill_part(edit share, bounds[number], hashes, first_number, number_mask)
  })

  for at in left_over.flatten() { @add(hashes[at], u32(first_number + at)) }
}

const hashes_at_once = 4096

// Returns the positions of the hashes that didn't fit.
simd fn fill_part(
  edit buckets: [Bucket],
  first_bucket: Size,
  hashes: [u32],
  first_number: Size,
  number_mask: u32,
) -> List<Int> {
  bucket_mask = Int(number_mask) / bucket_size
  var left_over = List<Int>(), mine = [u32(0); hashes_at_once]
  for start in 0..hashes.size by hashes_at_once {
    var count = 0
    for position in start..min(start + hashes_at_once, hashes.size) {
      home = (Int(hashes[position]) & bucket_mask) - first_bucket
      mine[count] = u32(position)
      count += Int((home >= 0) & (home < buckets.size))
    }

    for next, position in mine[..count] {
      if next + 32 < count {
        buckets.prefetch((Int(hashes[mine[next + 32]]) & bucket_mask) - first_bucket)
      }

      slot = slot_for(hashes[position], u32(first_number + position), number_mask)
      var at = (Int(hashes[position]) & bucket_mask) - first_bucket
      while at < buckets.size and not try_put(edit buckets[at], slot) { at += 1 }
      if at == buckets.size { left_over.push(position) }
    }
  }

  left_over
}
