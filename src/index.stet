// A hash table of numbers, which leaves it to its caller to keep what they stand for.

part proofs/index

import parallel

// A slot is 0 if it's vacant. Otherwise its low bits are a number plus 1, and the bits that the
// number doesn't need are those of its hash. A bucket fills from the front, and a full one
// overflows into the next.
const bucket_size = 16

type Bucket = [u32; bucket_size]

// The count of buckets is a power of two. `number_mask` is one less than the count of slots.
pub type Index { buckets: List<Bucket>, number_mask: u32 }
  claim @number_mask + 1 == @buckets.size * bucket_size and is_mask(@number_mask)

// Whether a search for this hash comes to this number.
pub spec fn Index.has(self, hash: u32, number: Int) -> Bool {
  opaque

  is_filed(@buckets, @number_mask, hash, number)
}

pub spec fn Index.lacks(self, hash: u32) -> Bool {
  every number: u32 { not @has(hash, number) }
}

pub fn Index.with_room_for(count: Size) -> Index {
  claim result.room() >= count

  var slot_count = bucket_size
  while room_in(slot_count) < count { slot_count *= 2 }

  Index {
    buckets: List.filled(slot_count / bucket_size, [u32(0); bucket_size]),
    number_mask: u32(slot_count - 1),
  }
}

fn room_in(slot_count: Int) -> Int { slot_count / 4 * 3 }

pub fn Index.room(self) -> Int { room_in(@buckets.size * bucket_size) }

inline fn home_of(hash: u32, number_mask: u32) -> Int { Int(hash & (number_mask / bucket_size)) }

inline fn Index.home(self, hash: u32) -> Int {
  claim result == home_of(hash, @number_mask) and 0 <= result < @buckets.size

  Int(hash) & (@buckets.size - 1)
}

inline fn Index.after(self, at: Int) -> Int {
  claim if 0 <= at < @buckets.size {
    result == if at + 1 < @buckets.size { at + 1 } else { 0 }
  }

  (at + 1) & (@buckets.size - 1)
}

pub inline fn Index.prefetch(self, hash: u32) { @buckets.prefetch(@home(hash)) }

// Whether the slot is in use, and has this hash's high bits.
inline fn is_like(slot: u32, hash: u32, number_mask: u32) -> Bool {
  ((slot ^ (hash & ~number_mask)) -% 1) < number_mask
}

inline fn lanes_like(bucket: Bucket, hash: u32, number_mask: u32) -> u32 {
  claim every lane in 0..32 {
    has_bit32(result, lane) == (lane < bucket_size and is_like(bucket[lane], hash, number_mask))
  }

  var lanes: u32 = 0
  for lane in 0..bucket_size {
    lanes |= if is_like(bucket[lane], hash, number_mask) { u32(1) << lane } else { 0 }
  }

  lanes
}

inline fn is_full(bucket: Bucket) -> Bool { bucket[bucket_size - 1] != 0 }

// Returns false if the bucket is full.
inline fn try_put(edit bucket: Bucket, slot: u32) -> Bool {
  claim keeps_slots(old bucket, bucket)
  claim if result { has_slot(bucket, slot) } else { is_full(bucket) }

  var vacant: u32 = 0
  for lane in 0..bucket_size {
    invariant every bit in 0..32 { has_bit32(vacant, bit) == (bit < lane and bucket[bit] == 0) }

    vacant |= if bucket[lane] == 0 { u32(1) << lane } else { 0 }
  }

  if vacant == 0 { return false }
  bucket[vacant.trailing_zeros()] = slot
  true
}

inline fn slot_for(hash: u32, number: u32, number_mask: u32) -> u32 {
  (hash & ~number_mask) | (number + 1)
}

inline fn slot_number(slot: u32, number_mask: u32) -> u32 { (slot & number_mask) -% 1 }

pub inline fn Index.find(self, hash: u32, is_wanted: pure fn(u32) -> Bool) -> u32? {
  claim if result is some(number) { is_wanted(number) }
  claim if result is none {
    every number: u32 {
      if @has(hash, number) { not is_wanted(number) }
    }
  }

  var at = @home(hash)
  loop {
    invariant 0 <= at < @buckets.size
    invariant every number: u32 {
      if @has(hash, number) and is_wanted(number) { @is_ahead(hash, number, at) }
    }

    if @find_in(at, hash, is_wanted) is some(number) { return number }
    proof goes_on(self, hash, at)
    if not is_full(@buckets[at]) { return none }
    at = @after(at)
  }
}

inline fn Index.find_in(self, at: Int, hash: u32, is_wanted: pure fn(u32) -> Bool) -> u32? {
  claim if result is some(number) { is_wanted(number) }
  claim if result is none {
    every number: u32 {
      if @is_at(hash, number, at) { not is_wanted(number) }
    }
  }

  var lanes = lanes_like(@buckets[at], hash, @number_mask)
  while lanes != 0 {
    invariant every lane, slot in @buckets[at] {
      if is_like(slot, hash, @number_mask) and not has_bit32(lanes, lane) {
        not is_wanted(slot_number(slot, @number_mask))
      }
    }

    number = slot_number(@buckets[at][lanes.trailing_zeros()], @number_mask)
    if is_wanted(number) { return number }
    proof lowest_lane(lanes)
    lanes &= lanes - 1
  }

  none
}

// A first look at one bucket. `number` is only of use if it `has_match`. If the bucket has no match
// and isn't full, nothing has that hash.
pub data Guess { has_match: Bool, number: u32, is_full: Bool }

// This has no branches.
pub inline fn Index.guess(self, hash: u32) -> Guess {
  claim if not result.has_match and not result.is_full { @lacks(hash) }

  at = @home(hash)
  proof goes_on(self, hash, at)
  lanes = lanes_like(@buckets[at], hash, @number_mask)
  lane = (lanes | 1 << (bucket_size - 1)).trailing_zeros()
  number = slot_number(@buckets[at][lane], @number_mask)
  Guess { has_match: lanes != 0, number, is_full: is_full(@buckets[at]) }
}

pub inline fn Index.prefetch_overflow(self, hash: u32) { @buckets.prefetch(@after(@home(hash))) }

pub inline fn Index.add(edit self, hash: u32, number: u32) {
  require number < @room()
  claim @has(hash, number) and @extends(old self)

  slot = slot_for(hash, number, @number_mask)
  var at = @home(hash)
  spec home = at
  while not try_put(edit @buckets[at], slot) {
    invariant every passed, bucket in @buckets {
      if is_passed(home, passed, at) { is_full(bucket) }
    }

    at = @after(at)
  }
}

const part_count = 3
const fewest_for_threads = 1024

// Adds a number for each hash, counting from `first_number`. Each thread fills one part of the
// table, and the few numbers that would overflow a part are added afterward.
pub fn Index.add_all(edit self, hashes: [u32], first_number: Size) {
  require first_number + hashes.size <= @room()
  claim @extends(old self) and every at, hash in hashes { @has(hash, first_number + at) }

  left_over = fill_parts(edit @buckets, hashes, first_number, @number_mask)
  spec filled = self
  for done, at in left_over {
    invariant every earlier in 0..done {
      hashes.get(left_over[earlier]) is some(hash) and @has(hash, first_number + left_over[earlier])
    }

    @add(hashes[at], u32(first_number + at))
  }

  proof still_has(filled, self)
}

// Returns the positions of the hashes that didn't fit.
fn fill_parts(
  edit buckets: [Bucket],
  hashes: [u32],
  first_number: Size,
  number_mask: u32,
) -> List<Int> {
  proved require number_mask + 1 == buckets.size * bucket_size
  proved require first_number + hashes.size <= number_mask
  claim keeps_all(old buckets, buckets)
  claim every at, hash in hashes {
    result.has(at) or is_filed(buckets, number_mask, hash, first_number + at)
  }

  count = if hashes.size < fewest_for_threads { 1 } else { part_count }
  bounds = List.filled_by(count + 1, number => number * buckets.size / count)
  left_over = parallel.map_parts(edit buckets, bounds, (number, edit share) => {
    fill_part(edit share, bounds[number], hashes, first_number, number_mask)
  })

  prove every number, missed in left_over {
    spec part = Part { first_bucket: bounds[number], hashes, first_number, number_mask }
    every at in 0..hashes.size {
      missed.has(at) or part.is_done(buckets[bounds[number]..bounds[number + 1]], at)
    }
  }

  prove every number, missed in left_over {
    every at, hash in hashes {
      if bounds[number] <= home_of(hash, number_mask) < bounds[number + 1] and not missed.has(at) {
        is_filed(buckets, number_mask, hash, first_number + at)
      }
    }
  } by {
    filed_by_part(
      Part { first_bucket: bounds[number], hashes, first_number, number_mask },
      buckets,
      bounds[number + 1],
      at,
    )
  }

  prove every hash in hashes {
    any number in 0..count {
      bounds[number] <= home_of(hash, number_mask) < bounds[number + 1]
    }
  }

  left_over.flatten()
}

const hashes_at_once = 4096

simd fn fill_part(
  edit buckets: [Bucket],
  first_bucket: Size,
  hashes: [u32],
  first_number: Size,
  number_mask: u32,
) -> List<Int> {
  spec part = Part { first_bucket, hashes, first_number, number_mask }
  claim keeps_all(old buckets, buckets)
  claim every at in 0..hashes.size { result.has(at) or part.is_done(buckets, at) }

  var left_over = List<Int>(), mine = [u32(0); hashes_at_once], start = 0
  while start < hashes.size {
    end = min(start + hashes_at_once, hashes.size)
    var count = 0
    for position in start..end {
      home = home_of(hashes[position], number_mask) - first_bucket
      mine[count] = u32(position)
      count += Int((home >= 0) & (home < buckets.size))
    }

    for next, position in mine[..count] {
      invariant every at in 0..end {
        left_over.has(at)
          or part.is_done(buckets, at)
          or any later in next..count { mine[later] == at }
      }

      if next + 32 < count {
        buckets.prefetch(home_of(hashes[mine[next + 32]], number_mask) - first_bucket)
      }

      spec before = buckets
      slot = slot_for(hashes[position], u32(first_number + position), number_mask)
      home = home_of(hashes[position], number_mask) - first_bucket
      if not try_put_from(edit buckets, home, slot) { left_over.push(position) }
      proof stays_done(part, before, buckets)
    }

    start = end
  }

  left_over
}

// Returns false if every bucket from `home` on is full.
inline fn try_put_from(edit buckets: [Bucket], home: Int, slot: u32) -> Bool {
  claim keeps_all(old buckets, buckets)
  claim if result {
    any at in home..buckets.size { is_filed_at(buckets, home, at, slot) }
  }

  for at in home..buckets.size {
    invariant every passed, bucket in buckets {
      if home <= passed < at { is_full(bucket) }
    }

    if try_put(edit buckets[at], slot) { return true }
  }

  false
}
