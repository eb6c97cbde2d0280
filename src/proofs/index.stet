part of index

spec fn is_mask(mask: u32) -> Bool { (mask & (mask +% 1)) == 0 }

// Whether a search that goes round a table from `home` to `end` passes `at` on the way.
pub spec fn is_passed(home: Int, at: Int, end: Int) -> Bool {
  if home <= end { home <= at < end } else { home <= at or at < end }
}

spec fn has_slot(bucket: Bucket, slot: u32) -> Bool {
  any other in bucket { other == slot }
}

spec fn is_filed_at(buckets: [Bucket], home: Int, at: Int, slot: u32) -> Bool {
  0 <= at < buckets.size and has_slot(buckets[at], slot) and every passed, bucket in buckets {
    if is_passed(home, passed, at) { is_full(bucket) }
  }
}

spec fn is_filed(buckets: [Bucket], number_mask: u32, hash: u32, number: Int) -> Bool {
  0 <= number < number_mask and any at in 0..buckets.size {
    is_filed_at(buckets, home_of(hash, number_mask), at, slot_for(hash, u32(number), number_mask))
  }
}

spec fn keeps_slots(before: Bucket, after: Bucket) -> Bool {
  every lane, slot in before { slot == 0 or after[lane] == slot }
}

spec fn keeps_all(before: [Bucket], after: [Bucket]) -> Bool {
  after.size == before.size and every at, bucket in before { keeps_slots(bucket, after[at]) }
}

// Whether only vacant slots have changed.
pub spec fn Index.extends(self, before: Index) -> Bool {
  @number_mask == before.number_mask and keeps_all(before.buckets, @buckets)
}

proof fn stays_filed(before: [Bucket], after: [Bucket], home: Int, at: Int, slot: u32) {
  about keeps_all(before, after), is_filed_at(before, home, at, slot)
  claim if keeps_all(before, after) and slot != 0 and is_filed_at(before, home, at, slot) {
    is_filed_at(after, home, at, slot)
  }
}

pub proof fn still_has(before: Index, after: Index) {
  require after.extends(before)
  claim every hash: u32, number: Int {
    if before.has(hash, number) { after.has(hash, number) }
  }
}

proof fn lowest_lane(lanes: u32) {
  require lanes != 0
  claim has_bit32(lanes, lanes.trailing_zeros())
  claim every lane in 0..32 {
    has_bit32(lanes & (lanes -% 1), lane)
      == (has_bit32(lanes, lane) and lane != lanes.trailing_zeros())
  }
}

spec fn Index.is_at(self, hash: u32, number: u32, at: Int) -> Bool {
  0 <= at < @buckets.size and any slot in @buckets[at] {
    is_like(slot, hash, @number_mask) and slot_number(slot, @number_mask) == number
  }
}

// Whether a search that has got to bucket `at` is still to come to the number.
spec fn Index.is_ahead(self, hash: u32, number: u32, at: Int) -> Bool {
  home = home_of(hash, @number_mask)
  number < @number_mask and any end in 0..@buckets.size {
    is_filed_at(@buckets, home, end, slot_for(hash, number, @number_mask))
      and (at == end or is_passed(home, at, end))
  }
}

proof fn slot_reads_back(hash: u32, number: u32, mask: u32) {
  require is_mask(mask), number < mask
  claim is_like(slot_for(hash, number, mask), hash, mask)
  claim slot_number(slot_for(hash, number, mask), mask) == number
}

proof fn goes_on(index: Index, hash: u32, at: Int) {
  spec next = if at + 1 < index.buckets.size { at + 1 } else { 0 }

  require 0 <= at < index.buckets.size

  claim every number: u32 {
    if index.is_ahead(hash, number, at) and not index.is_at(hash, number, at) {
      is_full(index.buckets[at]) and index.is_ahead(hash, number, next)
    }
  } by {
    slot_reads_back(hash, number, index.number_mask)
  }
}

// One thread's job in `add_all`.
spec data Part { first_bucket: Int, hashes: List<u32>, first_number: Int, number_mask: u32 }

// Whether the hash at this position is in the part's buckets, or belongs to another part.
spec fn Part.is_done(self, buckets: [Bucket], position: Int) -> Bool {
  opaque

  hash = @hashes.get(position) else return false
  (home, number) = (home_of(hash, @number_mask) - @first_bucket, @first_number + position)
  not 0 <= home < buckets.size
    or 0 <= number < u32.max_value() and any at in home..buckets.size {
      is_filed_at(buckets, home, at, slot_for(hash, u32(number), @number_mask))
    }
}

proof fn stays_done(part: Part, before: [Bucket], after: [Bucket]) {
  require keeps_all(before, after)
  claim every at: Int {
    if part.is_done(before, at) { part.is_done(after, at) }
  }
}

proof fn filed_by_part(part: Part, buckets: [Bucket], end: Int, at: Int) {
  require 0 <= at < part.hashes.size, part.first_number + at < part.number_mask
  require 0 <= part.first_bucket <= home_of(part.hashes[at], part.number_mask) < end <= buckets.size
  require part.is_done(buckets[part.first_bucket..end], at)
  claim is_filed(buckets, part.number_mask, part.hashes[at], part.first_number + at)
}
