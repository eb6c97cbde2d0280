// Hashes, compares and copies names. One of up to 24 bytes is handled as three words that may
// overlap, since a loop over names of mixed sizes would keep mispredicting its end.

import xxh

pub const longest_short = 24

// For a short name, this is all of it. For a long one, only `size` means anything.
pub data Spelling { first: u64, middle: u64, last: u64, size: Size }

pub inline fn Spelling.of(name: [u8]) -> Spelling {
  size = name.size
  if size < 8 {
    return Spelling { first: name.load_le64_padded(), middle: 0, last: 0, size }
  }

  Spelling {
    first: name.load_le64(0),
    middle: name.load_le64((size - 8) >> 1),
    last: name.load_le64(size - 8),
    size,
  }
}

pub inline fn Spelling.is_short(self) -> Bool { @size <= longest_short }

// This has no branches, where `==` has one for each field.
pub inline fn Spelling.matches(self, other: Spelling) -> Bool {
  differences = (@first ^ other.first) | (@middle ^ other.middle) | (@last ^ other.last)
  (differences | (u64(@size) ^ u64(other.size))) == 0
}

// Writes a short name at the start of `out`. What follows the name there may be overwritten.
pub inline fn Spelling.write(self, edit out: [u8]) {
  require @is_short(), out.size >= longest_short

  out.store_le64(0, @first)
  if @size < 8 { return }
  out.store_le64((@size - 8) >> 1, @middle)
  out.store_le64(@size - 8, @last)
}

// Each constant has a byte that UTF-8 never does, so no name can make a factor zero.
pub inline fn Spelling.short_hash(self) -> u32 {
  front = fold(@first ^ 0xa076_1d64_78bd_ff2f, @middle ^ 0xe703_7ed1_a0b4_ffdb)
  back = fold(@last ^ 0x8ebc_6af0_9c88_ffe3, u64(@size) ^ 0x5899_65cc_7537_4cc3)
  u32(((front ^ back) *% 0x9e37_79b9_7f4a_7c15) >> 32)
}

inline fn fold(a: u64, b: u64) -> u64 { (a *% b) ^ a.mul_high(b) }

pub inline fn hash_of(name: [u8]) -> u32 {
  if name.size <= longest_short {
    Spelling.of(name).short_hash()
  } else {
    u32.wrap(xxh.xxh64(name))
  }
}

pub inline fn is_same_name(a: [u8], b: [u8]) -> Bool {
  if a.size <= longest_short { Spelling.of(a).matches(Spelling.of(b)) } else { a == b }
}
