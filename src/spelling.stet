// Hashes, compares and copies names. One of up to 23 bytes is handled as three words that may
// overlap, since a loop over names of mixed sizes would keep mispredicting its end.

import xxh

pub const longest_short = 23

// The top byte of `last` is the size of a short name, or else `long_mark`.
pub data Spelling { first: u64, middle: u64, last: u64 }

const long_mark: u64 = 0xff << 56

pub inline fn Spelling.of_short(name: [u8]) -> Spelling {
  require name.size <= longest_short

  size = name.size
  if size < 8 {
    return Spelling { first: name.load_le64_padded(), middle: 0, last: u64(size) << 56 }
  }

  Spelling {
    first: name.load_le64(0),
    middle: name.load_le64(min(8, size - 8)),
    last: (name.load_le64(size - 8) >> 8) | (u64(size) << 56),
  }
}

// Stands for a long name that's kept elsewhere, in `start..end` of some buffer.
pub fn Spelling.of_long(start: Size, end: Size) -> Spelling {
  Spelling { first: u64(start), middle: u64(end), last: long_mark }
}

pub inline fn Spelling.is_short(self) -> Bool { @last < long_mark }

pub inline fn Spelling.long_name(self, buffer: [u8]) -> [u8] { buffer[Int(@first)..Int(@middle)] }

// This has no branches, where `==` has one for each field.
pub inline fn Spelling.matches(self, other: Spelling) -> Bool {
  ((@first ^ other.first) | (@middle ^ other.middle) | (@last ^ other.last)) == 0
}

pub inline fn Spelling.is_short_name(self, name: [u8]) -> Bool {
  name.size <= longest_short and @matches(Spelling.of_short(name))
}

// Writes a short name at the start of `out`, and returns its size. What follows the name there may
// be overwritten.
pub inline fn Spelling.write(self, edit out: [u8]) -> Int {
  size = Int(@last >> 56)
  if size >= 8 {
    out.store_le64(size - 8, @last <<% 8)
    out.store_le64(min(8, size - 8), @middle)
  }

  out.store_le64(0, @first)
  size
}

// The first two constants have a byte that UTF-8 never does, so no name makes those factors zero.
pub inline fn Spelling.short_hash(self) -> u32 {
  front = fold(@first ^ 0xa076_1d64_78bd_ff2f, @middle ^ 0xe703_7ed1_a0b4_ffdb)
  u32.wrap(fold(front ^ @last, 0x9e37_79b9_7f4a_7c15))
}

inline fn fold(a: u64, b: u64) -> u64 { (a *% b) ^ a.mul_high(b) }

pub inline fn hash_of(name: [u8]) -> u32 {
  if name.size <= longest_short {
    Spelling.of_short(name).short_hash()
  } else {
    u32.wrap(xxh.xxh64(name))
  }
}

pub inline fn is_same_name(a: [u8], b: [u8]) -> Bool {
  if a.size <= longest_short { Spelling.of_short(a).is_short_name(b) } else { a == b }
}

// These three take any spelling, with the buffer that has the long names.
pub inline fn Spelling.hash(self, long_names: [u8]) -> u32 {
  if @is_short() { @short_hash() } else { hash_of(@long_name(long_names)) }
}

pub inline fn Spelling.is_name(self, name: [u8], long_names: [u8]) -> Bool {
  if @is_short() { @is_short_name(name) } else { @long_name(long_names) == name }
}

pub inline fn Spelling.is_same(self, other: Spelling, long_names: [u8]) -> Bool {
  if @is_short() { return @matches(other) }
  not other.is_short() and @long_name(long_names) == other.long_name(long_names)
}
