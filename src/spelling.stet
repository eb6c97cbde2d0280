// Hashes, compares and copies names. One of up to 23 bytes is handled as three words that may
// overlap, since a loop over names of mixed sizes would keep mispredicting its end.

import xxh

pub const longest_short = 23

// The top byte of `last` is the size of a short name, or else `long_mark`.
pub data Spelling { first: u64, middle: u64, last: u64 }

const long_mark: u64 = 0xff << 56

spec fn byte_of(word: u64, at: Int) -> u8 {
  if 0 <= at < 8 { u8.wrap(word >> (8 * at)) } else { 0 }
}

spec fn Spelling.letter(self, at: Int) -> u8 {
  size = @last >> 56
  middle_start = min(8, size - 8)
  if at < 8 { return byte_of(@first, at) }
  if at < middle_start + 8 {
    byte_of(@middle, at - middle_start)
  } else {
    byte_of(@last, at + 7 - size)
  }
}

pub spec fn Spelling.short_name(self) -> [u8] {
  opaque

  claim result.size == @last >> 56 and every at, letter in result { letter == @letter(at) }

  range_list(0, @last >> 56).map(at => @letter(at))
}

// The name that it stands for, given the buffer that has the long names.
pub spec fn Spelling.name(self, long_names: [u8]) -> [u8] {
  opaque

  if @is_short() { @short_name() } else { long_names.slice(@first, @middle) else [] }
}

// Whether it's the spelling that its name would be given.
pub spec fn Spelling.is_valid(self, long_names: [u8]) -> Bool {
  opaque

  name = @name(long_names)
  if name.size <= longest_short { self == Spelling.of_short(name) } else { not @is_short() }
}

proof fn loads_bytes(bytes: [u8], start: Int) {
  require 0 <= start, start + 8 <= bytes.size
  claim every at in 0..8 { byte_of(bytes.load_le64(start), at) == bytes[start + at] }
}

pub inline fn Spelling.of_short(name: [u8]) -> Spelling {
  require name.size <= longest_short
  claim result.is_short() and result.short_name() == name

  size = name.size
  if size < 8 {
    return Spelling { first: name.load_le64_padded(), middle: 0, last: u64(size) << 56 }
  }

  proof {
    loads_bytes(name, min(8, size - 8))
    loads_bytes(name, size - 8)
  }

  Spelling {
    first: name.load_le64(0),
    middle: name.load_le64(min(8, size - 8)),
    last: (name.load_le64(size - 8) >> 8) | (u64(size) << 56),
  }
}

// Stands for a long name that's kept elsewhere, in `start..end` of some buffer.
pub fn Spelling.of_long(start: Size, end: Size) -> Spelling {
  Spelling { first: u64(start), middle: u64(end), last: long_mark }
}

pub inline fn Spelling.is_short(self) -> Bool { @last < long_mark }

pub inline fn Spelling.long_name(self, buffer: [u8]) -> [u8] { buffer[Int(@first)..Int(@middle)] }

// This has no branches, where `==` has one for each field.
pub inline fn Spelling.matches(self, other: Spelling) -> Bool {
  claim result == (self == other)

  ((@first ^ other.first) | (@middle ^ other.middle) | (@last ^ other.last)) == 0
}

pub inline fn Spelling.is_short_name(self, name: [u8]) -> Bool {
  name.size <= longest_short and @matches(Spelling.of_short(name))
}

// Writes a short name at the start of `out`, and returns its size. What follows the name there may
// be overwritten.
pub inline fn Spelling.write(self, edit out: [u8]) -> Int {
  claim if result <= longest_short { out.slice(0, result) == @short_name() }
  claim result == @short_name().size

  size = Int(@last >> 56)
  if size >= 8 {
    out.store_le64(size - 8, @last <<% 8)
    out.store_le64(min(8, size - 8), @middle)
  }

  out.store_le64(0, @first)
  size
}

// The first two constants have a byte that UTF-8 never does, so no name makes those factors zero.
pub inline fn Spelling.short_hash(self) -> u32 {
  front = fold(@first ^ 0xa076_1d64_78bd_ff2f, @middle ^ 0xe703_7ed1_a0b4_ffdb)
  u32.wrap(fold(front ^ @last, 0x9e37_79b9_7f4a_7c15))
}

inline fn fold(a: u64, b: u64) -> u64 { (a *% b) ^ a.mul_high(b) }

pub inline fn hash_of(name: [u8]) -> u32 {
  if name.size <= longest_short {
    Spelling.of_short(name).short_hash()
  } else {
    u32.wrap(xxh.xxh64(name))
  }
}

// A proof's lists can be longer than any that code holds.
pub spec fn hash_for(name: [u8]) -> u32 {
  opaque

  if name.size <= 1 << 48 { hash_of(name) } else { 0 }
}

pub inline fn is_same_name(a: [u8], b: [u8]) -> Bool {
  claim result == (a == b)

  if a.size <= longest_short { Spelling.of_short(a).is_short_name(b) } else { a == b }
}

// These three take any spelling, with the buffer that has the long names.
pub inline fn Spelling.hash(self, long_names: [u8]) -> u32 {
  claim if @is_valid(long_names) { result == hash_for(@name(long_names)) }

  if @is_short() { @short_hash() } else { hash_of(@long_name(long_names)) }
}

pub inline fn Spelling.is_name(self, name: [u8], long_names: [u8]) -> Bool {
  claim if @is_valid(long_names) { result == (@name(long_names) == name) }

  if @is_short() { @is_short_name(name) } else { @long_name(long_names) == name }
}

pub inline fn Spelling.is_same(self, other: Spelling, long_names: [u8]) -> Bool {
  claim if @is_valid(long_names) and other.is_valid(long_names) {
    result == (@name(long_names) == other.name(long_names))
  }

  if @is_short() { return @matches(other) }
  not other.is_short() and @long_name(long_names) == other.long_name(long_names)
}
