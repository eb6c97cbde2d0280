// The names of lots, numbered from 0.

import parallel
import ./bits { Bits }
import ./capacity { most_lots }
import ./index { Index }
import ./offsets { Offsets }
import ./spelling { hash_for, hash_of, is_same_name }
import ./threads

pub type Name = List<u8>

// Lets a claim read a list of Strs as lists of bytes.
pub spec fn as_names(names: [Name]) -> [Name] { names }

// A name's position in a list, or -1 if it isn't there.
pub spec fn number_in(names: [Name], name: [u8]) -> Int {
  opaque

  claim if names.has(name) { names.get(result) == name } else { result == -1 }

  names.find_where(other => other == name) else -1
}

// Whether `ids` are the numbers that these names have among `all`.
pub spec fn are_ids(all: [Name], names: [Name], ids: [u32]) -> Bool {
  ids.size == names.size and every at, id in ids { all.get(id) == names[at] }
}

pub spec fn are_distinct(names: [Name]) -> Bool {
  every later in 0..names.size {
    every earlier in 0..later { names[earlier] != names[later] }
  }
}

pub spec fn names_in(bytes: [u8], offsets: Offsets) -> [Name] {
  opaque

  claim result.size == offsets.all().size - 1

  ends = offsets.all()
  range_list(0, ends.size - 1).map(id => bytes.slice(ends[id], ends[id + 1]) else [])
}

pub spec fn are_indexed(names: [Name], index: Index) -> Bool {
  every id, name in names { index.has(hash_for(name), id) }
}

// A history has millions of names, so they share one buffer and don't each own a Text.
pub type Names { pub readonly text: Text, pub readonly offsets: Offsets, index: Index }
  claim are_distinct(names_in(@text, @offsets)) and names_in(@text, @offsets).size <= most_lots
  claim are_indexed(names_in(@text, @offsets), @index) and ends_with_buffer(@offsets, @text.size)

pub spec fn Names.all(self) -> [Name] { names_in(@text, @offsets) }

pub fn Names.count(self) -> Size {
  claim result == @all().size

  @offsets.span_count()
}

pub inline fn Names.name(self, id: Int) -> Str {
  claim 0 <= id < @all().size and result == @all()[id]

  (start, end) = @offsets.span(id)
  @text[start..end]
}

// The names of a set of lots, in order.
pub fn Names.of_members(self, lots: Bits) -> List<Str> {
  from self
  claim result.size == lots.count()
  claim every place, name in result { @all().get(lots.member(place)) == name }

  bounds = lots.share_bounds()
  var names = List<Str>.filled(bounds[bounds.size - 1], "")
  parallel.parts(edit names, bounds, (share, edit out) => {
    lots.each_in_share(share, (place, lot) => {
      invariant every at in 0..place { @all().get(lots.member(bounds[share] + at)) == out[at] }

      out[place] = @name(lot)
    })
  })

  names
}

pub simd fn Names.find(self, name: Str) -> u32? {
  claim (result is not none) == @all().has(name)
  claim if result is some(id) { id == number_in(@all(), name) }

  found = @index.find(
    hash_of(name),
    id => stored_name(@text, @offsets, id) is some(other) and is_same_name(name, other),
  )
  found
}

// A proof about a search has to ask it of any number, so it mustn't panic.
inline fn stored_name(bytes: [u8], offsets: Offsets, id: u32) -> [u8]? {
  from bytes
  claim if result is some(name) { names_in(bytes, offsets).get(id) == name }
  claim if ends_with_buffer(offsets, bytes.size) and id < offsets.span_count() {
    result is not none
  }

  if id >= offsets.span_count() { return none }
  (start, end) = offsets.span(id)
  bytes.slice(start, end)
}

// The names so far, while records are still coming.
pub data Known {
  bytes: List<u8> = [],
  offsets: Offsets = Offsets.new(),
  index: Index = Index.with_room_for(0),
}

pub spec fn Known.all(self) -> [Name] { names_in(@bytes, @offsets) }

pub spec fn ends_with_buffer(offsets: Offsets, size: Int) -> Bool {
  offsets.all().last() == size
    and offsets.all().is_sorted()
    and every offset in offsets.all() { 0 <= offset <= size }
}

pub spec fn Known.is_valid(self) -> Bool {
  ends_with_buffer(@offsets, @bytes.size)
    and @all().size <= most_lots
    and are_distinct(@all())
    and are_indexed(@all(), @index)
}

pub fn Known.count(self) -> Size {
  claim result == @all().size

  @offsets.span_count()
}

pub inline fn Known.name(self, id: u32) -> [u8]? { stored_name(@bytes, @offsets, id) }

// A slot has too little of its hash to be moved to a larger table, so the names are hashed again.
pub fn Known.make_room_for(edit self, count: Size) {
  claim @bytes == old @bytes and identical(@offsets, old @offsets)
  claim if are_indexed(@all(), old @index) { are_indexed(@all(), @index) }

  if count <= @index.room() { return }
  @index = Index.with_room_for(count)
  hashes = threads.filled_by(
    @count(),
    @count(),
    id => hash_of(@name(u32(id)) else panic("each number has a name")),
  )
  @index.add_all(hashes, 0)
}

pub fn Known.into_names(take self) -> Names {
  proved require @is_valid()
  claim result.all() == @all()

  Known { bytes, offsets, index } = take self
  Names { text: bytes.into_text() else panic("each name was a Str"), offsets, index }
}
