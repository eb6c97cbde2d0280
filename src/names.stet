// The names of lots, numbered from 0.

import parallel
import ./bits { Bits }
import ./index { Index }
import ./offsets { Offsets }
import ./spelling { hash_of, is_same_name }
import ./threads

// A history has millions of names, so they share one buffer and don't each own a Text.
pub data Names { text: Text, offsets: Offsets, index: Index }

pub fn Names.count(self) -> Size { @offsets.span_count() }

pub inline fn Names.name(self, id: Int) -> Str {
  (start, end) = @offsets.span(id)
  @text[start..end]
}

// The names of a set of lots, in order.
pub fn Names.of_members(self, lots: Bits) -> List<Str> {
  from self
  claim result.size == lots.count()
  claim every place, name in result { name == @name(lots.member(place)) }

  bounds = lots.share_bounds()
  var names = List<Str>.filled(bounds[bounds.size - 1], "")
  parallel.parts(edit names, bounds, (share, edit out) => {
    invariant every place in 0..bounds[share] { names[place] == @name(lots.member(place)) }

    lots.each_in_share(share, (place, lot) => {
      invariant every at in 0..place { out[at] == @name(lots.member(bounds[share] + at)) }

      out[place] = @name(lot)
    })
  })

  names
}

pub simd fn Names.find(self, name: Str) -> u32? {
  @index.find(hash_of(name), id => is_same_name(name, name_in(@text, @offsets, id)))
}

inline fn name_in(bytes: [u8], offsets: Offsets, id: Int) -> [u8] {
  from bytes

  (start, end) = offsets.span(id)
  bytes[start..end]
}

// The names so far, while records are still coming.
pub data Known {
  bytes: List<u8> = [],
  offsets: Offsets = Offsets.new(),
  index: Index = Index.with_room_for(0),
}

pub fn Known.count(self) -> Size { @offsets.span_count() }

pub inline fn Known.name(self, id: Int) -> [u8] { name_in(@bytes, @offsets, id) }

// A slot has too little of its hash to be moved to a larger table, so the names are hashed again.
pub fn Known.make_room_for(edit self, count: Size) {
  if count <= @index.room() { return }
  @index = Index.with_room_for(count)
  hashes = threads.filled_by(@count(), @count(), id => hash_of(@name(id)))
  @index.add_all(hashes, 0)
}
