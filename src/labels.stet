// Copies of the names of the lots that a trace reached.
//
// A caller goes on to ask about each flagged batch by its name, and each step of a chain has two
// more. In the history they're scattered among millions, so nearly every one would miss the cache.

import ./bits { Bits }
import ./index { Index }
import ./names { Name, Names }
import ./spelling { hash_of, is_same_name, longest_short }
import ./threads

// A name that isn't short, or isn't ASCII, has the size `not_copied`.
data Label { letters: [Ascii; longest_short], size: u8 }

const not_copied: u8 = 0xff

spec fn Label.is_for(self, name: [u8]) -> Bool {
  @size == not_copied
    or @size == name.size
      and @size <= longest_short
      and every at, letter in name { @letters[at] == letter }
}

inline fn Label.of(name: [u8]) -> Label {
  claim result.is_for(name)

  var label = Label { letters: [' '; longest_short], size: not_copied }
  if name.size <= longest_short and name.ascii() is some(letters) {
    label.letters[..letters.size].copy_from(letters)
    label.size = u8(letters.size)
  }

  label
}

// `start` is where the batch's name is in the history's text.
data Batch { place: u32, hash: u32, start: Int }

// The index only has the finished batches, to keep it small. Its numbers are positions in
// `batches`.
pub type Labels { by_place: List<Label>, batches: List<Batch>, index: Index }

pub spec fn Labels.are_for(self, names: [Name], lot_in: [u32]) -> Bool {
  @by_place.size == lot_in.size and every place, label in @by_place {
    names.get(lot_in[place]) is some(name) and label.is_for(name)
  }
}

pub spec fn Labels.spell(self, place: u32, name: [u8]) -> Bool {
  @by_place.get(place) is some(label) and label.size != not_copied and label.is_for(name)
}

const lookahead = 16

// `lot_in` has the lot in each place.
pub fn Labels.of(names: Names, lot_in: [u32], finished: Bits) -> Labels {
  claim result.are_for(names.all(), lot_in)

  by_place = threads.filled_by(lot_in.size, lot_in.size, place => {
    if lot_in.get(place + 2 * lookahead) is some(far) { names.offsets.prefetch(far) }
    if lot_in.get(place + lookahead) is some(near) {
      names.text.bytes.prefetch(names.offsets.span(near).0)
    }

    Label.of(names.name(lot_in[place]))
  })

  batches = batches_among(names, by_place, lot_in, finished)
  Labels { index: index_of(batches), batches, by_place }
}

inline fn Label.name(self) -> Str { @letters[..@size].as_str() }

fn batches_among(names: Names, labels: [Label], lot_in: [u32], finished: Bits) -> List<Batch> {
  var places = List<u32>.filled(lot_in.size, 0), count = 0
  for place, lot in lot_in {
    places[count] = u32(place)
    count += Int(finished.has(lot) & (labels[place].size != not_copied))
  }

  threads.filled_by(count, count, at => {
    place = places[at]
    Batch { place, hash: hash_of(labels[place].name()), start: names.offsets.span(lot_in[place]).0 }
  })
}

simd fn index_of(batches: [Batch]) -> Index {
  var index = Index.with_room_for(batches.size)
  for number, batch in batches {
    if batches.get(number + lookahead) is some(later) { index.prefetch(later.hash) }
    index.add(batch.hash, u32(number))
  }

  index
}

// If this returns none, the lot may still have been reached.
pub simd fn Labels.find(self, name: Str, names: Names) -> u32? {
  claim if result is some(place) { @spell(place, name) }

  number = try @index.find(hash_of(name), other => {
    @batches.get(other) is some(batch)
      and @by_place.get(batch.place) is some(label)
      and label.size <= longest_short
      and is_same_name(name, label.name())
  })

  // Callers mostly go through the batches in order.
  if @batches.get(number + 6) is some(later) {
    @index.prefetch(later.hash)
    @by_place.prefetch(later.place)
    names.text.bytes.prefetch(later.start)
    names.text.bytes.prefetch(later.start + longest_short)
  }

  @batches[number].place
}

pub inline fn Labels.prefetch(self, place: u32) { @by_place.prefetch(place) }

// Returns none if the name wasn't copied. Copying all of the letters and then dropping some takes
// no branch on the size.
pub inline fn Labels.text(self, place: u32) -> Text? {
  claim if result is some(name) { @spell(place, name) }

  size = @by_place[place].size
  if size > longest_short { return none }
  var text = copy @by_place[place].letters[..].as_str()
  text.truncate(size)
  text
}
