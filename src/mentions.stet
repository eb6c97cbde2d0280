// Numbers the names of lots from 0, in the order that they're first mentioned.
//
// Mentions wait, and are looked up a batch at a time. Threads each take a piece of the batch, drop
// its repeats and look up the rest. One thread numbers the names that weren't found, in order, and
// the others then store them.

import ./names { Known, Names }
import ./offsets { Offsets }
import ./pieces { Piece, lookahead, piece_size }
import ./spelling { Spelling, longest_short }
import ./threads

// The names that a batch mentions for the first time, in order.
type Newcomers {
  hashes: List<u32> = [],
  sources: List<Source> = [],
  slots: List<u32> = [],  // A hash table of their positions plus 1.
}

// Where a newcomer is, among the names that the pieces didn't find.
data Source { piece: u32, at: u32 }

pub type Mentions {
  known: Known = Known {},
  waiting: List<Spelling> = [],
  long_names: List<u8> = [],
  pieces: List<Piece> = [],
  newcomers: Newcomers = Newcomers {},
  ids: List<u32> = [],
}

pub fn Mentions.new() -> Mentions { Mentions {} }

pub inline fn Mentions.waiting_count(self) -> Size { @waiting.size }

pub fn Mentions.name_count(self) -> Size { @known.count() }

// Returns the mention's position in its batch.
pub inline fn Mentions.add(edit self, name: Str) -> ignorable u32 {
  position = u32(@waiting.size)
  if name.size <= longest_short { @waiting.push(Spelling.of_short(name)) } else { @add_long(name) }
  position
}

fn Mentions.add_long(edit self, name: Str) {
  @waiting.push(Spelling.of_long(@long_names.size, @long_names.size + name.size))
  @long_names.extend(name)
}

// Ends the batch. `use_ids` gets the number of the name in each mention, and how many names there
// now are. It runs while other threads store the new names.
pub inline fn Mentions.look_up(edit self, use_ids: nonblocking fn(edit [u32], Size)) {
  piece_count = @waiting.size.ceil_div(piece_size)
  @pieces.grow_to(piece_count, Piece.new())
  edit pieces = @pieces[..piece_count]
  pieces.parallel_each((number, edit piece) => {
    piece.look_up(@waiting.chunk_up_to(number, piece_size), @long_names, @known)
  })

  first_new = @known.count()
  numbers = @newcomers.number(pieces, @long_names, first_new)
  edit ids = @ids
  ids.grow_to(@waiting.size, 0)
  edit known = @known
  threads.both_editing(
    @waiting.size,
    () => {
      for number, piece in pieces {
        piece.write_ids(numbers[number], edit ids.chunk_up_to(number, piece_size))
      }

      use_ids(edit ids[..@waiting.size], first_new + @newcomers.hashes.size)
    },
    edit known,
    (edit names) => store(edit names, @newcomers, pieces, @long_names),
  )

  @waiting.clear()
  @long_names.clear()
}

pub fn Mentions.into_names(take self) -> Names {
  require @waiting_count() == 0

  Known { bytes, offsets, index } = take @known
  Names { text: bytes.into_text() else panic("each name was a Str"), offsets, index }
}

// Several pieces may have missed the same name. Returns the ids of the names that each one missed.
fn Newcomers.number(
  edit self,
  pieces: [Piece],
  long_names: [u8],
  first_id: Int,
) -> List<List<u32>> {
  @hashes.clear()
  @sources.clear()
  @slots.clear()
  slot_count = 4 << u64(pieces.sum(piece => piece.missing.size)).bit_width()
  @slots.grow_by(slot_count, 0)
  List.filled_by(pieces.size, number => {
    missing = pieces[number].missing
    hashes = pieces[number].missing_hashes
    List.filled_by(hashes.size, at => {
      hash = hashes[at]
      if hashes.get(at + lookahead) is some(later) {
        @slots.prefetch(Int(later) & (slot_count - 1))
      }

      missing.prefetch(at + lookahead)
      var slot = Int(hash) & (slot_count - 1)
      while @slots[slot] != 0 {
        other = @slots[slot] - 1
        if @hashes[other] == hash {
          source = @sources[other]
          if missing[at].is_same(pieces[source.piece].missing[source.at], long_names) {
            return u32(first_id + other)
          }
        }

        slot = (slot + 1) & (slot_count - 1)
      }

      @hashes.push(hash)
      @sources.push(Source { piece: u32(number), at: u32(at) })
      @slots[slot] = u32(@hashes.size)
      u32(first_id + @hashes.size - 1)
    })
  })
}

fn store(edit known: Known, newcomers: Newcomers, pieces: [Piece], long_names: [u8]) {
  first_id = known.count()
  known.make_room_for(first_id + newcomers.hashes.size)
  threads.both_editing(
    newcomers.hashes.size,
    () => append_names(newcomers.sources, pieces, long_names, edit known.bytes, edit known.offsets),
    edit known.index,
    (edit index) => index.add_all(newcomers.hashes, first_id),
  )
}

fn append_names(
  sources: [Source],
  pieces: [Piece],
  long_names: [u8],
  edit bytes: List<u8>,
  edit offsets: Offsets,
) {
  var end = bytes.size
  bytes.grow_by(sources.size * longest_short + long_names.size, 0)
  edit out = bytes[..]
  for source in sources {
    spelling = pieces[source.piece].missing[source.at]
    if spelling.is_short() {
      end += spelling.write(edit out[end..])
    } else {
      name = spelling.long_name(long_names)
      out[end..end + name.size].copy_from(name)
      end += name.size
    }

    offsets.push(end)
  }

  bytes.truncate(end)
}
