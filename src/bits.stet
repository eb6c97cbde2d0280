// Sets of lots, with a bit for each. Millions of them fit in a core's own cache.

import parallel

pub data Bits { words: List<u64> = [] }

pub fn Bits.with_room_for(count: Size) -> Bits {
  Bits { words: List.filled(count.ceil_div(64), 0) }
}

fn bit_of(number: u32) -> u64 { u64(1) << Int(number % 64) }

pub fn Bits.has(self, number: u32) -> Bool { (@words[number / 64] & bit_of(number)) != 0 }

pub fn Bits.add(edit self, number: u32) { @words[number / 64] |= bit_of(number) }

pub fn Bits.make_room_for(edit self, count: Size) { @words.grow_to(count.ceil_div(64), 0) }

// The other numbers below `count`, which is what the set has room for.
pub fn Bits.complement(self, count: Size) -> Bits {
  var words = @words.map(word => ~word)
  if count % 64 != 0 { words[count / 64] &= bit_of(u32(count)) - 1 }
  Bits { words }
}

// A thread gets this much of a set at a time.
const words_per_share = 1024

// The members of share n have the places in `bounds[n]..bounds[n + 1]`.
pub fn Bits.share_bounds(self) -> List<Int> {
  var bounds: List<Int> = [0]
  for at, share in @words.chunks(words_per_share) { bounds.push(bounds[at] + count_bits(share)) }
  bounds
}

// Passes each member's place in its share, and the member.
pub inline fn Bits.each_in_share(self, share: Int, visit: fn(Int, Int)) {
  var place = 0
  each_bit(@words.chunk_up_to(share, words_per_share), bit => {
    visit(place, share * words_per_share * 64 + bit)
    place += 1
  })
}

pub fn Bits.list(self) -> List<u32> {
  bounds = @share_bounds()
  var numbers = List<u32>.filled(bounds[bounds.size - 1], 0)
  parallel.parts(edit numbers, bounds, (share, edit out) => {
    @each_in_share(share, (place, number) => { out[place] = u32(number) })
  })

  numbers
}

pub simd fn count_bits(words: [u64]) -> Int {
  var count = 0
  for word in words { count += word.count_ones() }
  count
}

// Passes the position of each bit that's set, from the lowest.
pub inline fn each_bit(words: [u64], visit: fn(Int)) {
  for at, word in words {
    var rest = word
    while rest != 0 {
      visit(at * 64 + rest.trailing_zeros())
      rest &= rest - 1
    }
  }
}

// A set whose members have places, counting from 0 in the order of their numbers.
pub type Placed { pub readonly bits: Bits, pub readonly count: Int, before_word: List<u32> }

pub fn Placed.of(take bits: Bits) -> Placed {
  var before_word = List<u32>.filled(bits.words.size, 0), count = 0
  for at, word in bits.words {
    before_word[at] = u32(count)
    count += word.count_ones()
  }

  Placed { bits, count, before_word }
}

// How many members are less than `number`.
pub fn Placed.place_of(self, number: u32) -> u32 {
  lower = @bits.words[number / 64] & (bit_of(number) - 1)
  @before_word[number / 64] + u32(lower.count_ones())
}

pub fn Placed.find(self, number: u32) -> u32? {
  if @bits.has(number) { @place_of(number) } else { none }
}
