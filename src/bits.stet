// Sets of lots, with a bit for each. Millions of them fit in a core's own cache.

part proofs/bits

import parallel

pub data Bits { words: List<u64> = [] }

pub spec fn is_set(words: [u64], number: Int) -> Bool {
  0 <= number < 64 * words.size and has_bit(words[number / 64], number % 64)
}

// How many of the bits below `number` are set.
pub spec fn rank(words: [u64], number: Int) -> Int {
  claim 0 <= result <= max(number, 0)

  if number <= 0 { 0 } else { rank(words, number - 1) + Int(is_set(words, number - 1)) }
}

// The number of the set bit that has this rank.
pub spec fn nth_set(words: [u64], place: Int) -> Int {
  opaque

  claim if 0 <= place < rank(words, 64 * words.size) {
    is_set(words, result) and rank(words, result) == place
  }

  member_at(words, place, 64 * words.size)
}

pub spec fn Bits.holds(self, number: Int) -> Bool { is_set(@words, number) }

pub spec fn Bits.room(self) -> Int { 64 * @words.size }

pub spec fn Bits.count(self) -> Int { rank(@words, @room()) }

pub spec fn Bits.member(self, place: Int) -> Int { nth_set(@words, place) }

pub fn Bits.with_room_for(count: Size) -> Bits {
  claim result.words.size == (count + 63) / 64
  claim every number: Int { not result.holds(number) }

  Bits { words: List.filled(count.ceil_div(64), 0) }
}

fn bit_of(number: u32) -> u64 { u64(1) << Int(number % 64) }

pub fn Bits.has(self, number: u32) -> Bool {
  claim result == @holds(number) and number < @room()

  (@words[number / 64] & bit_of(number)) != 0
}

pub fn Bits.add(edit self, number: u32) {
  claim @words.size == old @words.size
  claim every other: Int {
    @holds(other) == (other == number or (old self).holds(other))
  }

  @words[number / 64] |= bit_of(number)
}

pub inline fn Bits.add_all(edit self, numbers: [u32]) {
  claim @words.size == old @words.size
  claim every other: Int {
    @holds(other) == ((old self).holds(other) or any number in numbers { number == other })
  }

  for at, number in numbers {
    invariant @words.size == old @words.size
    invariant every other: Int {
      @holds(other) == ((old self).holds(other) or any done in 0..at { numbers[done] == other })
    }

    @add(number)
  }
}

pub fn Bits.union(self, other: Bits) -> Bits {
  require other.words.size == @words.size
  claim every number: Int {
    result.holds(number) == (@holds(number) or other.holds(number))
  }

  Bits { words: List.filled_by(@words.size, at => @words[at] | other.words[at]) }
}

pub fn Bits.intersection(self, other: Bits) -> Bits {
  require other.words.size == @words.size
  claim every number: Int {
    result.holds(number) == (@holds(number) and other.holds(number))
  }

  Bits { words: List.filled_by(@words.size, at => @words[at] & other.words[at]) }
}

pub fn Bits.has_all(self, other: Bits) -> Bool { @union(other) == self }

pub fn Bits.make_room_for(edit self, count: Size) {
  claim @words.size == max(old @words.size, (count + 63) / 64)
  claim every number: Int { @holds(number) == (old self).holds(number) }

  @words.grow_to(count.ceil_div(64), 0)
}

// The other numbers below `count`, which is what the set has room for.
pub fn Bits.complement(self, count: Size) -> Bits {
  require @words.size == (count + 63) / 64
  claim result.words.size == @words.size
  claim every number: Int {
    result.holds(number) == (0 <= number < count and not @holds(number))
  }

  var words = @words.map(word => ~word)
  if count % 64 != 0 { words[count / 64] &= bit_of(u32(count)) - 1 }
  Bits { words }
}

// A thread gets this much of a set at a time.
const words_per_share = 1024

pub spec fn Bits.before_share(self, share: Int) -> Int {
  rank(@words, share * words_per_share * 64)
}

// The members of share n have the places in `bounds[n]..bounds[n + 1]`.
pub fn Bits.share_bounds(self) -> List<Int> {
  claim result.last() == @count()
  claim every share, bound in result { bound == @before_share(share) }

  var bounds: List<Int> = [0]
  for share in 0..@words.size.ceil_div(words_per_share) {
    invariant every at, bound in bounds { bound == @before_share(at) }

    (start, end) = (share * words_per_share, min((share + 1) * words_per_share, @words.size))
    bounds.push(bounds[share] + count_bits(@words[start..end]))
    proof rank_in_part(@words, start, end, 64 * (end - start))
  }

  bounds
}

// Passes each member's place in its share, and the member.
pub inline fn Bits.each_in_share(self, share: Int, visit: fn(Int, Int)) {
  each_bit(@words, share * words_per_share, min((share + 1) * words_per_share, @words.size), visit)
}

pub fn Bits.list(self) -> List<u32> {
  claim result.size == @count()
  claim every place, number in result { number == @member(place) }
  claim every number: u32 { result.has(number) == @holds(number) } by {
    nth_of_rank(@words, number)
  }

  bounds = @share_bounds()
  var numbers = List<u32>.filled(bounds[bounds.size - 1], 0)
  parallel.parts(edit numbers, bounds, (share, edit out) => {
    @each_in_share(share, (place, number) => {
      invariant every at in 0..place { out[at] == @member(bounds[share] + at) }

      out[place] = u32(number)
    })
  })

  numbers
}

pub fn set_bit(edit words: [u64], number: Size) {
  claim every other: Int {
    is_set(words, other) == (other == number or is_set(old words, other))
  }

  words[number / 64] |= u64(1) << (number % 64)
}

pub simd fn count_bits(words: [u64]) -> Int {
  claim result == rank(words, 64 * words.size)

  var count = 0
  for at, word in words {
    proof rank_in_word(words, at, 64)
    count += word.count_ones()
  }

  count
}

// Visits the bits that are set in `words[start..end]`, from the lowest. It passes how many of those
// came before, and the bit's number.
pub inline fn each_bit(words: [u64], start: Size, end: Size, visit: fn(Int, Int)) {
  var place = 0
  for at in start..end {
    invariant place == rank(words, 64 * at) - rank(words, 64 * start)

    var rest = words[at]
    spec var next = 64 * at
    while rest != 0 {
      invariant place == rank(words, next) - rank(words, 64 * start)

      proof lowest_bit(words, at, next, rest)
      visit(place, at * 64 + rest.trailing_zeros())
      spec next = at * 64 + rest.trailing_zeros() + 1
      place += 1
      rest &= rest - 1
    }

    proof lowest_bit(words, at, next, rest)
  }
}

// A set whose members have places, counting from 0 in the order of their numbers.
pub type Placed { pub readonly bits: Bits, pub readonly count: Int, before_word: List<u32> }
  claim @count == @bits.count()
  claim every at, before in @before_word { before == rank(@bits.words, 64 * at) }

pub spec fn Placed.holds(self, number: Int) -> Bool { @bits.holds(number) }

pub spec fn Placed.place(self, number: Int) -> Int { rank(@bits.words, number) }

pub fn Placed.of(take bits: Bits) -> Placed {
  claim result.bits == bits

  var before_word = List<u32>.filled(bits.words.size, 0), count = 0
  for at, word in bits.words {
    invariant count == rank(bits.words, 64 * at)
    invariant every done in 0..at { before_word[done] == rank(bits.words, 64 * done) }

    proof rank_in_word(bits.words, at, 64)
    before_word[at] = u32(count)
    count += word.count_ones()
  }

  Placed { bits, count, before_word }
}

// How many members are less than `number`.
pub fn Placed.place_of(self, number: u32) -> u32 {
  claim result == @place(number)

  lower = @bits.words[number / 64] & (bit_of(number) - 1)
  proof rank_in_word(@bits.words, number / 64, number % 64)
  @before_word[number / 64] + u32(lower.count_ones())
}

pub fn Placed.find(self, number: u32) -> u32? {
  claim (result is not none) == @holds(number)
  claim if result is some(place) { place == @place(number) }

  if @bits.has(number) { @place_of(number) } else { none }
}
