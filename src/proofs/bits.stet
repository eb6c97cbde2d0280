part of bits

// So no two members have the same place.
pub proof fn rank_rises(words: [u64], low: Int, high: Int) {
  about rank(words, low), rank(words, high)

  decreases max(high, 0)

  claim if low < high {
    rank(words, low) + Int(is_set(words, low)) <= rank(words, high)
  }

  if high > 0 { rank_rises(words, low, high - 1) }
}

pub proof fn rank_is_level(words: [u64], low: Int, high: Int) {
  require 0 <= low <= high, every number in low..high { not is_set(words, number) }
  claim rank(words, high) == rank(words, low)
}

pub proof fn rank_stops(words: [u64], number: Int) {
  about rank(words, number)
  claim if number >= 64 * words.size { rank(words, number) == rank(words, 64 * words.size) }
}

proof fn rank_in_part(words: [u64], start: Int, end: Int, number: Int) {
  require 0 <= start <= end <= words.size, 0 <= number <= 64 * (end - start)
  claim rank(words, 64 * start + number)
    == rank(words, 64 * start) + rank(words[start..end], number)

  if number > 0 { rank_in_part(words, start, end, number - 1) }
}

spec fn low_bits(word: u64, count: Int) -> u64 {
  if count >= 64 { word } else if count <= 0 { 0 } else { word & ((u64(1) <<% count) -% 1) }
}

proof fn one_more_bit(word: u64, count: Int) {
  require 0 <= count < 64
  claim low_bits(word, count + 1).count_ones()
    == low_bits(word, count).count_ones() + Int(has_bit(word, count))
}

proof fn rank_in_word(words: [u64], at: Int, count: Int) {
  require 0 <= at < words.size, 0 <= count <= 64
  claim rank(words, 64 * at + count)
    == rank(words, 64 * at) + low_bits(words[at], count).count_ones()

  if count > 0 {
    rank_in_word(words, at, count - 1)
    one_more_bit(words[at], count - 1)
  }
}

// Whether `rest` has just those bits of a word whose numbers are `next` or more.
spec fn is_rest(words: [u64], at: Int, next: Int, rest: u64) -> Bool {
  0 <= at < words.size and 64 * at <= next <= 64 * at + 64 and every bit in 0..64 {
    has_bit(rest, bit) == (64 * at + bit >= next and has_bit(words[at], bit))
  }
}

proof fn lowest_in_word(word: u64) {
  claim has_bit(word, word.trailing_zeros()) == (word != 0)
  claim every bit in 0..word.trailing_zeros() { not has_bit(word, bit) }
  claim every bit in 0..64 {
    has_bit(word & (word -% 1), bit) == (has_bit(word, bit) and bit != word.trailing_zeros())
  }
}

proof fn lowest_bit(words: [u64], at: Int, next: Int, rest: u64) {
  spec found = 64 * at + rest.trailing_zeros()

  require is_rest(words, at, next, rest)

  claim next <= found and every number in next..found { not is_set(words, number) }
  claim rank(words, found) == rank(words, next)
  claim if rest != 0 { nth_set(words, rank(words, next)) == found }
  claim if rest != 0 {
    is_set(words, found) and is_rest(words, at, found + 1, rest & (rest -% 1))
  }

  lowest_in_word(rest)

  rank_is_level(words, next, found)
  nth_of_rank(words, found)
}

// The member below `end` that has this place.
spec fn member_at(words: [u64], place: Int, end: Int) -> Int {
  claim if 0 <= place < rank(words, end) { is_set(words, result) and rank(words, result) == place }

  if end <= 0 or rank(words, end - 1) <= place { end - 1 } else { member_at(words, place, end - 1) }
}

pub proof fn nth_of_rank(words: [u64], number: Int) {
  claim if is_set(words, number) {
    rank(words, number) < rank(words, 64 * words.size)
      and nth_set(words, rank(words, number)) == number
  }
}
