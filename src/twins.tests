// Names for tests, in pairs that have the same hash.

import ./spelling { hash_of }

// Short, long and non-ASCII names are each kept in their own way, so every two kinds have a pair.
pub const twins: List<Text> = [
  "lot-19256", "lot-75202",
  "a-lot-with-a-long-name-64823", "a-lot-with-a-long-name-65068",
  "lôt-21456", "lôt-42995",
  "lot-14380", "a-lot-with-a-long-name-36383",
  "lot-3958", "lôt-63618",
  "lôt-2854", "a-lot-with-a-long-name-37864",
]

test "each pair has one hash" {
  for pair in twins.chunks(2) { expect hash_of(pair[0]) == hash_of(pair[1]) }
}
