fn expect_numbered_in_order(words: [Text]) {
  var mentions = Mentions.new()
  for position, word in words { expect Int(mentions.add(word)) == position }
  (names, ids) = mentions.finish()

  distinct = Set.of(words)
  expect names.count() == distinct.size and ids.size == words.size
  for position, word in words {
    expect Int(ids[position]) == distinct.position(word)
    expect names.find(word) == ids[position] and names.name(ids[position]) == word
    expect (names.find("{word}x") is not none) == distinct.has("{word}x")
  }
}

test "names are numbered in the order that they're first mentioned" (words: List<Text>) {
  expect_numbered_in_order(words + words)
}

test "no mention is lost at the end of a group of lookups" {
  count = 3 * lookups_at_once + each(-1, 0, 1)
  expect_numbered_in_order(List.filled_by(count, n => "lot-{n * n % 1009}"))
}

test "two names with the same hash stay apart" {
  expect hash_of("lot-53046") == hash_of("lot-131525")
  expect_numbered_in_order(["lot-53046", "lot-131525", "lot-53046"])
}
