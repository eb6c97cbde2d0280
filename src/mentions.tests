import ./twins { twins }

fn expect_numbered_in_order(words: [Text], batch_size: Int) {
  var mentions = Mentions.new(), ids = List<u32>()
  for batch in words.chunks(batch_size) {
    for position, word in batch { expect Int(mentions.add(word)) == position }
    mentions.look_up((edit numbers, _) => ids.extend(numbers))
  }

  names = mentions.into_names()
  distinct = Set.of(words)
  expect names.count() == distinct.size and ids.size == words.size
  for position, word in words {
    expect Int(ids[position]) == distinct.position(word)
    expect names.find(word) == ids[position] and names.name(ids[position]) == word
    expect (names.find("{word}x") is not none) == distinct.has("{word}x")
  }
}

test "names are numbered in the order that they're first mentioned" (words: List<Text>) {
  expect_numbered_in_order(words + words, each(1, 3, 1000))
}

test "names of every size are kept, in any script" {
  letter = each("a", "é", "\u{0}")
  words = List.filled_by(60, size => letter.repeat(size))
  expect_numbered_in_order(words + words.reversed(), each(7, 1000))
}

test "no mention is lost at the end of a piece" {
  count = 3 * piece_size + each(-1, 0, 1)
  padding = each("", "-with-a-name-that-is-not-short")
  expect_numbered_in_order(
    List.filled_by(count, n => "lot-{n * n % 20_011}{padding}"),
    2 * piece_size,
  )
}

test "two names with the same hash stay apart" {
  pair = twins.chunk(each(0..twins.size / 2), 2)
  words = if each(false, true) { pair.reversed() } else { copy pair }
  expect_numbered_in_order(words + words, each(1, 2, 4))
}
