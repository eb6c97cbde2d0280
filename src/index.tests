fn expect_all_found(index: Index, hashes: [u32]) {
  for number, hash in hashes {
    expect index.find(hash, other => other == u32(number)) == u32(number)
    expect index.find(hash, _ => false) is none

    guess = index.guess(hash)
    expect if guess.has_match { guess.number < hashes.size } else { guess.is_full }
  }
}

test "every number is found, however the table was filled" (hashes: [u32]) {
  var index = Index.with_room_for(hashes.size)
  for number, hash in hashes { index.add(hash, u32(number)) }
  expect_all_found(index, hashes)

  var filled_at_once = Index.with_room_for(hashes.size)
  filled_at_once.add_all(hashes[..hashes.size / 2], 0)
  filled_at_once.add_all(hashes[hashes.size / 2..], hashes.size / 2)
  expect_all_found(filled_at_once, hashes)
}

test "a bucket may overflow past the end of a part, or of the table" {
  var index = Index.with_room_for(fewest_for_threads)
  last_of_part = u32(each(1..=part_count) * index.buckets.size / part_count - 1)
  hashes = List.filled_by(fewest_for_threads, n => last_of_part | u32(n) << 20)
  index.add_all(hashes, 0)
  expect_all_found(index, hashes)
}
