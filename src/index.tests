fn expect_all_found(index: Index, hashes: [u32]) {
  for number, hash in hashes {
    expect index.find(hash, other => other == u32(number)) == u32(number)
    (is_likely, guess) = index.guess(hash)
    expect is_likely and guess < hashes.size and index.find(hash, _ => false) is none
  }
}

test "every number is found, however the table was filled" (hashes: [u32]) {
  var index = Index.with_room_for(hashes.size)
  for number, hash in hashes { index.add(hash, u32(number)) }
  expect_all_found(index, hashes)
  expect_all_found(Index.of(hashes, hashes.size), hashes)
}

test "a bucket may overflow past the end of a part, or of the table" {
  last_of_part = u32(each(1, 2, part_count) * fewest_buckets_in_part - 1)
  hashes = List.filled(3 * bucket_size, last_of_part)
  room = room_in(part_count * fewest_buckets_in_part * bucket_size)
  expect_all_found(Index.of(hashes, room), hashes)
}
