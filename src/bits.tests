test "members are listed and placed in order" (numbers: [u8]) {
  var bits = Bits.with_room_for(256)
  for number in numbers { bits.add(number) }
  members = Set.of(numbers.map(number => u32(number))).keys().sorted()
  expect bits.list() == members

  placed = Placed.of(bits)
  expect placed.count == members.size
  for number in 0..256 {
    expect placed.find(u32(number)).map(place => Int(place)) == members.find(u32(number))
  }
}

test "a complement stops at the count" {
  count = each(1, 63, 64, 65)
  var bits = Bits.with_room_for(count)
  bits.add(0)
  expect bits.complement(count).list() == List.filled_by(count - 1, at => u32(at + 1))
}

test "no member is lost where a set is divided among threads" {
  end = u32(words_per_share * 64)
  members: List<u32> = [0, end - 1, end, 3 * end - 1, 3 * end]
  var bits = Bits.with_room_for(3 * end + 1)
  for member in members { bits.add(member) }
  expect bits.list() == members
}
