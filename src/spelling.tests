fn name_of_size(size: Int) -> List<u8> { List.filled_by(size, at => u8(at + 1)) }

test "a change to any byte, or to the size, makes another name" {
  name = name_of_size(each(0..=40))
  expect is_same_name(name, name) and not is_same_name(name, name + [0])
  for at in 0..name.size {
    var other = copy name
    other[at] = 0
    expect not is_same_name(name, other) and hash_of(name) != hash_of(other)
  }
}

test "a short name is written as it was read" {
  name = name_of_size(each(0..=longest_short))
  var out = List<u8>.filled(longest_short, 0xff)
  size = Spelling.of_short(name).write(edit out)
  expect out[..size] == name
}
