fn expect_same_back(numbers: [Int]) {
  packed = Packed.of(numbers)
  for at, number in numbers { expect packed.at(at) == number }
}

test "any times come back as they were given" (times: [Moment]) {
  expect_same_back(times.map(time => time.micros()))
  expect_same_back([1 << 59, -(1 << 59), 1])
}

test "round times come back, even if one isn't round" (counts: [i32], odd: u8) {
  unit = each(1, 1000, 1_000_000, 60_000_000)
  expect_same_back(counts.map(count => Int(count) * unit + 7) + [Int(odd)])
  expect_same_back(counts.map(count => Int(count) * unit + 7))
}

test "a month of minutes takes two bytes for each" {
  expect Packed.of(List.filled_by(30, day => (1 << 50) + (24h * day).micros())).planes.size == 2
}
