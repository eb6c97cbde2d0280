type SpanSize = Int where 0 <= it <= 1 << 34

test "spans come back as they were given, even past 4 GB" (sizes: [SpanSize]) {
  var offsets = Offsets.new(), ends: List<Int> = [0]
  for size in [each(0, (1 << 32) - 1, 1 << 32)] + sizes.map(size => Int(size)) {
    ends.push(ends[ends.size - 1] + size)
    offsets.push(ends[ends.size - 1])
  }

  expect offsets.span_count() == ends.size - 1
  for number in 0..ends.size - 1 {
    expect offsets.span(number) == (ends[number], ends[number + 1])
  }
}
