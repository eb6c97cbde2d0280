test "equipment is numbered in the order that it's first mentioned" (words: List<Text>) {
  all = words + List.filled_by(each(0, 60), size => "m".repeat(size))
  distinct = Set.of(all)
  var roster = Roster.new()
  for word in all + all {
    expect Int(roster.number_of(word)) == distinct.position(word)
  }

  expect roster.into_names() == distinct.keys()
}
