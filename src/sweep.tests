import ./sample_networks { oven }

test "a node is first reached as soon as a chain of open gates leads to it" {
  expect earliest_entries(oven(), [3]).map(entry => entry.time)
    == [50, after_all, 50, before_all, 50, 50]
}
