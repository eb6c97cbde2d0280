import ./sample_networks { link, visit }

// Lot 4 feeds a loop of 3 and 2, which feeds 1 and then 0. Lots 3 and 1 visit the campaign 5.
fn line() -> Network {
  Network {
    node_count: 6,
    material: [link(4, 3), link(3, 2), link(2, 3), link(2, 1), link(1, 0)],
    visits: [visit(3, 10, 90), visit(1, 30, 40), visit(3, 50, 60)],
  }
}

test "a node is due at the first visit that its material gets to, even around a loop" {
  network = line()
  schedule = Schedule.of(network)
  expect schedule.due == [after_all, 30, 10, 10, 10, 10]
  expect schedule.order == [4, 3, 2, 5, 1, 0]
}

test "a node's visits are in order of opening, and the closings have their own order" {
  network = line()
  schedule = Schedule.of(network)
  expect schedule.outputs.at(2) == [3, 1]
  expect schedule.exits.at(5).map(exit => (exit.target, exit.closes)) == [(3, 90), (1, 40), (3, 60)]
  expect schedule.closings == [40, 60, 90]
}
