import ./records { Records }

// Lots 0 to 2 are reworked from the last to the first, and lot 3 is left out.
fn three_lots() -> Network {
  var records = Records.new()
  for lot in 0..4 { records.receive("{lot}") }
  for lot in 0..3 { records.rework_into("{lot + 1}", "{lot}") }
  records.rework_into("0", "3")
  for (lot, start) in [("0", 50), ("2", 10), ("3", 30)] {
    time = Moment.epoch() + 1us * start
    records.use_equipment("press", lot, time, time + 5us)
  }

  Network.of(History.of(records), Placed.of(Bits { words: [0b111] }))
}

fn Network.summary(self) -> Text {
  gates = List.filled_by(@gate_count(), number => {
    Gate { source, target, opens, closes, .. } = @gate(number)
    if opens == before_all { "{source}>{target}" } else { "{source}>{target} {opens}..{closes}" }
  })

  gates.join(", ")
}

test "material opens first, going downstream, and then the visits in order of time" {
  var network = three_lots()
  network.sort()
  expect network.summary() == "2>1, 1>0, 2>3 10..15, 3>2 10..15, 0>3 50..55, 3>0 50..55"
}

test "a reversed network goes upstream, and back in time" {
  var network = three_lots()
  network.reverse()
  network.sort()
  expect network.summary() == "0>1, 1>2, 0>3 -55..-50, 3>0 -55..-50, 2>3 -15..-10, 3>2 -15..-10"
}

test "a network that stops at a deadline keeps the visits that open by then" {
  var network = three_lots()
  network.sort()
  network.stop_at(10)
  expect network.summary() == "2>1, 1>0, 2>3 10..15, 3>2 10..15"
  network.stop_at(before_all)
  expect network.summary() == "2>1, 1>0"
}
