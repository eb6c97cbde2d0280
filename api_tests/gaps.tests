import lottrace { Ancestry, History, Records, Trace }

fn gaps_in(records: Records) -> Text {
  History.of(records).gaps().map(gap => "{gap.lot} {gap.reason.name}").join(", ")
}

test "an input with no record is a gap, and what's made from it has a chain from there" {
  var records = Records.new()
  records.receive("starch")
  records.mix(["starch", "mystery"], "blend")
  records.split("blend", ["portion"])
  expect gaps_in(records) == "mystery no_record"

  history = History.of(records)
  expect (try history.chain_from_gap("portion")).map(step => step.source) == ["mystery", "blend"]
  expect history.chain_from_gap("starch") is none
}

test "a source record can come after the records that use it" {
  var records = Records.new()
  records.rework_as("portion", "reworked")
  records.split("blend", ["portion"])
  records.mix(["starch", "starch"], "blend")
  records.receive("starch")
  expect gaps_in(records) == ""
}

test "added rework, equipment and finishing don't stand in for a source record" {
  var records = Records.new()
  records.receive("scrap")
  records.rework_into("scrap", "a")
  records.use_equipment("press", "b", Moment.epoch(), Moment.epoch())
  records.finish("c")
  expect gaps_in(records) == "a no_record, b no_record, c no_record"
}

test "a mix of nothing is a gap, even if the batch has another record" {
  var records = Records.new()
  records.receive("starch")
  records.mix([], "blend")
  if each(false, true) { records.mix(["starch"], "blend") }
  expect gaps_in(records) == "blend no_inputs"
}

test "lots that are made only from each other are gaps, until a record starts the circle" {
  var records = Records.new()
  records.receive("starch")
  records.mix(["starch", "b"], "a")
  records.split("a", ["b", "outside"])
  expect gaps_in(records) == "b circular, a circular"

  records.mix(["starch"], "a")
  expect gaps_in(records) == ""
}

test "a lot that's reworked under its own name isn't its own source" {
  var records = Records.new()
  records.rework_as("a", "a")
  expect gaps_in(records) == "a circular"
}

test "a rework loop that has its source record isn't a gap for being made from a circle" {
  var records = Records.new()
  records.rework_as("starch", "starch")
  records.mix(["starch"], "blend")
  records.split("blend", ["a", "b", "scrap"])
  records.rework_as("scrap", "blend")
  expect gaps_in(records) == "starch circular"

  history = History.of(records)
  expect Ancestry.of(history, ["a", "b"]).common_ingredients().map(each => each.lot) == ["starch"]
  expect Trace.of(history, []).lots(:clear).is_empty()
}

test "a split with no portions is no gap" {
  var records = Records.new()
  records.receive("S")
  records.split("S", [])
  expect History.of(records).gaps().is_empty()
}
