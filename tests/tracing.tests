import lottrace { EndsBeforeStart, History, Records, Trace, UnknownLots }

fn hour(n: Int) -> Moment { Moment.epoch() + 1h * n }

fn tablets() -> Records {
  var records = Records.new()
  for lot in ["starch", "drug", "dye"] { records.receive(lot) }
  records.mix(["starch", "drug"], "blend")
  records.split("blend", ["left", "right"])
  records.mix(["left", "dye"], "coated")
  records.rework_as("coated", "recoated")
  records
}

test "suspects pass through mixing, splitting and rework, and never backward" {
  history = History.of(tablets())
  found = Trace.of(history, ["dye", "starch"])
  expect found.suspects_in("recoated") == ["dye", "starch"]
  expect found.suspects_in("right") == ["starch"]
  expect found.suspects_in("dye") == ["dye"]
  expect found.suspects_in("drug").is_empty()
}

test "rework can carry a suspect around a loop" {
  var records = tablets()
  records.rework_into("coated", "blend")
  history = History.of(records)
  found = Trace.of(history, ["dye"])
  expect found.suspects_in("right") == ["dye"]
  expect found.suspects_in("starch").is_empty()
}

test "equipment carries a suspect forward until it's cleaned" {
  var records = Records.new()
  for n, lot in ["before", "bad", "next", "later", "after"] {
    records.use_equipment("press", lot, hour(3 * n), hour(3 * n + 1))
  }

  records.clean("press", hour(11))
  records.clean("dryer", hour(5))
  history = History.of(records)
  found = Trace.of(history, ["bad"])
  for lot in ["next", "later"] { expect found.suspects_in(lot) == ["bad"] }
  for lot in ["before", "after"] { expect found.suspects_in(lot).is_empty() }
}

test "a use that ends before it starts is refused, and records nothing" {
  var records = Records.new()
  expect records.use_equipment("press", "a", hour(2), hour(1)) fails EndsBeforeStart {
    equipment: "press",
    lot: "a",
  }

  expect History.of(records).lot_count() == 0
}

test "mistyped suspects are refused, and all are named" {
  history = History.of(tablets())
  expect history.has("dye") and not history.has("Dye")
  expect Trace.of(history, ["Dye", "drug", "drug ", "Dye"]) fails UnknownLots {
    names: ["Dye", "drug "],
  }
}

test "a suspect that's given twice counts once" {
  history = History.of(tablets())
  expect Trace.of(history, ["dye", "dye"]).suspects_in("coated") == ["dye"]
}
