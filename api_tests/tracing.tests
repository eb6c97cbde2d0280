import lottrace { Chains, EndsBeforeStart, Grades, History, Records, Step, Trace, UnknownLots }
import ./shorthand { at, received, run }

fn tablets() -> Records {
  var records = received("starch drug dye")
  records.mix(["starch", "drug"], "blend")
  records.split("blend", ["left", "right"])
  records.mix(["left", "dye"], "coated")
  records.rework_as("coated", "recoated")
  records
}

test "suspects pass through mixing, splitting and rework, and never backward" {
  history = History.of(tablets())
  found = Trace.of(history, ["dye", "starch"])
  expect found.suspects_in("recoated") == ["dye", "starch"]
  expect found.suspects_in("right") == ["starch"]
  expect found.suspects_in("dye") == ["dye"]
  expect found.suspects_in("drug").is_empty()
}

test "rework can carry a suspect around a loop" {
  var records = tablets()
  records.rework_into("coated", "blend")
  history = History.of(records)
  found = Trace.of(history, ["dye"])
  expect found.suspects_in("right") == ["dye"]
  expect found.suspects_in("starch").is_empty()
}

test "equipment carries a suspect forward until it's cleaned" {
  var records = Records.new()
  run(edit records, "press", [("before", 0, 1), ("bad", 3, 4), ("next", 6, 7), ("later", 9, 10)])
  run(edit records, "press", [("after", 12, 13)])
  records.clean("press", at(11))
  records.clean("dryer", at(5))
  history = History.of(records)
  found = Trace.of(history, ["bad"])
  for lot in ["next", "later"] { expect found.suspects_in(lot) == ["bad"] }
  for lot in ["before", "after"] { expect found.suspects_in(lot).is_empty() }
}

test "a lot that meets a suspect later also flags what followed it earlier" {
  var records = Records.new()
  run(edit records, "press", [("returning", 0, 1), ("early", 3, 4)])
  run(edit records, "press", [("bad", 6, 7), ("returning", 9, 10)])
  records.clean("press", at(5))
  history = History.of(records)
  chain = try Trace.of(history, ["bad"]).chain_to("early")
  expect chain.map(step => step.source) == ["bad", "returning"]
}

test "a use that ends before it starts is refused, and records nothing" {
  var records = Records.new()
  expect records.use_equipment("press", "a", at(2), at(1)) fails EndsBeforeStart {
    equipment: "press",
    lot: "a",
  }

  expect History.of(records).lot_count() == 0
}

test "mistyped suspects are refused, and all are named" {
  history = History.of(tablets())
  expect history.has("dye") and not history.has("Dye")
  expect Trace.of(history, ["Dye", "drug", "drug ", "Dye"]) fails UnknownLots {
    names: ["Dye", "drug "],
  }
}

test "a suspect that's given twice counts once" {
  history = History.of(tablets())
  expect Trace.of(history, ["dye", "dye"]).suspects_in("coated") == ["dye"]
}

fn sentences(chain: [Step]) -> List<Text> { chain.map(step => "{step}") }

test "a chain names the record behind each step" {
  var records = tablets()
  run(edit records, "dryer", [("drug", 1, 2)])
  run(edit records, "press", [("recoated", 1, 2), ("other", 3, 4)])
  history = History.of(records)
  expect sentences(try Trace.of(history, ["starch"]).chain_to("other")) == [
    "starch was mixed into blend",
    "blend was split into left",
    "left was mixed into coated",
    "coated was reworked into recoated",
    "recoated shared press with other",
  ]
}

test "a trace's chain is from the nearest suspect, and Chains has the others" {
  history = History.of(tablets())
  found = Trace.of(history, ["starch", "dye"])
  expect sentences(try found.chain_to("coated")) == ["dye was mixed into coated"]
  expect (try found.chain_to("dye")).is_empty()
  expect found.chain_to("drug") is none and found.chain_to("nothing") is none

  chain = try Chains.of(history, "starch").to("coated")
  expect chain.map(step => step.source) == ["starch", "blend", "left"]
  expect Chains.of(history, "nothing") fails UnknownLots { names: ["nothing"] }
}

test "a chain between overlapping uses goes through the earlier use that ends last" {
  var records = received("S L B T")
  run(edit records, "oven", [("L", 0, 100), ("S", 10, 20), ("B", 15, 25)])
  records.mix(["T"], "M")
  records.rework_into("M", "B")
  history = History.of(records)
  found = Trace.of(history, ["S"])
  expect sentences(try found.chain_to("B")) == ["S shared oven with L", "L shared oven with B"]
  grades = Grades.of(found)
  expect grades.grade("B") == :carryover and grades.exposed_from("B") == at(15)

  // That counts as two steps, so it ties with the chain from T.
  expect (try Trace.of(history, ["T", "S"]).chain_to("B")).map(step => step.source) == ["T", "M"]
}

test "uses with the same times are all paired with the one that was recorded first" {
  (order, expected) = each(("L S B", "S L"), ("S L B", "S"), ("B L S", "S"))
  var records = received("S L B")
  run(edit records, "oven", order.words().map(lot => (lot, 0, 10)))
  history = History.of(records)
  chain = try Trace.of(history, ["S"]).chain_to("B")
  expect chain.map(step => step.source).join(" ") == expected
}

test "each finished batch is flagged, unverified or clear" {
  var records = tablets()
  records.mix(["right", "mystery"], "doubtful")
  records.mix(["dye", "mystery"], "both")
  for batch in ["both", "doubtful", "right", "recoated", "right"] { records.finish(batch) }
  history = History.of(records)
  found = Trace.of(history, ["dye"])
  expect found.finished_batches(:flagged) == ["recoated", "both"]
  expect found.finished_batches(:unverified) == ["doubtful"]
  expect found.finished_batches(:clear) == ["right"]
  expect found.lots(:flagged) == ["dye", "coated", "recoated", "both"]
  expect found.verdict("never mentioned") == :unverified
}

test "doubt passes through equipment until a cleaning, even with no suspects" {
  var records = tablets()
  run(edit records, "press", [("mystery", 0, 1), ("right", 3, 4), ("left", 6, 7)])
  records.clean("press", at(5))
  history = History.of(records)
  expect Trace.of(history, []).lots(:unverified) == ["right", "mystery"]
}

test "an empty history clears nothing" {
  history = History.of(Records.new())
  found = Trace.of(history, [])
  expect found.verdict("") == :unverified and found.lots(:clear).is_empty()
}

test "a lot that no record mentions has no suspects and no chain, and isn't clear" {
  history = History.of(tablets())
  found = Trace.of(history, ["dye"])
  expect found.suspects_in("stranger").is_empty() and found.last_step_to("stranger") is none
  expect found.verdict("stranger") == :unverified
}

test "a refusal says what to correct" {
  unknown = UnknownLots { names: ["a", "b"] }
  backward = EndsBeforeStart { equipment: "press", lot: "a" }
  expect "{unknown}" == "no record mentions a, b"
  expect "{backward}" == "the use of press for a ends before it starts"
}

test "a chain has the exact names, whatever their size or script" {
  letter = each("a", "é")
  names = List.filled_by(30, size => letter.repeat(size))
  var records = Records.new()
  for at in 1..names.size { records.rework_as(names[at - 1], names[at]) }
  if each(false, true) {
    for name in names { records.finish(name) }
  }

  history = History.of(records)
  found = Trace.of(history, [names[0]])
  for at, name in names {
    expect (try found.chain_to(name)).map(step => step.target) == names[1..at + 1]
    expect found.suspects_in(name) == [""] and found.suspects_in("{name} ").is_empty()
  }
}
