import lottrace { Grade, Grades, History, Step, Trace }
import ./shorthand { at, received, run }

// Every graded lot, worst first.
fn summary(history: History) -> Text {
  found = Trace.of(history, ["S"])
  grades = Grades.of(found)
  lists = Grade.all.map(grade => grades.lots(grade).map(lot => {
    if grades.exposed_from(lot) is some(time) { "{lot}@{time.seconds()}" } else { "{lot}" }
  }))

  lists.map(lots => lots.join(" ")).join("/")
}

test "a batch that left before the suspect came is flagged, and out of order" {
  var records = received("S A B C")
  records.mix(["S"], "M")
  run(edit records, "mixer", [("A", 0, 10), ("B", 20, 30)])
  run(edit records, "dryer", [("M", 40, 50), ("A", 60, 70), ("C", 80, 90)])
  records.clean("dryer", at(75))
  for batch in ["M", "A", "B", "C"] { records.finish(batch) }
  history = History.of(records)
  expect summary(history) == "S M/A@60/B"

  found = Trace.of(history, ["S"])
  grades = Grades.of(found)
  expect found.verdict("B") == :flagged and grades.grade("B") == :out_of_order
  expect found.verdict("C") == :clear and grades.grade("C") is none
  expect Grade.all.map(grade => grades.finished_batches(grade).join(" ")) == ["M", "A", "B"]
}

test "a giver has to be exposed by the end of its use, and a tie counts" {
  (end, expected) = each((60, "S/A@60 B@80/"), (59, "S/A@60/B"))
  var records = received("S A B")
  run(edit records, "dryer", [("S", 40, 50), ("A", 60, 70)])
  run(edit records, "mixer", [("A", 0, end), ("B", 80, 90)])
  expect summary(History.of(records)) == expected
}

test "a long use carries nothing back to a lot that had left" {
  var records = received("S A B C")
  run(edit records, "oven", [("A", 0, 100), ("B", 10, 20), ("C", 30, 60), ("S", 50, 70)])
  expect summary(History.of(records)) == "S/A@50 C@50/B"
}

test "a split passes on the time of exposure" {
  var records = received("S A X Y")
  records.split("A", ["P", "Q"])
  run(edit records, "dryer", [("S", 40, 50), ("A", 60, 70)])
  run(edit records, "press", [("P", 0, 10), ("X", 80, 90)])
  run(edit records, "coater", [("Q", 80, 90), ("Y", 100, 110)])
  expect summary(History.of(records)) == "S/A@60 Y@100 P@60 Q@60/X"
}

fn story(chain: List<Step>?) -> Text { (chain else []).map(step => "{step}").join(", ") }

test "a lot has a grade for each suspect, and its own is the worst" {
  var records = received("U T S A")
  records.mix(["S"], "M")
  records.mix(["M"], "N")
  records.mix(["N"], "B")
  run(edit records, "mixer", [("T", 0, 10), ("B", 20, 30)])
  run(edit records, "press", [("A", 0, 10), ("B", 40, 50)])
  run(edit records, "dryer", [("U", 60, 70), ("A", 80, 90)])
  history = History.of(records)
  found = Trace.of(history, ["U", "T", "S"])
  grades = Grades.of(found)
  expect grades.by_suspect("B").map(each => "{each.suspect} {each.grade}")
    == ["U out_of_order", "T carryover", "S material"]
  expect grades.grade("B") == :material and grades.exposed_from("B") is none
  expect story(grades.chain_to("B")) == "S was mixed into M, M was mixed into N, N was mixed into B"
  expect story(found.chain_to("B")) == "T shared mixer with B"
}

test "a carryover's chain is the one that exposes it first, even around a loop" {
  var records = received("S A B")
  run(edit records, "mixer", [("S", 0, 10), ("B", 100, 110)])
  run(edit records, "dryer", [("S", 20, 30), ("A", 40, 50)])
  records.rework_into("A", "B")
  records.rework_into("B", "A")
  history = History.of(records)
  expect summary(history) == "S/A@40 B@40/"

  found = Trace.of(history, ["S"])
  expect story(Grades.of(found).chain_to("B")) == "S shared dryer with A, A was reworked into B"
  expect story(found.chain_to("B")) == "S shared mixer with B"
}

test "of two chains that expose a lot at once, the one whose use started first is shown" {
  var records = received("S T A B")
  run(edit records, "press", [("S", 20, 30), ("T", 0, 10), ("A", 40, 50), ("B", 60, 70)])
  history = History.of(records)
  found = Trace.of(history, ["S", "T"])
  expect story(Grades.of(found).chain_to("B")) == "T shared press with B"
}

test "a chain only gets past a cleaning by a use that goes on through it" {
  var records = received("S A B")
  run(edit records, "oven", [("S", 0, 10), ("A", 15, 20), ("B", 30, 40)])
  records.clean("oven", at(each(15, 17, 20)))
  history = History.of(records)
  found = Trace.of(history, ["S"])
  expect story(Grades.of(found).chain_to("B")) == "S shared oven with A, A shared oven with B"
}

test "a cleaning while two lots are both inside doesn't come between them" {
  var records = received("S B")
  records.finish("B")
  run(edit records, "oven", [("B", 0, 30), ("S", 20, 40)])
  records.clean("oven", at(25))
  history = History.of(records)
  expect summary(history) == "S/B@20/"

  found = Trace.of(history, ["S"])
  expect story(found.chain_to("B")) == "S shared oven with B"
  expect story(Grades.of(found).chain_to("B")) == "S shared oven with B"
}

test "the order of the suspects picks a trace's chain, but not a grade's" {
  suspects = each(["S", "T"], ["T", "S"])
  var records = received("S T")
  records.mix(["T", "S"], "B")
  records.finish("B")
  history = History.of(records)
  found = Trace.of(history, suspects)
  expect story(found.chain_to("B")) == "{suspects[0]} was mixed into B"
  expect story(Grades.of(found).chain_to("B")) == "S was mixed into B"
}

test "lots that are unverified or unknown have no grade, and nor has any without suspects" {
  var records = received("S")
  records.mix(["gap"], "A")
  history = History.of(records)
  found = Trace.of(history, ["S"].first_items(each(0, 1)))
  grades = Grades.of(found)
  for lot in ["gap", "A", "unknown"] {
    expect grades.grade(lot) is none and grades.exposed_from(lot) is none
    expect grades.chain_to(lot) is none and grades.by_suspect(lot).is_empty()
  }
}

test "the first and last moments are times like any other" {
  time = Moment.checked_from_micros(each(-(1 << 59), 1 << 59)) else panic("both are in range")
  var records = received("S A")
  for lot in ["A", "S"] { records.use_equipment("press", lot, time, time) }
  history = History.of(records)
  found = Trace.of(history, ["S"])
  expect Grades.of(found).exposed_from("A") == time
}
