import lottrace { Grades, History, Records, Trace }
import ./shorthand { at, received, run }

// For the suspect S, M is material, A is carryover, B is out of order and C is clear.
fn plant(receipts: Str = "S A B C", finished: Str = "M A B C") -> Records {
  var records = received(receipts)
  records.mix(["S"], "M")
  run(edit records, "mixer", [("A", 0, 10), ("B", 20, 30)])
  run(edit records, "dryer", [("M", 40, 50), ("A", 60, 70), ("C", 80, 90)])
  records.clean("dryer", at(75))
  for batch in finished.words() { records.finish(batch) }
  records
}

// Gives the list, and checks that the answer for each lot agrees. No record ever mentions Z.
fn put_forward(take records: Records, suspects: [Str] = ["S"]) -> Text {
  history = History.of(records)
  found = Trace.of(history, suspects)
  grades = Grades.of(found)
  batches = grades.batches_put_forward()
  for lot in "S T M A B C P Q Z gap".words() {
    expect grades.is_put_forward(lot) == batches.has(lot)
  }

  batches.join(" ")
}

test "clear and out-of-order batches are put forward, and keep their verdicts and grades" {
  expect put_forward(plant()) == "B C"

  history = History.of(plant())
  found = Trace.of(history, ["S"])
  expect found.verdict("B") == :flagged and Grades.of(found).grade("B") == :out_of_order
}

test "the list is in the order of first mention" {
  expect put_forward(plant(receipts: "S A C B")) == "C B"
}

test "only finished batches are put forward, and each just once" {
  expect put_forward(plant(finished: "M A C C")) == "C"
}

test "the portions of an out-of-order batch are put forward" {
  var records = plant()
  records.split("B", ["P", "Q"])
  for batch in ["P", "Q"] { records.finish(batch) }
  expect put_forward(records) == "B C P Q"
}

test "a batch that's out of order for one suspect and carryover for another is held back" {
  var records = plant()
  records.receive("T")
  run(edit records, "press", [("T", 0, 5), ("B", 10, 15)])
  expect put_forward(records, ["S", "T"]) == "C"
}

test "a batch that's out of order for one suspect and material for another is held back" {
  var records = plant()
  records.receive("T")
  records.rework_into("T", "B")
  expect put_forward(records, ["S", each("T", "B")]) == "C"
}

test "with no suspects and no gaps, every finished batch is put forward" {
  expect put_forward(plant(), []) == "A B C M"
  expect put_forward(Records.new(), []) == ""
}

test "a tie in time holds a batch back" {
  (end, expected) = each((60, ""), (59, "B"))
  var records = received("S A B C")
  run(edit records, "dryer", [("S", 40, 50), ("A", 60, 70)])
  run(edit records, "mixer", [("A", 0, end), ("B", 80, 90)])
  for batch in ["A", "B"] { records.finish(batch) }
  expect put_forward(records) == expected
}

test "an out-of-order flag doesn't release a batch whose source record is missing" {
  suspects = ["S"].first_items(each(0, 1))
  expect put_forward(plant(receipts: "S A C", finished: "B C"), suspects) == "C"
}

test "an out-of-order batch is held back if one of its ingredients has no record" {
  var records = plant()
  records.mix(["B", "gap"], "P")
  records.finish("P")
  expect put_forward(records) == "B C"
}

test "a gap holds a batch back even by a chain that's out of order" {
  suspects = ["S"].first_items(each(0, 1))
  expect put_forward(plant(receipts: "A B C"), suspects) == "C"
}

test "a failed portion only holds back the others if its blend is a suspect too" {
  var records = received("A")
  records.mix(["A"], "C")
  records.split("C", ["B", "F"])
  records.finish("B")
  expect put_forward(records, ["F"]) == "B"
  expect put_forward(records, ["F", "C"]) == ""

  history = History.of(records)
  expect Trace.of(history, ["F"]).verdict("B") == :clear
  found = Trace.of(history, ["F", "C"])
  expect Grades.of(found).grade("B") == :material
}
