import lottrace { EndsBeforeStart, Gap, Grades, History, Records, Trace }
import ./shorthand { at, received, run }

// For the suspect S, M is material, A is carryover, B is out of order and C is clear.
fn plant(receipts: Str = "S A B C", finished: Str = "M A B C") -> Records {
  var records = received(receipts)
  records.mix(["S"], "M")
  run(edit records, "mixer", [("A", 0, 10), ("B", 20, 30)])
  run(edit records, "dryer", [("M", 40, 50), ("A", 60, 70), ("C", 80, 90)])
  records.clean("dryer", at(75))
  for batch in finished.words() { records.finish(batch) }
  records
}

// Gives the list, and checks that the answer for each lot agrees. No record ever mentions Z.
fn put_forward(take records: Records, suspects: [Str] = ["S"]) -> Text {
  history = History.of(records)
  found = Trace.of(history, suspects)
  grades = Grades.of(found)
  batches = grades.batches_put_forward()
  for lot in "S T M A B C P Q Z gap".words() {
    expect grades.is_put_forward(lot) == batches.has(lot)
  }

  batches.join(" ")
}

test "clear and out-of-order batches are put forward, and keep their verdicts and grades" {
  expect put_forward(plant()) == "B C"

  history = History.of(plant())
  found = Trace.of(history, ["S"])
  expect found.verdict("B") == :flagged and Grades.of(found).grade("B") == :out_of_order
}

test "the list is in the order of first mention" {
  expect put_forward(plant(receipts: "S A C B")) == "C B"
}

test "only finished batches are put forward, and each just once" {
  expect put_forward(plant(finished: "M A C C")) == "C"
}

test "the portions of an out-of-order batch are put forward" {
  var records = plant()
  records.split("B", ["P", "Q"])
  for batch in ["P", "Q"] { records.finish(batch) }
  expect put_forward(records) == "B C P Q"
}

test "a batch that's out of order for one suspect and carryover for another is held back" {
  var records = plant()
  records.receive("T")
  run(edit records, "press", [("T", 0, 5), ("B", 10, 15)])
  expect put_forward(records, ["S", "T"]) == "C"
}

test "a batch that's out of order for one suspect and material for another is held back" {
  var records = plant()
  records.receive("T")
  records.rework_into("T", "B")
  expect put_forward(records, ["S", each("T", "B")]) == "C"
}

test "with no suspects and no gaps, every finished batch is put forward" {
  expect put_forward(plant(), []) == "A B C M"
  expect put_forward(Records.new(), []) == ""
}

test "a tie in time holds a batch back" {
  (end, expected) = each((60, ""), (59, "B"))
  var records = received("S A B C")
  run(edit records, "dryer", [("S", 40, 50), ("A", 60, 70)])
  run(edit records, "mixer", [("A", 0, end), ("B", 80, 90)])
  for batch in ["A", "B"] { records.finish(batch) }
  expect put_forward(records) == expected
}

test "an out-of-order flag doesn't release a batch whose source record is missing" {
  suspects = ["S"].first_items(each(0, 1))
  expect put_forward(plant(receipts: "S A C", finished: "B C"), suspects) == "C"
}

test "an out-of-order batch is held back if one of its ingredients has no record" {
  var records = plant()
  records.mix(["B", "gap"], "P")
  records.finish("P")
  expect put_forward(records) == "B C"
}

test "a gap holds a batch back even by a chain that's out of order" {
  suspects = ["S"].first_items(each(0, 1))
  expect put_forward(plant(receipts: "A B C"), suspects) == "C"
}

test "a failed portion only holds back the others if its blend is a suspect too" {
  var records = received("A")
  records.mix(["A"], "C")
  records.split("C", ["B", "F"])
  records.finish("B")
  expect put_forward(records, ["F"]) == "B"
  expect put_forward(records, ["F", "C"]) == ""

  history = History.of(records)
  expect Trace.of(history, ["F"]).verdict("B") == :clear
  found = Trace.of(history, ["F", "C"])
  expect Grades.of(found).grade("B") == :material
}

// S and B are received, and B is finished.
fn two_lots() -> Records {
  var records = received("S B")
  records.finish("B")
  records
}

// What B is for the suspect S: its verdict, or its grade and any time if it's flagged.
fn standing(take records: Records) -> Text {
  history = History.of(records)
  found = Trace.of(history, ["S"])
  grades = Grades.of(found)
  grade = grades.grade("B") else return "{found.verdict("B")}"
  if grades.exposed_from("B") is some(time) { "{grade} from {time.seconds()}" } else { "{grade}" }
}

test "a machine that's spelled in two ways carries nothing, and leaves no gap" {
  (spelling, expected, listed) = each(("Mixer", "clear", "B"), ("mixer", "carryover from 20", ""))
  var records = two_lots()
  run(edit records, spelling, [("S", 0, 10)])
  run(edit records, "mixer", [("B", 20, 30)])
  expect standing(records) == expected and put_forward(records) == listed
  expect History.of(records).gaps().is_empty()
}

test "a batch's other spelling is a flagged gap, which doesn't hold the batch back" {
  var records = two_lots()
  records.rework_into("S", "b")
  expect standing(records) == "clear" and put_forward(records) == "B"

  history = History.of(records)
  found = Trace.of(history, ["S"])
  expect found.verdict("b") == :flagged and Grades.of(found).grade("b") == :material
  expect history.gaps() == [Gap { lot: "b", reason: :no_record }]
}

test "a refused use holds nothing back until it's entered again" {
  var records = two_lots()
  expect run(edit records, "mixer", [("S", 23, 1)]) fails EndsBeforeStart { .. }
  run(edit records, "mixer", [("B", 26, 30)])
  expect standing(records) == "clear" and put_forward(records) == "B"

  run(edit records, "mixer", [("S", 23, 25)])
  expect standing(records) == "carryover from 26" and put_forward(records) == ""
}

test "a slow clock can turn a carryover into a batch that's put forward" {
  (lag, expected, listed) = each((0, "carryover from 100", ""), (60, "out_of_order", "B"))
  var records = two_lots()
  records.receive("A")
  records.split("A", ["P"])
  run(edit records, "dryer", [("S", 40, 50), ("A", 60, 70)])
  run(edit records, "press", [("P", 80 - lag, 90 - lag), ("B", 100 - lag, 110 - lag)])
  expect standing(records) == expected and put_forward(records) == listed
}
