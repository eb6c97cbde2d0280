// README.md's example, which goes from records and a recall list to the batches put forward.

import lottrace { Grades, History, Records, Trace }

fn at(hour: Int) -> Moment { Moment.epoch() + 1h * hour }

fn plant() -> History {
  var records = Records.new()
  for lot in ["starch-1", "starch-2"] { records.receive(lot) }
  records.mix(["starch-1"], "A")
  records.split("starch-2", ["B", "C", "D"])
  records.mix(["starch-2", "coating-9"], "E")  // Nobody recorded coating-9's arrival.

  records.use_equipment("dryer", "B", at(4), at(5))
  records.use_equipment("dryer", "C", at(6), at(7))
  records.use_equipment("press", "A", at(8), at(9))
  records.use_equipment("press", "B", at(10), at(11))
  records.clean("press", at(12))
  records.use_equipment("press", "D", at(13), at(14))

  for batch in ["A", "B", "C", "D", "E"] { records.finish(batch) }
  History.of(records)
}

fn report_recall(history: History, recalled: [Str]) {
  unmatched = recalled.filter(lot => not history.has(lot))
  if not unmatched.is_empty() {
    Console.print("unmatched: {unmatched}")
    Console.print("Check these before any sign-off.")
    return
  }

  found = Trace.of(history, recalled)
  grades = Grades.of(found)
  Console.print("put forward: {grades.batches_put_forward()}")
  for batch in found.finished_batches(:flagged) {
    grade = grades.grade(batch) else panic("a flagged batch has a grade")
    Console.print("{batch} is flagged, and graded {grade}")
  }

  for batch in found.finished_batches(:unverified) { Console.print("{batch} is unverified") }
  for gap in history.gaps() { Console.print("{gap}") }
}

fn main() {
  history = plant()
  report_recall(history, ["Starch-1"])  // This is how the supplier spelled it.
  report_recall(history, ["starch-1"])
}
