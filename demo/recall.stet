// A supplier's recall list may spell a lot differently, or name lots that never came here.

import lottrace { Grades, History, Records, Trace }

fn report_recall(history: History, recalled: [Str]) {
  unmatched = recalled.filter(lot => not history.has(lot))
  if not unmatched.is_empty() {
    Console.print("unmatched: {unmatched}")
    Console.print("Check these before any sign-off.")
    return
  }

  found = Trace.of(history, recalled)
  grades = Grades.of(found)
  Console.print("put forward: {grades.batches_put_forward()}")
}

fn plant() -> History {
  var records = Records.new()
  for lot in ["S", "T"] { records.receive(lot) }
  records.mix(["S"], "B")
  records.finish("B")
  History.of(records)
}

fn main() { report_recall(plant(), ["s", "T"]) }
