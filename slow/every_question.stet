// Makes every kind of record and asks every question, for every_question.sh to release.

import lottrace { Ancestry, Chains, Grade, Grades, History, Records, Trace }

fn at(time: Int) -> Moment { Moment.epoch() + 1s * time }

// For the suspect S, A is material and B is carryover. C follows a gap, and D is clear.
fn plant() -> Records {
  var records = Records.new()
  for lot in ["S", "T"] { records.receive(lot) }
  records.mix(["S"], "A")
  records.split("T", ["B", "C"])
  records.rework_as("T", "D")
  records.rework_into("gap", "C")
  records.use_equipment("press", "A", at(0), at(10))
  records.use_equipment("press", "B", at(20), at(30))
  records.clean("press", at(40))
  for batch in ["A", "B", "C", "D"] { records.finish(batch) }
  records
}

fn main() {
  history = History.of(plant())
  Console.print("{history.has("S")} {history.lot_count()} {history.level_count()}")
  Console.print("{history.gaps()} {history.chain_from_gap("C") else []}")
  Console.print("{Chains.of(history, "T").to("D") else []}")

  found = Trace.of(history, ["S"])
  Console.print("{found.verdict("C")} {found.finished_batches(:flagged)} {found.lots(:clear)}")
  Console.print("{found.suspects_in("B")} {found.chain_to("B") else []}")
  if found.last_step_to("A") is some(step) { Console.print("{step}") }

  grades = Grades.of(found)
  Console.print("{grades.finished_batches(:carryover)} {grades.lots(:material)}")
  Console.print("{grades.grade("A") == :material} {grades.exposed_from("B") == at(20)}")
  Console.print("{grades.by_suspect("B").map(each => each.grade)} {grades.chain_to("B") else []}")
  Console.print("{grades.batches_put_forward()} {grades.is_put_forward("B")}")

  for down_to in Grade.all {
    ancestry = Ancestry.of(history, ["A", "B"], down_to)
    Console.print("{ancestry.common_ingredients().map(each => each.lot)} {ancestry.gaps()}")
  }
}
