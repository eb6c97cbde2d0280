// A supplier recalls a lot of starch. Which tablets can the factory still release?

import lottrace { Ancestry, History, Records, Trace }
import time

fn at(time_of_day: Str) -> Moment {
  time.parse("2027-01-04T{time_of_day}:00Z") else panic("the demo's times are valid")
}

fn mondays_records() -> Records {
  var records = Records.new()
  for lot in ["starch-1", "starch-2", "aspirin-1", "aspirin-2"] { records.receive(lot) }

  records.mix(["starch-1", "aspirin-1"], "blend-1")
  records.split("blend-1", ["tablets-A", "scrap-1"])
  records.mix(["starch-2", "aspirin-2"], "blend-2")
  records.split("blend-2", ["tablets-B", "tablets-C", "tablets-D", "cores-1"])
  records.rework_into("scrap-1", "tablets-D")
  records.mix(["cores-1", "coating-9"], "tablets-E")  // Nobody recorded coating-9's arrival.

  records.use_equipment("press-1", "tablets-A", at("08:00"), at("09:00"))
  records.use_equipment("press-1", "tablets-B", at("09:15"), at("10:00"))
  records.clean("press-1", at("10:30"))
  records.use_equipment("press-1", "tablets-C", at("11:00"), at("12:00"))

  for letter in "ABCDE".chars { records.finish("tablets-{letter}") }
  records
}

fn main() {
  history = History.of(mondays_records())
  found = Trace.of(history, ["starch-1"])

  for batch in found.finished_batches(:flagged) {
    Console.print("{batch} is flagged for {found.suspects_in(batch).join(", ")}")
    chain = found.chain_to(batch) else panic("a flagged batch has a chain")
    for step in chain { Console.print("  {step}") }
  }

  for batch in found.finished_batches(:unverified) {
    Console.print("{batch} is unverified")
    chain = history.chain_from_gap(batch) else panic("an unverified batch has a chain")
    for step in chain { Console.print("  {step}") }
  }

  for batch in found.finished_batches(:clear) { Console.print("{batch} is clear") }
  for gap in history.gaps() { Console.print("{gap}") }

  // Now suppose that two batches had failed their tests, and nobody knew why.
  ancestry = Ancestry.of(history, ["tablets-A", "tablets-D"])
  for ingredient in ancestry.common_ingredients() {
    Console.print("{ingredient.lot} is common to {ingredient.failures.join(" and ")}")
  }

  for gap in ancestry.gaps() { Console.print("There may be more, because {gap}") }
}
