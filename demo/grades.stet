// A recall flags four batches of five. How was each exposed, and which can go forward for release?

import lottrace { Ancestry, Grade, Grades, History, Records, Trace }
import time

fn at(time_of_day: Str) -> Moment {
  time.parse("2027-01-05T{time_of_day}:00Z") else panic("the demo's times are valid")
}

fn tuesdays_records() -> Records {
  var records = Records.new()
  for letter in "ABCD".chars {
    records.receive("starch-{letter}")
    records.mix(["starch-{letter}"], "tablets-{letter}")
    records.finish("tablets-{letter}")
  }

  // C followed B in the mixer, but that was before B followed A in the dryer.
  records.use_equipment("mixer", "tablets-B", at("08:00"), at("09:00"))
  records.use_equipment("mixer", "tablets-C", at("09:15"), at("10:00"))
  records.use_equipment("dryer", "tablets-A", at("11:00"), at("12:00"))
  records.use_equipment("dryer", "tablets-B", at("13:00"), at("14:00"))

  records.mix(["tablets-C", "coating-9"], "tablets-E")  // Nobody recorded coating-9's arrival.
  records.finish("tablets-E")
  records
}

fn main() {
  history = History.of(tuesdays_records())
  found = Trace.of(history, ["starch-A"])
  grades = Grades.of(found)

  for grade in Grade.all {
    for batch in grades.finished_batches(grade) {
      Console.print("{batch} is graded {grade}")
      if grades.exposed_from(batch) is some(since) { Console.print("  exposed from {since}") }
      chain = grades.chain_to(batch) else panic("a graded batch has a chain")
      for step in chain { Console.print("  {step}") }
    }
  }

  // C and E are both out of order, but the gap holds E back.
  Console.print("Put forward for release: {grades.batches_put_forward().join(", ")}")
  if not grades.is_put_forward("tablets-E") { Console.print("tablets-E stays at the dock") }

  // Now suppose that B and C had failed their tests. What could have got to both in time?
  ancestry = Ancestry.of(history, ["tablets-B", "tablets-C"], down_to: :carryover)
  for ingredient in ancestry.common_ingredients() {
    Console.print("{ingredient.lot} is common to {ingredient.failures.join(" and ")}")
  }
}
