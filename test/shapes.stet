// Traces large histories of awkward shapes. Recursion would overflow the stack on these, and
// quadratic work would never finish.

import lottrace { Ancestry, Grade, Grades, History, Records, Trace, UnknownLots }
import parallel

const size = 500_000

data WrongAnswer { shape: Text, question: Text }

fn lot(n: Int) -> Text { "lot-{n}" }

fn main() {
  check("deep, and recorded backward", :material, (edit records) => {
    for n in reverse 0..size { records.rework_as(lot(n), lot(n + 1)) }
  })

  check("one loop", :material, (edit records) => {
    for n in 0..size { records.rework_as(lot(n), lot(n + 1)) }
    records.rework_into(lot(size), lot(1))
  })

  check("one split and one mix", :material, (edit records) => {
    portions = List.filled_by(size - 1, n => lot(n + 1))
    records.split(lot(0), portions)
    records.mix(portions, lot(size))
  })

  check(
    "a press that's never cleaned",
    :carryover,
    (edit records) => share_equipment(edit records, 30s),
  )
  check(
    "a store where all lots overlap",
    :carryover,
    (edit records) => share_equipment(edit records, 1m * size),
  )

  check("a store that's cleaned around its lots", :carryover, (edit records) => {
    share_equipment(edit records, 1m * (size / 2))
    for n in 0..size { records.clean("shared", Moment.epoch() + 1m * n) }
  })

  check_nested_circles()
}

// Each even lot is a circle by itself. The odd lots join them all in one loop, which only comes
// apart a circle at a time.
fn check_nested_circles() {
  shape = "a loop through many circles"
  var records = Records.new()
  records.receive(lot(-1))
  for n in 0..size by 2 {
    (before, circle, after) = (lot(n - 1), lot(n), lot(n + 1))
    records.mix([before, circle], circle)
    records.split(circle, [before, after])
  }

  gaps = Set.of(History.of(records).gaps().map(gap => gap.lot))
  for n in 0..size by 2 {
    if not gaps.has(lot(n)) { fail WrongAnswer { shape, question: "circles" } }
    if n / 2 < 16 and gaps.has(lot(n + 1)) { fail WrongAnswer { shape, question: "lots between" } }
  }
}

fn share_equipment(edit records: Records, length: Duration) {
  for n in 0..=size {
    start = Moment.epoch() + 1m * n
    records.receive(lot(n))
    records.use_equipment("shared", lot(n), start, start + length)
  }
}

// In every shape, lot 0 leads to all of the lots from 1 to `size`, and they all have this grade.
fn check<E>(shape: Str, grade: Grade, add_records: fn(edit Records) fails E) {
  var records = Records.new()
  records.receive("bystander")
  records.receive(lot(0))
  add_records(edit records)
  history = History.of(records)
  if not history.gaps().is_empty() { fail WrongAnswer { shape, question: "gaps" } }

  (first, second, last) = (lot(0), lot(1), lot(size))
  found = Trace.of(history, [first])
  flagged = found.lots(:flagged)
  if flagged.size != size + 1 or found.lots(:clear) != ["bystander"] {
    fail WrongAnswer { shape, question: "verdicts" }
  }

  at_once = parallel.filled_by(4, _ => {
    (Trace.of(history, [first]).lots(:flagged) == flagged) catch UnknownLots(_) { false }
  })

  if at_once.has(false) {
    fail WrongAnswer { shape, question: "several traces at once" }
  }

  chain = found.chain_to(last) else fail WrongAnswer { shape, question: "chain" }
  if chain[0].source != first or flagged.count(name => found.last_step_to(name) is none) != 1 {
    fail WrongAnswer { shape, question: "steps" }
  }

  if Ancestry.of(history, [second, last]).common_ingredients()[0].lot != first {
    fail WrongAnswer { shape, question: "ingredients" }
  }

  check_grades(shape, grade, history, found)
}

fn check_grades(shape: Str, grade: Grade, history: History, found: Trace) {
  (first, second, last) = (lot(0), lot(1), lot(size))
  at_once = parallel.filled_by(3, _ => {
    grades = Grades.of(found)
    grades.lots(grade).count(name => name != first) == size
      and grades.by_suspect(last).map(each => each.grade) == [grade]
      and grades.chain_to(last) is some(chain)
      and chain[0].source == first
  })

  if at_once.has(false) {
    fail WrongAnswer { shape, question: "several gradings at once" }
  }

  if Ancestry.of(history, [second, last], down_to: grade).common_ingredients()[0].lot != first {
    fail WrongAnswer { shape, question: "graded ingredients" }
  }
}
