// Times the grading of a tablet plant, in which each batch visits three machines. The times go to
// the log, and a digest of the answers to standard output, so that runs can be compared.
//
// The arguments are how many batches to make, and how many uses a machine has between cleanings.

import lottrace { Ancestry, Grade, Grades, History, Records, Trace }
import random
import xxh { Xxh64 }

const suspect_count = 500
const failure_count = 300
const batches_per_ingredient = 5
const stage_count = 3
const machines_per_stage = 20
const fewest_batches = suspect_count * batches_per_ingredient

fn batch_name(batch: Int) -> Text { "tablets-{batch}" }

fn ingredient_of(batch: Int) -> Text { "starch-{batch / batches_per_ingredient}" }

fn plant_records(batch_count: Int, uses_per_cleaning: Int) -> Records {
  var records = Records.new(), rng = random.new(2027)
  var use_counts = List.filled(stage_count * machines_per_stage, 0)
  for batch in 0..batch_count {
    name = batch_name(batch)
    if batch % batches_per_ingredient == 0 { records.receive(ingredient_of(batch)) }
    records.mix([ingredient_of(batch)], name)
    for stage in 0..stage_count {
      machine = stage * machines_per_stage + rng.below(machines_per_stage)
      start = Moment.epoch() + 1m * batch + 2h * stage
      records.use_equipment("machine-{machine}", name, start, start + 30s)
      use_counts[machine] += 1
      if use_counts[machine] % uses_per_cleaning == 0 {
        records.clean("machine-{machine}", start + 45s)
      }
    }

    records.finish(name)
  }

  records
}

fn main() -> u8 {
  batch_count = Env.args().first()?.to_int() else 0
  uses_per_cleaning = Env.args().get(1)?.to_int() else 0
  if batch_count < fewest_batches or uses_per_cleaning < 1 {
    Log.line("usage: tablets BATCHES USES_PER_CLEANING, with at least {fewest_batches} batches")
    return 2
  }

  history = History.of(plant_records(batch_count, uses_per_cleaning))
  suspects = List.filled_by(suspect_count, n => ingredient_of(n * batch_count / suspect_count))
  failures = List.filled_by(failure_count, n => batch_name(n * batch_count / failure_count))
  found = Trace.of(history, suspects)

  var started = Clock.monotonic(), digest = Xxh64.new()
  grades = Grades.of(found)
  Log.line("grading: {(Clock.monotonic() - started).ms()} ms")
  for grade in Grade.all {
    started = Clock.monotonic()
    batches = grades.finished_batches(grade)
    Log.line("listing {grade}: {(Clock.monotonic() - started).ms()} ms")
    Console.print("{batches.size} {grade}")
    add_sample(edit digest, grades, batches)

    started = Clock.monotonic()

    // allow(repeated-copy): It's a short list, and there are only three grades.
    ancestry = Ancestry.of(history, failures, down_to: grade)
    Log.line("ancestry down to {grade}: {(Clock.monotonic() - started).ms()} ms")
    digest.add("{ancestry.common_ingredients(at_least: failure_count - 5)}")
  }

  time_release(edit digest, grades, batch_count)
  Console.print("digest {digest.digest().hex(16)}")
  0
}

fn add_sample(edit digest: Xxh64, grades: Grades, batches: [Str]) {
  for at in 0..batches.size by 100 {
    batch = batches[at]
    digest.add("{grades.by_suspect(batch)} {grades.chain_to(batch) else []}")
    if grades.exposed_from(batch) is some(time) { digest.add("{time}") }
  }
}

fn time_release(edit digest: Xxh64, grades: Grades, batch_count: Size) {
  var started = Clock.monotonic()
  listed = grades.batches_put_forward()
  Log.line("listing those put forward: {(Clock.monotonic() - started).ms()} ms")
  for batch in listed { digest.add(batch) }

  batches = List.filled_by(batch_count, batch_name)
  started = Clock.monotonic()
  graded = batches.count(batch => grades.grade(batch) is not none)
  Log.line("asking for each grade: {(Clock.monotonic() - started).ms()} ms")

  started = Clock.monotonic()
  passed = batches.count(batch => grades.is_put_forward(batch))
  Log.line("asking whether each is put forward: {(Clock.monotonic() - started).ms()} ms")
  Console.print("{graded} graded, {listed.size} put forward, {passed} when asked one at a time")
}
