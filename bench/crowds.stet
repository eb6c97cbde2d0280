// Times grades and common ingredients on crowded plants. The time goes to the log, and the answers
// to standard output.
//
// The arguments are a shape, and how many lots to make.

import lottrace { Ancestry, Grade, Grades, History, Records, Trace }
import random
import ../plants/crowded { add_booth, add_mixes, add_rooms, add_tangle, lot, minute, visitor }

const suspect_count = 500
const failure_count = 300
const window = 10_000
const rooms_per_stage = 20

type Shape = mixes | rooms | mixes_back | rooms_back | tangle

fn main() -> u8 {
  lot_count = Env.args().get(1)?.to_int() else 0
  if Env.args() is [name, _] and Shape.from_name("{name}") is some(shape) and lot_count >= window {
    run(shape, lot_count)
    return 0
  }

  Log.line("usage: crowds SHAPE LOTS, with one of {Shape.all} and at least {window} lots")
  2
}

fn run(shape: Shape, lot_count: Int) {
  var records = Records.new(), rng = random.new(1)
  match shape {
    :mixes => {
      add_mixes(edit records, edit rng, lot_count, window)
      add_booth(edit records, minute(0), suspect_count, n => (visitor(n), lot(n)))
      grade(History.of(records), List.filled_by(suspect_count, visitor))
    }
    :rooms => {
      add_rooms(edit records, edit rng, lot_count, rooms_per_stage, n => (n, lot_count))
      grade(History.of(records), spread_evenly(suspect_count, lot_count))
    }
    :mixes_back => {
      add_mixes(edit records, edit rng, lot_count, window)
      add_booth(edit records, minute(0), suspect_count, n => (lot(lot_count - 1 - n), visitor(n)))
      find_common(History.of(records), List.filled_by(failure_count, visitor))
    }
    :rooms_back => {
      add_rooms(edit records, edit rng, lot_count, rooms_per_stage, n => (0, n))
      find_common(History.of(records), spread_evenly(failure_count, lot_count))
    }
    :tangle => {
      // This is the slowest shape known. The early use keeps any suspect from waiting for another.
      add_tangle(edit records, edit rng, lot_count)
      records.use_equipment("press", lot(lot_count - 1), minute(-20), minute(-10))
      add_booth(edit records, minute(0), suspect_count, n => (visitor(n), lot(n)))
      grade(History.of(records), List.filled_by(suspect_count, visitor))
    }
  }
}

fn spread_evenly(count: Size, lot_count: Int) -> List<Text> {
  List.filled_by(count, n => lot(n * lot_count / count))
}

fn grade(history: History, suspects: [Text]) {
  found = Trace.of(history, suspects)
  started = Clock.monotonic()
  grades = Grades.of(found)
  Log.line("grading: {(Clock.monotonic() - started).ms()} ms")
  Console.print(Grade.all.map(each => "{grades.finished_batches(each).size} {each}").join(", "))
}

fn find_common(history: History, failures: [Text]) {
  started = Clock.monotonic()
  ancestry = Ancestry.of(history, failures, down_to: :carryover)
  Log.line("ancestry down to carryover: {(Clock.monotonic() - started).ms()} ms")
  Console.print("{ancestry.common_ingredients(at_least: failures.size).size} common to all")
}
