// A word of suspects shares its work, so grading 64 should take little longer than grading one,
// even if each comes at a time of its own. So should counting 64 failures. This draws plants of
// mixes, shared rooms or rework, and compares the two times.

import lottrace { Ancestry, Grades, History, Records, Trace }
import random { Rng }
import ../plants/crowded { add_booth, add_mixes, add_rooms, lot, minute, visitor }

const lot_count = 100_000
const start_count = 64
const most_times_slower = 3

type Question = grades | ingredients

data Plant { history: History, starts: List<Text> }

data TooSlow { seed: Int, question: Question, one: Duration, all: Duration }

fn main() {
  for seed in 0..16 {
    for question in Question.all {
      var rng = random.new(seed)
      plant = match seed % 4 {
        2 => rooms(edit rng)
        3 => line(edit rng)
        else => mixes(edit rng, question)
      }

      // Now and then, nothing is made from an ingredient, so it would take no time by itself.
      first = plant.starts[..4].find_max_by(start => time_of(question, plant.history, [start]))
        else panic("there are four")

      // Other scripts are running too, so this takes the best of several tries.
      var one = 1h, all = 1h
      for _ in 0..5 {
        one = min(one, time_of(question, plant.history, [plant.starts[first]]))
        all = min(all, time_of(question, plant.history, plant.starts))
      }

      if all > one * most_times_slower { fail TooSlow { seed, question, one, all } }
    }
  }
}

// Lot n is made in minute n. Some are in a mixer then, and some have their scrap put back in.
fn mixes(edit rng: Rng, question: Question) -> Plant {
  var records = Records.new()
  window = 1 << rng.between(10, 13)
  add_mixes(edit records, edit rng, lot_count, window)
  (mixer_odds, scrap_odds) = (1 << rng.below(12), 1 << rng.between(3, 12))
  for n in 0..lot_count {
    if rng.below(mixer_odds) == 0 {
      records.use_equipment("mixer-{n % 20}", lot(n), minute(n), minute(n) + 30s)
    }

    if rng.below(scrap_odds) == 0 {
      records.split(lot(n), ["scrap-{n}"])
      records.rework_into("scrap-{n}", lot(n))
    }
  }

  if question is :grades {
    add_booth(edit records, minute(0), start_count, n => (visitor(n), lot(n)))
  } else {
    last = lot_count - 1
    add_booth(edit records, minute(last), start_count, n => (lot(last - n), visitor(n)))
  }

  Plant { history: History.of(records), starts: List.filled_by(start_count, visitor) }
}

// The lots come in one at a time, and leave one at a time, in the same order or the opposite one.
fn rooms(edit rng: Rng) -> Plant {
  var records = Records.new()
  (rooms_per_stage, is_same_order) = (1 << rng.between(2, 10), rng.chance(0.5))
  add_rooms(edit records, edit rng, lot_count, rooms_per_stage, n => {
    (n, if is_same_order { lot_count + n } else { 2 * lot_count - n })
  })

  with_even_starts(records)
}

// Each lot is reworked into the next, and into one a little way back.
fn line(edit rng: Rng) -> Plant {
  var records = Records.new()
  way_back = rng.between(1, 3)
  for n in 0..lot_count {
    records.receive(lot(n))
    if n + 1 < lot_count { records.rework_into(lot(n), lot(n + 1)) }
    if n >= way_back { records.rework_into(lot(n), lot(n - way_back)) }
  }

  with_even_starts(records)
}

fn with_even_starts(take records: Records) -> Plant {
  starts = List.filled_by(start_count, n => lot(n * lot_count / start_count))
  Plant { history: History.of(records), starts }
}

fn time_of(question: Question, history: History, starts: [Text]) -> Duration {
  found = Trace.of(history, starts)
  started = Clock.monotonic()
  match question {
    :grades => _ = Grades.of(found)
    :ingredients => _ = Ancestry.of(history, starts, down_to: :carryover)
  }

  Clock.monotonic() - started
}
