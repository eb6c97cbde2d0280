// Makes up plants in which each suspect gets to nearly every lot, at a time of its own.

import lottrace { Records }
import random { Rng }

const ingredient_count = 1000
const stage_count = 3

pub fn lot(n: Int) -> Text { "lot-{n}" }

pub fn visitor(n: Int) -> Text { "x-{n}" }

pub fn minute(n: Int) -> Moment { Moment.epoch() + 1m * n }

// Each batch is mixed from 2 to 8 of the `window` lots before it.
pub fn add_mixes(edit records: Records, edit rng: Rng, lot_count: Int, window: Int) {
  add_mixes_of(edit records, edit rng, lot_count, n => (n, min(n, window)))
}

// Each batch is mixed from 2 to 8 of all the lots, so nearly all of them are on one loop.
pub fn add_tangle(edit records: Records, edit rng: Rng, lot_count: Int) {
  add_mixes_of(edit records, edit rng, lot_count, _ => (lot_count, lot_count))
}

// A batch's inputs are among the `count` lots before `end`, which `choices` gives.
fn add_mixes_of(
  edit records: Records,
  edit rng: Rng,
  lot_count: Int,
  choices: fn(Int) -> (Int, Int),
) {
  for n in 0..ingredient_count { records.receive(lot(n)) }
  for n in ingredient_count..lot_count {
    (end, count) = choices(n)
    inputs = List.filled_by(rng.between(2, 8), _ => lot(end - 1 - rng.below(count)))
    records.mix(inputs, lot(n))
    records.finish(lot(n))
  }
}

// Each hour, two lots follow each other in a booth, which is then cleaned. One is a visitor.
pub fn add_booth(edit records: Records, opens: Moment, hours: Int, pair: fn(Int) -> (Text, Text)) {
  for hour in 0..hours {
    start = opens + 1h * hour
    (first, second) = pair(hour)
    records.receive(visitor(hour))
    records.use_equipment("booth", first, start, start + 10m)
    records.use_equipment("booth", second, start + 20m, start + 30m)
    records.clean("booth", start + 40m)
  }
}

// Each lot is in one room of each stage, between the two minutes that `span` gives.
pub fn add_rooms(
  edit records: Records,
  edit rng: Rng,
  lot_count: Int,
  rooms_per_stage: Int,
  span: fn(Int) -> (Int, Int),
) {
  for n in 0..lot_count {
    (start, end) = span(n)
    records.receive(lot(n))
    records.finish(lot(n))
    for stage in 0..stage_count {
      room = "room-{stage}-{rng.below(rooms_per_stage)}"
      records.use_equipment(room, lot(n), minute(start), minute(end))
    }
  }
}
