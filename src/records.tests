import random
import ./history { History }

// `chance` is that of ending a batch after each record.
fn history_of(seed: u32, chance: F64) -> History {
  var rng = random.new(seed), cuts = random.new(seed), records = Records.new()
  for _ in 0..80 {
    lots = List.filled_by(2 + rng.below(10), _ => "lot{rng.below(150)}")
    (equipment, time) = ("press{rng.below(3)}", Moment.from_seconds(rng.below(40)))
    match rng.below(8) {
      0 => records.receive(lots[0])
      1 => records.mix(lots[2..], lots[0])
      2 => records.split(lots[0], lots[2..])
      3 => records.rework_as(lots[0], lots[1])
      4 => records.rework_into(lots[0], lots[1])
      5 => records.use_equipment(equipment, lots[0], time, time + 2s)
      6 => records.clean(equipment, time)
      else => records.finish(lots[0])
    }

    if cuts.chance(chance) { records.file() }
  }

  History.of(records)
}

test "the history is the same, wherever the batches of records end" (seed: u32) {
  (whole, cut) = (history_of(seed, 0.0), history_of(seed, each(0.1, 1.0)))
  expect cut.lots.text == whole.lots.text and cut.lots.offsets == whole.lots.offsets
  expect cut.ingredients == whole.ingredients and cut.finished == whole.finished
  expect cut.outputs == whole.outputs and cut.inputs == whole.inputs
  expect cut.equipment == whole.equipment and cut.gaps() == whole.gaps()
}
