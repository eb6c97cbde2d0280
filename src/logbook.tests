import random

test "each piece of equipment gets its own records, in order, from every batch" (seed: u32) {
  var rng = random.new(seed), logbook = Logbook.new()
  equipment_count = each(1, group_count, 2 * group_count + 1)
  var logs = List.filled(equipment_count, EquipmentLog {})
  for batch in 0..4 {
    uses = List.filled_by(rng.below(3) * 50, lot => {
      start = Moment.from_seconds(rng.below(40))
      equipment = u32(rng.below(equipment_count))
      Use { equipment, lot: u32(batch * 100 + lot), start, end: start + 1s * rng.below(3) }
    })

    cleanings = List.filled_by(rng.below(3) * 20, _ => Cleaning {
      equipment: u32(rng.below(equipment_count)),
      time: Moment.from_seconds(rng.below(40)),
    })

    logbook.add(uses, cleanings)
    for use in uses { logs[use.equipment].uses.push(use) }
    for cleaning in cleanings { logs[cleaning.equipment].cleanings.push(cleaning.time) }
  }

  expected = List.filled_by(equipment_count, at => residues_in(edit logs[at], u32(at)))
  expect logbook.residues(equipment_count) == expected.flatten()
}
