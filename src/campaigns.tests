fn use_of(equipment: u32, lot: u32, start: Int, end: Int) -> Use {
  Use { equipment, lot, start: Moment.from_seconds(start), end: Moment.from_seconds(end) }
}

// The lots in each campaign, where equipment 0 has these cleanings and equipment 1 has none.
fn lots_by_campaign(cleanings: [Int], uses: [Use]) -> List<List<u32>> {
  campaigns = Campaigns.of([cleanings.map(time => Moment.from_seconds(time)), []])
  var lots = List.filled(campaigns.count(), List<u32>())
  for visit in campaigns.visits(uses) { lots[visit.campaign].push(visit.use.lot) }
  lots
}

test "a cleaning starts a new campaign, on its own equipment" {
  uses = [use_of(0, 1, 0, 4), use_of(0, 2, 6, 8), use_of(1, 3, 0, 4), use_of(1, 4, 6, 8)]
  expect lots_by_campaign([9, 5], uses) == [[1], [2], [], [3, 4]]
}

test "a use that ties with a cleaning is on both sides of it" {
  expect lots_by_campaign([each(2, 4)], [use_of(0, 1, 2, 4)]) == [[1], [1], []]
}

test "only the use that ends last goes on through each cleaning" {
  uses = [use_of(0, 1, 0, 25), use_of(0, 2, 1, 35), use_of(0, 3, 22, 45)]
  expect lots_by_campaign([10, 20, 30, 50], uses) == [[1, 2], [2], [3, 2], [3], [], []]
}
