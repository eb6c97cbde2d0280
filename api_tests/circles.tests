// Checks the circular gaps against what a circle is, by trying every group of a few lots.

import graph
import lottrace { History, Records }
import random

data Recipe { inputs: List<Int>, lot: Int }

// None of the lots can have come first, and each of them leads to all the others.
fn is_circle(group: [Int], received: [Int], recipes: [Recipe]) -> Bool {
  group.all(lot => {
    own = recipes.filter(recipe => recipe.lot == lot)
    not received.has(lot)
      and not own.is_empty()
      and own.all(recipe => recipe.inputs.any(input => group.has(input)))
      and graph.reachable([lot], other => inputs_among(group, recipes, other)).size == group.size
  })
}

fn inputs_among(group: [Int], recipes: [Recipe], lot: Int) -> List<Int> {
  group.filter(input => recipes.any(recipe => recipe.lot == lot and recipe.inputs.has(input)))
}

test "a lot is circular exactly if it's in a group that can only come from itself" (seed: u32) {
  var rng = random.new(seed), records = Records.new()
  lots = List.filled_by(rng.between(2, 6), lot => lot)
  received = lots.filter(_ => rng.chance(0.1))
  recipes = List.filled_by(rng.between(lots.size, 2 * lots.size), at => Recipe {
    inputs: rng.sample(lots, rng.between(1, 2)),
    lot: at % lots.size,
  })

  for lot in received { records.receive("{lot}") }
  for recipe in recipes {
    inputs = recipe.inputs.map(input => "{input}")
    records.mix(inputs, "{recipe.lot}")
  }

  var expected = Set<Text>()
  for choice in 0..1 << lots.size {
    group = lots.filter(lot => ((choice >> lot) & 1) == 1)
    if is_circle(group, received, recipes) { expected.extend(group.map(lot => "{lot} circular")) }
  }

  expect Set.of(History.of(records).gaps().map(gap => "{gap.lot} {gap.reason}")) == expected
}
