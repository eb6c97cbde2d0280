// Finds the lots for which the records don't say where they came from.

import graph { Graph }
import ./links { too_large }
import ./records { Transfer }

pub table GapReason | description: Str {
  no_record         | "has no record of being received or made"
  no_inputs         | "has a mixing record with no inputs"
  circular          | "can't have been made first, as its records go in a circle"
}

// Returns them in the order of their numbers. `lot_of` has the number of the lot in each mention.
internal fn find_gaps(
  lot_count: Size,
  lot_of: [u32],
  received: [u32],
  transfers: [Transfer],
) -> List<(u32, GapReason)> {
  recipes = transfers.filter(transfer => transfer.kind.is_origin)
  var reasons = List<GapReason?>.filled(lot_count, :no_record)
  for lot in received { reasons[lot] = none }
  for recipe in recipes { reasons[lot_of[recipe.lot]] = none }

  // A lot with no record is already a gap, so what's made from it isn't another.
  var is_start = reasons.map(reason => reason is not none)
  for lot in received { is_start[lot] = true }
  for lot in circular_lots(lot_of, recipes, makeable(lot_of, recipes, is_start)) {
    reasons[lot] = :circular
  }

  for recipe in recipes {
    if recipe.inputs(lot_of).is_empty() { reasons[lot_of[recipe.lot]] = :no_inputs }
  }

  var gaps = List<(u32, GapReason)>()
  for lot, reason in reasons {
    if reason is some(why) { gaps.push((u32(lot), why)) }
  }

  gaps
}

// Marks each lot that some recipe can make from lots that are already marked, until there are no
// more. Recipes come in any order, so one that isn't ready waits for its unmarked inputs.
fn makeable(lot_of: [u32], recipes: [Transfer], take is_made: List<Bool>) -> List<Bool> {
  var waits = List<(Int, Int)>(), inputs_left = List<u32>.filled(recipes.size, 0)
  var newly_made = List<u32>()
  for index, recipe in recipes {
    for input in recipe.inputs(lot_of) {
      if is_made[input] { continue }
      waits.push((input, index))
      inputs_left[index] += 1
    }

    if inputs_left[index] == 0 { mark(lot_of[recipe.lot], edit is_made, edit newly_made) }
  }

  waiting_for = Graph.from_edges(max(is_made.size, recipes.size), waits) else panic(too_large)
  while newly_made.pop() is some(lot) {
    for index in waiting_for.successors(lot) {
      inputs_left[index] -= 1
      if inputs_left[index] == 0 {
        mark(lot_of[recipes[index].lot], edit is_made, edit newly_made)
      }
    }
  }

  is_made
}

fn mark(lot: u32, edit is_made: [Bool], edit newly_made: List<u32>) {
  if not replace(edit is_made[lot], true) { newly_made.push(lot) }
}

// A lot that can't be made always needs another such lot, so they all lead back to circles. This
// returns the lots on those circles, since that's where a record is missing.
fn circular_lots(lot_of: [u32], recipes: [Transfer], is_made: [Bool]) -> List<Int> {
  var needs = List<(Int, Int)>()
  for recipe in recipes {
    lot = lot_of[recipe.lot]
    if is_made[lot] { continue }
    for input in recipe.inputs(lot_of) { needs.push((lot, input)) }
  }

  if needs.is_empty() { return [] }
  stuck = Graph.from_edges(is_made.size, needs) else panic(too_large)
  components = stuck.strongly_connected_components()
  var lots = List<Int>()
  for lot in 0..is_made.size {
    if stuck.is_on_cycle(components, lot) { lots.push(lot) }
  }

  lots
}
