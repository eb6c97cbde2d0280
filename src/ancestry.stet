// Follows failed batches backward, to the ingredients that they have in common.

import ./bits { Placed }
import ./history { Gap, History, UnknownLots, levels_only_join_loops }
import ./masks { Masks }
import ./reach { Reach }
import ./rows { Rows }

// It borrows its history. Bit n of the masks stands for `failures[n]`.
pub type Ancestry { history: read History, failures: List<Str>, lots: Placed, masks: Masks }

// An ingredient lot, and the failures that it leads to, in the order that they were given.
pub data Ingredient { lot: Str, failures: List<Str> }

pub fn Ancestry.of(history: History, failures: [Str]) -> Ancestry fails UnknownLots {
  from history

  lots = history.find_all(failures)
  reach = Reach.search(history.inputs, lots)
  proof levels_only_join_loops(history)
  rows = Rows.of(reach, reach.lots.bits.list(), history.levels, :backward)
  masks = Masks.spread(rows, reach)
  Ancestry { history, failures: lots.map(lot => history.lots.name(lot)), lots: reach.lots, masks }
}

// The ingredients that lead to at least this many of the failures. Those that lead to the most come
// first, and ties are in the order that they were first mentioned.
//
// An ingredient is a lot that was received, or one whose source record is missing, since that
// record might have been a receipt.
pub fn Ancestry.common_ingredients(self, at_least: Size = 2) -> List<Ingredient> {
  var lots = if at_least == 0 { @history.ingredients.list() } else { @lots.bits.list() }
  lots.retain(lot => @history.ingredients.has(lot))
  var ranked = lots.map(lot => (lot, @failure_count(lot)))
  ranked.retain(((_, count)) => count >= at_least)
  ranked.sort_by_int(((_, count)) => -count)
  ranked.map(((lot, _)) => Ingredient { lot: @history.lots.name(lot), failures: @failures_of(lot) })
}

// The missing source records that lead to any failure. Each may hide a common ingredient.
pub fn Ancestry.gaps(self) -> List<Gap> {
  @history.name_gaps(@history.gap_lots.filter(gap => @lots.bits.has(gap.0)))
}

fn Ancestry.failure_count(self, lot: u32) -> Int { @masks.count(@lots.find(lot) else return 0) }

fn Ancestry.failures_of(self, lot: u32) -> List<Str> {
  @masks.pick(@lots.find(lot) else return [], @failures)
}
