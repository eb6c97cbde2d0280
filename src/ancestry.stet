// Follows failed batches backward, to the ingredients that they have in common.

import ./history { Gap, History, UnknownLots }
import ./levels { Levels }
import ./masks { Masks }

// It borrows its history. Bit n of the masks stands for `failures[n]`.
pub type Ancestry { history: read History, failures: List<u32>, row_of: List<u32>, masks: Masks }

// An ingredient lot, and the failures that it leads to, in the order that they were given.
pub data Ingredient { lot: Str, failures: List<Str> }

pub fn Ancestry.of(history: History, failures: [Str]) -> Ancestry fails UnknownLots {
  from history

  lots = history.find_all(failures)

  // Going backward, a lot gets its bits from the lots that it fed.
  levels = Levels.of(history.links.outputs.graph)
  masks = Masks.spread(levels, lots)
  Ancestry { history, failures: lots, row_of: levels.row_of, masks }
}

// The ingredients that lead to at least this many of the failures. Those that lead to the most come
// first, and ties are in the order that they were first mentioned.
//
// An ingredient is a lot that was received, or one whose source record is missing, since that
// record might have been a receipt.
pub fn Ancestry.common_ingredients(self, at_least: Size = 2) -> List<Ingredient> {
  var lots = @history.received + @history.gap_lots.map(((lot, _)) => lot)
  lots.retain(lot => @failure_count(lot) >= at_least)
  lots.sort_by(lot => (-@failure_count(lot), lot))
  lots.dedup()
  lots.map(lot => Ingredient {
    lot: @history.lots.name(lot),
    failures: @masks.bits(@row_of[lot]).map(bit => @history.lots.name(@failures[bit])),
  })
}

// The missing source records that lead to any failure. Each may hide a common ingredient.
pub fn Ancestry.gaps(self) -> List<Gap> { @history.gaps_where(lot => @failure_count(lot) > 0) }

fn Ancestry.failure_count(self, lot: u32) -> Int { @masks.count(@row_of[lot]) }
