// Follows suspect lots forward, to all that they may be in.

import ./chains { Step, chain_along }
import ./history { History, UnknownLots }
import ./masks { Masks }
import ./routes { Routes }

// It borrows its history. Bit n of the masks stands for `suspects[n]`.
pub type Trace { history: read History, suspects: List<u32>, masks: Masks, routes: Routes }

pub fn Trace.of(history: History, suspects: [Str]) -> Trace fails UnknownLots {
  from history

  lots = history.find_all(suspects)
  masks = Masks.spread(history.levels, lots)
  Trace { history, suspects: lots, masks, routes: Routes.search(history.links.outputs, lots) }
}

// The suspects that lead to a lot, in the order that they were given. A suspect leads to itself.
pub fn Trace.suspects_in(self, lot: Str) -> List<Str> {
  from self

  id = @history.lots.find(lot) else return []
  @masks.bits(@history.levels.row_of[id]).map(bit => @history.lots.name(@suspects[bit]))
}

// A shortest chain to a lot from any suspect, or none if the lot isn't flagged. A suspect's own
// chain has no steps. For the chain from a suspect of your choice, use Chains.
pub fn Trace.chain_to(self, lot: Str) -> List<Step>? { chain_along(@history, @routes, lot) }
