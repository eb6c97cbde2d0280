// Follows suspect lots forward, to all that they may be in.

import ./chains { Step, chain_along, step_of }
import ./history { History, UnknownLots }
import ./masks { Masks }
import ./reach { Reach }
import ./routes { Routes }
import ./rows { Rows }

// A lot is `flagged` if a recorded chain leads to it from a suspect. Otherwise it's `unverified` if
// a chain leads to it from a missing source record, or if no record mentions it.
pub type Verdict = flagged | unverified | clear

// It borrows its history. Bit n of the masks stands for `suspects[n]`.
pub type Trace { history: read History, suspects: List<Str>, masks: Masks, routes: Routes }

pub fn Trace.of(history: History, suspects: [Str]) -> Trace fails UnknownLots {
  from history

  lots = history.find_all(suspects)
  reach = Reach.search(history.outputs, lots)
  routes = Routes.of(reach)
  rows = Rows.of(reach, place => history.levels.level_of[routes.lot_in[place]])
  masks = Masks.spread(rows, reach.starts)
  Trace { history, suspects: lots.map(lot => history.lots.name(lot)), masks, routes }
}

pub fn Trace.verdict(self, lot: Str) -> Verdict {
  // Only a lot that's on record, and that no gap was found to reach, can be clear.
  tested claim if result is :clear {
    @history.lots.find(lot) is some(known) and not @history.from_gaps.reaches(known)
  }

  id = @history.lots.find(lot) else return :unverified
  @verdict_of(id)
}

fn Trace.verdict_of(self, lot: u32) -> Verdict {
  if @routes.reaches(lot) { return :flagged }
  if @history.from_gaps.reaches(lot) { :unverified } else { :clear }
}

// The finished batches that have this verdict, in the order that they were first mentioned.
pub fn Trace.finished_batches(self, verdict: Verdict) -> List<Str> {
  @history.finished.list()
    .filter(lot => @verdict_of(lot) == verdict)
    .map(lot => @history.lots.name(lot))
}

// Like `finished_batches`, but with ingredients and intermediates too.
pub fn Trace.lots(self, verdict: Verdict) -> List<Str> {
  var names = List<Str>()
  for lot in 0..@history.lot_count() {
    if @verdict_of(u32(lot)) == verdict { names.push(@history.lots.name(lot)) }
  }

  names
}

// The suspects that lead to a lot, in the order that they were given. A suspect leads to itself.
// An empty list doesn't mean that the lot is clear, since it may be unverified.
pub fn Trace.suspects_in(self, lot: Str) -> List<Str> {
  from self

  @masks.pick(@place_of(lot) else return [], @suspects)
}

// A chain to a lot from the nearest suspect, or none if the lot isn't flagged. A suspect's own
// chain has no steps. For the chain from a suspect of your choice, use Chains.
pub fn Trace.chain_to(self, lot: Str) -> List<Step>? { chain_along(@history, @routes, lot) }

// The last step of a lot's chain, in constant time. The rest is the chain to that step's source, so
// one step for each flagged lot holds all the chains, however long they are.
pub fn Trace.last_step_to(self, lot: Str) -> Step? {
  place = try @place_of(lot)
  step_of(@history, @routes, try @routes.hop_to(place), place)
}

fn Trace.place_of(self, lot: Str) -> u32? { @routes.lots.find(try @history.lots.find(lot)) }
