// Follows suspect lots forward, to all that they may be in.

part proofs/tracing

import ./bits { Bits, is_set }
import ./chains { Step, are_steps_along, is_place_of, place_of, steps_along, steps_are_a_chain }
import ./history {
  History, UnknownLots, clear_is_accounted_for, leads_by_name, levels_only_join_loops,
  reaches_by_name,
}
import ./hops { Hops }
import ./labels { Labels }
import ./masks { Masks, picks_by_rule }
import ./names { are_distinct, are_ids, number_in }
import ./reach { Reach, are_placed }
import ./routes { Routes }
import ./rows { Rows }
import ./threads

// A lot is `flagged` if a recorded chain leads to it from a suspect. Otherwise it's `unverified` if
// a chain leads to it from a missing source record, or if no record mentions it.
pub type Verdict = flagged | unverified | clear

// It borrows its history. Bit n of the masks stands for `suspects[n]`.
pub type Trace {
  internal readonly history: read History,
  internal readonly suspects: List<Str>,
  internal readonly starts: List<u32>,  // The suspects' places.
  internal readonly masks: Masks,
  internal readonly routes: Routes,
  labels: Labels,
}
  claim @routes.links == @history.outputs.links()
  claim are_ids(@history.lots.all(), @suspects, @routes.starts)
  claim are_placed(@routes.lots, @routes.starts, @starts)
  claim @labels.are_for(@history.lots.all(), @routes.lot_in)
  claim @masks.are_for(@routes.lots, @routes.links, @routes.starts)

// The spec's rule.
internal spec fn Trace.right_verdict(self, lot: [u8]) -> Verdict {
  opaque

  if any suspect in @suspects { @history.diary.leads(suspect, lot) } { return :flagged }
  if @history.diary.mentions(lot) and not @history.doubts(lot) { :clear } else { :unverified }
}

pub fn Trace.of(history: History, suspects: [Str]) -> Trace fails UnknownLots {
  from history
  claim fails == any suspect in suspects { not history.diary.mentions(suspect) }
  claim if succeeds {
    identical(result.history, history) and are_distinct(result.suspects)
  }

  claim if succeeds {
    every name: Str { result.suspects.has(name) == suspects.has(name) }
  }

  lots = history.find_all(suspects)
  reach = Reach.search(history.outputs, lots)
  routes = Routes.of(reach)
  proof levels_only_join_loops(history)
  (labels, masks) = threads.both(
    reach.lots.count,
    () => Labels.of(history.lots, routes.lot_in, history.finished),
    () => Masks.spread(Rows.of(reach, routes.lot_in, history.levels, :forward), reach),
  )

  Trace {
    history,
    suspects: lots.map(lot => history.lots.name(lot)),
    starts: reach.starts,
    masks,
    routes,
    labels,
  }
}

pub fn Trace.verdict(self, lot: Str) -> Verdict {
  claim result == @right_verdict(lot)

  // Whatever counts as a gap, nothing of unknown origin is ever in a lot that's clear.
  claim if result is :clear {
    @history.diary.accounts_for(lot) and every source: Str {
      if @history.diary.mentions(source) and @history.diary.leads(source, lot) {
        @history.diary.accounts_for(source)
      }
    }
  }

  proof clear_is_accounted_for(@history, lot)
  proof verdict_by_number(self, lot)
  id = @history.lots.find(lot) else return :unverified
  if @routes.reaches(id) { return :flagged }
  if @history.from_gaps.reaches(id) { :unverified } else { :clear }
}

// The finished batches that have this verdict, in the order that they were first mentioned.
pub fn Trace.finished_batches(self, verdict: Verdict) -> List<Str> {
  claim every batch: Str {
    result.has(batch) == (@history.diary.finishes.has(batch) and @right_verdict(batch) == verdict)
  } by {
    verdict_by_number(self, batch)
  }

  @history.names_of(@lots_among(@history.finished, verdict))
}

// Like `finished_batches`, but with ingredients and intermediates too.
pub fn Trace.lots(self, verdict: Verdict) -> List<Str> {
  claim every lot: Str {
    result.has(lot) == (@history.diary.mentions(lot) and @right_verdict(lot) == verdict)
  } by {
    verdict_by_number(self, lot)
  }

  count = @history.lot_count()
  @history.names_of(@lots_among(Bits.with_room_for(count).complement(count), verdict))
}

fn Trace.lots_among(self, lots: Bits, verdict: Verdict) -> Bits {
  claim every lot: Int {
    result.holds(lot) == (lots.holds(lot) and @found_verdict(lot) == verdict)
  }

  (flagged, doubted) = (@routes.lots.bits.words, @history.from_gaps.lots.bits.words)
  words = List.filled_by(lots.words.size, at => {
    lots.words[at] & lots_with(verdict, flagged[at], doubted[at])
  })

  Bits { words }
}

// Judges 64 lots at once, from the bits of those that a suspect reaches and those that a gap does.
table lots_with(verdict: Verdict, flagged: u64, doubted: u64) -> u64 {
  :flagged    | _ | _ => flagged
  :unverified | _ | _ => ~flagged & doubted
  :clear      | _ | _ => ~flagged & ~doubted
}

// A list of clear lots never has one that a suspect or a gap was found to reach.
claim every flagged: u64, doubted: u64 {
  (lots_with(:clear, flagged, doubted) & (flagged | doubted)) == 0
}

// The suspects that lead to a lot, in the order that they were given. A suspect leads to itself.
// An empty list doesn't mean that the lot is clear, since it may be unverified.
pub fn Trace.suspects_in(self, lot: Str) -> List<Str> {
  from self
  claim result == @suspects.filter(suspect => @history.diary.leads(suspect, lot))

  place = @place_of(lot) else return []
  picked = @masks.pick(place, @suspects)
  proof mask_by_name(self, place, lot)
  proof picks_by_rule(
    @masks.mask_at(place),
    @suspects,
    suspect => @history.diary.leads(suspect, lot),
    picked,
  )
  picked
}

// A chain to a lot from a suspect, or none if the lot isn't flagged. It has the fewest steps, as
// NOTES.md counts them, and a suspect's own has none. To choose the suspect, use Chains.
pub fn Trace.chain_to(self, lot: Str) -> List<Step>? {
  claim (result is not none) == (@right_verdict(lot) is :flagged)
  claim if result is some(steps) {
    any suspect in @suspects { @history.diary.is_chain(steps, suspect, lot) }
  }

  path = @routes.path_back_from(try @place_of(lot))
  for place in path { @labels.prefetch(place) }
  steps = @steps_along(@routes.hops, path)
  proof steps_are_a_chain(@history, @routes, path, steps)
  steps
}

// The last step of a lot's chain, in constant time. The rest is the chain to that step's source, so
// one step for each flagged lot holds all the chains, however long they are.
pub fn Trace.last_step_to(self, lot: Str) -> Step? {
  claim (result is not none) == (@right_verdict(lot) is :flagged and not @suspects.has(lot))
  claim if result is some(step) {
    step.target == lot
      and @history.diary.shows(step.source, lot, step.via)
      and @right_verdict(step.source) is :flagged
  }

  place = try @place_of(lot)
  path = [place, (try @routes.hop_to(place)).source]
  var steps = @steps_along(@routes.hops, path)
  proof placed_is_flagged(self, path[1], steps[0].source)
  steps.pop()
}

internal inline fn Trace.place_of(self, lot: Str) -> u32? {
  claim (result is not none) == (@right_verdict(lot) is :flagged)
  claim if result is some(place) { is_place_of(@history, @routes, place, lot) }

  proof verdict_by_number(self, lot)
  place = @labels.find(lot, @history.lots) else return place_of(@history, @routes, lot)
  proof placed_is_flagged(self, place, lot)
  place
}

// A lot's number in the history. For a flagged batch, this is quicker than asking the history.
internal inline fn Trace.number_of(self, lot: Str) -> u32? {
  claim (result is not none) == @history.lots.all().has(lot)
  claim if result is some(number) { number == number_in(@history.lots.all(), lot) }

  place = @labels.find(lot, @history.lots) else return @history.lots.find(lot)
  proof placed_is_flagged(self, place, lot)
  @routes.lot_in[place]
}

internal fn Trace.steps_along(self, hops: Hops, path: [u32]) -> List<Step> {
  claim are_steps_along(@history, @routes, hops, path, result)

  steps_along(@history, hops, path, place => @name_at(place))
}

internal inline fn Trace.name_at(self, place: u32) -> Text {
  claim is_place_of(@history, @routes, place, result)

  @labels.text(place) else copy @history.lots.name(@routes.lot_in[place])
}
