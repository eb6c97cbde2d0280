// Follows failed batches backward, to the ingredients that they have in common.

part proofs/ancestry

import ./bits { Placed, is_set }
import ./diary { Diary }
import ./flood { masks_by }
import ./grades { Grade }
import ./history {
  Gap, History, UnknownLots, exposed_is_led_to, leads_by_name, levels_only_join_loops,
}
import ./leading { any_leads, leads, leads_back }
import ./masks { Masks, picks_by_rule }
import ./names { are_distinct, are_ids, number_in }
import ./network { Network, reach_has_no_detours }
import ./origins { GapReason }
import ./reach { Reach }
import ./rows { Rows }
import ./schedule { Schedule }
import ./times { after_all, before_all }

// It borrows its history. Bit n of the masks stands for `failures[n]`.
pub type Ancestry {
  history: read History,
  failures: List<Str>,
  lots: Placed,
  masks: Masks,
  starts: ProofOnly<List<u32>>,
  down_to: ProofOnly<Grade>,
}
  claim are_ids(@history.lots.all(), @failures, @starts)
  claim every lot: Int {
    @lots.holds(lot) == any_leads(@history.inputs.links(), @starts, lot)
  }
  claim are_counted(@history, @lots, @starts, @down_to, @masks)

// An ingredient lot, and the failures that count for it, in the order that they were given.
pub data Ingredient { lot: Str, failures: List<Str> }

// Whether a failure would have this grade or a worse one, if the lot were the only suspect.
spec fn counts_for(diary: Diary, lot: [u8], failure: [u8], down_to: Grade) -> Bool {
  match down_to {
    :material => diary.exposes(lot, failure, before_all)
    :carryover => diary.exposes(lot, failure, after_all)
    :out_of_order => diary.leads(lot, failure)
  }
}

// The failures that a lot leads to, by the chains that count.
spec fn Ancestry.led_to(self, lot: [u8]) -> [Str] {
  opaque

  @failures.filter(failure => counts_for(@history.diary, lot, failure, @down_to))
}

// A failure counts for a lot if it would have the grade `down_to`, or a worse one, with that lot as
// the only suspect. By default, that's every failure that the lot leads to.
pub fn Ancestry.of(history: History, failures: [Str], down_to: Grade = :out_of_order) -> Ancestry
    fails UnknownLots {
  from history
  claim fails == any failure in failures { not history.diary.mentions(failure) }
  claim if succeeds {
    identical(result.history, history)
      and are_distinct(result.failures)
      and result.down_to == down_to
  }

  claim if succeeds {
    every name: Str { result.failures.has(name) == failures.has(name) }
  }

  lots = history.find_all(failures)
  reach = Reach.search(history.inputs, lots)
  masks = if down_to is :out_of_order {
    masks_by_level(history, reach)
  } else {
    masks_by_time(history, reach, down_to)
  }

  Ancestry {
    history,
    failures: lots.map(lot => history.lots.name(lot)),
    masks,
    lots: reach.lots,
    starts: proof_only(lots),
    down_to: proof_only(down_to),
  }
}

fn masks_by_level(history: History, reach: Reach) -> Masks {
  proved require goes_back(history, reach)
  claim are_counted(history, reach.lots, reach.start_lots, :out_of_order, result)

  proof levels_only_join_loops(history)
  masks = Masks.spread(Rows.of(reach, reach.lots.bits.list(), history.levels, :backward), reach)
  proof all_are_counted(history, reach, masks)
  masks
}

// Goes back in time from the failures. Only material gets anywhere by `before_all`.
fn masks_by_time(history: History, reach: Reach, down_to: Grade) -> Masks {
  proved require goes_back(history, reach) and down_to is not :out_of_order
  claim are_counted(history, reach.lots, reach.start_lots, down_to, result)

  deadline = if down_to is :material { before_all } else { after_all }
  proof reach_has_no_detours(history, reach.lots, reach.links, reach.start_lots)
  network = Network.backward(history, reach.lots, deadline)
  masks_by(deadline, Schedule.of(network), reach.starts, reach.lots.count)
}

// The ingredients that at least this many of the failures count for. Those that have the most come
// first, and ties are in the order that they were first mentioned.
//
// An ingredient is a lot that was received, or one whose source record is missing, since that
// record might have been a receipt.
pub fn Ancestry.common_ingredients(self, at_least: Size = 2) -> List<Ingredient> {
  claim every ingredient in result { ingredient.failures == @led_to(ingredient.lot) }
  claim every lot: Str {
    (any ingredient in result { ingredient.lot == lot })
      == (@history.is_ingredient(lot) and @led_to(lot).size >= at_least)
  }

  lots = @common_lots(at_least)
  ingredients =
    lots.map(lot => Ingredient { lot: @history.lots.name(lot), failures: @failures_of(lot) })
  proof ingredients_by_name(self, at_least, lots, ingredients)
  ingredients
}

// The missing source records that any failure counts for. Each may hide a common ingredient.
pub fn Ancestry.gaps(self) -> List<Gap> {
  claim every lot: Text {
    (any gap in result { gap.lot == lot })
      == (not @led_to(lot).is_empty()
        and any gap in @history.gap_lots { @history.name_of(gap.0) == lot.bytes })
  }

  @history.name_gaps(@counted_gaps())
}

fn Ancestry.counted_gaps(self) -> List<(u32, GapReason)> {
  claim result == @history.gap_lots.filter(gap => @has_failure(gap.0))

  var gaps = List<(u32, GapReason)>()
  for gap in @history.gap_lots {
    if @failure_count(gap.0) > 0 { gaps.push(gap) }
  }

  gaps
}

fn Ancestry.common_lots(self, at_least: Size) -> List<u32> {
  claim every lot: u32 { result.has(lot) == @is_common(lot, at_least) }

  candidates = if at_least == 0 { @history.ingredients.list() } else { @lots.bits.list() }
  var ranked = List<(u32, Int)>()
  for at, lot in candidates {
    invariant every entry in ranked { @is_common(entry.0, at_least) }
    invariant every done in 0..at {
      not @is_common(candidates[done], at_least)
        or any entry in ranked { entry.0 == candidates[done] }
    }

    if not @history.ingredients.has(lot) { continue }
    count = @failure_count(lot)
    if count >= at_least { ranked.push((lot, count)) }
  }

  prove every lot: u32 {
    if @is_common(lot, at_least) { candidates.has(lot) }
  } by {
    failures_by_name(self, lot)
  }

  most_first(ranked)
}

fn most_first(take counts: List<(u32, Int)>) -> List<u32> {
  claim every lot: u32 {
    result.has(lot) == any entry in counts { entry.0 == lot }
  }

  counts.sort_by_int(((_, count)) => -count)
  counts.map(entry => entry.0)
}

fn Ancestry.failure_count(self, lot: u32) -> Int {
  spec name = @history.name_of(lot)
  proved require lot < @history.lots.all().size
  claim result == @led_to(name).size

  proof failures_by_name(self, lot)
  place = @lots.find(lot) else return 0
  proof picks_by_rule(
    @masks.mask_at(place),
    @failures,
    failure => counts_for(@history.diary, name, failure, @down_to),
    [],
  )
  @masks.count(place)
}

fn Ancestry.failures_of(self, lot: u32) -> List<Str> {
  spec name = @history.name_of(lot)
  proved require lot < @history.lots.all().size
  claim result == @led_to(name)

  proof failures_by_name(self, lot)
  place = @lots.find(lot) else return []
  picked = @masks.pick(place, @failures)
  proof picks_by_rule(
    @masks.mask_at(place),
    @failures,
    failure => counts_for(@history.diary, name, failure, @down_to),
    picked,
  )
  picked
}
