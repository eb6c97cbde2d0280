// A factory's records, arranged once so that they can be traced many times.

part proofs/gaps, proofs/history

import ./archive { Archive }
import ./bits { Bits, nth_of_rank }
import ./chains { Step, Via, chain_along, via_for }
import ./diary { Depth, Diary, Passage, Passages, Route, allowed_is_shown }
import ./inputs { Inputs, is_moved }
import ./leading {
  Link, any_leads_on, are_mirrored, leads, leads_back, leads_through, leads_to_itself, link_leads,
  stays_inside, still_leads,
}
import ./levels { Levels, level_chain_loops }
import ./links { Outputs, by_mixing, cause_of, is_recorded, link_of }
import ./logbook { Residue, may_carry }
import ./mentions { Mentions }
import ./names { Name, Names, are_distinct, number_in }
import ./origins { GapReason, Origins, are_stuck, can_make, find_gaps, is_empty_mix, makes }
import ./reach { Reach }
import ./records { Filed, Records, are_mentioned, are_uses, are_transfers, is_set_of }
import ./routes { Routes }
import ./threads
import ./transfers { Transfers }

pub type History {
  internal readonly lots: Names,
  internal readonly equipment: List<Text>,
  internal readonly ingredients: Bits,  // The lots that were received, and the gaps.
  internal readonly finished: Bits,
  internal readonly outputs: Outputs,
  internal readonly inputs: Inputs,
  internal readonly levels: Levels,
  internal readonly archive: Archive,
  internal readonly gap_lots: List<(u32, GapReason)>,
  internal readonly from_gaps: Routes,
  internal readonly diary: ProofOnly<Diary>,
}
  claim are_its_lots(@diary, @lots.all()) and is_set_of(@lots.all(), @finished, @diary.finishes)
  claim are_its_links(@diary, @lots.all(), @equipment, @outputs.links())
  claim @from_gaps.links == @outputs.links() and @from_gaps.starts == @gap_lots.map(gap => gap.0)
  claim every gap in @gap_lots { gap.0 < @lots.all().size }
  claim are_its_gaps(@diary, @lots.all(), @gap_lots)
  claim every lot, name in @lots.all() { @from_gaps.lots.holds(lot) or @diary.accounts_for(name) }
  claim are_mirrored(@outputs.links(), @inputs.links())
    and are_mirrored(@inputs.links(), @outputs.links())
  claim @levels.are_for(@inputs)
  claim has_all_material(@diary, @lots.all(), @outputs.links())
  claim is_its_archive(@diary, @lots.all(), @equipment, @archive)
  claim every lot: Int {
    @ingredients.holds(lot)
      == ((any gap in @gap_lots { gap.0 == lot })
        or @lots.all().get(lot) is some(name) and @diary.receipts.has(name))
  }

internal spec fn History.name_of(self, lot: Int) -> [u8] { @lots.all().get(lot) else [] }

// Whether a recorded chain leads to the lot from one of the gaps that `gaps` reports.
internal spec fn History.doubts(self, lot: [u8]) -> Bool {
  any gap in @gap_lots { @diary.leads(@name_of(gap.0), lot) }
}

internal spec fn History.is_ingredient(self, lot: [u8]) -> Bool {
  @diary.receipts.has(lot) or any gap in @gap_lots { @name_of(gap.0) == lot }
}

// A missing source record. Anything might be in this lot.
pub data Gap { lot: Text, reason: GapReason }

Gap is Shown {
  fn text(self) -> Text { "{@lot} {@reason.description}" }
}

// A question named lots that no record mentions. It's refused, because a mistyped suspect would
// otherwise clear every batch that the real one is in.
pub data UnknownLots { names: List<Text> }

UnknownLots is Shown {
  fn text(self) -> Text { "no record mentions {@names.join(", ")}" }
}

pub fn History.of(take records: Records) -> History {
  claim result.diary == records.diary

  diary = copy records.diary
  (numbered, equipment, filed) = records.into_filed()
  spec whole = filed
  Filed { received, finished, transfers, logbook } = take filed
  var mentions = numbered, ingredients = received
  lot_count = mentions.name_count()
  residues = logbook.residues(equipment.size)
  packed = Archive.of(take logbook)

  // None of these jobs needs another's result.
  (lots, origins, outputs, (inputs, levels)) = threads.all_four(
    lot_count,
    () => replace(edit mentions, Mentions.new()).into_names(),
    () => find_gaps(lot_count, ingredients, transfers),
    () => Outputs.of(lot_count, transfers, residues),
    () => with_levels(Inputs.of(lot_count, transfers, residues)),
  )

  gap_lots = origins.gaps.map(gap => gap.0)
  ingredients.add_all(gap_lots)
  from_gaps = Routes.of(Reach.search(outputs, gap_lots))

  // The search for circles isn't proved, and a lot that it missed could be called clear.
  if not from_gaps.lots.bits.has_all(origins.unmade) {
    panic("a lot that can't have been made always follows a gap")
  }

  proof links_are_right(diary, lots.all(), equipment, whole, residues, outputs.links())
  proof material_is_linked(diary, lots.all(), equipment, whole, residues, outputs.links())
  proof inputs_mirror_outputs(transfers, residues, inputs, outputs.links())
  proof archive_is_right(diary, lots.all(), equipment, whole, packed)
  proof gaps_are_right(diary, lots.all(), whole, origins)
  proof rest_are_accounted_for(diary, lots.all(), whole, residues, origins, from_gaps)
  History {
    lots,
    equipment,
    ingredients,
    finished,
    outputs,
    inputs,
    levels,
    archive: packed,
    gap_lots: origins.gaps,
    from_gaps,
    diary,
  }
}

inline fn with_levels(take inputs: Inputs) -> (Inputs, Levels) {
  levels = Levels.of(inputs)
  (inputs, levels)
}

// Whether any record mentions this lot.
pub fn History.has(self, lot: Str) -> Bool {
  claim result == @diary.mentions(lot)

  @lots.find(lot) is not none
}

pub fn History.lot_count(self) -> Size { @lots.count() }

pub fn History.level_count(self) -> Size { @levels.count }

// Every missing source record, in the order that the lots were first mentioned.
pub fn History.gaps(self) -> List<Gap> {
  claim every lot: Text {
    result.has(Gap { lot, reason: :no_record })
      == (@diary.mentions(lot) and not @diary.has_source(lot))
  }

  claim every lot: Text {
    result.has(Gap { lot, reason: :no_inputs }) == @diary.has_empty_mix(lot)
  }

  claim every gap in result {
    if gap.reason is :circular { not @diary.accounts_for(gap.lot) }
  }

  claim every lot: Text {
    @doubts(lot) == any gap in result { @diary.leads(gap.lot, lot) }
  }

  gaps = @name_gaps(@gap_lots)
  proof gaps_by_name(self, gaps)
  gaps
}

internal fn History.name_gaps(self, gaps: [(u32, GapReason)]) -> List<Gap> {
  claim @are_named(gaps, result)

  gaps.map(((lot, reason)) => Gap { lot: @lots.name(lot), reason })
}

// A chain to a lot from a gap, or none if there isn't one. A gap's own has no steps.
pub fn History.chain_from_gap(self, lot: Str) -> List<Step>? {
  claim (result is not none) == @doubts(lot)
  claim if result is some(steps) {
    any gap in @gap_lots { @diary.is_chain(steps, @name_of(gap.0), lot) }
  }

  chain_along(self, @from_gaps, lot)
}

// The names of a set of lots, in the order that they were first mentioned.
internal fn History.names_of(self, lots: Bits) -> List<Str> {
  from self
  claim are_distinct(result)
  claim every name: Str { result.has(name) == lots.holds(number_in(@lots.all(), name)) } by {
    nth_of_rank(lots.words, number_in(@lots.all(), name))
  }

  @lots.of_members(lots)
}

// The numbers of these lots, in the order given and with no repeats.
internal fn History.find_all(self, names: [Str]) -> List<u32> fails UnknownLots {
  claim fails == any name in names { not @diary.mentions(name) }
  claim if succeeds { @are_numbers_of(names, result) }
  claim if succeeds {
    every later, lot in result {
      every earlier in 0..later { result[earlier] != lot }
    }
  }

  var found = Set<u32>(), unknown = Set<Text>()
  for at, name in names {
    invariant unknown.is_empty() == every done in 0..at { @diary.mentions(names[done]) }
    invariant if unknown.is_empty() { @are_numbers_of(names[..at], found.keys()) }

    if @lots.find(name) is some(lot) { found.add(lot) } else { unknown.add(name) }
  }

  if not unknown.is_empty() { fail UnknownLots { names: unknown.into_list() } }
  found.into_list()
}

// Whether these are the same lots, in any order.
internal spec fn History.are_numbers_of(self, names: [Str], lots: [u32]) -> Bool {
  (every name in names {
    any lot in lots { @lots.all().get(lot) == name.bytes }
  })
    and every lot in lots {
      any name in names { @lots.all().get(lot) == name.bytes }
    }
}
