// A factory's records, arranged once so that they can be traced many times.

part proofs/history

import ./bits { Bits }
import ./chains { Step, Via, chain_along, via_for }
import ./diary { Diary, Route }
import ./inputs { Inputs }
import ./leading {
  Chain, Link, any_leads, leads, leads_through, leads_to_itself, link_leads, stays_inside,
  still_leads,
}
import ./levels { Levels }
import ./links { Outputs, cause_of, is_recorded, link_of }
import ./logbook { Residue, may_carry }
import ./mentions { Mentions }
import ./names { Name, Names, are_distinct, number_in }
import ./origins { GapReason, find_gaps }
import ./reach { Reach }
import ./records { Filed, Records, are_mentioned, is_set_of }
import ./routes { Routes }
import ./threads

pub type History {
  internal readonly lots: Names,
  internal readonly equipment: List<Text>,
  internal readonly ingredients: Bits,  // The lots that were received, and the gaps.
  internal readonly finished: Bits,
  internal readonly outputs: Outputs,
  internal readonly inputs: Inputs,
  internal readonly levels: Levels,
  internal readonly gap_lots: List<(u32, GapReason)>,
  internal readonly from_gaps: Routes,
  internal readonly diary: ProofOnly<Diary>,
}
  claim are_its_lots(@diary, @lots.all()) and is_set_of(@lots.all(), @finished, @diary.finishes)
  claim are_its_links(@diary, @lots.all(), @equipment, @outputs.links())
  claim @from_gaps.links == @outputs.links() and @from_gaps.starts == @gap_lots.map(gap => gap.0)
  claim every gap in @gap_lots { gap.0 < @lots.all().size }

internal spec fn History.name_of(self, lot: Int) -> [u8] { @lots.all().get(lot) else [] }

// Whether a recorded chain leads to the lot from one of the gaps that `gaps` reports.
internal spec fn History.doubts(self, lot: [u8]) -> Bool {
  any gap in @gap_lots { @diary.leads(@name_of(gap.0), lot) }
}

// A missing source record. Anything might be in this lot.
pub data Gap { lot: Text, reason: GapReason }

Gap is Shown {
  fn text(self) -> Text { "{@lot} {@reason.description}" }
}

// A question named lots that no record mentions. It's refused, because a mistyped suspect would
// otherwise clear every batch that the real one is in.
pub data UnknownLots { names: List<Text> }

UnknownLots is Shown {
  fn text(self) -> Text { "no record mentions {@names.join(", ")}" }
}

pub fn History.of(take records: Records) -> History {
  claim result.diary == records.diary

  diary = copy records.diary
  (unnumbered, equipment, filed) = records.into_filed()
  spec whole = filed
  Filed { received, finished, transfers, logbook } = take filed
  var mentions = unnumbered, ingredients = received
  lot_count = mentions.name_count()
  residues = (take logbook).residues(equipment.size)

  (((lots, gap_lots), outputs), (inputs, levels)) = threads.both(
    lot_count,
    () => threads.both(
      lot_count,
      () => threads.both(
        lot_count,
        () => replace(edit mentions, Mentions.new()).into_names(),
        () => find_gaps(lot_count, ingredients, transfers),
      ),
      () => Outputs.of(lot_count, transfers, residues),
    ),
    () => {
      links = Inputs.of(lot_count, transfers, residues)
      found = Levels.of(links)
      (links, found)
    },
  )

  for (lot, _) in gap_lots { ingredients.add(lot) }
  from_gaps = Routes.of(Reach.search(outputs, gap_lots.map(gap => gap.0)))
  proof links_are_right(diary, lots.all(), equipment, whole, residues, outputs.links())
  History {
    lots,
    equipment,
    ingredients,
    finished,
    outputs,
    inputs,
    levels,
    gap_lots,
    from_gaps,
    diary,
  }
}

// Whether any record mentions this lot.
pub fn History.has(self, lot: Str) -> Bool {
  claim result == @diary.mentions(lot)

  @lots.find(lot) is not none
}

pub fn History.lot_count(self) -> Size { @lots.count() }

pub fn History.level_count(self) -> Size { @levels.count }

// Every missing source record, in the order that the lots were first mentioned.
pub fn History.gaps(self) -> List<Gap> { @gaps_where(_ => true) }

internal fn History.gaps_where(self, is_wanted: fn(u32) -> Bool) -> List<Gap> {
  wanted = @gap_lots.filter(((lot, _)) => is_wanted(lot))
  wanted.map(((lot, reason)) => Gap { lot: @lots.name(lot), reason })
}

// A chain to a lot from the nearest gap, or none if there isn't one. A gap's own has no steps.
pub fn History.chain_from_gap(self, lot: Str) -> List<Step>? { chain_along(self, @from_gaps, lot) }

// The numbers of these lots, in the order given and with no repeats.
internal fn History.find_all(self, names: [Str]) -> List<u32> fails UnknownLots {
  claim fails == any name in names { not @diary.mentions(name) }
  claim if succeeds { @are_numbers_of(names, result) }

  var found = Set<u32>(), unknown = Set<Text>()
  for at, name in names {
    invariant unknown.is_empty() == every done in 0..at { @diary.mentions(names[done]) }
    invariant if unknown.is_empty() { @are_numbers_of(names[..at], found.keys()) }

    if @lots.find(name) is some(lot) { found.add(lot) } else { unknown.add(name) }
  }

  if not unknown.is_empty() { fail UnknownLots { names: unknown.into_list() } }
  found.into_list()
}

// Whether these are the same lots, in any order.
internal spec fn History.are_numbers_of(self, names: [Str], lots: [u32]) -> Bool {
  (every name in names {
    any lot in lots { @lots.all().get(lot) == name.bytes }
  })
    and every lot in lots {
      any name in names { @lots.all().get(lot) == name.bytes }
    }
}
