// A factory's records, arranged once so that they can be traced many times.

import ./bits { Bits }
import ./chains { Step, chain_along }
import ./inputs { Inputs }
import ./levels { Levels }
import ./links { Outputs }
import ./mentions { Mentions }
import ./names { Names }
import ./origins { GapReason, find_gaps }
import ./reach { Reach }
import ./records { Filed, Records }
import ./routes { Routes }
import ./threads

pub type History {
  internal lots: Names,
  internal equipment: List<Text>,
  internal ingredients: Bits,  // The lots that were received, and the gaps.
  internal finished: Bits,
  internal outputs: Outputs,
  internal inputs: Inputs,
  internal levels: Levels,
  internal gap_lots: List<(u32, GapReason)>,
  internal from_gaps: Routes,
}

// A missing source record. Anything might be in this lot.
pub data Gap { lot: Text, reason: GapReason }

Gap is Shown {
  fn text(self) -> Text { "{@lot} {@reason.description}" }
}

// A question named lots that no record mentions. It's refused, because a mistyped suspect would
// otherwise clear every batch that the real one is in.
pub data UnknownLots { names: List<Text> }

UnknownLots is Shown {
  fn text(self) -> Text { "no record mentions {@names.join(", ")}" }
}

pub fn History.of(take records: Records) -> History {
  (unnumbered, equipment, filed) = records.into_filed()
  Filed { received, finished, transfers, logbook } = take filed
  var mentions = unnumbered, ingredients = received
  lot_count = mentions.name_count()
  residues = (take logbook).residues(equipment.size)

  (((lots, gap_lots), outputs), (inputs, levels)) = threads.both(
    lot_count,
    () => threads.both(
      lot_count,
      () => threads.both(
        lot_count,
        () => replace(edit mentions, Mentions.new()).into_names(),
        () => find_gaps(lot_count, ingredients, transfers),
      ),
      () => Outputs.of(lot_count, transfers, residues),
    ),
    () => {
      links = Inputs.of(lot_count, transfers, residues)
      found = Levels.of(links)
      (links, found)
    },
  )

  for (lot, _) in gap_lots { ingredients.add(lot) }
  from_gaps = Routes.of(Reach.search(outputs, gap_lots.map(((lot, _)) => lot)))
  History { lots, equipment, ingredients, finished, outputs, inputs, levels, gap_lots, from_gaps }
}

// Whether any record mentions this lot.
pub fn History.has(self, lot: Str) -> Bool { @lots.find(lot) is not none }

pub fn History.lot_count(self) -> Size { @lots.count() }

pub fn History.level_count(self) -> Size { @levels.count }

// Every missing source record, in the order that the lots were first mentioned.
pub fn History.gaps(self) -> List<Gap> { @gaps_where(_ => true) }

internal fn History.gaps_where(self, is_wanted: fn(u32) -> Bool) -> List<Gap> {
  wanted = @gap_lots.filter(((lot, _)) => is_wanted(lot))
  wanted.map(((lot, reason)) => Gap { lot: @lots.name(lot), reason })
}

// A chain to a lot from the nearest gap, or none if there isn't one. A gap's own has no steps.
pub fn History.chain_from_gap(self, lot: Str) -> List<Step>? { chain_along(self, @from_gaps, lot) }

// The numbers of these lots, in the order given and with no repeats.
internal fn History.find_all(self, names: [Str]) -> List<u32> fails UnknownLots {
  var found = Set<u32>(), unknown = Set<Text>()
  for name in names {
    if @lots.find(name) is some(lot) { found.add(lot) } else { unknown.add(name) }
  }

  if not unknown.is_empty() { fail UnknownLots { names: unknown.into_list() } }
  found.into_list()
}
