// A factory's records, arranged once so that they can be traced many times.

import ./levels { Levels }
import ./links { Links }
import ./names { Names }
import ./records { Records }

pub type History {
  internal lots: Names,
  internal finished: List<u32>,  // Sorted, with no repeats.
  internal links: Links,
  internal levels: Levels,
}

// A question named lots that no record mentions. It's refused, because a mistyped suspect would
// otherwise clear every batch that the real one is in.
pub data UnknownLots { names: List<Text> }

UnknownLots is Shown {
  fn text(self) -> Text { "no record mentions {@names.join(", ")}" }
}

pub fn History.of(take records: Records) -> History {
  Records { mentions, finished, transfers, equipment, .. } = take records
  (lots, lot_of) = mentions.finish()
  links = Links.of(lots.count(), lot_of, transfers, equipment.into_list())
  levels = Levels.of(links.outputs.graph.reversed())
  History { lots, finished: distinct_lots(finished, lot_of), links, levels }
}

fn distinct_lots(mentions: [u32], lot_of: [u32]) -> List<u32> {
  var lots = mentions.map(mention => lot_of[mention])
  lots.sort_by_int(lot => lot)
  lots.dedup()
  lots
}

// Whether any record mentions this lot.
pub fn History.has(self, lot: Str) -> Bool { @lots.find(lot) is not none }

pub fn History.lot_count(self) -> Size { @lots.count() }

pub fn History.level_count(self) -> Size { @levels.count() }

// The numbers of these lots, in the order given and with no repeats.
internal fn History.find_all(self, names: [Str]) -> List<u32> fails UnknownLots {
  var found = Set<u32>(), unknown = Set<Text>()
  for name in names {
    if @lots.find(name) is some(lot) { found.add(lot) } else { unknown.add(name) }
  }

  if not unknown.is_empty() { fail UnknownLots { names: unknown.into_list() } }
  found.into_list()
}
