// Explains how one lot leads to another, in the records' own terms.

import ./history { History, UnknownLots }
import ./links { Cause, by_equipment, by_mixing, by_rework, by_splitting }
import ./reach { Reach }
import ./routes { Routes }

pub type Via = mixing | splitting | rework | equipment(Text)

// One step of a chain, in which something of `source` went into `target`. A chain crosses equipment
// a use at a time, so it also names lots that were there in between.
pub data Step { source: Text, target: Text, via: Via }

Step is Shown {
  fn text(self) -> Text {
    match @via {
      :mixing => "{@source} was mixed into {@target}"
      :splitting => "{@source} was split into {@target}"
      :rework => "{@source} was reworked into {@target}"
      :equipment(name) => "{@source} shared {name} with {@target}"
    }
  }
}

// The chains from one lot to all that it leads to. It borrows its history.
pub type Chains { history: read History, routes: Routes }

pub fn Chains.of(history: History, source: Str) -> Chains fails UnknownLots {
  from history

  Chains { history, routes: Routes.of(Reach.search(history.outputs, history.find_all([source]))) }
}

// A chain to a lot, or none if there's no chain. The source's own chain has no steps.
pub fn Chains.to(self, lot: Str) -> List<Step>? { chain_along(@history, @routes, lot) }

internal fn chain_along(history: History, routes: Routes, lot: Str) -> List<Step>? {
  path = routes.path_back_from(try routes.lots.find(try history.lots.find(lot)))
  steps_along(history, routes, path, place => history.lots.name(routes.lot_in[place]))
}

// `path` has the places of a chain's lots, beginning with the last.
internal inline fn steps_along(
  history: History,
  routes: Routes,
  path: [u32],
  name_of: fn(u32) -> Text,
) -> List<Step> {
  List.filled_by(path.size - 1, number => {
    target = path[path.size - 2 - number]
    hop = routes.hop_to(target) else panic("only a path's first lot is a start")
    Step { source: name_of(hop.source), target: name_of(target), via: via_of(history, hop.cause) }
  })
}

internal spec fn via_for(equipment: [Text], cause: Int) -> Via? {
  if cause == by_mixing { return :mixing }
  if cause == by_splitting { return :splitting }
  if cause == by_rework { return :rework }
  :equipment(try equipment.get(cause - by_equipment))
}

inline fn via_of(history: History, cause: Cause) -> Via {
  match cause {
    links.by_mixing => :mixing
    links.by_splitting => :splitting
    links.by_rework => :rework
    else => :equipment(history.equipment[cause - by_equipment])
  }
}
