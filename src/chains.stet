// Explains how one lot leads to another, in the records' own terms.

import ./history { History, UnknownLots }
import ./links { Cause, by_equipment, by_mixing, by_rework, by_splitting }
import ./reach { Reach }
import ./routes { Hop, Routes }

pub type Via = mixing | splitting | rework | equipment(Text)

// One step of a chain, in which something of `source` went into `target`. A chain crosses equipment
// a use at a time, so it also names lots that were there in between.
pub data Step { source: Text, target: Text, via: Via }

Step is Shown {
  fn text(self) -> Text {
    match @via {
      :mixing => "{@source} was mixed into {@target}"
      :splitting => "{@source} was split into {@target}"
      :rework => "{@source} was reworked into {@target}"
      :equipment(name) => "{@source} shared {name} with {@target}"
    }
  }
}

// The chains from one lot to all that it leads to. It borrows its history.
pub type Chains { history: read History, routes: Routes }

pub fn Chains.of(history: History, source: Str) -> Chains fails UnknownLots {
  from history

  Chains { history, routes: Routes.of(Reach.search(history.outputs, history.find_all([source]))) }
}

// A chain to a lot, or none if there's no chain. The source's own chain has no steps.
pub fn Chains.to(self, lot: Str) -> List<Step>? { chain_along(@history, @routes, lot) }

internal fn chain_along(history: History, routes: Routes, lot: Str) -> List<Step>? {
  path = routes.path_to(try routes.lots.find(try history.lots.find(lot)))
  path.map(((hop, target)) => step_of(history, routes, hop, target))
}

internal fn step_of(history: History, routes: Routes, hop: Hop, target: u32) -> Step {
  Step {
    source: history.lots.name(routes.lot_in[hop.source]),
    target: history.lots.name(routes.lot_in[target]),
    via: via_of(history, hop.cause),
  }
}

fn via_of(history: History, cause: Cause) -> Via {
  match cause {
    links.by_mixing => :mixing
    links.by_splitting => :splitting
    links.by_rework => :rework
    else => :equipment(history.equipment[cause - by_equipment])
  }
}
