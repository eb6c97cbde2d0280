// Explains how one lot leads to another, in the records' own terms.

part proofs/chains

import ./history { History, UnknownLots, reaches_by_name }
import ./hops { Hops }
import ./links { Cause, by_equipment, by_mixing, by_rework, by_splitting }
import ./names { Name, number_in }
import ./reach { Reach }
import ./routes { Routes }

pub type Via = mixing | splitting | rework | equipment(Text)

// One step of a chain, in which something of `source` went into `target`. A chain crosses equipment
// a use at a time, so it may also name lots that were there in between, or all along. One that
// shows a carryover may leave those out.
pub data Step { source: Text, target: Text, via: Via }

Step is Shown {
  fn text(self) -> Text {
    match @via {
      :mixing => "{@source} was mixed into {@target}"
      :splitting => "{@source} was split into {@target}"
      :rework => "{@source} was reworked into {@target}"
      :equipment(name) => "{@source} shared {name} with {@target}"
    }
  }
}

// The chains from one lot to all that it leads to. It borrows its history.
pub type Chains { history: read History, routes: Routes, source: ProofOnly<Name> }
  claim @routes.links == @history.outputs.links() and not @routes.starts.is_empty()
  claim every start in @routes.starts { @history.lots.all().get(start) == @source }

pub fn Chains.of(history: History, source: Str) -> Chains fails UnknownLots {
  from history
  claim fails == not history.diary.mentions(source)
  claim if succeeds {
    identical(result.history, history) and result.source == source.bytes
  }

  routes = Routes.of(Reach.search(history.outputs, history.find_all([source])))
  Chains { history, routes, source: proof_only(source.bytes) }
}

// A chain to a lot, or none if there's no chain. The source's own chain has no steps.
pub fn Chains.to(self, lot: Str) -> List<Step>? {
  claim (result is not none) == @history.diary.leads(@source, lot)
  claim if result is some(steps) { @history.diary.is_chain(steps, @source, lot) }

  chain_along(@history, @routes, lot)
}

internal fn chain_along(history: History, routes: Routes, lot: Str) -> List<Step>? {
  proved require routes.links == history.outputs.links()
  proved require every start in routes.starts { start < history.lots.all().size }
  claim (result is not none)
    == any start in routes.starts { history.diary.leads(history.name_of(start), lot) }
  claim if result is some(steps) {
    any start in routes.starts { history.diary.is_chain(steps, history.name_of(start), lot) }
  }

  proof reaches_by_name(history, routes, lot)
  path = routes.path_back_from(try place_of(history, routes, lot))
  steps = steps_along(history, routes.hops, path, place => history.lots.name(routes.lot_in[place]))
  proof steps_are_a_chain(history, routes, path, steps)
  steps
}

internal inline fn place_of(history: History, routes: Routes, lot: Str) -> u32? {
  claim (result is not none) == routes.lots.holds(number_in(history.lots.all(), lot))
  claim if result is some(place) { is_place_of(history, routes, place, lot) }

  routes.lots.find(try history.lots.find(lot))
}

// `path` has the places of a chain's lots, beginning with the last.
internal inline fn steps_along(
  history: History,
  hops: Hops,
  path: [u32],
  name_of: fn(u32) -> Text,
) -> List<Step> {
  List.filled_by(path.size - 1, number => {
    target = path[path.size - 2 - number]
    hop = hops.to(target) else panic("only a path's first lot is a start")
    Step { source: name_of(hop.source), target: name_of(target), via: via_of(history, hop.cause) }
  })
}

internal inline fn via_of(history: History, cause: Cause) -> Via {
  claim via_for(history.equipment, cause) == result

  match cause {
    links.by_mixing => :mixing
    links.by_splitting => :splitting
    links.by_rework => :rework
    else => :equipment(history.equipment[cause - by_equipment])
  }
}
