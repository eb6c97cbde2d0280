part of chains

internal spec fn is_place_of(history: History, routes: Routes, place: u32, name: [u8]) -> Bool {
  routes.lot_in.get(place) is some(lot) and history.lots.all().get(lot) == name
}

spec fn is_step_to(history: History, routes: Routes, hops: Hops, target: u32, step: Step) -> Bool {
  hops.at(target) is some(hop)
    and is_place_of(history, routes, hop.source, step.source)
    and is_place_of(history, routes, target, step.target)
    and via_for(history.equipment, hop.cause) == step.via
}

// The hops needn't be the routes' own, so long as they have the same places.
internal spec fn are_steps_along(
  history: History,
  routes: Routes,
  hops: Hops,
  path: [u32],
  steps: [Step],
) -> Bool {
  steps.size == path.size - 1 and every number, step in steps {
    is_step_to(history, routes, hops, path[path.size - 2 - number], step)
  }
}

internal proof fn steps_are_a_chain(history: History, routes: Routes, path: [u32], steps: [Step]) {
  require routes.links == history.outputs.links(), routes.hops.goes_back(path)
  require are_steps_along(history, routes, routes.hops, path, steps)

  spec source = history.name_of(routes.lot_in.get(path[path.size - 1]) else 0)
  spec target = history.name_of(routes.lot_in.get(path[0]) else 0)
  claim every step in steps { history.diary.shows(step.source, step.target, step.via) }
  claim history.diary.is_chain(steps, source, target)
}

internal spec fn via_for(equipment: [Text], cause: Int) -> Via? {
  if cause == by_mixing { return :mixing }
  if cause == by_splitting { return :splitting }
  if cause == by_rework { return :rework }
  name = try equipment.get(cause - by_equipment)

  // A lemma's names may be any size, but those in a real Via can't.
  if name.size <= Size.max_items() { :equipment(name) } else { none }
}
