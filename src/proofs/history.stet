part of history

spec fn are_its_lots(diary: Diary, lots: [Name]) -> Bool {
  are_mentioned(diary, lots)
    and (every name in diary.receipts { lots.has(name) })
    and (every name in diary.finishes { lots.has(name) })
    and (every use in diary.uses { lots.has(use.lot) })
    and every entry in diary.transfers {
      (every name in entry.inputs { lots.has(name) })
        and every name in entry.outputs { lots.has(name) }
    }
}

internal spec fn is_shown(diary: Diary, lots: [Name], equipment: [Text], link: Link) -> Bool {
  lots.get(link.source) is some(source)
    and lots.get(link.target) is some(target)
    and via_for(equipment, link.cause) is some(via)
    and diary.shows(source, target, via)
}

// Each link is a step in the records. A step across equipment may take several links.
spec fn are_its_links(diary: Diary, lots: [Name], equipment: [Text], all: [Link]) -> Bool {
  opaque

  (every link in all { is_shown(diary, lots, equipment, link) }) and every source, from in lots {
    every target, to in lots {
      if diary.feeds(from, to) { leads(all, source, target) }
    }
  }
}

spec fn is_numbered(diary: Diary, lots: [Name], equipment: [Text], filed: Filed) -> Bool {
  filed.matches(lots, equipment, diary)
    and are_distinct(lots)
    and (every name in equipment { name.size <= Size.max_items() })
    and every later in 0..equipment.size {
      every earlier in 0..later { equipment[earlier] != equipment[later] }
    }
}

proof fn carries_by_number(diary: Diary, lots: [Name], equipment: [Text], filed: Filed) {
  spec uses = filed.logbook.all_uses()

  require is_numbered(diary, lots, equipment, filed)

  claim every first in 0..uses.size {
    every second in 0..uses.size {
      may_carry(filed.logbook.all_cleanings(), uses[first], uses[second])
        == diary.carries(diary.uses[first], diary.uses[second])
    }
  }
}

internal spec fn is_its_archive(
  diary: Diary,
  lots: [Name],
  equipment: [Text],
  kept: Archive,
) -> Bool {
  opaque

  are_uses(equipment, lots, kept.uses, diary.uses)
    and (every use in kept.uses { use.start <= use.end })
    and every first in 0..kept.uses.size {
      every second in 0..kept.uses.size {
        may_carry(kept.cleanings, kept.uses[first], kept.uses[second])
          == diary.carries(diary.uses[first], diary.uses[second])
      }
    }
}

proof fn archive_is_right(
  diary: Diary,
  lots: [Name],
  equipment: [Text],
  filed: Filed,
  kept: Archive,
) {
  require is_numbered(diary, lots, equipment, filed),
    every use in diary.uses { use.start <= use.end }
  require kept.uses == filed.logbook.all_uses(), kept.cleanings == filed.logbook.all_cleanings()
  claim is_its_archive(diary, lots, equipment, kept)
}

spec fn are_links_of(filed: Filed, equipment_count: Int, residues: [Residue], all: [Link]) -> Bool {
  (every link: Link {
    all.has(link) == is_recorded(filed.transfers, residues, link)
  })
    and (every residue in residues { filed.logbook.explains(residue) })
    and every equipment in 0..equipment_count { filed.logbook.is_covered(equipment, residues) }
}

proof fn step_is_linked(
  diary: Diary,
  lots: [Name],
  equipment: [Text],
  filed: Filed,
  residues: [Residue],
  all: [Link],
  source: Int,
  target: Int,
) {
  require is_numbered(diary, lots, equipment, filed),
    are_links_of(filed, equipment.size, residues, all)
  require 0 <= source < lots.size, 0 <= target < lots.size, diary.feeds(lots[source], lots[target])
  claim leads(all, source, target)

  prove every number, entry in diary.transfers {
    if entry.inputs.has(lots[source]) and entry.outputs.has(lots[target]) {
      leads(all, source, target)
    }
  } by {
    link = Link { source, target, cause: cause_of(entry.kind) }
    prove any input in filed.transfers.inputs_of(number) { input == source }
    link_leads(all, link)
  }

  carried = residues.map(residue => link_of(residue))
  still_leads(carried, all, source, target)
  prove every first, earlier in diary.uses {
    every second, later in diary.uses {
      if earlier.lot == lots[source]
          and later.lot == lots[target]
          and diary.carries(earlier, later) {
        leads(carried, source, target)
      }
    }
  } by {
    carries_by_number(diary, lots, equipment, filed)
    uses = filed.logbook.all_uses()
    prove uses[first].lot == source and uses[second].lot == target
    prove filed.logbook.is_covered(uses[first].equipment, residues)
  }
}

proof fn links_are_right(
  diary: Diary,
  lots: [Name],
  equipment: [Text],
  filed: Filed,
  residues: [Residue],
  all: [Link],
) {
  require is_numbered(diary, lots, equipment, filed),
    are_links_of(filed, equipment.size, residues, all)
  claim are_its_lots(diary, lots)
  claim are_its_links(diary, lots, equipment, all)

  prove every source, from in lots {
    every target, to in lots {
      if diary.feeds(from, to) { leads(all, source, target) }
    }
  } by {
    step_is_linked(diary, lots, equipment, filed, residues, all, source, target)
  }
}

internal spec fn has_all_material(diary: Diary, lots: [Name], all: [Link]) -> Bool {
  opaque

  every source, from in lots {
    every target, to in lots {
      every entry in diary.transfers {
        if entry.inputs.has(from) and entry.outputs.has(to) {
          all.has(Link { source, target, cause: cause_of(entry.kind) })
        }
      }
    }
  }
}

proof fn material_is_linked(
  diary: Diary,
  lots: [Name],
  equipment: [Text],
  filed: Filed,
  residues: [Residue],
  all: [Link],
) {
  require is_numbered(diary, lots, equipment, filed),
    are_links_of(filed, equipment.size, residues, all)
  claim has_all_material(diary, lots, all)
}

proof fn route_leads(diary: Diary, route: Route, source: [u8], target: [u8]) {
  require diary.is_route(route.lots, source, target)
  claim diary.leads(source, target)
}

proof fn route_goes_on(diary: Diary, source: [u8], middle: [u8], target: [u8], via: Via) {
  require diary.leads(source, middle), diary.shows(middle, target, via)
  claim diary.leads(source, target)

  prove diary.feeds(middle, target) by {
    unfold diary.shows(middle, target, via)
    unfold diary.feeds(middle, target)
  }

  prove every route: Route {
    if diary.is_route(route.lots, source, middle) { diary.leads(source, target) }
  } by {
    route_leads(diary, Route { lots: route.lots + [target] }, source, target)
  }

  unfold diary.leads(source, middle)
}

// A chain that's possible in order of time is a chain.
internal proof fn exposure_leads(
  diary: Diary,
  suspect: [u8],
  lot: [u8],
  time: Int,
  steps: [Passage],
) {
  require diary.exposes_along(suspect, lot, time, steps)
  claim diary.leads(suspect, lot)

  route_leads(diary, Route { lots: [suspect] }, suspect, suspect)
  if steps.last() is some(last) {
    exposure_leads(diary, suspect, last.source, min(time, last.latest), steps[..steps.size - 1])
    allowed_is_shown(diary, last)
    route_goes_on(diary, suspect, last.source, last.target, last.via)
  }
}

internal proof fn exposed_is_led_to(diary: Diary, suspect: [u8], lot: [u8], time: Int) {
  claim if diary.exposes(suspect, lot, time) { diary.leads(suspect, lot) }

  prove every chain: Passages {
    if diary.exposes_along(suspect, lot, time, chain.steps) { diary.leads(suspect, lot) }
  } by {
    exposure_leads(diary, suspect, lot, time, chain.steps)
  }
}

proof fn route_is_linked(history: History, route: [Name], source: Int, target: [u8]) {
  spec lots = history.lots.all()

  require 0 <= source < lots.size, history.diary.is_route(route, lots[source], target)

  claim lots.has(target) and leads(history.outputs.links(), source, number_in(lots, target))

  all = history.outputs.links()
  leads_to_itself(all, source)
  if route.size > 1 {
    middle = route[route.size - 2]
    route_is_linked(history, route[..route.size - 1], source, middle)
    prove history.diary.feeds(middle, target)
    leads_through(all, source, number_in(lots, middle), number_in(lots, target))
  }
}

// The links lead exactly where the records do.
internal proof fn leads_by_name(history: History, source: Int, target: [u8]) {
  spec lots = history.lots.all()

  require 0 <= source < lots.size

  claim history.diary.leads(lots[source], target)
    == leads(history.outputs.links(), source, number_in(lots, target))

  (diary, all) = (history.diary, history.outputs.links())
  prove if diary.leads(lots[source], target) { leads(all, source, number_in(lots, target)) } by {
    prove every route: Route {
      if diary.is_route(route.lots, lots[source], target) {
        leads(all, source, number_in(lots, target))
      }
    } by {
      route_is_linked(history, route.lots, source, target)
    }
  }

  route_leads(diary, Route { lots: [lots[source]] }, lots[source], lots[source])
  prove every link in all {
    if history.reaches(source, link.source) { history.reaches(source, link.target) }
  } by {
    if via_for(history.equipment, link.cause) is some(via) {
      route_goes_on(diary, lots[source], lots[link.source], lots[link.target], via)
    }
  }

  stays_inside(all, lot => history.reaches(source, lot), source, number_in(lots, target))
}

spec fn History.reaches(self, source: Int, target: Int) -> Bool {
  0 <= target < @lots.all().size and @diary.leads(@name_of(source), @name_of(target))
}

internal proof fn reaches_by_name(history: History, routes: Routes, name: [u8]) {
  require routes.links == history.outputs.links()
  require every start in routes.starts { start < history.lots.all().size }
  claim routes.lots.holds(number_in(history.lots.all(), name))
    == any start in routes.starts { history.diary.leads(history.name_of(start), name) }

  lot = number_in(history.lots.all(), name)
  prove every start in routes.starts {
    history.diary.leads(history.name_of(start), name) == leads(routes.links, start, lot)
  } by {
    leads_by_name(history, start, name)
  }
}

proof fn inputs_mirror_outputs(
  transfers: Transfers,
  residues: [Residue],
  inputs: Inputs,
  all: [Link],
) {
  require every link: Link { all.has(link) == is_recorded(transfers, residues, link) }
  require inputs.first.size <= u32.max_value()
  require every lot: u32, input: u32 {
    inputs.has(lot, input)
      == (is_moved(transfers, transfers.kinds.size, input, lot)
        or any residue in residues { residue.source == input and residue.target == lot })
  }

  claim are_mirrored(all, inputs.links()) and are_mirrored(inputs.links(), all)

  prove every link in all {
    inputs.links().has(Link { source: link.target, target: link.source, cause: by_mixing })
  }

  prove every link in inputs.links() {
    any other in all { other.source == link.target and other.target == link.source }
  } by {
    (lot, input) = (u32(link.source), u32(link.target))
    prove inputs.has(lot, input)
    prove every residue in residues { all.has(link_of(residue)) }
    prove every number, kind in transfers.kinds {
      if transfers.inputs_of(number).has(input) and transfers.outputs_of(number).has(lot) {
        all.has(Link { source: input, target: lot, cause: cause_of(kind) })
      }
    }
  }
}

internal proof fn levels_only_join_loops(history: History) {
  claim history.levels.only_join_loops(history.inputs.links())
  claim history.levels.only_join_loops(history.outputs.links())

  (levels, forward, backward) = (history.levels, history.outputs.links(), history.inputs.links())
  prove every link: Link {
    if levels.level(link.source) == levels.level(link.target) {
      (not leads(backward, link.source, link.target) or leads(backward, link.target, link.source))
        and (not leads(forward, link.source, link.target)
          or leads(forward, link.target, link.source))
    }
  } by {
    level_chain_loops(levels, history.inputs, link.source, link.target)
    level_chain_loops(levels, history.inputs, link.target, link.source)
    leads_back(forward, backward, link.source, link.target)
  }
}
