part of exposures

pub spec fn name_at(found: Trace, place: Int) -> [u8] {
  name_in(found.history, found.routes.lots, place)
}

spec fn is_passage(found: Trace, hop: Hop, place: Int, step: Passage) -> Bool {
  found.history.diary.allows(step)
    and step.source == name_at(found, hop.source)
    and step.target == name_at(found, place)
    and via_for(found.history.equipment, hop.cause) == step.via
}

pub spec fn is_exposure(found: Trace, exposures: Exposures, place: Int) -> Bool {
  opaque

  time = exposures.times.get(place) else return false
  lot = name_at(found, place)
  if time == after_all {
    return not is_exposed(found, lot, before_all) and not is_exposed(found, lot, after_all)
  }

  if not (before_all <= time < after_all and is_earliest(found, lot, time)) { return false }
  hop = exposures.hops.at(place)
    else return time == before_all and any suspect in found.suspects { suspect.bytes == lot }

  given = exposures.times.get(hop.source) else return false
  any step: Passage {
    is_passage(found, hop, place, step)
      and given <= step.latest
      and max(given, step.earliest) <= time
  }
}

spec fn is_read_from(
  gates: [Gate],
  entries: [Entry],
  lot_count: Int,
  place: Int,
  hop: Hop,
) -> Bool {
  entry = entries.get(place) else return false
  if entry.gate == no_gate { return hop == no_hop }
  last = gates.get(entry.gate) else return false
  number = if last.source < lot_count {
    entry.gate
  } else {
    entries.get(last.source)?.gate else no_gate
  }

  gates.get(number) is some(first) and hop.source == first.source and hop.cause == first.cause
}

pub proof fn starts_are_suspects(found: Trace) {
  claim found.starts.size == found.suspects.size
  claim every bit, start in found.starts {
    start < found.routes.lots.count and name_at(found, start) == found.suspects[bit].bytes
  }
}

proof fn exposure_is_right(
  found: Trace,
  gates: [Gate],
  entries: [Entry],
  exposures: Exposures,
  place: Int,
) {
  spec (history, lots) = (found.history, found.routes.lots)

  require are_allowed(history, lots, gates), are_true_to(history, lots, gates)
  require are_earliest(gates, found.starts, entries), exposures.times.size == lots.count
  require 0 <= place < lots.count <= entries.size
  require exposures.hops.last.size == lots.count and every other, hop in exposures.hops.last {
    is_read_from(gates, entries, lots.count, other, hop)
      and exposures.times[other] == entries[other].time
  }

  claim is_exposure(found, exposures, place)

  starts_are_suspects(found)
  entry = entries[place]
  prove place <= found.routes.lot_in[place]
  prove every time in before_all..=after_all {
    is_exposed(found, name_at(found, place), time)
      == any start in found.starts { arrives(gates, start, u32(place), time) }
  }

  prove every time in before_all..=after_all {
    is_exposed(found, name_at(found, place), time)
      == (entry.time <= time and entry.time < after_all)
  }

  arrives_at_once(gates, place, before_all)
  prove is_read_from(gates, entries, lots.count, place, exposures.hops.last[place])
  if entry.gate != no_gate {
    last = gates[entry.gate]
    first = if last.source < lots.count { last } else { gates[entries[last.source].gate] }
    prove is_allowed(history, lots, first, last)
  }
}

spec fn Exposures.time_at(self, place: u32) -> Int { @times.get(place) else after_all }

proof fn path_goes_back_in_time(found: Trace, exposures: Exposures, path: [u32], at: Int) {
  require exposures.are_for(found), exposures.hops.goes_back(path)
  require 0 <= at < path.size, exposures.time_at(path[0]) < after_all
  claim exposures.time_at(path[at]) <= exposures.time_at(path[0])

  if at > 0 {
    path_goes_back_in_time(found, exposures, path, at - 1)
    prove is_exposure(found, exposures, path[at - 1])
  }
}

proof fn steps_show_exposure(found: Trace, exposures: Exposures, path: [u32], steps: [Step]) {
  require exposures.are_for(found), exposures.hops.goes_back(path)
  require are_steps_along(found.history, found.routes, exposures.hops, path, steps)
  require exposures.hops.at(path[steps.size]) is none

  spec diary = found.history.diary
  spec (lot, time) = (name_at(found, path[0]), exposures.time_at(path[0]))

  require time < after_all

  claim any suspect in found.suspects { diary.is_chain(steps, suspect, lot) }
  claim diary.is_in_time(steps, time) and is_earliest(found, lot, time)
  claim time != before_all or every step in steps { step.via is not :equipment(_) }

  prove every at, place in path {
    exposures.time_at(place) <= time and is_exposure(found, exposures, place)
  } by {
    path_goes_back_in_time(found, exposures, path, at)
  }

  times = range_list(0, path.size).map(at => exposures.time_at(path.get(steps.size - at) else 0))
  prove every at, step in steps { diary.passes(step, times[at], times[at + 1]) } by {
    prove is_exposure(found, exposures, path[steps.size - 1 - at])
  }

  prove every step in steps {
    diary.shows(step.source, step.target, step.via)
      and (time != before_all or step.via is not :equipment(_))
  }

  kept_is_in_time(diary, steps, Timetable { times }, time)
  prove diary.is_chain(steps, name_at(found, path[steps.size]), lot)
}
