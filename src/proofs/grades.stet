part of grades

spec fn name_at(found: Trace, place: Int) -> [u8] {
  name_in(found.history, found.routes.lots, place)
}

spec fn are_exposed_by(deadline: Int, found: Trace, masks: Masks) -> Bool {
  opaque

  every place: u32 {
    every bit, suspect in found.suspects {
      if place < found.routes.lots.count {
        is_set(masks.mask_at(place), bit)
          == found.history.diary.exposes(suspect, name_at(found, place), deadline)
      }
    }
  }
}

spec fn is_passage(found: Trace, hop: Hop, place: Int, step: Passage) -> Bool {
  found.history.diary.allows(step)
    and step.source == name_at(found, hop.source)
    and step.target == name_at(found, place)
    and via_for(found.history.equipment, hop.cause) == step.via
}

spec fn is_exposure(found: Trace, exposures: [Exposure], place: Int) -> Bool {
  opaque

  exposure = exposures.get(place) else return false
  (lot, time) = (name_at(found, place), exposure.time)
  if time == after_all {
    return not is_exposed(found, lot, before_all) and not is_exposed(found, lot, after_all)
  }

  if not (before_all <= time < after_all and is_earliest(found, lot, time)) { return false }
  hop = exposure.hop
    else return time == before_all and any suspect in found.suspects { suspect.bytes == lot }

  giver = exposures.get(hop.source) else return false
  any step: Passage {
    is_passage(found, hop, place, step)
      and giver.time <= step.latest
      and max(giver.time, step.earliest) <= time
  }
}

spec fn is_read_from(
  gates: [Gate],
  entries: [Entry],
  lot_count: Int,
  place: Int,
  exposure: Exposure,
) -> Bool {
  entry = entries.get(place) else return false
  if exposure.time != entry.time { return false }
  hop = exposure.hop else return entry.gate == no_gate
  last = gates.get(entry.gate) else return false
  number = if last.source < lot_count {
    entry.gate
  } else {
    entries.get(last.source)?.gate else no_gate
  }

  gates.get(number) is some(first) and hop.source == first.source and hop.cause == first.cause
}

proof fn starts_are_suspects(found: Trace) {
  claim found.starts.size == found.suspects.size
  claim every bit, start in found.starts {
    start < found.routes.lots.count and name_at(found, start) == found.suspects[bit].bytes
  }
}

proof fn masks_by_name(deadline: Int, found: Trace, gates: [Gate], masks: Masks) {
  require are_true_to(found.history, found.routes.lots, gates), before_all <= deadline <= after_all
  require every place: u32, bit: Int {
    if place < found.routes.lots.count {
      is_set(masks.mask_at(place), bit)
        == (0 <= bit < found.starts.size and arrives(gates, found.starts[bit], place, deadline))
    }
  }

  claim are_exposed_by(deadline, found, masks)

  starts_are_suspects(found)
}

proof fn exposure_is_right(
  found: Trace,
  gates: [Gate],
  entries: [Entry],
  exposures: [Exposure],
  place: Int,
) {
  spec (history, lots) = (found.history, found.routes.lots)

  require are_allowed(history, lots, gates), are_true_to(history, lots, gates)
  require are_earliest(gates, found.starts, entries), exposures.size == lots.count
  require 0 <= place < lots.count <= entries.size
  require every other, exposure in exposures {
    is_read_from(gates, entries, lots.count, other, exposure)
  }

  claim is_exposure(found, exposures, place)

  starts_are_suspects(found)
  entry = entries[place]
  prove place <= found.routes.lot_in[place]
  prove every time in before_all..=after_all {
    is_exposed(found, name_at(found, place), time)
      == any start in found.starts { arrives(gates, start, u32(place), time) }
  }

  prove every time in before_all..=after_all {
    is_exposed(found, name_at(found, place), time)
      == (entry.time <= time and entry.time < after_all)
  }

  arrives_at_once(gates, place, before_all)
  prove is_read_from(gates, entries, lots.count, place, exposures[place])
  if entry.gate != no_gate {
    last = gates[entry.gate]
    first = if last.source < lots.count { last } else { gates[entries[last.source].gate] }
    prove is_allowed(history, lots, first, last)
  }
}

spec fn Grades.found_grade(self, lot: Int) -> Grade? {
  if not @found.routes.lots.holds(lot) { return none }
  (try @exposures.get(@found.routes.lots.place(lot))).grade()
}

proof fn grade_by_number(graded: Grades, name: [u8]) {
  spec found = graded.found
  spec lot = number_in(found.history.lots.all(), name)

  claim graded.right_grade(name) == graded.found_grade(lot)
  claim (graded.right_grade(name) is not none) == (found.right_verdict(name) is :flagged)
  claim every place: u32 {
    if is_place_of(found.history, found.routes, place, name) {
      name_at(found, place) == name and graded.right_grade(name) == graded.exposures[place].grade()
    }
  }

  verdict_by_number(found, name)
  if found.routes.lots.holds(lot) {
    nth_of_rank(found.routes.lots.bits.words, lot)
    prove name_at(found, found.routes.lots.place(lot)) == name
    prove is_exposure(found, graded.exposures, found.routes.lots.place(lot))
  } else {
    diary = found.history.diary
    prove every suspect in found.suspects {
      not diary.exposes(suspect, name, before_all) and not diary.exposes(suspect, name, after_all)
    } by {
      exposed_is_led_to(diary, suspect, name, before_all)
      exposed_is_led_to(diary, suspect, name, after_all)
    }
  }
}

spec fn Grades.hop_at(self, place: u32) -> Hop? { (try @exposures.get(place)).hop }

spec fn Grades.time_at(self, place: u32) -> Int { @exposures.get(place)?.time else after_all }

spec fn Grades.goes_back(self, path: [u32]) -> Bool {
  every at in 1..path.size {
    @hop_at(path[at - 1]) is some(hop) and hop.source == path[at]
  }
}

spec fn Grades.is_step_to(self, target: u32, step: Step) -> Bool {
  @hop_at(target) is some(hop)
    and step.source.bytes == name_at(@found, hop.source)
    and step.target.bytes == name_at(@found, target)
    and via_for(@found.history.equipment, hop.cause) == step.via
}

proof fn path_goes_back_in_time(graded: Grades, path: [u32], at: Int) {
  require graded.goes_back(path), 0 <= at < path.size, graded.time_at(path[0]) < after_all
  claim graded.time_at(path[at]) <= graded.time_at(path[0])

  if at > 0 {
    path_goes_back_in_time(graded, path, at - 1)
    prove is_exposure(graded.found, graded.exposures, path[at - 1])
  }
}

proof fn steps_show_exposure(graded: Grades, path: [u32], steps: [Step]) {
  require steps.size == path.size - 1,
    graded.goes_back(path),
    graded.hop_at(path[steps.size]) is none
  require every number, step in steps { graded.is_step_to(path[steps.size - 1 - number], step) }

  spec (found, diary) = (graded.found, graded.found.history.diary)
  spec (lot, time) = (name_at(found, path[0]), graded.time_at(path[0]))

  require time < after_all

  claim any suspect in found.suspects { diary.is_chain(steps, suspect, lot) }
  claim diary.is_in_time(steps, time) and is_earliest(found, lot, time)
  claim time != before_all or every step in steps { step.via is not :equipment(_) }

  prove every at, place in path {
    graded.time_at(place) <= time and is_exposure(found, graded.exposures, place)
  } by {
    path_goes_back_in_time(graded, path, at)
  }

  times = range_list(0, path.size).map(at => graded.time_at(path.get(steps.size - at) else 0))
  prove every at, step in steps { diary.passes(step, times[at], times[at + 1]) } by {
    prove is_exposure(found, graded.exposures, path[steps.size - 1 - at])
  }

  prove every step in steps {
    diary.shows(step.source, step.target, step.via)
      and (time != before_all or step.via is not :equipment(_))
  }

  kept_is_in_time(diary, steps, Timetable { times }, time)
  prove diary.is_chain(steps, name_at(found, path[steps.size]), lot)
}

proof fn release_by_number(graded: Grades, name: [u8]) {
  spec history = graded.found.history
  spec lot = number_in(history.lots.all(), name)

  claim history.doubts(name) == history.from_gaps.lots.holds(lot)
  claim graded.should_put_forward(name)
    == (history.finished.holds(lot)
      and not history.from_gaps.lots.holds(lot)
      and graded.found_grade(lot) != :material
      and graded.found_grade(lot) != :carryover)

  reaches_by_name(history, history.from_gaps, name)
  grade_by_number(graded, name)
}
