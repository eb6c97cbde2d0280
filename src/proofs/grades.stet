part of grades

spec fn are_exposed_by(deadline: Int, found: Trace, masks: Masks) -> Bool {
  opaque

  every place: u32 {
    every bit, suspect in found.suspects {
      if place < found.routes.lots.count {
        is_set(masks.mask_at(place), bit)
          == found.history.diary.exposes(suspect, name_at(found, place), deadline)
      }
    }
  }
}

proof fn masks_by_name(deadline: Int, found: Trace, gates: [Gate], masks: Masks) {
  require are_true_to(found.history, found.routes.lots, gates), before_all <= deadline <= after_all
  require every place: u32, bit: Int {
    if place < found.routes.lots.count {
      is_set(masks.mask_at(place), bit)
        == (0 <= bit < found.starts.size and arrives(gates, found.starts[bit], place, deadline))
    }
  }

  claim are_exposed_by(deadline, found, masks)

  starts_are_suspects(found)
}

spec fn Grades.found_grade(self, lot: Int) -> Grade? {
  if not @found.routes.lots.holds(lot) { return none }
  grade_at(try @exposures.times.get(@found.routes.lots.place(lot)))
}

proof fn grade_by_number(graded: Grades, name: [u8]) {
  spec found = graded.found
  spec lot = number_in(found.history.lots.all(), name)

  claim graded.right_grade(name) == graded.found_grade(lot)
  claim (graded.right_grade(name) is not none) == (found.right_verdict(name) is :flagged)
  claim every place: u32 {
    if is_place_of(found.history, found.routes, place, name) {
      name_at(found, place) == name
        and graded.right_grade(name) == grade_at(graded.exposures.times[place])
    }
  }

  verdict_by_number(found, name)
  if found.routes.lots.holds(lot) {
    nth_of_rank(found.routes.lots.bits.words, lot)
    prove name_at(found, found.routes.lots.place(lot)) == name
    prove is_exposure(found, graded.exposures, found.routes.lots.place(lot))
  } else {
    diary = found.history.diary
    prove every suspect in found.suspects {
      not diary.exposes(suspect, name, before_all) and not diary.exposes(suspect, name, after_all)
    } by {
      exposed_is_led_to(diary, suspect, name, before_all)
      exposed_is_led_to(diary, suspect, name, after_all)
    }
  }
}

proof fn release_by_number(graded: Grades, name: [u8]) {
  spec history = graded.found.history
  spec lot = number_in(history.lots.all(), name)

  claim history.doubts(name) == history.from_gaps.lots.holds(lot)
  claim graded.should_put_forward(name)
    == (history.finished.holds(lot)
      and not history.from_gaps.lots.holds(lot)
      and graded.found_grade(lot) != :material
      and graded.found_grade(lot) != :carryover)

  reaches_by_name(history, history.from_gaps, name)
  grade_by_number(graded, name)
}
