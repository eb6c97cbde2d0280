// Grades the lots that a trace has flagged, by how they were exposed. release.stet has the rule for
// which of them can still be put forward.

part release, proofs/grades

import ./arriving { arrives }
import ./bits { Bits, is_set, nth_of_rank }
import ./chains { Step, is_place_of }
import ./exposures { Exposures, is_earliest, is_exposed, is_exposure, name_at, starts_are_suspects }
import ./flood { masks_by }
import ./history { clear_is_accounted_for, exposed_is_led_to, reaches_by_name }
import ./masks { Masks, picks_by_rule }
import ./names { are_distinct, number_in }
import ./network { Gate, Network, are_true_to, reach_has_no_detours }
import ./schedule { Schedule }
import ./times { after_all, before_all, moment_at }
import ./tracing { Trace, mask_by_name, verdict_by_number }

// Worst first. A chain of only mixing, splitting and rework leads to a lot that's `material`. Some
// chain to a `carryover` is possible in order of time, and none to one that's `out_of_order` is.
pub type Grade = material | carryover | out_of_order

// The grade that a lot would have if this were the only suspect.
pub data SuspectGrade { suspect: Str, grade: Grade }

// The grade of a flagged lot that's first exposed at this time.
fn grade_at(time: Int) -> Grade {
  if time == before_all { return :material }
  if time < after_all { :carryover } else { :out_of_order }
}

// It borrows its trace, and has the same places for lots and the same bits for suspects.
pub type Grades {
  found: read Trace,
  exposures: Exposures,
  by_material: Masks,
  in_time: Masks,  // By any chain that's possible in order of time, including those of material.
}
  claim @exposures.are_for(@found)
  claim are_exposed_by(before_all, @found, @by_material)
  claim are_exposed_by(after_all, @found, @in_time)

// The rule for grades.
spec fn Grades.right_grade(self, lot: [u8]) -> Grade? {
  opaque

  if is_exposed(@found, lot, before_all) { return :material }
  if is_exposed(@found, lot, after_all) { return :carryover }
  if @found.right_verdict(lot) is :flagged { :out_of_order } else { none }
}

pub fn Grades.of(found: Trace) -> Grades {
  from found
  claim identical(result.found, found)

  (lots, starts) = (found.routes.lots, found.starts)
  proof reach_has_no_detours(found.history, lots, found.routes.links, found.routes.starts)
  network = Network.forward(found.history, lots)
  exposures = Exposures.of(found, network)
  schedule = Schedule.of(network)
  by_material = masks_by(before_all, schedule, starts, lots.count)
  in_time = masks_by(after_all, schedule, starts, lots.count)

  // What holds for the network's nodes holds for the lots that they stand for.
  proof {
    masks_by_name(before_all, found, network.gates(), by_material)
    masks_by_name(after_all, found, network.gates(), in_time)
  }

  Grades { found, exposures, by_material, in_time }
}

// A flagged lot's worst grade for any suspect. Other lots have none, whether they're clear or not.
pub fn Grades.grade(self, lot: Str) -> Grade? {
  claim result == @right_grade(lot)

  // Grading never loses a flagged lot, or holds up another.
  claim (result is not none) == (@found.right_verdict(lot) is :flagged)

  proof grade_by_number(self, lot)
  grade_at(@exposures.times[try @found.place_of(lot)])
}

// A lot's grade for each suspect that leads to it, in the order that those were given.
pub fn Grades.by_suspect(self, lot: Str) -> List<SuspectGrade> {
  from self
  spec diary = @found.history.diary
  claim result.map(each => each.suspect)
    == @found.suspects.filter(suspect => diary.leads(suspect, lot))
  claim every each in result { each.grade == diary.grade(each.suspect, lot) }

  place = @found.place_of(lot) else return []
  bits = @found.masks.starts_at(place)
  graded =
    bits.map(bit => SuspectGrade { suspect: @found.suspects[bit], grade: @grade_for(place, bit) })
  proof mask_by_name(@found, place, lot)
  proof picks_by_rule(
    @found.masks.mask_at(place),
    @found.suspects,
    suspect => diary.leads(suspect, lot),
    graded.map(each => each.suspect),
  )
  graded
}

fn Grades.grade_for(self, place: u32, bit: Size) -> Grade {
  claim if place < @exposures.times.size and bit < @found.suspects.size {
    result == @found.history.diary.grade(@found.suspects[bit], name_at(@found, place))
  }

  if @by_material.has_start(place, bit) { return :material }
  if @in_time.has_start(place, bit) { :carryover } else { :out_of_order }
}

// The earliest time that a possible chain exposes a lot, or none if its grade isn't `carryover`.
pub fn Grades.exposed_from(self, lot: Str) -> Moment? {
  claim (result is not none) == (@right_grade(lot) == :carryover)
  claim if result is some(earliest) { is_earliest(@found, lot, earliest.micros()) }

  proof grade_by_number(self, lot)
  time = @exposures.times[try @found.place_of(lot)]
  if grade_at(time) is :carryover { moment_at(time) } else { none }
}

// The finished batches that have this grade, in the order that they were first mentioned.
pub fn Grades.finished_batches(self, grade: Grade) -> List<Str> {
  claim every batch: Str {
    result.has(batch) == (@found.history.diary.finishes.has(batch) and @right_grade(batch) == grade)
  } by {
    grade_by_number(self, batch)
  }

  @found.history.names_of(@lots_with(grade).intersection(@found.history.finished))
}

// Like `finished_batches`, but with ingredients and intermediates too.
pub fn Grades.lots(self, grade: Grade) -> List<Str> {
  claim every lot: Str { result.has(lot) == (@right_grade(lot) == grade) } by {
    grade_by_number(self, lot)
  }

  @found.history.names_of(@lots_with(grade))
}

fn Grades.lots_with(self, grade: Grade) -> Bits {
  claim every lot: Int { result.holds(lot) == (@found_grade(lot) == grade) } by {
    nth_of_rank(@found.routes.lots.bits.words, lot)
  }

  var lots = Bits.with_room_for(@found.history.lot_count())
  for place, lot in @found.routes.lot_in {
    invariant every other: Int {
      lots.holds(other) == any done in 0..place {
        @found.routes.lot_in[done] == other and grade_at(@exposures.times[done]) == grade
      }
    }

    if grade_at(@exposures.times[place]) == grade { lots.add(lot) }
  }

  lots
}

// A chain from a suspect that shows a lot's grade, or none if it has no grade. For `material`, it
// has no step through equipment. For `carryover`, it's possible in order of time, and gives the
// time that `exposed_from` does. For `out_of_order`, it's the trace's own chain.
pub fn Grades.chain_to(self, lot: Str) -> List<Step>? {
  spec diary = @found.history.diary
  claim (result is not none) == (@right_grade(lot) is not none)
  claim if result is some(steps) {
    any suspect in @found.suspects { diary.is_chain(steps, suspect, lot) }
  }

  claim if result is some(steps) and @right_grade(lot) == :material {
    every step in steps { step.via is not :equipment(_) }
  }

  // No chain from any suspect exposes the lot sooner than this one does.
  claim if result is some(steps) and @right_grade(lot) == :carryover {
    any time: Int {
      diary.is_in_time(steps, time) and is_earliest(@found, lot, time)
    }
  }

  proof grade_by_number(self, lot)
  place = try @found.place_of(lot)
  if grade_at(@exposures.times[place]) is :out_of_order { return @found.chain_to(lot) }
  @exposures.chain_to(@found, place)
}
