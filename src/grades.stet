// Grades the lots that a trace has flagged, by how they were exposed.

import ./archive { moment_at }
import ./bits { Bits }
import ./network { Network, after_all, before_all }
import ./sweep { Entry, earliest_entries }
import ./tracing { Trace }

// Worst first. A chain of only mixing, splitting and rework leads to a lot that's `material`. Some
// chain to a `carryover` is possible in order of time, and none to one that's `out_of_order` is.
pub type Grade = material | carryover | out_of_order

// The earliest time that a chain exposes a lot, which is `after_all` if none is possible.
data Exposure { time: Int }

fn Exposure.grade(self) -> Grade {
  if @time == before_all {
    :material
  } else if @time < after_all {
    :carryover
  } else {
    :out_of_order
  }
}

// It borrows its trace, and has the lots in the same places.
pub type Grades { found: read Trace, exposures: List<Exposure> }

pub fn Grades.of(found: Trace) -> Grades {
  from found

  (lots, starts) = (found.routes.lots, found.starts)
  var gates = Network.of(found.history, lots)
  gates.sort(starts)
  Grades { found, exposures: exposures_in(gates, starts, lots.count) }
}

fn exposures_in(gates: Network, starts: [u32], count: Size) -> List<Exposure> {
  entries = earliest_entries(gates, starts)
  List.filled_by(count, place => Exposure { time: entries[place].time })
}

// A flagged lot's worst grade for any suspect. Other lots have none, whether they're clear or not.
pub fn Grades.grade(self, lot: Str) -> Grade? { @exposures[try @found.place_of(lot)].grade() }

// The earliest time that a possible chain exposes a lot, or none if its grade isn't `carryover`.
pub fn Grades.exposed_from(self, lot: Str) -> Moment? {
  exposure = @exposures[try @found.place_of(lot)]
  if exposure.grade() is :carryover { moment_at(exposure.time) } else { none }
}

// The finished batches that have this grade, in the order that they were first mentioned.
pub fn Grades.finished_batches(self, grade: Grade) -> List<Str> {
  @found.history.lots.of_members(@lots_with(grade).intersection(@found.history.finished))
}

// Like `finished_batches`, but with ingredients and intermediates too.
pub fn Grades.lots(self, grade: Grade) -> List<Str> {
  @found.history.lots.of_members(@lots_with(grade))
}

fn Grades.lots_with(self, grade: Grade) -> Bits {
  var lots = Bits.with_room_for(@found.history.lot_count())
  for place, lot in @found.routes.lot_in {
    if @exposures[place].grade() == grade { lots.add(lot) }
  }

  lots
}
