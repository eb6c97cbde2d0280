// Grades the lots that a trace has flagged, by how they were exposed.

import ./archive { moment_at }
import ./bits { Bits }
import ./chains { Step, via_of }
import ./masks { Masks }
import ./network { Network, after_all, before_all }
import ./routes { Hop }
import ./sweep { Entry, earliest_entries, masks_by, no_gate }
import ./tracing { Trace }

// Worst first. A chain of only mixing, splitting and rework leads to a lot that's `material`. Some
// chain to a `carryover` is possible in order of time, and none to one that's `out_of_order` is.
pub type Grade = material | carryover | out_of_order

// The grade that a lot would have if this were the only suspect.
pub data SuspectGrade { suspect: Str, grade: Grade }

// The earliest time that a chain exposes a lot, which is `after_all` if none is possible. `hop` is
// that chain's last step, if it has any.
data Exposure { time: Int, hop: Hop? }

fn Exposure.grade(self) -> Grade {
  if @time == before_all {
    :material
  } else if @time < after_all {
    :carryover
  } else {
    :out_of_order
  }
}

// It borrows its trace, and has the same places for lots and the same bits for suspects.
pub type Grades {
  found: read Trace,
  exposures: List<Exposure>,
  by_material: Masks,
  in_time: Masks,  // By any chain that's possible in order of time, including those of material.
}

pub fn Grades.of(found: Trace) -> Grades {
  from found

  (lots, starts) = (found.routes.lots, found.starts)
  var gates = Network.of(found.history, lots)
  gates.sort()
  Grades {
    found,
    exposures: exposures_in(gates, starts, lots.count),
    by_material: masks_by(before_all, gates, starts, lots.count),
    in_time: masks_by(after_all, gates, starts, lots.count),
  }
}

fn exposures_in(gates: Network, starts: [u32], count: Size) -> List<Exposure> {
  entries = earliest_entries(gates, starts)
  List.filled_by(count, place => exposure_at(gates, entries, count, place))
}

// A step through equipment goes through two gates, into a campaign and out again.
fn exposure_at(gates: Network, entries: [Entry], lot_count: Size, place: Size) -> Exposure {
  entry = entries[place]
  if entry.gate == no_gate { return Exposure { time: entry.time, hop: none } }
  last = gates.gate(entry.gate)
  first = if last.source < lot_count { last } else { gates.gate(entries[last.source].gate) }
  Exposure { time: entry.time, hop: Hop { source: first.source, cause: first.cause } }
}

// A flagged lot's worst grade for any suspect. Other lots have none, whether they're clear or not.
pub fn Grades.grade(self, lot: Str) -> Grade? { @exposures[try @found.place_of(lot)].grade() }

// A lot's grade for each suspect that leads to it, in the order that those were given.
pub fn Grades.by_suspect(self, lot: Str) -> List<SuspectGrade> {
  from self

  place = @found.place_of(lot) else return []
  @found.masks.starts_at(place)
    .map(bit => SuspectGrade { suspect: @found.suspects[bit], grade: @grade_for(place, bit) })
}

fn Grades.grade_for(self, place: u32, bit: Size) -> Grade {
  if @by_material.has_start(place, bit) { return :material }
  if @in_time.has_start(place, bit) { :carryover } else { :out_of_order }
}

// The earliest time that a possible chain exposes a lot, or none if its grade isn't `carryover`.
pub fn Grades.exposed_from(self, lot: Str) -> Moment? {
  exposure = @exposures[try @found.place_of(lot)]
  if exposure.grade() is :carryover { moment_at(exposure.time) } else { none }
}

// The finished batches that have this grade, in the order that they were first mentioned.
pub fn Grades.finished_batches(self, grade: Grade) -> List<Str> {
  @found.history.lots.of_members(@lots_with(grade).intersection(@found.history.finished))
}

// Like `finished_batches`, but with ingredients and intermediates too.
pub fn Grades.lots(self, grade: Grade) -> List<Str> {
  @found.history.lots.of_members(@lots_with(grade))
}

fn Grades.lots_with(self, grade: Grade) -> Bits {
  var lots = Bits.with_room_for(@found.history.lot_count())
  for place, lot in @found.routes.lot_in {
    if @exposures[place].grade() == grade { lots.add(lot) }
  }

  lots
}

// A chain from a suspect that shows a lot's grade, or none if it has no grade. For `material`, it
// has no step through equipment. For `carryover`, it's possible in order of time, and gives the
// time that `exposed_from` does. For `out_of_order`, it's the trace's own chain.
pub fn Grades.chain_to(self, lot: Str) -> List<Step>? {
  place = try @found.place_of(lot)
  if @exposures[place].grade() is :out_of_order { @found.chain_to(lot) } else { @steps_to(place) }
}

fn Grades.steps_to(self, place: u32) -> List<Step> {
  var steps = List<Step>(), target = place
  while @exposures[target].hop is some(hop) {
    steps.push(@step_to(target, hop))
    target = hop.source
  }

  steps.reverse()
  steps
}

fn Grades.step_to(self, target: u32, hop: Hop) -> Step {
  Step {
    source: @found.name_at(hop.source),
    target: @found.name_at(target),
    via: via_of(@found.history, hop.cause),
  }
}
