// What a caller has recorded, in the caller's own names, and what the spec makes of that. The
// package's claims use these words, and none of it runs.

part proofs/diary

import ./chains { Step, Via }
import ./grades { Grade }
import ./names { Name }
import ./times { after_all, before_all }
import ./transfers { TransferKind }

pub spec data TransferEntry { kind: TransferKind, inputs: List<Name>, outputs: List<Name> }

pub spec data UseEntry { equipment: Name, lot: Name, start: Moment, end: Moment }

pub spec data CleaningEntry { equipment: Name, time: Moment }

pub spec data Diary {
  receipts: List<Name> = [],
  finishes: List<Name> = [],
  transfers: List<TransferEntry> = [],
  uses: List<UseEntry> = [],
  cleanings: List<CleaningEntry> = [],
}

pub spec fn Diary.with_transfer(
  self,
  kind: TransferKind,
  inputs: [Name],
  outputs: [Name],
) -> Diary {
  Diary { ..self, transfers: @transfers + [TransferEntry { kind, inputs, outputs }] }
}

pub spec fn Diary.mentions(self, lot: [u8]) -> Bool {
  @receipts.has(lot)
    or @finishes.has(lot)
    or (any entry in @transfers { entry.inputs.has(lot) or entry.outputs.has(lot) })
    or any use in @uses { use.lot == lot }
}

// Equipment carries nothing past a cleaning, or to a lot that had already left.
pub spec fn Diary.carries(self, first: UseEntry, second: UseEntry) -> Bool {
  first.equipment == second.equipment
    and first.start <= second.end
    and every cleaning in @cleanings {
      not (cleaning.equipment == first.equipment and first.end < cleaning.time < second.start)
    }
}

// Whether the records have a step from one lot to the other.
pub spec fn Diary.feeds(self, source: [u8], target: [u8]) -> Bool {
  opaque

  (any entry in @transfers { entry.inputs.has(source) and entry.outputs.has(target) })
    or any first in @uses {
      any second in @uses {
        first.lot == source and second.lot == target and @carries(first, second)
      }
    }
}

pub spec data Route { lots: List<Name> }

pub spec fn Diary.is_route(self, lots: [Name], source: [u8], target: [u8]) -> Bool {
  lots.first() == source
    and lots.last() == target
    and every at in 1..lots.size { @feeds(lots[at - 1], lots[at]) }
}

// Whether a recorded chain leads from one lot to the other. A lot leads to itself.
pub spec fn Diary.leads(self, source: [u8], target: [u8]) -> Bool {
  opaque

  any route: Route { @is_route(route.lots, source, target) }
}

spec fn is_via(kind: TransferKind, via: Via) -> Bool {
  match kind {
    :mix => via is :mixing
    :split => via is :splitting
    :rework_as | :rework_into => via is :rework
  }
}

// Whether the records have a step of this kind from one lot to the other.
pub spec fn Diary.shows(self, source: [u8], target: [u8], via: Via) -> Bool {
  opaque

  if via is :equipment(name) {
    any first in @uses {
      any second in @uses {
        first.lot == source
          and second.lot == target
          and first.equipment == name.bytes
          and @carries(first, second)
      }
    }
  } else {
    any entry in @transfers {
      is_via(entry.kind, via) and entry.inputs.has(source) and entry.outputs.has(target)
    }
  }
}

// Whether the steps go from one lot to the other without a break, and are all in the records.
pub spec fn Diary.is_chain(self, steps: [Step], source: [u8], target: [u8]) -> Bool {
  opaque

  if steps.is_empty() { return source == target }
  steps[0].source.bytes == source
    and steps[steps.size - 1].target.bytes == target
    and (every at in 1..steps.size { steps[at - 1].target == steps[at].source })
    and every step in steps { @shows(step.source, step.target, step.via) }
}

// This doesn't ask `is_origin`, so that a slip in that table breaks a proof.
pub spec fn TransferEntry.makes(self, lot: [u8]) -> Bool {
  @kind is not :rework_into and @outputs.has(lot)
}

pub spec fn Diary.has_source(self, lot: [u8]) -> Bool {
  @receipts.has(lot) or any entry in @transfers { entry.makes(lot) }
}

pub spec fn Diary.has_empty_mix(self, lot: [u8]) -> Bool {
  any entry in @transfers { entry.makes(lot) and entry.inputs.is_empty() }
}

pub spec data Depth { steps: Int }

pub spec fn Diary.accounts_within(self, lot: [u8], steps: Int) -> Bool {
  decreases max(steps, 0)

  @receipts.has(lot)
    or steps > 0 and any entry in @transfers {
      entry.makes(lot)
        and not entry.inputs.is_empty()
        and every input in entry.inputs { @accounts_within(input, steps - 1) }
    }
}

// Whether the lot was received, or has a source record whose inputs all go back to receipts too.
pub spec fn Diary.accounts_for(self, lot: [u8]) -> Bool {
  opaque

  any depth: Depth { @accounts_within(lot, depth.steps) }
}

// A step that's possible if its giver is exposed by `latest`. The receiver is then exposed from the
// same time, or from `earliest` if that's later.
pub spec data Passage { source: Name, target: Name, via: Via, earliest: Int, latest: Int }

pub spec fn Diary.allows(self, step: Passage) -> Bool {
  opaque

  if step.via is :equipment(name) {
    any first in @uses {
      any second in @uses {
        first.lot == step.source
          and second.lot == step.target
          and first.equipment == name.bytes
          and @carries(first, second)
          and step.earliest == max(first.start.micros(), second.start.micros())
          and step.latest == min(first.end.micros(), second.end.micros())
      }
    }
  } else {
    @shows(step.source, step.target, step.via)
      and step.earliest == before_all
      and step.latest == after_all
  }
}

pub spec data Passages { steps: List<Passage> }

pub spec fn Diary.exposes_along(
  self,
  suspect: [u8],
  lot: [u8],
  time: Int,
  steps: [Passage],
) -> Bool {
  last = steps.last() else return suspect == lot and before_all <= time
  @allows(last)
    and last.target == lot
    and last.earliest <= time
    and @exposes_along(suspect, last.source, min(time, last.latest), steps[..steps.size - 1])
}

// Whether a chain that's possible in order of time exposes the lot by this time. Every use starts
// after `before_all`, so by then it takes a chain of only mixing, splitting and rework.
pub spec fn Diary.exposes(self, suspect: [u8], lot: [u8], time: Int) -> Bool {
  opaque

  any chain: Passages { @exposes_along(suspect, lot, time, chain.steps) }
}

// A lot's grade for a suspect that leads to it.
pub spec fn Diary.grade(self, suspect: [u8], lot: [u8]) -> Grade {
  if @exposes(suspect, lot, before_all) { return :material }
  if @exposes(suspect, lot, after_all) { :carryover } else { :out_of_order }
}

// Whether a step exposes its receiver by `later`, if its giver is exposed by `time`.
pub spec fn Diary.passes(self, step: Step, time: Int, later: Int) -> Bool {
  any passage: Passage {
    @allows(passage)
      and passage.source == step.source.bytes
      and passage.target == step.target.bytes
      and passage.via == step.via
      and time <= passage.latest
      and max(time, passage.earliest) <= later
  }
}

pub spec data Timetable { times: List<Int> }

pub spec fn Diary.keeps_to(self, steps: [Step], times: [Int]) -> Bool {
  times.size == steps.size + 1
    and times[0] == before_all
    and every at, step in steps { @passes(step, times[at], times[at + 1]) }
}

// Whether a chain is possible in order of time, and exposes its last lot by this time.
pub spec fn Diary.is_in_time(self, steps: [Step], time: Int) -> Bool {
  opaque

  any plan: Timetable { @keeps_to(steps, plan.times) and plan.times.last() == time }
}
