// The uses and cleanings of all equipment.
//
// A list for each piece of equipment would scatter the writes, and leave each list partly empty. So
// they share one, in which each batch of records is sorted into a few groups of equipment.

part proofs/logbook

import ./equipment { EquipmentLog, Use, UsePair, has_spread }
import ./leading { leads, leads_on, leads_to_itself, still_leads }
import ./links { link_of }
import ./runs { Group, Grouped, Runs, group_count }
import ./threads

pub data Cleaning { equipment: u32, time: Moment }

Cleaning is Grouped {
  inline fn group(self) -> Group { @equipment % group_count }
}

// Residue may have passed from the lot `source` to the lot `target`.
pub data Residue { equipment: u32, source: u32, target: u32 }

// Equipment carries nothing past a cleaning, or to a lot that had already left.
pub spec fn may_carry(cleanings: [Cleaning], first: Use, second: Use) -> Bool {
  first.equipment == second.equipment
    and first.start <= second.end
    and every cleaning in cleanings {
      not (cleaning.equipment == first.equipment and first.end < cleaning.time < second.start)
    }
}

pub type Logbook {
  pub readonly uses: Runs<Use> = Runs.new(),
  pub readonly cleanings: Runs<Cleaning> = Runs.new(),
}

pub spec fn Logbook.all_uses(self) -> [Use] { @uses.added }

pub spec fn Logbook.all_cleanings(self) -> [Cleaning] { @cleanings.added }

// Whether two uses account for a residue.
pub spec fn Logbook.explains(self, residue: Residue) -> Bool {
  any first in @all_uses() {
    any second in @all_uses() {
      may_carry(@all_cleanings(), first, second)
        and residue == Residue { equipment: first.equipment, source: first.lot, target: second.lot }
    }
  }
}

// Whether the residues lead wherever this equipment may have carried something.
pub spec fn Logbook.is_covered(self, equipment: Int, residues: [Residue]) -> Bool {
  every first in @all_uses() {
    every second in @all_uses() {
      if first.equipment == equipment and may_carry(@all_cleanings(), first, second) {
        leads(residues.map(residue => link_of(residue)), first.lot, second.lot)
      }
    }
  }
}

pub fn Logbook.new() -> Logbook {
  claim result.all_uses().is_empty() and result.all_cleanings().is_empty()

  Logbook {}
}

pub fn Logbook.add(edit self, uses: [Use], cleanings: [Cleaning]) {
  claim @all_uses() == (old self).all_uses() + uses
  claim @all_cleanings() == (old self).all_cleanings() + cleanings

  @uses.add(uses)
  @cleanings.add(cleanings)
}

// They're in order of equipment, and then of time.
pub fn Logbook.residues(self, equipment_count: Size) -> List<Residue> {
  claim every residue in result { @explains(residue) }
  claim every equipment in 0..equipment_count { @is_covered(equipment, result) }

  groups = threads.filled_by(@uses.count(), min(group_count, equipment_count), group => {
    @residues_of_group(group, (equipment_count - group).ceil_div(group_count))
  })

  var all = List<Residue>()
  for equipment in 0..equipment_count {
    more = groups[equipment % group_count][equipment / group_count][..]
    proof join_residues(self, equipment, all, more)
    all.extend(more)
  }

  all
}

// Returns a list for each of the group's `count` pieces of equipment.
fn Logbook.residues_of_group(self, group: Group, count: Size) -> List<List<Residue>> {
  claim @are_residues_of_group(group, result)

  var logs = List.filled(count, EquipmentLog {}), lists = List<List<Residue>>()
  gather_uses(@uses, group, edit logs)
  gather_cleanings(@cleanings, group, edit logs)
  for at in 0..count {
    invariant lists.size == at and @are_residues_of_group(group, lists) and logs.size == count

    equipment = u32(at * group_count + group)
    spec unsorted = logs[at]
    residues = residues_in(edit logs[at], equipment)
    proof residues_are_right(self, equipment, unsorted, logs[at], residues)
    lists.push(residues)
  }

  lists
}

fn gather_uses(uses: Runs<Use>, group: Group, edit logs: [EquipmentLog]) {
  proved require every log in logs { log.uses.is_empty() }
  claim every at, log in logs { log.cleanings == (old logs)[at].cleanings }
  claim every at, log in logs { has_uses(uses.added, at * group_count + group, log) }

  for batch in 0..uses.batch_count() {
    invariant every at, log in logs { log.cleanings == (old logs)[at].cleanings }
    invariant every at, log in logs { has_only_uses(uses.added, at * group_count + group, log) }
    invariant every use in uses.added {
      if uses.is_before(use, group, batch) { has_use(logs, use) }
    }

    run = uses.run(batch, group)
    for next, use in run {
      invariant every at, log in logs { log.cleanings == (old logs)[at].cleanings }
      invariant every at, log in logs { has_only_uses(uses.added, at * group_count + group, log) }
      invariant every other in uses.added {
        if uses.is_before(other, group, batch) { has_use(logs, other) }
      }

      invariant every done in 0..next { has_use(logs, run[done]) }

      uses.prefetch(batch + 1, group, next)
      logs[use.equipment / group_count].add_use(use)
    }
  }
}

fn gather_cleanings(cleanings: Runs<Cleaning>, group: Group, edit logs: [EquipmentLog]) {
  spec all = cleanings.added
  proved require every log in logs { log.cleanings.is_empty() }
  claim every at, log in logs { log.uses == (old logs)[at].uses }
  claim every at, log in logs { has_cleanings(all, at * group_count + group, log) }

  for batch in 0..cleanings.batch_count() {
    invariant every at, log in logs { has_only_cleanings(all, at * group_count + group, log) }

    run = cleanings.run(batch, group)
    for next, cleaning in run {
      invariant every at, log in logs { has_only_cleanings(all, at * group_count + group, log) }
      invariant every other in all {
        if cleanings.is_before(other, group, batch) { has_cleaning(logs, other) }
      }

      invariant every done in 0..next { has_cleaning(logs, run[done]) }

      cleanings.prefetch(batch + 1, group, next)
      logs[cleaning.equipment / group_count].add_cleaning(cleaning.time)
    }
  }
}

fn residues_in(edit log: EquipmentLog, equipment: u32) -> List<Residue> {
  claim is_permutation(log.uses, old log.uses) and is_permutation(log.cleanings, old log.cleanings)
  claim are_residues_in(log, equipment, result)

  log.sort()
  pairs = log.pairs()
  residues = pairs.map(pair => Residue {
    equipment,
    source: log.uses[pair.source].lot,
    target: log.uses[pair.target].lot,
  })

  proof pairs_lead(log, equipment, pairs, residues)
  residues
}
