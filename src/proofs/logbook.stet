part of logbook

spec fn has_only_uses(uses: [Use], equipment: Int, log: EquipmentLog) -> Bool {
  every use in log.uses { use.equipment == equipment and uses.has(use) }
}

spec fn has_use(logs: [EquipmentLog], use: Use) -> Bool {
  logs.get(use.equipment / group_count) is some(log) and log.uses.has(use)
}

spec fn has_uses(uses: [Use], equipment: Int, log: EquipmentLog) -> Bool {
  has_only_uses(uses, equipment, log)
    and every use in uses { use.equipment != equipment or log.uses.has(use) }
}

spec fn has_only_cleanings(cleanings: [Cleaning], equipment: Int, log: EquipmentLog) -> Bool {
  every time in log.cleanings {
    any cleaning in cleanings { cleaning.equipment == equipment and cleaning.time == time }
  }
}

spec fn has_cleaning(logs: [EquipmentLog], cleaning: Cleaning) -> Bool {
  logs.get(cleaning.equipment / group_count) is some(log) and log.cleanings.has(cleaning.time)
}

spec fn has_cleanings(cleanings: [Cleaning], equipment: Int, log: EquipmentLog) -> Bool {
  has_only_cleanings(cleanings, equipment, log) and every cleaning in cleanings {
    cleaning.equipment != equipment or log.cleanings.has(cleaning.time)
  }
}

// Whether the log has exactly this equipment's records.
spec fn Logbook.has_log(self, equipment: Int, log: EquipmentLog) -> Bool {
  opaque

  has_uses(@all_uses(), equipment, log) and has_cleanings(@all_cleanings(), equipment, log)
}

spec fn Logbook.are_residues_of(self, equipment: Int, residues: [Residue]) -> Bool {
  opaque

  @is_covered(equipment, residues) and every residue in residues { @explains(residue) }
}

spec fn Logbook.are_residues_of_group(self, group: Int, lists: [List<Residue>]) -> Bool {
  every at, residues in lists { @are_residues_of(at * group_count + group, residues) }
}

spec fn are_residues_in(log: EquipmentLog, equipment: u32, residues: [Residue]) -> Bool {
  opaque

  (every residue in residues {
    any source, first in log.uses {
      any target, second in log.uses {
        log.may_carry(source, target)
          and residue == Residue { equipment, source: first.lot, target: second.lot }
      }
    }
  })
    and every source, first in log.uses {
      every target, second in log.uses {
        if log.may_carry(source, target) {
          leads(residues.map(residue => link_of(residue)), first.lot, second.lot)
        }
      }
    }
}

proof fn pairs_lead(log: EquipmentLog, equipment: u32, pairs: [UsePair], residues: [Residue]) {
  require every pair in pairs { log.may_carry(pair.source, pair.target) }
  require every suspects: SpecSet<Int> {
    if has_spread(suspects, pairs) { log.misses_none(suspects, log.uses.size) }
  }

  require residues.size == pairs.size and every at, pair in pairs {
    residues[at]
      == Residue { equipment, source: log.uses[pair.source].lot, target: log.uses[pair.target].lot }
  }

  claim are_residues_in(log, equipment, residues)

  all = residues.map(residue => link_of(residue))
  prove every source, first in log.uses {
    every target, second in log.uses {
      if log.may_carry(source, target) { leads(all, first.lot, second.lot) }
    }
  } by {
    suspects = uses_reached(log.uses, residues, first.lot)
    leads_to_itself(all, first.lot)
    prove every at, pair in pairs {
      if suspects.has(pair.source) { suspects.has(pair.target) }
    } by {
      leads_on(all, first.lot, all[at])
    }
  }
}

spec fn uses_reached(uses: [Use], residues: [Residue], lot: u32) -> SpecSet<Int> {
  require uses.size <= Size.max_items()
  claim every at: Int {
    result.has(at)
      == (0 <= at < uses.size
        and leads(residues.map(residue => link_of(residue)), lot, uses[at].lot))
  }

  last = uses.last() else return SpecSet<Int>()
  earlier = uses_reached(uses[..uses.size - 1], residues, lot)
  is_reached = leads(residues.map(residue => link_of(residue)), lot, last.lot)
  if is_reached { earlier.with_key(uses.size - 1) } else { earlier }
}

proof fn residues_are_right(
  book: Logbook,
  equipment: u32,
  unsorted: EquipmentLog,
  log: EquipmentLog,
  residues: [Residue],
) {
  require book.has_log(equipment, unsorted), are_residues_in(log, equipment, residues)
  require is_permutation(log.uses, unsorted.uses), is_permutation(log.cleanings, unsorted.cleanings)
  claim book.are_residues_of(equipment, residues)

  prove has_uses(book.all_uses(), equipment, log)
    and has_cleanings(book.all_cleanings(), equipment, log)

  prove every residue in residues { book.explains(residue) }
}

proof fn is_still_covered(book: Logbook, equipment: Int, fewer: [Residue], more: [Residue]) {
  require book.is_covered(equipment, fewer), every residue in fewer { more.has(residue) }
  claim book.is_covered(equipment, more)

  (before, after) = (fewer.map(residue => link_of(residue)), more.map(residue => link_of(residue)))
  prove every source: u32, target: u32 {
    if leads(before, source, target) { leads(after, source, target) }
  } by {
    still_leads(before, after, source, target)
  }
}

proof fn join_residues(book: Logbook, equipment: Int, all: [Residue], more: [Residue]) {
  require book.are_residues_of(equipment, more),
    every done in 0..equipment { book.is_covered(done, all) }
  claim every residue in more { book.explains(residue) }
  claim every done in 0..equipment + 1 { book.is_covered(done, all + more) }

  prove every done in 0..equipment + 1 { book.is_covered(done, all + more) } by {
    is_still_covered(book, done, if done == equipment { more } else { all }, all + more)
  }
}
