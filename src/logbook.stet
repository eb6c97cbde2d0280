// The uses and cleanings of all equipment.
//
// A list for each piece of equipment would scatter the writes, and leave each list partly empty. So
// they share one, in which each batch of records is sorted into a few groups of equipment.

import ./equipment { EquipmentLog, Use }
import ./threads

pub data Stay { equipment: u32, lot: u32, start: Moment, end: Moment }

pub data Cleaning { equipment: u32, time: Moment }

// Residue may have passed from the lot `source` to the lot `target`.
pub data Residue { equipment: u32, source: u32, target: u32 }

const group_count = 64

// Run n is `items[bounds[n]..bounds[n + 1]]`, and belongs to the group `n % group_count`.
type Runs<T: Plain> { items: List<T> = [], bounds: List<Int> = [0] }

inline fn Runs.add(edit self, batch: [T], equipment_of: fn(T) -> u32) {
  filler = batch.first() else return
  var next = [0; group_count], end = 0
  for item in batch { next[equipment_of(item) % group_count] += 1 }
  for edit count in next {
    end += replace(edit count, end)
    @bounds.push(@items.size + end)
  }

  @items.grow_by(batch.size, filler)
  edit added = @items.last_items(batch.size)
  for item in batch {
    edit at = next[equipment_of(item) % group_count]
    added[at] = item
    at += 1
  }
}

// Visits a group's items in the order that they were added.
inline fn Runs.each_in(self, group: Int, visit: fn(T)) {
  for run in group..@bounds.size - 1 by group_count {
    ahead = @bounds.get(run + group_count) else 0
    for at in @bounds[run]..@bounds[run + 1] {
      @items.prefetch(ahead + at - @bounds[run])
      visit(@items[at])
    }
  }
}

pub type Logbook { stays: Runs<Stay> = Runs {}, cleanings: Runs<Cleaning> = Runs {} }

pub fn Logbook.new() -> Logbook { Logbook {} }

pub fn Logbook.add(edit self, stays: [Stay], cleanings: [Cleaning]) {
  @stays.add(stays, stay => stay.equipment)
  @cleanings.add(cleanings, cleaning => cleaning.equipment)
}

// They're in order of equipment, and then of time.
pub fn Logbook.residues(self, equipment_count: Size) -> List<Residue> {
  groups = threads.filled_by(@stays.items.size, min(group_count, equipment_count), group => {
    var logs = List.filled((equipment_count - group).ceil_div(group_count), EquipmentLog {})
    @stays.each_in(group, stay => {
      logs[stay.equipment / group_count].add_use(Use {
        lot: stay.lot,
        start: stay.start,
        end: stay.end,
      })
    })

    @cleanings.each_in(group, cleaning => {
      logs[cleaning.equipment / group_count].add_cleaning(cleaning.time)
    })

    List.filled_by(logs.size, at => residues_in(edit logs[at], u32(at * group_count + group)))
  })

  var all = List<Residue>()
  for equipment in 0..equipment_count {
    all.extend(groups[equipment % group_count][equipment / group_count])
  }

  all
}

fn residues_in(edit log: EquipmentLog, equipment: u32) -> List<Residue> {
  log.sort()
  log.carryovers().map(link => Residue {
    equipment,
    source: log.uses[link.source].lot,
    target: log.uses[link.target].lot,
  })
}
