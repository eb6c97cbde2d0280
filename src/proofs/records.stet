part of records

// In this file, `lots` has the names that have numbers, and `batch` those of the unfiled mentions.

pub spec fn is_set_of(lots: [Name], set: Bits, names: [Name]) -> Bool {
  (every lot: Int {
    if set.holds(lot) { lots.get(lot) is some(name) and names.has(name) }
  })
    and every name in names {
      any lot, other in lots { other == name and set.holds(lot) }
    }
}

spec fn is_marked(lots: [Name], set: Bits, batch: [Name], mentions: [u32], names: [Name]) -> Bool {
  (every lot: Int {
    if set.holds(lot) { lots.get(lot) is some(name) and names.has(name) }
  })
    and (every mention in mentions { batch.get(mention) is some(name) and names.has(name) })
    and every name in names {
      (any lot, other in lots { other == name and set.holds(lot) })
        or any mention in mentions { batch.get(mention) == name }
    }
}

pub spec fn is_use(equipment: [Text], lots: [Name], use: Use, entry: UseEntry) -> Bool {
  equipment.get(use.equipment) is some(name)
    and name.bytes == entry.equipment
    and lots.get(use.lot) == entry.lot
    and use.start == entry.start
    and use.end == entry.end
}

pub spec fn are_uses(equipment: [Text], lots: [Name], uses: [Use], entries: [UseEntry]) -> Bool {
  uses.size == entries.size
    and every at, entry in entries { is_use(equipment, lots, uses[at], entry) }
}

spec fn are_uses_so_far(
  equipment: [Text],
  lots: [Name],
  filed: [Use],
  batch: [Name],
  unfiled: [Use],
  entries: [UseEntry],
) -> Bool {
  entries.size == filed.size + unfiled.size
    and (every at, use in filed { is_use(equipment, lots, use, entries[at]) })
    and every at, use in unfiled { is_use(equipment, batch, use, entries[filed.size + at]) }
}

pub spec fn are_cleanings(
  equipment: [Text],
  cleanings: [Cleaning],
  entries: [CleaningEntry],
) -> Bool {
  cleanings.size == entries.size and every at, entry in entries {
    equipment.get(cleanings[at].equipment) is some(name)
      and name.bytes == entry.equipment
      and cleanings[at].time == entry.time
  }
}

pub spec fn are_transfers(lots: [Name], transfers: Transfers, entries: [TransferEntry]) -> Bool {
  transfers.kinds.size == entries.size and every number, entry in entries {
    transfers.kinds[number] == entry.kind
      and are_ids(lots, entry.inputs, transfers.inputs_of(number))
      and are_ids(lots, entry.outputs, transfers.outputs_of(number))
  }
}

spec fn has_shape(entry: TransferEntry) -> Bool {
  if entry.kind is :mix { entry.outputs.size == 1 } else { entry.inputs.size == 1 }
}

spec fn are_announced(
  kinds: [TransferKind],
  bounds: [u32],
  moved: [Name],
  entries: [TransferEntry],
) -> Bool {
  opaque

  kinds.size == entries.size
    and bounds.size == entries.size + 1
    and bounds[entries.size] == moved.size
    and every number, entry in entries {
      kinds[number] == entry.kind
        and has_shape(entry)
        and moved.slice(bounds[number], bounds[number + 1]) == entry.inputs + entry.outputs
    }
}

spec fn are_moved(lots: [Name], filed: [u32], unfiled: [Name], moved: [Name]) -> Bool {
  filed.size <= moved.size
    and moved[filed.size..] == unfiled
    and every at, lot in filed { lots.get(lot) == moved[at] }
}

pub spec fn are_mentioned(diary: Diary, names: [Name]) -> Bool {
  every name in names { diary.mentions(name) }
}

spec fn picked<T: Exact>(items: [T], is_picked: [Bool]) -> [T] {
  if items.is_empty() or is_picked.is_empty() { return [] }
  earlier = picked(items[..items.size - 1], is_picked[..is_picked.size - 1])
  if is_picked[is_picked.size - 1] { earlier + [items[items.size - 1]] } else { earlier }
}

spec fn Unfiled.has(self, at: Int) -> Bool {
  (any mention in @receipts { mention == at })
    or (any mention in @finishes { mention == at })
    or any use in @uses { use.lot == at }
}

spec fn Unfiled.covers(self, count: Int) -> Bool {
  @is_moved.size == count and every at, flag in @is_moved { flag == not @has(at) }
}

spec fn has_marked(before: Bits, after: Bits, mentions: [u32], lot_of: [u32]) -> Bool {
  every lot: Int {
    after.holds(lot)
      == (before.holds(lot)
        or any mention in mentions { lot_of.get(mention) is some(id) and id == lot })
  }
}

spec fn are_added(before: [Use], after: [Use], unfiled: [Use], lot_of: [u32]) -> Bool {
  after.size == before.size + unfiled.size
    and before.is_prefix_of(after)
    and every at, use in unfiled {
      lot_of.get(use.lot) is some(lot) and after[before.size + at] == Use { ..use, lot }
    }
}

spec fn Filed.has_taken_in(self, before: Filed, unfiled: Unfiled, lot_of: [u32]) -> Bool {
  has_marked(before.received, @received, unfiled.receipts, lot_of)
    and has_marked(before.finished, @finished, unfiled.finishes, lot_of)
    and are_added(before.logbook.all_uses(), @logbook.all_uses(), unfiled.uses, lot_of)
    and @logbook.all_cleanings() == before.logbook.all_cleanings() + unfiled.cleanings
    and @transfers.kinds == before.transfers.kinds
    and @transfers.bounds == before.transfers.bounds
    and @transfers.lots == before.transfers.lots + picked(lot_of, unfiled.is_moved)
}

proof fn rest_are_picked(ids: [u32], is_moved: [Bool], struck: [u32]) {
  require is_moved.size == ids.size, struck.size == ids.size, every id in ids { id != not_moved }
  require every at, id in struck {
    id == if is_moved[at] { ids[at] } else { not_moved }
  }

  claim struck.filter(lot => lot != not_moved) == picked(ids, is_moved)

  if ids.size > 0 {
    rest_are_picked(ids[..ids.size - 1], is_moved[..ids.size - 1], struck[..ids.size - 1])
  }
}

proof fn picked_ids(lots: [Name], names: [Name], ids: [u32], is_picked: [Bool]) {
  require are_ids(lots, names, ids), is_picked.size == ids.size
  claim are_ids(lots, picked(names, is_picked), picked(ids, is_picked))

  if ids.size > 0 {
    picked_ids(lots, names[..ids.size - 1], ids[..ids.size - 1], is_picked[..ids.size - 1])
  }
}

proof fn announces_one_more(
  before: Transfers,
  after: Transfers,
  moved: [Name],
  entries: [TransferEntry],
  entry: TransferEntry,
) {
  spec longer = moved + entry.inputs + entry.outputs

  require are_announced(before.kinds, before.bounds, moved, entries), has_shape(entry)
  require after.kinds == before.kinds + [entry.kind]
  require after.bounds.size == before.bounds.size + 1, before.bounds.is_prefix_of(after.bounds)
  require before.bounds.get(before.kinds.size) is some(start)
    and after.bounds[before.bounds.size] == start + entry.inputs.size + entry.outputs.size

  claim are_announced(after.kinds, after.bounds, longer, entries + [entry])
}

proof fn batch_is_filed(records: Records, lots: [Name], ids: [u32], filed: Filed) {
  spec (diary, batch, known) = (records.diary, records.lots.batch(), records.lots.numbered())

  require known.is_prefix_of(lots), are_ids(lots, batch, ids)
  require filed.has_taken_in(records.filed, records.unfiled, ids)

  claim is_marked(lots, filed.received, [], [], diary.receipts)
  claim is_marked(lots, filed.finished, [], [], diary.finishes)
  claim are_uses_so_far(records.equipment.all(), lots, filed.logbook.all_uses(), [], [], diary.uses)
  claim are_moved(lots, filed.transfers.lots, [], records.moved)

  (before, unfiled) = (records.filed, records.unfiled)
  picked_ids(lots, batch, ids, unfiled.is_moved)
}

proof fn transfers_are_filed(
  lots: [Name],
  transfers: Transfers,
  moved: [Name],
  entries: [TransferEntry],
) {
  require are_announced(transfers.kinds, transfers.bounds, moved, entries)
  require are_moved(lots, transfers.lots, [], moved)
  claim are_transfers(lots, transfers, entries)
}

proof fn all_is_filed(records: Records) {
  require records.lots.batch().is_empty()
  require records.unfiled.receipts.is_empty(), records.unfiled.finishes.is_empty()
  require records.unfiled.uses.is_empty(), records.unfiled.cleanings.is_empty()
  claim records.filed.matches(records.lots.numbered(), records.equipment.all(), records.diary)

  transfers_are_filed(
    records.lots.numbered(),
    records.filed.transfers,
    records.moved,
    records.diary.transfers,
  )
}
