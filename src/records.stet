// Collects a factory's records, which may come in any order.

import ./bits { Bits }
import ./logbook { Cleaning, Logbook, Stay }
import ./mentions { Mentions }
import ./roster { Roster }
import ./threads
import ./transfers { TransferKind, Transfers }

// Records whose lots don't have numbers yet. Each lot in here is the position of its mention. The
// mentions that aren't in here are those of transfers.
type Unfiled {
  receipts: List<u32> = [],
  finishes: List<u32> = [],
  stays: List<Stay> = [],
  cleanings: List<Cleaning> = [],
}

pub type Records {
  internal lots: Mentions = Mentions.new(),
  internal equipment: Roster = Roster.new(),
  internal received: Bits = Bits {},
  internal finished: Bits = Bits {},
  internal transfers: Transfers = Transfers {},
  internal logbook: Logbook = Logbook.new(),
  unfiled: Unfiled = Unfiled {},
}

// Guessing which of the two times is wrong could put the use on the wrong side of a cleaning.
pub data EndsBeforeStart { equipment: Text, lot: Text }

EndsBeforeStart is Shown {
  fn text(self) -> Text { "the use of {@equipment} for {@lot} ends before it starts" }
}

pub fn Records.new() -> Records { Records {} }

// An ingredient lot arrived from outside the factory.
pub fn Records.receive(edit self, lot: Str) {
  @unfiled.receipts.push(@lots.add(lot))
  @file_if_due()
}

// `batch` was made from `inputs`. If a batch has several records, all their inputs count.
pub fn Records.mix(edit self, inputs: [Str], batch: Str) { @transfer(:mix, inputs, [batch]) }

// Each of `portions` was taken from `source`.
pub fn Records.split(edit self, source: Str, portions: [Str]) {
  @transfer(:split, [source], portions)
}

// `source` was processed again, and became `new_lot`.
pub fn Records.rework_as(edit self, source: Str, new_lot: Str) {
  @transfer(:rework_as, [source], [new_lot])
}

// Some of `source` was added to `batch`, which may be a batch that `source` came from. This doesn't
// say how `batch` was made, so that still needs its own record.
pub fn Records.rework_into(edit self, source: Str, batch: Str) {
  @transfer(:rework_into, [source], [batch])
}

// `lot` was in `equipment` from `start` to `end`.
pub fn Records.use_equipment(edit self, equipment: Str, lot: Str, start: Moment, end: Moment)
    fails EndsBeforeStart {
  if end < start { fail EndsBeforeStart { equipment, lot } }
  @unfiled.stays.push(Stay {
    equipment: @equipment.number_of(equipment),
    lot: @lots.add(lot),
    start,
    end,
  })

  @file_if_due()
}

// `equipment` was cleaned. That separates the uses that end before `time` from those that start
// after it.
pub fn Records.clean(edit self, equipment: Str, time: Moment) {
  @unfiled.cleanings.push(Cleaning { equipment: @equipment.number_of(equipment), time })
  @file_if_due()
}

// `batch` is a finished product.
pub fn Records.finish(edit self, batch: Str) {
  @unfiled.finishes.push(@lots.add(batch))
  @file_if_due()
}

inline fn Records.transfer(edit self, kind: TransferKind, inputs: [Str], outputs: [Str]) {
  for input in inputs { @lots.add(input) }
  for output in outputs { @lots.add(output) }
  @transfers.announce(kind, inputs.size + outputs.size)
  @file_if_due()
}

const mentions_at_once = 131_072

inline fn Records.file_if_due(edit self) {
  if @lots.waiting_count() + @unfiled.cleanings.size >= mentions_at_once { @file() }
}

// Stands for a mention that has been filed, and isn't a transfer's.
const filed: u32 = 0xffff_ffff

// Numbers the names in the records that are waiting, and puts each record where it belongs.
internal fn Records.file(edit self) {
  edit received = @received
  edit finished = @finished
  edit unfiled = @unfiled
  edit logbook = @logbook
  edit transfers = @transfers
  @lots.look_up((edit lot_of, lot_count) => {
    received.make_room_for(lot_count)
    finished.make_room_for(lot_count)
    for mention in unfiled.receipts { received.add(replace(edit lot_of[mention], filed)) }
    for mention in unfiled.finishes { finished.add(replace(edit lot_of[mention], filed)) }
    for edit stay in unfiled.stays { stay.lot = replace(edit lot_of[stay.lot], filed) }
    threads.both_editing(
      lot_of.size,
      () => logbook.add(unfiled.stays, unfiled.cleanings),
      edit transfers.lots,
      (edit lots) => append_unfiled(edit lots, lot_of),
    )
  })

  @unfiled.receipts.clear()
  @unfiled.finishes.clear()
  @unfiled.stays.clear()
  @unfiled.cleanings.clear()
}

fn append_unfiled(edit lots: List<u32>, lot_of: [u32]) {
  var end = lots.size
  lots.grow_by(lot_of.size, 0)
  for lot in lot_of {
    lots[end] = lot
    end += Int(lot != filed)
  }

  lots.truncate(end)
}
