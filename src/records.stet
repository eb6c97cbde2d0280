// Collects a factory's records, which may come in any order.

import ./equipment { EquipmentLog, Use }
import ./mentions { Mentions }

// `is_origin` says whether such a record tells how its lot came to exist.
internal table TransferKind | is_origin: Bool {
  mix                       | true
  split                     | true
  rework_as                 | true
  rework_into               | false
}

// A record that material went into `lot`, from the lots in `first_input..inputs_end`.
internal data Transfer { kind: TransferKind, lot: u32, first_input: u32, inputs_end: u32 }

// Lots don't have their numbers yet, so every lot in here is the position of a mention.
pub type Records {
  internal mentions: Mentions = Mentions.new(),
  internal lot_of: List<u32> = [],
  internal received: List<u32> = [],
  internal finished: List<u32> = [],
  internal transfers: List<Transfer> = [],
  internal equipment: Map<Text, EquipmentLog> = Map(),
}

// Guessing which of the two times is wrong could put the use on the wrong side of a cleaning.
pub data EndsBeforeStart { equipment: Text, lot: Text }

EndsBeforeStart is Shown {
  fn text(self) -> Text { "the use of {@equipment} for {@lot} ends before it starts" }
}

pub fn Records.new() -> Records { Records {} }

// An ingredient lot arrived from outside the factory.
pub fn Records.receive(edit self, lot: Str) { @received.push(@mention(lot)) }

// `batch` was made from `inputs`. If a batch has several records, all their inputs count.
pub fn Records.mix(edit self, inputs: [Str], batch: Str) { @transfer(:mix, inputs, [batch]) }

// Each of `portions` was taken from `source`.
pub fn Records.split(edit self, source: Str, portions: [Str]) {
  @transfer(:split, [source], portions)
}

// `source` was processed again, and became `new_lot`.
pub fn Records.rework_as(edit self, source: Str, new_lot: Str) {
  @transfer(:rework_as, [source], [new_lot])
}

// Some of `source` was added to `batch`, which may be a batch that `source` came from. This doesn't
// say how `batch` was made, so that still needs its own record.
pub fn Records.rework_into(edit self, source: Str, batch: Str) {
  @transfer(:rework_into, [source], [batch])
}

// `lot` was in `equipment` from `start` to `end`.
pub fn Records.use_equipment(edit self, equipment: Str, lot: Str, start: Moment, end: Moment)
    fails EndsBeforeStart {
  if end < start { fail EndsBeforeStart { equipment, lot } }
  use = Use { lot: @mention(lot), start, end }
  @equipment.get_or_insert(equipment, EquipmentLog {}).uses.push(use)
}

// `equipment` was cleaned. That separates the uses that end before `time` from those that start
// after it.
pub fn Records.clean(edit self, equipment: Str, time: Moment) {
  @equipment.get_or_insert(equipment, EquipmentLog {}).cleanings.push(time)
}

// `batch` is a finished product.
pub fn Records.finish(edit self, batch: Str) { @finished.push(@mention(batch)) }

fn Records.mention_count(self) -> u32 { u32(@lot_of.size + @mentions.waiting_count()) }

const mentions_at_once = 32_768

inline fn Records.mention(edit self, lot: Str) -> ignorable u32 {
  if @mentions.waiting_count() == mentions_at_once { @mentions.look_up(edit @lot_of) }
  u32(@lot_of.size) + @mentions.add(lot)
}

fn Records.transfer(edit self, kind: TransferKind, inputs: [Str], outputs: [Str]) {
  first_input = @mention_count()
  for input in inputs { @mention(input) }
  inputs_end = @mention_count()
  for output in outputs {
    @transfers.push(Transfer { kind, lot: @mention(output), first_input, inputs_end })
  }
}

// `lot_of` has the number of the lot in each mention.
internal fn Transfer.inputs(self, lot_of: [u32]) -> [u32] { lot_of[@first_input..@inputs_end] }
