// Collects a factory's records, which may come in any order.

part proofs/records

import ./bits { Bits }
import ./diary { CleaningEntry, Diary, TransferEntry, UseEntry }
import ./equipment { Use }
import ./logbook { Cleaning, Logbook }
import ./mentions { Mentions }
import ./names { Name, are_ids, as_names }
import ./roster { Roster }
import ./threads
import ./transfers { TransferKind, Transfers }

// Records whose lots don't have numbers yet. Each lot in here is the position of its mention. The
// mentions that aren't in here are those of transfers.
type Unfiled {
  receipts: List<u32> = [],
  finishes: List<u32> = [],
  uses: List<Use> = [],
  cleanings: List<Cleaning> = [],
  is_moved: ProofOnly<List<Bool>> = proof_only([]),  // Whether each mention is a transfer's.
}

pub type Records {
  lots: Mentions = Mentions.new(),
  equipment: Roster = Roster.new(),
  filed: Filed = Filed {},
  unfiled: Unfiled = Unfiled {},
  internal readonly diary: ProofOnly<Diary> = proof_only(Diary {}),
  moved: ProofOnly<List<Name>> = proof_only([]),  // The lots of all the transfers, in a row.
}
  claim is_marked(
    @lots.numbered(),
    @filed.received,
    @lots.batch(),
    @unfiled.receipts,
    @diary.receipts,
  )
  claim is_marked(
    @lots.numbered(),
    @filed.finished,
    @lots.batch(),
    @unfiled.finishes,
    @diary.finishes,
  )
  claim are_uses_so_far(
    @equipment.all(),
    @lots.numbered(),
    @filed.logbook.all_uses(),
    @lots.batch(),
    @unfiled.uses,
    @diary.uses,
  )
  claim are_cleanings(
    @equipment.all(),
    @filed.logbook.all_cleanings() + @unfiled.cleanings,
    @diary.cleanings,
  )
  claim are_announced(@filed.transfers.kinds, @filed.transfers.bounds, @moved, @diary.transfers)
  claim are_moved(
    @lots.numbered(),
    @filed.transfers.lots,
    picked(@lots.batch(), @unfiled.is_moved),
    @moved,
  )
  claim every use in @diary.uses { use.start <= use.end }
  claim @unfiled.covers(@lots.batch().size)
  claim are_mentioned(@diary, @lots.numbered()) and are_mentioned(@diary, @lots.batch())

// Records whose lots have their numbers.
pub data Filed {
  received: Bits = Bits {},
  finished: Bits = Bits {},
  transfers: Transfers = Transfers {},
  logbook: Logbook = Logbook.new(),
}

// Whether these are exactly the diary's records, with a number in place of each name.
pub spec fn Filed.matches(self, lots: [Name], equipment: [Text], diary: Diary) -> Bool {
  is_set_of(lots, @received, diary.receipts)
    and is_set_of(lots, @finished, diary.finishes)
    and are_transfers(lots, @transfers, diary.transfers)
    and are_uses(equipment, lots, @logbook.all_uses(), diary.uses)
    and are_cleanings(equipment, @logbook.all_cleanings(), diary.cleanings)
    and are_mentioned(diary, lots)
}

// Guessing which of the two times is wrong could put the use on the wrong side of a cleaning.
pub data EndsBeforeStart { equipment: Text, lot: Text }

EndsBeforeStart is Shown {
  fn text(self) -> Text { "the use of {@equipment} for {@lot} ends before it starts" }
}

pub fn Records.new() -> Records {
  claim result.diary == Diary {}

  Records {}
}

// An ingredient lot arrived from outside the factory.
pub fn Records.receive(edit self, lot: Str) {
  claim @diary == Diary { ..old @diary, receipts: old @diary.receipts + [lot.bytes] }

  @unfiled.receipts.push(@lots.add(lot))
  @unfiled.is_moved = proof_only(@unfiled.is_moved + [false])
  @diary = proof_only(Diary { ..@diary, receipts: @diary.receipts + [lot.bytes] })
  @file_if_due()
}

// `batch` was made from `inputs`. If a batch has several records, all their inputs count.
pub fn Records.mix(edit self, inputs: [Str], batch: Str) {
  claim @diary == (old @diary).with_transfer(:mix, inputs, [batch])

  @transfer(:mix, inputs, [batch])
}

// Each of `portions` was taken from `source`.
pub fn Records.split(edit self, source: Str, portions: [Str]) {
  claim @diary == (old @diary).with_transfer(:split, [source], portions)

  @transfer(:split, [source], portions)
}

// `source` was processed again, and became `new_lot`.
pub fn Records.rework_as(edit self, source: Str, new_lot: Str) {
  claim @diary == (old @diary).with_transfer(:rework_as, [source], [new_lot])

  @transfer(:rework_as, [source], [new_lot])
}

// Some of `source` was added to `batch`, which may be a batch that `source` came from. This doesn't
// say how `batch` was made, so that still needs its own record.
pub fn Records.rework_into(edit self, source: Str, batch: Str) {
  claim @diary == (old @diary).with_transfer(:rework_into, [source], [batch])

  @transfer(:rework_into, [source], [batch])
}

// `lot` was in `equipment` from `start` to `end`.
pub fn Records.use_equipment(edit self, equipment: Str, lot: Str, start: Moment, end: Moment)
    fails EndsBeforeStart {
  spec use = UseEntry { equipment, lot, start, end }
  claim fails == (end < start)
  claim @diary
    == if fails { old @diary } else { Diary { ..old @diary, uses: old @diary.uses + [use] } }

  if end < start { fail EndsBeforeStart { equipment, lot } }
  @unfiled.uses.push(Use {
    equipment: @equipment.number_of(equipment),
    lot: @lots.add(lot),
    start,
    end,
  })

  @unfiled.is_moved = proof_only(@unfiled.is_moved + [false])
  @diary = proof_only(Diary { ..@diary, uses: @diary.uses + [use] })
  @file_if_due()
}

// `equipment` was cleaned. That separates the uses that end before `time` from those that start
// after it.
pub fn Records.clean(edit self, equipment: Str, time: Moment) {
  spec cleaning = CleaningEntry { equipment, time }
  claim @diary == Diary { ..old @diary, cleanings: old @diary.cleanings + [cleaning] }

  @unfiled.cleanings.push(Cleaning { equipment: @equipment.number_of(equipment), time })
  @diary = proof_only(Diary { ..@diary, cleanings: @diary.cleanings + [cleaning] })
  @file_if_due()
}

// `batch` is a finished product.
pub fn Records.finish(edit self, batch: Str) {
  claim @diary == Diary { ..old @diary, finishes: old @diary.finishes + [batch.bytes] }

  @unfiled.finishes.push(@lots.add(batch))
  @unfiled.is_moved = proof_only(@unfiled.is_moved + [false])
  @diary = proof_only(Diary { ..@diary, finishes: @diary.finishes + [batch.bytes] })
  @file_if_due()
}

inline fn Records.transfer(edit self, kind: TransferKind, inputs: [Str], outputs: [Str]) {
  proved require if kind is :mix { outputs.size == 1 } else { inputs.size == 1 }
  claim @diary == (old @diary).with_transfer(kind, inputs, outputs)

  mention_moved(edit @lots, edit @unfiled.is_moved, inputs)
  mention_moved(edit @lots, edit @unfiled.is_moved, outputs)
  @filed.transfers.announce(kind, inputs.size + outputs.size)
  spec entry = TransferEntry { kind, inputs, outputs }
  proof announces_one_more(old @filed.transfers, @filed.transfers, @moved, @diary.transfers, entry)
  @moved = proof_only(@moved + entry.inputs + entry.outputs)
  @diary = proof_only(@diary.with_transfer(kind, inputs, outputs))
  @file_if_due()
}

inline fn mention_moved(edit lots: Mentions, edit is_moved: ProofOnly<List<Bool>>, names: [Str]) {
  spec added = as_names(names)
  proved require is_moved.size == lots.batch().size
  claim lots.numbered() == (old lots).numbered() and lots.batch() == (old lots).batch() + added
  claim is_moved.size == lots.batch().size
  claim every at, flag in is_moved { flag == ((old is_moved).get(at) else true) }
  claim picked(lots.batch(), is_moved) == picked((old lots).batch(), old is_moved) + added

  for name in names {
    lots.add(name)
    is_moved = proof_only(is_moved + [true])
  }
}

const mentions_at_once = 131_072

inline fn Records.file_if_due(edit self) {
  claim @diary == old @diary

  if @lots.waiting_count() + @unfiled.cleanings.size >= mentions_at_once { @file() }
}

// Numbers the names in the records that are waiting, and puts each record where it belongs.
internal fn Records.file(edit self) {
  claim @diary == old @diary and @lots.batch().is_empty()
  claim @unfiled.receipts.is_empty() and @unfiled.finishes.is_empty()
  claim @unfiled.uses.is_empty() and @unfiled.cleanings.is_empty()

  spec var ids: List<u32> = []
  edit filed = @filed
  edit unfiled = @unfiled
  @lots.look_up((edit lot_of, lot_count) => {
    spec ids = lot_of
    filed.take_in(edit unfiled, edit lot_of, lot_count)
  })

  proof batch_is_filed(old self, @lots.numbered(), ids, @filed)
}

// Returns the names of the lots and of the equipment too.
internal fn Records.into_filed(take self) -> (Mentions, List<Text>, Filed) {
  claim result.2.matches(result.0.numbered(), result.1, @diary)
  claim every later in 0..result.1.size {
    every earlier in 0..later { result.1[earlier] != result.1[later] }
  }

  @file()
  proof all_is_filed(self)
  Records { lots, equipment, filed, .. } = take self
  (lots, equipment.into_names(), filed)
}

// Stands for a mention that isn't a transfer's.
const not_moved: u32 = 0xffff_ffff

// `lot_of` has the lot of each mention.
fn Filed.take_in(edit self, edit unfiled: Unfiled, edit lot_of: [u32], lot_count: Size) {
  proved require unfiled.covers(lot_of.size) and not lot_of.has(not_moved)
  claim @has_taken_in(old self, old unfiled, old lot_of)
  claim unfiled.receipts.is_empty() and unfiled.finishes.is_empty() and unfiled.is_moved.is_empty()
  claim unfiled.uses.is_empty() and unfiled.cleanings.is_empty()

  mark(edit @received, unfiled.receipts, lot_of, lot_count)
  mark(edit @finished, unfiled.finishes, lot_of, lot_count)
  uses = unfiled.uses.map(use => Use { ..use, lot: lot_of[use.lot] })
  unfiled.strike_out(edit lot_of)
  edit logbook = @logbook
  threads.both_editing(
    lot_of.size,
    () => logbook.add(uses, unfiled.cleanings),
    edit @transfers.lots,
    (edit lots) => append_moved(edit lots, lot_of),
  )

  proof rest_are_picked(old lot_of, unfiled.is_moved, lot_of)
  unfiled.receipts.clear()
  unfiled.finishes.clear()
  unfiled.uses.clear()
  unfiled.cleanings.clear()
  unfiled.is_moved = proof_only([])
}

inline fn mark(edit lots: Bits, mentions: [u32], lot_of: [u32], lot_count: Size) {
  claim has_marked(old lots, lots, mentions, lot_of)

  lots.make_room_for(lot_count)
  for mention in mentions { lots.add(lot_of[mention]) }
}

inline fn Unfiled.strike_out(self, edit lot_of: [u32]) {
  claim every at, lot in lot_of {
    lot == if @has(at) { not_moved } else { (old lot_of)[at] }
  }

  strike_out(edit lot_of, @receipts, mention => mention)
  strike_out(edit lot_of, @finishes, mention => mention)
  strike_out(edit lot_of, @uses, use => use.lot)
}

inline fn strike_out<T>(edit lot_of: [u32], items: [T], mention_of: pure fn(T) -> u32) {
  claim every at, lot in lot_of {
    lot == if any item in items { mention_of(item) == at } { not_moved } else { (old lot_of)[at] }
  }

  for item in items { lot_of[mention_of(item)] = not_moved }
}

fn append_moved(edit lots: List<u32>, lot_of: [u32]) {
  claim lots == old lots + lot_of.filter(lot => lot != not_moved)

  var end = lots.size
  lots.grow_by(lot_of.size, 0)
  for lot in lot_of {
    lots[end] = lot
    end += Int(lot != not_moved)
  }

  lots.truncate(end)
}
