// Makes up the history of a large plant, a page of records at a time, as a caller would read them
// from a file. Each batch takes about eight records, and adds about four lots.

import random
import ./entry { Entry, Use }

const machine_count = 1000
const batches_per_page = 500

// A batch of the first stage is made from ingredients, and a later one from the stage before too.
const stage_count = 4

pub type Plant {
  rng: random.Rng = random.new(2027),
  lot_count: Int = 0,
  now: Moment = Moment.from_seconds(1_700_000_000),
  free_at: List<Moment> = List.filled(machine_count, Moment.epoch()),
  in_stock: List<List<Int>> = List.filled(stage_count, List<Int>()),  // Intermediates, by stage.
  page: List<Entry> = [],
  pub readonly ingredients: List<u32> = [],
  pub readonly staples: List<u32> = [],  // Ingredient lots that go into thousands of batches each.
}

pub fn Plant.new() -> Plant { Plant {} }

const prefixes: List<Text> = ["L", "RM", "WIP", "LOT-", "2027/", "BULK-A", "SITE2-B", "PLANT-07"]

// From 10 to 20 characters.
pub fn lot_name(lot: Int) -> Text {
  scrambled = Int((u64(lot) *% 0x9e37_79b9_7f4a_7c15) >> 40)
  "{prefixes[scrambled % 8]}-{lot.zero_pad(8 + scrambled / 8 % 4)}"
}

// The records are in order of time, except that one in twenty was entered a little early or late.
pub fn Plant.next_page(edit self) -> List<Entry> {
  for _ in 0..batches_per_page { @make_batch() }
  var page = @page.take()
  for _ in 0..page.size / 40 {
    at = @rng.below(page.size - 100)
    page.swap(at, at + @rng.below(100))
  }

  page
}

fn Plant.new_lot(edit self) -> Int {
  @lot_count += 1
  @lot_count - 1
}

// About one source record in 10,000 is lost.
fn Plant.add_source(edit self, take entry: Entry) {
  if @rng.below(10_000) != 0 { @page.push(entry) }
}

fn Plant.receive(edit self) -> u32 {
  lot = @new_lot()
  @add_source(:receive(lot_name(lot)))
  u32(lot)
}

fn Plant.pick_ingredient(edit self) -> Int {
  if @staples.is_empty() or @rng.below(20_000) == 0 { @staples.push(@receive()) }
  if @ingredients.is_empty() or @rng.below(7) == 0 { @ingredients.push(@receive()) }
  on_hand = if @rng.chance(0.15) {
    @staples.last_items(20)
  } else {
    @ingredients.last_items(20_000)
  }

  on_hand[@rng.below(on_hand.size)]
}

fn Plant.pick_intermediate(edit self, stage: Int) -> Int? {
  edit stock = @in_stock[stage]
  if stock.is_empty() { return none }
  stock.swap_remove(stock.size - 1 - @rng.below(min(stock.size, 10_000)))
}

fn Plant.make_batch(edit self) {
  @now += 1m
  stage = @rng.below(stage_count)
  inputs = List.filled_by(@rng.between(2, 8), index => {
    if stage > 0 and index < 2 and @in_stock[stage - 1].size > 2000 {
      if @pick_intermediate(stage - 1) is some(lot) { return lot }
    }

    @pick_ingredient()
  })

  var batch = @new_lot()
  @add_source(:mix(inputs.map(lot_name), lot_name(batch)))
  @run_machines(batch)
  if @rng.below(50) == 0 { batch = @rework(batch, inputs[0], stage) }

  var outputs: List<Int> = [batch]
  if @rng.chance(0.6) {
    outputs = List.filled_by(@rng.between(2, 6), _ => @new_lot())
    @add_source(:split(lot_name(batch), outputs.map(lot_name)))
  }

  for lot in outputs {
    if stage + 1 < stage_count and @rng.chance(0.4) {
      @in_stock[stage].push(lot)
    } else {
      @page.push(:finish(lot_name(lot)))
    }
  }
}

fn Plant.run_machines(edit self, batch: Int) {
  var time = @now
  for _ in 0..@rng.between(1, 3) {
    machine = @rng.below(machine_count)
    name = "machine-{machine}"
    start = max(time, @free_at[machine])
    time = start + 1m * @rng.between(10, 60)
    @free_at[machine] = time + 10m
    @page.push(:use(Use { equipment: name, lot: lot_name(batch), start, end: time }))
    if @rng.chance(0.9) { @page.push(:clean(name, time + 5m)) }
  }
}

// Returns the lot that the batch goes on as.
fn Plant.rework(edit self, batch: Int, first_input: Int, stage: Int) -> Int {
  if @rng.chance(0.5) {
    reworked = @new_lot()
    @add_source(:rework_as(lot_name(batch), lot_name(reworked)))
    return reworked
  }

  // Some of it goes into a lot that's waiting, or back where it came from, which makes a loop.
  target = if stage > 0 and @rng.chance(0.2) { some(first_input) } else { @in_stock[stage].last() }
  if target is some(lot) { @page.push(:rework_into(lot_name(batch), lot_name(lot))) }
  batch
}
