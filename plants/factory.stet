// Makes up a large factory's records. As it goes, it notes what it put in each lot, which gives an
// answer to compare with that owes nothing to the package.

import lottrace { Records, Verdict }
import random

pub const suspect_count = 500

// What's in a lot. To save memory, only one of the suspects is followed by itself.
pub data Contents { has_suspect: Bool = false, has_watched: Bool = false, has_gap: Bool = false }

fn Contents.add(edit self, other: Contents) {
  @has_suspect |= other.has_suspect
  @has_watched |= other.has_watched
  @has_gap |= other.has_gap
}

pub fn Contents.verdict(self) -> Verdict {
  if @has_suspect { :flagged } else if @has_gap { :unverified } else { :clear }
}

pub data Factory {
  records: Records = Records.new(),
  record_count: Int = 0,
  contents: List<Contents> = [],  // By lot number.
  suspects: List<Text> = [],
}

// The position in `suspects` of the one that `has_watched` follows.
pub const watched = 200

pub fn lot_name(lot: Int) -> Text { "LOT-2027-{lot}" }

const rounds = 50
const mixer_count = 1000

// In each round, the factory receives lots, mixes them with portions of the last round's batches,
// and splits each new batch in two. One half is finished, and the other goes on to the next round.
pub fn Factory.run(batches_per_round: Int) -> Factory {
  require batches_per_round >= suspect_count

  var factory = Factory {}, rng = random.new(2027), portions = List<Int>()
  var residues = List.filled(mixer_count, Contents {}), now = Moment.epoch()
  for _ in 0..rounds {
    ingredients = List.filled_by(batches_per_round / 4, index => factory.receive(index))
    portions = List.filled_by(batches_per_round, _ => {
      var inputs = List.filled_by(2, _ => ingredients[rng.below(ingredients.size)])
      if rng.choice(portions) is some(portion) { inputs.push(portion) }
      batch = factory.mix(inputs)

      mixer = rng.below(mixer_count)
      factory.use_mixer("mixer-{mixer}", edit residues[mixer], batch, now, rng.chance(0.9))
      now += 1m
      factory.split(batch)
    })
  }

  factory
}

fn Factory.add_lot(edit self, contents: Contents) -> Int {
  @contents.push(contents)
  @contents.size - 1
}

// A round's first few deliveries are suspects, and the one after them has lost its record.
fn Factory.receive(edit self, index: Int) -> Int {
  has_suspect = index < suspect_count / rounds
  has_gap = index == suspect_count / rounds
  has_watched = has_suspect and @suspects.size == watched
  lot = @add_lot(Contents { has_suspect, has_watched, has_gap })
  if has_suspect { @suspects.push(lot_name(lot)) }
  if not has_gap {
    @records.receive(lot_name(lot))
    @record_count += 1
  }

  lot
}

fn Factory.mix(edit self, inputs: [Int]) -> Int {
  var contents = Contents {}
  for input in inputs { contents.add(@contents[input]) }
  batch = @add_lot(contents)
  input_names = inputs.map(lot_name)
  @records.mix(input_names, lot_name(batch))
  @record_count += 1
  batch
}

fn Factory.use_mixer(
  edit self,
  mixer: Str,
  edit residue: Contents,
  batch: Int,
  now: Moment,
  is_cleaned: Bool,
) {
  @records.use_equipment(mixer, lot_name(batch), now, now + 30s)
  @record_count += 1
  @contents[batch].add(residue)
  residue = @contents[batch]
  if is_cleaned {
    @records.clean(mixer, now + 45s)
    @record_count += 1
    residue = Contents {}
  }
}

// Returns the half that isn't finished.
fn Factory.split(edit self, batch: Int) -> Int {
  finished = @add_lot(@contents[batch])
  kept = @add_lot(@contents[batch])
  @records.split(lot_name(batch), [lot_name(finished), lot_name(kept)])
  @records.finish(lot_name(finished))
  @record_count += 2
  kept
}
