import lottrace { Ancestry, Chains, Grade, Grades, History, Records, Step, Trace, Verdict }
import random
import ../plants/entry { Entry, Use }
import ../src/twins { twins }
import ./model { Link, Model }
import ./plain { Plain }
import ./shorthand { at }

fn history_of(entries: [Entry]) -> History {
  var records = Records.new()
  for entry in entries { entry.add_to(edit records) }
  History.of(records)
}

fn owned(names: [Str]) -> List<Text> { names.map(name => copy name) }

fn link_of(step: Step) -> Link {
  via = if step.via is :equipment(name) { copy name } else { "{step.via}" }
  Link { source: step.source, target: step.target, via }
}

fn expect_chain(model: Model, distances: Map<Text, Int>, lot: Str, chain: List<Step>?) {
  expect_any_chain(model, distances, lot, chain)
  steps = chain else return

  // The model crosses a whole campaign on some equipment in one step, where a chain takes a step
  // for each use. Without equipment, they have to be equally short.
  if model.links.all(link => link.is_material()) { expect steps.size == distances[lot] }
}

// There's a chain exactly if the model reaches the lot. It has to begin at one of the starts, and
// follow the records.
fn expect_any_chain(model: Model, distances: Map<Text, Int>, lot: Str, chain: List<Step>?) {
  expect (chain is not none) == distances.has(lot)
  steps = chain else return
  var reached: Text = lot
  for step in reverse steps {
    expect step.target == reached and model.links.has(link_of(step))
    reached = step.source
  }

  expect distances.get(reached) == 0
}

fn expect_same_trace(model: Model, history: History, suspects: [Text]) {
  expect history.lot_count() == model.lots.size

  gaps = model.gaps()
  expect history.gaps().map(gap => (gap.lot, "{gap.reason}")) == gaps

  found = Trace.of(history, suspects)
  from_gaps = model.distances(gaps.map(((lot, _)) => lot))
  from_suspects = model.distances(suspects)
  for lot in model.lots {
    expect (found.verdict(lot) is :flagged) == from_suspects.has(lot)
    expect (found.verdict(lot) is :clear) == not (from_suspects.has(lot) or from_gaps.has(lot))
    expect_chain(model, from_suspects, lot, found.chain_to(lot))
    expect found.last_step_to(lot) == (found.chain_to(lot) else []).last()
    expect_chain(model, from_gaps, lot, history.chain_from_gap(lot))
  }

  for verdict in Verdict.all {
    lots = model.lots.keys().filter(lot => found.verdict(lot) == verdict)
    expect owned(found.lots(verdict)) == lots
    expect owned(found.finished_batches(verdict)) == lots.filter(lot => model.finished.has(lot))
  }

  from_each = Map.of(suspects, suspect => (suspect, model.distances([suspect])))
  for lot in model.lots {
    expected = from_each.keys().filter(suspect => from_each[suspect].has(lot))
    expect owned(found.suspects_in(lot)) == expected
  }

  for suspect, distances in from_each {
    chains = Chains.of(history, suspect)
    for lot in model.lots { expect_chain(model, distances, lot, chains.to(lot)) }
  }
}

fn expect_same_grades(model: Model, history: History, suspects: [Text]) {
  found = Trace.of(history, suspects)
  (grades, expected) = (Grades.of(found), model.grades(suspects))
  from_suspects = model.distances(suspects)
  for lot in model.lots {
    expect (grades.grade(lot) is not none) == (found.verdict(lot) is :flagged)
    expect grades.grade(lot).map(grade => "{grade}") == expected.get(lot)?.grade
    expect grades.exposed_from(lot).map(time => time.seconds()) == expected.get(lot)?.time

    expect_any_chain(model, from_suspects, lot, grades.chain_to(lot))
    chain = (grades.chain_to(lot) else continue).map(link_of)
    match expected[lot].grade {
      "material" => expect chain.all(link => link.is_material())
      "carryover" => expect model.time_along(chain) == expected[lot].time
      else => expect grades.chain_to(lot) == found.chain_to(lot)
    }
  }

  from_each = Map.of(suspects, suspect => (suspect, model.grades([suspect])))
  for lot in model.lots {
    expect grades.by_suspect(lot).map(each => "{each.suspect} {each.grade}")
      == from_each.filter_map((suspect, graded) => "{suspect} {(try graded.get(lot)).grade}")
  }

  for grade in Grade.all {
    lots = model.lots.keys().filter(lot => grades.grade(lot) == grade)
    expect owned(grades.lots(grade)) == lots
    expect owned(grades.finished_batches(grade)) == lots.filter(lot => model.finished.has(lot))
  }
}

fn expect_same_release(model: Model, history: History, suspects: [Text]) {
  found = Trace.of(history, suspects)
  (grades, expected) = (Grades.of(found), model.put_forward(suspects))
  expect owned(grades.batches_put_forward()) == expected
  for lot in model.lots { expect grades.is_put_forward(lot) == expected.has(lot) }
  for lot in twins { expect grades.is_put_forward(lot) == expected.has(lot) }
}

fn counted_for(model: Model, ingredient: Text, down_to: Grade) -> List<Text> {
  if down_to is :out_of_order { return model.distances([ingredient]).keys() }
  graded = model.grades([ingredient])
  graded.keys().filter(lot => graded[lot].grade == "material" or graded[lot].grade == down_to.name)
}

fn expect_same_ancestry(model: Model, history: History, failures: [Text], down_to: Grade) {
  gaps = model.gaps().map(((lot, _)) => lot)
  var failures_of = Map<Text, List<Text>>()
  for lot in model.lots {
    if not model.received.has(lot) and not gaps.has(lot) { continue }
    reached = counted_for(model, lot, down_to)
    failures_of[lot] = Set.of(failures).keys().filter(failure => reached.has(failure))
  }

  ancestry = Ancestry.of(history, failures, down_to)
  expect ancestry.gaps().map(gap => (gap.lot, "{gap.reason}"))
    == model.gaps().filter(((lot, _)) => failures_of[lot].size > 0)

  for at_least in 0..=3 {
    expected = failures_of.keys().filter(lot => failures_of[lot].size >= at_least)
    ranked = expected.sorted_by(lot => -failures_of[lot].size)
    ingredients = ancestry.common_ingredients(at_least)
    expect owned(ingredients.map(ingredient => ingredient.lot)) == ranked
    for ingredient in ingredients {
      expect owned(ingredient.failures) == failures_of[ingredient.lot]
    }
  }
}

fn expect_same_choices(plain: Plain, history: History, lots: [Text], suspects: [Text]) {
  expect history.level_count() == plain.level_count()

  found = Trace.of(history, suspects)
  from_suspects = plain.chains_from(suspects)
  from_gaps = plain.chains_from(history.gaps().map(gap => gap.lot))
  for lot in lots {
    expect found.chain_to(lot).map(steps => steps.map(link_of)) == from_suspects.get(lot)
    expect history.chain_from_gap(lot).map(steps => steps.map(link_of)) == from_gaps.get(lot)
  }

  for source in suspects.first_items(2) {
    (chains, expected) = (Chains.of(history, source), plain.chains_from([source]))
    for lot in lots {
      expect chains.to(lot).map(steps => steps.map(link_of)) == expected.get(lot)
    }
  }
}

// `picks` choose the lots to ask about, first as suspects and then as failures.
fn expect_same_answers(entries: [Entry], picks: [u8]) {
  model = Model.of(entries)
  history = history_of(entries)
  lots = model.lots.keys()
  picked = if lots.is_empty() {
    List<Text>()
  } else {
    picks.map(pick => lots[Int(pick) % lots.size])
  }

  expect_same_trace(model, history, picked)
  expect_same_grades(model, history, picked)
  expect_same_release(model, history, picked)
  for down_to in Grade.all { expect_same_ancestry(model, history, picked, down_to) }
  expect_same_choices(Plain.of(entries), history, lots, picked)
}

fn random_entry(edit rng: random.Rng, lot_count: Int) -> Entry {
  entry_among(edit rng, List.filled_by(lot_count, lot => "lot{lot}"), ["press0", "press1"])
}

fn entry_among(edit rng: random.Rng, names: [Text], machines: [Text]) -> Entry {
  lots = List.filled_by(2 + rng.below(4), _ => names[rng.below(names.size)])
  equipment = machines[rng.below(machines.size)]
  time = at(rng.below(2 * names.size))
  match rng.below(14) {
    0..=2 => :receive(lots[0])
    3..=4 => :mix(lots[2..], lots[0])
    5 => :split(lots[0], lots[2..])
    6 => :rework_as(lots[0], lots[1])
    7 => :rework_into(lots[0], lots[1])
    8..=10 => :use(Use { equipment, lot: lots[0], start: time, end: time + 1s * rng.below(4) })
    11..=12 => :clean(equipment, time)
    else => :finish(lots[0])
  }
}

type EntryCount = Int where 0 <= it <= 30

// With so few lots and times, these are full of loops, ties and repeats.
test "small tangled histories agree with the model" (seed: u32, count: EntryCount, picks: [u8]) {
  var rng = random.new(seed)
  lot_count = rng.between(2, 10)
  entries = List.filled_by(count, _ => random_entry(edit rng, lot_count))
  expect_same_answers(entries, picks)
  expect_same_answers(entries.filter(entry => entry is not :use(_)), picks)
}

const busy_lot_count = 16

// Here the grades turn on ties, overlaps and uses that go on through several cleanings.
fn busy_entries(edit rng: random.Rng) -> List<Entry> {
  longest = rng.between(1, 15)
  List<Entry>.filled_by(36, _ => {
    (lot, equipment) = ("lot{rng.below(busy_lot_count)}", "press{rng.below(3)}")
    start = at(rng.between(-15, 15))
    match rng.below(10) {
      0 => :mix(["lot{rng.below(busy_lot_count)}"], lot)
      1..=3 => :clean(equipment, start)
      else => :use(Use { equipment, lot, start, end: start + 1s * rng.below(longest) })
    }
  })
}

test "busy equipment agrees with the model" (seed: u32, picks: [u8; 3]) {
  var rng = random.new(seed)
  expect_same_answers(busy_entries(edit rng), picks)
}

// In the other histories, few lots are finished and a gap leads to most.
test "a busy plant with few gaps puts forward the same batches as the model" (seed: u32) {
  var rng = random.new(seed)
  var entries = busy_entries(edit rng)
  for lot in 0..busy_lot_count {
    if rng.chance(0.9) { entries.push(:receive("lot{lot}")) }
    if rng.chance(0.8) { entries.push(:finish("lot{lot}")) }
  }

  (model, history) = (Model.of(entries), history_of(entries))
  for count in 0..=3 {
    expect_same_release(model, history, rng.sample(model.lots.keys(), count))
  }
}

test "a history with more than a word of suspects agrees with the model" {
  var rng = random.new(each(1, 2))
  entries = List.filled_by(250, _ => random_entry(edit rng, 150))
  expect_same_answers(entries, List.filled_by(70, pick => u8(pick)))
}

test "lots and equipment with the same hash are traced apart" (seed: u32, picks: [u8; 2]) {
  var rng = random.new(seed)
  machines = twins.chunk(rng.below(twins.size / 2), 2)
  var entries = List.filled_by(10, _ => entry_among(edit rng, twins, machines))

  // A trace has a second table of names, for the finished batches that it flags.
  for lot in twins {
    if rng.chance(0.5) { entries.push(:finish(lot)) }
  }

  expect_same_answers(entries, picks)

  (mentioned, history) = (Model.of(entries).lots.keys(), history_of(entries))
  found = Trace.of(history, mentioned)
  for lot in twins.filter(lot => not mentioned.has(lot)) {
    expect found.verdict(lot) == :unverified and found.chain_to(lot) is none
  }
}
