// Checks every answer against the reference, on a history that's large enough for all the threads
// and batches, and is shuffled, full of loops and oddly named. It prints a digest of the chains,
// since the reference allows any that's in the records.
//
// The argument is a seed.

import graph { Graph }
import lottrace { Ancestry, Grade, Grades, History, Records, Step, SuspectGrade, Trace, Verdict }
import random
import xxh { Xxh64 }
import ../src/spelling { hash_of }
import ../plants/entry { Entry, Use }
import ./reference { Link, Reference, before_any_record }

const lot_count = 100_000
const machine_count = 1500

// Three words of bits, of which the last isn't full.
const pick_count = 150

data WrongAnswer { question: Text, subject: Text }

fn check(is_right: Bool, question: Str, subject: Str = "") {
  if not is_right { fail WrongAnswer { question, subject } }
}

fn main() -> u8 {
  seed = Env.args().first()?.to_u64() else {
    Log.line("usage: against_reference SEED")
    return 2
  }

  var rng = random.new(seed), records = Records.new()
  entries = tangled_entries(edit rng)
  for entry in entries { entry.add_to(edit records) }
  (history, reference) = (History.of(records), Reference.of(entries))
  expected = Expected {
    names: reference.lots.keys(),
    outputs: reference.graph(),
    gaps: reference.gaps(),
    reference,
  }

  var digest = Xxh64.new()
  lots = List.filled_by(expected.names.size, lot => lot)
  expected.check_trace(history, rng.sample(lots, pick_count), edit digest)
  expected.check_ancestry(history, rng.sample(lots, pick_count))
  expected.check_grades(history, rng.sample(lots, pick_count), edit digest)
  expected.check_graded_ancestry(history, rng.sample(lots, pick_count), rng.sample(lots, 1500))

  // Gaps may lead to all that a random pick leaves out of order, so more are picked away from them.
  is_doubted = expected.doubts()
  undoubted = rng.sample(lots.filter(lot => not is_doubted[lot]), 5 * pick_count)
  expected.check_release(history, rng.sample(lots, pick_count) + undoubted)
  Console.print("digest {digest.digest().hex(16)}")
  0
}

fn odd_name(n: Int) -> Text {
  match n % 5 {
    0 => "{n}"
    1 => "{n}".pad_start(20 + n % 7, '0')  // Either side of the longest short name.
    2 => "lôt 批 {n}"
    3 => "{n - 3}\u{0}"
    else => "a-long-name-with-{n}-in-the-middle-of-it"
  }
}

// About a hundred pairs of them have the same hash.
fn odd_names() -> List<Text> {
  var names = Set<Text>(), seen = Map<u32, Int>()
  for n in 0..10 * lot_count {
    if seen.put(hash_of(odd_name(n)), n) is some(twin) {
      names.extend([odd_name(twin), odd_name(n)])
    }
  }

  for n in 0..lot_count { names.add(odd_name(n)) }
  names.into_list()
}

// A lot is mostly made from those a little before it. A few records point the other way.
fn tangled_entries(edit rng: random.Rng) -> List<Entry> {
  var names = odd_names(), entries = List<Entry>()
  rng.shuffle(edit names)
  for at, lot in names {
    earlier = List.filled_by(12, _ => names[max(0, at - rng.below(20_000))])
    near = names[min(at + rng.below(3), names.size - 1)]
    match rng.below(1000) {
      0 => {}
      1 => entries.push(:mix([], lot))
      2..=3 => entries.extend([:rework_as(near, lot), :rework_as(lot, near)])
      4..=29 => entries.push(:mix(earlier, lot))
      30..=499 => entries.push(:mix(earlier[..rng.between(1, 4)], lot))
      500..=699 => entries.push(:split(earlier[0], [lot, near]))
      else => entries.push(:receive(lot))
    }

    if rng.chance(0.02) { entries.push(:rework_into(lot, earlier[0])) }
    if rng.chance(0.5) { entries.push(:finish(lot)) }

    // The times are coarse, so many of them tie.
    (machine, start) = (odd_name(rng.below(machine_count)), Moment.from_seconds(at / 2000))
    if rng.chance(0.2) {
      entries.push(:use(Use { equipment: machine, lot, start, end: start + 1s * rng.below(2) }))
    }

    if rng.chance(0.3) { entries.push(:clean(machine, start + 1s * rng.below(3))) }
  }

  rng.shuffle(edit entries)
  entries
}

data Expected { reference: Reference, names: List<Text>, outputs: Graph, gaps: Map<Int, Text> }

fn Expected.named(self, lots: [Int]) -> List<Str> {
  from self

  lots.map(lot => @names[lot][..])
}

// For each lot, whether a gap leads to it.
fn Expected.doubts(self) -> List<Bool> {
  @outputs.descendants(List.filled_by(@names.size, lot => @gaps.has(lot)))
}

// For each lot, the starts that lead to it.
fn starts_of_each(links: Graph, starts: [Int]) -> List<List<Int>> {
  var starts_of = List.filled(links.node_count, List<Int>())
  for start in starts {
    // allow(slow-guard): There is only one start.
    for lot in links.reachable([start]) { starts_of[lot].push(start) }
  }

  starts_of
}

fn Expected.check_trace(self, history: History, suspects: [Int], edit digest: Xxh64) {
  gaps = @gaps.map((lot, reason) => "{@names[lot]} {reason}")
  check(history.gaps().map(gap => "{gap.lot} {gap.reason}") == gaps, "gaps")

  found = Trace.of(history, @named(suspects))
  gap_lots = @gaps.keys()
  suspects_of = starts_of_each(@outputs, suspects)
  is_doubted = @doubts()
  var lots_with = Map.of(Verdict.all, verdict => (verdict, List<Int>()))
  for lot, name in @names {
    is_flagged = not suspects_of[lot].is_empty()
    verdict: Verdict = if is_flagged {
      :flagged
    } else if is_doubted[lot] {
      :unverified
    } else {
      :clear
    }

    lots_with[verdict].push(lot)
    check(found.verdict(name) == verdict, "verdict", name)
    check(found.suspects_in(name) == @named(suspects_of[lot]), "suspects", name)

    (chain, from_gap) = (found.chain_to(name), history.chain_from_gap(name))
    check((chain is not none) == is_flagged, "has a chain", name)
    check((from_gap is not none) == is_doubted[lot], "has a chain from a gap", name)
    if chain is some(steps) { check(@is_chain(steps, suspects, lot), "chain", name) }
    if from_gap is some(steps) {
      check(@is_chain(steps, gap_lots, lot), "chain from a gap", name)
    }

    digest.add("{chain else []} {from_gap else []}")
  }

  check(lots_with[:flagged].size > lot_count / 10, "a trace that's large enough for threads")
  for verdict, lots in lots_with {
    finished = lots.filter(lot => @reference.finished.has(lot))
    check(not finished.is_empty(), "a history with every verdict", verdict.name)
    check(found.lots(verdict) == @named(lots), "lots", verdict.name)
    check(found.finished_batches(verdict) == @named(finished), "batches", verdict.name)
  }
}

fn Expected.is_chain(self, steps: [Step], starts: [Int], lot: Int) -> Bool {
  var target = lot
  for step in reverse steps {
    link = @link_of(step)
    if link.target != target or not @reference.links.has(link) { return false }
    target = link.source
  }

  starts.has(target)
}

fn Expected.link_of(self, step: Step) -> Link {
  Link {
    source: @reference.lots.position(step.source) else panic("a step is from a known lot"),
    target: @reference.lots.position(step.target) else panic("a step is to a known lot"),
    via: if step.via is :equipment(name) { copy name } else { "{step.via}" },
  }
}

fn Expected.check_ancestry(self, history: History, failures: [Int]) {
  ancestry = Ancestry.of(history, @named(failures))
  failures_of = starts_of_each(@outputs.reversed(), failures)
  gaps = @gaps.keys().filter(lot => not failures_of[lot].is_empty())
  check(ancestry.gaps().map(gap => gap.lot) == gaps.map(lot => @names[lot]), "failures' gaps")

  var common = List.filled_by(@names.size, lot => lot)
  common.retain(lot => failures_of[lot].size >= 2)
  common.retain(lot => @reference.received.has(lot) or @gaps.has(lot))
  common.sort_by(lot => -failures_of[lot].size)
  ingredients = ancestry.common_ingredients()
  check(ingredients.map(each => each.lot) == @named(common), "ingredients")
  for at, lot in common {
    check(ingredients[at].failures == @named(failures_of[lot]), "failures", @names[lot])
  }
}

fn grade_at(exposure: Int?) -> Grade {
  time = exposure else return :out_of_order
  if time == before_any_record { :material } else { :carryover }
}

fn Expected.check_grades(self, history: History, suspects: [Int], edit digest: Xxh64) {
  found = Trace.of(history, @named(suspects))
  grades = Grades.of(found)
  suspects_of = starts_of_each(@outputs, suspects)
  from_any = @reference.exposures(suspects)
  from_each = Map.of(suspects, suspect => (suspect, @reference.exposures([suspect])))
  for lot, name in @names {
    expected = suspects_of[lot].map(suspect => {
      SuspectGrade { suspect: @names[suspect], grade: grade_at(from_each[suspect].get(lot)) }
    })

    check(grades.by_suspect(name) == expected, "grades by suspect", name)
    worst = Grade.all.first_where(grade => expected.any(each => each.grade == grade))
    check(grades.grade(name) == worst, "grade", name)

    time = grades.exposed_from(name).map(moment => moment.seconds())
    check(time == if worst == :carryover { from_any.get(lot) } else { none }, "exposure", name)
    if worst is none { continue }

    steps = grades.chain_to(name) else fail WrongAnswer { question: "has a chain", subject: name }
    check(@is_chain(steps, suspects, lot), "graded chain", name)
    links = steps.map(step => @link_of(step))
    check(@reference.time_along(links) == from_any.get(lot), "chain's time", name)
    digest.add("{steps}")
  }

  for grade in Grade.all {
    lots = grades.lots(grade)
    check(lots.size > 100, "a history with every grade", grade.name)
    check(
      lots == found.lots(:flagged).filter(lot => grades.grade(lot) == grade),
      "lots",
      grade.name,
    )
  }
}

// Following every ingredient forward would take too long, so this checks those among `sample`.
fn Expected.check_graded_ancestry(self, history: History, failures: [Int], sample: [Int]) {
  ingredients = sample.filter(lot => @reference.received.has(lot) or @gaps.has(lot))
  for down_to in [Grade.material, Grade.carryover] {
    ancestry = Ancestry.of(history, @named(failures), down_to)
    listed = ancestry.common_ingredients(at_least: 1)
    for lot in ingredients {
      times = @reference.exposures([lot])
      counted = failures.filter(failure => Int(grade_at(times.get(failure))) <= Int(down_to))
      found = listed.first_where(each => each.lot == @names[lot])?.failures else []
      check(found == @named(counted), "failures down to {down_to}", @names[lot])
    }
  }
}

fn Expected.check_release(self, history: History, suspects: [Int]) {
  found = Trace.of(history, @named(suspects))
  grades = Grades.of(found)
  (exposed, is_doubted) = (@reference.exposures(suspects), @doubts())
  var batches = List<Int>()
  for lot, name in @names {
    is_listed = @reference.finished.has(lot) and not exposed.has(lot) and not is_doubted[lot]
    check(grades.is_put_forward(name) == is_listed, "is put forward", name)
    if is_listed { batches.push(lot) }
  }

  check(grades.batches_put_forward() == @named(batches), "batches put forward")

  answers = grades.finished_batches(:out_of_order).map(batch => grades.is_put_forward(batch))
  check(answers.has(true) and answers.has(false), "out-of-order batches with and without a gap")
}
