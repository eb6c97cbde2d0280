// Times five recalls at a large plant, leaving out the time that it takes to make up the records.
// The times go to the log, and the answers' sizes to standard output.
//
// The first argument is about how many records to make. With `digest` after it, every answer also
// goes into a digest, so that builds can be compared.

import lottrace { Ancestry, History, Records, Trace, Verdict }
import random
import xxh { Xxh64 }
import ../plants/plant { Plant, lot_name }

const recall_count = 5
const suspect_count = 500
const failure_count = 300
const fewest_records = 100_000

type Stage = recording | arranging | tracing | listing | explaining | ingredients

type Stopwatch { totals: Map<Stage, Duration> = Map(), started: MonotonicTime }

fn Stopwatch.start(edit self) { @started = Clock.monotonic() }

fn Stopwatch.lap(edit self, stage: Stage) {
  now = Clock.monotonic()
  @totals.get_or_insert(stage, 0s) += now - @started
  @started = now
}

fn main() -> u8 {
  wanted = Env.args().first()?.to_int() else 0
  if wanted < fewest_records {
    Log.line("usage: recalls RECORDS [digest], where RECORDS is at least {fewest_records}")
    return 2
  }

  var watch = Stopwatch { started: Clock.monotonic() }
  var plant = Plant.new(), records = Records.new(), record_count = 0
  while record_count < wanted {
    page = plant.next_page()
    watch.start()
    for entry in page { entry.add_to(edit records) }
    watch.lap(:recording)
    record_count += page.size
  }

  watch.start()
  history = History.of(records)
  gaps = history.gaps()
  watch.lap(:arranging)
  Console.print("{record_count} records, {history.lot_count()} lots, {gaps.size} gaps")

  var digest = Xxh64.new(), rng = random.new(1)
  digest.add("{gaps} {history.level_count()}")
  wants_digest = Env.args().size > 1
  for number in 1..=recall_count {
    suspects = pick_suspects(plant, history, number, edit rng)
    recall(history, suspects, edit watch)
    if wants_digest { add_answers(edit digest, history, suspects) }
  }

  if wants_digest { Console.print("digest {digest.digest().hex(16)}") }
  var total = 0s
  for stage, time in watch.totals {
    Log.line("{stage}: {time.ms()} ms")
    total += time
  }

  Log.line("total: {total.ms()} ms")
  0
}

// Each recall has one more staple than the last.
fn pick_suspects(plant: Plant, history: History, number: Int, edit rng: random.Rng) -> List<Text> {
  var suspects = Set<Text>()
  while suspects.size < suspect_count {
    lots = if suspects.size < number - 1 { plant.staples[..] } else { plant.ingredients[..] }
    name = lot_name(lots[rng.below(lots.size)])
    if history.has(name) { suspects.add(name) }
  }

  suspects.into_list()
}

fn pick_failures(flagged: [Str]) -> List<Str> {
  List.filled_by(failure_count, n => flagged[n * flagged.size / failure_count])
}

fn recall(history: History, suspects: [Text], edit watch: Stopwatch) {
  watch.start()
  found = Trace.of(history, suspects)
  watch.lap(:tracing)

  flagged = found.finished_batches(:flagged)
  unverified = found.finished_batches(:unverified)
  clear = found.finished_batches(:clear)
  watch.lap(:listing)

  var suspects_found = 0, steps = 0
  for batch in flagged {
    suspects_found += found.suspects_in(batch).size
    steps += (found.chain_to(batch) else panic("a flagged batch has a chain")).size
  }

  watch.lap(:explaining)
  ingredients = Ancestry.of(history, pick_failures(flagged)).common_ingredients().size
  watch.lap(:ingredients)

  Console.print("{flagged.size} flagged, {unverified.size} unverified, {clear.size} clear")
  Console.print("  {suspects_found} suspects, {steps} steps, {ingredients} common ingredients")
}

fn add_answers(edit digest: Xxh64, history: History, suspects: [Text]) {
  found = Trace.of(history, suspects)
  for verdict in Verdict.all {
    digest.add("{found.finished_batches(verdict)} {found.lots(verdict).size}")
  }

  flagged = found.finished_batches(:flagged)
  for batch in flagged {
    digest.add("{found.suspects_in(batch)} {found.chain_to(batch) else []}")
  }

  for batch in found.finished_batches(:unverified) {
    digest.add("{history.chain_from_gap(batch) else []}")
  }

  ancestry = Ancestry.of(history, pick_failures(flagged))
  digest.add("{ancestry.common_ingredients()} {ancestry.gaps()}")
}
