// Times the package on a made-up factory, and checks its verdict on every lot. The times go to the
// log, and a digest of every answer to standard output, so that runs can be compared.
//
// The argument is about how many records to make.

import lottrace { Ancestry, History, Trace }
import xxh { Xxh64 }
import ../plants/factory { Contents, Factory, lot_name, suspect_count, watched }

// Each batch takes about five records, in each of 50 rounds.
const records_per_batch_in_round = 250
const fewest_records = suspect_count * records_per_batch_in_round

data WrongAnswer { lot: Text }

fn main() -> u8 {
  wanted = Env.args().first()?.to_int() else 0
  if wanted < fewest_records {
    Log.line("usage: bench RECORDS, where that's at least {fewest_records}")
    return 2
  }

  var lap_start = Clock.monotonic()
  Factory { records, record_count, contents, suspects } =
    Factory.run(wanted / records_per_batch_in_round)
  lap("recording", edit lap_start)

  history = History.of(records)
  lap("arranging", edit lap_start)
  Console.print(
    "{record_count} records, {history.lot_count()} lots, {history.level_count()} levels"
  )

  found = Trace.of(history, suspects)
  flagged = found.finished_batches(:flagged)
  lap("tracing", edit lap_start)
  Console.print("{suspects.size} suspects flag {flagged.size} finished batches")

  var digest = Xxh64.new()
  Console.print("their chains have {add_chains(edit digest, found, flagged)} steps")
  lap("chains", edit lap_start)

  ingredients = Ancestry.of(history, flagged.last_items(300)).common_ingredients()
  lap("ingredients", edit lap_start)
  Console.print("{ingredients.size} ingredients are common to several of the last 300")

  for ingredient in ingredients { digest.add("{ingredient}") }
  check_every_lot(edit digest, found, contents, suspects[watched])
  Console.print("digest {digest.digest().hex(16)}")
  0
}

fn lap(stage: Literal, edit start: MonotonicTime) {
  now = Clock.monotonic()
  Log.line("{stage}: {(now - start).ms()} ms")
  start = now
}

// Returns the number of steps.
fn add_chains(edit digest: Xxh64, found: Trace, batches: [Str]) -> Int {
  var step_count = 0
  for lot in batches {
    chain = found.chain_to(lot) else fail WrongAnswer { lot }
    for step in chain { digest.add(step.source) }
    step_count += chain.size
  }

  step_count
}

fn check_every_lot(edit digest: Xxh64, found: Trace, contents: [Contents], watched_lot: Str) {
  for number, expected in contents {
    lot = lot_name(number)
    suspects = found.suspects_in(lot)
    if found.verdict(lot) != expected.verdict() { fail WrongAnswer { lot } }
    if suspects.has(watched_lot) != expected.has_watched { fail WrongAnswer { lot } }
    digest.add("{suspects}")
  }
}
