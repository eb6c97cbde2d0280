# lottrace
A Stet package that tells a factory's release team which finished batches contain anything from a suspect lot. It takes records of mixing, splitting, rework and shared equipment, and arranges them in levels by what fed what. Each suspect gets one bit, and threads pass whole words of bits from level to level, so hundreds of suspects are traced at once.

## Using it
Add it to your program with `stet add PATH_TO_THIS_FOLDER factory/lottrace`.

```stet
import factory/lottrace { History, Records, Trace }

fn main() {
  var records = Records.new()
  records.receive("starch-1")
  records.receive("aspirin-1")
  records.mix(["starch-1", "aspirin-1"], "tablets-A")
  records.mix(["starch-2", "aspirin-1"], "tablets-B")
  records.finish("tablets-A")
  records.finish("tablets-B")

  history = History.of(records)
  found = Trace.of(history, ["starch-1"])
  Console.print("{found.finished_batches(:flagged)}")  // ["tablets-A"]
  Console.print("{found.finished_batches(:unverified)}")  // ["tablets-B"]
  Console.print("{found.finished_batches(:clear)}")  // []
  for gap in history.gaps() { Console.print("{gap}") }  // starch-2 has no record of being …
}
```

Release a batch only if it's `clear`, or if you've graded the trace and it's [put forward](#what-to-release). These are the verdicts:

| Verdict | Meaning |
|-|-|
| `flagged` | A recorded chain leads to it from a suspect. |
| `unverified` | It isn't flagged, but a chain leads to it from a *gap*, which is a lot whose source record is missing. Or no record mentions it at all. |
| `clear` | Neither. |

demo/main.stet also shows equipment, chains and common ingredients. Run it with `stet build demo/main.stet -o tmp/demo && tmp/demo`.

### Records
They may come in any order. NOTES.md has the finer rules, such as for times that tie.

| Call | What happened |
|-|-|
| `receive(lot)` | An ingredient arrived. |
| `mix(inputs, batch)` | A batch was made from other lots. |
| `split(source, portions)` | A lot was divided. |
| `rework_as(source, new_lot)` | A lot was processed again, under a new name. |
| `rework_into(source, batch)` | Material was added to a batch that has its own source record. |
| `use_equipment(equipment, lot, start, end)` | A lot was in some equipment. It fails if `end` is before `start`. |
| `clean(equipment, time)` | The equipment was cleaned, so it stops carrying suspicion forward. |
| `finish(batch)` | The batch is a finished product. |

### Questions
One History serves any number of them. `Trace.of`, `Chains.of` and `Ancestry.of` fail with `UnknownLots` if you name a lot that no record mentions, and its `names` has them all.

| Call | Answer |
|-|-|
| `found.verdict(lot)` | One lot's verdict. |
| `found.finished_batches(verdict)`, `found.lots(verdict)` | The finished batches, or all lots, with that verdict. |
| `found.suspects_in(lot)` | Every suspect that leads to the lot. |
| `found.chain_to(lot)` | The steps from a suspect. NOTES.md says which, and how steps are counted where uses overlap. |
| `found.last_step_to(lot)` | Just the last of those, for exporting many long chains. |
| `Chains.of(history, source).to(lot)` | The steps from a lot of your choice. |
| `history.gaps()`, `history.chain_from_gap(lot)` | The missing source records, and the steps from one of them. |
| `Ancestry.of(history, failures)` | Its `common_ingredients(at_least: 2)` are those that lead to several failures, and its `gaps()` may hide more. |

### Recall lists
A name on a supplier's list that no record mentions may be one of your lots, spelled differently. If you drop it, the batches made from that lot can be put forward. So show every unmatched name, as demo/recall.stet does:

```stet
fn report_recall(history: History, recalled: [Str]) {
  unmatched = recalled.filter(lot => not history.has(lot))
  if not unmatched.is_empty() {
    Console.print("unmatched: {unmatched}")
    Console.print("Check these before any sign-off.")
    return
  }

  found = Trace.of(history, recalled)
  grades = Grades.of(found)
  Console.print("put forward: {grades.batches_put_forward()}")
}
```

Have someone check each one. Correct its spelling, or take it off the list once they know that you never had that lot, and run it again.

### Grades
Verdicts ignore the order of time, so on shared equipment one suspect can flag most of a plant. Grades sort the flagged lots by how they were exposed. They change no verdict.

```stet
grades = Grades.of(found)  // Import Grades along with Trace.
for batch in grades.finished_batches(:carryover) {
  since = grades.exposed_from(batch) else panic("a carryover has a time")
  Console.print("{batch} may have been exposed from {since}")
}
```

demo/grades.stet is a whole example. Run it with `stet build demo/grades.stet -o tmp/grades && tmp/grades`.

For each suspect that leads to a lot, the lot has the first of these that fits. Its own grade is the worst of them. NOTES.md says when a chain is possible.

| Grade, worst first | Meaning |
|-|-|
| `material` | A chain of only mixing, splitting and rework leads to it, or it's the suspect. |
| `carryover` | Some chain to it is possible in order of time. |
| `out_of_order` | Chains lead to it, but none is possible in order of time. |

| Call | Answer |
|-|-|
| `grades.grade(lot)` | A flagged lot's own grade. Any other lot has none, so that doesn't mean it's clear. |
| `grades.by_suspect(lot)` | Each `suspect` that leads to the lot, with the `grade` for it. |
| `grades.exposed_from(lot)` | For a `carryover`, the earliest time that any possible chain exposes it. |
| `grades.finished_batches(grade)`, `grades.lots(grade)` | The finished batches, or all lots, with that grade. |
| `grades.chain_to(lot)` | A chain that shows its grade: one with no equipment, one that gives the earliest time, or for `out_of_order` the trace's own. |
| `Ancestry.of(history, failures, down_to: :carryover)` | The same questions as before, but a failure only counts for an ingredient that would grade it `material` or `carryover`. `down_to: :material` counts material only. |

### What to release
A flag that's only out of order is no reason to hold a batch back. So a finished batch is put forward for release if it's `clear`, or if its own grade is `out_of_order` and no gap leads to it.

| Call | Answer |
|-|-|
| `grades.batches_put_forward()` | The batches to sign off, each once, in the order that the records first mention them. |
| `grades.is_put_forward(batch)` | Whether it's on that list. It's false for a lot that isn't finished, or that no record mentions. |

Don't join the `clear` and `out_of_order` lists yourself. A flagged batch may follow a missing source record too, and neither its verdict nor its grade shows that. If an `out_of_order` finished batch is held back, `history.chain_from_gap(batch)` says why.

The records can't settle these, and each can put forward a bad batch:
- **A lot or a machine is spelled in two ways.** Look at everything in `history.gaps()` before you sign, even a gap that's flagged, since it may be another spelling of a batch on the list. A misspelled machine leaves no gap, so take machines' names from one fixed list.
- **A use is refused.** It isn't recorded, so correct it and enter it again.
- **One clock is slow.** That can turn `carryover` into `out_of_order`, so the machines' clocks must agree.
- **A portion fails.** Suspicion doesn't go back through a split, so name its blend as a suspect too.
- **One of a lot's several source records is lost.** That can't be noticed, so check against the originals that they were all entered.

## Speed
`stet build bench/recalls.stet -o tmp/recalls && tmp/recalls 10000000` makes up 10 million records about 5 million lots, and runs five recalls of 500 suspects, which flag 40,000 to 280,000 finished batches each. On four cores, it takes 390 MB and about:

| Stage | Milliseconds |
|-|-:|
| Adding the records | 510 |
| Arranging them, and listing the gaps | 130 |
| Five traces | 50 |
| Listing their finished batches under each verdict | 30 |
| The suspects and chain of each flagged batch, with 7 million steps in all | 190 |
| Finding the ingredients common to 300 failures, five times | 15 |

That's 0.9 seconds, or 1.5 on one core. With 40 million records it's 3.4 seconds, in 1.4 GB. bench/main.stet times a deeper history, with longer chains.

`stet build bench/tablets.stet -o tmp/tablets && tmp/tablets 1700000 5` makes up 10 million records of a plant whose 500 suspects flag nearly all of its 1.7 million batches. Grading them takes 1.2 seconds, or 1.3 if nothing is ever cleaned, and counting 300 failures down to a grade takes about one. Listing the batches to put forward takes about 15 milliseconds, and asking about all of them one at a time about 100, much as for grades. The run takes 1.3 GB.

bench/crowds.stet makes up plants where each of 500 suspects gets to nearly every lot, at a time of its own. Its `_back` shapes count 300 failures down to `carryover` instead.

| Arguments | Plant | Seconds |
|-|-|-:|
| `mixes 5000000`, `mixes_back 5000000` | Each batch is mixed from 2 to 8 recent lots. | 3, 4 |
| `rooms 2000000`, `rooms_back 1000000` | The lots all stay together in 60 rooms. | 2, 1 |
| `tangle 5000000` | Each batch is mixed from 2 to 8 of all the lots, earlier or later. One is pressed before the suspects come. | 210 |

**That tangle of 10 million records is the slowest shape known, at three and a half minutes.** Suspects that come at different times wait for each other until some use of equipment ends, and then only go as far as the lots that have been in equipment, or whose material has. Where that's most of the plant, grading follows each link once for each suspect, so more links would take longer still. It doesn't need loops. Those mixes take about 50 seconds if the last batch was in equipment before the suspects came, and mixes of any earlier lots take 170 if every batch was. The rooms take 12 if each stay lasts a year, and 31 if each lot also goes through a press.

- Threads look up names, arrange the history, pass the masks and fill the lists. `STET_CORES` sets how many there are.
- Records are filed about 70,000 at a time, so now and then a call that adds one takes a few milliseconds, or longer if the table of names has to grow.
- A question without grades only visits the lots that it reaches, apart from a bit for each lot in the history. A trace takes about 50 bytes for each, and a bit for each suspect at every suspect and wherever several links meet. So 100,000 suspects, or as many failures, take 1.2 GB.
- A history keeps the times of all uses and cleanings, packed to about a third of their size. Each `Grades.of` reads through them, as does an Ancestry that's down to `material` or `carryover`. Grades keep two bits for each suspect at every flagged lot, so they suit hundreds or a few thousand suspects.
- A trace's chain crosses equipment a use at a time. If 20,000 batches follow a suspect with no cleaning, their `chain_to` calls return 200 million steps, in 6 seconds. `last_step_to` gives the same chains in 20,000.
- Names of up to 23 bytes are quickest, as is asking about flagged batches in the order that they're listed.
- A history with over 2^30 lots or links panics, and grading may if it reaches over 2^28 uses and cleanings.

## What's proved, and what's tested
The claims start from the calls that you make on `Records`, with your own names, and end at the answers that you get. src/diary.stet says what they mean by a recorded chain, a source record and a chain that's possible in order of time, and `stet prove --list-claims` lists them.

**Proved,** for any records:
- A lot is `flagged` exactly when a recorded chain leads to it from a suspect, and `suspects_in` gives exactly those suspects.
- Equipment passes suspicion from lot A to lot B, unless B had left before A entered, or it was cleaned after A left and before B entered. A cleaning at the very moment that A left or B entered doesn't count.
- A lot is `clear` exactly when a record mentions it, and no chain leads to it from a suspect or a reported gap. The lists have exactly the lots, or the finished batches, that have each verdict.
- A lot in the records is reported as a `no_record` gap exactly when it has no source record: no receipt, and no mix, split or `rework_as` that made it. It's a `no_inputs` gap exactly when it has a mix with no inputs. A lot whose source records go back to receipts is never reported as `circular`.
- Every flagged lot has an unbroken chain from a suspect, and each of its steps is in the records. The same goes for the chains from a gap, and from a lot of your choice.
- A lot has a grade exactly when it's flagged. It's `material` exactly when a chain of material leads to it from a suspect, and `out_of_order` exactly when it's flagged and no chain to it is possible in order of time. The lists have exactly the lots, or the finished batches, that have each grade.
- `by_suspect` gives exactly the suspects that lead to a lot, each with the grade for that suspect alone.
- `exposed_from` gives a time for every `carryover` lot and no other, and it's the earliest that any possible chain exposes that lot.
- Every graded lot has an unbroken chain from a suspect, with each step in the records. For `material` it has no step through equipment, and for `carryover` it's possible and gives that earliest time.
- A batch is put forward exactly when it's finished, and is either `clear`, or `out_of_order` with no chain to it from a reported gap. So none is `material` or `carryover` for any suspect. The list has no repeats, and the answer for one batch always agrees with it.
- The common ingredients are exactly the received lots and gaps that lead to at least as many failures as you ask for, and each is listed with exactly the failures that it leads to. An Ancestry lists exactly the gaps that lead to a failure. With `down_to`, a failure only counts if that ingredient or gap, as the only suspect, would give it that grade or a worse one.
- Two lots, or two pieces of equipment, are taken for one exactly when their names are the same, byte for byte.
- Each of a lot's inputs is in an earlier level, or else in the same level and on the same loop.
- `Trace.of`, `Chains.of` and `Ancestry.of` fail exactly when you name a lot that no record mentions. The other questions accept such a name: it's `unverified`, has no suspects, chain or grade, and isn't put forward.
- A use of equipment is refused exactly when it ends before it starts.

**Where the proofs stop:**
- They only know the records that you gave. A batch can be wrongly `clear` if a name is misspelled, or if a use of equipment, a `rework_into` or one of a lot's several source records was lost.
- They're about calls that return, so they don't rule out a panic, a slow call or an endless loop.
- They rely on Stet for threads to give the same result as a plain loop, and on the claims of its libraries.

**Checked at run time,** with a panic if it's false:
- A reported gap leads to every lot that the records give no way to make. Each `History.of` checks this, because the search for circles of lots that were only made from each other isn't proved. Given that check, it's proved that a lot that's `clear` or put forward goes back to receipts through source records, and so does every lot that leads to it.
- A mask only reads the masks of levels that are finished.
- Indexes and arithmetic are in range, wherever the compiler can't prove that.

**Only tested:**
- Which lots are reported as `circular`, among those that don't go back to receipts. None of them can be `clear` or put forward either way, but a slip would change the gaps and the common ingredients.
- The order of each list, and that the lists of lots by verdict or grade, of gaps and of ingredients have no repeats.
- That a chain has the fewest steps, as NOTES.md counts them, which of several is chosen, and that `last_step_to` gives the end of that same one.
- That an `out_of_order` lot's chain is the same one as the trace's, and which of several chains shows another grade.
- The counts of lots and of levels, the reasons on an Ancestry's gaps, and the names in a refusal.

The tests check the proved rules too:
- All the answers are compared with a plain model, on small random histories full of loops, ties and names with the same hash. A plain version checks the choice among equally short chains.
- The circular gaps of a few lots are compared with a search of every group of them.
- Two histories of 100,000 lots, which are shuffled, tangled and oddly named, are compared with a reference on 1, 2, 3 and 8 threads.
- On 10 million records, a digest of the answers has to match that of the package's first version.
- On 3 million records, every verdict is compared with what the generator put in that lot, and the answers have to match on 1, 2, 3 and 8 threads.
- A tablet plant's 3 million records are graded on 1, 3 and 8 threads, and the counts, the batches put forward and a sample of the answers have to match.
- The crowded mixes and rooms are run at full size, with a limit on their time. On smaller plants that are drawn at random, 64 suspects or failures may take at most three times as long as one.
- The first example above is released from a project of its own. slow/every_question.sh does the same for a program that asks every question, but has to be run by hand.
- Very deep, wide and looping histories are traced and graded with half a million lots each, also by several threads at once.
