# lottrace
When a supplier recalls an ingredient, a medicine factory has to know which finished batches may contain it, and which it can still release. This Stet package answers that from the factory's records of mixing, splitting, rework and shared equipment. It traces hundreds of suspect lots through millions of records in seconds, shows the chain that leads to each affected batch, and finds the ingredients that several failed batches have in common.

## From a recall list to the batches put forward
Make a program with `stet new recall tool empty`. In its folder, run `stet add PATH_TO_THIS_FOLDER factory/lottrace`, and save this as src/main.stet:

```stet
import factory/lottrace { Grades, History, Records, Trace }

fn at(hour: Int) -> Moment { Moment.epoch() + 1h * hour }

fn plant() -> History {
  var records = Records.new()
  for lot in ["starch-1", "starch-2"] { records.receive(lot) }
  records.mix(["starch-1"], "A")
  records.split("starch-2", ["B", "C", "D"])
  records.mix(["starch-2", "coating-9"], "E")  // Nobody recorded coating-9's arrival.

  records.use_equipment("dryer", "B", at(4), at(5))
  records.use_equipment("dryer", "C", at(6), at(7))
  records.use_equipment("press", "A", at(8), at(9))
  records.use_equipment("press", "B", at(10), at(11))
  records.clean("press", at(12))
  records.use_equipment("press", "D", at(13), at(14))

  for batch in ["A", "B", "C", "D", "E"] { records.finish(batch) }
  History.of(records)
}

fn report_recall(history: History, recalled: [Str]) {
  unmatched = recalled.filter(lot => not history.has(lot))
  if not unmatched.is_empty() {
    Console.print("unmatched: {unmatched}")
    Console.print("Check these before any sign-off.")
    return
  }

  found = Trace.of(history, recalled)
  grades = Grades.of(found)
  Console.print("put forward: {grades.batches_put_forward()}")
  for batch in found.finished_batches(:flagged) {
    grade = grades.grade(batch) else panic("a flagged batch has a grade")
    Console.print("{batch} is flagged, and graded {grade}")
  }

  for batch in found.finished_batches(:unverified) { Console.print("{batch} is unverified") }
  for gap in history.gaps() { Console.print("{gap}") }
}

fn main() {
  history = plant()
  report_recall(history, ["Starch-1"])  // This is how the supplier spelled it.
  report_recall(history, ["starch-1"])
}
```

Then `stet release && out/main` prints this. The first release takes a minute or two, because it proves the package's claims again.

```text
unmatched: ["Starch-1"]
Check these before any sign-off.
put forward: ["C", "D"]
A is flagged, and graded material
B is flagged, and graded carryover
C is flagged, and graded out_of_order
E is unverified
coating-9 has no record of being received or made
```

The first list is stopped because no record mentions `Starch-1`. Such a name may be one of your lots, spelled differently, and if you drop it, the batches made from that lot can be put forward. So show every unmatched name, and have someone check it. They should correct its spelling, or take it off the list once they know that you never had that lot.

With the corrected list, A is held back because it was made from the suspect, and B because it followed A in the press. C followed B in the dryer, so it's flagged too, but that was before B met A, so it's put forward. D was pressed after a cleaning, and is clear. E is held back because one of its ingredients has no record.

demo/main.stet and demo/grades.stet also show chains and common ingredients. To run one, use `stet build demo/main.stet -o tmp/demo && tmp/demo` in this folder.

## What the answers mean
A trace gives each lot one of three verdicts.

| Verdict | Meaning |
|-|-|
| `flagged` | A recorded chain leads to it from a suspect. |
| `unverified` | It isn't flagged, but a chain leads to it from a *gap*, which is a lot whose source record is missing. Or no record mentions it at all. |
| `clear` | Neither. |

Verdicts ignore the order of time, so on shared equipment one suspect can flag most of a plant. Grades sort the flagged lots by how they were exposed, and change no verdict. For each suspect that leads to a lot, the lot has the first of these that fits, and its own grade is the worst of them.

| Grade, worst first | Meaning |
|-|-|
| `material` | A chain of only mixing, splitting and rework leads to it, or it's the suspect. |
| `carryover` | Some chain to it is possible in order of time. |
| `out_of_order` | Chains lead to it, but none is possible in order of time. |

NOTES.md has the finer rules, such as for times that tie, when a chain is possible, and which chain is shown.

## What to release
Release a batch only if it's `clear`, or if you've graded the trace and it's put forward. A finished batch is put forward if it's `clear`, or if its own grade is `out_of_order` and no gap leads to it.

Don't join the `clear` and `out_of_order` lists yourself. A flagged batch may follow a missing source record too, and neither its verdict nor its grade shows that. If an `out_of_order` finished batch is held back, `history.chain_from_gap(batch)` says why.

The records can't settle these, and each can put forward a bad batch:
- **A lot or a machine is spelled in two ways.** Look at everything in `history.gaps()` before you sign, even a gap that's flagged, since it may be another spelling of a batch on the list. A misspelled machine leaves no gap, so take machines' names from one fixed list.
- **A use is refused.** It isn't recorded, so correct it and enter it again.
- **One clock is slow.** That can turn `carryover` into `out_of_order`, so the machines' clocks must agree.
- **A portion fails.** Suspicion doesn't go back through a split, so name its blend as a suspect too.
- **One of a lot's several source records is lost.** That can't be noticed, so check against the originals that they were all entered.

## The calls
You fill a `Records` with these calls, in any order, and then arrange it with `History.of(records)`.

| Call | What happened |
|-|-|
| `receive(lot)` | An ingredient arrived. |
| `mix(inputs, batch)` | A batch was made from other lots. |
| `split(source, portions)` | A lot was divided. |
| `rework_as(source, new_lot)` | A lot was processed again, under a new name. |
| `rework_into(source, batch)` | Material was added to a batch that has its own source record. |
| `use_equipment(equipment, lot, start, end)` | A lot was in some equipment. It fails if `end` is before `start`. |
| `clean(equipment, time)` | The equipment was cleaned, so it stops carrying suspicion forward. |
| `finish(batch)` | The batch is a finished product. |

One History serves any number of questions. Below, `found` is `Trace.of(history, suspects)`, and `grades` is `Grades.of(found)`. `Trace.of`, `Chains.of` and `Ancestry.of` fail with `UnknownLots` if you name a lot that no record mentions, and its `names` has them all. The other questions accept such a name: it's `unverified`, has no suspects, chain or grade, and isn't put forward.

| Call | Answer |
|-|-|
| `grades.batches_put_forward()` | The batches to sign off, each once, in the order that the records first mention them. |
| `grades.is_put_forward(batch)` | Whether it's on that list. It's false for a lot that isn't finished, or that no record mentions. |
| `found.verdict(lot)` | One lot's verdict. |
| `found.finished_batches(verdict)`, `found.lots(verdict)` | The finished batches, or all lots, with that verdict. |
| `found.suspects_in(lot)` | Every suspect that leads to the lot. |
| `found.chain_to(lot)` | The steps from a suspect. |
| `found.last_step_to(lot)` | Just the last of those, for exporting many long chains. |
| `grades.grade(lot)` | A flagged lot's own grade. Any other lot has none, so that doesn't mean it's clear. |
| `grades.by_suspect(lot)` | Each `suspect` that leads to the lot, with the `grade` for it. |
| `grades.exposed_from(lot)` | For a `carryover`, the earliest time that any possible chain exposes it. |
| `grades.finished_batches(grade)`, `grades.lots(grade)` | The finished batches, or all lots, with that grade. |
| `grades.chain_to(lot)` | A chain that shows its grade: one with no equipment, one that gives the earliest time, or for `out_of_order` the trace's own. |
| `Chains.of(history, source).to(lot)` | The steps from a lot of your choice. |
| `history.gaps()`, `history.chain_from_gap(lot)` | The missing source records, and the steps from one of them. |
| `Ancestry.of(history, failures)` | Its `common_ingredients(at_least: 2)` are those that lead to several failures, and its `gaps()` may hide more. |
| `Ancestry.of(history, failures, down_to: :carryover)` | The same, but a failure only counts for an ingredient that would grade it `material` or `carryover`. `down_to: :material` counts material only. |

## Speed
The package arranges lots in levels by what fed what. Each suspect gets one bit, and threads pass whole words of bits from level to level. `STET_CORES` sets how many threads there are. These times are on four cores, for 10 million records and 500 suspects. To repeat one, build it as in `stet build bench/recalls.stet -o tmp/recalls`.

| Benchmark and arguments | What's timed | Seconds |
|-|-|-:|
| `recalls 10000000` | Adding and arranging the records, and five recalls with all their chains, in 390 MB. | 0.9 |
| `tablets 1700000 5` | Grading a plant whose 1.7 million batches are nearly all flagged, in 1.3 GB. | 1.2 |
| `crowds mixes 5000000` | Grading where each suspect gets to nearly every batch, at a time of its own. | 3 |
| `crowds tangle 5000000` | The same, where each batch is mixed from any lots, earlier or later, and one is pressed before the suspects come. | 210 |

**That tangle is the slowest shape known, at three and a half minutes.** If most of a plant's lots, or their material, were in equipment before the suspects came, grading follows each link once for each suspect. That doesn't need loops: the `mixes` plant takes about 50 seconds if just its last batch was in equipment that early, so one wrong date can cause it.

- A trace takes a bit for each suspect wherever links meet, so 100,000 suspects take 1.2 GB. Grades take two for each suspect at every flagged lot, so they suit hundreds or a few thousand suspects.
- A trace's chain crosses equipment a use at a time. If 20,000 batches follow a suspect with no cleaning, their `chain_to` calls return 200 million steps, and `last_step_to` gives the same chains in 20,000.
- A history with over 2^30 lots or links panics, and grading may if it reaches over 2^28 uses and cleanings.

## What's proved, and what's tested
The claims start from the calls that you make on `Records`, with your own names, and end at the answers that you get. src/diary.stet says what they mean by a recorded chain, a source record and a chain that's possible in order of time, and `stet prove --list-claims` lists them.

**These are proved,** for any records:
- A lot is `flagged` for exactly the suspects from which a recorded chain leads to it. It's `clear` exactly when a record mentions it, and no chain leads to it from a suspect or a reported gap.
- Equipment passes suspicion from lot A to lot B, unless B had left before A entered, or it was cleaned strictly after A left and before B entered.
- A lot's grade, its grade for each suspect and its time of exposure are exactly as described above.
- A batch is put forward exactly when it's finished, and is either `clear`, or `out_of_order` with no chain to it from a reported gap. The list has no repeats, and the answer for one batch always agrees with it.
- The lists by verdict or grade have exactly the lots, or the finished batches, that they should.
- A lot in the records is reported as a `no_record` gap exactly when it has no source record, and as `no_inputs` exactly when it has a mix with no inputs. One whose source records go back to receipts is never reported as `circular`.
- Every flagged lot has an unbroken chain from a suspect, and each step of every chain is in the records. A `material` lot's graded chain has no equipment, and a `carryover`'s is possible and gives its earliest time.
- The common ingredients are exactly the received lots and gaps that enough failures count for, and each is listed with exactly those failures. An Ancestry lists exactly the gaps that any failure counts for.
- Names are the same only if they match byte for byte. A use is refused exactly when it ends before it starts, and a question exactly as described above.

**The proofs stop here:**
- They only know the records that you gave. A batch can be wrongly `clear` if a name is misspelled, or if a use of equipment, a `rework_into` or one of a lot's several source records was lost.
- They're about calls that return, so they don't rule out a panic, a slow call or an endless loop.
- They rely on Stet for threads to give the same result as a plain loop, and on the claims of its libraries.
- The search for circles of lots that were only made from each other isn't proved. So each `History.of` checks that a reported gap leads to every lot that the records give no way to make, and panics if not. Given that check, it's proved that a lot that's `clear` or put forward goes back to receipts, and so does every lot that leads to it.
- Indexes and arithmetic are checked at run time wherever the compiler can't prove them in range, as is that a mask only reads finished levels.

**These are only tested:**
- Tests check which lots are reported as `circular`, among those that don't go back to receipts. None of them can be `clear` or put forward either way, but a slip would change the gaps and the common ingredients.
- They check the order of each list, and that the lists of lots, gaps and ingredients have no repeats.
- They check which chain is shown, that a trace's has the fewest steps, that `last_step_to` gives the end of that one, and that an `out_of_order` lot's is the trace's own.
- They check the counts of lots and of levels, the reasons on an Ancestry's gaps, the names in a refusal, and some of the speeds.

The tests cover the proved rules too. They compare all the answers with slow, plain models, on small random histories and on two of 100,000 lots, and check that histories of millions of records get the same answers on 1, 2, 3 and 8 threads. They also release the example above from a project of its own. Run them with `stet test --scripts`. AGENTS.md says where things are, for anyone who changes the package.
