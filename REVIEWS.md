# Reviews

## 2027-01-08, at 99cd662
One bug, in the speed of grading. No wrong answer or panic was found.

### Bug: grading takes two minutes when lots stay for long in several shared rooms
**Input.** Two million lots, and 10 million records. Each lot is in three of 60 rooms, and is still there when the records end, as when a stay with no recorded exit is given today's date. The 500 suspects are spread evenly over time.

```stet
n = 2_000_000
var records = Records.new(), rng = random.new(1)
for i in 0..n {
  records.receive("lot-{i}")
  records.finish("lot-{i}")
  (start, end) = (Moment.epoch() + 1m * i, Moment.epoch() + 1m * n)
  for stage in 0..3 {
    records.use_equipment("room-{stage}-{rng.below(20)}", "lot-{i}", start, end)
  }
}

history = History.of(records)
suspects = List.filled_by(500, s => "lot-{s * n / 500}")
found = Trace.of(history, suspects)
grades = Grades.of(found)
```

**The right answer** comes in seconds. The ticket for grades (9b9e75f) says that "grading millions of records for hundreds of suspects must take seconds". README.md says that a million lots that all overlap take up to about 6 seconds, and that the slowest shape found takes 12 to 17.

**What it did,** on four cores that grade bench/tablets.stet in README.md's 1.1 seconds. The count of each grade was right, and `Trace.of` took under a second every time.

| Change to that input | Seconds in `Grades.of` |
|-|-:|
| None | 118 |
| A million lots | 50 to 56 |
| Each stay lasts a year | 50 |
| A million lots, which each stay 180 days | 19 |
| A million lots, which each stay 30 days | 2.1 |
| A million lots, all in just one room | 1.3 |
| The same records, but the suspects are the first 500 lots | 1.1 |

### For the owner to decide
These follow README.md and NOTES.md, but each puts forward a batch that may be bad. All were run. B is finished. Unless the case says otherwise, S and B are received, and S is the suspect.
1. **Should two spellings of one machine be noticed?** S uses `Mixer` from 0 to 10, and B uses `mixer` from 20 to 30. B is clear, and no gap is reported.
2. **Should a gap that's flagged stop the sign-off?** With the slip `rework_into("S", "b")`, `b` is flagged and reported as a gap, but B is clear. A use by `B ` with a trailing space does the same. A team that signs the list and looks nothing else up never sees that gap.
3. **Should README.md advise filtering a recall list with `history.has`?** That silently drops a suspect that the supplier spells differently, which is the mistake that `UnknownLots` is there to stop. If B is mixed from S, and S is dropped, B is clear.
4. **Should a lot be allowed several source records?** A is received, and B is made by `mix(["A"], "B")` and `mix(["S"], "B")`. If the second record is lost, B is clear and no gap is reported.
5. **Should a split with no portions be reported,** as a mix with no inputs is? `split("S", [])` says that the suspect went somewhere, but not where. No gap is reported, and every other lot is clear.

The two open questions in NOTES.md behave as it says, and both hold the batch back.

### What was tried
- 40,000 random histories, each asked about half filled and again when whole, against a separate model in Python. That covered gaps, verdicts, grades, times, what's put forward, common ingredients, the order of the lists and that each chain is valid. They had loops, ties, doubled and shuffled records, refused uses, the earliest and latest possible times, 63 to 129 suspects, and names that were empty, long, not ASCII or had a NUL. All agreed.
- 478,000 shuffled records with 997 suspects gave the same output on 1, 2, 4, 7 and 64 threads.
- Fourteen shapes with millions of records or lots were timed, among them one huge circle, a million gaps, a million machines, a log with only dates and one in reverse. Apart from the bug above, no stage took over about 15 seconds.
- Loops through 15 to 18 circles, 65,535 to 65,537 levels, and 4.6 GB of names all gave the right counts.
- With just one suspect, the out-of-order chains in `tablets 1700000 5` average 17,000 steps. Going by a sample of 1 in 1,000, `chain_to` for them all would take an hour. That isn't counted as a bug, since README.md warns of long chains and offers `last_step_to`.

## 2027-01-08, a second review, at 1fbbde0
Three bugs, worst first. No wrong verdict, grade or list was found, and no panic.

### Bug 1: a program that imports the package can't be released
**Input.** Make a project outside this one with `stet new caller tool`, and empty its src/ and test/. Run `stet add PATH_TO_THIS_FOLDER factory/lottrace`, as README.md says. Save README.md's first example as src/main.stet, and run `stet check --fix` and `stet release`.

**The right answer** is a program in out/. SPEC.md asks for "a package that other programs import", and a release is how a Stet program ships. The example has no claims of its own.

**What it did.** It exited with 1, and built nothing:

```
release: FAILED: 2 claims aren't proved (deps/factory.lottrace/src/equipment.stet:113, deps/factory.lottrace/src/proofs/history.stet:146).
```

Its messages point to src/proofs/chains.stet:40 and src/proofs/logbook.stet:124, and say that 136 more claims are held up. The caller's `stet prove` and `stet release --thorough` fail in the same way, as does the release of a second caller that uses grades. `stet build` works, and its program gives the right answers.

The gate doesn't see this. Inside the package, `stet prove --thorough` and `stet release demo/main.stet` both pass, and so does the caller's `stet prove deps`. So the toolchain may share the blame.

### Bug 2: grades and common ingredients take minutes on ordinary mixes
This needs no long stays, as the first review's bug does, and no loop or overlap either.

**Input.** Five million lots, and 10 million records, in order of time. Each batch is mixed from 2 to 8 recent lots. Each of 500 suspects is in a sampling booth just before one of the first ingredients.

```stet
(n, window) = (5_000_000, 10_000)
var records = Records.new(), rng = random.new(1)
for i in 0..1000 { records.receive("lot-{i}") }
for i in 1000..n {
  inputs = List.filled_by(rng.between(2, 8), _ => "lot-{i - 1 - rng.below(min(i, window))}")
  records.mix(inputs, "lot-{i}")
  records.finish("lot-{i}")
}

for s in 0..500 {
  start = Moment.epoch() + 1h * s
  records.receive("x-{s}")
  (first, second) = ("x-{s}", "lot-{s}")
  records.use_equipment("booth", first, start, start + 10m)
  records.use_equipment("booth", second, start + 20m, start + 30m)
  records.clean("booth", start + 40m)
}

history = History.of(records)
suspects = List.filled_by(500, s => "x-{s}")
found = Trace.of(history, suspects)
grades = Grades.of(found)
```

**The right answer** comes in seconds, as the ticket for grades (9b9e75f) says. README.md warns that grading may follow each link once for each suspect, but gives 12 to 17 seconds for the slowest shape found.

**What it did,** on four cores that grade bench/tablets.stet in 0.7 seconds. Every flagged batch had the right grade, and `Trace.of` took at most 4 seconds.

| Change to that input | Seconds in `Grades.of` |
|-|-:|
| None | 81 |
| `window` is 100,000 | 161 |
| `window` is `n` | 286 |
| Two million lots | 32 |
| `rework_into("x-{s}", "lot-{s}")` in place of the booth, which flags the same batches | 7 |

`Ancestry.of` is slow too, with 300 failures and `down_to: :carryover`:

| Input | Seconds | Without `down_to` |
|-|-:|-:|
| As above, but `(first, second) = ("lot-{n - 1 - s}", "x-{s}")`. The failures are x-0 to x-299. | 65 | 1.5 |
| The first review's rooms, with a million lots, where lot i stays from minute 0 to minute i. The failures are spread evenly. | 45 | 0.13 |
| The same, with two million lots | 96 | not timed |

### Bug 3, a small one: a trace's chain goes through a lot that wasn't in between
**Input.** S, L and B are received. L, S and B are in the oven together from 0 to 10, and their uses are recorded in that order. The suspects are S and L, in that order.

**The right answer** to `found.chain_to("B")` is "S shared oven with B". Both suspects are one step away, with no use in between, and NOTES.md gives such a tie to the suspect that was given first.

**What it did.** It gave "L shared oven with B". If S's use is recorded first, it gives the right chain. With S as the only suspect, it gave "S shared oven with L, L shared oven with B", and so did `Chains.of`.

It needs no tie. With L 0-100, S 10-20 and B 15-25, the chain from S again goes through L. If a suspect T is given before S and is two mixes from B, the chain is then from T, though S is nearer. The tickets say that today's chains stay as they are, so the owner may prefer to reword NOTES.md.

### For the owner to decide
These follow README.md and NOTES.md, but each puts forward a batch that may be bad. All were run. B is finished. Unless the case says otherwise, S, A and B are received, and S is the suspect.
1. **Should a refused use leave a gap?** S is in the mixer from 23:00 to 01:00, but both times are entered with one date, so the use is refused. B follows at 02:00. A caller that logs the refusal and goes on gets B as clear, and no gap, though the package was told that S was in that mixer.
2. **Should times that contradict each other be reported,** now that out of order means release? Dryer: S 40-50, A 60-70. A is split into P. Press: P 80-90, B 100-110. B is carryover. If the press's clock is an hour slow, P seems to be pressed before A was dried, and B is out of order and put forward.
3. **Should a suspect's fellow portions be held?** C is mixed from A, and split into B and F. F is the suspect, as it would be after failing a test. B is clear, though it's the same blend. README.md doesn't say to name the blend as the suspect too.

### What was tried
- The package was used from a separate project, where README.md's examples and both demos build and run as they should. There a `SuspectGrade` or an `Ingredient` can't be interpolated whole, as bench/tablets.stet does, but its fields can.
- One history of about 300,000 records gave the same answers in a plain build and a development build, from six tasks at once, in a canceled task, and after 34 calls were stopped midway by limits on time or memory.
- Ten patterns of names, such as padded serial numbers of 8 to 24 bytes, bar codes and Chinese, were each tried with 4 million lots and 300,000 machines. One mix had 4 million inputs, and one split 2 million portions. The counts were right, in under 3 seconds each.
- bench/plant.stet's 10 million records were graded, and asked for common ingredients down to each grade, with a cleaning after 9 uses in 10, after 2 in 10, and never, the last of them shuffled. No stage took over about 6 seconds. Nor did any on a line of 2.5 million batches that each feed the next, in order or shuffled.
- `Ancestry.of` was given no failures, a repeated one and one that's itself an ingredient, with `at_least` as 0 and as 2^50.
