# Reviews

## 2027-01-08, at 99cd662
One bug, in the speed of grading. No wrong answer or panic was found.

### Bug: grading takes two minutes when lots stay for long in several shared rooms
**Input.** Two million lots, and 10 million records. Each lot is in three of 60 rooms, and is still there when the records end, as when a stay with no recorded exit is given today's date. The 500 suspects are spread evenly over time.

```stet
n = 2_000_000
var records = Records.new(), rng = random.new(1)
for i in 0..n {
  records.receive("lot-{i}")
  records.finish("lot-{i}")
  (start, end) = (Moment.epoch() + 1m * i, Moment.epoch() + 1m * n)
  for stage in 0..3 {
    records.use_equipment("room-{stage}-{rng.below(20)}", "lot-{i}", start, end)
  }
}

history = History.of(records)
suspects = List.filled_by(500, s => "lot-{s * n / 500}")
found = Trace.of(history, suspects)
grades = Grades.of(found)
```

**The right answer** comes in seconds. The ticket for grades (9b9e75f) says that "grading millions of records for hundreds of suspects must take seconds". README.md says that a million lots that all overlap take up to about 6 seconds, and that the slowest shape found takes 12 to 17.

**What it did,** on four cores that grade bench/tablets.stet in README.md's 1.1 seconds. The count of each grade was right, and `Trace.of` took under a second every time.

| Change to that input | Seconds in `Grades.of` |
|-|-:|
| None | 118 |
| A million lots | 50 to 56 |
| Each stay lasts a year | 50 |
| A million lots, which each stay 180 days | 19 |
| A million lots, which each stay 30 days | 2.1 |
| A million lots, all in just one room | 1.3 |
| The same records, but the suspects are the first 500 lots | 1.1 |

### For the owner to decide
These follow README.md and NOTES.md, but each puts forward a batch that may be bad. All were run. B is finished. Unless the case says otherwise, S and B are received, and S is the suspect.
1. **Should two spellings of one machine be noticed?** S uses `Mixer` from 0 to 10, and B uses `mixer` from 20 to 30. B is clear, and no gap is reported.
2. **Should a gap that's flagged stop the sign-off?** With the slip `rework_into("S", "b")`, `b` is flagged and reported as a gap, but B is clear. A use by `B ` with a trailing space does the same. A team that signs the list and looks nothing else up never sees that gap.
3. **Should README.md advise filtering a recall list with `history.has`?** That silently drops a suspect that the supplier spells differently, which is the mistake that `UnknownLots` is there to stop. If B is mixed from S, and S is dropped, B is clear.
4. **Should a lot be allowed several source records?** A is received, and B is made by `mix(["A"], "B")` and `mix(["S"], "B")`. If the second record is lost, B is clear and no gap is reported.
5. **Should a split with no portions be reported,** as a mix with no inputs is? `split("S", [])` says that the suspect went somewhere, but not where. No gap is reported, and every other lot is clear.

The two open questions in NOTES.md behave as it says, and both hold the batch back.

### What was tried
- 40,000 random histories, each asked about half filled and again when whole, against a separate model in Python. That covered gaps, verdicts, grades, times, what's put forward, common ingredients, the order of the lists and that each chain is valid. They had loops, ties, doubled and shuffled records, refused uses, the earliest and latest possible times, 63 to 129 suspects, and names that were empty, long, not ASCII or had a NUL. All agreed.
- 478,000 shuffled records with 997 suspects gave the same output on 1, 2, 4, 7 and 64 threads.
- Fourteen shapes with millions of records or lots were timed, among them one huge circle, a million gaps, a million machines, a log with only dates and one in reverse. Apart from the bug above, no stage took over about 15 seconds.
- Loops through 15 to 18 circles, 65,535 to 65,537 levels, and 4.6 GB of names all gave the right counts.
- With just one suspect, the out-of-order chains in `tablets 1700000 5` average 17,000 steps. Going by a sample of 1 in 1,000, `chain_to` for them all would take an hour. That isn't counted as a bug, since README.md warns of long chains and offers `last_step_to`.
