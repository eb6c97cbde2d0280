# Notes

## Open questions
Where the spec is silent, the package takes the reading that can't release a bad batch.

- **Does a cleaning count if it has the same time as a use?** No. It has to be strictly after one use ends and strictly before the next starts, since a tie doesn't say which came first. A log that only has dates will therefore flag more than one that has times.
- **Is a lot suspect before the moment that it was reached?** Yes. Only equipment records have times, so a lot is one thing for its whole life. If A leaves the mixer, B follows it, and A later meets a suspect in the dryer, B is flagged too. That's so even if A meets the suspect back in the same mixer, after a cleaning. To clear B, mixing, splitting and rework would need times as well.
- **Is equipment clean before its first recorded use?** It's taken to be.
- **Should a chain cross equipment in one step?** It takes a step for each use, so it may name lots that were there in between, and those steps count toward which suspect is nearest. One step would keep chains short on equipment that's seldom cleaned, but wouldn't show those lots.
- **Can the names of lots be trusted?** They're taken to be the factory's own. Names that were crafted to share a hash get the right answers, but in quadratic time. A secret hash would stop that, and callers would have to supply its key.

## Rules that must always hold
1. If a recorded chain leads from a suspect to my batch, the batch is flagged for that suspect, and otherwise it isn't.
2. Each use of equipment passes suspicion on until a recorded cleaning, never past one, and never to a batch that had left before that use began.
3. A missing source record is reported, and nothing that it leads to is ever called clear.
4. Every flagged batch has a chain from a suspect, and I can find each step of it in the records.
5. An ingredient is listed for exactly the failures that it leads to.
6. I get the same answers on any number of threads.

## Other rules
- Names are compared exactly, so `Lot-1`, `lot-1` and `lot-1 ` are three lots. The same goes for equipment.
- A source record is a receipt, a mix, a split or a `rework_as`. If a lot has several, they all count, and losing just one of them can't be noticed.
- A lot is a gap if it has no source record, or a mix with no inputs, or if it's on a circle of lots that could only have been made from each other. A loop that has a source record from outside isn't such a circle, even if that source is a gap. Only where 16 or more circles lie on one loop may the lots between them be reported too.
- Lots may feed each other in a loop, and what reaches one of them reaches them all.
- Lots whose times in the same equipment overlap or touch reach each other, in both directions.
- A cleaning during a use doesn't clear that use's residue.
- Gaps and common ingredients follow the same chains as suspects do, including through equipment.
- A suspect is itself flagged, with a chain of no steps. Any lot can be a suspect, and one that's given twice counts once, as does a failure.
- Of several equally short chains, a lot gets the one from the suspect that was given first. After that, material comes before equipment, and an earlier record of material before a later one.
- A common ingredient is a received lot or a gap. Intermediates that have their records aren't listed.
- Lists of lots are in the order that the records first mention them. Common ingredients are first ranked by how many failures they lead to.
