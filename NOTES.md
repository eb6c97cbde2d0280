# Notes

## Open questions
None.

## Rules that must always hold
1. If a recorded chain leads from a suspect to my batch, the batch is flagged for that suspect, and otherwise it isn't.
2. Each use of equipment passes suspicion on until a recorded cleaning, never past one, and never to a batch that had left before that use began.
3. A missing source record is reported, and nothing that it leads to is ever called clear or put forward for release.
4. Every flagged batch has a chain from a suspect, and I can find each step of it in the records.
5. An ingredient is listed for exactly the failures that it leads to. If I choose which grades count, it's listed for exactly those that would have such a grade with it as the only suspect.
6. I get the same answers on any number of threads.
7. Every flagged batch has exactly one grade, no other batch has any, and grading changes no verdict.
8. My batch is graded material exactly when a chain of material leads to it from a suspect, and out of order exactly when it's flagged and no chain to it is possible in order of time.
9. No batch that's graded material or carryover is ever put forward for release. Every clear finished batch is, and so is every out-of-order one that no gap leads to.
10. When I ask whether one batch is put forward, the answer always agrees with the list.

## Other rules
- A cleaning only counts if it's strictly after one use ends and strictly before the next starts.
- Equipment is clean before its first recorded use.
- For verdicts, a lot is suspect for its whole life. If A leaves the mixer, B follows it, and A later meets a suspect, B is flagged too.
- A trace's chain has the fewest steps from any suspect, as the next rule counts them. So does a chain from a gap, or from a lot of your choice. It may go through a lot that wasn't in between, and so needn't be from the suspect with the most direct contact.
- A mix, a split or a rework is one step. For each piece of equipment, put the uses in order of their starts, and those that tie in the order that they were recorded. Pair each use with just one of those before it: the one that ends last, or the first of those that tie. There's a step from that earlier use's lot to the later one's, unless a cleaning comes between them, and a step back if they overlap or touch. No other two uses make a step, even if they overlap. So with L 0-100, S 10-20 and B 15-25, both S and B are paired with L, and the chain from S to B is S to L, and then L to B.
- Names of lots are trusted. Names that were crafted to share a hash get the right answers, but in quadratic time.
- Names are compared exactly, so `Lot-1`, `lot-1` and `lot-1 ` are three lots. The same goes for equipment.
- A source record is a receipt, a mix, a split or a `rework_as`. If a lot has several, they all count, and losing just one of them can't be noticed.
- A lot is a gap if it has no source record, or a mix with no inputs, or if it's on a circle of lots that could only have been made from each other. A loop that has a source record from outside isn't such a circle, even if that source is a gap. Only where 16 or more circles lie on one loop may the lots between them be reported too.
- A split with no portions is no gap. A portion that turns up without a source record is one.
- A gap holds back every batch that it leads to, even if no chain from that gap is possible in order of time. The remedy is to find the record.
- Lots may feed each other in a loop, and what reaches one of them reaches them all.
- Lots whose times in the same equipment overlap or touch reach each other, in both directions.
- A cleaning during a use doesn't clear that use's residue.
- Gaps and common ingredients follow the same chains as suspects do, including through equipment.
- A suspect is itself flagged, with a chain of no steps. Any lot can be a suspect, and one that's given twice counts once, as does a failure.
- Of several equally short chains, a lot gets the one from the suspect that was given first. After that, material comes before equipment, and an earlier record of material before a later one.
- A common ingredient is a received lot or a gap. Intermediates that have their records aren't listed.
- Lists of lots are in the order that the records first mention them. Common ingredients are first ranked by how many failures count for them.
- For grades, a suspect is exposed before any recorded time, and mixing, splitting and rework pass on the time of exposure unchanged, even around a loop.
- A step through equipment is possible in order of time only if the giver was exposed no later than the end of each of the two uses. The receiver is then exposed from the latest of the giver's exposure and the two starts. Every pair of uses counts, whatever other uses lie between them.
- Of several chains that would show a grade of material or carryover, a lot gets the first that's found by following material downstream, and then the uses in order of their starts. That depends only on the records and the suspects. It needn't be the shortest, or name the lots that used the equipment in between.
