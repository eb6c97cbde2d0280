# Notes

## Open questions
None.

## Rules that must always hold
1. My batch is flagged for a suspect exactly when a recorded chain leads to it from that suspect, and I can find each step of its chain in the records.
2. Each use of equipment passes suspicion on until a recorded cleaning, never past one, and never to a batch that had left before that use began.
3. A missing source record is reported, and nothing that it leads to is ever called clear or put forward for release.
4. An ingredient is listed for exactly the failures that it leads to. If I choose which grades count, it's listed for exactly those that would have such a grade with it as the only suspect.
5. Every flagged batch has exactly one grade, and no other batch has any. It's material exactly when a chain of material leads to it from a suspect, and out of order exactly when no chain to it is possible in order of time.
6. No batch that's graded material or carryover is ever put forward for release. Every clear finished batch is, and so is every out-of-order one that no gap leads to. When I ask about one batch, the answer agrees with the list.
7. I get the same answers on any number of threads.

## Other rules
- **Names** of lots and equipment are compared exactly, so `Lot-1`, `lot-1` and `lot-1 ` are three lots. Names of lots are trusted: those that were crafted to share a hash get the right answers, but in quadratic time.
- **Suspects.** Any lot can be a suspect, and is then flagged itself, with a chain of no steps. A suspect or a failure that's given twice counts once.
- **Cleanings.** Equipment is clean before its first recorded use. A cleaning only counts if it's strictly after one use ends and strictly before the next starts, so one during a use doesn't clear that use's residue.
- **What a lot leads to.** Lots may feed each other in a loop, as do those whose times in the same equipment overlap or touch, and what reaches one of them reaches them all. For verdicts, a lot is suspect for its whole life: if A leaves the mixer, B follows it, and A later meets a suspect, B is flagged too. Gaps and common ingredients follow the same chains, including through equipment.
- **Gaps.** A source record is a receipt, a mix, a split or a `rework_as`, and if a lot has several, they all count. A lot is a gap if it has none, or has a mix with no inputs, or is on a circle of lots that could only have been made from each other. A loop that has a source record from outside isn't such a circle, even if that source is a gap, and only where 16 or more circles lie on one loop may the lots between them be reported too. A split with no portions is no gap. A gap holds back every batch that it leads to until the record is found, even if no chain from it is possible in order of time.
- **Order of time.** For grades, a suspect is exposed before any recorded time, and mixing, splitting and rework pass on the time of exposure unchanged, even around a loop. A step through equipment is possible only if the giver was exposed no later than the end of each of the two uses. The receiver is then exposed from the latest of the giver's exposure and the two starts. Every pair of uses counts, whatever other uses lie between them.
- **Which chain is shown** depends only on the records and the suspects.
  - A trace's chain has the fewest steps from any suspect, as does one from a gap or from a lot of your choice. Of several that are equally short, it's the one from the suspect that was given first. After that, material comes before equipment, and an earlier record of material before a later one.
  - A mix, a split or a rework is one step. For each piece of equipment, put the uses in order of their starts, and those that tie in the order that they were recorded. Pair each use with just one of those before it: the one that ends last, or the first of those that tie. There's a step from that earlier use's lot to the later one's, unless a cleaning comes between them, and a step back if they overlap or touch. No other two uses make a step. So with L 0-100, S 10-20 and B 15-25, the chain from S to B goes through L, and a chain needn't be from the suspect with the most direct contact.
  - For a grade of material or carryover, the chain is the first that's found by following material downstream, and then the uses in order of their starts. It needn't be the shortest, or name the lots that used the equipment in between.
- **Common ingredients** are received lots and gaps. Intermediates that have their records aren't listed.
- **Lists** of lots are in the order that the records first mention them. Common ingredients are first ranked by how many failures count for them.
