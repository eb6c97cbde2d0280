# Notes

## Open questions
Where the spec is silent, the package takes the reading that can't release a bad batch.

- **Does a cleaning count if it has the same time as a use?** No. It has to be strictly after one use ends and strictly before the next starts, since a tie doesn't say which came first. A log that only has dates will therefore flag more than one that has times.
- **Is a lot suspect before the moment that it was reached?** Yes. Only equipment records have times, so a lot is one thing for its whole life. If A leaves the mixer, B follows it, and A later meets a suspect in the dryer, B is flagged too.
- **Is equipment clean before its first recorded use?** It's taken to be.

## Rules that must always hold
1. If a recorded chain leads from a suspect to my batch, the batch is flagged for that suspect, and otherwise it isn't.
2. Equipment passes suspicion on until a recorded cleaning, never past one, and never to a batch that had already left it.
3. A missing source record is reported, and nothing that it leads to is ever called clear.
4. Every flagged batch has a chain from a suspect, and I can find each step of it in the records.
5. An ingredient is listed for exactly the failures that it leads to.
6. I get the same answers on any number of threads.

## Other rules
