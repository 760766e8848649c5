# Notes

## Open questions
- **Do the limits suit this workshop's kiln?** The brief gives no numbers, so those for a gap, a jump, a stuck probe, a hold and a lag are guesses. The riskiest is that an unchanging reading means a stuck probe: one that reports whole degrees could be set aside during a very steady hold.
- **Is one probe on each shelf, and one firing at a time, enough?** Both are assumed. A second kiln needs a second server.
- **Is the workshop's network trusted?** It's assumed to be. Anyone who can reach the probes' port can send a reading under a probe's name.

## Rules that must always hold
1. A shelf's heatwork never goes down as a firing goes on.
2. A long gap in a shelf's readings gives a range of heatwork, and never a guess that looks exact.
3. A long gap is never counted as a steady hold.
4. A probe that sticks or jumps is named, and is left out of the comparison between shelves.
5. A shelf is only said to lag if it's behind whatever happened in the gaps.
6. A reading that was acknowledged is never lost, and one that arrives twice counts once.
