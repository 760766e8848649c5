# Notes

## Open questions
- **Do the limits suit this workshop's kiln?** The brief gives no numbers, so those for a gap, a jump, a stuck probe, a hold and a lag are guesses. The riskiest is that an unchanging reading means a stuck probe: one that reports whole degrees could be set aside during a very steady hold, or late in a slow cooling.
- **Is one probe on each shelf, and one firing at a time, enough?** Both are assumed. A second kiln needs a second server.
- **Is the workshop's network trusted?** It's assumed to be. Anyone who can reach the probes' port can send a reading under a probe's name.

## Rules that must always hold
1. A shelf's heatwork never goes down as a firing goes on.
2. A long gap in a shelf's readings gives a range of heatwork, and never a guess that looks exact.
3. A long gap is never counted as a steady hold, and no hold on a shelf has 5-minute means more than 30 °C apart.
4. A probe that sticks or jumps is named, and is left out of the comparison between shelves.
5. A shelf is only said to lag if it's behind whatever happened in the gaps.
6. A reading that was acknowledged is never lost, and one that arrives twice counts once.

## Other rules
- A failed probe stays failed for the rest of the firing, even after a single bad reading. Its shelf keeps its heatwork, and rejoins the comparison when a spare takes over.
- A spare's first reading is checked for a jump against the shelf's last trusted one.
- In a lit kiln, a repeated reading isn't counted until the probe moves again, so a shelf's figures can be 15 minutes old. Waiting repeats are dropped if the probe fails or is replaced, and counted if the firing is finished.
- A gap counts as 2 minutes toward the 15 that make a probe stuck.
- A gap gets its range when the next reading ends it. Until then, and for good if none comes, the shelf's heatwork is as of its last trusted reading.
- Where the curve is level, as in a cold kiln, both ends of a gap's range are the same. The gap still shows in the status and the stages.
- If a shelf's first reading comes over 2 minutes after the start, that's a gap from 0 °C.
- Stages and comparisons go by whole 5-minute periods since the start. A hold is only recognized once it has lasted long enough, and a slow climb or cooling once it has gone far enough, so the newest stages can be renamed.
- A slow climb or cooling counts its 30 °C together with any faster part of it, and across a gap. The means miss some minutes at each end, so one that's a little short of 30 °C can count too, or as little as 20 °C if it's fast.
- The kiln's stage is that of most of the shelves that had readings, and it has a gap only when none did. A tie goes to a climb, and then to cooling.
- A shelf whose trusted readings end over 20 minutes before the furthest shelf's is left out of both comparisons.
- A shelf is behind or ahead of the favorite's if either has less than 90% of the other's heatwork. Shelves are matched by name.
- A firing keeps the curve that it started with, and can only be compared with one whose curve has the same points.
- Neither the favorite nor the burning firing can be forgotten. After the latest firing is forgotten, a question has to name its firing.
- Readings are rounded to hundredths of a degree. Exact heatwork is shown rounded down, and a range is rounded outward.
- A firing has at most 64 shelves, and at most 256 of its failed probes can be replaced. A curve has 2 to 200 points, and its rates can't fall. A name is at most 64 bytes, in any script.
