# Notes

## Open questions
- **Has a shelf "some heatwork" if a gap leaves it at `0.00..5.00`?** That decides whether one that last read where the curve's rate is zero has cooled, and so gets no warning for its silence before `finish`. It's taken that it hasn't cooled, since it may still have been climbing.

## Rules that must always hold
1. A shelf's heatwork never goes down as a firing goes on.
2. A long gap in a shelf's readings gives a range of heatwork, and never a guess that looks exact.
3. A long gap is never counted as a steady hold, and no hold on a shelf has 5-minute means more than 30 °C apart.
4. A probe that jumps, or is stuck by either rule, is named, and its shelf is left out of both comparisons.
5. A shelf is only said to lag if it's behind whatever happened in the gaps.
6. A reading that was acknowledged is never lost, and one that arrives twice counts once. The exception is repeats that are still waiting, which are dropped when `replace` takes their probe off its shelf, or when it fails.
7. A soak is shown as a hold, within the 30 °C limit.
8. A steady climb or cooling through more than 30 °C, at 3 °C an hour or faster, is one stage, if it lasts 10 minutes or more. A shorter one can be lost in the stages beside it.
9. No verdict or share in either comparison rests on a spoiled shelf's heatwork.
10. A failure stays on record for the rest of the firing.
11. A spare that's a jump from its shelf's last sound reading, and agrees with no other working probe, is set aside.
12. `shut off now` is only said if every shelf that counts has reached its target, whatever the gaps hid, and it names every other shelf.
13. No target is copied from a spoiled shelf.
14. Targets never change heatwork, stages or either comparison.
15. Setting an offset never changes what's already counted, in any firing.
16. An offset is added once to each of its own probe's readings, and never shifts another probe's.
17. No trusted probe has moved over 50 °C within a minute on its shelf.
18. A shelf with at least 20 minutes of stages, whose means all lie within 1 °C, shows no climb or cooling.

## Other rules
- A failed probe stays failed for the rest of the firing, even after a single bad reading. Its shelf keeps its heatwork, and rejoins the comparison when a spare takes over, unless it's spoiled. If the other shelves had left the probe, that's at the spare's first trusted reading.
- A stuck stretch ends at the reading that its probe failed at. Heatwork anywhere in the 5-minute periods that it touches spoils the shelf, except at the high end of the shelf's own gap before or after it.
- A spoiled shelf's reason is `its probe failed` until a spare has given a trusted reading, and again while a spare that has failed is on it. Otherwise it's `a stuck probe's readings were counted`, even if its readings have stopped.
- A probe that was set aside before the server kept stuck stretches doesn't spoil its shelf.
- A working probe can be moved to another shelf. What it had already sent stays with the old shelf, and is answered `old`. Any later reading counts for the new one, even if it was taken before the move.
- A spare's first reading is checked for a jump against the shelf's last trusted one. After a probe that was stuck repeating itself, it's checked against the last that's over 1 °C from the repeated reading, if there is one. After one that the other shelves left, it isn't checked.
- In a firing that was burning before the server kept a probe's last minute, jumps only go back as far as the reading that was then its latest.
- A probe that's put back on a shelf is a spare there, but it's also checked against its own last minute there, whoever vouches for it.
- A probe only vouches for a spare with a trusted reading that it gave on the shelf where it is now. A waiting repeat doesn't count, and nor does a reading from the probe before it. Readings that arrive after the spare's first don't bring the spare back.
- A still probe's stretch goes back as far as its readings stay within 1 °C with no gap. So shelves that pass through a dead probe's reading have to get 50 °C further from it than they were at first, and not just 50 °C past it.
- How far another shelf has moved from a still probe goes by its first and last trusted readings in the stretch. The first is shifted by any change of offset that its own probe has read with there since, and the last is as it was counted. If a spare had already read before the server kept track of spares, it's taken for the probe before it. The readings of a stretch that was found stuck don't count against other probes.
- If the other shelves' readings arrive late, a probe that's still in its stretch is set aside at its next reading, or when it's replaced or the firing is finished, even if they have come back to it since. One that has moved on by then isn't, and nor is one that was replaced before they arrived. A long backlog is sampled, as at every 5 minutes of a day, so a briefer absence in it can be missed.
- In a lit kiln, a repeated reading isn't counted until the probe moves again, so a shelf's figures can be 15 minutes old. Waiting repeats are dropped if the probe fails or is replaced, and counted if the firing is finished.
- The kiln is lit, for a repeat, if that reads 100 °C or more, or if some working probe's latest reading does and is within 15 minutes of it. A probe that has been hot from its shelf's first reading only counts once it has moved. One such probe is enough, even if it's a dead one that flickers. A cold probe's repeats that are over 15 minutes behind the others' readings are only judged by the rule for a still probe.
- A gap counts as 2 minutes toward the 15 that make a probe stuck.
- A gap gets its range when the next reading ends it. Until then, and for good if none comes, the shelf's heatwork is as of its last trusted reading. `status` says so by the clock while the firing burns. README.md says when `status` and `compare` do afterward. A shelf that never had a reading has been silent since the start. A firing that was finished before the server kept the time of that only goes by the other shelves' readings.
- Where the curve is level, as in a cold kiln, both ends of a gap's range are the same. The gap still shows in the status and the stages.
- If a shelf's first reading comes over 2 minutes after the start, that's a gap from 0 °C.
- Stages and comparisons go by whole 5-minute periods since the start. A hold is only recognized once it has lasted long enough, and a slow climb or cooling once it has gone far enough, so the newest stages can be renamed.
- When a quick climb or cooling slows to 12 °C an hour or less, the slow part can be a soak for a while, until a full hour after it shows that the shelf hasn't left. If the readings end first, it stays one.
- If the 30 °C limit ends a hold near the end of a soak, the rest of the soak is a hold of its own, even if that's under 20 minutes.
- An hour that's all gap has no means, so a steady stretch that comes right after or before one isn't a soak. It can still be a hold by the other rules.
- A slow climb or cooling counts its 30 °C together with any faster part of it, and across a gap, but a soak in it is still a hold. The means miss some minutes at each end, so one that's a little short of 30 °C can count too, or as little as 20 °C if it's fast.
- Two or three means beside a gap are only part of such a climb or cooling if it goes from each of them to the next. One alone is if it goes on from that one, so one that it ends at is `unclear`.
- The kiln's stage is the one that the most shelves are in, of a climb, a cooling and a hold. A tie goes to a climb, and then to cooling. If no shelf is in any of those, it's unclear, or a gap if none had readings.
- A shelf whose trusted readings end over 20 minutes before the furthest shelf's is left out of both comparisons.
- A shelf is behind or ahead of the favorite's if either has less than 90% of the other's heatwork. Shelves are matched by name.
- A firing keeps the curve that it started with, and can only be compared with one whose curve has the same points.
- Targets belong to the burning firing, and end with it. They survive a restart, `replace`, and `forget` of the firing that they were copied from.
- A copied target isn't rounded, and a range stays a range. If its low end is nothing, the shelf's share of it is `-`, and the shelf is never `short`.
- A shelf that's spoiled anywhere in a firing gives no target, even for a time before its probe stuck.
- A target's amount is read as a curve's numbers are, so `1.230` and `1e3` are accepted.
- `due` and the shut-off time go by each shelf's own `at`, and not by the clock, so they can be in the past. A shelf with no trusted reading has no `due`.
- If the shut-off time is before a shelf's `at`, "over by then" goes by what it has at `at`.
- An offset is written in plain digits, so `1.230` and `1e1` are refused.
- A waiting repeat keeps the offset that its probe had when it arrived, even if it's counted after a change.
- A failure's line shows a jump or a stuck reading as corrected, each figure by the offset that it arrived with. A spare's first reading is checked against such figures too.
- Neither the favorite nor the burning firing can be forgotten. After the latest firing is forgotten, a question has to name its firing.
- Readings are rounded to hundredths of a degree. Exact heatwork is shown rounded down, and a range is rounded outward.
- A curve's temperatures have at most two decimal places, and its rates three. A rate between two points is rounded down to a thousandth, so a curve whose rates are only a few thousandths is too coarse to compare shelves by.
- A firing has at most 64 shelves, and at most 256 of its failed probes can be replaced. A curve has 2 to 200 points, and its rates can't fall. A name is at most 64 bytes, in any script.
