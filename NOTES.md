# Notes

There are no open questions about the spec.

## Rules that must always hold
1. A shelf's heatwork never goes down as a firing goes on.
2. A long gap in a shelf's readings gives a range of heatwork. It never gives a guess that looks exact, and is never counted as a steady hold.
3. A reading that was acknowledged is never lost, and one that arrives twice counts once. The exception is repeats that are still waiting, which are dropped when `replace` takes their probe off its shelf, or when it fails.
4. A probe that jumps, or is stuck by either rule, is named for the rest of the firing, and its shelf is left out of both comparisons. No verdict, share or copied target rests on a spoiled shelf's heatwork.
5. No trusted probe has moved over 50 °C within a minute on its shelf. A spare that's a jump from its shelf's last sound reading is set aside, unless it agrees with another working probe.
6. A shelf is only said to lag if it's behind whatever happened in the gaps.
7. `shut off now` is only said if every shelf that counts has reached its target, whatever the gaps hid, and it names every other shelf.
8. An offset is added once to each of its own probe's readings. It never shifts another probe's, and never changes what's already counted, in any firing.
9. No hold on a shelf has 5-minute means more than 30 °C apart. Within that limit, a soak is shown as a hold.
10. A steady climb or cooling through more than 30 °C, at 3 °C an hour or faster, is one stage if it lasts 10 minutes or more.
11. A shelf with at least 20 minutes of stages, whose means all lie within 1 °C, shows no climb or cooling.

## Other rules
These are the ones that neither SPEC.md nor README.md gives.

**Curves, names and numbers**
- A firing has at most 64 shelves, and at most 256 of its failed probes can be replaced. A name is at most 64 bytes, in any script.
- A curve has 2 to 200 points, and its rates can't fall. Its temperatures have at most two decimal places, and its rates three. A rate between two points is rounded down to a thousandth, so a curve whose rates are only a few thousandths is too coarse to compare shelves by.
- A curve's numbers and a target's amount may be written as `1.230` or `1e3`. An offset has to be in plain digits.
- Readings are rounded to hundredths of a degree.
- Neither the favorite nor the burning firing can be forgotten. After the latest firing is forgotten, a question has to name its firing.

**Gaps**
- A gap gets its range when the next reading ends it. Until then, the shelf's heatwork is as of its last trusted reading, and `status` says so by the clock while the firing burns.
- If a shelf's first reading comes over 2 minutes after the start, that's a gap from 0 °C. A shelf that never had a reading has been silent since the start.
- If the curve is level across all of the temperatures that a gap allows, both ends of its range are the same. The gap still shows in the status and the stages.

**Repeats**
- The kiln is lit, for a repeat, if that reads 100 °C or more, or if some working probe's latest reading does and is within 15 minutes of it. A probe that has been hot from its shelf's first reading only counts once it has moved. One such probe is enough, even if it's a dead one that flickers.
- A cold probe's repeats that are over 15 minutes behind the others' readings are only judged by the rule for a still probe.
- A gap counts as 2 minutes toward the 15 that make a probe stuck.
- A waiting repeat keeps the offset that its probe had when it arrived, even if it's counted after a change.

**Still probes**
- A still probe's stretch goes back as far as its readings stay within 1 °C with no gap. So shelves that pass through a dead probe's reading have to get 50 °C further from it than they were at first, and not just 50 °C past it.
- How far another shelf has moved goes by its first and last trusted readings in the stretch. The first is shifted by any change of offset that its own probe has read with there since, and the last is as it was counted. The readings of a stretch that was found stuck don't count against other probes.
- If the other shelves' readings arrive late, a probe that's still in its stretch is set aside when it's next judged, even if they have come back to it since. One that has moved on by then isn't, and nor is one that was replaced before they arrived. A long backlog is sampled, as at every 5 minutes of a day, so a briefer absence in it can be missed.
- A stuck stretch ends at the reading that its probe failed at. The high end of the shelf's own gap doesn't spoil it, whether that's before the stretch or after it.

**Failed probes and spares**
- A failure's line shows a jump or a stuck reading as corrected, each figure by the offset that it arrived with. A spare's first reading is checked against such figures too.
- A spare's first reading is checked for a jump against the shelf's last trusted one. After a probe that was stuck repeating itself, it's checked against the last that's over 1 °C from the repeated reading, if there is one. After one that the other shelves left, it isn't checked.
- A probe only vouches for a spare with a trusted reading that it gave on the shelf where it is now. A waiting repeat doesn't count, and nor does a reading from the probe before it. Readings that arrive after the spare's first don't bring the spare back.
- A probe that's put back on a shelf is a spare there, but it's also checked against its own last minute there, whoever vouches for it.
- When a working probe is moved to another shelf, what it had already sent stays with the old shelf, and is answered `old`.
- After a probe that the other shelves left, its shelf is left out as `its probe failed` until a spare has given a trusted reading. A spoiled shelf has that reason again while a spare that has failed is on it. Otherwise its reason is `a stuck probe's readings were counted`, even if its readings have stopped.

**Stages**
- A hold is only recognized once it has lasted long enough, so the newest stages can be renamed.
- When a quick climb or cooling slows to 12 °C an hour or less, the slow part can be a soak for a while, until a full hour after it shows that the shelf hasn't left. If the readings end first, it stays one.
- If the 30 °C limit ends a hold near the end of a soak, the rest of the soak is a hold of its own, even if that's under 20 minutes.
- An hour that's all gap has no means, so a steady stretch that comes right after or before one isn't a soak. It can still be a hold by the other rules.
- A slow climb or cooling counts its 30 °C together with any faster part of it, and across a gap. The means miss some minutes at each end, so one that's a little short of 30 °C can count too, or as little as 20 °C if it's fast.
- Two or three means beside a gap are only part of such a climb or cooling if it goes from each of them to the next. One alone is if it goes on from that one, so one that it ends at is `unclear`.
- If the shelves' stages tie, the kiln's is a climb, and then a cooling. If no shelf is in a climb, a cooling or a hold, the kiln's is unclear, or a gap if none had readings.

**Targets**
- Targets outlive `forget` of the firing that they were copied from.
- A copied target isn't rounded, and a range stays a range. If its low end is nothing, the shelf's share of it is `-`, and the shelf is never `short`.
- A shelf that's spoiled anywhere in a firing gives no target, even for a time before its probe stuck.
- `due` and the shut-off time go by each shelf's own `at`, and not by the clock, so they can be in the past. A shelf with no trusted reading has no `due`.
- If the shut-off time is before a shelf's `at`, "over by then" goes by what it has at `at`.

**Firings that an earlier build saved**
- A probe that was set aside before the server kept stuck stretches doesn't spoil its shelf.
- In a firing that was burning before the server kept a probe's last minute, jumps only go back as far as the reading that was then its latest.
- If a spare had already read before the server kept track of spares, its changes of offset shift the readings of the probe before it too.
- A firing that was finished before the server kept the time of that only warns of silence by the other shelves' readings.
