# Reviews

## 2027-01-07, at 83915e5

Everything here was seen on the built server. "Flickers at T" means T on even minutes and T + 0.1 on odd ones. Unless it says otherwise, probes send once a minute, in the order of their shelves, on `curve k 1000=0 1100=1 1200=8 1300=70 1400=450`.

### Bugs

**1. Correcting a spare after its first reading gets another shelf's sound probe set aside, or hides a dead one.**

Input: `start f k TIME top=p1 bottom=p2`, `target top=40 bottom=3`, and readings from 0:00 to 1:00.
- p1 flickers at 1230. p2 flickers at 1200 through 0:10.
- Then `replace bottom=p4`. The spare reads 30 °C low, so it flickers at 1170 from 0:11.
- After the readings at 0:12 comes `offset p4=30`.
- From 0:16, p4's reading falls by 1 °C a minute, to 1145 at 0:40, and stays there. It still flickers.

Right answer: p1 is sound. By its trusted readings, bottom went from 1200 to 1175, which is 25 °C further from top, and README.md's rule takes more than 50. `ready` should give `top 1:00 26.63 40.00 66% 1:31 short` and `if held, shut off at 1:31`. It does if the same offset is entered before `replace`.

What it did: `probe p1 failed at 0:37: stuck at 1230.10`. Top is spoiled for good, and `ready` says `shut off now, not counting top`, with top at 66% of its target.

The other way round: p1 is dead and flickers at 1170, and p4's reading climbs by 1 °C a minute from 0:16, to 1240 at 1:25, and stays there until 3:00. Bottom has gone from 1200 to 1270, which is 70 °C further away, so p1 should be named. It is, at 1:06, if the offset is entered before `replace`. With the offset entered after 0:12, it's never named, and `lag` gives `top 17.70 15% lags`.

**2. A backlog takes minutes if the probes are still and catch up at different speeds.**

Input: 24 shelves, each with 10 hours of readings to send, 10 seconds apart, that alternate between 20.0 and 20.1, as from a kiln that's waiting to be lit. Each probe sends its oldest first, and waits for the answer. Probe i, from 0, sends at 1 - 0.7 i / 24 times the speed of the first.

Right answer: seconds. The same 86,400 readings took 9 s with the probes in step, and 8 s at those speeds if the temperature was rising.

What it did: it took 307 s. A 2-hour hold at 1250 on 64 shelves took 86 s, against 7 s in step. Small kilns suffer less: 8 shelves took 22 s for 10 hours, against 4 s. Every reading was answered `ok`.

**3. A firing's name can end a reply early, or make it look like an error.** This is minor.

Input: `start ok k top=p1`, and then `ready`.

Right answer: one line `ok`, at the end, since README.md says that's how a reply ends. Refusing the name would do too.

What it did: the name is accepted, and the reply's first line is `ok` as well as its last. So a script takes the reply to be empty, and reads the table as the answer to its next command. Likewise, `lag` on a firing named `error:` begins `error: at 0:00`.

### For the owner to decide

These follow README.md and NOTES.md, but could mislead the kiln master. The worst come first.

1. **A dead probe's readings stay in the comparisons unless the rule for a still probe is what finds it.** p3 flickered at 1290 while the kiln fell to 1245 in 90 minutes, and was then replaced by hand. Both sound shelves got `81% lags`, with no warning. If a dead probe flickers for an hour and then freezes, it's named, but that hour counts too. And one whose readings all arrived first, and which came back to life before the others' did, was never named: its shelf got `22% lags`.
2. **`shut off now` can rest on heatwork that wasn't done.** A shelf at 1290 dipped by 100 °C and recovered, inside a 10-minute gap. With all of its readings it had 16.15, and was short of a target of 18. With the gap it had `18.95..30.29`, and `ready` said `shut off now`. A probe that only flickers, on a firing's only shelf, gets `shut off now` too. Should `ready` warn of a probe that has been still for long?
3. **With two shelves, a sound probe in a steady hold is set aside if the other shelf cools by over 50 °C.** Top held 1250 while bottom fell by 1 °C a minute, and p1 failed at 0:51. That spoils its shelf for good.
4. **A long gap in a cold kiln makes the whole firing unsure.** The probes read 20 °C at the start, were off for 10 hours, and came back at 20 °C. The shelves ended at `88.49..681.16` and `66.01..658.68`. A target that's copied from such a firing can only be reached at its high end, which is several times too much.
5. **One datagram from anyone on the network ends a probe for the firing.** After `p1 now 9999` from another socket, p1 was set aside and couldn't be put back.
6. **`lag` doesn't warn of too short a curve, as `status` does.** On a curve that ends at 1200, shelves at 1300 and 1210 both got `100% keeps pace`.
7. **A probe that fails after the heatwork is over loses its shelf's comparisons.** One failed at 430 °C in the cooling, with no spare. Its shelf is left out of that firing's `lag`, and of every `compare` that has it as the favorite.
8. **A dead probe can stand in for the kiln in `stages`.** While the only sound shelf had a gap in its cooling, the kiln got `hold 0:40 1:20` from a probe that was later found stuck.
9. **A dead probe that flickers hot in a cold kiln gets the sound ones set aside.** Two that rested at 20.00 failed at 0:15, and the dead one was kept.
10. **A spare is checked against readings that are known to be wrong.** p1 read 1210 on a lone shelf. After `offset p1=40` and `replace top=p4`, p4's true 1250 came 10 seconds after p1's last, and failed as a jump.
11. **A probe that sends `nan` is never named.** Its shelf is only `left out: its readings stopped`.

### What else was tried, and held

- Odd spellings of offsets, curves, start times and `H:MM`; Chinese names; empty, oversized and malformed datagrams; a console line that's cut short, too long or HTTP.
- Drifts on both sides of 1.2 °C an hour, short holds and dips, and 400 random schedules. Only one of those had a stage too many: a 25-minute hold where a climb of 3 °C an hour turned into a cooling of 4. README.md says that slow slopes are found less surely when the readings waver.
- 16 kills while readings were arriving: no acknowledged reading that was sent again had been lost, and `lag` and `stages` matched an unbroken run.
- Eight consoles setting offsets and targets at once, and a client that never reads its replies.
- A second server on the same data, also through a link, or on the same port, and a journal that's cut short. Each is refused.

## 2027-01-07, a second look, at 14630c8

The code is the same as above, so those findings stand and aren't repeated. The curve and the conventions are the same too, and a probe that sends every 10 seconds flickers from one reading to the next. Everything was seen on the built server.

### Bugs

**1. A probe that sends every 10 seconds can run away at 120 °C a minute, and isn't taken to have jumped.**

Input: `top=p1 middle=p2 bottom=p3`, all sending every 10 seconds, and flickering at 1250. After 0:30, p3 falls by 20 °C at each reading, to 50 at 0:40, and flickers there until 1:30.

Right answer: p3 is named by 0:31, and bottom is left out. README.md says that a probe has jumped "if it moves by more than 30 °C plus 20 °C a minute", and allows a reading every 10 to 60 seconds. The same temperatures, sent once a minute, give `probe p3 failed at 0:31: jumped from 1250.00 to 1130.10`.

What it did: every reading was answered `ok`. `lag` gives `bottom 19.74 33% lags`, and `status` has no warning, though the shelf lost 1200 °C in 10 minutes.

It's worse when the probe runs upward at that speed. Sent once a minute, both of these fail the right probe at 0:31, and the sound shelves' answers are right.
- With just `top=p1 bottom=p2` and `target top=60 bottom=60`, p2 rises after 0:30 to 1400, and flickers there. The sound probe is set aside: `probe p1 failed at 0:30: stuck at 1250.00`. At 0:40, `ready` calls bottom `over`, and says `shut off now, not counting top`. Both shelves really have 43% of their targets.
- With three shelves and targets of 60, p3 keeps rising, and fails as out of range at 0:34. After 0:40 comes `replace bottom=p4`, and p4 flickers at 1250. Bottom rejoins with the false heatwork. At 1:00 it has `63.53..103.35` and is `reached`, where the truth is 39.03, and both sound shelves get `37..62% lags`.

**2. A level hold between two short gaps is called a cooling or a climb, and breaks the whole kiln's hold.**

Input: `top=p1 bottom=p2`, with readings from 0:00 to 2:00, and then `finish` and `stages`. p1 flickers at 1250 throughout. p2 flickers at 1250, and at 1249.9 from 1:05. Its readings at 0:57, 0:58, 1:17 and 1:18 are lost.

Right answer: `hold 0:00 2:00` for the kiln. Top held throughout, with no gap, and no two readings in the firing are over 0.2 °C apart. Bottom's 15 minutes between its gaps are too short for a hold, so they're `unclear`, as they are when its means there are exactly equal.

What it did: `hold 0:00 1:00`, `cooling 1:00 1:15 1250 1250` and `hold 1:15 2:00`. `stages f bottom` has that cooling too. With 1250.1 in place of 1249.9, it's a climb.

Lost datagrams are enough to bring this about. Twenty 6-hour holds were run on two shelves, with readings at random within 0.5 °C of 1250. With one reading in ten lost, 7 of them got a false climb or cooling for the kiln, and with one in five, all did. It happened with one, three and four shelves too.

**3. A quick climb of 40 °C can be missing from the stages.** This is minor.

Input: one shelf flickers at 1200 through 1:01, climbs by 8 °C a minute to 1240 at 1:06, and then cools by 0.2 °C a minute until 5:00. Then come `finish` and `stages`.

Right answer: a hold, a climb and a cooling. By rule 8 in NOTES.md, a steady climb through more than 30 °C is one stage. The same climb a minute earlier gives `climb 1:00 1:05`.

What it did: `hold 0:00 1:05 1200 1213` and `cooling 1:05 5:00 1239 1194`, with no climb. It's rare: 3 of 400 steps of 35 to 60 °C were lost, all at 8 °C a minute.

### For the owner to decide

These follow README.md and NOTES.md, but could mislead the kiln master. The worst come first.

1. **`ready` can say `shut off now` just as a shelf comes back from an outage.** Bottom read 1250.0 at 0:30, was silent until 0:59, and then read 1250.0 twice, so both readings waited as repeats. It was `left out: its readings stopped`, with no warning that it was quiet, and the line was `shut off now, not counting bottom`. One reading later, it was `if held, shut off at 1:00..1:28`.
2. **If all of the probes go silent together, `finish` hides it.** Both stopped at 1:00, at 1250, and the firing was finished at 5:00. `status` then gave an exact `39.03`, gaps of `0:00` and no warning, and `compare` gave none with it as the favorite. A backlog that comes after `finish` is answered `idle`, and a firing can't be reopened. Should `finish` warn of quiet probes, or keep its own time?
3. **A slow clock in one probe makes the other shelves lag.** Two shelves climbed together at 100 °C an hour, and bottom's clock was 10 minutes slow. `lag` gave top `75% lags`, with no warning. `status` only said `bottom has had no reading for 0:10`, though its readings were arriving.
4. **A dead probe on a poor link is never named.** p3 flickered at 1000 while the others climbed to 1300 in 3 hours, and lost two readings in a row every half hour. Its shelf got `0..1% lags`.
5. **After an hour's silence, even a cold reading is believed.** p3 went quiet at 1250, came back an hour later at 25, and flickered there for 2.5 hours while the others held 1250. It was never named, and all three shelves were `unsure, because of a gap`.
6. **An offset that's given a shelf's name is accepted, and does nothing.** `target` takes shelves, so `offset top=8` is an easy slip. `status` doesn't show offsets, so nothing there gives it away.

### What else was tried, and held

- The largest firing with every reading sent: 64 shelves, every 10 seconds for 14 days, which is 7.7 million readings. It took 258 s at a steady pace, and under 100 MB of memory. Each question, `finish` and a restart took under a second.
- Data from the builds at 980a9af and 961c04a, opened in the middle of a firing with a failed probe and waiting repeats. After an offset, a spare and more readings, the reports matched those of a run on today's build alone.
- A disk that refuses writes, and then recovers: readings got `retry`, commands got an error and changed nothing, and it carried on without a restart.
- The data folder removed, or swapped for a copy, while in use: readings got `retry`. After the swap, one reading was still answered `ok`, and wasn't in the copy.
- A refused `replace` of a probe that would have been found stuck changes nothing. Forgetting a firing leaves alone those whose names begin with its own, and its name can be used again.
- Readings of ±9.2e16, and odd spellings of numbers.
- 600 random schedules of holds and slopes from 3 to 500 °C an hour. Of their thousands of stages, 11 didn't come out as one stage. The 8 that were looked at were slopes of under 10 minutes, as in bug 3, or next to one.
