# Reviews

## 2027-01-07, at 83915e5

Everything here was seen on the built server. "Flickers at T" means T on even minutes and T + 0.1 on odd ones. Unless it says otherwise, probes send once a minute, in the order of their shelves, on `curve k 1000=0 1100=1 1200=8 1300=70 1400=450`.

### Bugs

**1. Correcting a spare after its first reading gets another shelf's sound probe set aside, or hides a dead one.**

Input: `start f k TIME top=p1 bottom=p2`, `target top=40 bottom=3`, and readings from 0:00 to 1:00.
- p1 flickers at 1230. p2 flickers at 1200 through 0:10.
- Then `replace bottom=p4`. The spare reads 30 °C low, so it flickers at 1170 from 0:11.
- After the readings at 0:12 comes `offset p4=30`.
- From 0:16, p4's reading falls by 1 °C a minute, to 1145 at 0:40, and stays there. It still flickers.

Right answer: p1 is sound. By its trusted readings, bottom went from 1200 to 1175, which is 25 °C further from top, and README.md's rule takes more than 50. `ready` should give `top 1:00 26.63 40.00 66% 1:31 short` and `if held, shut off at 1:31`. It does if the same offset is entered before `replace`.

What it did: `probe p1 failed at 0:37: stuck at 1230.10`. Top is spoiled for good, and `ready` says `shut off now, not counting top`, with top at 66% of its target.

The other way round: p1 is dead and flickers at 1170, and p4's reading climbs by 1 °C a minute from 0:16, to 1240 at 1:25, and stays there until 3:00. Bottom has gone from 1200 to 1270, which is 70 °C further away, so p1 should be named. It is, at 1:06, if the offset is entered before `replace`. With the offset entered after 0:12, it's never named, and `lag` gives `top 17.70 15% lags`.

**2. A backlog takes minutes if the probes are still and catch up at different speeds.**

Input: 24 shelves, each with 10 hours of readings to send, 10 seconds apart, that alternate between 20.0 and 20.1, as from a kiln that's waiting to be lit. Each probe sends its oldest first, and waits for the answer. Probe i, from 0, sends at 1 - 0.7 i / 24 times the speed of the first.

Right answer: seconds. The same 86,400 readings took 9 s with the probes in step, and 8 s at those speeds if the temperature was rising.

What it did: it took 307 s. A 2-hour hold at 1250 on 64 shelves took 86 s, against 7 s in step. Small kilns suffer less: 8 shelves took 22 s for 10 hours, against 4 s. Every reading was answered `ok`.

**3. A firing's name can end a reply early, or make it look like an error.** This is minor.

Input: `start ok k top=p1`, and then `ready`.

Right answer: one line `ok`, at the end, since README.md says that's how a reply ends. Refusing the name would do too.

What it did: the name is accepted, and the reply's first line is `ok` as well as its last. So a script takes the reply to be empty, and reads the table as the answer to its next command. Likewise, `lag` on a firing named `error:` begins `error: at 0:00`.

### For the owner to decide

These follow README.md and NOTES.md, but could mislead the kiln master. The worst come first.

1. **A dead probe's readings stay in the comparisons unless the rule for a still probe is what finds it.** p3 flickered at 1290 while the kiln fell to 1245 in 90 minutes, and was then replaced by hand. Both sound shelves got `81% lags`, with no warning. If a dead probe flickers for an hour and then freezes, it's named, but that hour counts too. And one whose readings all arrived first, and which came back to life before the others' did, was never named: its shelf got `22% lags`.
2. **`shut off now` can rest on heatwork that wasn't done.** A shelf at 1290 dipped by 100 °C and recovered, inside a 10-minute gap. With all of its readings it had 16.15, and was short of a target of 18. With the gap it had `18.95..30.29`, and `ready` said `shut off now`. A probe that only flickers, on a firing's only shelf, gets `shut off now` too. Should `ready` warn of a probe that has been still for long?
3. **With two shelves, a sound probe in a steady hold is set aside if the other shelf cools by over 50 °C.** Top held 1250 while bottom fell by 1 °C a minute, and p1 failed at 0:51. That spoils its shelf for good.
4. **A long gap in a cold kiln makes the whole firing unsure.** The probes read 20 °C at the start, were off for 10 hours, and came back at 20 °C. The shelves ended at `88.49..681.16` and `66.01..658.68`. A target that's copied from such a firing can only be reached at its high end, which is several times too much.
5. **One datagram from anyone on the network ends a probe for the firing.** After `p1 now 9999` from another socket, p1 was set aside and couldn't be put back.
6. **`lag` doesn't warn of too short a curve, as `status` does.** On a curve that ends at 1200, shelves at 1300 and 1210 both got `100% keeps pace`.
7. **A probe that fails after the heatwork is over loses its shelf's comparisons.** One failed at 430 °C in the cooling, with no spare. Its shelf is left out of that firing's `lag`, and of every `compare` that has it as the favorite.
8. **A dead probe can stand in for the kiln in `stages`.** While the only sound shelf had a gap in its cooling, the kiln got `hold 0:40 1:20` from a probe that was later found stuck.
9. **A dead probe that flickers hot in a cold kiln gets the sound ones set aside.** Two that rested at 20.00 failed at 0:15, and the dead one was kept.
10. **A spare is checked against readings that are known to be wrong.** p1 read 1210 on a lone shelf. After `offset p1=40` and `replace top=p4`, p4's true 1250 came 10 seconds after p1's last, and failed as a jump.
11. **A probe that sends `nan` is never named.** Its shelf is only `left out: its readings stopped`.

### What else was tried, and held

- Odd spellings of offsets, curves, start times and `H:MM`; Chinese names; empty, oversized and malformed datagrams; a console line that's cut short, too long or HTTP.
- Drifts on both sides of 1.2 °C an hour, short holds and dips, and 400 random schedules. Only one of those had a stage too many: a 25-minute hold where a climb of 3 °C an hour turned into a cooling of 4. README.md says that slow slopes are found less surely when the readings waver.
- 16 kills while readings were arriving: no acknowledged reading that was sent again had been lost, and `lag` and `stages` matched an unbroken run.
- Eight consoles setting offsets and targets at once, and a client that never reads its replies.
- A second server on the same data, also through a link, or on the same port, and a journal that's cut short. Each is refused.
