#!/usr/bin/env python3
"""Checks that a backlog is no more than twice the work if its probes catch up at different speeds.

It goes by the server's processor time, which a slow disk or a busy machine changes far less than
the time on the clock.
"""
import resource

from server import running


def send_backlog(server, shelves, steps, seconds, degrees, lag):
    """The last probe's speed is about `1 - lag` of the first's."""
    server.ask("curve k 1000=0 1100=1 1200=8 1300=70 1400=450")
    placements = " ".join(f"s{shelf}=p{shelf}" for shelf in range(shelves))
    lit = server.light("f", "k", placements, steps * seconds)
    order = [(shelf, step) for step in range(steps) for shelf in range(shelves)]
    order.sort(key=lambda it: it[1] / (1 - lag * it[0] / shelves))
    readings = [
        (f"p{shelf}", lit + step * seconds, f"{degrees(shelf, step * seconds / 60) + step % 2 / 10:.1f}")
        for shelf, step in order
    ]

    # The readings of a burst share their saves, so bursts are the same size at any speeds.
    for first in range(0, len(readings), shelves):
        assert server.send(readings[first : first + shelves]) == ["ok"] * shelves


def time_of_ended_servers():
    usage = resource.getrusage(resource.RUSAGE_CHILDREN)
    return usage.ru_utime + usage.ru_stime


def processor_time(*backlog):
    before = time_of_ended_servers()
    with running() as server:
        send_backlog(server, *backlog)
    return time_of_ended_servers() - before


def keeps_up(name, degrees, shelves=64, hours=3, seconds=60):
    backlog = shelves, hours * 3600 // seconds, seconds, degrees
    in_step, apart = processor_time(*backlog, 0), processor_time(*backlog, 0.7)
    print(f"{name}: {in_step:.2f} s in step, {apart:.2f} s at different speeds", flush=True)
    return apart <= 2 * in_step


def ramp(minute, start, end):
    """From 0 to 1, between those two minutes."""
    return min(max((minute - start) / (end - start), 0), 1)


# No probe in any of these is stuck, though many are still.
results = [
    keeps_up("a cold kiln", lambda shelf, minute: 20, shelves=24, hours=4, seconds=10),
    keeps_up("shelves far apart", lambda shelf, minute: 1000 + 5 * shelf),
    keeps_up(
        "a hold between a climb and a cooling",
        lambda shelf, minute: 1100 + shelf + 150 * (ramp(minute, 0, 15) - ramp(minute, 150, 180)),
    ),
    keeps_up("a third leave", lambda shelf, minute: 1200 - (shelf % 3 == 2) * 150 * ramp(minute, 0, 90)),
    keeps_up("most catch up", lambda shelf, minute: 1250 - (shelf % 4 > 0) * 150 * (1 - ramp(minute, 0, 180))),
    keeps_up("most are stoked", lambda shelf, minute: 1250 + (shelf % 4 > 0) * 12 * (minute // 10 % 2)),
]
assert all(results)
