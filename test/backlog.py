#!/usr/bin/env python3
"""Checks that a backlog is no more than twice the work if its probes catch up at different speeds.

It goes by the server's processor time, which a slow disk or a busy machine changes far less than
the time on the clock.
"""
import os
import socket
import subprocess
import tempfile
import time

CONSOLE = int(os.environ["PORT"])
PROBES = CONSOLE + 1


def ask(line):
    with socket.create_connection(("127.0.0.1", CONSOLE), timeout=60) as console:
        console.sendall(line.encode() + b"\n")
        assert console.makefile().readline() == "ok\n", line


def send_backlog(shelves, steps, seconds, degrees, lag):
    """The last probe's speed is about `1 - lag` of the first's."""
    lit = int(time.time()) - steps * seconds
    ask("curve k 1000=0 1100=1 1200=8 1300=70 1400=450")
    placements = " ".join(f"s{shelf}=p{shelf}" for shelf in range(shelves))
    ask(f"start f k {time.strftime('%FT%TZ', time.gmtime(lit))} {placements}")
    order = [(shelf, step) for step in range(steps) for shelf in range(shelves)]
    order.sort(key=lambda it: it[1] / (1 - lag * it[0] / shelves))
    with socket.socket(socket.AF_INET, socket.SOCK_DGRAM) as probes:
        probes.connect(("127.0.0.1", PROBES))
        probes.settimeout(60)

        # The readings of a burst share their saves, so bursts are the same size at any speeds.
        for first in range(0, len(order), shelves):
            for shelf, step in order[first : first + shelves]:
                reading = degrees(shelf, step * seconds / 60) + step % 2 / 10
                probes.send(f"p{shelf} {lit + step * seconds} {reading:.1f}".encode())
            assert all(probes.recv(64).startswith(b"ok ") for _ in range(shelves))


def processor_time(*backlog):
    with tempfile.TemporaryDirectory(dir=".") as folder:
        command = [os.environ["PROGRAM"], "--probes", f"127.0.0.1:{PROBES}", "--console", str(CONSOLE)]
        server = subprocess.Popen(command, stdout=subprocess.PIPE, cwd=folder)
        try:
            assert server.stdout.readline().startswith(b"console on"), "the server didn't start"
            send_backlog(*backlog)
        finally:
            server.kill()
            usage = os.wait4(server.pid, 0)[2]
    return usage.ru_utime + usage.ru_stime


def keeps_up(name, degrees, shelves=64, hours=3, seconds=60):
    backlog = shelves, hours * 3600 // seconds, seconds, degrees
    in_step, apart = processor_time(*backlog, 0), processor_time(*backlog, 0.7)
    print(f"{name}: {in_step:.2f} s in step, {apart:.2f} s at different speeds", flush=True)
    return apart <= 2 * in_step


def ramp(minute, start, end):
    """From 0 to 1, between those two minutes."""
    return min(max((minute - start) / (end - start), 0), 1)


# No probe in any of these is stuck, though many are still.
results = [
    keeps_up("a cold kiln", lambda shelf, minute: 20, shelves=24, hours=4, seconds=10),
    keeps_up("shelves far apart", lambda shelf, minute: 1000 + 5 * shelf),
    keeps_up(
        "a hold between a climb and a cooling",
        lambda shelf, minute: 1100 + shelf + 150 * (ramp(minute, 0, 15) - ramp(minute, 150, 180)),
    ),
    keeps_up("a third leave", lambda shelf, minute: 1200 - (shelf % 3 == 2) * 150 * ramp(minute, 0, 90)),
    keeps_up("most catch up", lambda shelf, minute: 1250 - (shelf % 4 > 0) * 150 * (1 - ramp(minute, 0, 180))),
    keeps_up("most are stoked", lambda shelf, minute: 1250 + (shelf % 4 > 0) * 12 * (minute // 10 % 2)),
]
assert all(results)
