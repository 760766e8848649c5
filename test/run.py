#!/usr/bin/env python3
"""Tries the built server on real sockets: the demo, the largest firing, a kill and a clean stop."""
import os
import socket
import subprocess
import sys
import time

CONSOLE = int(os.environ["PORT"])
PROBES = CONSOLE + 1
SHELVES = 64
LONGEST_FIRING = 14 * 86400


def start():
    command = [os.environ["PROGRAM"], "--probes", f"127.0.0.1:{PROBES}", "--console", str(CONSOLE)]
    server = subprocess.Popen(command, stdout=subprocess.PIPE)
    assert server.stdout.readline().startswith(b"console on"), "the server didn't start"
    return server


def ask(line):
    began = time.monotonic()
    with socket.create_connection(("127.0.0.1", CONSOLE), timeout=60) as console:
        console.sendall(line.encode() + b"\n")
        lines = []
        for reply in console.makefile():
            assert not reply.startswith("error: "), reply
            if reply == "ok\n":
                print(f"{line[:20]}: {time.monotonic() - began:.2f} s")
                return lines
            lines.append(reply.split())
    raise AssertionError(f"no answer to {line[:20]}")


def send_to_all(at, degrees):
    """Every shelf's probe sends at once. Returns the set of answers."""
    for shelf in range(SHELVES):
        probes.send(f"{shelf:p>64} {at} {degrees}".encode())
    return {probes.recv(64).split()[0].decode() for _ in range(SHELVES)}


def set_offsets(degrees):
    with socket.create_connection(("127.0.0.1", CONSOLE), timeout=60) as console:
        console.sendall("".join(f"offset {shelf:p>64}={degrees}\n" for shelf in range(SHELVES)).encode())
        replies = console.makefile()
        assert all(replies.readline() == "ok\n" for _ in range(SHELVES))


def fire_the_largest(name):
    lit = int(time.time()) - LONGEST_FIRING - 60
    placements = " ".join(f"{shelf:s>64}={shelf:p>64}" for shelf in range(SHELVES))
    ask(f"start {name} long {time.strftime('%FT%TZ', time.gmtime(lit))} {placements}")
    for step in range(60):
        assert send_to_all(lit + 60 * step, 1200 + step) == {"ok"}
    began = time.monotonic()
    assert send_to_all(lit + LONGEST_FIRING, 1200) == {"ok"}
    print(f"the longest gap, on every shelf at once: {time.monotonic() - began:.2f} s")
    assert send_to_all(lit + LONGEST_FIRING + 1, 1200) == {"overdue"}


probes = socket.socket(socket.AF_INET, socket.SOCK_DGRAM)
probes.connect(("127.0.0.1", PROBES))
probes.settimeout(60)
server = start()
try:
    demo = os.path.join(os.path.dirname(__file__), "..", "demo", "two_firings.py")
    subprocess.run([sys.executable, demo, str(PROBES), str(CONSOLE)], check=True, stdout=subprocess.DEVNULL)
    stages = [row[0] for row in ask("stages spring")[1:]]
    assert stages == ["climb", "hold", "climb", "hold", "cooling"], stages
    standings = {row[0]: " ".join(row[3:]) for row in ask("lag summer")}
    assert standings["bottom"] == "lags" and standings["door"] == "left out: its probe failed"

    ask("curve long " + " ".join(f"{9 * i}={1_000_000 * i // 199}" for i in range(200)))
    set_offsets(-50)
    fire_the_largest("first")
    assert [row[3] for row in ask("status")[2 : 2 + SHELVES]] == ["1150.00"] * SHELVES
    assert ask("offset")[1:] == sorted([f"{shelf:p>64}", "-50.00"] for shelf in range(SHELVES))
    ask("target " + " ".join(f"{shelf:s>64}=1000000000" for shelf in range(SHELVES)))
    before = ask("status"), ask("ready"), ask("offset")
    server.kill()
    server.wait()
    server = start()
    assert (ask("status"), ask("ready"), ask("offset")) == before

    ask("finish")
    ask("favorite first")
    fire_the_largest("second")
    assert [row[:3] for row in ask("stages")[1:]] == [["climb", "0:00", "0:55"], ["gap", "0:55", "336:00"]]
    assert len(ask("lag")) == 2 + SHELVES
    assert ask("compare")[2][1] == "336:00"
    ask("target first 336:00")
    assert all(row[1] == "336:00" and row[2] == row[3] for row in ask("ready")[2 : 2 + SHELVES])
    ask("target first 0:55")
    assert ask("ready")[2 + SHELVES] == "shut off now".split()
    ask("finish")
    ask("forget second")
    set_offsets(0)

    # Every probe stays still, so each reading is checked against all of the other shelves.
    lit = int(time.time()) - 3600
    placements = " ".join(f"{shelf:s>64}={shelf:p>64}" for shelf in range(SHELVES))
    ask(f"start still long {time.strftime('%FT%TZ', time.gmtime(lit))} {placements}")
    for step in range(40):
        assert send_to_all(lit + 60 * step, 1200 + step % 2 / 10) == {"ok"}
    assert [row[:3] for row in ask("stages")[1:]] == [["hold", "0:00", "0:35"]]
    for step, degrees in enumerate([50, -50, 0], 40):
        set_offsets(degrees)
        assert send_to_all(lit + 60 * step, 1200 + step % 2 / 10) == {"ok"}
    ask("finish")

    # The others leave one still probe behind, and then its spoiled shelf is in the largest firing.
    lit = int(time.time()) - LONGEST_FIRING - 60
    ask(f"start spoiled long {time.strftime('%FT%TZ', time.gmtime(lit))} {placements}")
    for step in range(31):
        for shelf in range(SHELVES):
            probes.send(f"{shelf:p>64} {lit + 60 * step} {1200 + (2 * step if shelf else step % 2)}".encode())
        answers = [probes.recv(64).split()[0].decode() for _ in range(SHELVES)]
        assert answers == ["failed" if step == 30 else "ok"] + ["ok"] * (SHELVES - 1), answers
    ask(f"replace {0:s>64}=spare")
    probes.send(f"spare {lit + LONGEST_FIRING} 1200".encode())
    assert probes.recv(64).startswith(b"ok ")
    assert send_to_all(lit + LONGEST_FIRING, 1200) == {"ok", "failed"}
    assert f"{0:s>64} has a stuck probe's readings in its heatwork".split() in ask("status")
    for question in ["lag", "compare", "ready"]:
        left_out = [" ".join(row[-6:]) for row in ask(question) if "left" in row]
        assert left_out == ["a stuck probe's readings were counted"], left_out

    ask("finish")
    ask(f"start after long {placements}")
    ask("target spoiled 336:00")
    assert ask("ready")[2 + SHELVES] == f"no shut-off time yet, not counting {0:s>64}".split()

    server.terminate()
    assert server.wait(10) == 0
finally:
    server.kill()
