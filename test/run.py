#!/usr/bin/env python3
"""Tries the built server on real sockets: the demo, the largest firing, a kill and a clean stop."""
import subprocess
import sys
import time

from server import CONSOLE, PROBES, PROJECT, command, running

SHELVES = 64
LONGEST_FIRING = 14 * 86400

# The names are as long as they may be.
SHELF_NAMES = [f"{shelf:s>64}" for shelf in range(SHELVES)]
PROBE_NAMES = [f"{shelf:p>64}" for shelf in range(SHELVES)]
PLACEMENTS = " ".join(f"{shelf}={probe}" for shelf, probe in zip(SHELF_NAMES, PROBE_NAMES))


def send_to_all(server, at, degrees):
    """Every shelf's probe sends at once. Returns the set of answers."""
    return set(server.send([(probe, at, degrees) for probe in PROBE_NAMES]))


def set_offsets(server, degrees):
    """Sends all of the commands before it reads a reply."""
    with server.connect() as console:
        console.sendall("".join(f"offset {probe}={degrees}\n" for probe in PROBE_NAMES).encode())
        replies = console.makefile()
        assert all(replies.readline() == "ok\n" for _ in PROBE_NAMES)


def fire_the_largest(server, name):
    lit = server.light(name, "long", PLACEMENTS, LONGEST_FIRING + 60)
    for minute in range(60):
        assert send_to_all(server, lit + 60 * minute, 1200 + minute) == {"ok"}
    assert send_to_all(server, lit + LONGEST_FIRING, 1200) == {"ok"}
    assert send_to_all(server, lit + LONGEST_FIRING + 1, 1200) == {"overdue"}


def the_demo_shows_stages_and_a_shelf_that_lags(server):
    demo = [sys.executable, f"{PROJECT}/demo/two_firings.py", str(PROBES), str(CONSOLE)]
    subprocess.run(demo, check=True, stdout=subprocess.DEVNULL)
    stages = [row[0] for row in server.ask("stages spring")[1:]]
    assert stages == ["climb", "hold", "climb", "hold", "cooling"], stages
    standings = {row[0]: " ".join(row[3:]) for row in server.ask("lag summer")}
    assert standings["bottom"] == "lags" and standings["door"] == "left out: its probe failed"


def the_largest_firing_survives_a_kill(server):
    """Leaves the curve `long`, the offsets, and the firing `first` as the favorite."""
    server.ask("curve long " + " ".join(f"{9 * i}={1_000_000 * i // 199}" for i in range(200)))
    set_offsets(server, -50)
    fire_the_largest(server, "first")
    assert [row[3] for row in server.ask("status")[2 : 2 + SHELVES]] == ["1150.00"] * SHELVES
    assert server.ask("offset")[1:] == sorted([probe, "-50.00"] for probe in PROBE_NAMES)
    server.ask("target " + " ".join(f"{shelf}=1000000000" for shelf in SHELF_NAMES))

    questions = ["status", "ready", "offset"]
    before = [server.ask(it) for it in questions]
    server.kill()
    server.start()
    assert [server.ask(it) for it in questions] == before
    server.ask("finish")
    server.ask("favorite first")


def the_largest_firing_is_compared_and_gives_targets(server):
    fire_the_largest(server, "second")
    stages = [row[:3] for row in server.ask("stages")[1:]]
    assert stages == [["climb", "0:00", "0:55"], ["gap", "0:55", "336:00"]], stages
    assert len(server.ask("lag")) == 2 + SHELVES
    assert server.ask("compare")[2][1] == "336:00"
    server.ask("target first 336:00")
    assert all(row[1] == "336:00" and row[2] == row[3] for row in server.ask("ready")[2 : 2 + SHELVES])
    server.ask("target first 0:55")
    assert server.ask("ready")[2 + SHELVES] == "shut off now".split()
    server.ask("finish")
    server.ask("forget second")


def still_probes_stay_sound_as_their_offsets_change(server):
    """Every probe stays still, so each reading is checked against all of the other shelves."""
    set_offsets(server, 0)
    lit = server.light("still", "long", PLACEMENTS, 3600)
    for minute in range(40):
        assert send_to_all(server, lit + 60 * minute, 1200 + minute % 2 / 10) == {"ok"}
    assert [row[:3] for row in server.ask("stages")[1:]] == [["hold", "0:00", "0:35"]]
    for minute, degrees in enumerate([50, -50, 0], 40):
        set_offsets(server, degrees)
        assert send_to_all(server, lit + 60 * minute, 1200 + minute % 2 / 10) == {"ok"}
    server.ask("finish")


def a_spoiled_shelf_is_left_out_of_the_largest_firing(server):
    lit = server.light("spoiled", "long", PLACEMENTS, LONGEST_FIRING + 60)
    for minute in range(31):
        degrees = [1200 + minute % 2] + [1200 + 2 * minute] * (SHELVES - 1)
        answers = server.send([(probe, lit + 60 * minute, it) for probe, it in zip(PROBE_NAMES, degrees)])
        assert answers == ["failed" if minute == 30 else "ok"] + ["ok"] * (SHELVES - 1), answers

    spoiled = SHELF_NAMES[0]
    server.ask(f"replace {spoiled}=spare")
    assert server.send([("spare", lit + LONGEST_FIRING, 1200)]) == ["ok"]
    assert send_to_all(server, lit + LONGEST_FIRING, 1200) == {"ok", "failed"}
    assert f"{spoiled} has a stuck probe's readings in its heatwork".split() in server.ask("status")
    for question in ["lag", "compare", "ready"]:
        left_out = [" ".join(row[-6:]) for row in server.ask(question) if "left" in row]
        assert left_out == ["a stuck probe's readings were counted"], left_out

    server.ask("finish")
    server.ask(f"start after long {PLACEMENTS}")
    server.ask("target spoiled 336:00")
    assert server.ask("ready")[2 + SHELVES] == f"no shut-off time yet, not counting {spoiled}".split()


def a_second_server_on_the_same_data_is_refused(server):
    before = server.ask("firings")
    second = subprocess.run(command(PROBES + 2, CONSOLE + 2), cwd=server.folder, timeout=60)
    assert second.returncode == 3, second.returncode
    assert server.ask("firings") == before


def it_stops_cleanly(server):
    server.process.terminate()
    assert server.process.wait(10) == 0


# They share a server and run in this order, since the largest firings are slow to make again.
SCENARIOS = [
    the_demo_shows_stages_and_a_shelf_that_lags,
    the_largest_firing_survives_a_kill,
    the_largest_firing_is_compared_and_gives_targets,
    still_probes_stay_sound_as_their_offsets_change,
    a_spoiled_shelf_is_left_out_of_the_largest_firing,
    a_second_server_on_the_same_data_is_refused,
    it_stops_cleanly,
]

with running() as shared_server:
    for scenario in SCENARIOS:
        began = time.monotonic()
        scenario(shared_server)
        print(f"{scenario.__name__}: {time.monotonic() - began:.2f} s", flush=True)
