#!/usr/bin/env python3
"""Plays two made-up firings to a running server, and prints what the kiln master would read.

usage: two_firings.py PROBES_PORT CONSOLE_PORT
"""
import math
import random
import socket
import sys
import time

probes = socket.socket(socket.AF_INET, socket.SOCK_DGRAM)
probes.connect(("127.0.0.1", int(sys.argv[1])))
probes.settimeout(5)
console = socket.create_connection(("127.0.0.1", int(sys.argv[2]))).makefile("rw")

# The hours and degrees of a reduction firing: a climb, a soak, a climb, a hold and the cooling.
SCHEDULE = [(0, 20), (5, 950), (6, 950), (10, 1300), (11, 1300), (14, 850)]
SHELVES = {"top": "p1", "middle": "p2", "bottom": "p3", "door": "p4"}


def ask(line):
    print(f"> {line}")
    console.write(line + "\n")
    console.flush()
    for reply in console:
        if reply.startswith("error: "):
            sys.exit(reply)
        if reply == "ok\n":
            return
        print(reply, end="")
    sys.exit("the server hung up")


def scheduled(hour):
    for (start, cool), (end, warm) in zip(SCHEDULE, SCHEDULE[1:]):
        if hour <= end:
            return cool + (warm - cool) * (hour - start) / (end - start)


def fire(name, days_ago, offsets, mishap):
    start = int(time.time()) - days_ago * 86400
    placements = " ".join(f"{shelf}={probe}" for shelf, probe in SHELVES.items())
    ask(f"start {name} porcelain {time.strftime('%FT%TZ', time.gmtime(start))} {placements}")
    for second in range(0, 14 * 3600 + 1, 30):
        hour = second / 3600
        stoking = 6 * math.sin(second / 70) if hour < 11 else 0
        for (shelf, probe), offset in zip(SHELVES.items(), offsets):
            degrees = scheduled(hour) * (1 + offset / 1300) + stoking + random.gauss(0, 0.5)
            degrees = mishap(shelf, hour, degrees)
            if degrees is not None:
                probes.send(f"{probe} {start + second} {degrees:.1f}".encode())
                probes.recv(64)
    ask("finish")


def summer_mishaps(shelf, hour, degrees):
    if shelf == "door" and hour > 8:
        return 1110  # Its probe sticks.
    if 7 < hour < 7.5 or (shelf == "middle" and 10.3 < hour < 10.6):
        return None  # The whole network drops out, and later one probe does.
    return degrees


random.seed(1)
ask("curve porcelain 1000=0 1100=1 1150=3 1200=8 1250=25 1300=70 1350=180 1400=450")
fire("spring", 9, [0, -2, -4, -8], lambda shelf, hour, degrees: degrees)
ask("favorite spring")
fire("summer", 2, [2, -2, -20, -8], summer_mishaps)
for question in ["status", "stages", "lag", "compare"]:
    print()
    ask(question)
