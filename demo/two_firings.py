#!/usr/bin/env python3
"""Plays two made-up firings to a running server, and prints what the kiln master would read.

usage: two_firings.py PROBES_PORT CONSOLE_PORT
"""
import random
import socket
import sys
import time

from kiln import SHELVES, readings

probes = socket.socket(socket.AF_INET, socket.SOCK_DGRAM)
probes.connect(("127.0.0.1", int(sys.argv[1])))
probes.settimeout(5)
console = socket.create_connection(("127.0.0.1", int(sys.argv[2]))).makefile("rw")


def ask(line):
    print(f"> {line}")
    console.write(line + "\n")
    console.flush()
    for reply in console:
        if reply.startswith("error: "):
            sys.exit(reply)
        if reply == "ok\n":
            return
        print(reply, end="")
    sys.exit("the server hung up")


def fire(name, days_ago, differences, mishap):
    start = int(time.time()) - days_ago * 86400
    placements = " ".join(f"{shelf}={probe}" for shelf, probe in SHELVES.items())
    ask(f"start {name} porcelain {time.strftime('%FT%TZ', time.gmtime(start))} {placements}")
    for second, shelf, degrees in readings(differences):
        degrees = mishap(shelf, second / 3600, degrees)
        if degrees is not None:
            probes.send(f"{SHELVES[shelf]} {start + second} {degrees:.1f}".encode())
            probes.recv(64)
    ask("finish")


def summer_mishaps(shelf, hour, degrees):
    if shelf == "door" and hour > 8:
        return 1110  # Its probe sticks.
    if 7 < hour < 7.5 or (shelf == "middle" and 10.3 < hour < 10.6):
        return None  # The whole network drops out, and later one probe does.
    return degrees


random.seed(1)
ask("curve porcelain 1000=0 1100=1 1150=3 1200=8 1250=25 1300=70 1350=180 1400=450")
fire("spring", 9, [0, -2, -4, -8], lambda shelf, hour, degrees: degrees)
ask("favorite spring")
fire("summer", 2, [2, -2, -20, -8], summer_mishaps)
for question in ["status", "stages", "lag", "compare"]:
    print()
    ask(question)
