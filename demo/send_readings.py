#!/usr/bin/env python3
"""Stands in for the probes p1 to p4, and sends a made-up firing's readings up to a time in it.

usage: send_readings.py PROBES_PORT START H:MM

START is the time that `start` was given. It always begins there, so whatever an earlier run sent is
answered `old`.
"""
import collections
import datetime
import random
import socket
import sys

from kiln import SHELVES, readings

if len(sys.argv) != 4:
    sys.exit(__doc__)
port, start, until = sys.argv[1:]
lit = int(datetime.datetime.fromisoformat(start.replace("Z", "+00:00")).timestamp())
hours, minutes = map(int, until.split(":"))

probes = socket.socket(socket.AF_INET, socket.SOCK_DGRAM)
probes.connect(("127.0.0.1", int(port)))
probes.settimeout(5)

random.seed(2)
answers = collections.Counter()
for second, shelf, degrees in readings([4, 0, -10, -4]):
    if second > 3600 * hours + 60 * minutes:
        break
    probes.send(f"{SHELVES[shelf]} {lit + second} {degrees:.1f}".encode())
    answers[probes.recv(64).split()[0].decode()] += 1
print(", ".join(f"{count} {answer}" for answer, count in answers.items()))
