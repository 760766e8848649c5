"""The made-up kiln that the demos fire."""
import math
import random

# The hours and degrees of a reduction firing: a climb, a soak, a climb, a hold and the cooling.
SCHEDULE = [(0, 20), (5, 950), (6, 950), (10, 1300), (11, 1300), (14, 850)]
SHELVES = {"top": "p1", "middle": "p2", "bottom": "p3", "door": "p4"}
HOURS = SCHEDULE[-1][0]


def scheduled(hour):
    for (start, cool), (end, warm) in zip(SCHEDULE, SCHEDULE[1:]):
        if hour <= end:
            return cool + (warm - cool) * (hour - start) / (end - start)


def readings(differences):
    """Yields (second, shelf, degrees). Each shelf is its difference from the schedule at 1300 °C."""
    for second in range(0, HOURS * 3600 + 1, 30):
        hour = second / 3600
        stoking = 6 * math.sin(second / 70) if hour < 11 else 0
        for shelf, difference in zip(SHELVES, differences):
            yield second, shelf, scheduled(hour) * (1 + difference / 1300) + stoking + random.gauss(0, 0.5)
