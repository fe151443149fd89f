#!/usr/bin/env python3
"""Runs the built server on the largest site, with every building silent in a group and rewired."""
import sys

sys.dont_write_bytecode = True
from harness import *

BUILDINGS = [meter for meter in METERS if meter[0] == "b"]
REWIRED = 1_000


def rewired_reading(meter, period):
    imported = register(meter, min(period, REWIRED))
    return datagram(meter, period, imported, register(meter, period) - imported)


write_site()
server = start()
try:
    send_all([reading(meter, period) for meter in METERS if meter not in BUILDINGS
              for period in range(-LONGEST_REVISABLE, PERIODS + LONGEST_REVISABLE + 1, 500)])
    send_all([rewired_reading(meter, period) for meter in BUILDINGS
              for period in [1 - LONGEST_REVISABLE, 1, 2_000, PERIODS - 1,
                             PERIODS - 1 + LONGEST_REVISABLE]])

    # One building has a range of its own for each period.
    correct([f"REVERSED {meter} {stamp(REWIRED)} -" for meter in BUILDINGS[1:]])
    correct([f"REVERSED b0-0 {stamp(period)} {stamp(period + 1)}" for period in range(REWIRED, PERIODS)]
            + [f"REVERSED b0-0 {stamp(PERIODS)} -"])
    buildings = ask("BUILDINGS")
    assert len(buildings) == len(BUILDINGS)
    assert all(" net=4000000:interpolated net_periods=4000/4000 " in row for row in buildings)
    assert sum(" net=1000:" in row for row in ask("PERIODS b0-0")) == PERIODS
    assert ask("BACKWARD") == []

    server.terminate()
    assert server.wait(20) == 0
finally:
    server.kill()
