#!/usr/bin/env python3
"""Runs the built server on the largest site, and asks for the longest report of each kind.

Every meter is silent for 3,000 periods across each end of the range, and ever shorter silences
cross the ends of those, which makes a report about as wide as it can be. In between, a meter reports
once in the number of periods that the argument gives. The reports are then made again, with every
kind of correction on every meter that can have it, and last with the largest load on every feeder.
"""
import concurrent.futures, sys, time
from fractions import Fraction

sys.dont_write_bytecode = True
from harness import *

STRIDE = int(sys.argv[1]) if len(sys.argv) > 1 else 100

write_site()
server = start()
try:
    began = time.time()
    periods = [1 - LONGEST_REVISABLE, *range(1, PERIODS - 1, STRIDE), PERIODS - 1,
               PERIODS - 1 + LONGEST_REVISABLE]
    for period in periods:
        skipped = "b1-1" if period in (periods[0], periods[-1]) else None  # It's silent across them.
        send_all([reading(meter, period) for meter in METERS if meter != skipped])
    print(f"about {len(periods) * len(METERS)} readings: {time.time() - began:.1f} s")

    start_edge, end_edge = periods[0], periods[-1]
    for halvings in range(1, 10):
        meter, length = f"b1-{halvings}", LONGEST_REVISABLE >> halvings
        inner = [start_edge + 1, end_edge - 1]
        start_edge, end_edge = inner[0] - length, inner[1] + length
        send_all([reading(meter, period) for period in [*inner, start_edge, end_edge]])

    # Every other reading is a zero, so all are strays, and a report has to look past them.
    for edge in (periods[0], periods[-2]):
        send_all([reading("b2-0", edge + Fraction(step, 10), is_glitch=step % 2)
                  for step in range(1, 10 * LONGEST_REVISABLE)])

    # What was acknowledged has to survive this.
    server.kill()
    server.wait()
    server = start()

    # The server's memory can hold only one of these at a time.
    with concurrent.futures.ThreadPoolExecutor(4) as managers:
        buildings, *others = managers.map(ask, ["BUILDINGS"] * 4)
    assert all(other == buildings for other in others)
    assert len(buildings) == 972
    assert all(" net=4000000:interpolated net_periods=4000/4000 " in row for row in buildings)
    # A period is checked unless it's between readings that are over an hour apart.
    checked = sum(end - start for start, end in zip(periods, periods[1:]) if end - start <= 4)
    losses = ask("LOSSES")
    assert len(losses) == 28 and all(row.endswith(f" checked_periods={checked}/4000") for row in losses)
    assert [row for row in losses if "verdict=partial loss=0:" not in row] == [
        "f26 verdict=losing loss=20000000:interpolated loss_periods=4000/4000"
        f" off_periods={checked} checked_periods={checked}/4000"]
    assert sum(" net=1000:" in row for row in ask("PERIODS b0-0")) == PERIODS
    assert sum(" loss=5000:" in row for row in ask("BALANCE f26")) == PERIODS
    assert ask("BACKWARD") == []

    # Every meter is backward, and its readings cover the range, so none is absent there.
    began = time.time()
    requests = [f"REVERSED {meter} - -" for meter in METERS]
    requests += [f"ABSENT {meter} - -" for meter in METERS if meter[0] == "b"]
    requests += [replacement(meter, 2_000.5) for meter in METERS]
    requests += [replacement("b0-0", period + 0.25) + " FORCE" for period in range(1, PERIODS - 1)]
    with concurrent.futures.ThreadPoolExecutor(8) as managers:
        list(managers.map(correct, [requests[first::8] for first in range(8)]))
    print(f"{len(requests)} corrections: {time.time() - began:.1f} s")
    server.kill()
    server.wait()
    server = start()

    assert [int(row.split()[0]) for row in ask("CORRECTIONS", "")] == [*range(1, len(requests) + 1)]
    assert ask("BUILDINGS") == [row.replace("=4000000:", "=-4000000:") for row in buildings]
    assert [row.split()[:3] for row in ask("LOSSES") if "verdict=partial loss=0:" not in row] == [
        ["f26", "verdict=gaining", "loss=-20000000:interpolated"]]
    assert sum(" net=-1000:" in row for row in ask("PERIODS b0-0")) == PERIODS
    assert sum(" loss=-5000:" in row for row in ask("BALANCE f26")) == PERIODS
    assert len(ask("BACKWARD")) == len(METERS)
    assert len(ask("READINGS b0-0", stamp(0))) == min(len(periods) - 1, 1_000)

    server.terminate()
    assert server.wait(20) == 0

    write_site(unmetered_watts=1_000_000_000)
    server = start()
    load = 250_000_000  # in each period
    assert ask("BUILDINGS") == [row.replace("=4000000:", "=-4000000:") for row in buildings]
    assert [row.split()[:3] for row in ask("LOSSES")] == [
        [name, "verdict=gaining", f"loss={-(load + 5_000 * (name == 'f26')) * PERIODS}:interpolated"]
        for name in METERS if name[0] != "b"]
    assert sum(" net=-1000:" in row for row in ask("PERIODS b0-0")) == PERIODS
    assert sum(f" loss={-load - 5_000}:" in row for row in ask("BALANCE f26")) == PERIODS
    assert len(ask("BACKWARD")) == len(METERS)

    server.terminate()
    assert server.wait(20) == 0
finally:
    server.kill()
