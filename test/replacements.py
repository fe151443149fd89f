#!/usr/bin/env python3
"""Runs the built server on the largest site, and makes the replacements that cost the most to check.

One meter reports every second, and another is replaced in every period.
"""
import sys
from fractions import Fraction

sys.dont_write_bytecode = True
from harness import *

write_site()
server = start()
try:
    send_all([reading(meter, period) for meter in METERS if meter[0] != "b"
              for period in range(-LONGEST_REVISABLE, PERIODS + LONGEST_REVISABLE + 1, 500)])

    # A replacement is checked against a day on each side of it.
    send_all([reading("f0", 20_000 + Fraction(second, PERIOD)) for second in range(-86_400, 86_401)])
    assert len(ask(replacement("f0", 20_000), "")) == 1
    correct([replacement("f1", period) for period in range(20_000, 21_000)])

    server.terminate()
    assert server.wait(20) == 0
finally:
    server.kill()
