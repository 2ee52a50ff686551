#!/usr/bin/env python3
"""Dozens of carriers on one channel plan have to be quick."""
from timed import rows


def television(count):
    return [55_250 + 6000 * at for at in range(count)]


def explained(found):
    return {row[0]: row[4] for row in found if row[4] != "unexplained"}


found = rows("-t 5 -f -95 -m 3", television(50), seconds=10)
assert len(found) == 8
assert explained(found) == {"26000.000": "2*f50 - f1 - 3*f2 - 2*f3 - 3*f4 - f5", "78000.000": "f50 - f37"}

found = rows("-t 5 -f -100 -m 3 --max-order 7", television(80), seconds=10)
assert len(found) == 136 and explained(found)["78000.000"] == "f80 - f67"
