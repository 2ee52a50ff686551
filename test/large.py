#!/usr/bin/env python3
"""Runs the built program on a long sweep, a hard search and the most carriers that it takes."""
from harness import rows, write_spurs


def explanations(bins, spurs, carriers, options):
    """Returns the combination for each spur of a sweep that has 1 kHz bins from 0 Hz."""
    return [row[-1] for row in rows(write_spurs(spurs, bins), f"-f -80 {options}", carriers)]


# 20 million bins, with 200,000 spurs.
found = explanations(20_000_000, range(0, 20_000_000, 100), [100_000, 1000], "-t 1 -m 200")
assert len(found) == 200_000 and found.count("unexplained") == 180_000
assert found[-10] == "200*f1 - f2"

# Twelve carriers have 21^12 combinations, all on whole megahertz, so none is within 3 kHz of these.
megahertz = [2400, 70, 10, 26, 48, 1575, 125, 433, 100, 25, 27, 900]
near_misses = range(1004, 1_000_000, 1000)
found = explanations(1_000_000, near_misses, [1000 * m for m in megahertz], "-t 3 -m 10")
assert found == ["unexplained"] * 999

# Six of the twelve, with a bound that's meant as no limit.
found = explanations(1_000_000, [16_000, *near_misses], [1000 * m for m in megahertz[:6]], "-t 3 -m 1000000")
assert found == ["unexplained"] * 15 + ["f4 - f3"] + ["unexplained"] * 984

# The search goes 1,000 carriers deep.
found = explanations(3000, [1999, 2999], range(1000, 2000), "-t 0 -m 1")
assert found == ["f1000", "f1 + f1000"]
