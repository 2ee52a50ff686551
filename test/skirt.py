#!/usr/bin/env python3
"""Runs --skirt on a million bins with 290,000 peaks or more, and compares it with a run without."""
import random
import time

import harness

BINS = 1_000_000
EXTRA_SECONDS = 5  # It takes no longer at all, and a scan of each peak's skirt would take minutes.


def timed_rows(sweep, options=""):
    started = time.monotonic()
    rows = harness.rows(sweep, f"-t 3 -f -200 -m 20 {options}", ["LO=26000", "2150"])
    return time.monotonic() - started, rows


def comb(height):
    """Every other bin is a peak, and its level is the height for how far along it is, from 0 to 1."""
    return [-250 if at % 2 else height(at / BINS) for at in range(BINS)]


rng = random.Random(0)
for shape, levels in [
    ("noise", [rng.gauss(-105, 2) for _ in range(BINS)]),
    ("rising", comb(lambda along: 200 * along - 100)),
    ("falling", comb(lambda along: 100 - 200 * along)),
    ("valley", comb(lambda along: abs(200 * along - 100))),
    ("level", comb(lambda along: -50)),
]:
    sweep = harness.write_sweep(0, 1000, levels)
    plain_seconds, plain = timed_rows(sweep)
    by_frequency = {row[0]: row for row in plain}
    assert len(plain) >= 290_000, shape

    for skirt in ["0", "2", "1000", "300000", "1e15"]:
        seconds, rows = timed_rows(sweep, f"--skirt {skirt}")
        assert seconds < plain_seconds + EXTRA_SECONDS, (shape, skirt, seconds, plain_seconds)

        # Each peak is reported once, and apart from its count a line is what it was.
        assert sum(1 + int(row[2]) for row in rows) == len(plain), (shape, skirt)
        assert all(row[:2] + row[3:] == by_frequency[row[0]] for row in rows), (shape, skirt)
        assert len(rows) == {"0": len(plain), "1e15": 1}.get(skirt, len(rows)), (shape, skirt)
