#!/usr/bin/env python3
"""A generous bound or a drift mustn't make an easy search slow.

Each takes about a second or less, and hours without the pruning that it tests.
"""
import math
import random

import harness

BINS = 1_000_000


def orders(spurs, carriers, bound, *options, **limits):
    """Returns each spur's order, or "-". The spurs are in kHz, and the carriers in Hz."""
    options = " ".join([f"-t 3 -f -80 -m {bound}", *options])
    return harness.orders(harness.write_spurs(spurs, BINS), options, harness.in_kilohertz(carriers), **limits)


# Raising the bound changes no order that's within the old one, and can't explain a spur that's off
# the carriers' spacing. A clock that's listed first may add to them.
for seed in range(12):
    rng = random.Random(seed)
    spaced = [1_000_000 * rng.randint(5, 2500) for _ in range(rng.randint(4, 7))]
    clock = [31_250] * (seed % 2)
    spacing = math.gcd(*clock, *spaced)
    spurs = sorted({*rng.sample(range(0, BINS, 2), 200), *rng.sample(range(0, BINS, 1000), 20)})

    before = orders(spurs, clock + spaced, 20)
    after = orders(spurs, clock + spaced, [10**3, 10**5, 10**7][seed % 3])
    for spur, old, new in zip(spurs, before, after, strict=True):
        miss = min(1000 * spur % spacing, -1000 * spur % spacing)
        assert (new == "-") == (miss > 3000), (seed, spur)
        assert old == "-" or int(new) == int(old) or 20 < int(new) < int(old), (seed, spur)

# With a highest order, a bound that's meant as no limit is as quick as one that just allows it.
for seed in range(2):
    rng = random.Random(seed)
    carriers = [1_000_000 * rng.randint(5, 2500) for _ in range(12)] + [32_768, 14_318_180]
    spurs = rng.sample(range(0, BINS, 2), 200)

    expected = [order if order != "-" and int(order) <= 12 else "-" for order in orders(spurs, carriers, 12)]
    assert orders(spurs, carriers, 1000, "--max-order=12") == expected, seed

# Eight unrelated carriers at 20 ppm each have to take under 10 seconds, and take well under one.
# Drift never raises a spur's order, and a highest order only takes away what's above it.
for seed, highest in enumerate([3 * 10**7, 10**8, 25 * 10**8, 4 * 10**10]):
    rng = random.Random(seed)
    carriers = [rng.randint(10**6, highest) for _ in range(8)]
    drifts = [f"--drift=f{at + 1}=20ppm" for at in range(8)]
    spurs = rng.sample(range(0, BINS, 2), 200)

    exact = orders(spurs, carriers, 10)
    drifting = orders(spurs, carriers, 10, *drifts, seconds=10)
    limited = orders(spurs, carriers, 10, *drifts, "--max-order=7", seconds=10)
    assert len(drifting) == 200 and drifting != exact, seed
    assert all(old == "-" or int(new) <= int(old) for old, new in zip(exact, drifting, strict=True)), seed
    assert limited == [order if order != "-" and int(order) <= 7 else "-" for order in drifting], seed

# Carriers on one spacing have many combinations whose windows only just miss a spur.
rng = random.Random(0)
carriers = [1_000_000 * rng.randint(5, 1000) for _ in range(12)]
found = orders(rng.sample(range(0, BINS, 2), 200), carriers, 10, *[f"--drift=f{at + 1}=2ppm" for at in range(12)])
assert 10 < found.count("-") < 190
