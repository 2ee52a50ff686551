#!/usr/bin/env python3
"""Compares the built program's whole report with one worked out from SPEC.md's words."""
import itertools
import os
import random
import struct
import subprocess
from decimal import Decimal


def kilohertz(hertz):
    return f"{Decimal(hertz) / 1000:.3f}"


def peak_bins(levels, floor):
    runs = [list(run) for _, run in itertools.groupby(range(len(levels)), levels.__getitem__)]
    for at, run in enumerate(runs):
        level = levels[run[0]]
        beside = [levels[runs[other][0]] for other in (at - 1, at + 1) if 0 <= other < len(runs)]
        if level > floor and all(other < level for other in beside):
            yield run[(len(run) - 1) // 2]


def explanation(spur, products, tolerance):
    fitting = [(sum(map(abs, c)), c, f) for c, f in products if abs(f - spur) <= tolerance]
    if not fitting:
        return ["-", "-", "unexplained"]

    order, best, frequency = min(fitting, key=lambda fit: (fit[0], [-c for c in fit[1]]))
    terms = [(c, f"f{at + 1}" if abs(c) == 1 else f"{abs(c)}*f{at + 1}") for at, c in enumerate(best)]
    formula = " + ".join(term for c, term in terms if c > 0)
    formula += "".join(f" - {term}" for c, term in terms if c < 0)
    return [str(order), kilohertz(spur - frequency), formula or "DC"]


def check(seed):
    rng = random.Random(seed)
    reference = rng.choice([1, 10, 1000])  # Carriers that share a reference tie often.
    carriers = [reference * rng.randint(1, 30) + rng.choice([0, 0, 1]) for _ in range(rng.randint(1, 5))]
    bound, tolerance = rng.randint(0, 3), rng.choice([0, 1, 7, 300])
    start, width = rng.choice([0, 17]), rng.choice([1, 3, reference])
    levels = [rng.choice([-100, -90, -80.5, -40.25]) for _ in range(rng.randint(0, 120))]
    floor = rng.choice([-120, -90, -85])

    with open("sweep", "wb") as file:
        file.write(struct.pack(f"<4sQQI{len(levels)}e", b"SWP1", start, width, len(levels), *levels))

    command = [os.environ["PROGRAM"], "sweep", "-t", kilohertz(tolerance), "-f", str(floor), "-m", str(bound)]
    for carrier in carriers:
        command += ["-c", kilohertz(carrier)]
    report = subprocess.run(command, check=True, capture_output=True, text=True).stdout

    combinations = itertools.product(range(-bound, bound + 1), repeat=len(carriers))
    products = [(c, sum(k * f for k, f in zip(c, carriers))) for c in combinations]
    expected = []
    for at in peak_bins(levels, floor):
        spur = start + at * width
        expected.append([kilohertz(spur), f"{levels[at]:.2f}"] + explanation(spur, products, tolerance))

    rows = [line.split(maxsplit=4) for line in report.splitlines()[1:]]
    assert rows == expected, f"seed {seed}: {command}\n{rows}\n{expected}"


for seed in range(300):
    check(seed)
