#!/usr/bin/env python3
"""Compares the built program's whole report, byte for byte, with one worked out from SPEC.md's words."""
import bisect
import collections
import dataclasses
import itertools
import math
import os
import random
import struct
import subprocess
from decimal import ROUND_HALF_UP, Decimal

MAX_HERTZ = 10**18


@dataclasses.dataclass
class Case:
    carriers: list
    names: list  # None for a carrier that isn't given one.
    bound: int
    tolerance: int
    floor: float
    start: int
    width: int
    levels: list


def kilohertz(hertz):
    return f"{Decimal(hertz) / 1000:.3f}"


def decibels(level):
    return str(Decimal(level).quantize(Decimal("0.01"), ROUND_HALF_UP) if math.isfinite(level) else Decimal(level))


def peak_bins(levels, floor):
    runs = [list(run) for _, run in itertools.groupby(range(len(levels)), levels.__getitem__)]
    for at, run in enumerate(runs):
        level = levels[run[0]]
        beside = [levels[runs[other][0]] for other in (at - 1, at + 1) if 0 <= other < len(runs)]
        if level > floor and all(other < level for other in beside):
            yield run[(len(run) - 1) // 2]


def rank(combination):
    return sum(map(abs, combination)), [-c for c in combination]


def products(carriers, bound):
    """Returns combinations as (frequency, coefficients), sorted. It lists them all if it can."""
    multiples = range(-bound, bound + 1)
    if len(multiples) ** len(carriers) <= 20_000:
        combinations = itertools.product(multiples, repeat=len(carriers))
        return sorted((sum(k * f for k, f in zip(c, carriers)), c) for c in combinations)

    # Of two beginnings that land on one frequency, the worse can't begin the best combination.
    best = {0: ()}
    for carrier in carriers:
        landing = collections.defaultdict(list)
        for (frequency, begun), k in itertools.product(best.items(), multiples):
            landing[frequency + k * carrier].append(begun + (k,))
        best = {frequency: min(rivals, key=rank) for frequency, rivals in landing.items()}
    return sorted(best.items())


def explanation(spur, candidates, tolerance, names):
    low, high = (bisect.bisect_left(candidates, (edge,)) for edge in (spur - tolerance, spur + tolerance + 1))
    if low == high:
        return ["-", "-", "unexplained"]

    frequency, best = min(candidates[low:high], key=lambda fit: rank(fit[1]))
    terms = [(c, name if abs(c) == 1 else f"{abs(c)}*{name}") for c, name in zip(best, names)]
    formula = " + ".join(term for c, term in terms if c > 0)
    formula += "".join(f" - {term}" for c, term in terms if c < 0)
    return [str(sum(map(abs, best))), kilohertz(spur - frequency), formula or "DC"]


def expected_rows(case):
    names = [name or f"f{at + 1}" for at, name in enumerate(case.names)]
    candidates = products(case.carriers, case.bound)
    for at in peak_bins(case.levels, case.floor):
        spur = case.start + at * case.width
        yield [kilohertz(spur), decibels(case.levels[at])] + explanation(spur, candidates, case.tolerance, names)


def table(rows):
    if not rows:
        return "No peak is above the floor.\n"

    rows = [["spur kHz", "level", "order", "offset kHz", "combination"]] + rows
    widths = [max(len(row[column]) for row in rows) for column in range(4)] + [0]
    return "".join("  ".join(map(str.rjust, row, widths)) + "\n" for row in rows)


def command_for(case, rng):
    def option(short, long, value):
        return rng.choice([[short, str(value)], [long, str(value)], [f"{long}={value}"]])

    def typed(hertz):
        return rng.choice([kilohertz(hertz), kilohertz(hertz).rstrip("0").rstrip(".")])

    arguments = [
        option("-c", "--carrier", f"{name}={typed(carrier)}" if name else typed(carrier))
        for name, carrier in zip(case.names, case.carriers)
    ]

    # The carriers keep their order, and the rest go anywhere among them.
    for other in [
        ["sweep"],
        option("-t", "--tolerance", typed(case.tolerance)),
        option("-f", "--floor", case.floor),
        option("-m", "--max-coefficient", case.bound),
    ]:
        arguments.insert(rng.randint(0, len(arguments)), other)
    return [os.environ["PROGRAM"], *itertools.chain(*arguments)]


def small(rng):
    reference = rng.choice([1, 10, 1000])  # Carriers that share a reference tie often.
    carriers = [reference * rng.randint(1, 30) + rng.choice([0, 0, 1]) for _ in range(rng.randint(1, 5))]
    bound, tolerance = rng.randint(0, 3), rng.choice([0, 1, 7, 300])
    start, width = rng.choice([0, 17]), rng.choice([1, 3, reference])
    levels = [rng.choice([-100, -90, -80.5, -40.25]) for _ in range(rng.randint(0, 120))]
    return Case(carriers, [None] * len(carriers), bound, tolerance, rng.choice([-120, -90, -85]), start, width, levels)


def any_level(rng):
    (level,) = struct.unpack("<e", struct.pack("<H", rng.getrandbits(16)))
    return rng.choice([math.inf, -math.inf]) if math.isnan(level) else level


def aimed(rng, carriers, bound, tolerance):
    """Returns a case with a spur on a combination, or just inside or outside its tolerance."""
    names = rng.sample(["LO", "RF", "lo", "REF_10", "x", "dc", "f0", "F1", "e3"] + [None] * 12, len(carriers))
    miss = rng.choice([-1, 1]) * rng.choice([0, tolerance, tolerance + 1])
    aim = abs(sum(rng.randint(-bound, bound) * carrier for carrier in carriers) + miss)
    aim = min(aim, MAX_HERTZ)

    # A carrier's step leads to other combinations, and the tolerance's to the edges of this one.
    width = rng.choice([rng.choice(carriers), math.gcd(*carriers), max(tolerance // 2, 1)])
    below, above = min(aim // width, 60), min((MAX_HERTZ - aim) // width, 60)
    palette = [any_level(rng) for _ in range(3)] + [-80.125, -99]
    levels = [rng.choice(palette) for _ in range(below + 1 + above)]
    levels[below] = math.inf
    floor = rng.choice([-1e5, -80.125, -80.1251, 0])
    return Case(carriers, names, bound, tolerance, floor, aim - below * width, width, levels)


def radio(rng):
    """Unrelated carriers, up to 40 GHz. Fewer of them get a higher bound."""
    count, bound = rng.choice([(1, 5000), (2, 60), (3, 12), (4, 5), (6, 2), (9, 1)])
    carriers = [rng.randint(1, 4 * 10 ** rng.randint(5, 10)) for _ in range(count)]
    return aimed(rng, carriers, bound, rng.choice([0, 500, 3000, 2_000_000]))


def synthesizer(rng):
    """Many carriers on one reference, with too many combinations to list."""
    reference = rng.choice([32_768, 1_000_000, 26_000_000])
    carriers = [reference * rng.randint(1, 25) for _ in range(rng.randint(6, 12))]
    return aimed(rng, carriers, rng.randint(4, 10), rng.choice([0, 3000, reference]))


def extreme(rng):
    """Carriers whose sum times the bound is at the limit, with a tolerance that may be too."""
    count, bound = rng.choice([(1, 1), (1, 1000), (2, 1), (2, 25), (3, 5), (4, 2), (7, 1)])
    cuts = [0, *sorted(rng.sample(range(1, MAX_HERTZ // bound), count - 1)), MAX_HERTZ // bound]
    carriers = [high - low for low, high in zip(cuts, cuts[1:])]
    return aimed(rng, carriers, bound, rng.choice([0, 1, 10**15, MAX_HERTZ // 3, MAX_HERTZ - 1, MAX_HERTZ]))


def check(kind, seed):
    rng = random.Random(seed)
    case = kind(rng)
    with open("sweep", "wb") as file:
        bins = len(case.levels)
        file.write(struct.pack(f"<4sQQI{bins}e", b"SWP1", case.start, case.width, bins, *case.levels))

    command = command_for(case, rng)
    run = subprocess.run(command, capture_output=True, text=True, timeout=60)
    rows = list(expected_rows(case))
    expected = table(rows)
    assert (run.returncode, run.stderr, run.stdout) == (0, "", expected), (
        f"{kind.__name__}, seed {seed}: {command}\n{run.stderr}{run.stdout}\n{expected}"
    )
    return rows


for kind, seeds, high_order in [(small, 300, 8), (radio, 80, 1000), (synthesizer, 40, 20), (extreme, 80, 100)]:
    orders = [row[2] for seed in range(seeds) for row in check(kind, seed)]

    # Agreeing would show little if the cases were all unexplained, or all easy.
    explained = [int(order) for order in orders if order != "-"]
    assert 100 <= len(explained) <= len(orders) - 100 and max(explained) >= high_order, kind.__name__
