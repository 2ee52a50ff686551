#!/usr/bin/env python3
"""Compares the built program's whole report, byte for byte, with one worked out from the rules' words."""
import bisect
import collections
import dataclasses
import itertools
import math
import random
import struct
from decimal import ROUND_HALF_UP, Decimal
from fractions import Fraction

import harness

MAX_HERTZ = 10**18


@dataclasses.dataclass
class Case:
    carriers: list
    names: list  # None for a carrier that isn't given one.
    bound: int
    tolerance: int
    floor: float
    start: int
    width: int
    levels: list
    bounds: dict = dataclasses.field(default_factory=dict)  # By the carrier's place, as are the drifts.
    drifts: dict = dataclasses.field(default_factory=dict)  # Each is as it's typed, such as "20ppm".
    max_order: int = None
    skirt: int = None

    def shown_names(self):
        return [name or f"f{at + 1}" for at, name in enumerate(self.names)]


def kilohertz(hertz):
    return f"{Decimal(hertz) / 1000:.3f}"


def decibels(level):
    return str(Decimal(level).quantize(Decimal("0.01"), ROUND_HALF_UP) if math.isfinite(level) else Decimal(level))


def peak_bins(levels, floor):
    runs = [list(run) for _, run in itertools.groupby(range(len(levels)), levels.__getitem__)]
    for at, run in enumerate(runs):
        level = levels[run[0]]
        beside = [levels[runs[other][0]] for other in (at - 1, at + 1) if 0 <= other < len(runs)]
        if level > floor and all(other < level for other in beside):
            yield run[(len(run) - 1) // 2]


def lines(case):
    """Returns the count of ripples for each bin that has a line."""
    peaks = list(peak_bins(case.levels, case.floor))
    if case.skirt is None:
        return dict.fromkeys(peaks, 0)

    def stronger_near(at):
        near = [other for other in peaks if abs(other - at) * case.width <= case.skirt]
        return [other for other in near if (case.levels[other], -other) > (case.levels[at], -at)]

    counts = {at: 0 for at in peaks if not stronger_near(at)}
    for at in set(peaks) - set(counts):
        while at not in counts:
            at = max(stronger_near(at), key=lambda other: (case.levels[other], -other))
        counts[at] += 1
    return counts


def rank(combination):
    return sum(map(abs, combination)), [-c for c in combination]


def drift_hertz(typed, carrier):
    if typed.endswith("ppm"):
        return math.ceil(Fraction(typed[:-3]) / 10**6 * carrier)
    if typed.endswith("%"):
        return math.ceil(Fraction(typed[:-1]) / 100 * carrier)
    return int(Fraction(typed) * 1000)


def dot(a, b):
    return sum(x * y for x, y in zip(a, b))


def products(carriers, bounds, drifts):
    """Returns combinations as (frequency, drift, coefficients), sorted. It lists them all if it can."""
    multiples = [range(-bound, bound + 1) for bound in bounds]
    if math.prod(map(len, multiples)) <= 20_000:
        return sorted((dot(c, carriers), dot(map(abs, c), drifts), c) for c in itertools.product(*multiples))

    # Of two beginnings with one frequency and one drift, the worse can't begin the best combination.
    best = {(0, 0): ()}
    for carrier, drift, choices in zip(carriers, drifts, multiples):
        landing = collections.defaultdict(list)
        for ((frequency, width), begun), k in itertools.product(best.items(), choices):
            landing[frequency + k * carrier, width + abs(k) * drift].append(begun + (k,))
        best = {place: min(rivals, key=rank) for place, rivals in landing.items()}
    return sorted((*place, c) for place, c in best.items())


def explanation(spur, candidates, widest, tolerance, names):
    """Returns the order, offset, window and formula."""
    low, high = (bisect.bisect_left(candidates, (edge,)) for edge in (spur - widest, spur + widest + 1))
    fitting = [fit for fit in candidates[low:high] if abs(spur - fit[0]) <= tolerance + fit[1]]
    if not fitting:
        return ["-", "-", "-", "unexplained"]

    frequency, drift, best = min(fitting, key=lambda fit: rank(fit[2]))
    terms = [(c, name if abs(c) == 1 else f"{abs(c)}*{name}") for c, name in zip(best, names)]
    formula = " + ".join(term for c, term in terms if c > 0)
    formula += "".join(f" - {term}" for c, term in terms if c < 0)
    return [str(sum(map(abs, best))), kilohertz(spur - frequency), kilohertz(tolerance + drift), formula or "DC"]


def bounds_and_drifts(case):
    places = range(len(case.carriers))
    drifts = [drift_hertz(case.drifts.get(at, "0"), case.carriers[at]) for at in places]
    return [case.bounds.get(at, case.bound) for at in places], drifts


def expected_rows(case):
    bounds, drifts = bounds_and_drifts(case)
    candidates = products(case.carriers, bounds, drifts)
    if case.max_order is not None:
        candidates = [fit for fit in candidates if rank(fit[2])[0] <= case.max_order]

    widest = case.tolerance + dot(bounds, drifts)
    for at, ripples in lines(case).items():
        spur = case.start + at * case.width
        found = explanation(spur, candidates, widest, case.tolerance, case.shown_names())
        yield [kilohertz(spur), decibels(case.levels[at]), str(ripples)] + found


def table(rows, shows_ripples, shows_windows):
    if not rows:
        return "No peak is above the floor.\n"

    rows = [["spur kHz", "level", "ripples", "order", "offset kHz", "window kHz", "combination"]] + rows
    if not shows_windows:
        rows = [row[:5] + row[6:] for row in rows]
    if not shows_ripples:
        rows = [row[:2] + row[3:] for row in rows]
    widths = [max(len(row[column]) for row in rows) for column in range(len(rows[0]) - 1)] + [0]
    return "".join("  ".join(map(str.rjust, row, widths)) + "\n" for row in rows)


def warning(case):
    if case.tolerance >= case.width // 2:
        return ""
    return (
        "spurs: warning: true products may be missed, "
        f"since the tolerance is less than half a bin, which is {kilohertz(case.width // 2)} kHz\n"
    )


def arguments_for(case, sweep, rng):
    def option(short, long, value):
        return rng.choice([[short, str(value)], [long, str(value)], [f"{long}={value}"]])

    def typed(hertz):
        return rng.choice([kilohertz(hertz), kilohertz(hertz).rstrip("0").rstrip(".")])

    arguments = [
        option("-c", "--carrier", f"{name}={typed(carrier)}" if name else typed(carrier))
        for name, carrier in zip(case.names, case.carriers)
    ]

    names = case.shown_names()

    # The carriers keep their order, and the rest go anywhere among them.
    for other in [
        [sweep],
        option("-t", "--tolerance", typed(case.tolerance)),
        option("-f", "--floor", case.floor),
        option("-m", "--max-coefficient", case.bound),
        *(option("-b", "--bound", f"{names[at]}={bound}") for at, bound in case.bounds.items()),
        *(option("-d", "--drift", f"{names[at]}={drift}") for at, drift in case.drifts.items()),
        *([["--max-order", str(case.max_order)]] if case.max_order is not None else []),
        *([["--skirt", typed(case.skirt)]] if case.skirt is not None else []),
    ]:
        arguments.insert(rng.randint(0, len(arguments)), other)
    return list(itertools.chain(*arguments))


def small(rng):
    spacing = rng.choice([1, 10, 1000])  # Carriers that share a spacing tie often.
    carriers = [spacing * rng.randint(1, 30) + rng.choice([0, 0, 1]) for _ in range(rng.randint(1, 5))]
    bound, tolerance = rng.randint(0, 3), rng.choice([0, 1, 7, 300])
    start, width = rng.choice([0, 17]), rng.choice([1, 3, spacing])
    levels = [rng.choice([-100, -90, -80.5, -40.25]) for _ in range(rng.randint(0, 120))]
    return Case(carriers, [None] * len(carriers), bound, tolerance, rng.choice([-120, -90, -85]), start, width, levels)


def any_level(rng):
    (level,) = struct.unpack("<e", struct.pack("<H", rng.getrandbits(16)))
    return rng.choice([math.inf, -math.inf]) if math.isnan(level) else level


def aimed(rng, carriers, bound, tolerance):
    """Returns a case with a spur on a combination, or just inside or outside its tolerance."""
    names = rng.sample(["LO", "RF", "lo", "REF_10", "x", "dc", "f0", "F1", "e3"] + [None] * 12, len(carriers))
    miss = rng.choice([-1, 1]) * rng.choice([0, tolerance, tolerance + 1])
    aim = abs(sum(rng.randint(-bound, bound) * carrier for carrier in carriers) + miss)
    aim = min(aim, MAX_HERTZ)

    # A carrier's step leads to other combinations, and the tolerance's to the edges of this one.
    width = rng.choice([rng.choice(carriers), math.gcd(*carriers), max(tolerance // 2, 1)])
    below, above = min(aim // width, 60), min((MAX_HERTZ - aim) // width, 60)
    palette = [any_level(rng) for _ in range(3)] + [-80.125, -99]
    levels = [rng.choice(palette) for _ in range(below + 1 + above)]
    levels[below] = math.inf
    floor = rng.choice([-1e5, -80.125, -80.1251, 0])
    return Case(carriers, names, bound, tolerance, floor, aim - below * width, width, levels)


def radio(rng):
    """Unrelated carriers, up to 40 GHz. Fewer of them get a higher bound."""
    count, bound = rng.choice([(1, 5000), (2, 60), (3, 12), (4, 5), (6, 2), (9, 1)])
    carriers = [rng.randint(1, 4 * 10 ** rng.randint(5, 10)) for _ in range(count)]
    return aimed(rng, carriers, bound, rng.choice([0, 500, 3000, 2_000_000]))


def synthesizer(rng):
    """Many carriers on one spacing, with too many combinations to list."""
    spacing = rng.choice([32_768, 1_000_000, 26_000_000])
    carriers = [spacing * rng.randint(1, 25) for _ in range(rng.randint(6, 12))]
    return aimed(rng, carriers, rng.randint(4, 10), rng.choice([0, 3000, spacing]))


def extreme(rng):
    """Carriers whose sum times the bound is at the limit, with a tolerance that may be too."""
    count, bound = rng.choice([(1, 1), (1, 1000), (2, 1), (2, 25), (3, 5), (4, 2), (7, 1)])
    cuts = [0, *sorted(rng.sample(range(1, MAX_HERTZ // bound), count - 1)), MAX_HERTZ // bound]
    carriers = [high - low for low, high in zip(cuts, cuts[1:])]
    return aimed(rng, carriers, bound, rng.choice([0, 1, 10**15, MAX_HERTZ // 3, MAX_HERTZ - 1, MAX_HERTZ]))


def with_limits(rng, case, drifts):
    """Gives the case these drifts, and maybe some lower bounds and a highest order."""
    case.drifts = {at: typed for at, typed in drifts.items() if drift_hertz(typed, case.carriers[at]) < case.carriers[at]}
    case.bounds = {at: rng.randint(0, case.bound) for at in range(len(case.carriers)) if rng.random() < 0.3}
    if case.bounds and rng.random() < 0.5:  # The same bounds, with some of them above -m.
        case.bounds, case.bound = dict(enumerate(bounds_and_drifts(case)[0])), rng.randint(0, 1)
    case.max_order = rng.choice([None, rng.randint(0, sum(bounds_and_drifts(case)[0]))])
    return case


def aimed_at_window(rng, case):
    """Moves the sweep so that its loudest bin is at the edge of a combination's window, or just outside."""
    bounds, drifts = bounds_and_drifts(case)
    combination = [rng.randint(-bound, bound) for bound in bounds]
    miss = case.tolerance + dot(map(abs, combination), drifts) + rng.choice([0, 1])
    aim = min(abs(dot(combination, case.carriers) + rng.choice([-1, 1]) * miss), MAX_HERTZ)

    below, above = min(aim // case.width, 20), min((MAX_HERTZ - aim) // case.width, 20)
    case.levels = [-50 if at % 2 == 0 else -99 for at in range(-below, above + 1)]
    case.start, case.floor = aim - below * case.width, -80
    return case


def small_drifting(rng):
    case = small(rng)
    amounts = ["0", "0.001", "0.004", "0.25", "1%", "12.5%", "90%", "0.001ppm", "2000ppm"]
    drifts = {at: rng.choice(amounts) for at in range(len(case.carriers)) if rng.random() < 0.5}
    return with_limits(rng, case, drifts)


def radio_drifting(rng):
    case = radio(rng)
    amounts = ["0.1ppm", "2.5ppm", "20ppm", "0.005%", "2%", "0.043", "43"]
    drifts = {at: rng.choice(amounts) for at in range(len(case.carriers)) if rng.random() < 0.8}
    return aimed_at_window(rng, with_limits(rng, case, drifts))


def synthesizer_drifting(rng):
    case = synthesizer(rng)
    case.bound = min(case.bound, 5)
    drifts = {at: "0.5" for at in rng.sample(range(len(case.carriers)), 2)}
    return aimed_at_window(rng, with_limits(rng, case, drifts))


def extreme_drifting(rng):
    """Part of each carrier becomes its drift, so the total stays at the limit."""
    case = extreme(rng)
    drifts = [rng.choice([0, 1, total // 1000, (total - 1) // 2]) for total in case.carriers]
    case.carriers = [total - drift for total, drift in zip(case.carriers, drifts)]
    return aimed_at_window(rng, with_limits(rng, case, dict(enumerate(map(kilohertz, drifts)))))


def with_skirt(rng):
    """Any kind of case, with a skirt that's a whole number of bins, or a hertz less."""
    case = rng.choice([small, radio, extreme, small_drifting, radio_drifting, extreme_drifting])(rng)
    bins = rng.choice([0, 2, 3, 4, 6, 10, 30, MAX_HERTZ])
    case.skirt = min(max(bins * case.width - rng.choice([0, 1]), 0), MAX_HERTZ)
    return case


def check(kind, seed):
    rng = random.Random(seed)
    case = kind(rng)
    arguments = arguments_for(case, harness.write_sweep(case.start, case.width, case.levels), rng)
    code, report, errors = harness.run(*arguments)
    rows = list(expected_rows(case))
    expected = table(rows, case.skirt is not None, bool(case.drifts))
    assert (code, errors, report) == (0, warning(case), expected), (
        f"{kind.__name__}, seed {seed}: {arguments}\n{errors}{report}\n{expected}"
    )
    return rows


for kind, seeds, high_order in [
    (small, 300, 8),
    (radio, 80, 1000),
    (synthesizer, 40, 20),
    (extreme, 80, 100),
    (small_drifting, 300, 8),
    (radio_drifting, 80, 1000),
    (synthesizer_drifting, 20, 15),
    (extreme_drifting, 100, 100),
    (with_skirt, 500, 100),
]:
    orders = [row[3] for seed in range(seeds) for row in check(kind, seed)]

    # Agreeing would show little if the cases were all unexplained, or all easy.
    explained = [int(order) for order in orders if order != "-"]
    assert 100 <= len(explained) <= len(orders) - 100 and max(explained) >= high_order, kind.__name__
