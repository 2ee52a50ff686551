#!/usr/bin/env python3
"""Dozens of carriers on one channel plan have to be quick."""
import math
import random

from harness import expect_formulas, rows, write_demo


def television(count):
    return [55_250 + 6000 * at for at in range(count)]


def explained(found):
    return {row[0]: row[4] for row in found if row[4] != "unexplained"}


demo = write_demo()
found = rows(demo, "-t 5 -f -95 -m 3", television(50), busy_seconds=10)
assert len(found) == 8
assert explained(found) == {"26000.000": "2*f50 - f1 - 3*f2 - 2*f3 - 3*f4 - f5", "78000.000": "f50 - f37"}

found = rows(demo, "-t 5 -f -100 -m 3 --max-order 7", television(80), busy_seconds=10)
assert len(found) == 136 and explained(found)["78000.000"] == "f80 - f67"

expect_formulas("-t 5 -m 3", television(50), {
    26_000: "2*f50 - f1 - 3*f2 - 2*f3 - 3*f4 - f5",
    29_000: "3*f1 + 2*f2 - f35",
    42_000: "f50 - f43",
    78_000: "f50 - f37",
})
expect_formulas("-t 5 -m 3 --max-order 7", television(80), {
    **dict.fromkeys([72_500, 72_540, 72_750, 72_890], "unexplained"),
    73_000: "f80 - f6 - 3*f7 - f8",
    73_250: "f4",
    **dict.fromkeys([73_390, 73_500], "unexplained"),
})


def lowest_orders(carriers, bound, tolerance, spurs):
    """Returns each spur's order, or None. Everything is in kHz, and a set of multiples is an integer's bits."""
    spacing = math.gcd(*carriers)
    steps = [carrier // spacing for carrier in carriers]
    zero = bound * sum(steps)

    def has(multiples, spur):
        low, high = -((tolerance - spur) // spacing), (spur + tolerance) // spacing
        return (multiples >> (zero + low)) & ((1 << (high - low + 1)) - 1) != 0

    def moved(multiples, by):
        return (multiples << by) | (multiples >> by)

    reachable = 1 << zero
    for step in steps * bound:
        reachable |= moved(reachable, step)
    wanted = {spur for spur in spurs if has(reachable, spur)}

    # landings[k][n] has what the first n carriers land on, with an order of k.
    landings, orders = [[1 << zero] * (len(steps) + 1)], {}
    while len(orders) < len(wanted):
        order = len(landings) - 1
        orders |= {spur: order for spur in wanted - orders.keys() if has(landings[order][-1], spur)}
        row = [0]
        for n, step in enumerate(steps):
            row.append(row[n])
            for multiple in range(1, min(bound, order + 1) + 1):
                row[-1] |= moved(landings[-multiple][n], multiple * step)
        landings.append(row)
    return [orders.get(spur) for spur in spurs]


PLANS = [(55_250, 6000), (471_250, 8000), (88_100, 200), (174_928, 1712), (531, 9), (5_180_000, 20_000)]

for seed in range(18):
    rng = random.Random(seed)
    first, step = PLANS[seed % len(PLANS)]
    count = rng.randint(36, 90)
    carriers = [first + step * at for at in sorted(rng.sample(range(count + 10), count))]
    carriers = rng.choice([carriers, carriers[::-1], rng.sample(carriers, count)])
    bound, tolerance, highest = rng.randint(2, 6), rng.choice([5, 100]), rng.choice([None, None, 7, 12])

    options = f"-t {tolerance} -f -100 -m {bound}" + (f" --max-order {highest}" if highest else "")
    found = rows(demo, options, carriers, busy_seconds=10)
    orders = lowest_orders(carriers, bound, tolerance, [round(float(row[0])) for row in found])
    expected = ["-" if order is None or order > (highest or order) else str(order) for order in orders]
    assert [row[2] for row in found] == expected, seed
