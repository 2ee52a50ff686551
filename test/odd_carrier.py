#!/usr/bin/env python3
"""A carrier that's off the others' spacing mustn't make a search slow, wherever it's listed."""
import random

from harness import expect_formulas, in_kilohertz, orders, rows, write_demo, write_spurs

BOX = ["RF=915000", "LO=844550", "REF=26000", "DCDC=2150", "USB=48000", "ETH=25000", "WIFI=2437000"]


def expect_same_orders(rng, sweep, options, spaced, odd, **limits):
    """Lists the odd carriers first, last and anywhere, and returns the orders, which have to agree."""
    expected = orders(sweep, options, odd + spaced, **limits)
    for carriers in [spaced + odd, rng.sample(spaced + odd, len(spaced + odd))]:
        assert orders(sweep, options, carriers, **limits) == expected, (options, carriers)
    return expected


demo = write_demo()
for options, spaced, odd, seconds in [
    ("-m 1000", ["125000", "156250"], "32.768", 2),
    ("-m 100 -d IF=2ppm -d MAINS=1%", ["DCDC=2150", "IF=10700", "CPU=1200000", "WIFI=2437000"], "MAINS=0.05", 2),
    ("-m 50", BOX, "MAINS=0.05", 10),
]:
    lists = [[*spaced[:at], odd, *spaced[at:]] for at in range(len(spaced) + 1)]
    found = [orders(demo, f"-t 5 -f -100 {options}", carriers, busy_seconds=seconds) for carriers in lists]
    assert len(found[0]) == 136 and all(other == found[0] for other in found), options

# Ties still go by the order of the list.
expect_formulas("-t 5 -m 50", [*BOX, "MAINS=0.05"], {
    **dict.fromkeys([70_410, 70_430], "unexplained"),
    70_450: "RF - LO",
    70_480: "unexplained",
    70_500: "3*LO + REF - DCDC - 2*ETH - WIFI",
    **dict.fromkeys([70_520, 70_540, 70_570], "unexplained"),
    70_600: "RF + DCDC + USB - LO - 2*ETH",
    **dict.fromkeys([70_620, 70_640, 70_670], "unexplained"),
    70_700: "3*ETH - 2*DCDC",
})
expect_formulas("-t 0.025 -m 50", [*BOX, "MAINS=0.05"], {
    70_400: "LO + 3*USB + ETH - RF - REF - DCDC",
    70_400.1: "LO + 3*USB + ETH + 2*MAINS - RF - REF - DCDC",
    **dict.fromkeys([70_405, 70_415, 70_425, 70_435], "unexplained"),
    70_449.7: "RF - LO - 6*MAINS",
    70_449.85: "RF - LO - 3*MAINS",
    70_450: "RF - LO",
    70_450.15: "RF + 3*MAINS - LO",
    70_450.3: "RF + 6*MAINS - LO",
})

# A line frequency divides these channels, but there's only room for low orders with a spacing that fine.
rows(demo, "-t 5 -f -95 -m 10 --max-order 30", [*range(471_250, 790_000, 8000), 15.625], busy_seconds=10)

# An odd carrier with a far higher bound than the others has too many multiples to try in each lookup.
carriers = [24_000, 844_550, 25_000, 38_400, 3579.545]
rows(demo, "-t 0.1 -f -120 -m 3 -b f1=10 -b f3=2 -b f5=100000", carriers, busy_seconds=5)

# Usual clocks and oscillators, all on multiples of 50 kHz, and one or two that aren't.
CLOCKS = [2150, 10_700, 19_200, 25_000, 26_000, 48_000, 125_000, 156_250, 844_550, 915_000, 1_200_000, 2_437_000]
ODD = [0.05, 0.06, 0.4, 32.768, 3579.545, 12_288, 14_318.18, 22_579.2]

for seed in range(16):
    rng = random.Random(seed)
    spaced = rng.sample(CLOCKS, rng.randint(4, 9))
    odd = rng.sample(ODD, 1 + seed % 2)
    options = f"-t {rng.choice([1, 5])} -f -100 -m {rng.choice([30, 50, 100] + [1000] * (len(odd) == 1))}"
    expect_same_orders(rng, demo, options, spaced, odd, busy_seconds=10)

# Twelve carriers on a spacing, and one or two that aren't, on a million bins.
for seed in range(8):
    rng = random.Random(seed)
    spacing = rng.choice([200_000, 1_000_000, 1_920_000, 3_250_000])
    spaced = [spacing * rng.randint(5, rng.choice([100, 1500])) for _ in range(12)]
    odd = rng.sample([32_768, 12_288_000, 14_318_180, 22_579_200, rng.randint(1, 10**9)], 1 + seed % 2)
    sweep = write_spurs(rng.sample(range(0, 1_000_000, 2), 200), 1_000_000)
    found = expect_same_orders(rng, sweep, "-t 3 -f -80 -m 10", in_kilohertz(spaced), in_kilohertz(odd))
    assert len(found) == 200, seed

# A real-time clock that's listed after twelve carriers on whole megahertz doesn't reach near misses.
carriers = [1000 * m for m in [2400, 70, 10, 26, 48, 1575, 125, 433, 100, 25, 27, 900]] + [32.768]
found = rows(write_spurs([33, *range(1004, 1_000_000, 1000)], 1_000_000), "-t 3 -f -80 -m 10", carriers)
assert [row[-1] for row in found] == ["f13"] + ["unexplained"] * 999
