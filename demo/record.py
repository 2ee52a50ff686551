"""Writes a made-up sweep of a receiver's output, from 1 to 201 MHz, to the file that's named."""
import random
import struct
import sys

START, WIDTH, BINS = 1_000_000, 10_000, 20_001
RF, LO, REF = 915_000_000, 844_550_000, 26_000_000

TONES = [
    (RF - LO, -12),
    (2 * (RF - LO), -48),
    (REF, -63),
    (3 * REF, -71),
    (RF - LO + REF, -77),
    (RF - LO - REF, -78),
    (2 * (RF - LO) - REF, -86),
    (98_700_000, -81),  # An FM station that leaks in.
]

rng = random.Random(1)
levels = [rng.gauss(-105, 2) for _ in range(BINS)]
for frequency, level in TONES:
    center = round((frequency - START) / WIDTH)
    for away in range(-3, 4):
        levels[center + away] = max(levels[center + away], level + rng.random() - 7 * away**2)

with open(sys.argv[1], "wb") as file:
    file.write(struct.pack(f"<4sQQI{BINS}e", b"SWP1", START, WIDTH, BINS, *levels))
