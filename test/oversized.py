#!/usr/bin/env python3
"""However long an input is, the built program reads no more of it than its header calls for."""
import os
import random
import subprocess

from harness import command, header, packed, run

OPTIONS = "-c 1 -t 0 -f -80 -m 1".split()
ENDLESS = 32 << 20
BUFFERS = 2 << 20  # What the pipe and the reader may hold, beyond what was asked for.


def from_file(beginning, size):
    """The rest of the file is a hole, which takes no room."""
    with open("sweep", "wb") as file:
        file.write(beginning)
        file.truncate(size)
    outcome = run("sweep", *OPTIONS)
    os.remove("sweep")
    return outcome


def from_endless_pipe(beginning):
    """Returns the outcome, and how many bytes had been sent when the program stopped reading."""
    process = subprocess.Popen(command("/dev/stdin", *OPTIONS), bufsize=0, stdin=-1, stdout=-1, stderr=-1)
    sent = 0
    try:
        sent += process.stdin.write(beginning)
        while sent < ENDLESS:
            sent += process.stdin.write(bytes(1 << 16))
    except BrokenPipeError:
        pass
    stdout, stderr = process.communicate(timeout=60)
    return (process.returncode, stdout.decode(), stderr.decode()), sent


def is_refusal(outcome, reason):
    code, stdout, stderr = outcome
    return (code, stdout) == (1, "") and reason in stderr


for seed in range(40):
    rng = random.Random(seed)
    bins = rng.choice([0, 1, rng.getrandbits(12), rng.getrandbits(20)])
    any_bins = rng.choice([bins, rng.getrandbits(32), 2**32 - 1])
    wrong_magic = rng.choice([b"SWP2", b"swp1", rng.randbytes(4)])
    size = rng.randrange(1 << 39, 1 << 40)

    outcome = from_file(header(0, 1000, any_bins, wrong_magic), size)
    assert is_refusal(outcome, "isn't a sweep file"), (seed, outcome)

    outcome = from_file(header(0, 1000, any_bins), size)
    assert is_refusal(outcome, f"calls for {2 * any_bins} bytes of levels, but it has {size - 24}"), (seed, outcome)

    outcome, sent = from_endless_pipe(header(0, 1000, any_bins, wrong_magic))
    assert is_refusal(outcome, "isn't a sweep file") and sent <= BUFFERS, (seed, outcome, sent)

    outcome, sent = from_endless_pipe(header(0, 1000, bins))
    assert is_refusal(outcome, f"calls for {2 * bins} bytes of levels, but it has more"), (seed, outcome)
    assert sent <= 2 * bins + BUFFERS, (seed, sent)

    # A pipe that does end is read as a file is, whether it's whole or cut short.
    levels = packed([-50, -99]) * 20 + bytes(2 * bins)
    whole = header(0, 1000, 40 + bins) + levels
    outcome = run("/dev/stdin", *OPTIONS, input=whole)
    assert outcome[0] == 0 and outcome == from_file(whole, len(whole)), (seed, outcome)

    outcome = run("/dev/stdin", *OPTIONS, input=header(0, 1000, 41 + min(any_bins, 2**32 - 42)) + levels[:80])
    assert is_refusal(outcome, "bytes of levels, but it has 80"), (seed, outcome)

    outcome = run("/dev/stdin", *OPTIONS, input=whole + b"\0")
    assert is_refusal(outcome, f"calls for {len(levels)} bytes of levels, but it has more"), (seed, outcome)
