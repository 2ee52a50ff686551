#!/usr/bin/env python3
"""However long an input is, the built program reads no more of it than its header calls for."""
import os
import random
import struct
import subprocess

OPTIONS = "-c 1 -t 0 -f -80 -m 1".split()
ENDLESS = 32 << 20
BUFFERS = 2 << 20  # What the pipe and the reader may hold, beyond what was asked for.


def run(name, **streams):
    done = subprocess.run([os.environ["PROGRAM"], name, *OPTIONS], capture_output=True, timeout=60, **streams)
    return done.returncode, done.stdout, done.stderr


def from_file(beginning, size):
    """The rest of the file is a hole, which takes no room."""
    with open("sweep", "wb") as file:
        file.write(beginning)
        file.truncate(size)
    outcome = run("sweep")
    os.remove("sweep")
    return outcome


def from_endless_pipe(beginning):
    """Returns the outcome, and how many bytes had been sent when the program stopped reading."""
    command = [os.environ["PROGRAM"], "/dev/stdin", *OPTIONS]
    process = subprocess.Popen(command, bufsize=0, stdin=-1, stdout=-1, stderr=-1)
    sent = 0
    try:
        sent += process.stdin.write(beginning)
        while sent < ENDLESS:
            sent += process.stdin.write(bytes(1 << 16))
    except BrokenPipeError:
        pass
    stdout, stderr = process.communicate(timeout=60)
    return (process.returncode, stdout, stderr), sent


def header(magic, bins):
    return struct.pack("<4sQQI", magic, 0, 1000, bins)


def is_refusal(outcome, reason):
    code, stdout, stderr = outcome
    return (code, stdout) == (1, b"") and reason.encode() in stderr


for seed in range(40):
    rng = random.Random(seed)
    bins = rng.choice([0, 1, rng.getrandbits(12), rng.getrandbits(20)])
    any_bins = rng.choice([bins, rng.getrandbits(32), 2**32 - 1])
    wrong_magic = rng.choice([b"SWP2", b"swp1", rng.randbytes(4)])
    size = rng.randrange(1 << 39, 1 << 40)

    outcome = from_file(header(wrong_magic, any_bins), size)
    assert is_refusal(outcome, "isn't a sweep file"), (seed, outcome)

    outcome = from_file(header(b"SWP1", any_bins), size)
    assert is_refusal(outcome, f"calls for {2 * any_bins} bytes of levels, but it has {size - 24}"), (seed, outcome)

    outcome, sent = from_endless_pipe(header(wrong_magic, any_bins))
    assert is_refusal(outcome, "isn't a sweep file") and sent <= BUFFERS, (seed, outcome, sent)

    outcome, sent = from_endless_pipe(header(b"SWP1", bins))
    assert is_refusal(outcome, f"calls for {2 * bins} bytes of levels, but it has more"), (seed, outcome)
    assert sent <= 2 * bins + BUFFERS, (seed, sent)

    # A pipe that does end is read as a file is, whether it's whole or cut short.
    levels = struct.pack("<2e", -50, -99) * 20 + bytes(2 * bins)
    whole = header(b"SWP1", 40 + bins) + levels
    outcome = run("/dev/stdin", input=whole)
    assert outcome[0] == 0 and outcome == from_file(whole, len(whole)), (seed, outcome)

    outcome = run("/dev/stdin", input=header(b"SWP1", 41 + min(any_bins, 2**32 - 42)) + levels[:80])
    assert is_refusal(outcome, "bytes of levels, but it has 80"), (seed, outcome)

    outcome = run("/dev/stdin", input=whole + b"\0")
    assert is_refusal(outcome, f"calls for {len(levels)} bytes of levels, but it has more"), (seed, outcome)
