#!/usr/bin/env python3
"""The report and the exit code are the same even if the warning can't be written."""
import os

from harness import run, write_spurs

sweep = write_spurs([1], bins=3, start=4000, width=10_000)
arguments = [sweep, *"-c 10 -t 3 -f -80 -m 1".split()]
code, report, warning = run(*arguments)
assert code == 0 and "unexplained" in report and "5.000" in warning

reader, broken_pipe = os.pipe()
os.close(reader)
with open("/dev/full", "wb") as full, open(sweep, "rb") as read_only:
    for way in [{"stderr": broken_pipe}, {"stderr": full}, {"stderr": read_only}, {"preexec_fn": lambda: os.close(2)}]:
        assert run(*arguments, **way)[:2] == (0, report), way
