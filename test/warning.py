#!/usr/bin/env python3
"""The report and the exit code are the same even if the warning can't be written."""
import os
import struct
import subprocess

with open("sweep", "wb") as file:
    file.write(struct.pack("<4sQQI3e", b"SWP1", 4000, 10_000, 3, -110, -50, -110))

command = [os.environ["PROGRAM"], "sweep", "-c", "10", "-t", "3", "-f", "-80", "-m", "1"]
warned = subprocess.run(command, check=True, capture_output=True, timeout=60)
assert b"unexplained" in warned.stdout and b"5.000" in warned.stderr

reader, broken_pipe = os.pipe()
os.close(reader)
with open("/dev/full", "wb") as full, open("sweep", "rb") as read_only:
    for way in [{"stderr": broken_pipe}, {"stderr": full}, {"stderr": read_only}, {"preexec_fn": lambda: os.close(2)}]:
        run = subprocess.run(command, stdout=subprocess.PIPE, timeout=60, **way)
        assert (run.returncode, run.stdout) == (0, warned.stdout), way
