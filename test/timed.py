"""Runs the built program within a time limit."""
import os
import pathlib
import resource
import struct
import subprocess
import sys

CORES = 4

subprocess.run([sys.executable, pathlib.Path(__file__).parent.parent / "demo/record.py", "demo.swp"], check=True)


def sweep_of(spurs):
    """Writes a sweep of 50 Hz bins whose only peaks above -80 are these, in kHz, and returns its name."""
    bins = [round(20 * float(spur)) for spur in spurs]
    levels = [-110] * (bins[-1] - bins[0] + 1)
    for at in bins:
        levels[at - bins[0]] = -50
    with open("made.swp", "wb") as file:
        file.write(struct.pack(f"<4sQQI{len(levels)}e", b"SWP1", 50 * bins[0], 50, len(levels), *levels))
    return "made.swp"


def expect_formulas(options, carriers, expected):
    """`expected` has a formula for each spur in kHz, from the lowest up."""
    found = rows(f"{options} -f -80", carriers, seconds=10, sweep=sweep_of(expected))
    assert {float(row[0]): row[-1] for row in found} == expected, found


def rows(options, carriers, seconds, sweep="demo.swp"):
    """Returns each line's cells. The limit is on processor time, so that a busy machine doesn't matter."""
    command = [os.environ["PROGRAM"], sweep, *options.split(), *(f"--carrier={typed}" for typed in carriers)]
    run = subprocess.run(
        command,
        capture_output=True,
        text=True,
        preexec_fn=lambda: resource.setrlimit(resource.RLIMIT_CPU, (CORES * seconds, CORES * seconds)),
    )
    assert run.returncode == 0, f"failed, or took over {seconds} s: {' '.join(command[1:])}\n{run.stderr}"

    header, *lines = run.stdout.splitlines()
    return [line.split(maxsplit=5 if "window" in header else 4) for line in lines]
