"""What the scripts here share: one way to write a sweep, and one way to run the built program."""
import os
import pathlib
import resource
import struct
import subprocess
import sys

CORES = 4
QUIET, LOUD = -110, -50


def header(start, width, bins, magic=b"SWP1"):
    return struct.pack("<4sQQI", magic, start, width, bins)


def packed(levels):
    return struct.pack(f"<{len(levels)}e", *levels)


def write_sweep(start, width, levels):
    """Writes a sweep, and returns its name. The start and the width are in Hz."""
    pathlib.Path("sweep").write_bytes(header(start, width, len(levels)) + packed(levels))
    return "sweep"


def write_spurs(spurs, bins, start=0, width=1000):
    """Writes a sweep whose only peaks above -80 are in these bins, and returns its name."""
    levels = bytearray(packed([QUIET]) * bins)
    for at in spurs:
        levels[2 * at : 2 * at + 2] = packed([LOUD])
    pathlib.Path("sweep").write_bytes(header(start, width, bins) + levels)
    return "sweep"


def write_demo():
    """Writes README.md's sweep, and returns its name."""
    recorder = pathlib.Path(__file__).parent.parent / "demo/record.py"
    subprocess.run([sys.executable, recorder, "demo.swp"], check=True)
    return "demo.swp"


def in_kilohertz(carriers):
    """Returns carriers that are in Hz as they're typed."""
    return [f"{hertz // 1000}.{hertz % 1000:03}" for hertz in carriers]


def command(*arguments):
    return [os.environ["PROGRAM"], *arguments]


def run(*arguments, seconds=60, **settings):
    """Returns the exit code, the output and the errors. The settings are subprocess.run's."""
    settings = {"stdout": subprocess.PIPE, "stderr": subprocess.PIPE, **settings}
    done = subprocess.run(command(*arguments), timeout=seconds, **settings)
    return done.returncode, done.stdout.decode(), (done.stderr or b"").decode()


def rows(sweep, options, carriers, seconds=60, busy_seconds=60):
    """Returns each line's cells, for a run that has to succeed. The carriers are as they're typed.

    `seconds` limits the time on the clock, and `busy_seconds` how long it may keep every core busy.
    The second suits a tight limit, since other work on the machine doesn't count.
    """
    arguments = [sweep, *options.split(), *(f"--carrier={typed}" for typed in carriers)]
    limit = CORES * busy_seconds
    code, report, errors = run(
        *arguments, seconds=seconds, preexec_fn=lambda: resource.setrlimit(resource.RLIMIT_CPU, (limit, limit))
    )
    assert code == 0, f"failed, or was busy for over {busy_seconds} s: {' '.join(arguments)}\n{errors}"

    heading, *lines = report.splitlines()
    columns = heading.replace(" kHz", "").split()
    return [line.split(maxsplit=len(columns) - 1) for line in lines]


def orders(sweep, options, carriers, **limits):
    """Returns each spur's order, or "-", for a run without --skirt."""
    return [row[2] for row in rows(sweep, options, carriers, **limits)]


def expect_formulas(options, carriers, expected):
    """`expected` has a formula for each spur, in kHz on a multiple of 50 Hz, from the lowest up."""
    bins = [round(20 * float(spur)) for spur in expected]
    sweep = write_spurs([at - bins[0] for at in bins], bins[-1] - bins[0] + 1, start=50 * bins[0], width=50)
    found = rows(sweep, f"{options} -f -80", carriers, busy_seconds=10)
    assert {float(row[0]): row[-1] for row in found} == expected, found
