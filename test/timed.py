"""Runs the built program on the demo's sweep, within a time limit."""
import os
import pathlib
import resource
import subprocess
import sys

CORES = 4

subprocess.run([sys.executable, pathlib.Path(__file__).parent.parent / "demo/record.py", "demo.swp"], check=True)


def rows(options, carriers, seconds):
    """Returns each line's cells. The limit is on processor time, so that a busy machine doesn't matter."""
    command = [os.environ["PROGRAM"], "demo.swp", *options.split(), *(f"--carrier={typed}" for typed in carriers)]
    run = subprocess.run(
        command,
        capture_output=True,
        text=True,
        preexec_fn=lambda: resource.setrlimit(resource.RLIMIT_CPU, (CORES * seconds, CORES * seconds)),
    )
    assert run.returncode == 0, f"failed, or took over {seconds} s: {' '.join(command[1:])}\n{run.stderr}"

    header, *lines = run.stdout.splitlines()
    return [line.split(maxsplit=5 if "window" in header else 4) for line in lines]
