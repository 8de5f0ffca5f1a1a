#!/usr/bin/env python3
"""Checks that the built program doesn't take far more than --memory to print long paths."""
import os
import subprocess

MOST_MB = 300


def peak_mb(*options):
    program = subprocess.Popen(
        [os.environ["PROGRAM"], "listing", *options],
        stdout=subprocess.DEVNULL,
        env={**os.environ, "TMPDIR": os.getcwd(), "STET_CORES": "4"},
    )
    _, status, usage = os.wait4(program.pid, 0)
    assert status == 0, options
    return usage.ru_maxrss // 1024


with open("listing", "w") as listing:
    listing.write(f"1 {'a/' * 30_000}x\n")
taken = peak_mb("--memory", "8M", "--list", "folders")
assert taken < MOST_MB, f"it took {taken} MB"
