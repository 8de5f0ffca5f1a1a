#!/usr/bin/env python3
"""Checks that no output takes far more than --memory, on each shape of listing whose buckets are much
smaller than the lines that they stand for."""
import itertools
import os
import subprocess

from helpers import PROGRAM, environment

MOST_MB = 300
OUTPUTS = ["--share 1", "--list folders", "--list files"]
CASES = [*itertools.product(OUTPUTS, ["0", "16M"])]
CASES += [(f"--since {os.devnull} {output}", "0") for output in OUTPUTS]
SHAPES = {
    "one very deep path": [f"{'a/' * 30_000}x"],
    "many deep paths": (f"{number}/{'a/' * 2000}x" for number in range(1000)),
    "a long shared beginning": (f"{'a' * 8000}/{number}/x" for number in range(60_000)),
    "names with a long shared beginning": (f"{'a' * 8000}{number}" for number in range(60_000)),
}


def peak_mb(*options):
    program = subprocess.Popen(
        [PROGRAM, "listing", *options],
        stdout=subprocess.DEVNULL,
        env=environment(),
    )
    _, status, usage = os.wait4(program.pid, 0)
    assert status == 0, options
    return usage.ru_maxrss // 1024


too_large = []
for shape, paths in SHAPES.items():
    with open("listing", "w") as listing:
        listing.writelines(f"1 {path}\n" for path in paths)
    for output, memory in CASES:
        taken = peak_mb("--memory", memory, *output.split())
        if taken > MOST_MB:
            too_large.append(f"{shape}, {output}, --memory {memory}: {taken} MB")
assert not too_large, "\n".join(too_large)
