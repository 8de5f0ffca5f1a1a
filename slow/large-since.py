#!/usr/bin/env python3
"""Compares two unordered listings of 30 million files that have no path in common, with --memory 256M,
and checks the memory, the report's total and every folder's line. It writes 6 GB to the working
folder, and takes the built program's path from $PROGRAM."""
import pathlib
import random
import resource
import sys

sys.path.insert(0, str(pathlib.Path(__file__).resolve().parent.parent / "test"))
from helpers import PROGRAM, LargeListing, folder_order, run

ROUNDS = 300
COMMAND = [PROGRAM, "--since", "earlier", "later", "--memory", "256M"]

rng = random.Random(1)


def write_listing(name):
    listing = LargeListing(rng, ROUNDS, name)
    with open(name, "wb") as file:
        file.writelines(listing.round(number) for number in rng.sample(range(ROUNDS), ROUNDS))
    return listing.totals


earlier, later = write_listing("earlier"), write_listing("later")
assert run(COMMAND)[1].split()[2:] == ["100.0%", f"{later['srv',]:,}", f"{earlier['srv',]:,}", "0", "total"]
assert run(COMMAND, "--list", "folders") == [
    f"{later[folders] - earlier[folders]}\t{earlier.get(folders, '-')}\t{later.get(folders, '-')}\t{'/'.join(folders)}/\n"
    for folders in sorted({*earlier, *later}, key=folder_order)
]

peak_mb = resource.getrusage(resource.RUSAGE_CHILDREN).ru_maxrss // 1024
assert peak_mb < 256 + 240, f"it took {peak_mb} MB"
