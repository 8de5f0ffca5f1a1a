#!/usr/bin/env python3
"""Compares two unordered listings of 30 million files that have no path in common, with --memory 256M,
and checks the memory, the report's total and every folder's line. It writes 6 GB to the working
folder, and takes the built program's path from $PROGRAM."""
import collections
import os
import random
import resource
import subprocess

ROUNDS, FILES_PER_ROUND = 300, 100_000
NAMES = ["www", "www-old", "www.bak", "www 2", "www_", "mail", "wp-content", "uploads"]

rng = random.Random(1)


def write_listing(name):
    totals, lines = collections.Counter(), []
    for number in range(FILES_PER_ROUND):
        folders = ("srv", f"customer{int(rng.random() ** 3 * 500)}", *rng.choices(NAMES, k=rng.randrange(4)))
        size = rng.randrange(1 << rng.randrange(35))
        for depth in range(1, len(folders) + 1):
            totals[folders[:depth]] += size * ROUNDS
        lines.append(f"{size}\t{'/'.join(folders)}/#-{number}.{name}\n")
    template = "".join(lines).encode()
    with open(name, "wb") as listing:
        listing.writelines(template.replace(b"#", b"%d" % number) for number in rng.sample(range(ROUNDS), ROUNDS))
    return totals


def run(*options):
    return subprocess.check_output(
        [os.environ["PROGRAM"], "--since", "earlier", "later", "--memory", "256M", *options],
        env={**os.environ, "TMPDIR": os.getcwd(), "STET_CORES": "4"},
        encoding="utf-8",
    ).splitlines()


earlier, later = write_listing("earlier"), write_listing("later")
assert run()[1].split()[2:] == ["100.0%", f"{later['srv',]:,}", f"{earlier['srv',]:,}", "0", "total"]
assert run("--list", "folders") == [
    f"{later[folders] - earlier[folders]}\t{earlier.get(folders, '-')}\t{later.get(folders, '-')}\t{'/'.join(folders)}/"
    for folders in sorted({*earlier, *later}, key=lambda folders: (*folders, "\uffff"))
]

peak_mb = resource.getrusage(resource.RUSAGE_CHILDREN).ru_maxrss // 1024
assert peak_mb < 256 + 240, f"it took {peak_mb} MB"
