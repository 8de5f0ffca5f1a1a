#!/usr/bin/env python3
"""Pipes 20 million unordered paths through the built program, with far less memory than they need,
and compares every folder's total with one that's worked out here."""
import collections
import os
import random
import resource
import subprocess

ROUNDS, FILES_PER_ROUND = 200, 100_000
NAMES = ["www", "www-old", "www.bak", "www 2", "www_", "mail", "wp-content", "uploads"]

rng = random.Random(1)
totals = collections.Counter()
lines = []
for number in range(FILES_PER_ROUND):
    folders = ("srv", f"customer{int(rng.random() ** 3 * 500)}", *rng.choices(NAMES, k=rng.randrange(4)))
    size = rng.randrange(1 << rng.randrange(35))
    for depth in range(1, len(folders) + 1):
        totals[folders[:depth]] += size * ROUNDS
    lines.append(f"{size}\t{'/'.join(folders)}/#-{number}.dat\n")
template = "".join(lines).encode()

os.mkdir("spill")
program = subprocess.Popen(
    [os.environ["PROGRAM"], "--memory", "256K", "--list", "folders"],
    stdin=subprocess.PIPE,
    stdout=subprocess.PIPE,
    env={**os.environ, "TMPDIR": os.path.abspath("spill"), "STET_CORES": "4"},
)
for round_number in range(ROUNDS):
    program.stdin.write(template.replace(b"#", b"%d" % round_number))
output, _ = program.communicate()
assert program.returncode == 0

# Folders are in order of name, and each comes after its subfolders.
in_order = sorted(totals, key=lambda folders: (*folders, "\uffff"))
assert output.decode() == "".join(f"{totals[folders]}\t{'/'.join(folders)}/\n" for folders in in_order)
assert os.listdir("spill") == []

peak_mb = resource.getrusage(resource.RUSAGE_CHILDREN).ru_maxrss // 1024
assert peak_mb < 250, f"it took {peak_mb} MB"
