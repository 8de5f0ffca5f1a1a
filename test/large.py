#!/usr/bin/env python3
"""Pipes 20 million unordered paths through the built program, with far less memory than they need,
and compares every folder's total with one that's worked out here."""
import os
import random
import resource
import subprocess

from helpers import PROGRAM, LargeListing, environment, folder_order

ROUNDS = 200
listing = LargeListing(random.Random(1), ROUNDS, "dat")

os.mkdir("spill")
program = subprocess.Popen(
    [PROGRAM, "--memory", "256K", "--list", "folders"],
    stdin=subprocess.PIPE,
    stdout=subprocess.PIPE,
    env=environment(temporary_folder="spill"),
)
for round_number in range(ROUNDS):
    program.stdin.write(listing.round(round_number))
output, _ = program.communicate()
assert program.returncode == 0

in_order = sorted(listing.totals, key=folder_order)
assert output.decode() == "".join(f"{listing.totals[folders]}\t{'/'.join(folders)}/\n" for folders in in_order)
assert os.listdir("spill") == []

peak_mb = resource.getrusage(resource.RUSAGE_CHILDREN).ru_maxrss // 1024
assert peak_mb < 250, f"it took {peak_mb} MB"
