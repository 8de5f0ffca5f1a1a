#!/usr/bin/env python3
"""Runs the built program on real threads over a small hosting listing, stored and piped, in memory
and spilling, and compares all that it prints with a plain version."""
import collections
import itertools
import pathlib
import random

from helpers import PROGRAM, folder_order, hosting_lines, parse_report, run

in_order = hosting_lines(300)
shuffled = random.Random(1).sample(in_order, len(in_order))


def names_in(line):
    return line[:-1].split("\t")[1].split("/")


# By a folder's names: its bytes and files, and the name and size of each of its own files.
totals = collections.defaultdict(lambda: [0, 0])
own_files = collections.defaultdict(list)
for line in in_order:
    size, (*folder, name) = int(line.split("\t")[0]), names_in(line)
    own_files[tuple(folder)].append((name, size))
    for depth in range(len(folder) + 1):
        total = totals[tuple(folder[:depth])]
        total[0] += size
        total[1] += 1

folders = sorted((folder for folder in totals if folder), key=folder_order)
subfolders = collections.defaultdict(list)
for folder in folders:
    subfolders[folder[:-1]].append(folder)

SHARE, PARTS, TOP = "0.01", 10_000, 3
# The share's threshold lies between the last two.
MIN_SIZES = {(): 0, ("--min-size", "100K"): 100 << 10, ("--min-size", "10M"): 10 << 20}


def entries_in(folder):
    """Each entry's name, whether it's a folder, its bytes and its files, heaviest first."""
    entries = [(name, False, size, 1) for name, size in own_files[folder]]
    entries += [(inner[-1], True, *totals[inner]) for inner in subfolders[folder]]
    return sorted(entries, key=lambda entry: (-entry[2], entry))


def plain_rows(folder, min_size):
    entries = entries_in(folder)
    above = sum(entry[2] * PARTS > totals[()][0] for entry in entries)
    not_small = sum(entry[2] >= min_size for entry in entries)
    shown = max(min(TOP, not_small), above)
    for index, (name, is_folder, size, files) in enumerate(entries[:shown]):
        inner, is_opened = (*folder, name), is_folder and index < above
        while is_opened and not own_files[inner] and len(subfolders[inner]) == 1:
            [inner] = subfolders[inner]
        yield size, files, "/".join(inner[len(folder) :]) + "/" * is_folder
        if is_opened:
            yield from plain_rows(inner, min_size)
    if rest := entries[shown:]:
        yield sum(entry[2] for entry in rest), sum(entry[3] for entry in rest), f"{len(rest):,} more"


def parse_row(line):
    _, _, _, size, files, name = line.split(None, 5)
    return int(size.replace(",", "")), int(files.replace(",", "")), name.lstrip("│├└─… ")


reports = {option: [(*totals[()], "total"), *plain_rows((), size)] for option, size in MIN_SIZES.items()}
assert len(set(map(len, reports.values()))) == len(reports)
folder_lines = [f"{totals[folder][0]}\t{'/'.join(folder)}/\n" for folder in folders]

for lines in [in_order, shuffled]:
    text, file_lines = "".join(lines), sorted(lines, key=names_in)
    pathlib.Path("listing").write_text(text)
    for case in itertools.product(["listing", "-"], ["2G", "200K"], [1, 8]):
        source, memory, cores = case
        command = [PROGRAM, source, "--memory", memory]
        setup = dict(cores=cores, piped=text if source == "-" else "")
        for option, report in reports.items():
            printed = run(command, "-s", SHARE, "-n", str(TOP), *option, **setup)
            assert parse_report(printed) == report, (case, option)
        assert run(command, "--list", "folders", **setup) == folder_lines, case
        assert run(command, "--list", "files", **setup) == file_lines, case
