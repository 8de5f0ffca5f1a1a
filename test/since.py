#!/usr/bin/env python3
"""Runs the built program on real threads over a small hosting listing and a changed one, from files
and pipes, in memory and spilling, and compares all that it prints with a plain version."""
import collections
import itertools
import os
import pathlib
import random

from helpers import PROGRAM, folder_order, hosting_lines, parse_report, run

SHARE, PARTS, TOP = "0.05", 2000, 3
# The share's threshold lies between the last two.
MIN_SIZES = {(): 0, ("--min-size", "10K"): 10 << 10, ("--min-size", "1M"): 1 << 20}

rng = random.Random(1)
earlier = [(int(size), path) for size, path in (line[:-1].split("\t") for line in hosting_lines(100))]
later = []
for size, path in earlier:
    fates = [
        [],
        [(rng.randrange(2 * size + 1), path)],
        [(size, f"{path}.1")],
        [(size, f"{path}/inside")],
        [(size, path), (0, path)],
        [(size, path), (0, f"{path}-empty")],
    ]
    later += rng.choice(fates) if rng.random() < 0.1 else [(size, path)]

# An entry is its path's names, and whether it's a folder. Its sizes go by listing.
sizes = collections.defaultdict(lambda: ([], []))
for side, files in enumerate([earlier, later]):
    rng.shuffle(files)
    pathlib.Path(["earlier", "later"][side]).write_text("".join(f"{size}\t{path}\n" for size, path in files))
    for size, path in files:
        sizes[tuple(path.split("/"))][side].append(size)

sums = collections.defaultdict(collections.Counter)
for names, (before, after) in sizes.items():
    gain, files = sum(after) - sum(before), len(after) - len(before)
    numbers = dict(before=sum(before), after=sum(after), had=len(before), has=len(after), files=files)
    numbers.update(grown=max(gain, 0), freed=max(-gain, 0), differing=int(gain != 0 or files != 0))
    for entry in [(names, False), *((names[:depth], True) for depth in range(len(names)))]:
        sums[entry].update(numbers)

TOTAL = ((), True)
differing = [entry for entry in sums if sums[entry]["differing"] and entry != TOTAL]
contents = collections.defaultdict(list)
for entry in differing:
    contents[entry[0][:-1], True].append(entry)


def plain_list(of_folders):
    chosen = [names for names, is_folder in differing if is_folder == of_folders]
    for names in sorted(chosen, key=folder_order if of_folders else None):
        numbers = sums[names, of_folders]
        before = numbers["before"] if numbers["had"] else "-"
        after = numbers["after"] if numbers["has"] else "-"
        yield f"{numbers['after'] - numbers['before']}\t{before}\t{after}\t{'/'.join(names)}{'/' * of_folders}\n"


def turnover(entry):
    return sums[entry]["grown"] + sums[entry]["freed"]


def row(entries, name):
    return *(sum(sums[entry][column] for entry in entries) for column in ["grown", "freed", "files"]), name


def plain_rows(folder, min_size):
    rest = []
    by_change = sorted(contents[folder], key=lambda entry: (sums[entry]["before"] - sums[entry]["after"], entry))
    placed = [entry for entry in by_change if abs(sums[entry]["after"] - sums[entry]["before"]) >= min_size][:TOP]
    for entry in by_change:
        is_above = turnover(entry) * PARTS > turnover(TOTAL)
        if entry not in placed and not is_above:
            rest.append(entry)
            continue
        while is_above and len(contents[entry]) == 1 and contents[entry][0][1]:
            [entry] = contents[entry]
        yield row([entry], "/".join(entry[0][len(folder[0]) :]) + "/" * entry[1])
        if is_above:
            yield from plain_rows(entry, min_size)
    if rest:
        yield row(rest, f"{len(rest):,} more")


reports = {option: [row([TOTAL], "total"), *plain_rows(TOTAL, size)] for option, size in MIN_SIZES.items()}
assert len(set(map(len, reports.values()))) == len(reports)
folder_lines, file_lines = list(plain_list(True)), list(plain_list(False))

os.mkfifo("first")
os.mkfifo("second")
COMMANDS = [
    '"$0" "$@" --since earlier later',
    'cat earlier | "$0" "$@" --since - later',
    '(cat earlier > first; cat later > second) & "$0" "$@" --since first second',
]

for case in itertools.product(COMMANDS, [("2G", 1), ("200K", 8)]):
    script, (memory, cores) = case
    command = ["timeout", "60", "sh", "-c", script, PROGRAM, "--memory", memory]
    for option, report in reports.items():
        printed = run(command, "-s", SHARE, "-n", str(TOP), *option, cores=cores)
        assert parse_report(printed) == report, (case, option)
    assert run(command, "--list", "folders", cores=cores) == folder_lines, case
    assert run(command, "--list", "files", cores=cores) == file_lines, case
