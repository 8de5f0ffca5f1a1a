#!/usr/bin/env python3
"""Runs the built program on a listing with the wrong kind of ending, which is all one long line, and
checks that each output refuses it without taking much memory, stored or piped."""
import itertools
import os
import subprocess

from helpers import PROGRAM, environment

LINE_MB, BUFFERS_MB = 28, 60
OUTPUTS = ["--share 1", "--list folders", "--list files"]

# The listing's ending, the options that don't fit it, the advice, and the most memory. A line with a
# NUL in it is bad however it goes on, so it needn't be held.
SLIPS = [
    ("\n", ["--null"], "leave --null out", BUFFERS_MB + 3 * LINE_MB),
    ("\0", [], "pass --null", BUFFERS_MB),
]


def run(source, options):
    with subprocess.Popen(["cat", "listing" if source == "-" else os.devnull], stdout=subprocess.PIPE) as cat:
        program = subprocess.Popen(
            ["timeout", "30", PROGRAM, source, *options],
            stdin=cat.stdout,
            stdout=subprocess.PIPE,
            stderr=subprocess.PIPE,
            text=True,
            env=environment(),
        )

        # Taken for a path, the line would have terabytes of folders to list.
        printed = program.stdout.read(1)
        program.stdout.close()
        message = program.stderr.read()
        _, status, usage = os.wait4(program.pid, 0)
    return os.waitstatus_to_exitcode(status), printed, message, usage.ru_maxrss // 1024


wrong = []
for ending, options, advice, most_mb in SLIPS:
    line = f"9000\tsrv/ann/mail/cur/1234.eml{ending}"
    with open("listing", "w") as listing:
        listing.writelines(itertools.repeat(line, (LINE_MB << 20) // len(line)))
    for source, output in itertools.product(["listing", "-"], OUTPUTS):
        code, printed, message, taken = run(source, [*options, *output.split()])
        is_refused = code == 1 and all(words in message for words in ["line 1:", "no ending", advice])
        if printed or not is_refused or taken > most_mb:
            wrong.append(f"{ending!r}, {source}, {output}: exit {code}, {taken} MB, {message!r}")
assert not wrong, "\n".join(wrong)
