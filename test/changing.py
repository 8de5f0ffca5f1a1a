#!/usr/bin/env python3
"""Changes a real file after the built program has opened it, and before that has read it."""
import os
import pathlib
import subprocess

HEADING, LINES = b"size path\n", b"1 a/x\n2 b/y\n"
LISTING = pathlib.Path("listing")
os.mkfifo("earlier")


def compare(stdin, change):
    """The earlier listing is only empty lines, and holds the run up until the change is made."""
    command = ["timeout", "60", os.environ["PROGRAM"], "--list", "files", "--since", "earlier"]
    process = subprocess.Popen(command, stdin=stdin, stdout=subprocess.PIPE, stderr=subprocess.PIPE)
    with open("earlier", "wb") as earlier:
        # This is more than a pipe holds, so reading has begun by the time it's written.
        earlier.write(b"\n" * (2 << 20))
        change()
    output, errors = process.communicate()
    return process.returncode, output.decode(), errors.decode()


LISTING.write_bytes(HEADING + LINES)
with open(LISTING, "rb", buffering=0) as stdin:
    stdin.read(len(HEADING))
    outcome = compare(stdin, lambda: os.truncate(LISTING, len(HEADING) + 6))
assert outcome == (2, "", 'foldersizes: "standard input": it has changed since it was read\n'), outcome
