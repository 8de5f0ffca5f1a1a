#!/usr/bin/env python3
"""Passes a real file to the built program in every way, and changes it in every way after it has
been opened, and before it has been read."""
import itertools
import os
import pathlib
import subprocess

from helpers import PROGRAM

LINES, OTHER_LINES = b"1 a/x\n2 b/y\n", b"3 c/x\n4 d/y\n"
LISTING = pathlib.Path("listing")
LONG_AGO = (1e9, 1e9)

# Each has the operand, how standard input is opened, and what has been read of it already.
WAYS = [
    ("listing", "rb", b""),
    ("/dev/stdin", "rb", b""),
    ("-", "rb", b""),
    ("-", "rb", b"size path\n"),
    ("-", "rb", b"no ending: "),
    ("-", "r+b", b""),
    ("-", "r+b", b"size path\n"),
]


def rewrite(text, time=None):
    LISTING.write_bytes(text)
    if time:
        os.utime(LISTING, time)


# Each is given the heading and the lines. With it are the lines to expect, or None for a refusal.
CHANGES = {
    "nothing": (lambda heading, lines: None, LINES),
    "chmod": (lambda heading, lines: LISTING.chmod(0), LINES),
    "rename": (lambda heading, lines: LISTING.rename("moved"), LINES),
    "remove": (lambda heading, lines: LISTING.unlink(), LINES),
    "disguise": (lambda heading, lines: rewrite(heading + OTHER_LINES[: len(lines)], LONG_AGO), OTHER_LINES),
    "rewrite": (lambda heading, lines: rewrite(heading + OTHER_LINES), None),
    "touch": (lambda heading, lines: LISTING.touch(), None),
    "add": (lambda heading, lines: rewrite(heading + lines + OTHER_LINES, LONG_AGO), None),
    "shorten": (lambda heading, lines: rewrite(heading + lines[:6]), None),
    "empty": (lambda heading, lines: rewrite(b""), None),
}


def compare(operand, stdin, change):
    """The earlier listing is only empty lines, and holds the run up until the change is made."""
    command = ["timeout", "60", PROGRAM, "--list", "files", "--since", "earlier", operand]
    process = subprocess.Popen(command, stdin=stdin, stdout=subprocess.PIPE, stderr=subprocess.PIPE)
    with open("earlier", "wb") as earlier:
        # This is more than a pipe holds, so reading has begun by the time it's written.
        earlier.write(b"\n" * (2 << 20))
        change()
    output, errors = process.communicate()
    return process.returncode, output.decode(), errors.decode()


def plain_list(lines):
    return "".join(f"{size}\t-\t{size}\t{path}\n" for size, path in map(str.split, lines.decode().splitlines()))


os.mkfifo("earlier")
for case in itertools.product(WAYS, CHANGES, [LINES, b""]):
    (operand, mode, heading), name, lines = case
    change, expected = CHANGES[name]
    LISTING.unlink(missing_ok=True)
    rewrite(heading + lines, LONG_AGO)
    with open(LISTING, mode, buffering=0) as stdin:
        stdin.read(len(heading))
        outcome = compare(operand, stdin, lambda: change(heading, lines))
        unread = stdin.read()

    if expected is None:
        title = "standard input" if operand == "-" else operand
        assert outcome == (2, "", f'foldersizes: "{title}": it has changed since it was read\n'), (case, outcome)
    else:
        assert outcome == (0, plain_list(expected[: len(lines)]), ""), (case, outcome)
        assert operand != "-" or unread == b"", case

# A report reads some lines again, and line numbers start after the heading.
for lines in [b"".join(b"%d a/%d/x\n" % (size, size % 7) for size in range(300_000)), b"1 a\noops\n"]:
    rewrite(b"size path\n" + lines)
    piped = subprocess.run([PROGRAM], input=lines, capture_output=True)
    skipped = subprocess.run(["sh", "-c", '(read heading; "$PROGRAM") < listing'], capture_output=True)
    assert (skipped.returncode, skipped.stdout, skipped.stderr) == (piped.returncode, piped.stdout, piped.stderr)
assert b"line 2:" in skipped.stderr, skipped
