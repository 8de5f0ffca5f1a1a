#!/usr/bin/env python3
"""Gives the built program every pair of names for a pipe. One pipe can't be both listings, since the
later would seem empty, but two pipes can, and so can one file."""
import itertools
import os
import subprocess

from helpers import PROGRAM

LINES = b"100\tann/a\n100\tbob/b\n"
STDIN_NAMES = ["-", "/dev/stdin", "/dev/fd/0", "/proc/self/fd/0"]


def compare(earlier, later, stdin, *descriptors):
    command = [PROGRAM, "--list", "files", "--since", earlier, *([later] if later else [])]
    return subprocess.run(command, stdin=stdin, pass_fds=descriptors, capture_output=True, timeout=20)


def filled_pipe(name=None):
    if name:
        reader, writer = os.open(name, os.O_RDONLY | os.O_NONBLOCK), os.open(name, os.O_WRONLY)
    else:
        reader, writer = os.pipe()
    os.write(writer, LINES)
    return reader, writer


os.mkfifo("pipe")
os.link("pipe", "hard-link")
os.makedirs("folder")

# The refusal doesn't wait for the pipe to have a writer.
outcome = compare("pipe", "pipe", subprocess.DEVNULL)
assert (outcome.returncode, outcome.stdout) == (2, b"") and b"one pipe" in outcome.stderr, outcome

for name, is_finished in itertools.product(["pipe", None], [True, False]):
    reader, writer = filled_pipe(name)
    if is_finished:
        os.close(writer)
    names = [*STDIN_NAMES, "/dev//stdin", "/dev/fd/./0", f"/dev/fd/{reader}", f"/proc/self/fd/{reader}"]
    names += ["pipe", "folder/../pipe", "hard-link"] if name else []
    for earlier, later in itertools.product(names, [*names, None]):
        outcome = compare(earlier, later, reader, reader)
        assert (outcome.returncode, outcome.stdout) == (2, b""), outcome
        is_plainly_stdin = earlier in STDIN_NAMES and later in [*STDIN_NAMES, None]
        assert (b"only one listing" if is_plainly_stdin else b"one pipe") in outcome.stderr, outcome

    # None of those runs read anything.
    assert os.read(reader, 100) == LINES
    os.close(reader)
    if not is_finished:
        os.close(writer)

with open("file", "wb") as file:
    file.write(LINES)

for stdin_name, is_file, order in itertools.product(STDIN_NAMES, [True, False], [1, -1]):
    if is_file:
        stdin = other = os.open("file", os.O_RDONLY)
    else:
        (stdin, first_writer), (other, second_writer) = filled_pipe(), filled_pipe()
        os.close(first_writer)
        os.close(second_writer)
    outcome = compare(*[stdin_name, f"/dev/fd/{other}"][::order], stdin, other)
    assert (outcome.returncode, outcome.stdout, outcome.stderr) == (0, b"", b""), outcome
