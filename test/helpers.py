"""What the scripts in test/ and slow/ share. They take the built program's path from $PROGRAM."""
import collections
import os
import pathlib
import subprocess
import sys

PROGRAM = os.environ["PROGRAM"]


def environment(cores=4, temporary_folder="."):
    return {**os.environ, "TMPDIR": os.path.abspath(temporary_folder), "STET_CORES": str(cores)}


def run(command, *options, cores=4, piped=""):
    """Runs a command that has to succeed, and returns its lines with their endings."""
    output = subprocess.check_output([*command, *options], input=piped, env=environment(cores), encoding="utf-8")
    return output.splitlines(True)


def parse_report(lines):
    """Each row's exact numbers, which come after its share, and then its name."""
    heading, *rows = lines
    parsed = []
    for row in rows:
        # The first column has two words, a number and its unit.
        _, _, _, *numbers, name = row[:-1].split(None, len(heading.split()))
        parsed.append((*(int(number.replace(",", "")) for number in numbers), name.lstrip("│├└─… ")))
    return parsed


def folder_order(names):
    """A sort key. Folders are in order of name, and each comes after its subfolders."""
    return *names, "\uffff"


def hosting_lines(accounts):
    generator = pathlib.Path(__file__).resolve().parent.parent / "bench" / "hosting.py"
    return run([sys.executable, generator, str(accounts)])


FILES_PER_ROUND = 100_000
NAMES = ["www", "www-old", "www.bak", "www 2", "www_", "mail", "wp-content", "uploads"]


class LargeListing:
    """Each round has the same sizes and folders under new file names, so it's quick to make.
    `totals` has each folder's bytes in all the rounds, by the names in its path."""

    def __init__(self, rng, rounds, extension):
        self.totals, lines = collections.Counter(), []
        for number in range(FILES_PER_ROUND):
            folders = ("srv", f"customer{int(rng.random() ** 3 * 500)}", *rng.choices(NAMES, k=rng.randrange(4)))
            size = rng.randrange(1 << rng.randrange(35))
            for depth in range(1, len(folders) + 1):
                self.totals[folders[:depth]] += size * rounds
            lines.append(f"{size}\t{'/'.join(folders)}/#-{number}.{extension}\n")
        self.template = "".join(lines).encode()

    def round(self, number):
        return self.template.replace(b"#", b"%d" % number)
