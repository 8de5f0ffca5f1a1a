#!/usr/bin/env python3
"""Prints a hosting company's listing, account by account: hosting.py [ACCOUNTS]

The default of 40,000 accounts gives about 30 million files and 3 GB. Pipe it through shuf for the
shuffled listing."""
import random
import sys

rng = random.Random(1)
SYLLABLES = [start + end for start in "bcdfghjklmnprstvwz" for end in ["a", "e", "i", "o", "u", "an", "er"]]
WORDS = """admin ajax api assets blocks build cache cart classes compat config core css data dist editor
fields fonts form gallery helpers images import includes js languages legacy lib mailer menu models
modules order page public rest search seo settings shop slider src templates utils vendor views
widgets""".split()


def word(least, most):
    return "".join(rng.choices(SYLLABLES, k=rng.randint(least, most)))


def size(typical):
    return int(typical * rng.lognormvariate(0, 1.4))


def plugin():
    folders = [f"{rng.choice(WORDS)}-{word(1, 3)}/"]
    count = min(900, int(rng.lognormvariate(3.6, 1)) + 3)
    for _ in range(count // 5):
        parent = rng.choice([folder for folder in folders if folder.count("/") < 4])
        folders.append(f"{parent}{rng.choice(WORDS)}/")
    names = ("-".join(rng.choices(WORDS, k=rng.randint(1, 3))) for _ in range(count))
    endings = [".php", ".php", ".php", ".js", ".min.js", ".css", ".png"]
    files = {rng.choice(folders) + name + rng.choice(endings): size(4000) for name in names}
    return dict(sorted(files.items()))


PLUGINS = [plugin() for _ in range(600)]
POPULARITY = [1 / (rank + 5) for rank in range(len(PLUGINS))]


def plugins(home, count):
    installed = set()
    while count > 0 and len(installed) < 200:
        [number] = rng.choices(range(len(PLUGINS)), POPULARITY)
        if number not in installed:
            installed.add(number)
            count -= len(PLUGINS[number])
            for path, length in PLUGINS[number].items():
                yield f"{length}\t{home}public_html/wp-content/plugins/{path}\n"


def uploads(home, count):
    months = rng.sample(range(144), min(144, count // 9 + 1))
    for month in months:
        folder = f"{home}public_html/wp-content/uploads/{2015 + month // 12}/{month % 12 + 1:02}/"
        for _ in range(round(count / len(months) * rng.expovariate(1))):
            yield f"{size(90_000)}\t{folder}{word(2, 4)}-{rng.randrange(10_000)}.jpg\n"


def mail(home, count):
    boxes = [f"{home}mail/{word(2, 3)}/{box}/" for box in ["cur", "new", ".Sent/cur"][: rng.randint(1, 3)]]
    for folder in boxes:
        for _ in range(count // len(boxes)):
            length, when = size(12_000), rng.randrange(1_450_000_000, 1_800_000_000)
            yield f"{length}\t{folder}{when}.M{rng.getrandbits(20)}P{rng.getrandbits(16)}.mx3.example,S={length}:2,S\n"


def sessions(home, count):
    for _ in range(count):
        yield f"{rng.choice([0, size(200)])}\t{home}tmp/sessions/sess_{rng.getrandbits(128):032x}\n"


for account in range(int(sys.argv[1]) if sys.argv[1:] else 40_000):
    home = f"/srv/vol{rng.randint(1, 8)}/home/{word(3, 4)}/"
    is_huge = account % 2200 == 1000
    files = rng.randint(100_000, 500_000) if is_huge else rng.lognormvariate(6, 0.85)
    weights = [typical * rng.expovariate(1) for typical in ([0.1, 3, 4, 2] if is_huge else [11, 2, 1, 0.5])]
    sys.stdout.write(f"{size(500)}\t{home}public_html/.htaccess\n405\t{home}public_html/index.php\n")
    if rng.random() < 0.05:
        sys.stdout.write(f"{size(100_000_000)}\t{home}backups/{word(2, 3)}.tar.gz\n")
    for part, weight in zip([plugins, uploads, mail, sessions], weights):
        sys.stdout.write("".join(part(home, int(files * weight / sum(weights)))))
