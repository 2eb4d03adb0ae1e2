#!/usr/bin/env python3
"""Writes two visits to a file server into this folder, and the commands to time on them.

usage: make_load.py [FILES]

first.txt is in the order that find prints, and second.txt is shuffled. Each line of queries.txt is
the arguments of one run, on the surveys `first` and `second`.
"""
import random
import sys

total = int(sys.argv[1]) if len(sys.argv) > 1 else 10_000_000
rng = random.Random(1)
syllables = [c + v for c in "bcdfghklmnprstvw" for v in ["a", "e", "i", "o", "u", "er", "in", "al"]]
extensions = ".c .h .py .pyc .js .json .html .so .o .txt .md .png .xml .go .rs .gz".split()


def word():
    return "".join(rng.choices(syllables, k=rng.randint(2, 4)))


folder_names = "src lib test include doc build share bin".split() + [word() for _ in range(40_000)]
file_names = "index.js __init__.py README.md Makefile LICENSE package.json".split() + [
    word() + rng.choice(["", "_" + word()]) + rng.choice(extensions) for _ in range(600_000)
]
files = []
folders = []


def popular(names):
    return names[int(len(names) ** rng.random()) - 1]


def size():
    if rng.random() < 0.00002:
        return rng.randint(1 << 30, 60 << 30)
    return int(rng.lognormvariate(8.2, 1.6))


def tree(path, count):
    """Adds about `count` files. Like find, it mixes files and folders, in no order."""
    folders.append(path)
    here = count if count < 16 else rng.randint(4, 15)
    children = {popular(file_names): 0 for _ in range(here)}
    weights = [rng.random() ** 2 + 0.02 for _ in range(min(rng.randint(3, 12), count // 14))]
    for weight in weights:
        share = round((count - here) * weight / sum(weights))
        if share > 0:
            name = popular(folder_names)
            children[name] = children.get(name, 0) + share
    for name, share in rng.sample(sorted(children.items()), len(children)):
        if share:
            tree(f"{path}/{name}", share)
        else:
            files.append((size(), f"{path}/{name}"))


def flat(number):
    """Adds a folder of mail, photos or cached files."""
    user = f"/home/{folder_names[8 + number % 150]}"
    kind = ["Maildir/.{}/cur", "Pictures/{}", ".cache/{}/entries"][number % 3]
    path = f"{user}/{kind.format(word() + str(number))}"
    for name in dict.fromkeys(flat_name(number % 3) for _ in range(rng.randint(1000, 9000))):
        files.append((size(), f"{path}/{name}"))
    return path


def flat_name(kind):
    n = rng.randrange
    if kind == 0:
        return f"{1_500_000_000 + n(300_000_000)}.M{n(10**6)}P{n(32768)}.mail,S={size()}:2,S"
    if kind == 1:
        return f"IMG_{2010 + n(17)}{1 + n(12):02}{1 + n(28):02}_{n(24):02}{n(60):02}{n(60):02}.jpg"
    return f"{rng.getrandbits(128):032x}"


def write(name, listing):
    with open(name, "w") as out:
        out.writelines(f"{size}\t{path}\n" for size, path in listing)


for top, share in [("/usr", 0.1), ("/srv/projects", 0.3), ("/opt", 0.05), ("/var/lib", 0.05)]:
    tree(top, int(total * share))
in_trees = len(files)
large = []
while len(files) < total:
    large.append(flat(len(large)))
files[in_trees:] = sorted(files[in_trees:], key=lambda file: file[1].rpartition("/")[0])
write("first.txt", files)

later = []
for old_size, path in files:
    luck = rng.randrange(150)
    if luck > 0:
        later.append((size() if luck == 1 else old_size, path))
    if luck == 2:
        later.append((size(), path + ".new"))
rng.shuffle(later)
write("second.txt", later)

with open("queries.txt", "w") as out:
    tops = ["/home", "/srv/projects", "/usr", "/var"]
    for path in ["/"] * 20 + tops * 5 + rng.choices(large, k=20) + rng.choices(folders, k=20):
        out.write(f"ls first {path}\ntop second {path}\ntop first {path} --folders\n")
        out.write(f"growth first second {path}\n")
