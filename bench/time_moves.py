#!/usr/bin/env python3
"""Times `growth --moves` in several situations. Some are made from the first.txt of make_load.py.

usage: time_moves.py PROGRAM [CASE...]

The surveys are kept in this folder, for the next run.
"""
import os
import random
import subprocess
import sys
import zlib

MIB = 1 << 20


def server(change):
    """The file server, with `change` applied to the three million files in /srv/projects."""

    def visit(is_later):
        rng = random.Random(1)
        for line in open("first.txt"):
            size, path = line[:-1].split("\t")
            if is_later and path.startswith("/srv/projects/"):
                yield change(rng, int(size), path)
            else:
                yield size, path

    return visit


def in_use(rng, size):
    return rng.randrange(2 * size + 1) if rng.randrange(100) == 0 else size


def grown(rng, size):
    return size + rng.randrange(999)


def any_size(rng, _size=None):
    return rng.randrange(MIB)


def scattered(rng, size, path):
    folder = f"/data/{rng.randrange(30)}/{rng.randrange(10**4)}/{rng.getrandbits(48)}"
    return size, f"{folder}/{os.path.basename(path)}"


def by_folder(rng, size, path):
    folder, name = os.path.split(path)
    return size, f"/data/{zlib.crc32(folder.encode()) % 100}/{folder.replace('/', '_')}/{name}"


def renamed(folders, files, size_of, change=lambda rng, size: size):
    """Folders whose files have the same names. Each is renamed, and `change` resizes its files."""

    def visit(is_later):
        sizes, rng = random.Random(1), random.Random(2)
        for folder in range(folders):
            name = f"new{folder * 7919 % folders}" if is_later else f"old{folder}"
            for file in range(files):
                size = size_of(sizes)
                yield change(rng, size) if is_later else size, f"/{name}/f{file}"

    return visit


def loose_files(is_later):
    for file in range(3_000_000):
        yield MIB + file, f"/d{(file + is_later) % 1000}/f{file}"


def uploads(count, new_count):
    """Folders of three pictures, which move unchanged, and are joined by some new ones."""

    def visit(is_later):
        rng = random.Random(1)
        for _ in range(count + is_later * new_count):
            name, size = f"{rng.getrandbits(64):016x}", rng.randrange(2 * MIB, 8 * MIB)
            folder = f"/uploads/{name[:2]}/{name}" if is_later else f"/uploads/{name}"
            for picture, part in ("original", 1), ("medium", 10), ("thumb", 100):
                yield size // part, f"{folder}/{picture}.jpg"

    return visit


def replaced_cache(is_later):
    rng = random.Random(is_later)
    for video in range(16_000):
        for part in range(20):
            yield rng.randrange(MIB, 3 * MIB), f"/cache/v{is_later}_{video}/seg{part}.ts"


cases = {
    "none": server(lambda rng, size, path: (in_use(rng, size), path)),
    "whole": server(lambda rng, size, path: (in_use(rng, size), "/mnt/disk" + path)),
    "by_folder": server(by_folder),
    "scattered": server(scattered),
    "loose_files": loose_files,
    "twins": renamed(2000, 20, lambda rng: MIB // 10),
    "twins_in_use": renamed(2000, 1500, lambda rng: 1000, in_use),
    "twins_grown": renamed(2000, 20, lambda rng: MIB // 10, grown),
    "many_twins": renamed(300_000, 10, lambda rng: MIB),
    "lookalikes": renamed(300_000, 10, any_size),
    "lookalikes_in_use": renamed(30_000, 100, any_size, in_use),
    "small_lookalikes_in_use": renamed(300_000, 10, any_size, in_use),
    "rewritten": renamed(2000, 100, any_size, any_size),
    "uploads": uploads(1_000_000, 0),
    "more_uploads": uploads(1_000_000, 10_000),
    "replaced_cache": replaced_cache,
}

program = sys.argv[1]
for name in sys.argv[2:] or cases:
    surveys = [f"{name}.before", f"{name}.after"]
    for is_later, survey in enumerate(surveys):
        if not os.path.exists(survey):
            listing = "".join(f"{size}\t{path}\n" for size, path in cases[name](is_later))
            pack = [program, "pack", "-", "-o", survey]
            subprocess.run(pack, input=listing, text=True, capture_output=True, check=True)
    growth = ["time", "-f%e s %M KB", program, "growth", *surveys, "--moves"]
    run = subprocess.run(growth, text=True, capture_output=True, check=True)
    print(f"{name:25}{run.stderr.strip():22}{run.stdout.splitlines()[-1][:60]}", flush=True)
