#!/usr/bin/env python3
"""Times a build on the load that make_load.py wrote into this folder.

usage: time_load.py PROGRAM [ROUNDS]

It prints each step's best time and most memory, and a digest of its output to compare builds by.
"""
import collections
import hashlib
import os
import subprocess
import sys
import time

program = sys.argv[1]
steps = collections.defaultdict(list)
steps["pack, as find prints"] = ["pack first.txt -o first"]
steps["pack, shuffled"] = ["pack second.txt -o second"]
for line in open("queries.txt"):
    steps[line.split()[0] + " --folders" * ("--folders" in line)].append(line)
steps["dump"] = ["dump first"]


def run(command, out):
    """Returns the seconds and the kilobytes that one run took."""
    words = command.split()
    if words[0] == "pack" and os.path.exists(words[-1]):
        os.remove(words[-1])
    start = time.perf_counter()
    subprocess.run(["time", "-f%M", "-omemory", program, *words], stdout=out, stderr=out, check=True)
    return time.perf_counter() - start, int(open("memory").read())


for name, commands in steps.items():
    rounds = []
    for _ in range(int(sys.argv[2]) if len(sys.argv) > 2 else 3):
        with open("output", "wb") as out:
            rounds.append([run(command, out) for command in commands])
        digest = hashlib.file_digest(open("output", "rb"), "sha1").hexdigest()[:8]
        os.remove("output")
    seconds = min(sum(seconds for seconds, _ in runs) for runs in rounds)
    megabytes = max(kilobytes for runs in rounds for _, kilobytes in runs) / 1024
    print(f"{name:22}{len(commands):3} runs {seconds:7.3f} s {megabytes:7.1f} MB  {digest}")
