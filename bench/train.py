#!/usr/bin/env python3
# The work that profile.sh has the compiler count.
#
#     bench/train.py FOLDER PROGRAM
#
# Work that's left out can get slower, and so can the contest if odd input outweighs it. So there's
# some of each kind, and only a little of the slowest.
import os
import random
import subprocess
import sys

from load import nine_rows, write_files

ON_FILES = [
    "boast",
    "boast --all --plant 500000 1000",
    "solo",
    "solo --tab",
    "judge contest.txt",
    "judge --all contest.txt",
    "judge one-drum.txt",
    "judge --all one-drum.txt",
    *["judge slips.txt", "judge --all slips.txt"] * 2,  # Little else fills the Z-arrays.
    "judge --tab solo.tab",
]


def sloppy_crowd():
    rng = random.Random(9)
    return "".join(f"Player {number}: {''.join(rng.choices('KSH', k=60))}\n" for number in range(200_000))


PIPED = [
    ("judge", sloppy_crowd()),
    ("judge", "Ann: KSHK\n" + "# Round\n" * 200_000),
    ("judge --all", "Ann: KS|KH\r\n\r\n Zoë: SH|SH\r\n" * 10_000),
    ("judge --tab", nine_rows(64, size=200_000)),
    ("judge --tab", nine_rows(1, size=10_000)),
    ("judge --tab", "Ann:\n" + f"HH|{'-' * 64}|\nSD|{'-' * 64}|\n\n" * 10_000),
    ("judge --all --tab", "# Round\nAnn:\nHH|x-x-|----|\nSD|--o\n\nBo:\nBD|o-\n" * 15_000),
]

folder, program = map(os.path.abspath, sys.argv[1:])
os.makedirs(folder, exist_ok=True)
os.chdir(folder)
write_files()
for load, text in [(load, "") for load in ON_FILES] + PIPED:
    done = subprocess.run([program, *load.split()], input=text.encode(), stdout=subprocess.DEVNULL)
    assert done.returncode in (0, 1), load
