#!/usr/bin/env python3
# Times builds of the referee on the tuning load, and checks that their verdicts agree.
#
#     bench/load.py FOLDER PROGRAM...
#
# The contest is written to FOLDER the first time.
import hashlib
import os
import random
import statistics
import subprocess
import sys
import time

SIZE = 1_000_000
LEECH = {"K": "KSHSKHSHKSHSK", "S": "SHKHSKHKSHKHS", "H": "HKSKHSKSHKSKH"}
THUE = {"K": "KSH", "S": "KH", "H": "S"}


def grown(rule):
    beats = "K"
    while len(beats) < 4 * SIZE:
        beats = "".join(rule[beat] for beat in beats)
    return beats


def contest():
    rng = random.Random(5)
    sources = [grown(LEECH), grown(THUE)]

    def clean(number):
        source = sources[number % 2]
        start = rng.randrange(len(source) - SIZE)
        return source[start:start + SIZE].translate(str.maketrans("KSH", "".join(rng.sample("KSH", 3))))

    players = [clean(number) for number in range(16)]
    for number in range(12):
        beats, length = clean(number), round(100_000 ** (number / 11))
        start = rng.randrange(SIZE - 2 * length)
        players.append(beats[:start + length] + beats[start:start + length] + beats[start + 2 * length:])
    players += ["".join(rng.choices(drums, k=SIZE)) for drums in ("KSH", "KSHTC")]
    players += ["KHSHKKSH" * (SIZE // 8), "K" * SIZE]
    rng.shuffle(players)
    return "".join(
        f"Player {number + 1}: {beats[at:at + 64]}\n"
        for at in range(0, SIZE, 64)
        for number, beats in enumerate(players)
    )


def milliseconds(command):
    start = time.perf_counter()
    subprocess.run(command, stdout=subprocess.DEVNULL)
    return 1000 * (time.perf_counter() - start)


folder, *programs = sys.argv[1:]
score = os.path.join(folder, "contest.txt")
if not os.path.exists(score):
    with open(score, "w") as file:
        file.write(contest())

for name, arguments, runs in [
    ("boast", ["boast"], 30),
    ("judge", ["judge", score], 5),
    ("judge --all", ["judge", "--all", score], 5),
]:
    verdicts = set()
    for program in programs:
        # GNU time reports the program's own peak, where getrusage would include this script's.
        done = subprocess.run(["/usr/bin/time", "-qf", "%M", program, *arguments], capture_output=True)
        verdicts.add((done.returncode, hashlib.sha256(done.stdout).digest()))
        median = statistics.median(milliseconds([program, *arguments]) for _ in range(runs))
        print(f"{name:12} {median:9.1f} ms {int(done.stderr) / 1024:7.1f} MB  {program}")
    assert len(verdicts) == 1, f"the programs disagree on {name}"
