#!/usr/bin/env python3
# Times builds of the referee on the loads that README.md lists, and checks that their answers agree.
#
#     bench/load.py FOLDER PROGRAM...
#
# The scores and tabs are written to FOLDER the first time.
import hashlib
import os
import random
import statistics
import string
import subprocess
import sys
import time

SIZE = 1_000_000
LEECH = {"K": "KSHSKHSHKSHSK", "S": "SHKHSKHKSHKHS", "H": "HKSKHSKSHKSKH"}
THUE = {"K": "KSH", "S": "KH", "H": "S"}


def grown(rule):
    beats = "K"
    while len(beats) < 4 * SIZE:
        beats = "".join(rule[beat] for beat in beats)
    return beats


def contest():
    rng = random.Random(5)
    sources = [grown(LEECH), grown(THUE)]

    def clean(number):
        source = sources[number % 2]
        start = rng.randrange(len(source) - SIZE)
        return source[start:start + SIZE].translate(str.maketrans("KSH", "".join(rng.sample("KSH", 3))))

    players = [clean(number) for number in range(16)]
    for number in range(12):
        beats, length = clean(number), round(100_000 ** (number / 11))
        start = rng.randrange(SIZE - 2 * length)
        players.append(beats[:start + length] + beats[start:start + length] + beats[start + 2 * length:])
    players += ["".join(rng.choices(drums, k=SIZE)) for drums in ("KSH", "KSHTC")]
    players += ["KHSHKKSH" * (SIZE // 8), "K" * SIZE]
    rng.shuffle(players)
    return "".join(
        f"Player {number + 1}: {beats[at:at + 64]}\n"
        for at in range(0, SIZE, 64)
        for number, beats in enumerate(players)
    )


def slips():
    """One drum, with a slip every few thousand beats."""
    rng = random.Random(6)
    return "Animal: " + "".join("K" * rng.randrange(6000) + "S" for _ in range(SIZE // 2000))[:SIZE]


def many_drums():
    """All 62 drums at random, with a space after each beat."""
    return "Ann: " + " ".join(random.Random(7).choices(string.ascii_letters + string.digits, k=SIZE))


def crowd():
    return "".join(f"Player {number}: KSHK\n" for number in range(200_000))


def nine_rows(staff_size, size=SIZE):
    """A tab of 200 sets of drums and the rest, at random."""
    rng = random.Random(8)
    beats = rng.choices([0, *rng.sample(range(1, 512), 200)], k=size)
    rows = ["".join("-x"[beat >> drum & 1] for beat in beats) for drum in range(9)]
    return "Ann:\n" + "\n".join(
        "".join(f"D{drum}|{cells[at:at + staff_size]}|\n" for drum, cells in enumerate(rows))
        for at in range(0, size, staff_size)
    )


def solo_tab():
    beats = grown(LEECH)[:SIZE]
    rows = {drum: "".join("x" if beat == drum else "-" for beat in beats) for drum in "KSH"}
    return "Referee:\n" + "\n".join(
        "".join(f"{drum}|{cells[at:at + 64]}|\n" for drum, cells in rows.items())
        for at in range(0, SIZE, 64)
    )


FILES = {
    "contest.txt": contest,
    "one-drum.txt": lambda: "Animal: " + "K" * SIZE,
    "slips.txt": slips,
    "many-drums.txt": many_drums,
    "crowd.txt": crowd,
    "solo.tab": solo_tab,
    "nine-rows.tab": lambda: nine_rows(64),
    "short-staves.tab": lambda: nine_rows(1),
}

LOADS = [
    "boast",
    "solo",
    "judge contest.txt",
    "judge --all contest.txt",
    "judge one-drum.txt",
    "judge slips.txt",
    "judge many-drums.txt",
    "judge crowd.txt",
    "judge --tab solo.tab",
    "judge --tab nine-rows.tab",
    "judge --tab short-staves.tab",
]

RUNS = 21


def write_files():
    for name, text in FILES.items():
        if not os.path.exists(name):
            with open(name, "w") as file:
                file.write(text())


def milliseconds(program, load):
    start = time.perf_counter()
    subprocess.run([program, *load.split()], stdout=subprocess.DEVNULL)
    return 1000 * (time.perf_counter() - start)


def compare(programs, load):
    # The programs take turns, so that a busy moment slows them all alike.
    rounds = [[milliseconds(program, load) for program in programs] for _ in range(RUNS)]
    answers = set()
    for program, times in zip(programs, zip(*rounds)):
        # GNU time reports the program's own peak, where getrusage would include this script's.
        done = subprocess.run(["/usr/bin/time", "-qf", "%M", program, *load.split()], capture_output=True)
        answers.add((done.returncode, hashlib.sha256(done.stdout).digest()))
        print(f"{load:30} {statistics.median(times):7.1f} ms {int(done.stderr) / 1024:6.1f} MB  {program}")
    assert len(answers) == 1, f"the programs disagree on {load}"


def main():
    folder, *programs = map(os.path.abspath, sys.argv[1:])
    os.makedirs(folder, exist_ok=True)
    os.chdir(folder)
    write_files()
    for load in LOADS:
        compare(programs, load)


if __name__ == "__main__":
    main()
