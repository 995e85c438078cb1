#!/usr/bin/env python3
# Runs a contest that's large enough to be read, audited and printed on several cores at once,
# through the built program, $PROGRAM.
import random

from referee import run, solo_beats

SIZE = 300_000

rng = random.Random(2)
solo = solo_beats()
players = {
    "Clean": solo[123:123 + SIZE],
    "Forgetful": solo[:200_000] + solo[130_000:200_000] + solo[:30_000],
    "Three": "".join(rng.choices("KSH", k=SIZE)),
    "Five": "".join(rng.choices("KSHTC", k=SIZE)),
    "Groove": "KHSHKKSH" * (SIZE // 8),
    "Animal": "K" * SIZE,
    "Zoë": solo[5:SIZE].replace("K", "T") + "0123",
    "Late": solo[:SIZE - 1] + solo[SIZE - 2],
}
lines = [f"{name}: {beats[at:at + 61]}\n" for at in range(0, SIZE, 61) for name, beats in players.items()]
score = "".join(lines)
with open("contest", "w", encoding="utf-8") as file:
    file.write(score)

# A file on several cores gets the verdict that a pipe does on one.
code, verdict, errors = run("judge", "--all", "contest", cores=4)
assert (code, errors) == (1, "")
assert run("judge", "--all", score=score, cores=1) == (code, verdict, errors)

# Each player's lines are what they get alone, and without --all only the ranges are left out.
alone = [run("judge", "--all", score=f"{name}: {beats}", cores=4)[1] for name, beats in players.items()]
assert verdict.startswith("".join(own[:own.index("\n\n") + 1] for own in alone) + "\n")
brief = "".join(line for line in verdict.splitlines(True) if " twice, starting on " not in line)
assert run("judge", "contest", cores=4) == (code, brief, errors)

# Of two mistakes in different pieces, the first is reported, with its line.
for number in (30_000, 35_000):
    lines[number - 1] = "Animal: K-K\n"
with open("contest", "w", encoding="utf-8") as file:
    file.write("".join(lines))
code, verdict, errors = run("judge", "contest", cores=4)
assert (code, verdict) == (2, "") and errors.startswith("referee: line 30000: '-' in column 10 "), errors

# Among 200,000 players, the earliest clash of names is found, however far apart its lines are.
crowd = [f"Player {number}: KSH\n" for number in range(1, 200_001)]
clash = '"PLAYER7" and "Player 7" '
for slips, reason in [
    ({}, None),
    ({200_000: "PLAYER7: K\n"}, f"line 200000: {clash}"),
    ({150_000: "PLAYER7: K\n", 150_001: "player 1: K\n", 190_000: "?\n"}, f"line 150000: {clash}"),
    ({150_000: "PLAYER7: ?\n"}, f"line 150000: {clash}"),
    ({149_999: "Bo: ?\n", 150_000: "PLAYER7: K\n"}, "line 149999: '?' "),
]:
    score = "".join(slips.get(number, line) for number, line in enumerate(crowd, 1))
    with open("crowd", "w", encoding="utf-8") as file:
        file.write(score)
    code, verdict, errors = run("judge", score=score, cores=4)
    if reason:
        assert (code, verdict) == (2, "") and errors.startswith(f"referee: {reason}"), errors
    else:
        assert (code, verdict.count(": 3 beats, clean\n"), errors) == (0, len(crowd), "")
    for cores in 1, 3, 4:
        assert run("judge", "crowd", cores=cores) == (code, verdict, errors)
