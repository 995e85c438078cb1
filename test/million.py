#!/usr/bin/env python3
# Runs million-beat performances through the built program, $PROGRAM.
import os
import random
import re
import subprocess

SIZE = 1_000_000


def run(*arguments, score=""):
    # A run takes well under a second, and a quadratic search would take many minutes.
    done = subprocess.run(
        [os.environ["PROGRAM"], *map(str, arguments)],
        input=score, capture_output=True, text=True, timeout=20,
    )
    assert done.stderr == "", done.stderr
    return done.returncode, done.stdout


def ranges(verdict):
    """Returns the listed ranges as (length, first start, last start), counting from 0."""
    lines = re.findall(r"(\d+) beats? twice starting on beats? (\d+)(?: to (\d+))?", verdict.replace(",", ""))
    return [(int(length), int(first) - 1, int(last or first) - 1) for length, first, last in lines]


# The printed solo is a million beats on three drums, and judge says of it just what boast does.
code, score = run("solo")
solo = score.replace("Referee:", "").replace(" ", "").replace("\n", "")
assert code == 0 and len(solo) == SIZE and set(solo) == set("KSH")
clean = (0, "Referee: 1,000,000 beats, clean\n\nNobody loses: no phrase was played twice running.\n")
assert run("boast") == clean
assert run("judge", score=score) == clean

# Repeats are planted at both ends, on and around the top splits, over the whole solo, and at random.
plants = [(0, 1), (SIZE - 2, 1), (0, SIZE // 2), (1, SIZE // 2 - 1), (499_999, 1), (249_999, 1)]
plants += [(500_000 - offset, 1000) for offset in (0, 1, 999, 1000, 1001, 1999, 2000)]
rng = random.Random(1)
for scale in range(1, 19):
    length = rng.randint(1 << (scale - 1), 1 << scale)
    plants.append((rng.randint(0, SIZE - 2 * length), length))

for start, length in plants:
    spoiled = solo[:start + length] + solo[start:start + length] + solo[start + 2 * length:]
    code, verdict = run("boast", "--all", "--plant", start + 1, length)
    assert code == 1 and "\nReferee loses on beat " in verdict, (start, length)
    assert run("judge", "--all", score="Referee: " + spoiled) == (code, verdict), (start, length)

    # The joins can make other stutters, so losing isn't enough: the planted one has to be listed.
    found = ranges(verdict)
    assert sum(size == length and first <= start <= last for size, first, last in found) == 1, (start, length)
    for size, first, last in found:
        assert spoiled[first:last + size] == spoiled[first + size:last + 2 * size], (start, length)

# Hammering one drum makes 250 billion stutters, which come as one range for each length.
code, verdict = run("judge", "--all", score="Animal: " + "K" * SIZE)
assert code == 1
assert verdict.startswith("Animal: 1,000,000 beats, 250,000,000,000 stutters, the first ending on beat 2\n")
assert ranges(verdict) == [(length, 0, SIZE - 2 * length) for length in range(1, SIZE // 2 + 1)]

# As a tab, it's the same solo, in lines of 80 characters at most.
code, tab = run("solo", "--tab")
name, _, staves = tab.partition("\n")
assert (code, name) == (0, "Referee:") and max(map(len, tab.splitlines())) <= 80
for drum in "KSH":
    cells = "".join(re.findall(f"^{drum}(.*)", staves, re.M)).replace("|", "")
    assert cells == "".join("x" if beat == drum else "-" for beat in solo)
assert {line[:2] for line in staves.splitlines()} == {"K|", "S|", "H|", ""}
assert run("judge", "--tab", score=tab) == clean


def nine_rows(strokes, width):
    """Returns a tab of a million beats, which are rests but for these strokes on all nine drums."""
    cells = ["-"] * SIZE
    for at in strokes:
        cells[at] = "x"
    bars = ["".join(cells[at:at + width]) for at in range(0, SIZE, width)]
    staves = {bar: "".join(f"D{drum}|{bar}|\n" for drum in range(9)) for bar in set(bars)}
    return "Ann:\n" + "\n".join(staves[bar] for bar in bars)


# A silence has as many repeats as hammering does, but none is a stutter, however the tab is cut.
for width in (1, 64, SIZE):
    for strokes in ([], [0], [SIZE // 2]):
        assert run("judge", "--tab", "--all", score=nine_rows(strokes, width)) == (0, clean[1].replace("Referee", "Ann"))

    # Two strokes make a phrase of the rests between them.
    code, verdict = run("judge", "--tab", "--all", score=nine_rows([300_000, 700_000], width))
    assert code == 1 and ranges(verdict) == [(400_000, 0, 200_000)]
    assert verdict.startswith("Ann: 1,000,000 beats, 200,001 stutters, the first ending on beat 800,000\n")

# Under a first row of a million beats, the other 31 drums stop at their last stroke, or at once.
rows = ["HH|" + "-" * SIZE, "SD|" + "-" * 300_000 + "x" + "-" * 399_999 + "x"] + [f"D{drum}|" for drum in range(30)]
filled = [name + "|" + cells.ljust(SIZE, "-") for name, cells in (row.split("|") for row in rows)]
code, verdict = run("judge", "--tab", "--all", score="\n".join(["Ann:", *rows]))
assert code == 1 and ranges(verdict) == [(400_000, 0, 200_000)]
assert run("judge", "--tab", "--all", score="\n".join(["Ann:", *filled])) == (code, verdict)

# The long row can come last too, or below 31 others that are each longer than the one above.
assert run("judge", "--tab", "--all", score="\n".join(["Ann:", *reversed(rows)])) == (code, verdict)
stairs = [f"D{drum}|" + "-" * (drum * 32_000) for drum in range(30)]
assert run("judge", "--tab", "--all", score="\n".join(["Ann:", *sorted(stairs + rows[:2], key=len)])) == (code, verdict)

# A million digits that just miss being a count are a million strokes.
code, verdict = run("judge", "--tab", score="Ann:\nSD||x" + "2" * (SIZE - 2) + "x")
assert code == 1 and verdict.startswith("Ann: 1,000,000 beats, 250,000,000,000 stutters,")
