#!/usr/bin/env python3
# Compares all that the built program, $PROGRAM, says about long performances with what a search of
# another kind finds. That one has no halving, Z-arrays, fingerprints or packing.
import random
import re

from referee import answer, solo_beats

SIZE = 1_000_000


def common(beats, first, second):
    """Returns how many beats in a row are the same from the two positions on."""
    count, step, view = 0, 64, memoryview(beats)
    while step:
        if beats.startswith(view[first + count:first + count + step], second + count):
            count, step = count + step, step * 2
        else:
            step //= 2
    return count


def reference(beats):
    """Returns each range as (length, first start, last start), in the order that --all has them."""
    size, backward, found = len(beats), beats[::-1], []
    whole = int.from_bytes(beats, "little")
    for length in range(1, min(256, size // 2 + 1)):
        # A zero stands for a beat that's played again a phrase later.
        differences = (whole ^ (whole >> 8 * length)).to_bytes(size, "little")[:size - length]
        for zeros in re.finditer(b"\0" * length + b"\0*", differences):
            found.append((length, zeros.start(), zeros.end() - length))

    for length in range(256, size // 2 + 1):
        # A whole phrase of such beats has 32 in a row that start at one of these checkpoints.
        end = 0
        for at in range(0, size - length, length - 31):
            if at >= end and beats[at:at + 32] == beats[at + length:at + length + 32]:
                start = at - common(backward, size - at - length, size - at)
                end = at + common(beats, at, at + length)
                if end - start >= length:
                    found.append((length, start, end - length))

    # A - is a rest, and a repeat of nothing else is no stutter.
    found = [each for each in found if beats[each[1]:each[1] + each[0]].strip(b"-")]
    return sorted(found, key=lambda each: (each[1] + 2 * each[0], each[0]))


def counted(number, noun):
    return f"{number:,} {noun}{'' if number == 1 else 's'}"


def report(name, beats):
    """Returns the lines that --all should print for one player."""
    ranges = reference(beats)
    finding = "clean"
    if ranges:
        count = sum(last - first + 1 for _, first, last in ranges)
        finding = f"{counted(count, 'stutter')}, the first ending on beat {ranges[0][1] + 2 * ranges[0][0]:,}"
    lines = [f"{name}: {counted(len(beats), 'beat')}, {finding}"]
    for length, first, last in ranges:
        starts = f"beat {first + 1:,}" if first == last else f"beats {first + 1:,} to {last + 1:,}"
        lines.append(f"  {counted(length, 'beat')} twice, starting on {starts}")
    return lines


def medley(size, drums):
    """Clean passages, noise, grooves, and replays that just make or just miss a stutter."""
    beats = bytearray(drums[:1])
    while len(beats) < size:
        count, lookback = (1 + rng.randrange(1 << rng.randrange(17)) for _ in range(2))
        lookback, kind = min(lookback, len(beats)), rng.randrange(4)
        if kind == 0:
            start = rng.randrange(SIZE)
            beats += solo[start:start + count]
        elif kind == 1:
            beats += bytes(rng.choices(drums, k=count % 64))
        else:
            count = rng.choice([min(count, 500 * lookback), lookback - 1, lookback, lookback + count % 999])
            beats += (beats[-lookback:] * (count // lookback + 1))[:count]
    return bytes(beats[:size])


def fibonacci(size):
    shorter, longer = b"K", b"KS"
    while len(longer) < size:
        shorter, longer = longer, longer + shorter
    return longer[:size]


def check(score, expected, cores, notation=()):
    with open("score", "wb") as file:
        file.write(score)
    brief = [line for line in expected if not line.startswith(" ")]
    for options, lines in (["--all"], expected), ([], brief):
        _, verdict = answer("judge", *notation, *options, "score", cores=cores)
        printed = verdict.split("\n\n")[0].split("\n")
        for got, wanted in zip(printed + [None], lines + [None]):
            assert got == wanted, f"on {cores} cores, expected {wanted!r}, but got {got!r}"


rng = random.Random(3)
solo = solo_beats().encode()
players = {
    "Solo": solo,
    "Medley": medley(SIZE, b"KSH"),
    "Twenty drums": medley(SIZE // 4, b"0123456789abcdefghij"),
    "Fibonacci": fibonacci(SIZE // 4),
    "Slips": b"".join(b"K" * rng.randrange(3000) + b"S" for _ in range(12)) + solo[:200_000],
    "Forgetful": solo[:300_000] + b"C" + solo[1234:300_000] + b"C" + solo[1234:2000],
}
reports = {name: report(name, beats) for name, beats in players.items()}
assert reports["Solo"] == ["Solo: 1,000,000 beats, clean"]

# Alone, a player's performance is cut into shares, in different places for each number of cores.
for name, beats in players.items():
    for cores in 1, 2, 3, 4:
        check(name.encode() + b": " + beats, reports[name], cores)

# Together, they take turns at the lines of the file, and at each core's scratch space.
score = b"".join(
    name.encode() + b": " + beats[at:at + 997] + b"\n"
    for at in range(0, SIZE, 997)
    for name, beats in players.items()
)
check(score, sum(reports.values(), []), 4)


def as_tab(name, beats, has_short_rows):
    """Writes the beats on nine rows, which come in another order in each staff. Short rows stop at their last stroke."""
    drums = rng.sample(range(1, 512), 256)
    drums[ord("-")] = 0
    rows = [(row, beats.translate(bytes(b"-x"[each >> row & 1] for each in drums))) for row in range(9)]
    lines, at = [name.encode() + b":"], 0
    while at < len(beats):
        end = at + 1 + rng.randrange(1 << rng.randrange(16))
        full, *others = [b"D%d|%b|" % (row, cells[at:end]) for row, cells in rng.sample(rows, 9)]
        staff = [row[:-1].rstrip(b"-") if has_short_rows else row for row in others]
        staff.insert(rng.randrange(9), full)
        lines += staff + [b""]
        at = end
    return b"\n".join(lines)


# Tabs have rests, and up to 200 other beats.
sets = bytes(range(50, 250))
drummers = {
    "Resting": medley(SIZE // 2, b"----" + sets[:3]).replace(b"K", b"-"),
    "Many sets": sets + medley(SIZE // 4, b"-" * 200 + sets).translate(bytes.maketrans(b"K", b"-")),
    "Gaps": b"".join(b"-" * rng.choice([0, 31, 32, 191, 192, 700, 3000]) + b"S" for _ in range(100)),
}
for name, beats in drummers.items():
    expected = report(name, beats)
    for has_short_rows in False, True:
        tab = as_tab(name, beats, has_short_rows)
        for cores in 1, 4:
            check(tab, expected, cores, ["--tab"])
