#!/usr/bin/env python3
# Runs million-beat performances through the built program, $PROGRAM.
import random
import re
import unittest

from referee import answer, solo_beats

SIZE = 1_000_000
SOLO = solo_beats()


def clean(name):
    return 0, f"{name}: 1,000,000 beats, clean\n\nNobody loses: no phrase was played twice running.\n"


def ranges(verdict):
    """Returns the listed ranges as (length, first start, last start), counting from 0."""
    lines = re.findall(r"(\d+) beats? twice starting on beats? (\d+)(?: to (\d+))?", verdict.replace(",", ""))
    return [(int(length), int(first) - 1, int(last or first) - 1) for length, first, last in lines]


def plants():
    """Returns starts and lengths: at both ends, on and around the top splits, over the whole solo, and at random."""
    chosen = [(0, 1), (SIZE - 2, 1), (0, SIZE // 2), (1, SIZE // 2 - 1), (499_999, 1), (249_999, 1)]
    chosen += [(500_000 - offset, 1000) for offset in (0, 1, 999, 1000, 1001, 1999, 2000)]
    rng = random.Random(1)
    for scale in range(1, 19):
        length = rng.randint(1 << (scale - 1), 1 << scale)
        chosen.append((rng.randint(0, SIZE - 2 * length), length))
    return chosen


def nine_rows(strokes, width):
    """Returns a tab of a million beats, which are rests but for these strokes on all nine drums."""
    cells = ["-"] * SIZE
    for at in strokes:
        cells[at] = "x"
    bars = ["".join(cells[at:at + width]) for at in range(0, SIZE, width)]
    staves = {bar: "".join(f"D{drum}|{bar}|\n" for drum in range(9)) for bar in set(bars)}
    return "Ann:\n" + "\n".join(staves[bar] for bar in bars)


def judge_staff(rows):
    return answer("judge", "--tab", "--all", score="\n".join(["Ann:", *rows]))


class TheSolo(unittest.TestCase):
    def test_it_is_a_million_beats_on_three_drums(self):
        assert len(SOLO) == SIZE and set(SOLO) == set("KSH")

    def test_judge_says_of_it_just_what_boast_does(self):
        assert answer("boast") == clean("Referee")
        assert answer("judge", score=answer("solo")[1]) == clean("Referee")

    def test_as_a_tab_it_is_the_same_solo_in_lines_of_80_characters_at_most(self):
        code, tab = answer("solo", "--tab")
        name, _, staves = tab.partition("\n")
        assert (code, name) == (0, "Referee:") and max(map(len, tab.splitlines())) <= 80
        for drum in "KSH":
            cells = "".join(re.findall(f"^{drum}(.*)", staves, re.M)).replace("|", "")
            assert cells == "".join("x" if beat == drum else "-" for beat in SOLO)
        assert {line[:2] for line in staves.splitlines()} == {"K|", "S|", "H|", ""}
        assert answer("judge", "--tab", score=tab) == clean("Referee")

    def test_a_planted_repeat_is_caught(self):
        for start, length in plants():
            spoiled = SOLO[:start + length] + SOLO[start:start + length] + SOLO[start + 2 * length:]
            code, verdict = answer("boast", "--all", "--plant", start + 1, length)
            assert code == 1 and "\nReferee loses on beat " in verdict, (start, length)
            assert answer("judge", "--all", score="Referee: " + spoiled) == (code, verdict), (start, length)

            # The joins can make other stutters, so losing isn't enough: the planted one has to be listed.
            found = ranges(verdict)
            assert sum(size == length and first <= start <= last for size, first, last in found) == 1, (start, length)
            for size, first, last in found:
                assert spoiled[first:last + size] == spoiled[first + size:last + 2 * size], (start, length)


class OneDrum(unittest.TestCase):
    def test_hammering_makes_250_billion_stutters_in_one_range_for_each_length(self):
        code, verdict = answer("judge", "--all", score="Animal: " + "K" * SIZE)
        assert code == 1
        assert verdict.startswith("Animal: 1,000,000 beats, 250,000,000,000 stutters, the first ending on beat 2\n")
        assert ranges(verdict) == [(length, 0, SIZE - 2 * length) for length in range(1, SIZE // 2 + 1)]

    def test_a_million_digits_that_just_miss_being_a_count_are_strokes(self):
        code, verdict = answer("judge", "--tab", score="Ann:\nSD||x" + "2" * (SIZE - 2) + "x")
        assert code == 1 and verdict.startswith("Ann: 1,000,000 beats, 250,000,000,000 stutters,")


class Silence(unittest.TestCase):
    STAFF_WIDTHS = 1, 64, SIZE

    def test_it_has_as_many_repeats_as_hammering_but_no_stutter(self):
        for width in self.STAFF_WIDTHS:
            for strokes in [], [0], [SIZE // 2]:
                tab = nine_rows(strokes, width)
                assert answer("judge", "--tab", "--all", score=tab) == clean("Ann"), (width, strokes)

    def test_two_strokes_make_a_phrase_of_the_rests_between_them(self):
        for width in self.STAFF_WIDTHS:
            code, verdict = answer("judge", "--tab", "--all", score=nine_rows([300_000, 700_000], width))
            assert code == 1 and ranges(verdict) == [(400_000, 0, 200_000)], width
            assert verdict.startswith("Ann: 1,000,000 beats, 200,001 stutters, the first ending on beat 800,000\n")


class ShortRows(unittest.TestCase):
    # Under a first row of a million beats, the other 31 drums stop at their last stroke, or at once.
    ROWS = ["HH|" + "-" * SIZE, "SD|" + "-" * 300_000 + "x" + "-" * 399_999 + "x"]
    ROWS += [f"D{drum}|" for drum in range(30)]

    def test_their_strokes_are_judged_where_they_stand(self):
        code, verdict = judge_staff(self.ROWS)
        assert code == 1 and ranges(verdict) == [(400_000, 0, 200_000)]

    def test_filling_them_out_changes_nothing(self):
        filled = [name + "|" + cells.ljust(SIZE, "-") for name, cells in (row.split("|") for row in self.ROWS)]
        assert judge_staff(filled) == judge_staff(self.ROWS)

    def test_the_long_row_can_come_last(self):
        assert judge_staff(reversed(self.ROWS)) == judge_staff(self.ROWS)

    def test_each_row_can_be_longer_than_the_one_above(self):
        stairs = [f"D{drum}|" + "-" * (drum * 32_000) for drum in range(30)]
        assert judge_staff(sorted(stairs + self.ROWS[:2], key=len)) == judge_staff(self.ROWS)


unittest.main(verbosity=2)
