#!/usr/bin/env python3
# Checks that the built program, $PROGRAM, refuses a file that's changing, whether it's named or is
# on standard input.
import os
import subprocess


def judge_while_touching(file, *arguments):
    with open(file, "rb") as stdin, subprocess.Popen(
        [os.environ["PROGRAM"], "judge", *arguments],
        stdin=stdin, stdout=subprocess.PIPE, stderr=subprocess.PIPE, text=True,
    ) as referee:
        seconds = 0
        while referee.poll() is None:
            seconds += 1
            os.utime(file, (seconds, seconds))
        return referee.returncode, *referee.communicate()


# The comments make the read last long enough for the file's time to change many times.
with open("final", "w") as file:
    file.write("Ann:\n" + "#\n" * 20_000_000)

for notation in [], ["--tab"]:
    for operands, name in (["final"], "final"), ([], "standard input"), (["-"], "standard input"):
        result = judge_while_touching("final", *notation, *operands)
        assert result == (2, "", f'referee: "{name}": it has changed since it was read\n'), result
