# Runs the built program, $PROGRAM, for the scripts in this folder.
import os
import subprocess


def run(*arguments, score="", cores=None):
    """Returns the exit code, the output and the errors. Without `cores`, it uses all there are."""
    done = subprocess.run(
        [os.environ["PROGRAM"], *map(str, arguments)],
        input=score.encode(),
        capture_output=True,
        env=os.environ if cores is None else {**os.environ, "STET_CORES": str(cores)},
        # A run takes well under a second, and a quadratic search would take many minutes.
        timeout=20,
    )
    return done.returncode, done.stdout.decode(), done.stderr.decode()


def answer(*arguments, **options):
    """Returns the exit code and the output of a run that has to print no error."""
    code, output, errors = run(*arguments, **options)
    assert errors == "", errors
    return code, output


def solo_beats():
    """Returns the beats that `solo` prints, without the name or the spaces."""
    code, score = answer("solo")
    assert code == 0
    return score.replace("Referee:", "").replace(" ", "").replace("\n", "")
