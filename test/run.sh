#!/bin/sh
# Tests the output and exit codes of the built program, $PROGRAM. It runs in an empty folder.
set -eu

# Runs a command, saves what it prints in the files out and err, and checks its exit code.
expect_exit() {
  expected_code=$1
  shift
  code=0
  "$@" > out 2> err || code=$?
  if [ "$code" != "$expected_code" ]; then
    echo "$*: expected exit code $expected_code, but got $code: $(cat err)"
    exit 1
  fi
}

expect_text() {
  grep -qF -- "$2" "$1" || { echo "expected '$2' in $1, but got: $(cat "$1")"; exit 1; }
}

printf 'Ann: KSHK\nBo: SKSK\n' > duel
expect_exit 1 "$PROGRAM" judge duel
expect_text out 'Bo loses on beat 4,'

echo 'Ann: KSHK' | expect_exit 0 "$PROGRAM" judge
expect_text out 'Nobody loses'

# A file on standard input is judged from where a script left off, and may be open for writing too.
printf 'The final\nAnn: KSKS\n' > titled
printf 'The final\nAnn:\nSD|o-o-|\n' > titled.tab
{ read -r title; expect_exit 1 "$PROGRAM" judge; } < titled
expect_text out 'Ann loses on beat 4,'
{ read -r title; expect_exit 1 "$PROGRAM" judge --tab; } < titled.tab
expect_text out 'Ann loses on beat 4,'
expect_exit 1 "$PROGRAM" judge <> duel
expect_text out 'Bo loses on beat 4,'

expect_exit 2 "$PROGRAM" judge missing
expect_text err 'no such file or folder'

expect_exit 0 "$PROGRAM" --help
expect_text out usage
