#!/bin/sh
# Takes the compiler's profile, src/main.counts, again. Run it from the project's top, after
# changing the busiest code, and then compare the builds with load.py.
#
#     bench/profile.sh FOLDER
set -eu

stet build --profile -- bench/train.py "$1" tmp/main

# Given counts for Excerpt.load, the compiler drops its AVX-512 version, and a crowd of players
# then takes about a fifth longer to judge.
grep -v '^=Excerpt_load#' src/main.counts > tmp/main.counts
mv tmp/main.counts src/main.counts
