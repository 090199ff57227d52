#!/bin/sh
# Runs the built program, $PROGRAM, in an empty folder.
set -eu

"$PROGRAM" --help | grep -q usage

# A long sheet has all its riddles, and a key for each.
"$PROGRAM" --seed 1 --count 10000 --format text --out long.txt
[ "$(grep -c '^Riddle ' long.txt)" = 10000 ]
[ "$(grep -c '^Answer ' long.txt)" = 10000 ]
