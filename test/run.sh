#!/bin/sh
# Runs the built program, $PROGRAM, in an empty folder.
set -eu

"$PROGRAM" --help | grep -q usage

# A long sheet has all its riddles, and a key for each.
"$PROGRAM" --seed 1 --count 10000 --format text --out long.txt
[ "$(grep -c '^Riddle ' long.txt)" = 10000 ]
[ "$(grep -c '^Answer ' long.txt)" = 10000 ]

"$PROGRAM" --seed 1 --count 10000 --out long.svg
[ "$(grep -c '>Riddle [0-9]*: ' long.svg)" = 10000 ]
[ "$(tail -n 1 long.svg)" = '</svg>' ]

# Each of many hard riddles has a key by substitution, which never adds or subtracts equations.
"$PROGRAM" --seed 1 --count 30000 --level hard --format text --method substitution --out hard.txt
[ "$(grep -c '^Answer ' hard.txt)" = 30000 ]
[ "$(grep -cE '^  (Add|Subtract) ' hard.txt)" = 0 ]
