#!/bin/sh
# Runs the built program, $PROGRAM, in an empty folder.
set -eu

"$PROGRAM" --help | grep -q usage

# A long sheet has all its riddles, and a key for each.
"$PROGRAM" --seed 1 --count 10000 --format text --out long.txt
[ "$(grep -c '^Riddle ' long.txt)" = 10000 ]
[ "$(grep -c '^Answer ' long.txt)" = 10000 ]

"$PROGRAM" --seed 1 --count 10000 --out long.svg
[ "$(grep -c '>Riddle [0-9]*: ' long.svg)" = 10000 ]
[ "$(tail -n 2 long.svg | tr -d '\n')" = '</svg></svg>' ]

# Each of many hard riddles has a key by substitution, which never adds or subtracts equations.
"$PROGRAM" --seed 1 --count 30000 --level hard --format text --method substitution --out hard.txt
[ "$(grep -c '^Answer ' hard.txt)" = 30000 ]
[ "$(grep -cE '^  (Add|Subtract) ' hard.txt)" = 0 ]

# On a long sheet, each follow-up has an answer, no age is negative, and nothing else changes.
"$PROGRAM" --seed 1 --count 10000 --format text --ago 10 --out ago.txt
[ "$(grep -c '^How old .* ten years ago?$' ago.txt)" = "$(grep -cE '^Ten years ago, ' ago.txt)" ]
[ "$(grep -cE '^Ten years ago, .* was [^0-9]' ago.txt)" = 0 ]
sed -e '/^How old .* ten years ago?$/d' -e '/^Ten years ago, /d' -e '$s/ --ago 10$//' ago.txt |
  cmp - long.txt
