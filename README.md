# How Old Are They Now

Makes family age riddles for algebra students, as a printable SVG worksheet. Its key has each
clue's ages as bars along a timeline, the equations, and each step of their solution.

> Hana is looking at old photos with her aunt Tara.
> 1. Tara is seven years older than Hana will be when Tara is 70.
> 2. One year ago, Tara was three times as old as her niece is now.
>
> How old are they now?

## Running it
Build it with `stet release -o out/ages`. Then:

    out/ages --out sheet.svg                                  # six new riddles, and their key
    out/ages --seed 7 --count 9 --part riddles -o class.svg   # for the students
    out/ages --seed 7 --count 9 --part key -o key.svg         # for you
    out/ages --seed 4 --count 1 --level medium --format text  # the riddle above

The SVG is a stack of A4 pages, so open it in a browser to print it. The foot of each page has the
options that make its riddles again. Without `--level`, a sheet gets harder as it goes.

| `--level` | People | Times |
|-|-|-|
| `easy` | 2 | "six years ago", "in four years" |
| `medium` | 2 or 3 | past, present and future, with one set by someone's age: "when Tom was born" |
| `hard` | 3 or 4 | the same with two such clues, at least one like "when Tom was as old as Eva is now" |

It exits with 2 for a bad option, and with 1 if it can't save the sheet.

## What's proved, and what's only tested
A random search proposes riddles, and each is checked and solved as it's made (src/riddles.stet).
It's proved that in any riddle that passes:
- The answer's ages are positive whole numbers, every clue is true of them, and no other whole
  numbers make all the clues true.
- Nobody is mentioned at a time before their birth, and every tense agrees with the answer.
- No clue follows from the others. Without it, a second set of positive whole ages fits the rest.
- Every numbered equation in the key follows from the clues.

Those proofs are about clues and equations as data, with the meaning that src/statements.stet gives
them. Putting them on the page is only tested, on generated riddles:
- A separate reader parses the English, and compares it with the equations and the answer.
- A separate calculator checks each printed equation, and the reason that's printed beside it.
- A script measures the SVG's bars against its axis.

That the search finds a riddle of the right level, and that families are believable, is only tested.
