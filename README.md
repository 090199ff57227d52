# How Old Are They Now

Makes family age riddles for algebra students, as a printable SVG worksheet. Its key has each
clue's ages as bars along a timeline, the equations, and each step of their solution.

> Hana is looking at old photos with her aunt Tara.
> 1. Tara is seven years older than Hana will be when Tara is 70.
> 2. One year ago, Tara was three times as old as her niece is now.
>
> How old are they now?

## Running it
Build it with `stet release -o out/ages`. Then:

    out/ages --out sheet.svg                                  # six new riddles, and their key
    out/ages --seed 7 --count 9 --part riddles -o class.svg   # for the students
    out/ages --seed 7 --count 9 --part key -o key.svg         # for you
    out/ages --seed 4 --count 1 --level medium --format text  # the riddle above
    out/ages --seed 7 --count 9 --part key -m substitution    # the same key, by substitution
    out/ages --seed 7 --count 9 --ago 5 -o sheet.svg          # the same riddles, with a follow-up

The SVG is a stack of A4 pages, so open it in a browser to print it. The foot of each page has the
options that make its riddles again. Without `--level`, a sheet gets harder as it goes.

| `--level` | People | Times |
|-|-|-|
| `easy` | 2 | "six years ago", "in four years" |
| `medium` | 2 or 3 | past, present and future, with one set by someone's age: "when Tom was born" |
| `hard` | 3 or 4 | the same with two such clues, at least one like "when Tom was as old as Eva is now" |

The key solves by elimination, unless you give `--method substitution`. Then it never adds or
subtracts equations: from E = 3F + 9 and E = F + 35, it writes 3F + 9 = F + 35. NOTES.md says how it
chooses each step. The method doesn't change the riddles or the footer, so either key matches a
sheet that's already been handed out.

With `--ago N`, from 1 to 10, a riddle goes on to ask "How old were Hana and Tara five years ago?",
and the key answers it below today's ages. The riddles and their working stay the same. Anyone who
wasn't born yet is left out of the follow-up, and if that's everyone, the riddle has none.

It exits with 2 for a bad option, and with 1 if it can't save the sheet.

## What's proved, and what's only tested
A random search proposes riddles. Each is solved and checked at run time, and dropped if it breaks a
rule or a limit. It's proved that in any riddle that passes (src/riddles.stet):
- The answer's ages are positive whole numbers, every clue is true of them, and no other whole
  numbers make all the clues true.
- There's one clue for each person, and none names anyone outside the family.
- Nobody is mentioned at a time before their birth, and every tense agrees with the answer.
- No clue follows from the others. Without it, a second set of positive whole ages fits the rest,
  with the parents and grandparents still older than the children.
- In the key by elimination, the first numbered equations mean just what the clues do. Each later
  one follows from them, and is the multiple, quotient, sum or difference that its reason says, or
  else puts in only ages that earlier steps found. Every age is reached.

It's proved that in any key by substitution that's made (src/substitution.stet):
- The first numbered equations mean just what the clues do, and each later one follows from them.
- Each later one does what its reason says. It solves one equation for a letter, or puts a solved
  equation in each side of another, or puts in only ages that earlier steps found.
- Every age in the answer is reached.

That making one never gets stuck is checked on every call, and tested on 30,000 hard riddles. The
order of its steps, lowest terms and the least multiplier are only tested.

It's also proved that the search only returns riddles with (src/promises.stet):
- The people and the number and kinds of "when" clues in the table above. An easy riddle has at
  least two tenses, and the others have all three.
- Tidy clues as NOTES.md defines them, at least one ratio, and no two clues of one shape.
- Nobody mentioned above 95, and nobody's age compared or added up at 0.
- A key by elimination of at most 18 numbered equations, in which no coefficient is above 12 and no
  total above 300.
- A child of 4 to 18, no two people of one age or initial, no two relatives of one kind, and parents
  at least 20 years older than their children.

A sheet is proved to hold as many riddles as were asked for, with the people and "when" clues of the
level that was asked for, or else of each level for a third of the sheet. A clue's bars are proved to
run from the right births to the right times, and the longer one to be cut as the comparison says
(src/bars.stet).

A follow-up is proved to be about everyone who was born by then and nobody else, once each and in the
family's order, and each of its ages to be today's less N (src/follow_ups.stet).

**Those proofs stop before the page.** They're about clues, equations, bars and follow-ups as data,
with the meaning that src/statements.stet gives them. What's printed is only tested, on generated
sheets, by models that see just the finished SVG or text (src/printed.tests):
- A student solves the English, and checks its births, its tenses and that each clue is needed.
- A tutor checks the key by elimination: its answer, each row of algebra, its reason, and the
  caption about "when".
- Another tutor reworks that key by substitution, and has to get the same rows as the program. The
  riddles, answers, bars and footer have to be the same by either method.
- A ruler measures the bars under each sentence against the axis, with their labels, their sums and
  the thin bar that sets a time. A script also measures the bars on a long sheet.
- A tutor writes each follow-up and its answer into a sheet that was made without `--ago`. The sheet
  with it has to have just those lines, so the key answers what's asked, and the riddles, bars and
  working are unchanged (src/printed_follow_ups.tests).

It's only tested that the search finds a riddle at all, and that the command prints the sheet that
its options ask for.

The gate's tests see where each piece of text is put, but use no font and no browser. After changing
the layout, run `stet build && PROGRAM=tmp/main slow/browser.py`. It checks in Chromium that text
stays inside the margins and clear of other text, and that 150 pages each print in place. No other
browser has been tried.
