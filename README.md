# How Old Are They Now

Makes family age riddles for algebra students, as a printable SVG worksheet. Its key has each
clue's ages as bars along a timeline, the equations, and each step of their solution.

> Hana is looking at old photos with her aunt Tara.
> 1. Tara is seven years older than Hana will be when Tara is 70.
> 2. One year ago, Tara was three times as old as her niece is now.
>
> How old are they now?

## Running it
Build it with `stet release -o out/ages`. Then:

    out/ages --out sheet.svg                                  # six new riddles, and their key
    out/ages --seed 7 --count 9 --part riddles -o class.svg   # for the students
    out/ages --seed 7 --count 9 --part key -o key.svg         # for you
    out/ages --seed 4 --count 1 --level medium --format text  # the riddle above
    out/ages --seed 7 --count 9 --part key -m substitution    # the same key, by substitution
    out/ages --seed 7 --count 9 --ago 5 -o sheet.svg          # the same riddles, with a follow-up

The SVG is a stack of A4 pages, so open it in a browser to print it. The foot of each page has the
options that make its riddles again. Without `--level`, a sheet gets harder as it goes.

| `--level` | People | Times |
|-|-|-|
| `easy` | 2 | "six years ago", "in four years" |
| `medium` | 2 or 3 | past, present and future, with one set by someone's age: "when Tom was born" |
| `hard` | 3 or 4 | the same with two such clues, at least one like "when Tom was as old as Eva is now" |

The key solves by elimination, unless you give `--method substitution`. Then it never adds or
subtracts equations: from E = 3F + 9 and E = F + 35, it writes 3F + 9 = F + 35. NOTES.md says how it
chooses each step. The method doesn't change the riddles or the footer, so either key matches a
sheet that's already been handed out.

With `--ago N`, from 1 to 10, a riddle goes on to ask "How old were Hana and Tara five years ago?",
and the key answers it below today's ages. The riddles and their working stay the same. Anyone who
wasn't born yet is left out of the follow-up, and if that's everyone, the riddle has none.

`--out` refuses a name that ends in `.pdf`, in capitals or not. For a PDF, save an SVG and print it
from a browser. It also refuses `.txt` without `--format text`, and `.svg` with it. These are bad
options, which make no file and leave an old one untouched. Every other name is saved as it's given,
in the format that `--format` says, and replaces a file that's already there.

It exits with 2 for a bad option, and with 1 if it can't save the sheet.

## What's proved, and what's only tested
A random search proposes riddles. Each is solved and checked as the program runs, and dropped if it
breaks a rule or a limit. These things are proved of the riddles that pass.

**Each riddle is sound** (src/riddles.stet).
- The answer's ages are positive whole numbers, every clue is true of them, and no other whole
  numbers make all the clues true.
- There's one clue for each person, and none names anyone outside the family.
- Nobody is mentioned at a time before their birth, and every tense agrees with the answer.
- No clue follows from the others. Without it, a second set of positive whole ages fits the rest,
  with the parents and grandparents still older than the children. If the riddle has both parents, a
  grandparent is also older than at least one of them.

The test of a needed clue goes no further. With only one parent in the riddle, a grandparent may be
from the other side, and so may be the younger of the two. Ages that are merely hard to believe still
count, such as a father of 40 with a son of 30, and so do ages that a follow-up would rule out. It's
only tested that a riddle isn't dropped for a clue that it does need.

**Both keys are right** (src/riddles.stet and src/substitution.stet).
- The first numbered equations mean just what the clues do.
- Each later numbered equation follows from them, in the way that its reason says. It puts in an age
  only after an earlier step has found it.
- Every age in the answer is reached.

That a key by substitution never gets stuck is checked on every call, and tested on 30,000 hard
riddles. It's only tested that it takes its steps in the order that NOTES.md gives, and keeps its
fractions and multipliers as small as it can.

**The search keeps to its limits** (src/maker.stet and src/promises.stet).
- A riddle has the people and the "when" clues in the table above. An easy one has at least two
  tenses, and the others have all three.
- Its clues are tidy, as NOTES.md defines that. At least one is a ratio, and no two are of one kind,
  such as two totals.
- Nobody is mentioned at an age above 95, and nobody's age is compared or added up at 0.
- A key by elimination has at most 18 numbered equations, and none of those has a coefficient above
  12 or a total above 300. Unnumbered rows, and a key by substitution, may have larger numbers.
- A family has a child of 4 to 18, no two people of one age, and no two relatives of one kind, such
  as two sisters. Parents are at least 20 years older than their children.
- No two people share an initial. That's proved of each family as it's invented (src/families.stet),
  but not of the finished riddle.

**A sheet has as many riddles as were asked for** (src/worksheets.stet). They have the people and
"when" clues of the level that was asked for, or else of each level for a third of the sheet.

**A clue's bars run from the right births to the right times** (src/bars.stet). In a comparison, the
longer bar is cut into copies of the shorter one, or into the difference and one copy.

**A follow-up names everyone who was born by then, and nobody else** (src/follow_ups.stet). It names
them once each, in the family's order, and each of its ages is today's less N.

**Those proofs stop before the page.** They cover the clues, equations, bars and follow-ups that the
program works out, but not the wording, the written algebra or the drawing. Those are only tested,
by programs that read just the finished SVG or text of generated sheets (src/printed.tests):
- One solves each riddle from its English, and checks its births, its tenses and that each clue is
  needed.
- One checks the key by elimination: its answer, each row of algebra with its reason, and the
  caption that says how far off a "when" is.
- One reworks that key by substitution, and has to get the same rows as the program. The riddles,
  answers, bars and footer have to be the same by either method.
- One measures the bars under each sentence against the axis, with their labels, their sums and the
  thin bar that sets a time. A script also measures the bars on a long sheet.
- One writes each follow-up and its answer into a sheet that was made without `--ago`, and has to get
  the sheet with `--ago`. So the key answers what's asked, and the riddles, bars and working are
  unchanged (src/printed_follow_ups.tests).

It's only tested that the search finds a riddle at all, that the command prints the sheet that its
options ask for, and that a saved file is what its name says.

The gate's tests see where each piece of text is put, but use no font and no browser. After changing
the layout, run `stet build && PROGRAM=tmp/main slow/browser.py`. It checks in Chromium that text
stays inside the margins and clear of other text, and that sheets of up to 600 riddles with their
keys print within a minute, in a time that grows in step with their pages, and with each page in its
place. No other browser has been tried.
