# How Old Are They Now

This program makes printable worksheets of family age riddles, for a tutor to give to algebra
students. Each sheet comes with a key, which shows the ages as bars along a timeline, the equations,
and each step of their solution. A riddle looks like this:

> Hana is looking at old photos with her aunt Tara.
> 1. Tara is seven years older than Hana will be when Tara is 70.
> 2. One year ago, Tara was three times as old as her niece is now.
>
> How old are they now?

## Making and printing a sheet
Run these commands in this folder. The first builds the program, the second saves nine riddles for
the students, and the third saves their key.

    stet release -o out/ages
    out/ages --seed 7 --count 9 --part riddles --out class.svg
    out/ages --seed 7 --count 9 --part key --out key.svg

Each file is a stack of A4 pages. Open it in a browser, and print it or save it as a PDF from there.
Chromium is the only browser that has been tried.

The foot of each page has the options that make its riddles again, so you can remake the key to a
sheet that you've already handed out, by either method.

## Options
| Option | What it does |
|-|-|
| `--count N` | It sets how many riddles there are. The default is six. |
| `--level` | It makes every riddle `easy`, `medium` or `hard`. Without it, each level has a third of the sheet, and the riddles get harder as they go. |
| `--seed N` | The same seed, count and level make the same riddles. Without a seed, they're new each time. |
| `--part` | It includes the `riddles`, the `key` or `both`. The default is both. |
| `--method` | The key solves by `elimination`, which is the default, or by `substitution`, which never adds or subtracts equations. |
| `--ago N` | It adds a follow-up such as "How old were Hana and Tara five years ago?", and the key answers it. N is a whole number from 1 to 10. Anyone who wasn't born yet is left out, and if that's everyone, the riddle has no follow-up. |
| `--format` | The sheet is `svg`, which is the default, or `text`, which has no bars. |
| `--out FILE` | It saves the sheet, and replaces a file that's already there. Without it, the sheet goes to standard output. |

- An **easy** riddle has two people and at least two tenses, with times such as "six years ago".
- A **medium** one has two or three people and all three tenses. One clue has a time that's set by
  someone's age, such as "when Tom was born".
- A **hard** one has three or four people, all three tenses and two such clues. At least one of them
  is like "when Tom was as old as Eva is now".

`--out` refuses a name that ends in `.pdf`. It also refuses `.txt` without `--format text`, and `.svg`
with it. Capitals make no difference, and a refused name makes no file and leaves an old one
untouched. Any other name is saved as it's given, in the format that `--format` says.

The program exits with 2 for a bad option or a refused name, and with 1 if it can't save the sheet.

## What's proved, and what's only tested
A random search proposes riddles, and the program checks each one and drops it if it breaks a rule.
These things are proved of the riddles that pass:
- A riddle has exactly one answer, and its ages are positive whole numbers.
- Nobody is mentioned before their birth, and every tense agrees with the answer.
- Every clue is needed, in the sense that's given below.
- By either method, the key's first numbered equations mean just what the clues do. Each later one
  follows from them in the way that its reason says, and every age is reached.
- A sheet has as many riddles as were asked for, each with the people and "when" clues of its level.
- The ages, the clues' numbers and the size of a key by elimination keep to the limits in NOTES.md.
- A clue's bars run from the right births to the right times.
- A follow-up names just the people who were born by then, and each of its ages is today's less N.

A clue counts as needed if, without it, a second set of positive whole ages fits the rest, with the
parents and grandparents still older than the children. If the riddle has both parents, a grandparent
also has to be older than at least one of them. The test goes no further. With only one parent, a
grandparent may be the younger of the two. Ages that are merely hard to believe still count, such as
a father of 40 with a son of 30, and so do ages that a follow-up would rule out.

The proofs stop before the page. These things are only tested:
- The wording, the written algebra, the drawing and the follow-ups are right as they're printed.
  The tests read finished sheets, solve the riddles from their English, check each row of the keys
  and measure the bars.
- The search finds a riddle at all, and doesn't drop one for a clue that it does need.
- A key by substitution takes the steps that NOTES.md gives. That it never gets stuck is also checked
  on every call.
- The command prints the sheet that its options ask for, and a saved file is what its name says.

## Changing the program
NOTES.md has the rules that a change has to keep. Run `stet prove --thorough` and then
`stet test --thorough --scripts`. Those use no font and no browser, so after changing the layout, also
run `stet build && PROGRAM=tmp/main slow/browser.py`. It checks in Chromium that the text fits, and
that long sheets print quickly with each page in its place.
