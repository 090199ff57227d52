# Reviews

## 2027-01-09, at ca0761b
**No bug found.**

### What I tried
- 240,000 printed riddles, at every level and every `--ago`, read by a checker of my own. It parsed
  the English and checked the one answer, births, tenses, pronouns, that each clue is needed, each
  follow-up and its answer, and every row of both keys against its reason.
- 16,000 riddles as SVG: every bar against its axis and label, the foot of every page, and the same
  follow-ups as in text. Their text differs with `--ago` only by the follow-ups and the footer.
  slow/browser.py passes, and I looked at a riddle page and a key page.
- Bad and odd options, the smallest and largest seeds, a full disk, and `--out` to a folder, a missing
  folder and a link. 20,000 hard riddles as SVG took 7 s and 1.3 GB.

### For the owner to decide
NOTES.md allows each of these, but a tutor or a student could mind.

1. **A follow-up can make a clue needless.** Naming someone says that they were born by then. In riddle 7
   of `--seed 5 --count 7 --level hard --ago 5`, clues 1 and 3 allow only Kofi 4 or Kofi 6. The
   follow-up asks about Kofi five years ago, so clue 2 isn't needed. With `--ago 5`, that's about 3
   hard riddles in 100, or 9 if the student also takes a missing name to mean "not born yet".
2. **Some follow-ups are missing or odd.** Riddle 3 of `--seed 10 --count 3 --level easy --ago 10` has
   none, and nothing says so, though the ticket gives every riddle one. That's 12 easy riddles in 100
   at `--ago 10`. The key to riddle 8 of `--seed 7 --count 8 --level easy --ago 7` says just "Seven years
   ago, Arjun was 0." Both are open questions in NOTES.md.
3. **A clue may be needed only to rule out an absurd family.** In riddle 13 of `--seed 1 --count 13
   --level medium`, the only other answer without clue 2 has a father of 40 and a son of 30. About 8
   hard riddles in 1,000 have such a clue.
4. **A key's numbers can be large.** By substitution, riddle 8 of `--seed 101 --count 8 --level hard`
   has `5Z − 160 = 45Z − 1480`, and 3 hard keys in 1,000 reach four digits. By elimination, the limits
   of 12 and 300 leave out unnumbered rows, such as `B + 60 − H = 6K + 360 − 6H` in riddle 595 of
   `--seed 1 --count 595 --level hard`.
5. **A long sheet can repeat a riddle** under other names: about 1 in 100 sheets of 30 easy riddles, and 1
   in 10 sheets of 100.
6. **`--out` replaces a file without asking.** If that was a sheet made without `--seed`, its footer was
   the only record of the seed, unless it had been printed.

## 2027-01-09, at c28a8f9
**Two bugs found.** Neither gives a wrong answer, and a sheet of 30 riddles prints in 3 s.

### Bugs, worst first
1. **A long sheet with its key takes minutes and gigabytes to print, or doesn't print.** Make one with
   `--seed 5 --count 200 -o sheet.svg`, and print it from a browser, as README.md says to. I used
   `chromium --headless --no-sandbox --print-to-pdf=sheet.pdf sheet.svg` (version 156, with 24 GB).
   It should print in seconds, since SPEC.md asks for endless riddles and NOTES.md sets no limit on
   the count. The pages themselves aren't too heavy: the 333 pages of `--count 300`, cut apart and
   put in one HTML file, printed in 12 s and 0.6 GB. The program's own file did this:

   | `--count` | Pages | Time | Memory | Result |
   |-|-|-|-|-|
   | 100 | 112 | 49 s | 3 GB | printed |
   | 150 | 162 | 120 s | 6 GB | printed |
   | 200 | 214 | 233 s | 10 GB | "Printing failed", and no PDF |
   | 300 | 333 | 127 s | 15 GB | no PDF |

   `--count 300` fails with slow/browser.py's flags too. That script prints only `--part riddles`.
   I tried no other browser.

2. **A clue is kept that only rules out a grandparent who is younger than both parents.** This is
   rare: I found 26 in a million hard riddles. Riddle 291 of `--seed 80 --count 291 --level hard` is:

   > Maya is painting a fence with her father Tom, her mother Ruth and her grandfather Hugo.
   > 1. Ruth is six years younger than Maya will be when Ruth is twice as old as Tom is now.
   > 2. In nine years, Maya will be a third as old as her mother is now.
   > 3. When Hugo is twice as old as Ruth is now, Tom’s and Hugo’s ages will add up to 135.
   > 4. In two years, Maya will be twice as old as she was one year ago.

   Clues 1 to 3 and their tenses allow just the key's answer (Maya 4, Tom 40, Ruth 39, Hugo 61) and
   Maya 2, Tom 35, Ruth 33, Hugo 32. Hugo is Tom's father or Ruth's, so the second is impossible, and
   not merely hard to believe. Clue 4 therefore follows from the others, and SPEC.md and rule 5 say
   that it's left out. The program prints it. In riddle 442 of `--seed 43 --count 442 --level hard`,
   clue 2 only rules out a grandfather of 10, with parents of 33 and 32. NOTES.md's test of a needed
   clue lets both through, since it compares a grandparent only with the children. I count it as a
   bug because 581d51b did the same for a parent younger than the child.

### What else I tried
- 5 million more keys, mostly hard and by substitution. None panicked or hung, or had malformed
  algebra, a row that says nothing, or a number of five digits. Measured in the Liberation fonts, no
  long row crosses the margin or reaches its reason.
- 20,000 keys as SVG parse as XML, and none is split across pages. I looked at two key pages.
- Without `--ago`, 240 sheets are byte for byte those of a build from before the ticket, in every
  level, part, method and format. The cases in examples.jsonl and ticket.jsonl pass.
- `--out` to a pipe, a device, a dangling link, a loop of links, and long or non-UTF-8 names. Eight
  saves at once leave one whole sheet, and a save that's cut short leaves the old file as it was.
- Options that are repeated, padded, signed or too large.

### For the owner to decide
1. **`--out` ignores the file's ending.** `-o sheet.pdf` and `-o sheet.txt` both save an SVG, with no
   warning, so a tutor who wants a PDF gets a file that isn't one.
