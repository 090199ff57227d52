# Reviews

## 2027-01-09, at ca0761b
**No bug found.**

### What I tried
- 240,000 printed riddles, at every level and every `--ago`, read by a checker of my own. It parsed
  the English and checked the one answer, births, tenses, pronouns, that each clue is needed, each
  follow-up and its answer, and every row of both keys against its reason.
- 16,000 riddles as SVG: every bar against its axis and label, the foot of every page, and the same
  follow-ups as in text. Their text differs with `--ago` only by the follow-ups and the footer.
  slow/browser.py passes, and I looked at a riddle page and a key page.
- Bad and odd options, the smallest and largest seeds, a full disk, and `--out` to a folder, a missing
  folder and a link. 20,000 hard riddles as SVG took 7 s and 1.3 GB.

### For the owner to decide
NOTES.md allows each of these, but a tutor or a student could mind.

1. **A follow-up can make a clue needless.** Naming someone says that they were born by then. In riddle 7
   of `--seed 5 --count 7 --level hard --ago 5`, clues 1 and 3 allow only Kofi 4 or Kofi 6. The
   follow-up asks about Kofi five years ago, so clue 2 isn't needed. With `--ago 5`, that's about 3
   hard riddles in 100, or 9 if the student also takes a missing name to mean "not born yet".
2. **Some follow-ups are missing or odd.** Riddle 3 of `--seed 10 --count 3 --level easy --ago 10` has
   none, and nothing says so, though the ticket gives every riddle one. That's 12 easy riddles in 100
   at `--ago 10`. The key to riddle 8 of `--seed 7 --count 8 --level easy --ago 7` says just "Seven years
   ago, Arjun was 0." Both are open questions in NOTES.md.
3. **A clue may be needed only to rule out an absurd family.** In riddle 13 of `--seed 1 --count 13
   --level medium`, the only other answer without clue 2 has a father of 40 and a son of 30. About 8
   hard riddles in 1,000 have such a clue.
4. **A key's numbers can be large.** By substitution, riddle 8 of `--seed 101 --count 8 --level hard`
   has `5Z − 160 = 45Z − 1480`, and 3 hard keys in 1,000 reach four digits. By elimination, the limits
   of 12 and 300 leave out unnumbered rows, such as `B + 60 − H = 6K + 360 − 6H` in riddle 595 of
   `--seed 1 --count 595 --level hard`.
5. **A long sheet can repeat a riddle** under other names: about 1 in 100 sheets of 30 easy riddles, and 1
   in 10 sheets of 100.
6. **`--out` replaces a file without asking.** If that was a sheet made without `--seed`, its footer was
   the only record of the seed, unless it had been printed.
