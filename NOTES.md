# Notes

## Rules that must always hold
1. A riddle has exactly one answer, in positive whole numbers, and it's the one in the key.
2. Nobody is mentioned at a time before their birth, in a clue or in a follow-up.
3. "Was" is only said of the past, and "will be" of the future.
4. No clue follows from the others. Without it, a second set of positive whole ages fits the rest, with their births and tenses, and with the parents and grandparents older than the children. If the riddle has both parents, a grandparent is also older than at least one of them, and the same age isn't older.
5. The English, the equation and the bars for a clue all say the same thing.
6. Every step in the key follows from the riddle's equations, and is what its reason says, by either method.
7. Every riddle has a key by substitution, which reaches every age without adding or subtracting equations.
8. Tutors remake keys from the footer, so the same options keep making the same riddles, and `--method` changes only the key's working. If a new rule drops a riddle, only the sheets that had it change, and only from that riddle on.
9. `--ago N` adds only the follow-ups, their answers and its own option in the footer. The key answers just the follow-up that the sheet asks, and each age in that answer is today's age less N.
10. A long sheet prints with every page in its place, in a time that grows in step with the pages. 300 riddles with their key take well under a minute.
11. A file that's saved as `.svg` is an SVG, one saved as `.txt` is text, and none is saved as `.pdf`.

## Other rules
- A family is a child of 4 to 18 and up to three relatives: parents, siblings, grandparents, an aunt or an uncle. No two share an age, an initial or a word such as "sister". Parents are at least 20 years older than their children.
- Everyone is taken to have the same birthday, so ages and the gaps between them are whole years.
- A riddle has one clue for each person, and no two of one kind, such as two totals. At least one is a ratio.
- Tidy means up to six times as old, down to a quarter as old, totals that are multiples of 5, and differences of up to 10, or a multiple of 5 between today's ages.
- Nobody is mentioned at an age above 95. "When Tom was born" is allowed, but nobody's age is compared or added up at 0.
- A sentence has at most one "when". "She" or "he" is only used if it fits just one person named so far, and "her son" if there is just one.
- A sheet may have the same riddle twice, under other names.
- A key by elimination has at most 18 numbered equations, and none of those has a coefficient above 12 or a total above 300. Unnumbered rows, and a key by substitution, have no such limits.
- A key needn't take the shortest way, and may come back to an equation that it already has.
- In the SVG, the key starts on a new page.
- A follow-up names people in the order and style of today's answer, and its key may say "Tom was 0". It has a line of its own after "How old are they now?", and its answer has one after today's ages. Neither is indented, and in the SVG both are in that question's type. The footer ends with `--ago N`, even if no riddle has a follow-up.
- The count has no upper limit, but the whole sheet is held in memory, at about 45 KB for each riddle in an SVG.

## A key by substitution
Each clue has the same rows as by elimination, without "Collect terms". Its last row is numbered, and starts out *open*. These steps repeat until no equation is open:
1. **Choose** an open equation, which is then no longer open, and a letter that doesn't cancel out of it. Prefer, in this order: no fraction in solving for it; the fewest letters that don't cancel; a letter that's alone on the left and absent from the right; the lowest equation number; the first letter in the "Let" line.
2. **Solve** for the letter, unless it's already alone in that way. A coefficient other than 1 is shown first, positive, as in `2F = 26, so F = 13`, unless that half only repeats the equation. The same terms in another order on the same sides are a repeat, but `4M = 48` isn't a repeat of `48 = 4M`. A fraction is in lowest terms, over one denominator.
3. **Put** the result in each open equation that shows the letter, lowest number first, by copying it as printed with the letter replaced. What goes in is bracketed if it has a + or −, unless it's a whole side. "Simplify" then gathers each side separately, or "Multiply by 4" does so with the least number that clears the fractions. That row is left out if it only repeats the one above, perhaps in another order. The last row is numbered, and is open in place of the old equation.

Then each solved equation that still has letters on the right gets one row that puts in their ages, last solved first. A row's number stands for what follows its "so". In the SVG, the heading is "Solution by substitution."

An equation that may be too wide for its column in the SVG starts further left, along with its number.
