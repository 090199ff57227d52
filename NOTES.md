# Notes

## Open questions about the spec
- **Does "follows from the others" count what whole numbers, tenses and kinship give away?** We take the strict reading: yes. Without any one statement, a second set of positive whole ages has to fit the rest, with their births and tenses, and with parents and grandparents older than the children.
- **Should it count what's merely hard to believe, too?** We say no. In about one riddle in 400, a clue only rules out a family such as one with a grandfather of 136, or a father eight years older than his son. Dropping those riddles would take limits that the spec doesn't give.
- **Is the moment of birth "before their birth"?** We say no, so "when Tom was born" is allowed. Nobody's age is compared or added up at 0.
- **May a sheet have the same riddle twice, under other names?** We say yes: each is drawn without looking at the others. It happens on about 1 in 100 sheets of 30 easy riddles. Ruling it out would need a limit on the count, since the riddles would run out.
- **Does the key have to take the shortest way?** We say no. About one key in 350 comes back to an equation that it already has, as by dividing it by 2 and later doubling it. It could refer back instead.

## Rules that must always hold
1. A riddle has exactly one answer, and it's the one in the key.
2. Every age in the answer is a positive whole number.
3. Nobody is mentioned at a time before their birth.
4. "Was" is only said of the past, and "will be" of the future.
5. No statement follows from the others.
6. The English, the equation and the bars for a statement all say the same thing.
7. Every step in the key follows from the riddle's equations.

## Other rules
- A family is a child of 4 to 18 and up to three relatives: parents, siblings, grandparents, an aunt or an uncle. No two share an age, an initial or a word such as "sister". Parents are at least 20 years older than their children.
- Everyone is taken to have the same birthday, so ages and the gaps between them are whole years.
- A riddle has one clue for each person, no two of the same shape. At least one is a ratio, and at least two tenses appear.
- Tidy means up to six times as old, down to a quarter as old, totals that are multiples of 5, and differences of up to 10, or a multiple of 5 between today's ages.
- Nobody is mentioned at an age above 95.
- A key has at most 18 numbered equations, with no coefficient above 12 and no total above 300.
- A sentence has at most one "when". "She" or "he" is only used if it fits just one person named so far, and "her son" if there is just one.
- The key starts on a new page. The text format has no bars.
- The count has no upper limit, but the whole sheet is held in memory, at about 45 KB for each riddle in an SVG.
- `--out` replaces a file that's already there.
