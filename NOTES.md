# Notes

## Open questions about the spec
- **Does "follows from the others" count what whole numbers and tenses give away?** We take the strict reading: yes. Without any one statement, a second set of positive whole ages has to fit the rest, with their births and tenses.
- **Is the moment of birth "before their birth"?** We say no, so "when Tom was born" is allowed. Nobody's age is compared or added up at 0.

## Rules that must always hold
1. A riddle has exactly one answer, and it's the one in the key.
2. Every age in the answer is a positive whole number.
3. Nobody is mentioned at a time before their birth.
4. "Was" is only said of the past, and "will be" of the future.
5. No statement follows from the others.
6. The English, the equation and the bars for a statement all say the same thing.
7. Every step in the key follows from the riddle's equations.
