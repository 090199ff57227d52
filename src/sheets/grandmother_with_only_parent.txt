How Old Are They Now?
All ages are whole numbers of years. Count “ago” and “in” from today.

Riddle 1
Nadia is flying a kite with her grandmother Clara, her father Samuel and her sister Ruth.
  1. Nadia is six times as old as her sister.
  2. Samuel is twice as old as Nadia will be when Ruth is 15.
  3. Four years ago, Nadia was a third as old as she is now.
  4. When Nadia is three times as old as she is now, Ruth’s and Clara’s ages will add up to 90.
How old are they now?

Answer 1
Nadia is 6, Clara is 65, Samuel is 40 and Ruth is 1.
Let N, C, S and R be the ages of Nadia, Clara, Samuel and Ruth today.
  Clue 1                                    N = 6R
  Collect terms                         (1) N − 6R = 0
  Clue 2: “when” is in (15 − R) years       S = 2(N + (15 − R))
  Simplify                                  S = 2N + 30 − 2R
  Collect terms                         (2) S + 2R − 2N = 30
  Clue 3                                    N − 4 = N/3
  Multiply by 3                             3N − 12 = N
  Collect terms                         (3) 2N = 12
  Clue 4: “when” is in 2N years             (R + 2N) + (C + 2N) = 90
  Simplify                              (4) 4N + C + R = 90
  Divide (3) by 2                       (5) N = 6
  Put N = 6 in (1)                      (6) 6 − 6R = 0, so 6R = 6
  Divide (6) by 6                       (7) R = 1
  Put N = 6 and R = 1 in (4)            (8) 4 × 6 + C + 1 = 90, so C = 65
  Put N = 6 and R = 1 in (2)            (9) S + 2 × 1 − 2 × 6 = 30, so S = 40

Made with --seed 1500 --count 1 --level hard
