How Old Are They Now?

Answer 1
Grace is 8 and Amara is 43.
Let G and A be the ages of Grace and Amara today.
  Clue 1                 G − 3 = (G + 2)/2
  Multiply by 2          2G − 6 = G + 2
  Collect terms      (1) G = 8
  Clue 2                 A − 1 = 6(G − 1)
  Simplify               A − 1 = 6G − 6
  Collect terms      (2) 6G − A = 5
  Put G = 8 in (2)   (3) 6 × 8 − A = 5, so A = 43

Answer 2
Felix is 13 and Eva is 48.
Let F and E be the ages of Felix and Eva today.
  Clue 1                      E = 3(F + 3)
  Simplify                    E = 3F + 9
  Collect terms           (1) E − 3F = 9
  Clue 2                      E = F + 35
  Collect terms           (2) E − F = 35
  Subtract (1) from (2)   (3) 2F = 26
  Divide (3) by 2         (4) F = 13
  Put F = 13 in (1)       (5) E − 3 × 13 = 9, so E = 48

Made with --seed 11 --count 2 --level easy
