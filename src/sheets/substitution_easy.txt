How Old Are They Now?
All ages are whole numbers of years. Count “ago” and “in” from today.

Riddle 1
Grace is at the zoo with her mother Amara.
  1. Three years ago, Grace was half as old as she will be in two years.
  2. One year ago, Amara was six times as old as her daughter was then.
How old are they now?

Riddle 2
Felix is doing a jigsaw with his mother Eva.
  1. Eva is three times as old as her son will be in three years.
  2. Eva is 35 years older than her son.
How old are they now?

Riddle 3
Rosa is at a wedding with her brother Victor.
  1. Eight years ago, Rosa was twice as old as her brother was then.
  2. Victor is one year younger than his sister.
How old are they now?

Riddle 4
Sofia is waiting for a train with her uncle Zach.
  1. One year ago, Sofia was a third as old as her uncle was then.
  2. In four years, their ages will add up to 50.
How old are they now?

Answer 1
Grace is 8 and Amara is 43.
Let G and A be the ages of Grace and Amara today.
  Clue 1                 G − 3 = (G + 2)/2
  Multiply by 2      (1) 2G − 6 = G + 2
  Clue 2                 A − 1 = 6(G − 1)
  Simplify           (2) A − 1 = 6G − 6
  Solve (1) for G    (3) G = 8
  Put G = 8 in (2)       A − 1 = 6 × 8 − 6
  Simplify           (4) A − 1 = 42
  Solve (4) for A    (5) A = 43

Answer 2
Felix is 13 and Eva is 48.
Let F and E be the ages of Felix and Eva today.
  Clue 1                  E = 3(F + 3)
  Simplify            (1) E = 3F + 9
  Clue 2              (2) E = F + 35
  Put (1) in (2)      (3) 3F + 9 = F + 35
  Solve (3) for F     (4) 2F = 26, so F = 13
  Put F = 13 in (1)   (5) E = 3 × 13 + 9, so E = 48

Answer 3
Rosa is 10 and Victor is 9.
Let R and V be the ages of Rosa and Victor today.
  Clue 1                  R − 8 = 2(V − 8)
  Simplify            (1) R − 8 = 2V − 16
  Clue 2              (2) V = R − 1
  Put (2) in (1)          R − 8 = 2(R − 1) − 16
  Simplify            (3) R − 8 = 2R − 18
  Solve (3) for R     (4) R = 10
  Put R = 10 in (2)   (5) V = 10 − 1, so V = 9

Answer 4
Sofia is 11 and Zach is 31.
Let S and Z be the ages of Sofia and Zach today.
  Clue 1                  S − 1 = (Z − 1)/3
  Multiply by 3       (1) 3S − 3 = Z − 1
  Clue 2                  (Z + 4) + (S + 4) = 50
  Simplify            (2) S + Z + 8 = 50
  Solve (1) for Z     (3) Z = 3S − 2
  Put (3) in (2)          S + (3S − 2) + 8 = 50
  Simplify            (4) 4S + 6 = 50
  Solve (4) for S     (5) 4S = 44, so S = 11
  Put S = 11 in (3)   (6) Z = 3 × 11 − 2, so Z = 31

Made with --seed 11 --count 4 --level easy
