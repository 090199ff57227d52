How Old Are They Now?
All ages are whole numbers of years. Count “ago” and “in” from today.

Riddle 1
Kofi is baking bread with his brother Yusuf.
  1. Yusuf is three years older than his brother.
  2. Yusuf is six times as old as he was ten years ago.
How old are they now?

Riddle 2
Leila is looking at old photos with her aunt Fatima.
  1. In twenty years, their ages will add up to 95.
  2. Leila is half as old as she will be in fifteen years.
How old are they now?

Riddle 3
Victor is painting a fence with his father Zach.
  1. Four years ago, Victor was a quarter as old as his father is now.
  2. When Victor is twice as old as he is now, Zach will be twice as old as Victor will be then.
How old are they now?

Riddle 4
Ben is painting a fence with his sister Anna.
  1. Five years ago, Ben was half as old as his sister was then.
  2. Anna is four years younger than Ben will be when she is twice as old as he is now.
How old are they now?

Riddle 5
Zoe is baking bread with her uncle Emil, her brother Samuel and her aunt Nadia.
  1. In eight years, Zoe’s and Nadia’s ages will add up to 70.
  2. When Zoe is three times as old as she is now, Emil will be twice as old as she will be then.
  3. Samuel is half as old as Emil was when Samuel was 5.
  4. Samuel is half as old as he will be in fifteen years.
How old are they now?

Riddle 6
Sofia is flying a kite with her sister Grace and her brother Paul.
  1. Sofia is six years younger than her sister.
  2. When Grace was as old as Sofia is now, Grace was four times as old as Sofia was then.
  3. Sofia is a quarter as old as Grace will be when Sofia is twice as old as Paul is now.
How old are they now?

Answer 1
Kofi is 9 and Yusuf is 12.
Let K and Y be the ages of Kofi and Yusuf today.
  Clue 1                  Y = K + 3
  Collect terms       (1) Y − K = 3
  Clue 2                  Y = 6(Y − 10)
  Simplify                Y = 6Y − 60
  Collect terms       (2) 5Y = 60
  Divide (2) by 5     (3) Y = 12
  Put Y = 12 in (1)   (4) 12 − K = 3, so K = 9

Answer 2
Leila is 15 and Fatima is 40.
Let L and F be the ages of Leila and Fatima today.
  Clue 1                  (L + 20) + (F + 20) = 95
  Simplify                L + F + 40 = 95
  Collect terms       (1) L + F = 55
  Clue 2                  L = (L + 15)/2
  Multiply by 2           2L = L + 15
  Collect terms       (2) L = 15
  Put L = 15 in (1)   (3) 15 + F = 55, so F = 40

Answer 3
Victor is 16 and Zach is 48.
Let V and Z be the ages of Victor and Zach today.
  Clue 1                             V − 4 = Z/4
  Multiply by 4                      4V − 16 = Z
  Collect terms                  (1) 4V − Z = 16
  Clue 2: “when” is in V years       Z + V = 2 × 2V
  Simplify                           V + Z = 4V
  Collect terms                  (2) Z − 3V = 0
  Add (1) and (2)                (3) V = 16
  Put V = 16 in (1)              (4) 4 × 16 − Z = 16, so Z = 48

Answer 4
Ben is 6 and Anna is 7.
Let B and A be the ages of Ben and Anna today.
  Clue 1                                    B − 5 = (A − 5)/2
  Multiply by 2                             2B − 10 = A − 5
  Collect terms                         (1) 2B − A = 5
  Clue 2: “when” is in (2B − A) years       A = (B + (2B − A)) − 4
  Simplify                                  A = 3B − A − 4
  Collect terms                         (2) 3B − 2A = 4
  Multiply (1) by 2                     (3) 4B − 2A = 10
  Subtract (2) from (3)                 (4) B = 6
  Put B = 6 in (1)                      (5) 2 × 6 − A = 5, so A = 7

Answer 5
Zoe is 10, Emil is 40, Samuel is 15 and Nadia is 44.
Let Z, E, S and N be the ages of Zoe, Emil, Samuel and Nadia today.
  Clue 1                                    (Z + 8) + (N + 8) = 70
  Simplify                                  Z + N + 16 = 70
  Collect terms                         (1) Z + N = 54
  Clue 2: “when” is in 2Z years             E + 2Z = 2 × 3Z
  Simplify                                  2Z + E = 6Z
  Collect terms                         (2) E − 4Z = 0
  Clue 3: “when” is (S − 5) years ago       S = (E − (S − 5))/2
  Multiply by 2                             2S = E + 5 − S
  Collect terms                         (3) 3S − E = 5
  Clue 4                                    S = (S + 15)/2
  Multiply by 2                             2S = S + 15
  Collect terms                         (4) S = 15
  Put S = 15 in (3)                     (5) 3 × 15 − E = 5, so E = 40
  Put E = 40 in (2)                     (6) 40 − 4Z = 0, so 4Z = 40
  Divide (6) by 4                       (7) Z = 10
  Put Z = 10 in (1)                     (8) 10 + N = 54, so N = 44

Answer 6
Sofia is 8, Grace is 14 and Paul is 13.
Let S, G and P be the ages of Sofia, Grace and Paul today.
  Clue 1                                    S = G − 6
  Collect terms                         (1) G − S = 6
  Clue 2: “when” is (G − S) years ago       S = 4(S − (G − S))
  Simplify                                  S = 8S − 4G
  Collect terms                         (2) 4G − 7S = 0
  Clue 3: “when” is in (2P − S) years       S = (G + (2P − S))/4
  Multiply by 4                             4S = G + 2P − S
  Collect terms                         (3) 5S − G − 2P = 0
  Multiply (1) by 4                     (4) 4G − 4S = 24
  Subtract (2) from (4)                 (5) 3S = 24
  Divide (5) by 3                       (6) S = 8
  Put S = 8 in (1)                      (7) G − 8 = 6, so G = 14
  Put S = 8 and G = 14 in (3)           (8) 5 × 8 − 14 − 2P = 0, so 2P = 26
  Divide (8) by 2                       (9) P = 13

Made with --seed 3 --count 6
