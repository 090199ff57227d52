How Old Are They Now?
All ages are whole numbers of years. Count “ago” and “in” from today.

Riddle 1
Fatima is doing a jigsaw with her father Tom, her aunt Priya and her grandmother Julia.
  1. Fatima is half as old as Tom was when Priya was 10.
  2. One year ago, Tom was six times as old as his daughter was then.
  3. In fifteen years, Priya’s and Fatima’s ages will add up to 70.
  4. Priya is one year younger than Julia was when Tom was as old as Fatima is now.
How old are they now?

Answer 1
Fatima is 7, Tom is 37, Priya is 33 and Julia is 64.
Let F, T, P and J be the ages of Fatima, Tom, Priya and Julia today.
  Clue 1: “when” is (P − 10) years ago       F = (T − (P − 10))/2
  Multiply by 2                              2F = T + 10 − P
  Collect terms                          (1) 2F + P − T = 10
  Clue 2                                     T − 1 = 6(F − 1)
  Simplify                                   T − 1 = 6F − 6
  Collect terms                          (2) 6F − T = 5
  Clue 3                                     (P + 15) + (F + 15) = 70
  Simplify                                   F + P + 30 = 70
  Collect terms                          (3) F + P = 40
  Clue 4: “when” is (T − F) years ago        P = (J − (T − F)) − 1
  Simplify                                   P = F + J − T − 1
  Collect terms                          (4) F + J − T − P = 1
  Subtract (2) from (1)                  (5) P − 4F = 5
  Subtract (5) from (3)                  (6) 5F = 35
  Divide (6) by 5                        (7) F = 7
  Put F = 7 in (5)                       (8) P − 4 × 7 = 5, so P = 33
  Put F = 7 and P = 33 in (1)            (9) 2 × 7 + 33 − T = 10, so T = 37
  Put F = 7, T = 37 and P = 33 in (4)   (10) 7 + J − 37 − 33 = 1, so J = 64

Made with --seed 1833 --count 1 --level hard
