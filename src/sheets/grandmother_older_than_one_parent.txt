How Old Are They Now?
All ages are whole numbers of years. Count “ago” and “in” from today.

Riddle 1
Kenji is painting a fence with his grandmother Zoe, his father Felix and his mother Priya.
  1. When Priya is as old as Felix is now, Felix’s and Priya’s ages will add up to 85.
  2. Five years ago, Felix was six times as old as his son was then.
  3. In nine years, Kenji will be a third as old as his grandmother was seven years ago.
  4. Priya is six years younger than Zoe was when Priya was 15.
How old are they now?

Answer 1
Kenji is 11, Zoe is 67, Felix is 41 and Priya is 38.
Let K, Z, F and P be the ages of Kenji, Zoe, Felix and Priya today.
  Clue 1: “when” is in (F − P) years         (F + (F − P)) + F = 85
  Simplify                               (1) 3F − P = 85
  Clue 2                                     F − 5 = 6(K − 5)
  Simplify                                   F − 5 = 6K − 30
  Collect terms                          (2) 6K − F = 25
  Clue 3                                     K + 9 = (Z − 7)/3
  Multiply by 3                              3K + 27 = Z − 7
  Collect terms                          (3) Z − 3K = 34
  Clue 4: “when” is (P − 15) years ago       P = (Z − (P − 15)) − 6
  Simplify                                   P = Z + 9 − P
  Collect terms                          (4) 2P − Z = 9
  Add (3) and (4)                        (5) 2P − 3K = 43
  Multiply (1) by 2                      (6) 6F − 2P = 170
  Add (6) and (5)                        (7) 6F − 3K = 213
  Divide (7) by 3                        (8) 2F − K = 71
  Multiply (2) by 2                      (9) 12K − 2F = 50
  Add (9) and (8)                       (10) 11K = 121
  Divide (10) by 11                     (11) K = 11
  Put K = 11 in (2)                     (12) 6 × 11 − F = 25, so F = 41
  Put F = 41 in (1)                     (13) 3 × 41 − P = 85, so P = 38
  Put K = 11 in (3)                     (14) Z − 3 × 11 = 34, so Z = 67

Made with --seed 287272 --count 1 --level hard
