How Old Are They Now?
All ages are whole numbers of years. Count “ago” and “in” from today.

Riddle 1
Samuel is waiting for a train with his mother Clara, his father Emil and his brother Tom.
  1. When Clara was 40, Samuel was 5.
  2. Tom is eight years younger than Clara was when Emil was twice as old as Samuel is now.
  3. Samuel is half as old as he will be in twelve years.
  4. In four years, Tom will be a third as old as Clara will be then.
How old are they now?

Answer 1
Samuel is 12, Clara is 47, Emil is 50 and Tom is 13.
Let S, C, E and T be the ages of Samuel, Clara, Emil and Tom today.
  Clue 1: “when” is (C − 40) years ago       S − (C − 40) = 5
  Simplify                                   S + 40 − C = 5
  Collect terms                          (1) C − S = 35
  Clue 2: “when” is (E − 2S) years ago       T = (C − (E − 2S)) − 8
  Simplify                                   T = 2S + C − E − 8
  Collect terms                          (2) 2S + C − E − T = 8
  Clue 3                                     S = (S + 12)/2
  Multiply by 2                              2S = S + 12
  Collect terms                          (3) S = 12
  Clue 4                                     T + 4 = (C + 4)/3
  Multiply by 3                              3T + 12 = C + 4
  Collect terms                          (4) C − 3T = 8
  Put S = 12 in (1)                      (5) C − 12 = 35, so C = 47
  Put C = 47 in (4)                      (6) 47 − 3T = 8, so 3T = 39
  Divide (6) by 3                        (7) T = 13
  Put S = 12, C = 47 and T = 13 in (2)   (8) 2 × 12 + 47 − E − 13 = 8, so E = 50

Made with --seed 33898 --count 1 --level hard
