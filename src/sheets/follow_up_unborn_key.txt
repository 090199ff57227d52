How Old Are They Now?

Answer 1
Mateo is 7 and Keiko is 40.
Eight years ago, Keiko was 32.
Let M and K be the ages of Mateo and Keiko today.
  Clue 1                  K + 2 = 6M
  Collect terms       (1) 6M − K = 2
  Clue 2                  K − 20 = K/2
  Multiply by 2           2K − 40 = K
  Collect terms       (2) K = 40
  Put K = 40 in (1)   (3) 6M − 40 = 2, so 6M = 42
  Divide (3) by 6     (4) M = 7

Answer 2
Adam is 8 and Ravi is 4.
Eight years ago, Adam was 0.
Let A and R be the ages of Adam and Ravi today.
  Clue 1                                   A + 7 = 5(A − 5)
  Simplify                                 A + 7 = 5A − 25
  Collect terms                        (1) 4A = 32
  Clue 2: “when” is in (A − R) years       R = (A + (A − R)) − 8
  Simplify                                 R = 2A − R − 8
  Collect terms                        (2) 2A − 2R = 8
  Divide (1) by 4                      (3) A = 8
  Divide (2) by 2                      (4) A − R = 4
  Put A = 8 in (4)                     (5) 8 − R = 4, so R = 4

Answer 3
Kofi is 11, Eva is 47 and Sofia is 48.
Eight years ago, Kofi was 3, Eva was 39 and Sofia was 40.
Let K, E and S be the ages of Kofi, Eva and Sofia today.
  Clue 1: “when” is (S − 12) years ago       K = E − (S − 12)
  Simplify                                   K = E + 12 − S
  Collect terms                          (1) K + S − E = 12
  Clue 2: “when” is in (S − E) years         S = 4(K + (S − E))
  Simplify                                   S = 4K + 4S − 4E
  Collect terms                          (2) 4E − 4K − 3S = 0
  Clue 3                                     S = (E − 5) + 6
  Simplify                                   S = E + 1
  Collect terms                          (3) S − E = 1
  Multiply (1) by 4                      (4) 4K + 4S − 4E = 48
  Add (4) and (2)                        (5) S = 48
  Put S = 48 in (3)                      (6) 48 − E = 1, so E = 47
  Put E = 47 and S = 48 in (1)           (7) K + 48 − 47 = 12, so K = 11

Made with --seed 60 --count 3 --ago 8
