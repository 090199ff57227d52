How Old Are They Now?

Answer 1
Mateo is 12, Hugo is 68, Adam is 14 and Diego is 40.
Let M, H, A and D be the ages of Mateo, Hugo, Adam and Diego today.
  Clue 1: “when” is in (H − D) years       M + (H − D) = 40
  Simplify                             (1) M + H − D = 40
  Clue 2                               (2) H + 2 = 5A
  Clue 3                                   D − 5 = 5(M − 5)
  Simplify                             (3) D − 5 = 5M − 25
  Clue 4: “when” is in 2M years            (H + 2M) + (A + 2M) = 130
  Simplify                             (4) 4M + H + A = 130
  Solve (2) for H                      (5) H = 5A − 2
  Put (5) in (1)                           M + (5A − 2) − D = 40
  Simplify                             (6) M + 5A − D − 2 = 40
  Put (5) in (4)                           4M + (5A − 2) + A = 130
  Simplify                             (7) 4M + 6A − 2 = 130
  Solve (3) for D                      (8) D = 5M − 20
  Put (8) in (6)                           M + 5A − (5M − 20) − 2 = 40
  Simplify                             (9) 5A + 18 − 4M = 40
  Solve (7) for M                     (10) 4M = 132 − 6A, so M = (66 − 3A)/2
  Put (10) in (9)                          5A + 18 − 4((66 − 3A)/2) = 40
  Simplify                            (11) 11A − 114 = 40
  Solve (11) for A                    (12) 11A = 154, so A = 14
  Put A = 14 in (10)                  (13) M = (66 − 3 × 14)/2, so M = 12
  Put M = 12 in (8)                   (14) D = 5 × 12 − 20, so D = 40
  Put A = 14 in (5)                   (15) H = 5 × 14 − 2, so H = 68

Made with --seed 948 --count 1 --level hard
