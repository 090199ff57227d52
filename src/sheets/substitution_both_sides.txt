How Old Are They Now?

Answer 1
Lucy is 5 and Sofia is 3.
Let L and S be the ages of Lucy and Sofia today.
  Clue 1: “when” is (L − S) years ago       L = 5(S − (L − S))
  Simplify                              (1) L = 10S − 5L
  Clue 2                                    S = (S + 9)/4
  Multiply by 4                         (2) 4S = S + 9
  Solve (2) for S                       (3) 3S = 9, so S = 3
  Put S = 3 in (1)                          L = 10 × 3 − 5L
  Simplify                              (4) L = 30 − 5L
  Solve (4) for L                       (5) 6L = 30, so L = 5

Answer 2
Sofia is 12 and Carl is 36.
Let S and C be the ages of Sofia and Carl today.
  Clue 1                                    C − 6 = 5(S − 6)
  Simplify                              (1) C − 6 = 5S − 30
  Clue 2: “when” is in (50 − C) years       C = (S + (50 − C)) + 10
  Simplify                              (2) C = S + 60 − C
  Solve (1) for C                       (3) C = 5S − 24
  Put (3) in (2)                            5S − 24 = S + 60 − (5S − 24)
  Simplify                              (4) 5S − 24 = 84 − 4S
  Solve (4) for S                       (5) 9S = 108, so S = 12
  Put S = 12 in (3)                     (6) C = 5 × 12 − 24, so C = 36

Answer 3
Paul is 18, Jamal is 45 and Anna is 19.
Let P, J and A be the ages of Paul, Jamal and Anna today.
  Clue 1                                   J − 9 = 4(P − 9)
  Simplify                             (1) J − 9 = 4P − 36
  Clue 2: “when” is in (J − P) years       P = (J + (J − P))/4
  Multiply by 4                        (2) 4P = 2J − P
  Clue 3                               (3) P + 4 = A + 3
  Solve (1) for J                      (4) J = 4P − 27
  Put (4) in (2)                           4P = 2(4P − 27) − P
  Simplify                             (5) 4P = 7P − 54
  Solve (5) for P                      (6) 3P = 54, so P = 18
  Put P = 18 in (3)                        18 + 4 = A + 3
  Simplify                             (7) 22 = A + 3
  Solve (7) for A                      (8) A = 19
  Put P = 18 in (4)                    (9) J = 4 × 18 − 27, so J = 45

Made with --seed 11 --count 3 --level medium
