How Old Are They Now?

Answer 1
Fatima is 15, Victor is 74, Diego is 20 and Leo is 45.
Let F, V, D and L be the ages of Fatima, Victor, Diego and Leo today.
  Clue 1                                    (F − 12) + (V − 12) = 65
  Simplify                              (1) F + V − 24 = 65
  Clue 2: “when” is in (L − D) years        D = (F + (L − D))/2
  Multiply by 2                         (2) 2D = F + L − D
  Clue 3                                (3) L = 3F
  Clue 4: “when” is in (3D − F) years       L + (3D − F) = 90
  Simplify                              (4) 3D + L − F = 90
  Put (3) in (2)                            2D = F + 3F − D
  Simplify                              (5) 2D = 4F − D
  Put (3) in (4)                            3D + 3F − F = 90
  Simplify                              (6) 2F + 3D = 90
  Solve (1) for F                       (7) F = 89 − V
  Put (7) in (5)                            2D = 4(89 − V) − D
  Simplify                              (8) 2D = 356 − 4V − D
  Put (7) in (6)                            2(89 − V) + 3D = 90
  Simplify                              (9) 3D + 178 − 2V = 90
  Solve (8) for V                      (10) 4V = 356 − 3D, so V = (356 − 3D)/4
  Put (10) in (9)                           3D + 178 − 2((356 − 3D)/4) = 90
  Multiply by 2                        (11) 9D = 180
  Solve (11) for D                     (12) D = 20
  Put D = 20 in (10)                   (13) V = (356 − 3 × 20)/4, so V = 74
  Put V = 74 in (7)                    (14) F = 89 − 74, so F = 15
  Put F = 15 in (3)                    (15) L = 3 × 15, so L = 45

Made with --seed 685 --count 1 --level hard
