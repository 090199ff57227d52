How Old Are They Now?
All ages are whole numbers of years. Count “ago” and “in” from today.

Riddle 1
Grace is planting a tree with her brother Carl and her aunt Nadia.
  1. Seven years ago, Nadia was four times as old as Carl was then.
  2. Nadia is seven years older than Carl will be when Grace is three times as old as Grace is now.
  3. Carl is four times as old as Grace was when he was as old as she is now.
How old are they now?

Answer 1
Grace is 10, Carl is 16 and Nadia is 43.
Let G, C and N be the ages of Grace, Carl and Nadia today.
  Clue 1                                    N − 7 = 4(C − 7)
  Simplify                              (1) N − 7 = 4C − 28
  Clue 2: “when” is in 2G years             N = (C + 2G) + 7
  Simplify                              (2) N = 2G + C + 7
  Clue 3: “when” is (C − G) years ago       C = 4(G − (C − G))
  Simplify                              (3) C = 8G − 4C
  Solve (1) for N                       (4) N = 4C − 21
  Put (4) in (2)                        (5) 4C − 21 = 2G + C + 7
  Solve (3) for G                       (6) 8G = 5C, so G = 5C/8
  Put (6) in (5)                            4C − 21 = 2 × 5C/8 + C + 7
  Multiply by 4                         (7) 16C − 84 = 9C + 28
  Solve (7) for C                       (8) 7C = 112, so C = 16
  Put C = 16 in (6)                     (9) G = 5 × 16/8, so G = 10
  Put C = 16 in (4)                    (10) N = 4 × 16 − 21, so N = 43

Made with --seed 559 --count 1 --level hard
