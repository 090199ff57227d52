How Old Are They Now?
All ages are whole numbers of years. Count “ago” and “in” from today.

Riddle 1
Kofi is on a camping trip with his father Samuel, his uncle Walter and his mother Bella.
  1. Kofi is twice as old as Samuel was when Walter was born.
  2. When Kofi is as old as Samuel is now, Kofi’s and Walter’s ages will add up to 120.
  3. Samuel is one year older than Bella.
  4. Kofi is three times as old as he was twelve years ago.
How old are they now?
How old were Kofi, Samuel, Walter and Bella ten years ago?

Answer 1
Kofi is 18, Samuel is 49, Walter is 40 and Bella is 48.
Ten years ago, Kofi was 8, Samuel was 39, Walter was 30 and Bella was 38.
Let K, S, W and B be the ages of Kofi, Samuel, Walter and Bella today.
  Clue 1: “when” is W years ago            K = 2(S − W)
  Simplify                             (1) K = 2S − 2W
  Clue 2: “when” is in (S − K) years       S + (W + (S − K)) = 120
  Simplify                             (2) 2S + W − K = 120
  Clue 3                               (3) S = B + 1
  Clue 4                                   K = 3(K − 12)
  Simplify                             (4) K = 3K − 36
  Solve (4) for K                      (5) 2K = 36, so K = 18
  Put K = 18 in (1)                    (6) 18 = 2S − 2W
  Put K = 18 in (2)                    (7) 2S + W − 18 = 120
  Put (3) in (6)                           18 = 2(B + 1) − 2W
  Simplify                             (8) 18 = 2B + 2 − 2W
  Put (3) in (7)                           2(B + 1) + W − 18 = 120
  Simplify                             (9) W + 2B − 16 = 120
  Solve (8) for W                     (10) 2W = 2B − 16, so W = B − 8
  Put (10) in (9)                          (B − 8) + 2B − 16 = 120
  Simplify                            (11) 3B − 24 = 120
  Solve (11) for B                    (12) 3B = 144, so B = 48
  Put B = 48 in (10)                  (13) W = 48 − 8, so W = 40
  Put B = 48 in (3)                   (14) S = 48 + 1, so S = 49

Made with --seed 41 --count 1 --level hard --ago 10
