How Old Are They Now?
All ages are whole numbers of years. Count “ago” and “in” from today.

Riddle 1
Kenji is at a wedding with his mother Maya.
  1. In eight years, Kenji will be three times as old as he is now.
  2. In ten years, Kenji will be a third as old as his mother is now.
How old are they now?
How old were Kenji and Maya one year ago?

Riddle 2
Tara is at the market with her mother Vera and her brother Walter.
  1. In five years, Tara will be a third as old as her mother will be then.
  2. Tara is six times as old as Walter was when she was born.
  3. Walter is two years older than his sister.
How old are they now?
How old were Tara, Vera and Walter one year ago?

Riddle 3
Carl is baking bread with his father Samuel, his brother Adam and his mother Bella.
  1. In fifteen years, Samuel will be four times as old as Adam was three years ago.
  2. When Bella is twice as old as she is now, Carl will be 60.
  3. Adam is twice as old as he was nine years ago.
  4. When Adam is as old as Bella is now, Carl’s and Samuel’s ages will add up to 115.
How old are they now?
How old were Carl, Samuel, Adam and Bella one year ago?

Answer 1
Kenji is 4 and Maya is 42.
One year ago, Kenji was 3 and Maya was 41.
Let K and M be the ages of Kenji and Maya today.
  Clue 1                 K + 8 = 3K
  Collect terms      (1) 2K = 8
  Clue 2                 K + 10 = M/3
  Multiply by 3          3K + 30 = M
  Collect terms      (2) M − 3K = 30
  Divide (1) by 2    (3) K = 4
  Put K = 4 in (2)   (4) M − 3 × 4 = 30, so M = 42

Answer 2
Tara is 12, Vera is 46 and Walter is 14.
One year ago, Tara was 11, Vera was 45 and Walter was 13.
Let T, V and W be the ages of Tara, Vera and Walter today.
  Clue 1                              T + 5 = (V + 5)/3
  Multiply by 3                       3T + 15 = V + 5
  Collect terms                   (1) V − 3T = 10
  Clue 2: “when” is T years ago       T = 6(W − T)
  Simplify                            T = 6W − 6T
  Collect terms                   (2) 7T − 6W = 0
  Clue 3                              W = T + 2
  Collect terms                   (3) W − T = 2
  Multiply (3) by 6               (4) 6W − 6T = 12
  Add (2) and (4)                 (5) T = 12
  Put T = 12 in (2)               (6) 7 × 12 − 6W = 0, so 6W = 84
  Divide (6) by 6                 (7) W = 14
  Put T = 12 in (1)               (8) V − 3 × 12 = 10, so V = 46

Answer 3
Carl is 14, Samuel is 45, Adam is 18 and Bella is 46.
One year ago, Carl was 13, Samuel was 44, Adam was 17 and Bella was 45.
Let C, S, A and B be the ages of Carl, Samuel, Adam and Bella today.
  Clue 1                                   S + 15 = 4(A − 3)
  Simplify                                 S + 15 = 4A − 12
  Collect terms                        (1) 4A − S = 27
  Clue 2: “when” is in B years         (2) C + B = 60
  Clue 3                                   A = 2(A − 9)
  Simplify                                 A = 2A − 18
  Collect terms                        (3) A = 18
  Clue 4: “when” is in (B − A) years       (C + (B − A)) + (S + (B − A)) = 115
  Simplify                             (4) C + S + 2B − 2A = 115
  Add (1) and (4)                      (5) C + 2A + 2B = 142
  Subtract (2) from (5)                (6) 2A + B = 82
  Put A = 18 in (6)                    (7) 2 × 18 + B = 82, so B = 46
  Put B = 46 in (2)                    (8) C + 46 = 60, so C = 14
  Put A = 18 in (1)                    (9) 4 × 18 − S = 27, so S = 45

Made with --seed 20 --count 3 --ago 1
