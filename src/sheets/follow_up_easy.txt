How Old Are They Now?
All ages are whole numbers of years. Count “ago” and “in” from today.

Riddle 1
Maya is at a wedding with her aunt Yasmin.
  1. Maya is half as old as she will be in six years.
  2. Twenty years ago, Yasmin was seven years older than her niece will be in three years.
How old are they now?
How old were Maya and Yasmin five years ago?

Riddle 2
Priya is planting a tree with her father George.
  1. In four years, George will be three times as old as his daughter will be then.
  2. Nine years ago, Priya was a third as old as she will be in one year.
How old are they now?
How old were Priya and George five years ago?

Answer 1
Maya is 6 and Yasmin is 36.
Five years ago, Maya was 1 and Yasmin was 31.
Let M and Y be the ages of Maya and Yasmin today.
  Clue 1                 M = (M + 6)/2
  Multiply by 2          2M = M + 6
  Collect terms      (1) M = 6
  Clue 2                 Y − 20 = (M + 3) + 7
  Simplify               Y − 20 = M + 10
  Collect terms      (2) Y − M = 30
  Put M = 6 in (2)   (3) Y − 6 = 30, so Y = 36

Answer 2
Priya is 14 and George is 50.
Five years ago, Priya was 9 and George was 45.
Let P and G be the ages of Priya and George today.
  Clue 1                  G + 4 = 3(P + 4)
  Simplify                G + 4 = 3P + 12
  Collect terms       (1) G − 3P = 8
  Clue 2                  P − 9 = (P + 1)/3
  Multiply by 3           3P − 27 = P + 1
  Collect terms       (2) 2P = 28
  Divide (2) by 2     (3) P = 14
  Put P = 14 in (1)   (4) G − 3 × 14 = 8, so G = 50

Made with --seed 1 --count 2 --level easy --ago 5
