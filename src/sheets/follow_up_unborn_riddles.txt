How Old Are They Now?
All ages are whole numbers of years. Count “ago” and “in” from today.

Riddle 1
Mateo is waiting for a train with his aunt Keiko.
  1. In two years, Keiko will be six times as old as her nephew is now.
  2. Twenty years ago, Keiko was half as old as she is now.
How old are they now?
How old was Keiko ten years ago?

Riddle 2
Adam is waiting for a train with his brother Ravi.
  1. In seven years, Adam will be five times as old as he was five years ago.
  2. Ravi is eight years younger than Adam will be when Ravi is as old as Adam is now.
How old are they now?

Riddle 3
Kofi is playing cards with his aunt Eva and his mother Sofia.
  1. Kofi is as old as Eva was when Sofia was 12.
  2. When Eva is as old as Sofia is now, Eva will be four times as old as Kofi will be then.
  3. Sofia is six years older than Eva was five years ago.
How old are they now?
How old were Kofi, Eva and Sofia ten years ago?

Made with --seed 60 --count 3 --ago 10
