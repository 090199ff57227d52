How Old Are They Now?
All ages are whole numbers of years. Count “ago” and “in” from today.

Riddle 1
Grace is at the zoo with her mother Amara.
  1. Three years ago, Grace was half as old as she will be in two years.
  2. One year ago, Amara was six times as old as her daughter was then.
How old are they now?

Riddle 2
Julia is at the market with her uncle Ravi.
  1. Julia is a quarter as old as her uncle was six years ago.
  2. When Julia is as old as Ravi is now, their ages will add up to 95.
How old are they now?

Riddle 3
Kenji is doing a jigsaw with his aunt Mei and his father Samuel.
  1. When Kenji is as old as Mei is now, she will be 60.
  2. Twelve years ago, Samuel was one year younger than his son will be in twenty years.
  3. Samuel is five times as old as Mei was when he was 10.
How old are they now?

Made with --seed 11 --count 3
