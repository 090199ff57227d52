import ./algebra { Sides, definitions }
import ./samples { at, family_aged, maya, tom }

fn all_rows(riddle: Riddle, method: Method) -> List<Text> {
  rows = KeyRows.of(riddle, method).all()
  rows.map(row => copy "{row.reason} | {row.algebra()} {row.label}".trim())
}

test "a whole solution" {
  riddle = Riddle.of(family_aged([14, 40, 0, 0]), [
    :compare(at(tom, :ahead(6)), :fraction(2), at(maya)),
    :aged(at(maya, :when(:future, tom, :multiple(1, maya))), 66),
  ])

  expect definitions(riddle.family) == "Let T and M be the ages of Tom and Maya today."
  expect all_rows(riddle, :elimination) == [
    "Clue 1 | T + 6 = M/2",
    "Multiply by 2 | 2T + 12 = M",
    "Collect terms | M − 2T = 12 (1)",
    "Clue 2: “when” is in (M − T) years | M + (M − T) = 66",
    "Simplify | 2M − T = 66 (2)",
    "Multiply (2) by 2 | 4M − 2T = 132 (3)",
    "Subtract (1) from (3) | 3M = 120 (4)",
    "Divide (4) by 3 | M = 40 (5)",
    "Put M = 40 in (1) | 40 − 2T = 12, so 2T = 28 (6)",
    "Divide (6) by 2 | T = 14 (7)",
  ]
}

test "a clue that's already simple has one row" {
  riddle = Riddle.of(family_aged([14, 40, 0, 0]), [
    :total(maya, tom, :now, 54),
    :compare(at(maya), :times(2), at(tom, :ahead(6))),
  ])

  expect KeyRows.of(riddle, each(Method.all)).clues[0]
    == [Row { reason: "Clue 1", equation: Sides { left: "M + T", right: "54" }, label: "(1)" }]
}

test "a substitution copies an equation in the order that it was printed in" {
  riddle = Riddle.of(family_aged([14, 42, 0, 0]), [
    :total(maya, tom, :now, 56),
    :compare(at(maya), :times(3), at(tom)),
  ])

  expect all_rows(riddle, :substitution) == [
    "Clue 1 | M + T = 56 (1)",
    "Clue 2 | M = 3T (2)",
    "Put (2) in (1) | 3T + T = 56",
    "Simplify | 4T = 56 (3)",
    "Solve (3) for T | T = 14 (4)",
    "Put T = 14 in (2) | M = 3 × 14, so M = 42 (5)",
  ]
}
