import ./samples { at, family_aged, maya, tom }

fn all_rows(riddle: Riddle) -> List<Row> {
  List.filled_by(riddle.clues.size, line => clue_rows(riddle, line)).join([])
    + solution_rows(riddle)
}

test "a whole solution" {
  riddle = Riddle.of(family_aged([14, 40, 0, 0]), [
    :compare(at(tom, :ahead(6)), :fraction(2), at(maya)),
    :aged(at(maya, :when(:future, tom, :multiple(1, maya))), 66),
  ])

  expect definitions(riddle.family) == "Let T and M be the ages of Tom and Maya today."
  expect all_rows(riddle).map(row => copy "{row.reason} | {row.equation} {row.label}".trim()) == [
    "Clue 1 | T + 6 = M/2",
    "Multiply by 2 | 2T + 12 = M",
    "Collect terms | M − 2T = 12 (1)",
    "Clue 2: “when” is in (M − T) years | M + (M − T) = 66",
    "Simplify | 2M − T = 66 (2)",
    "Multiply (2) by 2 | 4M − 2T = 132 (3)",
    "Subtract (1) from (3) | 3M = 120 (4)",
    "Divide (4) by 3 | M = 40 (5)",
    "Put M = 40 in (1) | 40 − 2T = 12, so 2T = 28 (6)",
    "Divide (6) by 2 | T = 14 (7)",
  ]
}

test "a clue that's already simple has one row" {
  riddle = Riddle.of(family_aged([14, 40, 0, 0]), [
    :total(maya, tom, :now, 54),
    :compare(at(maya), :times(2), at(tom, :ahead(6))),
  ])

  expect clue_rows(riddle, 0) == [Row { reason: "Clue 1", equation: "M + T = 54", label: "(1)" }]
}
