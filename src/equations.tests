test "twice as old as her son will be in six years is M - 2S - 12 = 0" {
  mother = Mention { person: 0, time: :now }
  son = Mention { person: 1, time: :ahead(6) }
  expect equation(:compare(mother, :times(2), son))
    == Linear { terms: [1, -2, 0, 0], constant: -12 }
}

test "Mary is twice as old as Ann was when Mary was as old as Ann is now" {
  mary = Mention { person: 0, time: :now }
  ann = Mention { person: 1, time: :when(:past, 0, :multiple(1, 1)) }
  expect equation(:compare(mary, :times(2), ann)) == Linear { terms: [3, -4, 0, 0] }
}

test "an age that cancels out isn't an unknown" {
  expect equation(:total(0, 2, :when(:past, 0, :age(5)), 9)).unknowns() == [0, 2]
  expect age_in(Mention { person: 1, time: :when(:future, 1, :multiple(2, 3)) }).unknowns() == [3]
}
