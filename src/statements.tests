import ./samples { at }

const mother: Person = 0
const son: Person = 1
const ages: Ages = [40, 14, 0, 0]

test "a mother is twice as old as her son will be in six years" {
  statement: Statement = :compare(at(mother), :times(2), at(son, :ahead(6)))
  expect statement.holds(ages)
  expect not statement.holds([40, 20, 0, 0])
}

test "each kind of statement" {
  expect Statement.compare(at(son, :ago(1)), :fraction(3), at(mother, :ago(1))).holds(ages)
  expect Statement.compare(at(son), :older(-26), at(mother)).holds(ages)
  expect Statement.total(mother, son, :ago(2), 50).holds(ages)
  expect Statement.aged(at(mother, :when(:past, son, :age(0))), 26).holds(ages)
}

test "a time can be set by someone's age" {
  expect Time.when(:past, mother, :multiple(1, son)).offset(ages) == -26
  expect Time.when(:future, son, :multiple(2, son)).offset(ages) == 14
  expect Time.when(:future, son, :age(21)).offset(ages) == 7
}

test "the day of birth is the earliest that someone can be mentioned" {
  expect Statement.total(mother, son, :ago(14), 26).respects_births(ages)
  expect not Statement.total(mother, son, :ago(15), 24).respects_births(ages)
  expect not Statement.aged(at(mother, :when(:past, son, :age(-1))), 25).respects_births(ages)
}

test "a tense has to agree with the ages" {
  tense = each(Tense.all)
  statement: Statement = :aged(at(mother, :when(tense, son, :age(20))), 46)
  expect statement.has_right_tenses(ages) == (tense == :future)
  expect not Statement.aged(at(mother, :ago(0)), 40).has_right_tenses(ages)
}
