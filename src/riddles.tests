import ./samples { at, eva, family_aged, maya, tom }

const twice: Statement = :compare(at(maya), :times(2), at(tom, :ahead(6)))

fn with_twice(clue: Statement) -> Riddle { Riddle.of(family_aged([14, 40, 0, 0]), [twice, clue]) }

test "a sound riddle is accepted" {
  riddle = with_twice(:total(tom, maya, :ago(2), 50))
  expect riddle.rivals == [[15, 39, 0, 0], [15, 42, 0, 0]]
}

test "each flaw is refused" {
  expect Riddle.of(family_aged([14, 40, 0, 0]), [twice]) fails :wrong_count
  expect with_twice(:total(tom, eva, :ahead(1), 16)) fails :stranger
  expect with_twice(:total(tom, maya, :ago(2), 51)) fails :untrue
  expect with_twice(:total(tom, maya, :ago(15), 24)) fails :before_birth
  expect with_twice(:aged(at(maya, :when(:past, tom, :age(20))), 46)) fails :wrong_tense
  expect with_twice(:compare(at(tom, :ahead(6)), :fraction(2), at(maya))) fails :no_single_answer
}

test "a clue is redundant if whole numbers alone make it follow" {
  // Of the ages that add up to 2, only 1 and 1 are positive.
  clues: List<Statement> = [:total(tom, maya, :now, 2), :compare(at(tom), :times(1), at(maya))]
  var twins = family_aged([1, 1, 0, 0])
  twins.members[maya].role = :sibling
  expect Riddle.of(twins, clues) fails :redundant
}

test "a clue is redundant if births and tenses make it follow" {
  // Tom was born by 14 years ago and isn't 15 yet, so the second clue is enough by itself.
  both: Statement =
    :compare(at(tom, :ago(14)), :older(-41), at(maya, :when(:future, tom, :age(15))))
  expect both.holds([14, 40, 0, 0])
  expect Riddle.of(family_aged([14, 40, 0, 0]), [
    :total(tom, maya, :now, 54),
    both,
  ]) fails :redundant
}

test "the neighbors are the nearest whole solutions" {
  rows = [Linear { terms: [2, -4, 0, 0] }, Linear { terms: [0, 3, -9, 0] }]
  expect neighbors(rows, [12, 6, 2, 0]) == [[18, 9, 3, 0], [6, 3, 1, 0]]
}

test "a clue is redundant if the only other answer has a grandmother younger than her grandchild" {
  members: List<families.Member> = [
    families.Member { name: "Vera", gender: :female, role: :child },
    families.Member { name: "Leila", gender: :female, role: :grandparent },
    families.Member { name: "Yusuf", gender: :male, role: :sibling },
  ]

  // Without the second clue, the only other ages that fit are 19, 15 and 10.
  earlier = statements.Time.when(:past, 0, :multiple(1, 2))
  expect Riddle.of(Family { members, ages: [18, 75, 15, 0], outing: "at the zoo" }, [
    :compare(at(1, earlier), :times(6), at(2, earlier)),
    :compare(at(2, :ago(6)), :fraction(2), at(0)),
    :total(2, 0, :when(:future, 0, :multiple(3, 0)), 105),
  ]) fails :redundant
}
