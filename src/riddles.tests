import ./samples { at, eva, family_aged, maya, tom }

const twice: Statement = :compare(at(maya), :times(2), at(tom, :ahead(6)))

fn with_twice(clue: Statement) -> Riddle { Riddle.of(family_aged([14, 40, 0, 0]), [twice, clue]) }

test "a sound riddle is accepted" {
  riddle = with_twice(:total(tom, maya, :ago(2), 50))
  expect riddle.rivals == [[15, 39, 0, 0], [15, 42, 0, 0]]
}

test "each flaw is refused" {
  expect Riddle.of(family_aged([14, 40, 0, 0]), [twice]) fails :wrong_count
  expect with_twice(:total(tom, eva, :ahead(1), 16)) fails :stranger
  expect with_twice(:total(tom, maya, :ago(2), 51)) fails :untrue
  expect with_twice(:total(tom, maya, :ago(15), 24)) fails :before_birth
  expect with_twice(:aged(at(maya, :when(:past, tom, :age(20))), 46)) fails :wrong_tense
  expect with_twice(:compare(at(tom, :ahead(6)), :fraction(2), at(maya))) fails :no_single_answer
}
