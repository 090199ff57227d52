import ./samples { eva, family_aged, maya, tom }
import ./statements { Ages }

fn asked(ages: Ages, ago: YearsAgo?) -> List<(Person, Int)>? {
  FollowUp.of(family_aged(ages), ago)?.ages.map(past => (past.person, past.age))
}

test "each age is today's less the years" {
  expect asked([14, 40, 9, 0], 5) == [(tom, 9), (maya, 35), (eva, 4)]
}

test "someone is asked about at their birth, but not before it" {
  expect asked([14, 40, 9, 0], 9) == [(tom, 5), (maya, 31), (eva, 0)]
  expect asked([14, 40, 9, 0], 10) == [(tom, 4), (maya, 30)]
  expect asked([4, 40, 9, 0], 5) == [(maya, 35), (eva, 4)]
}

test "there's no follow-up if nobody was born yet, or none was asked for" {
  expect asked([4, 9, 0, 0], 10) is none
  expect asked([14, 40, 9, 0], none) is none
}
