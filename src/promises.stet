// What NOTES.md promises of a riddle, beyond its being sound. Only claims use these. The numbers
// are written out on purpose: if they were the search's own constants, loosening one would go
// unnoticed.
import ./solver { Step }
import ./statements { Ages, Mention, Person, Statement, Tense, Time, age_at, max_people }

pub spec fn is_tidy(clue: Statement) -> Bool {
  match clue {
    :compare(_, :times(factor), _) => factor <= 6
    :compare(_, :fraction(parts), _) => 2 <= parts <= 4
    :compare(left, :older(gap), right) =>
      gap != 0 and (-10 <= gap <= 10 or (gap % 5 == 0 and left.time == :now and right.time == :now))
    :total(_, _, _, total) => total % 5 == 0
    :aged(_, _) => true
  }
}

spec fn is_in_lifetime(person: Person, time: Time, ages: Ages) -> Bool {
  1 <= age_at(person, time, ages) <= 95
    and if time is :when(_, clock, _) { age_at(clock, time, ages) <= 95 } else { true }
}

// Nobody is mentioned at an age above 95, and nobody's age is compared or added up at 0.
pub spec fn stays_in_lifetimes(clue: Statement, ages: Ages) -> Bool {
  match clue {
    :compare(left, _, right) => is_in_lifetime(left.person, left.time, ages)
      and is_in_lifetime(right.person, right.time, ages)
    :total(first, second, time, _) =>
      is_in_lifetime(first, time, ages) and is_in_lifetime(second, time, ages)
    :aged(mention, _) => is_in_lifetime(mention.person, mention.time, ages)
  }
}

// "As old as" doesn't count.
pub spec fn is_ratio(clue: Statement) -> Bool {
  clue is :compare(_, :times(2..) | :fraction(2..), _)
}

pub spec fn can_be_worked_by_hand(steps: [Step]) -> Bool {
  steps.size <= 18 and every step in steps {
    -300 <= step.equation.constant <= 300
      and every person in 0..max_people { -12 <= step.equation.terms[person] <= 12 }
  }
}
