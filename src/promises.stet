// What NOTES.md and README.md promise of a riddle, beyond its being sound. Only claims use these.
// The numbers are written out on purpose: if they were the search's own constants, loosening one
// would go unnoticed.
import ./elimination { Step }
import ./families { Member, Role }
import ./maker { Clock, Level, Shape }
import ./statements { Ages, Mention, Person, Statement, Tense, Time, age_at, max_people }

spec fn is_parent_of(elder: Role, younger: Role) -> Bool {
  (elder == :parent and younger is :child | :sibling)
    or (elder == :grandparent and younger is :parent | :parents_sibling)
}

// A child of 4 to 18 comes first. No two people share an age or a word such as "sister", and
// parents are at least 20 years older than their children.
pub spec fn is_believable(members: [Member], ages: Ages) -> Bool {
  2 <= members.size <= max_people
    and members[0].role == :child
    and 4 <= ages[0] <= 18
    and every person, member in members {
      1 <= ages[person] <= 95
        and (member.role == :child) == (person == 0)
        and every other, relative in members {
          if other != person {
            ages[other] != ages[person]
              and (relative.role, relative.gender) != (member.role, member.gender)
              and if is_parent_of(relative.role, member.role) {
                ages[other] >= ages[person] + 20
              } else {
                true
              }
          }
        }
    }
}

pub spec fn is_tidy(clue: Statement) -> Bool {
  match clue {
    :compare(_, :times(factor), _) => factor <= 6
    :compare(_, :fraction(parts), _) => 2 <= parts <= 4
    :compare(left, :older(gap), right) =>
      gap != 0 and (-10 <= gap <= 10 or (gap % 5 == 0 and left.time == :now and right.time == :now))
    :total(_, _, _, total) => total % 5 == 0
    :aged(_, _) => true
  }
}

spec fn is_in_lifetime(person: Person, time: Time, ages: Ages) -> Bool {
  1 <= age_at(person, time, ages) <= 95
    and if time is :when(_, clock, _) { age_at(clock, time, ages) <= 95 } else { true }
}

// Nobody is mentioned at an age above 95, and nobody's age is compared or added up at 0.
pub spec fn stays_in_lifetimes(clue: Statement, ages: Ages) -> Bool {
  match clue {
    :compare(left, _, right) => is_in_lifetime(left.person, left.time, ages)
      and is_in_lifetime(right.person, right.time, ages)
    :total(first, second, time, _) =>
      is_in_lifetime(first, time, ages) and is_in_lifetime(second, time, ages)
    :aged(mention, _) => is_in_lifetime(mention.person, mention.time, ages)
  }
}

// "As old as" doesn't count.
pub spec fn is_ratio(clue: Statement) -> Bool {
  clue is :compare(_, :times(2..) | :fraction(2..), _)
}

pub spec fn can_be_worked_by_hand(steps: [Step]) -> Bool {
  steps.size <= 18 and every step in steps {
    -300 <= step.equation.constant <= 300
      and every person in 0..max_people { -12 <= step.equation.terms[person] <= 12 }
  }
}

pub spec fn shape_of(clue: Statement) -> Shape {
  match clue {
    :compare(left, :older(_), right) => if left.time == :now and right.time == :now {
      :difference_now
    } else {
      :difference_across
    }
    :compare(left, _, right) if left.person == right.person => :ratio_to_self
    :compare(left, _, right) => if left.time == right.time { :ratio_then } else { :ratio_across }
    :total(_, _, _, _) => :total
    :aged(_, _) => :aged
  }
}

pub spec fn shapes_differ(clues: [Statement]) -> Bool {
  every later in 0..clues.size {
    every earlier in 0..later { shape_of(clues[earlier]) != shape_of(clues[later]) }
  }
}

// Returns the times of the clue's first and last ages.
pub spec fn times_of(clue: Statement) -> (Time, Time) {
  match clue {
    :compare(left, _, right) => (left.time, right.time)
    :total(_, _, time, _) => (time, time)
    :aged(mention, _) => (mention.time, mention.time)
  }
}

pub spec fn has_one_when_at_most(clue: Statement) -> Bool {
  (first, last) = times_of(clue)
  first == last or first is not :when(_, _, _) or last is not :when(_, _, _)
}

pub spec fn clock_of(clue: Statement) -> Clock {
  match times_of(clue) {
    (:when(_, _, :multiple(_, _)), _) | (_, :when(_, _, :multiple(_, _))) => :relative
    (:when(_, _, _), _) | (_, :when(_, _, _)) => :birthday
    else => :calendar
  }
}

pub spec fn speaks_of(clue: Statement, tense: Tense) -> Bool {
  times_of(clue).0.tense() == tense or times_of(clue).1.tense() == tense
}

pub spec fn mixes_tenses(clues: [Statement], level: Level) -> Bool {
  past = any clue in clues { speaks_of(clue, :past) }
  present = any clue in clues { speaks_of(clue, :present) }
  future = any clue in clues { speaks_of(clue, :future) }
  if level == :easy {
    (past and present) or (past and future) or (present and future)
  } else {
    past and present and future
  }
}

// `clocks` has one for each clue, and so one for each person.
pub spec fn are_of_level(clocks: [Clock], level: Level) -> Bool {
  whens = clocks.count(clock => clock != :calendar)
  match level {
    :easy => clocks.size == 2 and whens == 0
    :medium => 2 <= clocks.size <= 3 and whens == 1
    :hard => 3 <= clocks.size <= 4 and whens == 2 and clocks.has(:relative)
  }
}
