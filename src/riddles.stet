// A riddle that keeps the rules. The only way to get one is `Riddle.of`, which checks them all.
import ./elimination { Step }
import ./equations
import ./families { Family, Member }
import ./second_answers
import ./statements {
  Ages, Statement, everyone_is_born, is_true, max_people, names_only, tenses_agree,
}

pub type Flaw =
  | wrong_count
  | stranger
  | untrue
  | before_birth
  | wrong_tense
  | no_single_answer
  | redundant

// Whether a reader could take these ages for the answer, going by this statement alone.
spec fn allows(statement: Statement, ages: Ages) -> Bool {
  is_true(statement, ages) and everyone_is_born(statement, ages) and tenses_agree(statement, ages)
}

// Whether a reader could take these ages for the answer, going by who the people are. An aunt may
// be younger than her niece.
spec fn could_be_ages_of(members: [Member], ages: Ages) -> Bool {
  members.size <= max_people
    and every person, member in members {
      ages[person] >= 1 and every other, relative in members {
        if relative.role is :parent | :grandparent and member.role is :child | :sibling {
          ages[other] > ages[person]
        }
      }
    }
    and grandparents_fit(members, ages)
}

// A grandparent is the parent of one of two parents. If there's only one, they may be from the
// other side of the family.
spec fn grandparents_fit(members: [Member], ages: Ages) -> Bool {
  every elder, grandparent in members {
    every one, parent in members {
      every other, spouse in members {
        if grandparent.role == :grandparent
            and parent.role == :parent
            and spouse.role == :parent
            and one != other {
          ages[elder] > ages[one] or ages[elder] > ages[other]
        }
      }
    }
  }
}

// Whether `rival` would be a second answer if one clue were left out.
pub spec fn needs_clue(clues: [Statement], left_out: Int, rival: Ages, members: [Member]) -> Bool {
  could_be_ages_of(members, rival) and every at, clue in clues {
    if at == left_out { not is_true(clue, rival) } else { allows(clue, rival) }
  }
}

pub type Riddle {
  pub readonly family: Family,
  pub readonly clues: List<Statement>,
  pub readonly elimination_steps: List<Step>,
  rivals: List<Ages>,  // for each clue, ages that only it rules out
}
  // There's one clue for each person, and no clue names anyone outside the family.
  claim @clues.size == @family.members.size
  claim every clue in @clues { names_only(clue, @family.members.size) }

  // The family's ages are positive, and every clue is true of them.
  claim every person in 0..@family.members.size { @family.ages[person] >= 1 }
  claim every clue in @clues { is_true(clue, @family.ages) }

  // No other whole numbers make all the clues true.
  claim every ages: Ages {
    if every clue in @clues { is_true(clue, ages) } {
      every person in 0..@family.members.size { ages[person] == @family.ages[person] }
    }
  }

  // Nobody is mentioned before their birth, and every tense agrees with the answer.
  claim every clue in @clues { everyone_is_born(clue, @family.ages) }
  claim every clue in @clues { tenses_agree(clue, @family.ages) }

  // No clue follows from the others, even with all that births, tenses and kinship give away.
  claim @rivals.size == @clues.size
  claim every at, rival in @rivals { needs_clue(@clues, at, rival, @family.members) }

  // Every step of the elimination follows from the clues.
  claim every ages: Ages {
    if every clue in @clues { is_true(clue, ages) } {
      elimination.steps_hold(@elimination_steps, ages)
    }
  }

  // The first steps mean just what the clues do, in order.
  claim @elimination_steps.size >= @clues.size
  claim every at, clue in @clues {
    every ages: Ages {
      is_true(clue, ages) == (equations.value(@elimination_steps[at].equation, ages) == 0)
    }
  }

  // Each later step is what its reason says, and each person's age is in a step of its own.
  claim elimination.reasons_are_right(@elimination_steps, @clues.size)
  claim every person in 0..@family.members.size {
    any step in @elimination_steps { elimination.states_age(step.equation, person) }
  }

pub fn flaw_in(clue: Statement, ages: Ages) -> Flaw? {
  claim (result is none) == allows(clue, ages)

  if not clue.holds(ages) { return :untrue }
  if not clue.respects_births(ages) { return :before_birth }
  if not clue.has_right_tenses(ages) { return :wrong_tense }
  none
}

pub fn Riddle.of(family: Family, clues: [Statement]) -> Riddle {
  claim if succeeds { result.family == family and result.clues == clues }

  size = family.members.size
  if clues.size != size { fail Flaw.wrong_count }
  for clue in clues {
    if clue.people().any(person => person >= size) { fail Flaw.stranger }
    if flaw_in(clue, family.ages) is some(flaw) { fail flaw }
  }

  givens = clues.map(clue => equations.equation(clue))
  solution = elimination.solve(givens) else fail Flaw.no_single_answer
  prove every ages: Ages {
    if every clue in clues { is_true(clue, ages) } { elimination.all_hold(givens, ages) }
  }

  prove every person in 0..size { family.ages[person] == solution.ages[person] }

  var rivals = List<Ages>()
  for left_out in 0..size {
    rival = second_answers.find(family, clues, givens, left_out) else fail Flaw.redundant
    rivals.push(rival)
  }

  Riddle { family, clues: copy clues, elimination_steps: solution.steps, rivals }
}
