// Solves a riddle by substitution alone, and keeps each step. Unlike elimination, this has to
// know which side of an equation each term is on.
import ./equations { Line, Linear, age_of, is_multiple, number, value }
import ./riddles { Riddle }
import ./statements { Ages, Person, is_true, max_people }

// An equation that's solved for a letter keeps its denominator on the left, so G = 5C/8 is 8G = 5C.
pub data Equation { left: Linear, right: Linear }

// An equation, and the person whose letter it is or will be solved for.
pub data Choice { line: Line, person: Person }

pub type Reason =
  | given
  | solve(Choice, Int)      // gets the letter alone on the left, and then divides by this
  | put(Choice, Line, Int)  // puts a solved equation in this line, and then multiplies by this
  | put_ages(Choice)        // puts the ages that are known by now in a solved equation

pub data Step { reason: Reason, equation: Equation }

spec fn holds(equation: Equation, ages: Ages) -> Bool {
  value(equation.left, ages) == value(equation.right, ages)
}

spec fn is_absent(person: Person, equation: Equation) -> Bool {
  equation.left.terms[person] == 0 and equation.right.terms[person] == 0
}

spec fn shows_only(equation: Equation, people: [Person]) -> Bool {
  every person in 0..max_people { people.has(person) or is_absent(person, equation) }
}

// Whether a positive multiple of the letter is alone on the left, and absent from the right.
spec fn is_solved_for(equation: Equation, person: Person) -> Bool {
  equation.left.terms[person] >= 1
    and equation.left.constant == 0
    and equation.right.terms[person] == 0
    and every other in 0..max_people { other == person or equation.left.terms[other] == 0 }
}

// Whether the equation is like T = 8.
spec fn states_age(equation: Equation, person: Person) -> Bool {
  is_solved_for(equation, person)
    and equation.left.terms[person] == 1
    and every other in 0..max_people { equation.right.terms[other] == 0 }
}

spec fn is_found(person: Person, steps: [Step]) -> Bool {
  any step in steps { states_age(step.equation, person) }
}

// Whether `factor` times `result` is `source`, with some of its terms moved to the other side.
spec fn is_rearranged(result: Equation, factor: Int, source: Equation) -> Bool {
  factor * (result.left.constant - result.right.constant)
      == source.left.constant - source.right.constant
    and every person in 0..max_people {
      factor * (result.left.terms[person] - result.right.terms[person])
        == source.left.terms[person] - source.right.terms[person]
    }
}

// Whether `result` is `factor` times the side, with the person's letter replaced by what it was
// solved to be. Both are multiplied by its denominator here, to keep to whole numbers.
spec fn is_replaced(
  result: Linear,
  factor: Int,
  side: Linear,
  person: Person,
  solved: Equation,
) -> Bool {
  (count, top, bottom) = (side.terms[person], solved.right, solved.left.terms[person])
  result.terms[person] == 0
    and bottom * result.constant == factor * (bottom * side.constant + count * top.constant)
    and every other in 0..max_people {
      other == person
        or bottom * result.terms[other]
          == factor * (bottom * side.terms[other] + count * top.terms[other])
    }
}

// Whether doing what the reason says to earlier steps gives the equation.
spec fn is_justified(reason: Reason, equation: Equation, earlier: [Step]) -> Bool {
  match reason {
    :given => false
    :solve(choice, divisor) => choice.line < earlier.size
      and divisor >= 1
      and is_solved_for(equation, choice.person)
      and (is_rearranged(equation, divisor, earlier[choice.line].equation)
        or is_rearranged(equation, -divisor, earlier[choice.line].equation))
    :put(solved, line, factor) => {
      if solved.line >= earlier.size or line >= earlier.size { return false }
      (source, target) = (earlier[solved.line].equation, earlier[line].equation)
      factor >= 1
        and is_solved_for(source, solved.person)
        and is_replaced(equation.left, factor, target.left, solved.person, source)
        and is_replaced(equation.right, factor, target.right, solved.person, source)
    }
    :put_ages(solved) => solved.line < earlier.size
      and is_solved_for(earlier[solved.line].equation, solved.person)
      and states_age(equation, solved.person)
      and every other in 0..max_people {
        earlier[solved.line].equation.right.terms[other] == 0 or is_found(other, earlier)
      }
  }
}

// Whether every step from `start` on is what its reason says.
spec fn reasons_are_right(steps: [Step], start: Int) -> Bool {
  every at, step in steps {
    if at >= start { is_justified(step.reason, step.equation, steps[..at]) }
  }
}

spec fn begins_with(steps: [Step], first: [Step]) -> Bool {
  first.size <= steps.size and every at, step in first { steps[at] == step }
}

// Whether the equation is true of the answer, and has no letter from outside the family.
spec fn fits(equation: Equation, ages: Ages, size: Int) -> Bool {
  holds(equation, ages)
    and every person in 0..max_people { person < size or is_absent(person, equation) }
}

// `size` is the number of people, and of clues.
type Working { ages: Ages, size: Size, steps: List<Step> }
  claim @size <= @steps.size and reasons_are_right(@steps, @size)
  claim every step in @steps { fits(step.equation, @ages, @size) }

fn Equation.net(self) -> Linear { @left.minus(@right) }

fn Equation.shows(self, person: Person) -> Bool {
  @left.terms[person] != 0 or @right.terms[person] != 0
}

fn Equation.has_alone(self, person: Person) -> Bool {
  @left == age_of(person) and @right.terms[person] == 0
}

// Leaves a positive multiple of the letter on the left, and moves the rest to the right.
fn Equation.isolated(self, person: Person) -> Equation {
  claim if @left.terms[person] != @right.terms[person] { is_solved_for(result, person) }
  claim is_rearranged(result, 1, self) or is_rearranged(result, -1, self)
  claim every ages: Ages { holds(result, ages) == holds(self, ages) }

  net = if @net().terms[person] < 0 { @right.minus(@left) } else { @net() }
  left = age_of(person).times(net.terms[person])
  Equation { left, right: left.minus(net) }
}

fn Equation.divided(self, divisor: Int) -> Equation {
  claim divisor >= 1
  claim is_multiple(@left, divisor, result.left) and is_multiple(@right, divisor, result.right)
  claim every ages: Ages { holds(result, ages) == holds(self, ages) }
  claim every person in 0..max_people { is_absent(person, result) == is_absent(person, self) }

  Equation { left: @left.divided(divisor), right: @right.divided(divisor) }
}

// Returns the largest number that divides both `whole` and every number in the equation.
fn Equation.factor_shared_with(self, whole: Int) -> Int {
  claim if whole >= 1 { result >= 1 and whole % result == 0 }

  whole.gcd(@left.common_factor()).gcd(@right.common_factor())
}

// Returns the side with the letter replaced, multiplied by the solved equation's denominator.
fn replaced(side: Linear, person: Person, solved: Equation) -> Linear {
  proved require is_solved_for(solved, person)

  claim is_replaced(result, solved.left.terms[person], side, person, solved)
  claim every ages: Ages {
    if holds(solved, ages) {
      value(result, ages) == solved.left.terms[person] * value(side, ages)
    }
  }

  claim every other in 0..max_people {
    if side.terms[other] == 0 and is_absent(other, solved) { result.terms[other] == 0 }
  }

  side.times(solved.left.terms[person]).plus(solved.net(), -side.terms[person])
}

// Dividing a side that has been multiplied by the whole denominator leaves it multiplied by less.
proof fn divides_replaced(
  result: Linear,
  excess: Int,
  cleared: Linear,
  side: Linear,
  person: Person,
  solved: Equation,
) {
  require excess >= 1 and solved.left.terms[person] >= 1 and solved.left.terms[person] % excess == 0
  require is_replaced(cleared, solved.left.terms[person], side, person, solved)
  require is_multiple(cleared, excess, result)

  claim is_replaced(result, solved.left.terms[person] / excess, side, person, solved)
}

fn Working.equation(self, line: Line) -> Equation { @steps[line].equation }

fn Working.write(edit self, reason: Reason, equation: Equation) -> Line {
  proved require fits(equation, @ages, @size) and is_justified(reason, equation, @steps)

  @steps.push(Step { reason, equation })
  @steps.size - 1
}

// The choice with the lowest rank is preferred.
fn Working.rank(self, choice: Choice) -> (Bool, Int, Bool, Line, Person) {
  equation = @equation(choice.line)
  net = equation.net()
  needs_fraction = net.common_factor() != net.terms[choice.person].abs()
  needs_solving = not equation.has_alone(choice.person)
  (needs_fraction, net.unknowns().size, needs_solving, choice.line, choice.person)
}

fn Working.choose(self, open: [Line]) -> Choice? {
  claim if result is some(choice) {
    open.has(choice.line)
      and @steps[choice.line].equation.left.terms[choice.person]
        != @steps[choice.line].equation.right.terms[choice.person]
  }

  choices =
    open.flat_map(line => @equation(line).net().unknowns().map(person => Choice { line, person }))
  choices.min_by(choice => @rank(choice))
}

// This and the next method return the line that has their result, and add no step if there's
// nothing to do.
fn Working.solve(edit self, choice: Choice) -> Line {
  proved require choice.line < @steps.size
    and @steps[choice.line].equation.left.terms[choice.person]
      != @steps[choice.line].equation.right.terms[choice.person]

  claim @ages == old @ages and @size == old @size and begins_with(@steps, old @steps)
  claim result < @steps.size and is_solved_for(@steps[result].equation, choice.person)
  claim every person in 0..max_people {
    if is_absent(person, @steps[choice.line].equation) {
      is_absent(person, @steps[result].equation)
    }
  }

  equation = @equation(choice.line)
  if equation.has_alone(choice.person) { return choice.line }

  isolated = equation.isolated(choice.person)
  divisor = isolated.factor_shared_with(isolated.left.terms[choice.person])
  @write(:solve(choice, divisor), isolated.divided(divisor))
}

fn Working.put(edit self, solved: Choice, line: Line) -> Line {
  proved require solved.line < @steps.size and line < @steps.size
  proved require is_solved_for(@steps[solved.line].equation, solved.person)

  claim @ages == old @ages and @size == old @size and begins_with(@steps, old @steps)
  claim result < @steps.size and is_absent(solved.person, @steps[result].equation)
  claim every person in 0..max_people {
    if is_absent(person, @steps[solved.line].equation)
        and is_absent(person, @steps[line].equation) {
      is_absent(person, @steps[result].equation)
    }
  }

  (source, target) = (@equation(solved.line), @equation(line))
  if not target.shows(solved.person) { return line }

  cleared = Equation {
    left: replaced(target.left, solved.person, source),
    right: replaced(target.right, solved.person, source),
  }

  // Less than the whole denominator may be enough to clear the fractions.
  denominator = source.left.terms[solved.person]
  excess = cleared.factor_shared_with(denominator)
  equation = cleared.divided(excess)
  proof divides_replaced(equation.left, excess, cleared.left, target.left, solved.person, source)
  proof divides_replaced(equation.right, excess, cleared.right, target.right, solved.person, source)
  @write(:put(solved, line, denominator / excess), equation)
}

// The solved equation is true of the answer, so with the other ages put in, it comes to this one.
fn Working.put_ages(edit self, solved: Choice) {
  proved require solved.line < @steps.size
  proved require is_solved_for(@steps[solved.line].equation, solved.person)
  proved require every other in 0..max_people {
    @steps[solved.line].equation.right.terms[other] == 0 or is_found(other, @steps)
  }

  claim @ages == old @ages and @size == old @size and begins_with(@steps, old @steps)
  claim is_found(solved.person, @steps)

  equation = @equation(solved.line)
  if equation.has_alone(solved.person) and equation.right.unknowns().is_empty() { return }
  age = Equation { left: age_of(solved.person), right: number(@ages[solved.person]) }
  _ = @write(:put_ages(solved), age)
}

// Solves one equation, finds the other ages from the rest, and comes back for that one's age.
fn Working.work_out(edit self, open: [Line], unsolved: [Person]) {
  proved require every line in open {
    line < @steps.size and shows_only(@steps[line].equation, unsolved)
  }

  claim @ages == old @ages and @size == old @size and begins_with(@steps, old @steps)
  claim every person in unsolved { is_found(person, @steps) }

  if unsolved.is_empty() { return }

  // If every letter canceled out, the riddle would have more than one answer.
  choice = @choose(open) else panic("a riddle's equations aren't independent")
  solved = Choice { ..choice, line: @solve(choice) }
  others = unsolved.filter(person => person != choice.person)

  spec before = @steps
  var rest = List<Line>()
  for line in open.sorted() {
    invariant @ages == old @ages and @size == old @size and begins_with(@steps, before)
    invariant every done in rest {
      done < @steps.size and shows_only(@steps[done].equation, others)
    }

    if line != choice.line { rest.push(@put(solved, line)) }
  }

  @work_out(rest, others)
  @put_ages(solved)
}

// The steps begin with the clues' own equations, in order.
pub fn solve(riddle: Riddle) -> List<Step> {
  // The first steps mean just what the clues do, and every step follows from the clues.
  claim result.size >= riddle.clues.size and every at, clue in riddle.clues {
    result[at].reason == :given
      and every ages: Ages { is_true(clue, ages) == holds(result[at].equation, ages) }
  }

  claim every ages: Ages {
    if every clue in riddle.clues { is_true(clue, ages) } {
      every step in result { holds(step.equation, ages) }
    }
  }

  // Each later step is what its reason says, and each age in the answer is in a step of its own.
  claim reasons_are_right(result, riddle.clues.size)
  claim every person in 0..riddle.family.members.size {
    any step in result {
      states_age(step.equation, person)
        and step.equation.right.constant == riddle.family.ages[person]
    }
  }

  steps = riddle.clues.map(clue => {
    (left, right) = equations.sides(clue)
    Step { reason: :given, equation: Equation { left, right } }
  })

  size = steps.size
  var working = Working { ages: riddle.family.ages, size, steps }
  working.work_out(List.filled_by(size, line => line), List.filled_by(size, person => person))
  working.steps
}
