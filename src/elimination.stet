// Solves equations by elimination, as a student would, and keeps each step. Every riddle is solved
// this way as it's made, to show that it has one answer, whichever method its key uses.
import ./equations { Line, Linear, age_of, is_mix, is_multiple, value }
import ./statements { Ages, Person, max_people }

pub type Reason =
  | given
  | multiply(Line, Int)
  | divide(Line, Int)
  | add(Line, Line)
  | subtract(Line, Line)  // the first minus the second
  | put_ages(Line)        // puts in the ages that are known by now

pub data Step { reason: Reason, equation: Linear }

// The steps begin with the given equations, in order.
pub data Solution { steps: List<Step>, ages: Ages }

pub spec fn all_hold(givens: [Linear], ages: Ages) -> Bool {
  every given in givens { value(given, ages) == 0 }
}

pub spec fn steps_hold(steps: [Step], ages: Ages) -> Bool {
  every step in steps { value(step.equation, ages) == 0 }
}

// Whether the equation is like T = 8.
pub spec fn states_age(equation: Linear, person: Person) -> Bool {
  every other in 0..max_people {
    equation.terms[other] == if other == person { 1 } else { 0 }
  }
}

// Each of the source's terms is kept, times `sign`, unless an earlier step gives that age.
spec fn is_filled_in(result: Linear, sign: Int, source: Linear, earlier: [Step]) -> Bool {
  every person in 0..max_people {
    result.terms[person] == sign * source.terms[person]
      or (result.terms[person] == 0 and any step in earlier { states_age(step.equation, person) })
  }
}

// Whether doing what the reason says to earlier steps gives the equation.
spec fn is_justified(reason: Reason, equation: Linear, earlier: [Step]) -> Bool {
  count = earlier.size
  match reason {
    :given => false
    :multiply(a, factor) => a < count and is_multiple(equation, factor, earlier[a].equation)
    :divide(a, divisor) =>
      a < count and divisor > 0 and is_multiple(earlier[a].equation, divisor, equation)
    :add(a, b) =>
      a < count and b < count and is_mix(equation, 1, earlier[a].equation, 1, earlier[b].equation)
    :subtract(a, b) =>
      a < count and b < count and is_mix(equation, 1, earlier[a].equation, -1, earlier[b].equation)
    :put_ages(a) => a < count
      and (is_filled_in(equation, 1, earlier[a].equation, earlier)
        or is_filled_in(equation, -1, earlier[a].equation, earlier))
  }
}

// Whether every step from `start` on is what its reason says.
pub spec fn reasons_are_right(steps: [Step], start: Int) -> Bool {
  every at, step in steps {
    if at >= start { is_justified(step.reason, step.equation, steps[..at]) }
  }
}

// Whether the steps begin with the given equations, perhaps with their signs changed.
pub spec fn begins_with(steps: [Step], givens: [Linear]) -> Bool {
  steps.size >= givens.size and every at, given in givens {
    is_multiple(steps[at].equation, 1, given) or is_multiple(steps[at].equation, -1, given)
  }
}

type Working { givens: List<Linear>, steps: List<Step> }
  claim begins_with(@steps, @givens)
  claim reasons_are_right(@steps, @givens.size)

  // No total is negative, so multiplying or adding never calls for a change of signs.
  claim every step in @steps { step.equation.constant <= 0 }

  // Every step follows from the given equations.
  claim every ages: Ages {
    if all_hold(@givens, ages) { steps_hold(@steps, ages) }
  }

// The equation that's used to remove a person's age from all the others.
data Pivot { line: Line, person: Person }

// The line that should give a person's age, as in T = 8.
data FoundAge { line: Line, person: Person }

// Changes the signs, if need be, so that the equation is written with no negative total.
fn upright(equation: Linear) -> Linear {
  claim every ages: Ages { (value(result, ages) == 0) == (value(equation, ages) == 0) }
  claim is_multiple(result, if equation.constant > 0 { -1 } else { 1 }, equation)

  if equation.constant > 0 { equation.times(-1) } else { equation }
}

fn Working.equation(self, line: Line) -> Linear { @steps[line].equation }

fn Working.write(edit self, reason: Reason, equation: Linear) -> Line {
  proved require every ages: Ages {
    if all_hold(@givens, ages) { value(equation, ages) == 0 }
  }

  proved require equation.constant <= 0 and is_justified(reason, equation, @steps)

  @steps.push(Step { reason, equation })
  @steps.size - 1
}

// This and the next methods return the line that has their result, and add no step if there's
// nothing to do.
fn Working.multiply(edit self, line: Line, factor: Int) -> Line {
  proved require factor >= 0

  if factor == 1 { return line }
  @write(:multiply(line, factor), @equation(line).times(factor))
}

fn Working.simplify(edit self, line: Line) -> Line {
  equation = @equation(line)
  divisor = equation.common_factor()
  if divisor <= 1 { return line }
  @write(:divide(line, divisor), equation.divided(divisor))
}

fn Working.put_ages(edit self, line: Line, known: [FoundAge]) -> Line {
  var equation = @equation(line)
  for found in known {
    invariant is_filled_in(equation, 1, @steps[line].equation, @steps)

    // If the line is like 2T = 7, there's no answer to be found.
    if @equation(found.line).terms != age_of(found.person).terms { continue }
    equation = equation.plus(@equation(found.line), -equation.terms[found.person])
  }

  if equation == @equation(line) { line } else { @write(:put_ages(line), upright(equation)) }
}

// Returns what to multiply each of two terms by, to make them the same size.
fn multipliers(first: Int, second: Int) -> (Int, Int) {
  common = first.gcd(second)
  (second.abs() / common, first.abs() / common)
}

fn Working.eliminate(edit self, line: Line, pivot: Pivot) -> Line {
  term = @equation(line).terms[pivot.person]
  if term == 0 { return line }

  (pivot_factor, factor) = multipliers(@equation(pivot.line).terms[pivot.person], term)
  first = @multiply(pivot.line, pivot_factor)
  second = @multiply(line, factor)
  (a, b) = (@equation(first), @equation(second))
  combined = if a.terms[pivot.person] != b.terms[pivot.person] {
    @write(:add(first, second), a.plus(b))
  } else if a.constant <= b.constant {
    @write(:subtract(first, second), a.minus(b))
  } else {
    @write(:subtract(second, first), b.minus(a))
  }

  @simplify(combined)
}

// Estimates how much work a pivot makes for the student.
fn Working.effort(self, pivot: Pivot, lines: [Line]) -> Int {
  own = @equation(pivot.line)
  lines.sum(line => {
    other = @equation(line)
    if line == pivot.line or other.terms[pivot.person] == 0 { return 0 }

    // An equation with one unknown is better solved, and its age put in the others.
    if own.unknowns().size == 1 or other.unknowns().size == 1 { return 1000 }
    (pivot_factor, factor) = multipliers(own.terms[pivot.person], other.terms[pivot.person])
    10 + pivot_factor + factor
  })
}

fn Working.easiest_pivot(self, lines: [Line]) -> Pivot? {
  pivots = lines.flat_map(line => @equation(line).unknowns().map(person => Pivot { line, person }))
  pivots.min_by(pivot => @effort(pivot, lines))
}

// Adds steps until each age has a line of its own, or no equation has an unknown left.
fn Working.work_out(edit self) {
  var lines = List<Line>(), pivots = List<Pivot>(), known = List<FoundAge>()
  for line in 0..@givens.size { lines.push(@simplify(line)) }

  while @easiest_pivot(lines) is some(pivot) {
    lines.retain(line => line != pivot.line)
    for edit line in lines { line = @eliminate(line, pivot) }
    pivots.push(pivot)
  }

  for pivot in reverse pivots {
    line = @put_ages(pivot.line, known)
    known.push(FoundAge { line: @simplify(line), person: pivot.person })
  }
}

// Finds the step that says how old the person is.
fn stated_age(steps: [Step], person: Person) -> Int? {
  claim if result is some(age) {
    every ages: Ages {
      if steps_hold(steps, ages) { ages[person] == age }
    }
  }

  claim if result is not none {
    any step in steps { states_age(step.equation, person) }
  }

  step = try steps.first_where(step => step.equation.terms == age_of(person).terms)
  -step.equation.constant
}

// Solves for as many people as there are equations. Returns none unless there's just one answer,
// in positive whole numbers.
pub fn solve(givens: [Linear]) -> Solution? {
  require givens.size <= max_people

  claim if result is some(solution) {
    every person in 0..givens.size { solution.ages[person] >= 1 }
  }

  claim if result is some(solution) {
    every ages: Ages {
      if all_hold(givens, ages) {
        steps_hold(solution.steps, ages)
          and every person in 0..givens.size { ages[person] == solution.ages[person] }
      }
    }
  }

  claim if result is some(solution) {
    begins_with(solution.steps, givens)
      and reasons_are_right(solution.steps, givens.size)
      and every person in 0..givens.size {
        any step in solution.steps { states_age(step.equation, person) }
      }
  }

  steps = givens.map(given => Step { reason: :given, equation: upright(given) })
  var working = Working { givens: copy givens, steps }
  working.work_out()

  var ages: Ages = [0; max_people]
  for person in 0..givens.size {
    ages[person] = try stated_age(working.steps, person)
    if ages[person] < 1 { return none }
  }

  Solution { steps: working.steps, ages }
}
