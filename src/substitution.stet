// Solves a riddle by substitution alone, and keeps each step. Unlike elimination, this has to
// know which side of an equation each term is on.
import ./equations { Linear, age_of, number }
import ./riddles { Riddle }
import ./solver { Line }
import ./statements { Ages, Person, max_people }

// An equation that's solved for a letter keeps its denominator on the left, so G = 5C/8 is 8G = 5C.
pub data Equation { left: Linear, right: Linear }

// An equation, and the person whose letter it is or will be solved for.
pub data Choice { line: Line, person: Person }

pub type Reason =
  | given
  | solve(Choice, Int)      // gets the letter alone on the left, and then divides by this
  | put(Choice, Line, Int)  // puts a solved equation in this line, and then multiplies by this
  | put_ages(Choice)        // puts the ages that are known by now in a solved equation

pub data Step { reason: Reason, equation: Equation }

type Working { ages: Ages, steps: List<Step> }

pub fn Equation.times(self, factor: Int) -> Equation {
  Equation { left: @left.times(factor), right: @right.times(factor) }
}

fn Equation.net(self) -> Linear { @left.minus(@right) }

fn Equation.shows(self, person: Person) -> Bool {
  @left.terms[person] != 0 or @right.terms[person] != 0
}

fn Equation.has_alone(self, person: Person) -> Bool {
  @left == age_of(person) and @right.terms[person] == 0
}

// Leaves a positive multiple of the letter on the left, and moves the rest to the right.
fn Equation.isolated(self, person: Person) -> Equation {
  net = if @net().terms[person] < 0 { @right.minus(@left) } else { @net() }
  left = age_of(person).times(net.terms[person])
  Equation { left, right: left.minus(net) }
}

fn Equation.divided(self, divisor: Int) -> Equation {
  Equation { left: @left.divided(divisor), right: @right.divided(divisor) }
}

// Returns the largest number that divides both `whole` and every number in the equation.
fn Equation.factor_shared_with(self, whole: Int) -> Int {
  whole.gcd(@left.common_factor()).gcd(@right.common_factor())
}

// Returns the side with the letter replaced, multiplied by the solved equation's denominator.
fn replaced(side: Linear, person: Person, solved: Equation) -> Linear {
  side.times(solved.left.terms[person]).plus(solved.net(), -side.terms[person])
}

fn Working.equation(self, line: Line) -> Equation { @steps[line].equation }

fn Working.write(edit self, reason: Reason, equation: Equation) -> Line {
  @steps.push(Step { reason, equation })
  @steps.size - 1
}

// The choice with the lowest rank is preferred.
fn Working.rank(self, choice: Choice) -> (Bool, Int, Bool, Line, Person) {
  equation = @equation(choice.line)
  net = equation.net()
  needs_fraction = net.common_factor() != net.terms[choice.person].abs()
  needs_solving = not equation.has_alone(choice.person)
  (needs_fraction, net.unknowns().size, needs_solving, choice.line, choice.person)
}

fn Working.choose(self, open: [Line]) -> Choice? {
  choices =
    open.flat_map(line => @equation(line).net().unknowns().map(person => Choice { line, person }))
  choices.min_by(choice => @rank(choice))
}

// This and the next method return the line that has their result, and add no step if there's
// nothing to do.
fn Working.solve(edit self, choice: Choice) -> Line {
  equation = @equation(choice.line)
  if equation.has_alone(choice.person) { return choice.line }

  isolated = equation.isolated(choice.person)
  divisor = isolated.factor_shared_with(isolated.left.terms[choice.person])
  @write(:solve(choice, divisor), isolated.divided(divisor))
}

fn Working.put(edit self, solved: Choice, line: Line) -> Line {
  (source, target) = (@equation(solved.line), @equation(line))
  if not target.shows(solved.person) { return line }

  cleared = Equation {
    left: replaced(target.left, solved.person, source),
    right: replaced(target.right, solved.person, source),
  }

  // Less than the whole denominator may be enough to clear the fractions.
  denominator = source.left.terms[solved.person]
  excess = cleared.factor_shared_with(denominator)
  @write(:put(solved, line, denominator / excess), cleared.divided(excess))
}

fn Working.put_ages(edit self, solved: Choice) {
  if @equation(solved.line).right.unknowns().is_empty() { return }
  age = Equation { left: age_of(solved.person), right: number(@ages[solved.person]) }
  _ = @write(:put_ages(solved), age)
}

// Solves one equation, finds the other ages from the rest, and comes back for that one's age.
fn Working.work_out(edit self, open: [Line], unsolved: [Person]) {
  if unsolved.is_empty() { return }

  // If every letter canceled out, the riddle would have more than one answer.
  choice = @choose(open) else panic("a riddle's equations aren't independent")
  solved = Choice { ..choice, line: @solve(choice) }

  var rest = List<Line>()
  for line in open.sorted() {
    if line != choice.line { rest.push(@put(solved, line)) }
  }

  @work_out(rest, unsolved.filter(person => person != choice.person))
  @put_ages(solved)
}

// The steps begin with the clues' own equations, in order.
pub fn solve(riddle: Riddle) -> List<Step> {
  steps = riddle.clues.map(clue => {
    (left, right) = equations.sides(clue)
    Step { reason: :given, equation: Equation { left, right } }
  })

  size = steps.size
  var working = Working { ages: riddle.family.ages, steps }
  working.work_out(List.filled_by(size, line => line), List.filled_by(size, person => person))
  working.steps
}
