// Writes out a riddle's equations and their solution, for the key.
import ./english
import ./equations { Line, Linear }
import ./families { Family }
import ./riddles { Riddle }
import ./statements { Mention, Milestone, Person, Statement, Time }
import ./substitution { Choice, Equation }

pub type Method = elimination | substitution

// An equation as it's printed, with its terms in the order that the reader sees them.
pub data Sides { left: Text, right: Text }

// A row may reach its equation in two halves, as in "2F = 26, so F = 13", where `lead_in` is the
// first. `label` is a number such as "(2)", or is empty on the way to a numbered equation.
pub data Row { reason: Text, lead_in: Sides? = none, equation: Sides, label: Text = "" }

// `clues` has the rows that take each clue to its numbered equation, and `solution` has the rest.
pub data KeyRows { clues: List<List<Row>>, solution: List<Row> }

pub fn Row.algebra(self) -> Text {
  first = @lead_in else return "{@equation.left} = {@equation.right}"
  "{first.left} = {first.right}, so {@equation.left} = {@equation.right}"
}

const digits = ascii_set("0123456789")

fn label(line: Line) -> Text { "({line + 1})" }

fn bracketed(expression: Str) -> Text {
  if expression.has(' ') { "({expression})" } else { expression }
}

fn product(factor: Int, expression: Str) -> Text {
  if factor == 1 { return expression }
  operand = bracketed(expression)
  if operand[0].is_digit() { "{factor} × {operand}" } else { "{factor}{operand}" }
}

// Writes a sum with its positive terms first. `name` gives what stands for a person's age.
fn sum_text(linear: Linear, name: fn(Person) -> Text) -> Text {
  var terms = linear.unknowns().map(person => {
    (linear.terms[person] < 0, product(linear.terms[person].abs(), name(person)))
  })

  if linear.constant != 0 or terms.is_empty() {
    terms.push((linear.constant < 0, "{linear.constant.abs()}"))
  }

  terms.sort_by(term => term.0)

  var text = ""
  for at, (is_negative, term) in terms {
    if at > 0 {
      text.add(if is_negative { " − " } else { " + " })
    } else if is_negative {
      text.add("−")
    }

    text.add(term)
  }

  text
}

fn variable(family: Family, person: Person) -> Text { family.members[person].initial() }

fn expression(family: Family, linear: Linear) -> Text {
  sum_text(linear, person => variable(family, person))
}

fn both_sides(family: Family, left: Linear, right: Linear) -> Sides {
  Sides { left: expression(family, left), right: expression(family, right) }
}

// Writes an equation with the unknowns on the left and a number on the right.
fn collected(equation: Linear, name: fn(Person) -> Text) -> Sides {
  Sides {
    left: sum_text(Linear { terms: equation.terms }, name),
    right: sum_text(equations.number(-equation.constant), name),
  }
}

fn milestone_text(family: Family, milestone: Milestone) -> Text {
  match milestone {
    :age(years) => "{years}"
    :multiple(factor, other) => product(factor, variable(family, other))
  }
}

// Returns how many years lie between today and the time, as a positive amount.
fn distance(family: Family, time: Time) -> Text {
  offset = equations.offset_of(time)
  expression(family, if time.tense() == :past { offset.times(-1) } else { offset })
}

fn age_text(family: Family, mention: Mention) -> Text {
  if mention.time is :when(_, clock, milestone) and clock == mention.person {
    return milestone_text(family, milestone)
  }

  today = variable(family, mention.person)
  match mention.time.tense() {
    :past => "{today} − {bracketed(distance(family, mention.time))}"
    :present => today
    :future => "{today} + {bracketed(distance(family, mention.time))}"
  }
}

// Writes the equation in the same order as the sentence, with nothing simplified.
fn translation(family: Family, clue: Statement) -> Sides {
  ages = clue.mentions().map(mention => age_text(family, mention))
  right = match clue {
    :compare(_, :times(factor), _) => product(factor, ages[1])
    :compare(_, :fraction(parts), _) => "{bracketed(ages[1])}/{parts}"
    :compare(_, :older(gap), _) =>
      "{bracketed(ages[1])} {if gap < 0 { "−" } else { "+" }} {gap.abs()}"
    :total(_, _, _, total) => return Sides {
      left: "{bracketed(ages[0])} + {bracketed(ages[1])}",
      right: "{total}",
    }
    :aged(_, years) => "{years}"
  }

  Sides { left: ages[0], right }
}

// Says how far off the clue's "when" is, if it has one.
fn time_hint(family: Family, clue: Statement) -> Text {
  mention = clue.mentions().first_where(mention => mention.clock() is not none) else return ""
  years = "{bracketed(distance(family, mention.time))} years"
  ": “when” is {if mention.time.tense() == :past { "{years} ago" } else { "in {years}" }}"
}

fn has_same_terms(side: Str, other: Str) -> Bool {
  side.words().list().sorted() == other.words().list().sorted()
}

// Whether each side has the same terms as before, perhaps in another order.
fn Sides.repeats(self, before: Sides) -> Bool {
  has_same_terms(@left, before.left) and has_same_terms(@right, before.right)
}

// Adds the row, unless it only repeats the one before.
fn add_row(edit rows: List<Row>, take reason: Text, take equation: Sides) {
  if rows.last() is some(last) and equation.repeats(last.equation) { return }
  rows.push(Row { reason, equation })
}

// Takes a clue from its words to an equation with no brackets or fractions.
fn clue_rows(riddle: Riddle, line: Line) -> List<Row> {
  (family, clue) = (riddle.family, riddle.clues[line])
  var rows = List<Row>()
  add_row(edit rows, "Clue {line + 1}{time_hint(family, clue)}", translation(family, clue))

  (left, right) = equations.sides(clue)
  reason = if clue is :compare(_, :fraction(parts), _) { "Multiply by {parts}" } else { "Simplify" }
  add_row(edit rows, reason, both_sides(family, left, right))
  rows
}

fn put_ages_reason(family: Family, known: [Person], line: Line) -> Text {
  values = known.map(person => "{variable(family, person)} = {family.ages[person]}")
  "Put {english.listed(values)} in {label(line)}"
}

fn rows_for_step(riddle: Riddle, line: Line) -> List<Row> {
  (family, step) = (riddle.family, riddle.elimination_steps[line])
  equation = collected(step.equation, person => variable(family, person))
  reason = match step.reason {
    :given => {
      var rows = clue_rows(riddle, line)
      add_row(edit rows, "Collect terms", equation)
      return rows
    }
    :multiply(source, factor) => "Multiply {label(source)} by {factor}"
    :divide(source, divisor) => "Divide {label(source)} by {divisor}"
    :add(first, second) => "Add {label(first)} and {label(second)}"
    :subtract(first, second) => "Subtract {label(second)} from {label(first)}"
    :put_ages(source) => {
      before = riddle.elimination_steps[source].equation
      known = before.unknowns().filter(person => step.equation.terms[person] == 0)
      filled_in = collected(before, person => {
        if known.has(person) { "{family.ages[person]}" } else { variable(family, person) }
      })

      return [Row { reason: put_ages_reason(family, known, source), lead_in: filled_in, equation }]
    }
  }

  [Row { reason, equation }]
}

// Returns the rows of each step.
fn elimination_rows(riddle: Riddle) -> List<List<Row>> {
  List.filled_by(riddle.elimination_steps.size, line => rows_for_step(riddle, line))
}

// Copies one side of a printed equation, with `value` in place of the letter.
fn side_with(side: Str, letter: Str, value: Str) -> Text {
  if side == letter { return value }
  (before, some(after)) = side.cut_text(letter) else return side
  start = before.size - before.bytes.reversed().skip(0, digits)
  if start == before.size { return "{before}{bracketed(value)}{after}" }
  factor = before[start..].to_int() else panic("a coefficient is a number")
  "{before[..start]}{product(factor, value)}{after}"
}

// Returns the equation that an earlier step came to. It has to be copied from there, since the
// step's own `Equation` doesn't know what order its terms were printed in.
fn printed(earlier: [List<Row>], line: Line) -> read Sides {
  rows = earlier[line]
  rows[rows.size - 1].equation
}

fn solve_row(
  family: Family,
  earlier: [List<Row>],
  choice: Choice,
  divisor: Int,
  solved: Equation,
) -> Row {
  letter = variable(family, choice.person)
  reason = "Solve {label(choice.line)} for {letter}"
  (numerator, denominator) = (expression(family, solved.right), solved.left.terms[choice.person])
  value = if denominator == 1 { numerator } else { "{bracketed(numerator)}/{denominator}" }
  equation = Sides { left: letter, right: value }

  undivided = both_sides(family, solved.left.times(divisor), solved.right.times(divisor))
  is_new = undivided != equation and not undivided.repeats(printed(earlier, choice.line))
  Row { reason, lead_in: if is_new { undivided } else { none }, equation }
}

fn put_row(earlier: [List<Row>], solved: Line, line: Line) -> Row {
  Sides { left: letter, right: value } = printed(earlier, solved)
  Sides { left, right } = printed(earlier, line)
  what = if value.to_int() is none { label(solved) } else { "{letter} = {value}" }
  Row {
    reason: "Put {what} in {label(line)}",
    equation: Sides {
      left: side_with(left, letter, value),
      right: side_with(right, letter, value),
    },
  }
}

fn put_ages_row(
  family: Family,
  earlier: [List<Row>],
  line: Line,
  known: [Person],
  age: Equation,
) -> Row {
  var filled_in = copy printed(earlier, line)
  for person in known {
    filled_in.right = side_with(filled_in.right, variable(family, person), "{family.ages[person]}")
  }

  Row {
    reason: put_ages_reason(family, known, line),
    lead_in: filled_in,
    equation: both_sides(family, age.left, age.right),
  }
}

// Returns the rows of each step.
fn substitution_rows(riddle: Riddle) -> List<List<Row>> {
  (family, steps) = (riddle.family, substitution.solve(riddle))
  var written = List<List<Row>>()
  for line, step in steps {
    rows: List<Row> = match step.reason {
      :given => clue_rows(riddle, line)
      :solve(choice, divisor) => [solve_row(family, written, choice, divisor, step.equation)]
      :put(solved, target, factor) => {
        var put: List<Row> = [put_row(written, solved.line, target)]
        reason = if factor == 1 { "Simplify" } else { "Multiply by {factor}" }
        add_row(edit put, reason, both_sides(family, step.equation.left, step.equation.right))
        put
      }
      :put_ages(solved) => {
        known = steps[solved.line].equation.right.unknowns()
        [put_ages_row(family, written, solved.line, known, step.equation)]
      }
    }

    written.push(rows)
  }

  written
}

// By either method, each step has one or more rows, and the last of them gets its number.
pub fn KeyRows.of(riddle: Riddle, method: Method) -> KeyRows {
  steps = match method {
    :elimination => elimination_rows(riddle)
    :substitution => substitution_rows(riddle)
  }

  var key = KeyRows { clues: [], solution: [] }
  for line, step in take steps {
    var rows = step
    last = rows.size - 1
    rows[last].label = label(line)
    if line < riddle.clues.size { key.clues.push(rows) } else { key.solution.append(rows) }
  }

  key
}

// Returns every row, in order.
pub fn KeyRows.all(take self) -> List<Row> {
  var rows = List<Row>()
  for clue in take @clues { rows.append(clue) }
  rows.append(take @solution)
  rows
}

pub fn definitions(family: Family) -> Text {
  letters = english.listed(family.members.map(member => "{member.initial()}"))
  "Let {letters} be the ages of {english.listed(family.members.map(member => member.name))} today."
}
