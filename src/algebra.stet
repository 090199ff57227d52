// Writes out a riddle's equations and their solution, for the key.
import ./english
import ./equations { Line, Linear }
import ./families { Family }
import ./riddles { Riddle }
import ./statements { Mention, Milestone, Person, Statement, Time }
import ./substitution { Choice, Equation }

pub type Method = elimination | substitution

// `label` is a number such as "(2)", or is empty on the way to a numbered equation.
pub data Row { reason: Text, equation: Text, label: Text = "" }

const digits = ascii_set("0123456789")

fn label(line: Line) -> Text { "({line + 1})" }

fn bracketed(expression: Str) -> Text {
  if expression.has(' ') { "({expression})" } else { expression }
}

fn product(factor: Int, expression: Str) -> Text {
  if factor == 1 { return expression }
  operand = bracketed(expression)
  if operand[0].is_digit() { "{factor} × {operand}" } else { "{factor}{operand}" }
}

// Writes a sum with its positive terms first. `name` gives what stands for a person's age.
fn sum_text(linear: Linear, name: fn(Person) -> Text) -> Text {
  var terms = linear.unknowns().map(person => {
    (linear.terms[person] < 0, product(linear.terms[person].abs(), name(person)))
  })

  if linear.constant != 0 or terms.is_empty() {
    terms.push((linear.constant < 0, "{linear.constant.abs()}"))
  }

  terms.sort_by(term => term.0)

  var text = ""
  for at, (is_negative, term) in terms {
    if at > 0 {
      text.add(if is_negative { " − " } else { " + " })
    } else if is_negative {
      text.add("−")
    }

    text.add(term)
  }

  text
}

fn variable(family: Family, person: Person) -> Text { family.members[person].initial() }

fn expression(family: Family, linear: Linear) -> Text {
  sum_text(linear, person => variable(family, person))
}

fn both_sides(family: Family, equation: Equation) -> Text {
  "{expression(family, equation.left)} = {expression(family, equation.right)}"
}

// Writes an equation with the unknowns on the left and a number on the right.
fn collected(equation: Linear, name: fn(Person) -> Text) -> Text {
  "{sum_text(Linear { terms: equation.terms }, name)} = {sum_text(equations.number(-equation.constant), name)}"
}

fn milestone_text(family: Family, milestone: Milestone) -> Text {
  match milestone {
    :age(years) => "{years}"
    :multiple(factor, other) => product(factor, variable(family, other))
  }
}

// Returns how many years lie between today and the time, as a positive amount.
fn distance(family: Family, time: Time) -> Text {
  offset = equations.offset_of(time)
  expression(family, if time.tense() == :past { offset.times(-1) } else { offset })
}

fn age_text(family: Family, mention: Mention) -> Text {
  if mention.time is :when(_, clock, milestone) and clock == mention.person {
    return milestone_text(family, milestone)
  }

  today = variable(family, mention.person)
  match mention.time.tense() {
    :past => "{today} − {bracketed(distance(family, mention.time))}"
    :present => today
    :future => "{today} + {bracketed(distance(family, mention.time))}"
  }
}

// Writes the equation in the same order as the sentence, with nothing simplified.
fn translation(family: Family, clue: Statement) -> Text {
  ages = clue.mentions().map(mention => age_text(family, mention))
  right = match clue {
    :compare(_, :times(factor), _) => product(factor, ages[1])
    :compare(_, :fraction(parts), _) => "{bracketed(ages[1])}/{parts}"
    :compare(_, :older(gap), _) =>
      "{bracketed(ages[1])} {if gap < 0 { "−" } else { "+" }} {gap.abs()}"
    :total(_, _, _, total) => return "{bracketed(ages[0])} + {bracketed(ages[1])} = {total}"
    :aged(_, years) => "{years}"
  }

  "{ages[0]} = {right}"
}

// Says how far off the clue's "when" is, if it has one.
fn time_hint(family: Family, clue: Statement) -> Text {
  mention = clue.mentions().first_where(mention => mention.clock() is not none) else return ""
  years = "{bracketed(distance(family, mention.time))} years"
  ": “when” is {if mention.time.tense() == :past { "{years} ago" } else { "in {years}" }}"
}

fn sorted_sides(equation: Str) -> List<List<Str>> {
  equation.split('=').map(side => side.words().list().sorted())
}

// Whether each side has the same terms as before, perhaps in another order.
fn repeats(equation: Str, before: Str) -> Bool { sorted_sides(equation) == sorted_sides(before) }

// Adds the row, unless it only repeats the one before.
fn add_row(edit rows: List<Row>, reason: Str, equation: Str) {
  if rows.last() is some(last) and repeats(equation, last.equation) { return }
  rows.push(Row { reason, equation })
}

fn number_last(edit rows: List<Row>, line: Line) {
  last = rows.size - 1
  rows[last].label = label(line)
}

// Takes a clue from its words to a numbered equation.
pub fn clue_rows(riddle: Riddle, line: Line, method: Method) -> List<Row> {
  (family, clue) = (riddle.family, riddle.clues[line])
  var rows = List<Row>()
  add_row(edit rows, "Clue {line + 1}{time_hint(family, clue)}", translation(family, clue))

  (left, right) = equations.sides(clue)
  reason = if clue is :compare(_, :fraction(parts), _) { "Multiply by {parts}" } else { "Simplify" }
  add_row(edit rows, reason, both_sides(family, Equation { left, right }))
  if method == :elimination {
    equation =
      collected(riddle.elimination_steps[line].equation, person => variable(family, person))
    add_row(edit rows, "Collect terms", equation)
  }

  number_last(edit rows, line)
  rows
}

fn put_ages_reason(family: Family, known: [Person], line: Line) -> Text {
  values = known.map(person => "{variable(family, person)} = {family.ages[person]}")
  "Put {english.listed(values)} in {label(line)}"
}

fn elimination_row(riddle: Riddle, line: Line) -> Row {
  (family, step) = (riddle.family, riddle.elimination_steps[line])
  var equation = collected(step.equation, person => variable(family, person))
  reason = match step.reason {
    :given => "Clue {line + 1}"
    :multiply(source, factor) => "Multiply {label(source)} by {factor}"
    :divide(source, divisor) => "Divide {label(source)} by {divisor}"
    :add(first, second) => "Add {label(first)} and {label(second)}"
    :subtract(first, second) => "Subtract {label(second)} from {label(first)}"
    :put_ages(source) => {
      before = riddle.elimination_steps[source].equation
      known = before.unknowns().filter(person => step.equation.terms[person] == 0)
      filled_in = collected(before, person => {
        if known.has(person) { "{family.ages[person]}" } else { variable(family, person) }
      })

      equation = "{filled_in}, so {equation}"
      put_ages_reason(family, known, source)
    }
  }

  Row { reason, equation, label: label(line) }
}

// Copies one side of a printed equation, with `value` in place of the letter.
fn side_with(side: Str, letter: Str, value: Str) -> Text {
  if side == letter { return value }
  (before, some(after)) = side.cut_text(letter) else return side
  start = before.size - before.bytes.reversed().skip(0, digits)
  if start == before.size { return "{before}{bracketed(value)}{after}" }
  factor = before[start..].to_int() else panic("a coefficient is a number")
  "{before[..start]}{product(factor, value)}{after}"
}

// Returns what a numbered equation says, with its terms in the order that they were printed in.
fn printed_sides(rows: [Row], line: Line) -> (Text, Text) {
  row = rows.first_where(row => row.label == label(line)) else panic("no row has that number")
  (first, conclusion) = row.equation.cut_text(", so ")
  (left, some(right)) = (conclusion else first).cut_text(" = ") else panic("no equals sign")
  (left, right)
}

fn solve_row(family: Family, rows: [Row], choice: Choice, divisor: Int, solved: Equation) -> Row {
  letter = variable(family, choice.person)
  (numerator, denominator) = (expression(family, solved.right), solved.left.terms[choice.person])
  var equation = if denominator == 1 {
    "{letter} = {numerator}"
  } else {
    "{letter} = {bracketed(numerator)}/{denominator}"
  }

  (left, right) = printed_sides(rows, choice.line)
  undivided = both_sides(family, solved.times(divisor))
  if undivided != equation and not repeats(undivided, "{left} = {right}") {
    equation = "{undivided}, so {equation}"
  }

  Row { reason: "Solve {label(choice.line)} for {letter}", equation }
}

fn put_row(rows: [Row], solved: Line, line: Line) -> Row {
  (letter, value) = printed_sides(rows, solved)
  (left, right) = printed_sides(rows, line)
  what = if value.to_int() is none { label(solved) } else { "{letter} = {value}" }
  Row {
    reason: "Put {what} in {label(line)}",
    equation: "{side_with(left, letter, value)} = {side_with(right, letter, value)}",
  }
}

fn put_ages_row(family: Family, rows: [Row], line: Line, known: [Person], age: Equation) -> Row {
  (letter, right) = printed_sides(rows, line)
  var filled_in = right
  for person in known {
    filled_in = side_with(filled_in, variable(family, person), "{family.ages[person]}")
  }

  Row {
    reason: put_ages_reason(family, known, line),
    equation: "{letter} = {filled_in}, so {both_sides(family, age)}",
  }
}

fn substitution_rows(riddle: Riddle) -> List<Row> {
  (family, steps) = (riddle.family, substitution.solve(riddle))
  var rows = List<Row>(), given_count = 0
  for line, step in steps {
    match step.reason {
      :given => {
        rows.append(clue_rows(riddle, line, :substitution))
        given_count = rows.size
      }
      :solve(choice, divisor) => rows.push(solve_row(family, rows, choice, divisor, step.equation))
      :put(solved, target, factor) => {
        rows.push(put_row(rows, solved.line, target))
        reason = if factor == 1 { "Simplify" } else { "Multiply by {factor}" }
        add_row(edit rows, reason, both_sides(family, step.equation))
      }
      :put_ages(solved) => {
        known = steps[solved.line].equation.right.unknowns()
        rows.push(put_ages_row(family, rows, solved.line, known, step.equation))
      }
    }

    number_last(edit rows, line)
  }

  rows.split_off(given_count)
}

// Returns the steps that come after the clues' own equations.
pub fn solution_rows(riddle: Riddle, method: Method) -> List<Row> {
  first = riddle.clues.size
  match method {
    :elimination => List.filled_by(
      riddle.elimination_steps.size - first,
      at => elimination_row(riddle, first + at),
    )
    :substitution => substitution_rows(riddle)
  }
}

pub fn definitions(family: Family) -> Text {
  letters = english.listed(family.members.map(member => "{member.initial()}"))
  "Let {letters} be the ages of {english.listed(family.members.map(member => member.name))} today."
}
