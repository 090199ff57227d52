// Writes out a riddle's equations and their solution, for the key.
import ./english
import ./equations { Linear }
import ./families { Family }
import ./riddles { Riddle }
import ./solver { Line }
import ./statements { Mention, Milestone, Person, Statement, Time }

// `label` is a number such as "(2)", or is empty on the way to a numbered equation.
pub data Row { reason: Text, equation: Text, label: Text = "" }

fn label(line: Line) -> Text { "({line + 1})" }

fn bracketed(expression: Str) -> Text {
  if expression.has(' ') { "({expression})" } else { expression }
}

fn product(factor: Int, expression: Str) -> Text {
  if factor == 1 { return expression }
  operand = bracketed(expression)
  if operand[0].is_digit() { "{factor} × {operand}" } else { "{factor}{operand}" }
}

// Writes a sum with its positive terms first. `name` gives what stands for a person's age.
fn sum_text(linear: Linear, name: fn(Person) -> Text) -> Text {
  var terms = linear.unknowns().map(person => {
    (linear.terms[person] < 0, product(linear.terms[person].abs(), name(person)))
  })

  if linear.constant != 0 or terms.is_empty() {
    terms.push((linear.constant < 0, "{linear.constant.abs()}"))
  }

  terms.sort_by(term => term.0)

  var text = ""
  for at, (is_negative, term) in terms {
    if at > 0 {
      text.add(if is_negative { " − " } else { " + " })
    } else if is_negative {
      text.add("−")
    }

    text.add(term)
  }

  text
}

fn variable(family: Family, person: Person) -> Text { family.members[person].initial() }

fn expression(family: Family, linear: Linear) -> Text {
  sum_text(linear, person => variable(family, person))
}

// Writes an equation with the unknowns on the left and a number on the right.
fn collected(equation: Linear, name: fn(Person) -> Text) -> Text {
  "{sum_text(Linear { terms: equation.terms }, name)} = {sum_text(equations.number(-equation.constant), name)}"
}

fn milestone_text(family: Family, milestone: Milestone) -> Text {
  match milestone {
    :age(years) => "{years}"
    :multiple(factor, other) => product(factor, variable(family, other))
  }
}

// Returns how many years lie between today and the time, as a positive amount.
fn distance(family: Family, time: Time) -> Text {
  offset = equations.offset_of(time)
  expression(family, if time.tense() == :past { offset.times(-1) } else { offset })
}

fn age_text(family: Family, mention: Mention) -> Text {
  if mention.time is :when(_, clock, milestone) and clock == mention.person {
    return milestone_text(family, milestone)
  }

  today = variable(family, mention.person)
  match mention.time.tense() {
    :past => "{today} − {bracketed(distance(family, mention.time))}"
    :present => today
    :future => "{today} + {bracketed(distance(family, mention.time))}"
  }
}

// Writes the equation in the same order as the sentence, with nothing simplified.
fn translation(family: Family, clue: Statement) -> Text {
  ages = clue.mentions().map(mention => age_text(family, mention))
  right = match clue {
    :compare(_, :times(factor), _) => product(factor, ages[1])
    :compare(_, :fraction(parts), _) => "{bracketed(ages[1])}/{parts}"
    :compare(_, :older(gap), _) =>
      "{bracketed(ages[1])} {if gap < 0 { "−" } else { "+" }} {gap.abs()}"
    :total(_, _, _, total) => return "{bracketed(ages[0])} + {bracketed(ages[1])} = {total}"
    :aged(_, years) => "{years}"
  }

  "{ages[0]} = {right}"
}

// Says how far off the clue's "when" is, if it has one.
fn time_hint(family: Family, clue: Statement) -> Text {
  mention = clue.mentions().first_where(mention => mention.clock() is not none) else return ""
  years = "{bracketed(distance(family, mention.time))} years"
  ": “when” is {if mention.time.tense() == :past { "{years} ago" } else { "in {years}" }}"
}

fn sorted_sides(equation: Str) -> List<List<Str>> {
  equation.split('=').map(side => side.words().list().sorted())
}

// Adds the row, unless it only repeats the one before, perhaps in another order.
fn add_row(edit rows: List<Row>, reason: Str, equation: Str) {
  if rows.last() is some(last) and sorted_sides(last.equation) == sorted_sides(equation) { return }
  rows.push(Row { reason, equation })
}

// Takes a clue from its words to a numbered equation.
pub fn clue_rows(riddle: Riddle, line: Line) -> List<Row> {
  (family, clue) = (riddle.family, riddle.clues[line])
  var rows = List<Row>()
  add_row(edit rows, "Clue {line + 1}{time_hint(family, clue)}", translation(family, clue))

  (left, right) = equations.sides(clue)
  reason = if clue is :compare(_, :fraction(parts), _) { "Multiply by {parts}" } else { "Simplify" }
  add_row(edit rows, reason, "{expression(family, left)} = {expression(family, right)}")
  add_row(
    edit rows,
    "Collect terms",
    collected(riddle.steps[line].equation, person => variable(family, person)),
  )

  last = rows.size - 1
  rows[last].label = label(line)
  rows
}

fn step_row(riddle: Riddle, line: Line) -> Row {
  (family, step) = (riddle.family, riddle.steps[line])
  var equation = collected(step.equation, person => variable(family, person))
  reason = match step.reason {
    :given => "Clue {line + 1}"
    :multiply(source, factor) => "Multiply {label(source)} by {factor}"
    :divide(source, divisor) => "Divide {label(source)} by {divisor}"
    :add(first, second) => "Add {label(first)} and {label(second)}"
    :subtract(first, second) => "Subtract {label(second)} from {label(first)}"
    :substitute(source) => {
      before = riddle.steps[source].equation
      known = before.unknowns().filter(person => step.equation.terms[person] == 0)
      filled_in = collected(before, person => {
        if known.has(person) { "{family.ages[person]}" } else { variable(family, person) }
      })

      equation = "{filled_in}, so {equation}"
      values = known.map(person => "{variable(family, person)} = {family.ages[person]}")
      "Put {english.listed(values)} in {label(source)}"
    }
  }

  Row { reason, equation, label: label(line) }
}

// Returns the steps that come after the clues' own equations.
pub fn solution_rows(riddle: Riddle) -> List<Row> {
  first = riddle.clues.size
  List.filled_by(riddle.steps.size - first, at => step_row(riddle, first + at))
}

pub fn definitions(family: Family) -> Text {
  letters = english.listed(family.members.map(member => "{member.initial()}"))
  "Let {letters} be the ages of {english.listed(family.members.map(member => member.name))} today."
}
