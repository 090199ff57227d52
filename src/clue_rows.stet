// Translates a clue into algebra. A key begins with these rows, by either method.
import ./algebra { Sides, both_sides, bracketed, expression, product, variable }
import ./equations { Line }
import ./families { Family }
import ./riddles { Riddle }
import ./rows { Row, add_row }
import ./statements { Mention, Milestone, Statement, Time }

fn milestone_text(family: Family, milestone: Milestone) -> Text {
  match milestone {
    :age(years) => "{years}"
    :multiple(factor, other) => product(factor, variable(family, other))
  }
}

// Returns how many years lie between today and the time, as a positive amount.
fn distance(family: Family, time: Time) -> Text {
  offset = equations.offset_of(time)
  expression(family, if time.tense() == :past { offset.times(-1) } else { offset })
}

fn age_text(family: Family, mention: Mention) -> Text {
  if mention.time is :when(_, clock, milestone) and clock == mention.person {
    return milestone_text(family, milestone)
  }

  today = variable(family, mention.person)
  match mention.time.tense() {
    :past => "{today} − {bracketed(distance(family, mention.time))}"
    :present => today
    :future => "{today} + {bracketed(distance(family, mention.time))}"
  }
}

// Writes the equation in the same order as the sentence, with nothing simplified.
fn translation(family: Family, clue: Statement) -> Sides {
  ages = clue.mentions().map(mention => age_text(family, mention))
  right = match clue {
    :compare(_, :times(factor), _) => product(factor, ages[1])
    :compare(_, :fraction(parts), _) => "{bracketed(ages[1])}/{parts}"
    :compare(_, :older(gap), _) =>
      "{bracketed(ages[1])} {if gap < 0 { "−" } else { "+" }} {gap.abs()}"
    :total(_, _, _, total) => return Sides {
      left: "{bracketed(ages[0])} + {bracketed(ages[1])}",
      right: "{total}",
    }
    :aged(_, years) => "{years}"
  }

  Sides { left: ages[0], right }
}

// Says how far off the clue's "when" is, if it has one.
fn time_hint(family: Family, clue: Statement) -> Text {
  mention = clue.mentions().first_where(mention => mention.clock() is not none) else return ""
  years = "{bracketed(distance(family, mention.time))} years"
  ": “when” is {if mention.time.tense() == :past { "{years} ago" } else { "in {years}" }}"
}

// Takes a clue from its words to an equation with no brackets or fractions.
pub fn of(riddle: Riddle, line: Line) -> List<Row> {
  (family, clue) = (riddle.family, riddle.clues[line])
  var rows = List<Row>()
  add_row(edit rows, "Clue {line + 1}{time_hint(family, clue)}", translation(family, clue))

  (left, right) = equations.sides(clue)
  reason = if clue is :compare(_, :fraction(parts), _) { "Multiply by {parts}" } else { "Simplify" }
  add_row(edit rows, reason, both_sides(family, left, right))
  rows
}
