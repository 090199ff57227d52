// Writes out the steps that elimination.stet has found.
import ./algebra { Sides, sum_text, variable }
import ./clue_rows
import ./equations { Line, Linear }
import ./riddles { Riddle }
import ./rows { Row, add_row, label, put_ages_reason }
import ./statements { Person }

// Writes an equation with the unknowns on the left and a number on the right.
fn collected(equation: Linear, name: fn(Person) -> Text) -> Sides {
  Sides {
    left: sum_text(Linear { terms: equation.terms }, name),
    right: sum_text(equations.number(-equation.constant), name),
  }
}

fn rows_for_step(riddle: Riddle, line: Line) -> List<Row> {
  (family, step) = (riddle.family, riddle.elimination_steps[line])
  equation = collected(step.equation, person => variable(family, person))
  reason = match step.reason {
    :given => {
      var rows = clue_rows.of(riddle, line)
      add_row(edit rows, "Collect terms", equation)
      return rows
    }
    :multiply(source, factor) => "Multiply {label(source)} by {factor}"
    :divide(source, divisor) => "Divide {label(source)} by {divisor}"
    :add(first, second) => "Add {label(first)} and {label(second)}"
    :subtract(first, second) => "Subtract {label(second)} from {label(first)}"
    :put_ages(source) => {
      before = riddle.elimination_steps[source].equation
      known = before.unknowns().filter(person => step.equation.terms[person] == 0)
      filled_in = collected(before, person => {
        if known.has(person) { "{family.ages[person]}" } else { variable(family, person) }
      })

      return [Row { reason: put_ages_reason(family, known, source), lead_in: filled_in, equation }]
    }
  }

  [Row { reason, equation }]
}

// Returns the rows of each step.
pub fn of(riddle: Riddle) -> List<List<Row>> {
  List.filled_by(riddle.elimination_steps.size, line => rows_for_step(riddle, line))
}
