// Writes out the steps that substitution.stet finds, in the way that NOTES.md describes.
import ./algebra { Sides, both_sides, bracketed, expression, product, variable }
import ./clue_rows
import ./equations { Line }
import ./families { Family }
import ./riddles { Riddle }
import ./rows { Row, add_row, label, put_ages_reason }
import ./statements { Person }
import ./substitution { Choice, Equation }

const digits = ascii_set("0123456789")

// Copies one side of a printed equation, with `value` in place of the letter.
fn side_with(side: Str, letter: Str, value: Str) -> Text {
  if side == letter { return value }
  (before, some(after)) = side.cut_text(letter) else return side
  start = before.size - before.bytes.reversed().skip(0, digits)
  if start == before.size { return "{before}{bracketed(value)}{after}" }
  factor = before[start..].to_int() else panic("a coefficient is a number")
  "{before[..start]}{product(factor, value)}{after}"
}

// Returns the equation that an earlier step came to. It has to be copied from there, since the
// step's own `Equation` doesn't know what order its terms were printed in.
fn printed(earlier: [List<Row>], line: Line) -> read Sides {
  rows = earlier[line]
  rows[rows.size - 1].equation
}

fn solve_row(
  family: Family,
  earlier: [List<Row>],
  choice: Choice,
  divisor: Int,
  solved: Equation,
) -> Row {
  letter = variable(family, choice.person)
  reason = "Solve {label(choice.line)} for {letter}"
  (numerator, denominator) = (expression(family, solved.right), solved.left.terms[choice.person])
  value = if denominator == 1 { numerator } else { "{bracketed(numerator)}/{denominator}" }
  equation = Sides { left: letter, right: value }

  undivided = both_sides(family, solved.left.times(divisor), solved.right.times(divisor))
  is_new = undivided != equation and not undivided.repeats(printed(earlier, choice.line))
  Row { reason, lead_in: if is_new { undivided } else { none }, equation }
}

fn put_row(earlier: [List<Row>], solved: Line, line: Line) -> Row {
  Sides { left: letter, right: value } = printed(earlier, solved)
  Sides { left, right } = printed(earlier, line)
  what = if value.to_int() is none { label(solved) } else { "{letter} = {value}" }
  Row {
    reason: "Put {what} in {label(line)}",
    equation: Sides {
      left: side_with(left, letter, value),
      right: side_with(right, letter, value),
    },
  }
}

fn put_ages_row(
  family: Family,
  earlier: [List<Row>],
  line: Line,
  known: [Person],
  age: Equation,
) -> Row {
  var filled_in = copy printed(earlier, line)
  for person in known {
    filled_in.right = side_with(filled_in.right, variable(family, person), "{family.ages[person]}")
  }

  Row {
    reason: put_ages_reason(family, known, line),
    lead_in: filled_in,
    equation: both_sides(family, age.left, age.right),
  }
}

// Returns the rows of each step.
pub fn of(riddle: Riddle) -> List<List<Row>> {
  (family, steps) = (riddle.family, substitution.solve(riddle))
  var written = List<List<Row>>()
  for line, step in steps {
    rows: List<Row> = match step.reason {
      :given => clue_rows.of(riddle, line)
      :solve(choice, divisor) => [solve_row(family, written, choice, divisor, step.equation)]
      :put(solved, target, factor) => {
        var put: List<Row> = [put_row(written, solved.line, target)]
        reason = if factor == 1 { "Simplify" } else { "Multiply by {factor}" }
        add_row(edit put, reason, both_sides(family, step.equation.left, step.equation.right))
        put
      }
      :put_ages(solved) => {
        known = steps[solved.line].equation.right.unknowns()
        [put_ages_row(family, written, solved.line, known, step.equation)]
      }
    }

    written.push(rows)
  }

  written
}
