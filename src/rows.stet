// A row of a key's working, and the wording that both methods share.
import ./algebra { Sides, variable }
import ./english
import ./equations { Line }
import ./families { Family }
import ./statements { Person }

// A row may reach its equation in two halves, as in "2F = 26, so F = 13", where `lead_in` is the
// first. `label` is a number such as "(2)", or is empty on the way to a numbered equation.
pub data Row { reason: Text, lead_in: Sides? = none, equation: Sides, label: Text = "" }

pub fn Row.algebra(self) -> Text {
  first = @lead_in else return "{@equation.left} = {@equation.right}"
  "{first.left} = {first.right}, so {@equation.left} = {@equation.right}"
}

pub fn label(line: Line) -> Text { "({line + 1})" }

// Adds the row, unless it only repeats the one before.
pub fn add_row(edit rows: List<Row>, take reason: Text, take equation: Sides) {
  if rows.last() is some(last) and equation.repeats(last.equation) { return }
  rows.push(Row { reason, equation })
}

pub fn put_ages_reason(family: Family, known: [Person], line: Line) -> Text {
  values = known.map(person => "{variable(family, person)} = {family.ages[person]}")
  "Put {english.listed(values)} in {label(line)}"
}
