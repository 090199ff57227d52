// Writes expressions and equations in the letters that stand for a family's ages.
import ./english
import ./equations { Linear }
import ./families { Family }
import ./statements { Person }

// An equation as it's printed, with its terms in the order that the reader sees them.
pub data Sides { left: Text, right: Text }

pub fn bracketed(expression: Str) -> Text {
  if expression.has(' ') { "({expression})" } else { expression }
}

pub fn product(factor: Int, expression: Str) -> Text {
  if factor == 1 { return expression }
  operand = bracketed(expression)
  if operand[0].is_digit() { "{factor} × {operand}" } else { "{factor}{operand}" }
}

// Writes a sum with its positive terms first. `name` gives what stands for a person's age.
pub fn sum_text(linear: Linear, name: fn(Person) -> Text) -> Text {
  var terms = linear.unknowns().map(person => {
    (linear.terms[person] < 0, product(linear.terms[person].abs(), name(person)))
  })

  if linear.constant != 0 or terms.is_empty() {
    terms.push((linear.constant < 0, "{linear.constant.abs()}"))
  }

  terms.sort_by(term => term.0)

  var text = ""
  for at, (is_negative, term) in terms {
    if at > 0 {
      text.add(if is_negative { " − " } else { " + " })
    } else if is_negative {
      text.add("−")
    }

    text.add(term)
  }

  text
}

pub fn variable(family: Family, person: Person) -> Text { family.members[person].initial() }

pub fn expression(family: Family, linear: Linear) -> Text {
  sum_text(linear, person => variable(family, person))
}

pub fn both_sides(family: Family, left: Linear, right: Linear) -> Sides {
  Sides { left: expression(family, left), right: expression(family, right) }
}

fn has_same_terms(side: Str, other: Str) -> Bool {
  side.words().list().sorted() == other.words().list().sorted()
}

// Whether each side has the same terms as before, perhaps in another order.
pub fn Sides.repeats(self, before: Sides) -> Bool {
  has_same_terms(@left, before.left) and has_same_terms(@right, before.right)
}

pub fn definitions(family: Family) -> Text {
  letters = english.listed(family.members.map(member => "{member.initial()}"))
  "Let {letters} be the ages of {english.listed(family.members.map(member => member.name))} today."
}
