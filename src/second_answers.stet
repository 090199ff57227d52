// Shows that a clue is needed, by finding a rival: ages that would be a second answer without it.
import ./equations { Linear }
import ./families { Family, Member }
import ./riddles { flaw_in, needs_clue }
import ./statements { Ages, Person, Statement }

// `givens` has each clue's equation.
//
// With one equation left out, the whole solutions of the rest are evenly spaced along a line
// through the answer. It's enough to try the nearest one on each side:
// - Each birth, each tense, each age being positive and each person being older than another holds
//   on one unbroken stretch of that line.
// - The answer keeps all of those, so each stretch has the answer in it. Going away from the
//   answer, a rule that's once broken therefore stays broken.
// - A grandparent only has to be older than one of two parents, which holds on either of two
//   stretches. An invented grandparent is older than both, so both have the answer in them, and
//   together they're still one stretch.
pub fn find(family: Family, clues: [Statement], givens: [Linear], left_out: Int) -> Ages? {
  claim if result is some(rival) { needs_clue(clues, left_out, rival, family.members) }

  candidates = neighbors(givens[..left_out] + givens[left_out + 1..], family.ages)
  candidates.first_where(ages => is_rival(clues, left_out, ages, family))
}

fn is_rival(clues: [Statement], left_out: Int, ages: Ages, family: Family) -> Bool {
  claim if result { needs_clue(clues, left_out, ages, family.members) }

  for person in 0..family.members.size {
    if ages[person] < 1 or not is_old_enough(person, ages, family.members) { return false }
  }

  for at, clue in clues {
    fits = if at == left_out { not clue.holds(ages) } else { flaw_in(clue, ages) is none }
    if not fits { return false }
  }

  true
}

// Whether the person is older than everyone that a reader would know them to be older than.
fn is_old_enough(person: Person, ages: Ages, members: [Member]) -> Bool {
  role = members[person].role
  if role is not :parent | :grandparent { return true }

  for one, relative in members {
    // A parent or a grandparent is older than each of the children.
    if relative.role is :child | :sibling and ages[person] <= ages[one] { return false }

    // A grandparent is older than at least one of two parents. If the riddle has only one parent,
    // the grandparent may be from the other side of the family, and so may be the younger.
    if role == :grandparent and relative.role == :parent {
      for other, spouse in members[..one] {
        if spouse.role == :parent and ages[person] <= min(ages[one], ages[other]) { return false }
      }
    }
  }

  true
}

// Returns the two whole solutions that are next to `ages`, given one equation too few to fix them.
// The cofactors give the direction of the line that the solutions are on, and dividing out their
// common factor gives the shortest whole step along it.
fn neighbors(rows: [Linear], ages: Ages) -> List<Ages> {
  columns = List.filled_by(rows.size + 1, column => column)
  direction = columns.map(column => cofactor(rows, columns, column))
  var divisor = 0
  for change in direction { divisor = divisor.gcd(change) }
  if divisor == 0 { return [] }

  [1, -1].map(sign => {
    var moved = ages
    for person, change in direction { moved[person] += sign * change / divisor }
    moved
  })
}

// The determinant of the square matrix that these rows have in these columns.
fn determinant(rows: [Linear], columns: [Int]) -> Int {
  if rows.is_empty() { return 1 }
  columns.sum(column => rows[0].terms[column] * cofactor(rows[1..], columns, column))
}

fn cofactor(rows: [Linear], columns: [Int], column: Int) -> Int {
  sign = if columns.count(other => other < column) % 2 == 0 { 1 } else { -1 }
  sign * determinant(rows, columns.filter(other => other != column))
}
