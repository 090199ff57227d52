// A model of a student, who solves a riddle from its printed words by Cramer's rule. It shares no
// code with the program.
import ./reader { reading }

pub data Question { introduction: Text, clues: List<Text> }

pub fn Question.names(self) -> List<Text> { reader.names_in(@introduction) }

// Returns what each age counts for in a clue, and what they have to come to.
pub fn Question.equation(self, clue: Int) -> (List<Int>, Int) {
  size = @names().size
  at_zero = reading(@introduction, @clues[clue], List.filled(size, 0)).error
  terms = List.filled_by(size, person => {
    reading(@introduction, @clues[clue], unit(size, person)).error - at_zero
  })

  (terms, -at_zero)
}

fn unit(size: Size, position: Int) -> List<Int> {
  List.filled_by(size, at => if at == position { 1 } else { 0 })
}

fn determinant(rows: [List<Int>]) -> Int {
  if rows.is_empty() { return 1 }
  var total = 0
  for at, row in rows {
    minor = (rows[..at] + rows[at + 1..]).map(other => copy other[1..])
    total += (-1).pow(at) * row[0] * determinant(minor)
  }

  total
}

// Returns the ages that give these totals, multiplied by the rows' determinant.
fn numerators(rows: [List<Int>], totals: [Int]) -> List<Int> {
  List.filled_by(rows.size, person => {
    var replaced = copy rows
    for at, total in totals { replaced[at][person] = total }
    determinant(replaced)
  })
}

fn Question.allows(self, clue: Int, ages: [Int]) -> Bool {
  meaning = reading(@introduction, @clues[clue], ages)
  meaning.error == 0
    and meaning.makes_sense
    and ages.all(age => age >= 1)
    and reader.fit_introduction(@introduction, ages)
}

// Looks for a second answer, by letting one clue be wrong by a little and then by more.
fn Question.needs(self, clue: Int, rows: [List<Int>], answer: [Int]) -> Bool {
  divisor = determinant(rows)
  changes = numerators(rows, unit(rows.size, clue))
  others = List.filled_by(rows.size, at => at).filter(at => at != clue)
  for error in 1..=divisor.abs() {
    if changes.any(change => error * change % divisor != 0) { continue }
    for sign in [1, -1] {
      ages = List.filled_by(rows.size, at => answer[at] + sign * error * changes[at] / divisor)
      if others.all(other => @allows(other, ages)) { return true }
    }
  }

  false
}

pub type Complaint = no_single_answer | impossible | needless_clue

// Fails unless the riddle keeps the spec's rules.
pub fn Question.solve(self) -> List<Int> {
  equations = List.filled_by(@clues.size, clue => @equation(clue))
  rows = equations.map(equation => equation.0)
  if rows.size != @names().size or determinant(rows) == 0 { fail Complaint.no_single_answer }

  totals = equations.map(equation => equation.1)
  answer = numerators(rows, totals).map(numerator => numerator / determinant(rows))
  for clue in 0..@clues.size {
    if not @allows(clue, answer) { fail Complaint.impossible }
  }

  for clue in 0..@clues.size {
    if not @needs(clue, rows, answer) { fail Complaint.needless_clue }
  }

  answer
}

fn solved(clues: List<Text>, relatives: Str = "his mother Maya") -> List<Int> {
  Question { introduction: "Tom is out with {relatives}.", clues }.solve()
}

test "the student solves a sound riddle, and complains about others" {
  twice = "Maya is twice as old as her son will be in six years."
  expect solved([twice, "Their ages add up to 54."]) == [14, 40]
  expect solved([twice]) fails :no_single_answer
  expect solved([
    twice,
    "In six years, Tom will be half as old as Maya is now.",
  ]) fails :no_single_answer
  expect solved([twice, "Their ages add up to 55."]) fails :impossible
  expect solved([twice, "Their ages add up to 12."]) fails :impossible
  expect solved([twice, "Fifteen years ago, their ages added up to 24."]) fails :impossible
  expect solved([twice, "When Tom was 20, Maya was 46."]) fails :impossible

  babies: List<Text> = ["Their ages add up to 2.", "Tom is as old as Maya."]
  expect solved(babies, "his sister Maya") fails :needless_clue
  expect solved(babies) fails :impossible
}

test "the student knows that a mother is older than her son, and that an aunt needn't be" {
  clues: List<Text> = [
    "Tom is five times as old as he was four years ago.",
    "When Tom is twice as old as Eva is now, Maya’s and Tom’s ages will add up to 60.",
    "Eva is four times as old as Tom was when she was as old as he is now.",
  ]

  // Without the first clue, Tom could only be 10, with Maya 6 and Eva 16.
  expect solved(clues, "his aunt Maya and his sister Eva") == [5, 33, 8]
  expect solved(clues, "his mother Maya and his sister Eva") fails :needless_clue
}
