// The numbered rows of a riddle's key, which both formats print.
import ./elimination_rows
import ./riddles { Riddle }
import ./rows { Row, label }
import ./substitution_rows

pub type Method = elimination | substitution

// `clues` has the rows that take each clue to its numbered equation, and `solution` has the rest.
pub data KeyRows { clues: List<List<Row>>, solution: List<Row> }

// By either method, each step has one or more rows, and the last of them gets its number.
pub fn KeyRows.of(riddle: Riddle, method: Method) -> KeyRows {
  steps = match method {
    :elimination => elimination_rows.of(riddle)
    :substitution => substitution_rows.of(riddle)
  }

  var key = KeyRows { clues: [], solution: [] }
  for line, step in take steps {
    var rows = step
    last = rows.size - 1
    rows[last].label = label(line)
    if line < riddle.clues.size { key.clues.push(rows) } else { key.solution.append(rows) }
  }

  key
}

// Returns every row, in order.
pub fn KeyRows.all(take self) -> List<Row> {
  var rows = List<Row>()
  for clue in take @clues { rows.append(clue) }
  rows.append(take @solution)
  rows
}
