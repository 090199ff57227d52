// Writes a worksheet as text, for a terminal or to paste elsewhere.
import ./algebra
import ./english
import ./key_rows { KeyRows, Method }
import ./worksheets { Exercise, Part, Worksheet }

fn riddle_lines(exercise: Exercise) -> List<Text> {
  riddle = exercise.riddle
  var lines: List<Text> = [english.introduction(riddle.family)]
  for at, clue in riddle.clues {
    lines.push("  {at + 1}. {english.sentence(riddle.family, clue)}")
  }

  lines.append(exercise.questions())
  lines
}

fn key_lines(exercise: Exercise, method: Method) -> List<Text> {
  riddle = exercise.riddle
  rows = KeyRows.of(riddle, method).all()
  width = rows.map(row => row.reason.char_count()).max() else 0
  working =
    rows.map(row => "  {row.reason.pad_end(width)}  {row.label.pad_start(4)} {row.algebra()}")
  exercise.answers() + [algebra.definitions(riddle.family)] + working
}

pub fn render(sheet: Worksheet, part: Part, method: Method) -> Text {
  var text = "{worksheets.title}\n"
  if part.has_riddles {
    text.add("{worksheets.instructions}\n")
    for at, exercise in sheet.exercises {
      text.add("\nRiddle {at + 1}\n{riddle_lines(exercise).join("\n")}\n")
    }
  }

  if part.has_key {
    for at, exercise in sheet.exercises {
      text.add("\nAnswer {at + 1}\n{key_lines(exercise, method).join("\n")}\n")
    }
  }

  text + "\nMade with {sheet.recipe.options()}\n"
}
