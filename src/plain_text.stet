// Writes a worksheet as text, for a terminal or to paste elsewhere.
import ./algebra { Method }
import ./english
import ./riddles { Riddle }
import ./worksheets { Part, Worksheet }

fn riddle_lines(riddle: Riddle) -> List<Text> {
  var lines: List<Text> = [english.introduction(riddle.family)]
  for at, clue in riddle.clues {
    lines.push("  {at + 1}. {english.sentence(riddle.family, clue)}")
  }

  lines + [english.question]
}

fn key_lines(riddle: Riddle, method: Method) -> List<Text> {
  var rows = List<algebra.Row>()
  for line in 0..riddle.clues.size { rows.append(algebra.clue_rows(riddle, line, method)) }
  rows.append(algebra.solution_rows(riddle, method))

  width = rows.map(row => row.reason.char_count()).max() else 0
  working =
    rows.map(row => "  {row.reason.pad_end(width)}  {row.label.pad_start(4)} {row.equation}")
  [english.answer(riddle.family), algebra.definitions(riddle.family)] + working
}

pub fn render(sheet: Worksheet, part: Part, method: Method = :elimination) -> Text {
  var text = "{worksheets.title}\n"
  if part.has_riddles {
    text.add("{worksheets.instructions}\n")
    for at, riddle in sheet.riddles {
      text.add("\nRiddle {at + 1}\n{riddle_lines(riddle).join("\n")}\n")
    }
  }

  if part.has_key {
    for at, riddle in sheet.riddles {
      text.add("\nAnswer {at + 1}\n{key_lines(riddle, method).join("\n")}\n")
    }
  }

  text + "\nMade with {sheet.recipe.options()}\n"
}
