// Writes a worksheet as text, for a terminal or to paste elsewhere.
import ./algebra
import ./english
import ./follow_ups { FollowUp, YearsAgo }
import ./key_rows { KeyRows, Method }
import ./riddles { Riddle }
import ./worksheets { Part, Worksheet }

fn riddle_lines(riddle: Riddle, ago: YearsAgo?) -> List<Text> {
  var lines: List<Text> = [english.introduction(riddle.family)]
  for at, clue in riddle.clues {
    lines.push("  {at + 1}. {english.sentence(riddle.family, clue)}")
  }

  lines.push(english.question)
  if FollowUp.of(riddle.family, ago) is some(follow_up) {
    lines.push(english.follow_up_question(riddle.family, follow_up))
  }

  lines
}

fn key_lines(riddle: Riddle, ago: YearsAgo?, method: Method) -> List<Text> {
  var answers: List<Text> = [english.answer(riddle.family)]
  if FollowUp.of(riddle.family, ago) is some(follow_up) {
    answers.push(english.follow_up_answer(riddle.family, follow_up))
  }

  rows = KeyRows.of(riddle, method).all()
  width = rows.map(row => row.reason.char_count()).max() else 0
  working =
    rows.map(row => "  {row.reason.pad_end(width)}  {row.label.pad_start(4)} {row.algebra()}")
  answers + [algebra.definitions(riddle.family)] + working
}

pub fn render(sheet: Worksheet, part: Part, method: Method = :elimination) -> Text {
  ago = sheet.recipe.ago
  var text = "{worksheets.title}\n"
  if part.has_riddles {
    text.add("{worksheets.instructions}\n")
    for at, riddle in sheet.riddles {
      text.add("\nRiddle {at + 1}\n{riddle_lines(riddle, ago).join("\n")}\n")
    }
  }

  if part.has_key {
    for at, riddle in sheet.riddles {
      text.add("\nAnswer {at + 1}\n{key_lines(riddle, ago, method).join("\n")}\n")
    }
  }

  text + "\nMade with {sheet.recipe.options()}\n"
}
