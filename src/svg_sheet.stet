// Lays out a worksheet for printing. The key begins on a page of its own.
import markup
import ./algebra
import ./drawing { Block, px }
import ./english
import ./families { Family }
import ./key_rows { KeyRows, Method }
import ./pages { Page }
import ./rows { Row }
import ./timeline
import ./worksheets { Exercise, Part, Worksheet }

const riddles_per_page = 3.0

// Has a blank for each age, and room below for the student's working.
fn riddle_block(number: Int, exercise: Exercise) -> Block {
  riddle = exercise.riddle
  var block = Block { height: 6.0 }
  block.paragraph("Riddle {number}", :heading)
  block.paragraph(english.introduction(riddle.family), :body)
  block.height += 4.0
  for at, clue in riddle.clues {
    block.paragraph(english.sentence(riddle.family, clue), :body, 30.0, "{at + 1}.")
  }

  block.height += 4.0
  for question in exercise.questions() { block.paragraph(question, :body) }
  block.height = max(block.height + 60.0, pages.body_height / riddles_per_page)

  y = block.height - 20.0
  for at, member in reverse riddle.family.members {
    right = drawing.width - 130.0 * F64(riddle.family.members.size - 1 - at)
    block.text(right - 52.0, y, member.name, :body, :end)
    block.line((right - 46.0, y + 2.0), (right, y + 2.0), :today)
  }

  block.line((0.0, block.height - 4.0), (drawing.width, block.height - 4.0), :grid)
  block
}

// Gives each variable its person's color.
fn colored(family: Family, equation: Str) -> Html {
  var marked: Html = ""
  for char in equation.chars {
    letter = "{char}"
    if family.members.find_where(member => member.initial() == letter) is some(person) {
      marked.add(
        "<tspan fill='{drawing.color(person)}' font-style='italic' font-weight='bold'>{letter}</tspan>"
      )
    } else {
      marked.add("{letter}")
    }
  }

  marked
}

fn rows_block(family: Family, rows: [Row]) -> Block {
  var block = Block {}
  for row in rows {
    block.height += 17.0
    y = block.height - 4.0
    if row.label != "" {
      block.add(
        "<rect x='14' y='{px(y - 12.0)}' width='{px(drawing.width - 14.0)}' height='16' fill='#f1f4f7'/>\n"
      )
    }

    // The few equations that are too wide for their column start further left. They come from
    // putting one equation in another, so their reasons are short.
    equation = row.algebra()
    x = min(328.0, drawing.width - drawing.text_width(equation, :math))
    block.text(20.0, y, row.reason, :caption)
    block.text(x - 10.0, y, row.label, :note, :end)
    block.marked_text(x, y, colored(family, equation), :math)
  }

  block.height += 3.0
  block
}

fn subheading(bold: Str, rest: Str = "") -> Block {
  var block = Block { height: 26.0 }
  block.marked_text(0.0, 20.0, "<tspan font-weight='bold'>{bold}</tspan> {rest}", :caption)
  block
}

table solution_heading(method: Method) -> Str {
  :elimination  => "Solution."
  :substitution => "Solution by substitution."
}

fn key_blocks(number: Int, exercise: Exercise, method: Method) -> List<Block> {
  (riddle, family) = (exercise.riddle, exercise.riddle.family)
  answers = exercise.answers()
  var answer = Block { height: 4.0 }
  answer.paragraph("Riddle {number}: {answers[0]}", :heading)
  for line in answers[1..] { answer.paragraph(line, :body) }
  answer.append(timeline.draw(riddle))

  rows = KeyRows.of(riddle, method)
  var equations = subheading("Equations.", algebra.definitions(family))
  for clue in rows.clues { equations.append(rows_block(family, clue)) }

  var solution = subheading(solution_heading(method))
  solution.append(rows_block(family, rows.solution))
  solution.height += 10.0
  solution.line((0.0, solution.height - 3.0), (drawing.width, solution.height - 3.0), :rule)
  [answer, equations, solution]
}

pub fn render(sheet: Worksheet, part: Part, method: Method) -> Text {
  var all = List<Page>()
  count = sheet.exercises.size
  if part.has_riddles {
    blank = Page {
      title: worksheets.title,
      subtitle: worksheets.instructions,
      aside: "Name: {"_".repeat(26)}",
    }

    groups: List<List<Block>> =
      List.filled_by(count, at => [riddle_block(at + 1, sheet.exercises[at])])
    all.append(pages.flow(blank, groups))
  }

  if part.has_key {
    blank = Page { title: worksheets.title, subtitle: timeline.legend, aside: "Answer key" }
    groups = List.filled_by(count, at => key_blocks(at + 1, sheet.exercises[at], method))
    all.append(pages.flow(blank, groups))
  }

  pages.document(worksheets.title, all, "Made with {sheet.recipe.options()}")
}
