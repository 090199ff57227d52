// Checks what's printed, in both formats, going only by what a student or a tutor would see.
import ./maker { Level }
import ./paper
import ./plain_text
import ./student { Question }
import ./svg_sheet
import ./worksheets { Recipe }

type Count = Int where 1 <= it <= 4

const instructions = "All ages are whole numbers of years. Count “ago” and “in” from today."

// Returns the riddle, and any words after its question.
fn read_question(number: Int, lines: [Text]) -> (Question, Text) {
  expect lines[0] == "Riddle {number}"
  words = lines[1..].map(line => line.trim()).join(" ")
  (riddle, some(rest)) = words.cut_text("How old are they now?") else panic("no question")
  sentences = riddle.split_text(". ").list()
  var clues = List<Text>()
  for at in 1..sentences.size - 1 by 2 {
    expect sentences[at] == "{clues.size + 1}"
    clues.push("{sentences[at + 1]}.")
  }

  (Question { introduction: "{sentences[0]}.", clues }, copy rest.trim())
}

// Starts a new section at each heading, and there has to be one at the top.
fn sections<T: Copy>(lines: [T], is_heading: fn(T) -> Bool) -> List<List<T>> {
  var found = List<List<T>>()
  for line in lines {
    if is_heading(line) { found.push([]) }
    found[found.size - 1].push(line)
  }

  found
}

fn svg_questions(svg: Str) -> List<Question> {
  var questions = List<Question>()
  for page in paper.pages_of(svg) {
    expect page.header.ends_with(instructions)
    for lines in sections(page.body.map(line => line.text()), line => line.starts_with("Riddle ")) {
      (question, blanks) = read_question(questions.size + 1, lines)
      expect blanks == question.names().join(" ")
      questions.push(question)
    }
  }

  questions
}

fn text_questions(text: Str) -> List<Question> {
  paragraphs = text.split_text("\n\n").list()
  expect paragraphs[0].ends_with(instructions)
  var questions = List<Question>()
  for paragraph in paragraphs[1..paragraphs.size - 1] {
    (question, rest) = read_question(questions.size + 1, paragraph.lines().map(line => "{line}"))
    expect rest == ""
    questions.push(question)
  }

  questions
}

test "each printed riddle has one answer, and needs all of its clues" (
  seed: u64,
  count: Count,
  level: Level?,
) {
  sheet = worksheets.make(Recipe { seed, count, level })
  questions = svg_questions(svg_sheet.render(sheet, :riddles))
  expect text_questions(plain_text.render(sheet, :riddles)) == questions
  expect questions.size == count
  for at, question in questions {
    family = sheet.riddles[at].family
    expect question.solve() == family.ages[..family.members.size]
    expect question.clues.all(clue => clue.lower_ascii().count("when") <= 1)
  }
}
