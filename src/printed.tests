// Checks what's printed, in both formats, going only by what a student or a tutor would see.
import ./maker { Level }
import ./paper { Line }
import ./plain_text
import ./ruler
import ./student { Question }
import ./svg_sheet
import ./tutor { Key, Row }
import ./worksheets { Part, Recipe }

type Count = Int where 1 <= it <= 4

const instructions = "All ages are whole numbers of years. Count “ago” and “in” from today."

// Returns the riddle, and any words after its question.
fn read_question(number: Int, lines: [Text]) -> (Question, Text) {
  expect lines[0] == "Riddle {number}"
  words = lines[1..].map(line => line.trim()).join(" ")
  (riddle, some(rest)) = words.cut_text("How old are they now?") else panic("no question")
  sentences = riddle.split_text(". ").list()
  var clues = List<Text>()
  for at in 1..sentences.size - 1 by 2 {
    expect sentences[at] == "{clues.size + 1}"
    clues.push("{sentences[at + 1]}.")
  }

  (Question { introduction: "{sentences[0]}.", clues }, copy rest.trim())
}

// Starts a new section at each heading, and there has to be one at the top.
fn sections<T: Copy>(lines: [T], is_heading: fn(T) -> Bool) -> List<List<T>> {
  var found = List<List<T>>()
  for line in lines {
    if is_heading(line) { found.push([]) }
    found[found.size - 1].push(line)
  }

  found
}

fn svg_questions(svg: Str) -> List<Question> {
  var questions = List<Question>()
  for page in paper.pages_of(svg) {
    expect page.header.ends_with(instructions)
    for lines in sections(page.body.map(line => line.text()), line => line.starts_with("Riddle ")) {
      (question, blanks) = read_question(questions.size + 1, lines)
      expect blanks == question.names().join(" ")
      questions.push(question)
    }
  }

  questions
}

fn text_questions(text: Str) -> List<Question> {
  paragraphs = text.split_text("\n\n").list()
  expect paragraphs[0].ends_with(instructions)
  var questions = List<Question>()
  for paragraph in paragraphs[1..paragraphs.size - 1] {
    (question, rest) = read_question(questions.size + 1, paragraph.lines().map(line => "{line}"))
    expect rest == ""
    questions.push(question)
  }

  questions
}

// Returns the lines of each riddle's key, which may run over a page's end.
fn svg_key_lines(svg: Str) -> List<List<Line>> {
  pages = paper.pages_of(svg)
  expect pages.all(page => page.header.contains("Answer key"))
  sections(pages.flat_map(page => page.body), line => line.text().starts_with("Riddle "))
}

// A key has its answer on the first line, then its bars, and then its algebra.
fn algebra_start(lines: [Line]) -> Size {
  lines.find_where(line => line.text().starts_with("Equations. ")) else panic("no algebra")
}

fn svg_key(number: Int, lines: [Line]) -> Key {
  start = algebra_start(lines)
  rows = lines[start + 1..].filter(line => line.text() != "Solution.").map(line => {
    [reason, label, equation] = line.cells else panic("{line.text()} isn't a row")
    Row { reason: reason.text, label: label.text, equation: equation.text }
  })

  Key {
    answer: lines[0].text().strip_prefix("Riddle {number}: ") else panic("no key {number}"),
    definitions: lines[start].text().trim_prefix("Equations. "),
    rows,
  }
}

fn text_row(line: Str) -> Row {
  (reason, some(rest)) = line.trim().cut_text("  ") else panic("{line} isn't a row")
  (label, some(equation)) = rest.trim().cut(' ') else panic("{line} has no equation")
  if label.starts_with("(") and label.ends_with(")") { return Row { reason, label, equation } }
  Row { reason, label: "", equation: rest.trim() }
}

fn text_keys(text: Str) -> List<Key> {
  paragraphs = text.split_text("\n\n").list()
  var keys = List<Key>()
  for paragraph in paragraphs[1..paragraphs.size - 1] {
    lines = paragraph.lines()
    expect lines[0] == "Answer {keys.size + 1}"
    keys.push(Key { answer: lines[1], definitions: lines[2], rows: lines[3..].map(text_row) })
  }

  keys
}

test "each printed riddle has one answer, and needs all of its clues" (
  seed: u64,
  count: Count,
  level: Level?,
) {
  sheet = worksheets.make(Recipe { seed, count, level })
  questions = svg_questions(svg_sheet.render(sheet, :riddles))
  expect text_questions(plain_text.render(sheet, :riddles)) == questions
  expect questions.size == count
  for at, question in questions {
    family = sheet.riddles[at].family
    expect question.solve() == family.ages[..family.members.size]
    expect question.clues.all(clue => clue.lower_ascii().count("when") <= 1)
  }
}

// A clue that's needless by a narrow margin is rare, so it takes many riddles to meet one.
test "a long sheet of hard riddles needs all of its clues" {
  sheet = worksheets.make(Recipe { seed: 1, count: 2000, level: :hard })
  questions = text_questions(plain_text.render(sheet, :riddles))
  expect questions.size == 2000
  for question in questions { _ = question.solve() }
}

test "each printed key has the student's answer, and every step that leads to it" (
  seed: u64,
  count: Count,
  level: Level?,
) {
  sheet = worksheets.make(Recipe { seed, count, level })
  lines = svg_key_lines(svg_sheet.render(sheet, :key))
  keys = List.filled_by(lines.size, at => svg_key(at + 1, lines[at]))
  expect text_keys(plain_text.render(sheet, :key)) == keys
  expect keys.size == count
  for at, question in svg_questions(svg_sheet.render(sheet, :riddles)) {
    tutor.check(question, keys[at])
  }
}

test "the bars under each sentence show what it says" (seed: u64, count: Count, level: Level?) {
  sheet = worksheets.make(Recipe { seed, count, level })
  questions = svg_questions(svg_sheet.render(sheet, :riddles))
  keys = svg_key_lines(svg_sheet.render(sheet, :key))
  expect keys.size == count
  for at, lines in keys { ruler.check(questions[at], lines[1..algebra_start(lines)]) }
}

test "a whole sheet is the riddles' pages and then the key's, each with its footer" (
  seed: u64,
  count: Count,
  level: Level?,
) {
  sheet = worksheets.make(Recipe { seed, count, level })
  whole = paper.pages_of(svg_sheet.render(sheet, :both))
  apart = [Part.riddles, Part.key].flat_map(part => paper.pages_of(svg_sheet.render(sheet, part)))
  expect whole.size == apart.size

  level_option = level.map(chosen => " --level {chosen.name}") else ""
  for at, page in whole {
    expect page.header == apart[at].header and page.body == apart[at].body
    expect page.footer
      == "Made with --seed {seed} --count {count}{level_option} Page {at + 1} of {whole.size}"
  }

  // In text, the title and the last line aren't repeated.
  riddles = plain_text.render(sheet, :riddles).lines().map(line => "{line}")
  key = plain_text.render(sheet, :key).lines().map(line => "{line}")
  expect plain_text.render(sheet, :both)
    == (riddles[..riddles.size - 2] + key[1..]).join("\n") + "\n"
}
