// Reads the riddles, keys and footers out of a printed sheet, for the tests of what's printed. It
// calls none of the program's functions.
import ./paper { Line, Page }
import ./student { Question }
import ./tutor { Key, Row }
import ./worksheets { Recipe }

// How many riddles a generated sheet has.
pub type Count = Int where 1 <= it <= 4

const instructions = "All ages are whole numbers of years. Count “ago” and “in” from today."

// Returns the riddle, and any words after its question.
fn read_question(number: Int, lines: [Text]) -> (Question, Text) {
  expect lines[0] == "Riddle {number}"
  words = lines[1..].map(line => line.trim()).join(" ")
  (riddle, some(rest)) = words.cut_text("How old are they now?") else panic("no question")
  sentences = riddle.split_text(". ").list()
  var clues = List<Text>()
  for at in 1..sentences.size - 1 by 2 {
    expect sentences[at] == "{clues.size + 1}"
    clues.push("{sentences[at + 1]}.")
  }

  (Question { introduction: "{sentences[0]}.", clues }, copy rest.trim())
}

// Starts a new section at each heading, and there has to be one at the top.
fn sections<T: Copy>(lines: [T], is_heading: fn(T) -> Bool) -> List<List<T>> {
  var found = List<List<T>>()
  for line in lines {
    if is_heading(line) { found.push([]) }
    found[found.size - 1].push(line)
  }

  found
}

pub fn svg_questions(svg: Str) -> List<Question> {
  var questions = List<Question>()
  for page in paper.pages_of(svg) {
    expect page.header.ends_with(instructions)
    for lines in sections(page.body.map(line => line.text()), line => line.starts_with("Riddle ")) {
      (question, blanks) = read_question(questions.size + 1, lines)
      expect blanks == question.names().join(" ")
      questions.push(question)
    }
  }

  questions
}

pub fn text_questions(text: Str) -> List<Question> {
  paragraphs = text.split_text("\n\n").list()
  expect paragraphs[0].ends_with(instructions)
  var questions = List<Question>()
  for paragraph in paragraphs[1..paragraphs.size - 1] {
    (question, rest) = read_question(questions.size + 1, paragraph.lines().map(line => "{line}"))
    expect rest == ""
    questions.push(question)
  }

  questions
}

// Returns the lines of each riddle's key, which may run over a page's end.
pub fn svg_key_lines(svg: Str) -> List<List<Line>> {
  pages = paper.pages_of(svg)
  expect pages.all(page => page.header.contains("Answer key"))
  sections(pages.flat_map(page => page.body), line => line.text().starts_with("Riddle "))
}

// A key has its answer on the first line, then its bars, and then its algebra.
pub fn algebra_start(lines: [Line]) -> Size {
  lines.find_where(line => line.text().starts_with("Equations. ")) else panic("no algebra")
}

pub fn svg_key(number: Int, lines: [Line], heading: Str) -> Key {
  start = algebra_start(lines)
  expect lines.count(line => line.text() == heading) == 1
  rows = lines[start + 1..].filter(line => line.text() != heading).map(line => {
    [reason, label, equation] = line.cells else panic("{line.text()} isn't a row")
    Row { reason: reason.text, label: label.text, equation: equation.text }
  })

  Key {
    answer: lines[0].text().strip_prefix("Riddle {number}: ") else panic("no key {number}"),
    definitions: lines[start].text().trim_prefix("Equations. "),
    rows,
  }
}

fn text_row(line: Str) -> Row {
  (reason, some(rest)) = line.trim().cut_text("  ") else panic("{line} isn't a row")
  (label, some(equation)) = rest.trim().cut(' ') else panic("{line} has no equation")
  if label.starts_with("(") and label.ends_with(")") { return Row { reason, label, equation } }
  Row { reason, label: "", equation: rest.trim() }
}

pub fn text_keys(text: Str) -> List<Key> {
  paragraphs = text.split_text("\n\n").list()
  var keys = List<Key>()
  for paragraph in paragraphs[1..paragraphs.size - 1] {
    lines = paragraph.lines()
    expect lines[0] == "Answer {keys.size + 1}"
    keys.push(Key { answer: lines[1], definitions: lines[2], rows: lines[3..].map(text_row) })
  }

  keys
}

pub fn check_footers(pages: [Page], recipe: Recipe) {
  var options = "--seed {recipe.seed} --count {recipe.count}"
  if recipe.level is some(level) { options.add(" --level {level.name}") }
  if recipe.ago is some(years) { options.add(" --ago {years}") }
  for at, page in pages {
    expect page.footer == "Made with {options} Page {at + 1} of {pages.size}"
  }
}
