// Checks what's printed, in both formats, going only by what a student or a tutor would see.
import ./key_rows { Method }
import ./maker { Level }
import ./paper { Line }
import ./plain_text
import ./reworker
import ./ruler
import ./student { Question }
import ./svg_sheet
import ./tutor { Key, Row }
import ./worksheets { Part, Recipe, Worksheet }

type Count = Int where 1 <= it <= 4

const instructions = "All ages are whole numbers of years. Count “ago” and “in” from today."

// Returns the riddle, and any words after its question.
fn read_question(number: Int, lines: [Text]) -> (Question, Text) {
  expect lines[0] == "Riddle {number}"
  words = lines[1..].map(line => line.trim()).join(" ")
  (riddle, some(rest)) = words.cut_text("How old are they now?") else panic("no question")
  sentences = riddle.split_text(". ").list()
  var clues = List<Text>()
  for at in 1..sentences.size - 1 by 2 {
    expect sentences[at] == "{clues.size + 1}"
    clues.push("{sentences[at + 1]}.")
  }

  (Question { introduction: "{sentences[0]}.", clues }, copy rest.trim())
}

// Starts a new section at each heading, and there has to be one at the top.
fn sections<T: Copy>(lines: [T], is_heading: fn(T) -> Bool) -> List<List<T>> {
  var found = List<List<T>>()
  for line in lines {
    if is_heading(line) { found.push([]) }
    found[found.size - 1].push(line)
  }

  found
}

fn svg_questions(svg: Str) -> List<Question> {
  var questions = List<Question>()
  for page in paper.pages_of(svg) {
    expect page.header.ends_with(instructions)
    for lines in sections(page.body.map(line => line.text()), line => line.starts_with("Riddle ")) {
      (question, blanks) = read_question(questions.size + 1, lines)
      expect blanks == question.names().join(" ")
      questions.push(question)
    }
  }

  questions
}

fn text_questions(text: Str) -> List<Question> {
  paragraphs = text.split_text("\n\n").list()
  expect paragraphs[0].ends_with(instructions)
  var questions = List<Question>()
  for paragraph in paragraphs[1..paragraphs.size - 1] {
    (question, rest) = read_question(questions.size + 1, paragraph.lines().map(line => "{line}"))
    expect rest == ""
    questions.push(question)
  }

  questions
}

// Returns the lines of each riddle's key, which may run over a page's end.
fn svg_key_lines(svg: Str) -> List<List<Line>> {
  pages = paper.pages_of(svg)
  expect pages.all(page => page.header.contains("Answer key"))
  sections(pages.flat_map(page => page.body), line => line.text().starts_with("Riddle "))
}

// A key has its answer on the first line, then its bars, and then its algebra.
fn algebra_start(lines: [Line]) -> Size {
  lines.find_where(line => line.text().starts_with("Equations. ")) else panic("no algebra")
}

fn svg_key(number: Int, lines: [Line], heading: Str) -> Key {
  start = algebra_start(lines)
  expect lines.count(line => line.text() == heading) == 1
  rows = lines[start + 1..].filter(line => line.text() != heading).map(line => {
    [reason, label, equation] = line.cells else panic("{line.text()} isn't a row")
    Row { reason: reason.text, label: label.text, equation: equation.text }
  })

  Key {
    answer: lines[0].text().strip_prefix("Riddle {number}: ") else panic("no key {number}"),
    definitions: lines[start].text().trim_prefix("Equations. "),
    rows,
  }
}

fn text_row(line: Str) -> Row {
  (reason, some(rest)) = line.trim().cut_text("  ") else panic("{line} isn't a row")
  (label, some(equation)) = rest.trim().cut(' ') else panic("{line} has no equation")
  if label.starts_with("(") and label.ends_with(")") { return Row { reason, label, equation } }
  Row { reason, label: "", equation: rest.trim() }
}

fn text_keys(text: Str) -> List<Key> {
  paragraphs = text.split_text("\n\n").list()
  var keys = List<Key>()
  for paragraph in paragraphs[1..paragraphs.size - 1] {
    lines = paragraph.lines()
    expect lines[0] == "Answer {keys.size + 1}"
    keys.push(Key { answer: lines[1], definitions: lines[2], rows: lines[3..].map(text_row) })
  }

  keys
}

test "each printed riddle has one answer, and needs all of its clues" (
  seed: u64,
  count: Count,
  level: Level?,
) {
  sheet = worksheets.make(Recipe { seed, count, level })
  questions = svg_questions(svg_sheet.render(sheet, :riddles, :elimination))
  expect text_questions(plain_text.render(sheet, :riddles, :elimination)) == questions
  expect questions.size == count
  for at, question in questions {
    family = sheet.exercises[at].riddle.family
    expect question.solve() == family.ages[..family.members.size]
    expect question.clues.all(clue => clue.lower_ascii().count("when") <= 1)
  }
}

// A clue that's needless by a narrow margin is rare, so it takes many riddles to meet one.
test "a long sheet of hard riddles needs all of its clues" {
  sheet = worksheets.make(Recipe { seed: 1, count: 2000, level: :hard })
  questions = text_questions(plain_text.render(sheet, :riddles, :elimination))
  expect questions.size == 2000
  for question in questions { _ = question.solve() }
}

test "each printed key has the student's answer, and every step that leads to it" (
  seed: u64,
  count: Count,
  level: Level?,
) {
  sheet = worksheets.make(Recipe { seed, count, level })
  lines = svg_key_lines(svg_sheet.render(sheet, :key, :elimination))
  keys = List.filled_by(lines.size, at => svg_key(at + 1, lines[at], "Solution."))
  expect text_keys(plain_text.render(sheet, :key, :elimination)) == keys
  expect keys.size == count
  for at, question in svg_questions(svg_sheet.render(sheet, :riddles, :elimination)) {
    tutor.check(question, keys[at])
  }
}

// Returns the keys by substitution, once they've been compared with the ones worked by hand.
fn checked_substitution_keys(sheet: Worksheet) -> List<Key> {
  questions = text_questions(plain_text.render(sheet, :riddles, :elimination))
  by_elimination = text_keys(plain_text.render(sheet, :key, :elimination))
  keys = text_keys(plain_text.render(sheet, :key, :substitution))
  expect keys.size == sheet.recipe.count
  for at, key in keys {
    expect key == reworker.rework(questions[at], by_elimination[at])
  }

  keys
}

test "each printed key by substitution is the one that a tutor would work by hand" (
  seed: u64,
  count: Count,
  level: Level?,
) {
  sheet = worksheets.make(Recipe { seed, count, level })
  lines = svg_key_lines(svg_sheet.render(sheet, :key, :substitution))
  expect List.filled_by(lines.size, at => svg_key(at + 1, lines[at], "Solution by substitution."))
    == checked_substitution_keys(sheet)
}

// Fractions, ties and letters that cancel are rare, so it takes many riddles to meet them.
test "a long sheet of hard riddles has the right keys by substitution" {
  set_time_limit(120s)
  _ = checked_substitution_keys(worksheets.make(Recipe { seed: 2, count: 1000, level: :hard }))
}

// Returns the answer and the bars of each key, apart from how far down the page they are.
fn answers_and_bars(svg: Str) -> List<List<(Text, Map<Text, Text>)>> {
  svg_key_lines(svg).flat_map(lines => {
    lines[..algebra_start(lines)].map(line => {
      (line.cells + line.shapes).map(mark => (mark.text, mark.attributes))
    })
  })
}

test "the riddles, answers and bars are the same by either method" (
  seed: u64,
  count: Count,
  level: Level?,
) {
  sheet = worksheets.make(Recipe { seed, count, level })
  expect plain_text.render(sheet, :riddles, :substitution)
    == plain_text.render(sheet, :riddles, :elimination)
  expect svg_sheet.render(sheet, :riddles, :substitution)
    == svg_sheet.render(sheet, :riddles, :elimination)
  expect answers_and_bars(svg_sheet.render(sheet, :key, :substitution))
    == answers_and_bars(svg_sheet.render(sheet, :key, :elimination))
}

test "the bars under each sentence show what it says" (seed: u64, count: Count, level: Level?) {
  sheet = worksheets.make(Recipe { seed, count, level })
  questions = svg_questions(svg_sheet.render(sheet, :riddles, :elimination))
  keys = svg_key_lines(svg_sheet.render(sheet, :key, :elimination))
  expect keys.size == count
  for at, lines in keys { ruler.check(questions[at], lines[1..algebra_start(lines)]) }
}

test "a whole sheet is the riddles' pages and then the key's, each with its footer" (
  seed: u64,
  count: Count,
  level: Level?,
  method: Method,
) {
  sheet = worksheets.make(Recipe { seed, count, level })
  whole = paper.pages_of(svg_sheet.render(sheet, :both, method))
  apart =
    [Part.riddles, Part.key].flat_map(part => paper.pages_of(svg_sheet.render(sheet, part, method)))
  expect whole.size == apart.size

  level_option = level.map(chosen => " --level {chosen.name}") else ""
  for at, page in whole {
    expect page.header == apart[at].header and page.body == apart[at].body
    expect page.footer
      == "Made with --seed {seed} --count {count}{level_option} Page {at + 1} of {whole.size}"
  }

  // In text, the title and the last line aren't repeated.
  riddles = plain_text.render(sheet, :riddles, method).lines().map(line => "{line}")
  key = plain_text.render(sheet, :key, method).lines().map(line => "{line}")
  expect plain_text.render(sheet, :both, method)
    == (riddles[..riddles.size - 2] + key[1..]).join("\n") + "\n"
}
