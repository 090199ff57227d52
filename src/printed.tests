// Checks what's printed, in both formats, going only by what a student or a tutor would see.
import ./key_rows { Method }
import ./maker { Level }
import ./paper { Look }
import ./plain_text
import ./printouts {
  Count, algebra_start, check_footers, svg_key, svg_key_lines, svg_questions, text_keys,
  text_questions,
}
import ./reworker
import ./ruler
import ./svg_sheet
import ./tutor { Key }
import ./worksheets { Part, Recipe, Worksheet }

test "each printed riddle has one answer, and needs all of its clues" (
  seed: u64,
  count: Count,
  level: Level?,
) {
  sheet = worksheets.make(Recipe { seed, count, level })
  questions = svg_questions(svg_sheet.render(sheet, :riddles, :elimination))
  expect text_questions(plain_text.render(sheet, :riddles, :elimination)) == questions
  expect questions.size == count
  for at, question in questions {
    family = sheet.exercises[at].riddle.family
    expect question.solve() == family.ages[..family.members.size]
    expect question.clues.all(clue => clue.lower_ascii().count("when") <= 1)
  }
}

// A clue that's needless by a narrow margin is rare, so it takes many riddles to meet one.
test "a long sheet of hard riddles needs all of its clues" {
  sheet = worksheets.make(Recipe { seed: 1, count: 2000, level: :hard })
  questions = text_questions(plain_text.render(sheet, :riddles, :elimination))
  expect questions.size == 2000
  for question in questions { _ = question.solve() }
}

test "each printed key has the student's answer, and every step that leads to it" (
  seed: u64,
  count: Count,
  level: Level?,
) {
  sheet = worksheets.make(Recipe { seed, count, level })
  lines = svg_key_lines(svg_sheet.render(sheet, :key, :elimination))
  keys = List.filled_by(lines.size, at => svg_key(at + 1, lines[at], "Solution."))
  expect text_keys(plain_text.render(sheet, :key, :elimination)) == keys
  expect keys.size == count
  for at, question in svg_questions(svg_sheet.render(sheet, :riddles, :elimination)) {
    tutor.check(question, keys[at])
  }
}

// Returns the keys by substitution, once they've been compared with the ones worked by hand.
fn checked_substitution_keys(sheet: Worksheet) -> List<Key> {
  questions = text_questions(plain_text.render(sheet, :riddles, :elimination))
  by_elimination = text_keys(plain_text.render(sheet, :key, :elimination))
  keys = text_keys(plain_text.render(sheet, :key, :substitution))
  expect keys.size == sheet.recipe.count
  for at, key in keys {
    expect key == reworker.rework(questions[at], by_elimination[at])
  }

  keys
}

test "each printed key by substitution is the one that a tutor would work by hand" (
  seed: u64,
  count: Count,
  level: Level?,
) {
  sheet = worksheets.make(Recipe { seed, count, level })
  lines = svg_key_lines(svg_sheet.render(sheet, :key, :substitution))
  expect List.filled_by(lines.size, at => svg_key(at + 1, lines[at], "Solution by substitution."))
    == checked_substitution_keys(sheet)
}

// Fractions, ties and letters that cancel are rare, so it takes many riddles to meet them.
test "a long sheet of hard riddles has the right keys by substitution" {
  set_time_limit(120s)
  _ = checked_substitution_keys(worksheets.make(Recipe { seed: 2, count: 1000, level: :hard }))
}

fn answers_and_bars(svg: Str) -> List<List<Look>> {
  svg_key_lines(svg).flat_map(lines => lines[..algebra_start(lines)].map(line => line.looks()))
}

test "the riddles, answers and bars are the same by either method" (
  seed: u64,
  count: Count,
  level: Level?,
) {
  sheet = worksheets.make(Recipe { seed, count, level })
  expect plain_text.render(sheet, :riddles, :substitution)
    == plain_text.render(sheet, :riddles, :elimination)
  expect svg_sheet.render(sheet, :riddles, :substitution)
    == svg_sheet.render(sheet, :riddles, :elimination)
  expect answers_and_bars(svg_sheet.render(sheet, :key, :substitution))
    == answers_and_bars(svg_sheet.render(sheet, :key, :elimination))
}

test "the bars under each sentence show what it says" (seed: u64, count: Count, level: Level?) {
  sheet = worksheets.make(Recipe { seed, count, level })
  questions = svg_questions(svg_sheet.render(sheet, :riddles, :elimination))
  keys = svg_key_lines(svg_sheet.render(sheet, :key, :elimination))
  expect keys.size == count
  for at, lines in keys { ruler.check(questions[at], lines[1..algebra_start(lines)]) }
}

test "a whole sheet is the riddles' pages and then the key's, each with its footer" (
  seed: u64,
  count: Count,
  level: Level?,
  method: Method,
) {
  sheet = worksheets.make(Recipe { seed, count, level })
  whole = paper.pages_of(svg_sheet.render(sheet, :both, method))
  apart =
    [Part.riddles, Part.key].flat_map(part => paper.pages_of(svg_sheet.render(sheet, part, method)))
  expect whole.size == apart.size

  check_footers(whole, Recipe { seed, count, level })
  for at, page in whole {
    expect page.header == apart[at].header and page.body == apart[at].body
  }

  // In text, the title and the last line aren't repeated.
  riddles = plain_text.render(sheet, :riddles, method).lines().map(line => "{line}")
  key = plain_text.render(sheet, :key, method).lines().map(line => "{line}")
  expect plain_text.render(sheet, :both, method)
    == (riddles[..riddles.size - 2] + key[1..]).join("\n") + "\n"
}
