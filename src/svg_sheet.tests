import random
import ./algebra { Sides }
import ./follow_ups { FollowUp, YearsAgo }
import ./maker
import ./paper
import ./samples

test "each riddle takes a third of a page, and each block of its key fits on one" (
  seed: u64,
  level: maker.Level,
  ago: YearsAgo?,
  method: Method,
) {
  var rng = random.new(seed)
  riddle = maker.make(edit rng, level)
  exercise = Exercise { riddle, follow_up: FollowUp.of(riddle.family, ago) }
  expect riddle_block(1, exercise).height == 320.0
  expect key_blocks(1, exercise, method).all(block => block.height <= pages.body_height)
}

test "the riddles' pages give nothing away" {
  sheet = worksheets.make(worksheets.Recipe { seed: 5, count: 4, level: none })
  riddles = render(sheet, :riddles, :elimination)
  key = render(sheet, :key, :elimination)
  expect riddles.contains("Page 2 of 2") and not riddles.contains("Solution")
  for exercise in sheet.exercises {
    answer = english.answer(exercise.riddle.family)
    expect key.contains(answer) and not riddles.contains(answer)
  }
}

test "a wide row moves left, to stay inside the margin and clear of its reason" {
  (left, right) = ("40 + 12((1032 − 13T − 11E)/12) − 2E", "T + 14((1032 − 13T − 11E)/12) − 3E")
  wide = "{left} = {right}"
  rows = [
    Row { reason: "Put (10) in (11)", equation: Sides { left, right }, label: "(12)" },
    Row { reason: "Solve (12) for T", equation: Sides { left: "T", right: "14" }, label: "(13)" },
  ]

  body = rows_block(samples.family_aged([14, 40, 9, 0]), rows)
  svg = pages.document("", [Page { title: "Title", subtitle: "Subtitle", aside: "", body }], "")
  [first, second] = paper.pages_of(svg)[0].body else panic("there should be two rows")
  [reason, label, equation] = first.cells else panic("{first.text()} isn't a row")
  expect equation.text == wide and equation.x() + drawing.text_width(wide, :math) < 682.1
  expect reason.x() + drawing.text_width(reason.text, :caption)
    < label.x() - drawing.text_width(label.text, :note)
  expect label.x() < equation.x()
  expect second.cells.map(cell => cell.x()) == [20.0, 318.0, 328.0]
}

test "the widest follow-up and its answer each fit on one line" {
  var rng = random.new(1), members = List<families.Member>()
  for _ in 0..500 { members.append(families.invent(edit rng, 4).members) }
  widest = members.max_by(member => drawing.text_width(member.name, :body)) else panic("nobody")
  family = Family { members: List.filled(4, widest), ages: [95; 4], outing: "" }
  follow_up = FollowUp.of(family, each(1..=10)) else panic("no follow-up")
  expect drawing.text_width(english.follow_up_question(family, follow_up), :body) <= drawing.width
  expect drawing.text_width(english.follow_up_answer(family, follow_up), :body) <= drawing.width
}
