// Checks the printed follow-ups, by comparing each sheet with the same one without --ago. What they
// should say is worked out from that sheet's printed answers, with none of the program's code.
import ./follow_ups { YearsAgo }
import ./key_rows { Method }
import ./maker { Level }
import ./paper { Line, Look }
import ./plain_text
import ./printouts { Count, check_footers, text_keys }
import ./svg_sheet
import ./tutor { listed }
import ./worksheets { Part, Recipe }

const question = "How old are they now?"

const periods: List<Text> = [
  "One year", "Two years", "Three years", "Four years", "Five years", "Six years", "Seven years",
  "Eight years", "Nine years", "Ten years",
]

// Returns the question and its answer, given today's, such as "Ben is 18 and Tara is 47."
fn follow_up_by_hand(today: Str, years: Int) -> (Text, Text)? {
  var names = List<Text>(), ages = List<Text>()
  for person in today.trim_suffix(".").replace(" and ", ", ").split_text(", ") {
    [name, "is", digits] = person.words().list() else panic("{person} isn't an age")
    age = digits.to_int() else panic("{digits} isn't a number")
    if age < years { continue }
    names.push(name)
    ages.push("{name} was {age - years}")
  }

  if names.is_empty() { return none }
  period = periods[years - 1]
  verb = if names.size == 1 { "was" } else { "were" }
  ("How old {verb} {listed(names)} {period.lower_ascii()} ago?", "{period} ago, {listed(ages)}.")
}

// Returns what a tutor would write below each line, going by today's answers.
fn written_below(lines: [Text], answers: [Text], years: Int) -> List<Text?> {
  var asked = 0, below = List<Text?>()
  for line in lines {
    if line == question {
      below.push(follow_up_by_hand(answers[asked], years)?.0)
      asked += 1
    } else {
      today = if line.starts_with("Riddle ") { line.cut_text(": ").1 else "" } else { line[..] }
      below.push(if answers.has(today) { follow_up_by_hand(today, years)?.1 } else { none })
    }
  }

  below
}

fn todays_answers(recipe: Recipe) -> List<Text> {
  text_keys(plain_text.render(worksheets.make(recipe), :key, :elimination)).map(key => key.answer)
}

test "in text, --ago adds just the follow-ups, their answers and the footer's option" (
  seed: u64,
  count: Count,
  level: Level?,
  years: YearsAgo,
  part: Part,
  method: Method,
) {
  recipe = Recipe { seed, count, level }
  lines: List<Text> =
    plain_text.render(worksheets.make(recipe), part, method).lines().map(line => "{line}")
  var expected = List<Text>()
  for at, added in written_below(lines, todays_answers(recipe), years) {
    expected.push(lines[at])
    if added is some(line) { expected.push(line) }
  }

  expect plain_text.render(worksheets.make(Recipe { ..recipe, ago: years }), part, method)
    == "{expected.join("\n")} --ago {years}\n"
}

// Heights are left out, since a sheet without --ago doesn't say how far down an added line goes.
fn looks_at_any_height(line: Line) -> List<Look> {
  var looks = line.looks()
  for edit look in looks {
    look.attributes.retain((name, _) => name is not "y" | "y1" | "y2" | "cy")
  }

  looks
}

fn in_body_type(text: Str) -> List<Look> {
  attributes: Map<Text, Text> =
    Map.of_pairs([("x", "0"), ("class", "body"), ("text-anchor", "start")])
  [Look { tag: "text", text, attributes }]
}

test "in the SVG, --ago adds the same lines, in the type of the first question" (
  seed: u64,
  count: Count,
  level: Level?,
  years: YearsAgo,
  part: Part,
  method: Method,
) {
  recipe = Recipe { seed, count, level }
  lines = paper.pages_of(svg_sheet.render(worksheets.make(recipe), part, method))
    .flat_map(page => page.body)
  var expected = List<List<Look>>()
  for at, added in written_below(lines.map(line => line.text()), todays_answers(recipe), years) {
    looks = looks_at_any_height(lines[at])
    if lines[at].text() == question { expect looks == in_body_type(question) }
    expected.push(looks)
    if added is some(line) { expected.push(in_body_type(line)) }
  }

  sheet = worksheets.make(Recipe { ..recipe, ago: years })
  pages = paper.pages_of(svg_sheet.render(sheet, part, method))
  expect pages.flat_map(page => page.body).map(looks_at_any_height) == expected
  check_footers(pages, Recipe { ..recipe, ago: years })
}
