// Checks the printed follow-ups, by comparing each sheet with the same one without --ago. What they
// should say is worked out from that sheet's printed answers, with none of the program's code.
import ./follow_ups { YearsAgo }
import ./key_rows { Method }
import ./maker { Level }
import ./paper { Line }
import ./plain_text
import ./svg_sheet
import ./worksheets { Part, Recipe }

type Count = Int where 1 <= it <= 4

const question = "How old are they now?"

const periods: List<Text> = [
  "One year", "Two years", "Three years", "Four years", "Five years", "Six years", "Seven years",
  "Eight years", "Nine years", "Ten years",
]

fn listed(items: [Text]) -> Text {
  match items {
    [only] => only
    [first, second] => "{first} and {second}"
    else => "{items[0]}, {listed(items[1..])}"
  }
}

// Returns the question and its answer, given today's, such as "Ben is 18 and Tara is 47."
fn follow_up_by_hand(today: Str, years: Int) -> (Text, Text)? {
  var names = List<Text>(), ages = List<Text>()
  for person in today.trim_suffix(".").replace(" and ", ", ").split_text(", ") {
    [name, "is", digits] = person.words().list() else panic("{person} isn't an age")
    age = digits.to_int() else panic("{digits} isn't a number")
    if age < years { continue }
    names.push(name)
    ages.push("{name} was {age - years}")
  }

  if names.is_empty() { return none }
  period = periods[years - 1]
  verb = if names.size == 1 { "was" } else { "were" }
  ("How old {verb} {listed(names)} {period.lower_ascii()} ago?", "{period} ago, {listed(ages)}.")
}

// Returns what a tutor would write below each line, going by today's answers.
fn written_below(lines: [Text], answers: [Text], years: Int) -> List<Text?> {
  var asked = 0, below = List<Text?>()
  for line in lines {
    if line == question {
      below.push(follow_up_by_hand(answers[asked], years)?.0)
      asked += 1
    } else {
      today = if line.starts_with("Riddle ") { line.cut_text(": ").1 else "" } else { line[..] }
      below.push(if answers.has(today) { follow_up_by_hand(today, years)?.1 } else { none })
    }
  }

  below
}

fn printed_answers(recipe: Recipe) -> List<Text> {
  paragraphs = plain_text.render(worksheets.make(recipe), :key, :elimination)
    .split_text("\n\n")
    .map(p => "{p}")
  paragraphs[1..paragraphs.size - 1].map(paragraph => "{paragraph.lines()[1]}")
}

test "in text, --ago adds just the follow-ups, their answers and the footer's option" (
  seed: u64,
  count: Count,
  level: Level?,
  years: YearsAgo,
  part: Part,
  method: Method,
) {
  recipe = Recipe { seed, count, level }
  lines: List<Text> =
    plain_text.render(worksheets.make(recipe), part, method).lines().map(line => "{line}")
  var expected = List<Text>()
  for at, added in written_below(lines, printed_answers(recipe), years) {
    expected.push(lines[at])
    if added is some(line) { expected.push(line) }
  }

  expect plain_text.render(worksheets.make(Recipe { ..recipe, ago: years }), part, method)
    == "{expected.join("\n")} --ago {years}\n"
}

// Returns all that's drawn on a line, apart from how far down the page it is.
fn look_of(line: Line) -> List<(Text, Text, Map<Text, Text>)> {
  (line.cells + line.shapes).map(mark => {
    var attributes = mark.attributes
    attributes.retain((name, _) => name is not "y" | "y1" | "y2" | "cy")
    (mark.tag, mark.text, attributes)
  })
}

test "in the SVG, --ago adds the same lines, in the type of the first question" (
  seed: u64,
  count: Count,
  level: Level?,
  years: YearsAgo,
  part: Part,
  method: Method,
) {
  recipe = Recipe { seed, count, level }
  lines = paper.pages_of(svg_sheet.render(worksheets.make(recipe), part, method))
    .flat_map(page => page.body)
  body_type: Map<Text, Text> =
    Map.of_pairs([("x", "0"), ("class", "body"), ("text-anchor", "start")])
  var expected = List<List<(Text, Text, Map<Text, Text>)>>()
  for at, added in written_below(lines.map(line => line.text()), printed_answers(recipe), years) {
    expected.push(look_of(lines[at]))
    if lines[at].text() == question { expect look_of(lines[at]) == [("text", question, body_type)] }
    if added is some(line) { expected.push([("text", line, body_type)]) }
  }

  sheet = worksheets.make(Recipe { ..recipe, ago: years })
  pages = paper.pages_of(svg_sheet.render(sheet, part, method))
  expect pages.flat_map(page => page.body).map(look_of) == expected

  level_option = level.map(chosen => " --level {chosen.name}") else ""
  options = "--seed {seed} --count {count}{level_option} --ago {years}"
  for at, page in pages {
    expect page.footer == "Made with {options} Page {at + 1} of {pages.size}"
  }
}
