// A model of a tutor, who checks a printed key by elimination against the printed riddle, one row
// at a time. It shares no code with the program.
import ./calculator { error_of, letter_values, value_of }
import ./reader
import ./student { Question }

pub data Row { reason: Text, label: Text, equation: Text }

pub data Key { answer: Text, definitions: Text, rows: List<Row> }

// An equation that's true of the answer is known by its terms: what each age counts for in it.
type Terms = List<Int>

type Tutor {
  question: Question,
  letters: List<Char>,
  ages: List<Int>,
  clues_done: Size = 0,
  numbered: Map<Text, Terms> = Map(),
  found: Set<Text> = Set(),  // the numbered equations, as printed
}

// Returns "a", "a and b" or "a, b and c".
pub fn listed(items: [Text]) -> Text {
  match items {
    [only] => only
    [first, second] => "{first} and {second}"
    else => "{items[0]}, {listed(items[1..])}"
  }
}

fn whole_number(word: Str) -> Int { word.to_int() else panic("{word} isn't a number") }

fn mix(a: Int, first: [Int], b: Int, second: [Int]) -> Terms {
  List.filled_by(first.size, at => a * first[at] + b * second[at])
}

fn scaled(factor: Int, terms: [Int]) -> Terms { terms.map(term => factor * term) }

// Returns the answer with each person in turn a year older.
fn Tutor.near_answers(self) -> List<List<Int>> {
  List.filled_by(@ages.size, person => {
    var ages = copy @ages
    ages[person] += 1
    ages
  })
}

fn Tutor.terms(self, equation: Str) -> Terms {
  if error_of(equation, letter_values(@letters, @ages)) != 0 { panic("{equation} is false") }
  @near_answers().map(ages => error_of(equation, letter_values(@letters, ages)))
}

fn Tutor.stated_age(self, person: Int) -> Text { "{@letters[person]} = {@ages[person]}" }

// The caption has to agree with the sentence for other ages too, and not just for the answer.
fn Tutor.check_when(self, sentence: Str, caption: Str?) {
  years_until = reader.gist_of(@question.introduction, sentence, @ages).clock?.time
  expect (caption is none) == (years_until is none)

  words = caption else return
  is_past = (years_until else 0) < 0
  (start, end) = if is_past { ("“when” is ", " years ago") } else { ("“when” is in ", " years") }
  distance = words.strip_prefix(start)?.strip_suffix(end) else panic("{words} has the wrong tense")
  for ages in [@ages] + @near_answers() {
    expect reader.gist_of(@question.introduction, sentence, ages).clock?.time
      == (if is_past { -1 } else { 1 }) * value_of(distance, letter_values(@letters, ages))
  }
}

// A clue's rows begin with its translation, and only the last of them has a number.
fn Tutor.check_clue(edit self, rows: [Row]) {
  (heading, caption) = rows[0].reason.cut_text(": ")
  expect heading == "Clue {@clues_done + 1}"
  expect @terms(rows[0].equation) == @question.equation(@clues_done).0
  @check_when(@question.clues[@clues_done], caption)

  for at in 1..rows.size {
    (previous, row) = (rows[at - 1], rows[at])
    (before, terms) = (@terms(previous.equation), @terms(row.equation))
    expect previous.label == ""
    if previous.equation.cut('/').1 is some(parts) {
      expect row.reason == "Multiply by {parts}" and terms == before
    } else if row.reason == "Simplify" {
      expect terms == before
    } else {
      expect row.reason == "Collect terms" and (terms == before or terms == scaled(-1, before))
    }
  }

  @clues_done += 1
}

// Only ages that have already been found may be put in.
fn Tutor.check_put_ages(self, reason: Str, source: Terms, filled_in: Str, terms: Terms) {
  var left = copy source
  for value in reason.trim_prefix("Put ").cut_text(" in ").0.replace(" and", ",").split_text(", ") {
    person = @letters.find(Char(value[0])) else panic("{value} is nobody's age")
    expect value == @stated_age(person) and @found.has(value) and left[person] != 0
    left[person] = 0
  }

  expect @terms(filled_in) == left
  expect terms == left or terms == scaled(-1, left)
}

fn Tutor.check_step(self, row: Row) {
  (first, after) = row.equation.cut_text(", so ")
  terms = @terms(after else first)
  expect (after is not none) == row.reason.starts_with("Put ")
  match row.reason.words().list() {
    ["Multiply", a, "by", n] => expect terms == scaled(whole_number(n), @numbered[a])
    ["Divide", a, "by", n] => expect scaled(whole_number(n), terms) == @numbered[a]
    ["Add", a, "and", b] => expect terms == mix(1, @numbered[a], 1, @numbered[b])
    ["Subtract", b, "from", a] => expect terms == mix(1, @numbered[a], -1, @numbered[b])
    ["Put", .., "in", a] => @check_put_ages(row.reason, @numbered[a], first, terms)
    else => panic("unknown reason {row.reason}")
  }
}

// The numbers can't skip, and the limits are those in NOTES.md.
fn Tutor.note_down(edit self, row: Row) {
  equation = row.equation.cut_text(", so ").1 else row.equation
  terms = @terms(equation)
  expect row.label == "({@numbered.size + 1})" and @numbered.size < 18
  expect terms.all(term => term.abs() <= 12)
  expect error_of(equation, letter_values(@letters, scaled(0, @ages))).abs() <= 300
  @numbered[row.label] = terms
  @found.add(equation)
}

pub fn check(question: Question, key: Key) {
  (names, ages) = (question.names(), question.solve())
  letters = names.map(name => Char(name[0]))
  expect key.answer == "{listed(List.filled_by(ages.size, at => "{names[at]} is {ages[at]}"))}."
  expect Set.of(letters).size == names.size
  expect key.definitions
    == "Let {listed(letters.map(letter => "{letter}"))} be the ages of {listed(names)} today."

  var tutor = Tutor { question, letters, ages }, start = 0
  for at, row in key.rows {
    if tutor.clues_done == question.clues.size {
      tutor.check_step(row)
    } else if row.label != "" {
      tutor.check_clue(key.rows[start..at + 1])
      start = at + 1
    } else {
      continue
    }

    tutor.note_down(row)
  }

  expect tutor.clues_done == question.clues.size
  for person in 0..ages.size { expect tutor.found.has(tutor.stated_age(person)) }
}
