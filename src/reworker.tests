// A model of a tutor who reworks a printed key by substitution, following the rules in NOTES.md.
// It shares no code with the program, and does its algebra by trying numbers in what's printed.
import ./calculator { error_of, fraction_of, letter_values }
import ./student { Question }
import ./tutor { Key, Row, listed }

// What each letter counts for in a side, and then its number.
type Terms = List<Int>

// An equation's number, and a position in the "Let" line.
data Pick { number: Int, person: Int }

type Reworker {
  letters: List<Char>,
  rows: List<Row> = [],
  numbered: Map<Int, (Text, Text)> = Map(),  // each equation's sides
}

// Returns the terms of `factor` times the expression, unless they have a fraction.
fn Reworker.terms(self, expression: Str, factor: Int = 1) -> Terms? {
  size = @letters.size
  at_zero = fraction_of(expression, letter_values(@letters, List.filled(size, 0)))
  tops = List.filled_by(size, person => {
    ages = List.filled_by(size, at => if at == person { 1 } else { 0 })
    fraction_of(expression, letter_values(@letters, ages)).top - at_zero.top
  }) + [at_zero.top]

  if tops.any(top => factor * top % at_zero.bottom != 0) { return none }
  tops.map(top => factor * top / at_zero.bottom)
}

// Returns the least number that clears the expressions' fractions, and what they come to then.
fn Reworker.cleared(self, expressions: [Text]) -> (Int, List<Text>) {
  var factor = 1
  while expressions.any(expression => @terms(expression, factor) is none) { factor += 1 }
  (factor, expressions.filter_map(expression => @written(try @terms(expression, factor))))
}

fn Reworker.written(self, terms: Terms) -> Text {
  var added = List<Text>(), taken = ""
  for at, term in terms {
    letter = @letters.get(at).map(char => "{char}") else ""
    word = if term.abs() == 1 and letter != "" { letter } else { "{term.abs()}{letter}" }
    if term > 0 { added.push(word) } else if term < 0 { taken.add(" − {word}") }
  }

  added.join(" + ") + taken
}

fn Reworker.difference(self, number: Int) -> Terms {
  (left, right) = @numbered[number]
  @terms("{left} − ({right})") else panic("({number}) has a fraction")
}

fn Reworker.is_alone(self, pick: Pick) -> Bool {
  (left, right) = @numbered[pick.number]
  letter = "{@letters[pick.person]}"
  left == letter and not right.contains(letter)
}

fn Reworker.write(edit self, reason: Str, equation: Str) {
  @rows.push(Row { reason, label: "", equation })
}

fn Reworker.number_last_row(edit self) -> Int {
  (number, last) = (@numbered.size + 1, @rows.size - 1)
  @rows[last].label = "({number})"
  conclusion = @rows[last].equation.split_text(", so ").list().last() else panic("an empty row")
  [left, right] = conclusion.split_text(" = ").list() else panic("{conclusion} isn't an equation")
  @numbered[number] = (copy left, copy right)
  number
}

fn is_repeat(first: Str, second: Str) -> Bool {
  first.words().list().sorted() == second.words().list().sorted()
}

fn in_brackets(value: Str) -> Text {
  if value.contains("+") or value.contains("−") { "({value})" } else { value }
}

fn copied(side: Str, letter: Char, value: Str) -> Text {
  if side == "{letter}" { return value }
  var result = ""
  for char in side.chars {
    if char != letter {
      result.push_char(char)
      continue
    }

    follows_number = result.char_list().last()?.is_digit() == true
    if follows_number and in_brackets(value)[0].is_digit() { result.add(" × ") }
    result.add(in_brackets(value))
  }

  result
}

// Keeps the picks that are `wanted`, if there are any.
fn prefer(edit picks: List<Pick>, wanted: fn(Pick) -> Bool) {
  if picks.any(wanted) { picks.retain(wanted) }
}

fn Reworker.choose(self, open: [Int]) -> Pick {
  var picks = List<Pick>()
  for number in open {
    for person in 0..@letters.size {
      if @difference(number)[person] != 0 { picks.push(Pick { number, person }) }
    }
  }

  prefer(edit picks, pick => {
    terms = @difference(pick.number)
    terms.all(term => term % terms[pick.person] == 0)
  })

  for most in 1..=@letters.size {
    prefer(edit picks, pick => {
      @difference(pick.number)[..@letters.size].count(term => term != 0) == most
    })
  }

  prefer(edit picks, pick => @is_alone(pick))
  picks[0]
}

fn Reworker.solve(edit self, pick: Pick) -> Int {
  if @is_alone(pick) { return pick.number }
  (letter, (left, right)) = (@letters[pick.person], @numbered[pick.number])
  own = @difference(pick.number)[pick.person]
  var others = @difference(pick.number).map(term => -own.sign() * term)
  others[pick.person] = 0

  (multiple, rest) = ("{own.abs()}{letter}", @written(others))
  (bottom, tops) = @cleared(["({rest})/{own.abs()}"])
  value = if bottom == 1 { tops[0] } else { "{in_brackets(tops[0])}/{bottom}" }
  is_needed = own.abs() != 1 and not (left == multiple and is_repeat(right, rest))
  first_half = if is_needed { "{multiple} = {rest}, so " } else { "" }
  @write("Solve ({pick.number}) for {letter}", "{first_half}{letter} = {value}")
  @number_last_row()
}

fn Reworker.put(edit self, solved: Pick, number: Int) -> Int {
  (letter, value) = (@letters[solved.person], @numbered[solved.number].1)
  (left, right) = @numbered[number]
  if not "{left}{right}".contains("{letter}") { return number }

  sides: List<Text> = [copied(left, letter, value), copied(right, letter, value)]
  what = if value.bytes.all(byte => byte.is_digit()) {
    "{letter} = {value}"
  } else {
    "({solved.number})"
  }

  @write("Put {what} in ({number})", sides.join(" = "))
  (factor, gathered) = @cleared(sides)
  if not (is_repeat(sides[0], gathered[0]) and is_repeat(sides[1], gathered[1])) {
    @write(if factor == 1 { "Simplify" } else { "Multiply by {factor}" }, gathered.join(" = "))
  }

  @number_last_row()
}

// Uses only the ages that have been found, and not the answer.
fn Reworker.finish(edit self, solved: Pick, edit found: Map<Char, Int>) {
  (letter, right) = (@letters[solved.person], @numbered[solved.number].1)
  var filled_in = right, values = List<Text>()
  for other in @letters.filter(other => right.contains("{other}")) {
    filled_in = copied(filled_in, other, "{found[other]}")
    values.push("{other} = {found[other]}")
  }

  age = fraction_of(filled_in, Map())
  found[letter] = age.top / age.bottom
  if values.is_empty() { return }
  @write(
    "Put {listed(values)} in ({solved.number})",
    "{letter} = {filled_in}, so {letter} = {found[letter]}",
  )
  _ = @number_last_row()
}

// `key` is by elimination. This also checks that each row is true, and that every age is reached.
pub fn rework(question: Question, key: Key) -> Key {
  var work = Reworker { letters: question.names().map(name => Char(name[0])) }, open = List<Int>()
  for row in key.rows {
    if open.size == question.clues.size { break }
    if row.reason != "Collect terms" { work.write(row.reason, row.equation) }
    if row.label != "" { open.push(work.number_last_row()) }
  }

  var solved = List<Pick>(), found = Map<Char, Int>()
  while not open.is_empty() {
    pick = work.choose(open)
    result = Pick { ..pick, number: work.solve(pick) }
    open.retain(number => number != pick.number)
    for edit number in open { number = work.put(result, number) }
    open.sort()
    solved.push(result)
  }

  for pick in reverse solved { work.finish(pick, edit found) }

  answer = letter_values(work.letters, question.solve())
  expect found == answer
  for row in work.rows {
    for equation in row.equation.split_text(", so ") { expect error_of(equation, answer) == 0 }
  }

  Key { ..key, rows: work.rows }
}
