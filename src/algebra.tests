import random
import ./maker
import ./samples { at, family_aged, maya, tom }

fn all_rows(riddle: Riddle) -> List<Row> {
  List.filled_by(riddle.clues.size, line => clue_rows(riddle, line)).join([])
    + solution_rows(riddle)
}

test "a whole solution" {
  riddle = Riddle.of(family_aged([14, 40, 0, 0]), [
    :compare(at(tom, :ahead(6)), :fraction(2), at(maya)),
    :aged(at(maya, :when(:future, tom, :multiple(1, maya))), 66),
  ])

  expect definitions(riddle.family) == "Let T and M be the ages of Tom and Maya today."
  expect all_rows(riddle).map(row => copy "{row.reason} | {row.equation} {row.label}".trim()) == [
    "Clue 1 | T + 6 = M/2",
    "Multiply by 2 | 2T + 12 = M",
    "Collect terms | M − 2T = 12 (1)",
    "Clue 2: “when” is in (M − T) years | M + (M − T) = 66",
    "Simplify | 2M − T = 66 (2)",
    "Multiply (2) by 2 | 4M − 2T = 132 (3)",
    "Subtract (1) from (3) | 3M = 120 (4)",
    "Divide (4) by 3 | M = 40 (5)",
    "Put M = 40 in (1) | 40 − 2T = 12, so 2T = 28 (6)",
    "Divide (6) by 2 | T = 14 (7)",
  ]
}

test "a clue that's already simple has one row" {
  riddle = Riddle.of(family_aged([14, 40, 0, 0]), [
    :total(maya, tom, :now, 54),
    :compare(at(maya), :times(2), at(tom, :ahead(6))),
  ])

  expect clue_rows(riddle, 0) == [Row { reason: "Clue 1", equation: "M + T = 54", label: "(1)" }]
}

// A calculator for what's printed, which takes its letters' values from `values`.
type Calculator { chars: List<Char>, values: Map<Char, Int>, at: Size = 0 }

fn Calculator.skip(edit self, wanted: Char) -> Bool {
  if @chars.get(@at) != wanted { return false }
  @at += 1
  true
}

fn Calculator.factor(edit self) -> Int? {
  if @skip('(') {
    inner = @sum()
    return if @skip(')') { inner } else { panic("a bracket isn't closed") }
  }

  if @values.get(try @chars.get(@at)) is some(value) {
    @at += 1
    return value
  }

  var number: Int? = none
  while @chars.get(@at)?.to_digit(10) is some(digit) {
    number = 10 * (number else 0) + digit
    @at += 1
  }

  number
}

fn Calculator.term(edit self) -> Int {
  var result = @factor() else panic("a term is missing")
  loop {
    _ = @skip('×')
    result *= @factor() else return result
  }
}

fn Calculator.sum(edit self) -> Int {
  var total = @term()
  loop {
    if @skip('+') { total += @term() } else if @skip('−') { total -= @term() } else { return total }
  }
}

// Returns the left side minus the right, with a fraction multiplied out.
fn error_of(equation: Str, values: Map<Char, Int>) -> Int {
  var calculator = Calculator { chars: equation.replace(" ", "").char_list(), values }
  left = calculator.sum()
  if not calculator.skip('=') { panic("no equals sign in {equation}") }
  right = calculator.sum()
  parts = if calculator.skip('/') { calculator.term() } else { 1 }
  if calculator.at != calculator.chars.size { panic("can't read {equation}") }
  parts * left - right
}

// Returns what each person's age counts for in a printed equation, which has to be true.
fn terms_of(equation: Str, family: Family) -> List<Int> {
  letters = family.members.map(member => Char(member.name[0]))
  values = Map.of_pairs(List.filled_by(letters.size, at => (letters[at], family.ages[at])))
  if error_of(equation, values) != 0 { panic("{equation} is false") }
  letters.map(letter => {
    var changed = copy values
    changed.increment(letter)
    error_of(equation, changed)
  })
}

fn mix(a: Int, first: [Int], b: Int, second: [Int]) -> List<Int> {
  List.filled_by(first.size, at => a * first[at] + b * second[at])
}

fn scaled(factor: Int, terms: [Int]) -> List<Int> { terms.map(term => factor * term) }

test "each printed equation is true, and follows as its reason says" (
  seed: u64,
  level: maker.Level,
) {
  var rng = random.new(seed)
  riddle = maker.make(edit rng, level)
  family = riddle.family
  var numbered = Map<Text, List<Int>>(), previous = List<Int>(), found = Set<Text>()
  for row in all_rows(riddle) {
    (first, after) = row.equation.cut_text(", so ")
    terms = terms_of(after else first, family)
    match row.reason.replace(":", "").words().list() {
      ["Clue", number, ..] => {
        clue = riddle.clues[(number.to_int() else 0) - 1]
        expect terms == equations.equation(clue).terms[..family.members.size]
      }
      ["Simplify"] | ["Multiply", "by", _] => expect terms == previous
      ["Collect", "terms"] => expect terms == previous or terms == scaled(-1, previous)
      ["Multiply", a, "by", n] => expect terms == scaled(n.to_int() else 0, numbered[a])
      ["Divide", a, "by", n] => expect scaled(n.to_int() else 0, terms) == numbered[a]
      ["Add", a, "and", b] => expect terms == mix(1, numbered[a], 1, numbered[b])
      ["Subtract", b, "from", a] => expect terms == mix(1, numbered[a], -1, numbered[b])
      ["Put", .., a] => {
        var left = copy numbered[a]
        for person, member in family.members {
          value = "{member.initial()} = {family.ages[person]}"
          if row.reason.contains(value) {
            expect found.has(value)
            left[person] = 0
          }
        }

        expect terms_of(first, family) == left
        expect terms == left or terms == scaled(-1, left)
      }
      else => panic("unknown reason {row.reason}")
    }

    found.add(after else first)
    if row.label != "" { numbered[row.label] = terms }
    previous = terms
  }

  for person, member in family.members {
    expect found.has("{member.initial()} = {family.ages[person]}")
  }
}
