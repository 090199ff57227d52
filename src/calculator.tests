// This is never reduced, so the same expression always gives the same `bottom`.
pub data Fraction { top: Int, bottom: Int = 1 }

fn Fraction.plus(self, sign: Int, other: Fraction) -> Fraction {
  Fraction { top: @top * other.bottom + sign * other.top * @bottom, bottom: @bottom * other.bottom }
}

// A calculator for what's printed, which takes its letters' values from `values`.
type Calculator { chars: List<Char>, values: Map<Char, Int>, at: Size = 0 }

fn Calculator.skip(edit self, wanted: Char) -> Bool {
  if @chars.get(@at) != wanted { return false }
  @at += 1
  true
}

fn Calculator.factor(edit self) -> Fraction? {
  if @skip('(') {
    inner = @sum()
    return if @skip(')') { inner } else { panic("a bracket isn't closed") }
  }

  if @values.get(try @chars.get(@at)) is some(value) {
    @at += 1
    return Fraction { top: value }
  }

  var number: Int? = none
  while @chars.get(@at)?.to_digit(10) is some(digit) {
    number = 10 * (number else 0) + digit
    @at += 1
  }

  Fraction { top: try number }
}

fn Calculator.term(edit self) -> Fraction {
  var result = @factor() else panic("a term is missing")
  loop {
    divides = @skip('/')
    _ = @skip('×')
    next = @factor() else return result
    (top, bottom) = if divides { (next.bottom, next.top) } else { (next.top, next.bottom) }
    result = Fraction { top: result.top * top, bottom: result.bottom * bottom }
  }
}

fn Calculator.sum(edit self) -> Fraction {
  var total = @term()
  loop {
    sign = if @skip('+') { 1 } else if @skip('−') { -1 } else { return total }
    total = total.plus(sign, @term())
  }
}

// Gives each letter the age that's in the same position.
pub fn letter_values(letters: [Char], ages: [Int]) -> Map<Char, Int> {
  Map.of_pairs(List.filled_by(ages.size, at => (letters[at], ages[at])))
}

pub fn fraction_of(expression: Str, values: Map<Char, Int>) -> Fraction {
  var calculator = Calculator { chars: expression.replace(" ", "").char_list(), values }
  result = calculator.sum()
  if calculator.at != calculator.chars.size { panic("can't read {expression}") }
  result
}

// Returns the left side minus the right, with any fractions multiplied out.
pub fn error_of(equation: Str, values: Map<Char, Int>) -> Int {
  (left, some(right)) = equation.cut('=') else panic("no equals sign in {equation}")
  fraction_of(left, values).plus(-1, fraction_of(right, values)).top
}

pub fn value_of(expression: Str, values: Map<Char, Int>) -> Int {
  error_of("{expression} = 0", values)
}

test "the calculator follows brackets, products and fractions" {
  values = Map.of_pairs([(Char('M'), 40), (Char('T'), 14)])
  expect value_of("2(T − (M − 3 × 12)) + 2M", values) == 100
  expect error_of("T + 6 = M/2", values) == 0 and error_of("T + 7 = M/2", values) == 2
  expect fraction_of("1 + 2 × 5M/8 − 3((M − T)/4)", values) == Fraction { top: 1008, bottom: 32 }
}
