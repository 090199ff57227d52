// A calculator for what's printed, which takes its letters' values from `values`.
type Calculator { chars: List<Char>, values: Map<Char, Int>, at: Size = 0 }

fn Calculator.skip(edit self, wanted: Char) -> Bool {
  if @chars.get(@at) != wanted { return false }
  @at += 1
  true
}

fn Calculator.factor(edit self) -> Int? {
  if @skip('(') {
    inner = @sum()
    return if @skip(')') { inner } else { panic("a bracket isn't closed") }
  }

  if @values.get(try @chars.get(@at)) is some(value) {
    @at += 1
    return value
  }

  var number: Int? = none
  while @chars.get(@at)?.to_digit(10) is some(digit) {
    number = 10 * (number else 0) + digit
    @at += 1
  }

  number
}

fn Calculator.term(edit self) -> Int {
  var result = @factor() else panic("a term is missing")
  loop {
    _ = @skip('×')
    result *= @factor() else return result
  }
}

fn Calculator.sum(edit self) -> Int {
  var total = @term()
  loop {
    if @skip('+') { total += @term() } else if @skip('−') { total -= @term() } else { return total }
  }
}

// Returns the left side minus the right, with a fraction multiplied out.
pub fn error_of(equation: Str, values: Map<Char, Int>) -> Int {
  var calculator = Calculator { chars: equation.replace(" ", "").char_list(), values }
  left = calculator.sum()
  if not calculator.skip('=') { panic("no equals sign in {equation}") }
  right = calculator.sum()
  parts = if calculator.skip('/') { calculator.term() } else { 1 }
  if calculator.at != calculator.chars.size { panic("can't read {equation}") }
  parts * left - right
}

pub fn value_of(expression: Str, values: Map<Char, Int>) -> Int {
  error_of("{expression} = 0", values)
}

test "the calculator follows brackets, products and fractions" {
  values = Map.of_pairs([(Char('M'), 40), (Char('T'), 14)])
  expect value_of("2(T − (M − 3 × 12)) + 2M", values) == 100
  expect error_of("T + 6 = M/2", values) == 0 and error_of("T + 7 = M/2", values) == 2
}
