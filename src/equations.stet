// Linear equations in today's ages, and the one that each statement stands for.
import ./statements { Ages, Mention, Person, Statement, Time, is_true, max_people }

// A multiple of each age, plus a constant. As an equation, it says that this comes to zero.
pub data Linear { terms: [Int; max_people] = [0; max_people], constant: Int = 0 }

// A position in a solution's list of steps, by either method.
pub type Line = Size

pub spec fn value(linear: Linear, ages: Ages) -> Int {
  terms = linear.terms
  terms[0] * ages[0]
    + terms[1] * ages[1]
    + terms[2] * ages[2]
    + terms[3] * ages[3]
    + linear.constant
}

// Whether `result` is `a` times `first` plus `b` times `second`, number for number.
pub spec fn is_mix(result: Linear, a: Int, first: Linear, b: Int, second: Linear) -> Bool {
  result.constant == a * first.constant + b * second.constant and every person in 0..max_people {
    result.terms[person] == a * first.terms[person] + b * second.terms[person]
  }
}

pub spec fn is_multiple(result: Linear, factor: Int, source: Linear) -> Bool {
  is_mix(result, factor, source, 0, source)
}

pub fn number(constant: Int) -> Linear { Linear { constant } }

pub fn age_of(person: Person) -> Linear {
  claim every ages: Ages { value(result, ages) == ages[person] }

  var terms = [0; max_people]
  terms[person] = 1
  Linear { terms }
}

// Returns this plus `factor` times `other`.
pub fn Linear.plus(self, other: Linear, factor: Int = 1) -> Linear {
  claim every ages: Ages {
    value(result, ages) == value(self, ages) + factor * value(other, ages)
  }

  claim is_mix(result, 1, self, factor, other)

  var sum = self
  for person in 0..max_people { sum.terms[person] += factor * other.terms[person] }
  sum.constant += factor * other.constant
  sum
}

pub fn Linear.minus(self, other: Linear) -> Linear { @plus(other, -1) }

pub fn Linear.times(self, factor: Int) -> Linear { number(0).plus(self, factor) }

// Returns the largest number that divides all of its numbers, or 0 if they're all 0.
pub fn Linear.common_factor(self) -> Int {
  var factor = @constant.abs()
  for term in @terms { factor = factor.gcd(term) }
  factor
}

pub fn Linear.divided(self, divisor: Int) -> Linear {
  require divisor > 0, @constant % divisor == 0
  require every person in 0..max_people { @terms[person] % divisor == 0 }

  claim every ages: Ages { divisor * value(result, ages) == value(self, ages) }
  claim is_multiple(self, divisor, result)

  var quotient = self
  for person in 0..max_people { quotient.terms[person] /= divisor }
  quotient.constant /= divisor
  quotient
}

// Returns the people whose ages it depends on.
pub fn Linear.unknowns(self) -> List<Person> {
  claim every person in 0..max_people { result.has(person) == (@terms[person] != 0) }

  var people = List<Person>()
  for person in 0..max_people {
    if @terms[person] != 0 { people.push(person) }
  }

  people
}

// Returns the years from today until `time`.
pub fn offset_of(time: Time) -> Linear {
  claim every ages: Ages { value(result, ages) == statements.years_until(time, ages) }

  match time {
    :now => number(0)
    :ago(years) => number(-years)
    :ahead(years) => number(years)
    :when(_, person, :age(years)) => number(years).minus(age_of(person))
    :when(_, person, :multiple(factor, other)) => age_of(other).times(factor).minus(age_of(person))
  }
}

pub fn age_in(mention: Mention) -> Linear {
  claim every ages: Ages {
    value(result, ages) == statements.age_at(mention.person, mention.time, ages)
  }

  age_of(mention.person).plus(offset_of(mention.time))
}

// Returns the two sides of the statement's equation, with any fraction multiplied out.
pub fn sides(statement: Statement) -> (Linear, Linear) {
  claim every person in 0..max_people {
    if statements.names_only(statement, person) {
      result.0.terms[person] == 0 and result.1.terms[person] == 0
    }
  }

  claim every ages: Ages {
    is_true(statement, ages) == (value(result.0, ages) == value(result.1, ages))
  }

  match statement {
    :compare(left, :times(factor), right) => (age_in(left), age_in(right).times(factor))
    :compare(left, :fraction(parts), right) => (age_in(left).times(parts), age_in(right))
    :compare(left, :older(years), right) => (age_in(left), age_in(right).plus(number(years)))
    :total(first, second, time, total) =>
      (age_of(first).plus(age_of(second)).plus(offset_of(time), 2), number(total))
    :aged(mention, years) => (age_in(mention), number(years))
  }
}

pub fn equation(statement: Statement) -> Linear {
  claim every ages: Ages { is_true(statement, ages) == (value(result, ages) == 0) }

  (left, right) = sides(statement)
  left.minus(right)
}
