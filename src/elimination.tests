// Returns the equation ax + by = total.
fn pair(a: Int, b: Int, total: Int) -> Linear { Linear { terms: [a, b, 0, 0], constant: -total } }

test "it eliminates, divides and puts in an age" {
  solution = solve([pair(1, -2, 12), pair(2, 3, 122)]) else panic("no solution")
  expect solution.ages == [40, 14, 0, 0]
  expect solution.steps[2..] == [
    Step { reason: :multiply(0, 2), equation: pair(2, -4, 24) },
    Step { reason: :subtract(1, 2), equation: pair(0, 7, 98) },
    Step { reason: :divide(3, 7), equation: pair(0, 1, 14) },
    Step { reason: :put_ages(0), equation: pair(1, 0, 40) },
  ]
}

test "an age that's given is put in, and not eliminated" {
  solution = solve([pair(0, 1, 14), pair(1, -2, 12)]) else panic("no solution")
  expect solution.steps[2..] == [Step { reason: :put_ages(1), equation: pair(1, 0, 40) }]
}

test "there's no solution unless there's just one, in positive whole numbers" {
  expect solve([pair(1, -2, 12), pair(2, -4, 24)]) is none  // many
  expect solve([pair(1, -2, 12), pair(1, -2, 13)]) is none  // a contradiction
  expect solve([pair(1, 1, 10), pair(1, -1, 3)]) is none    // halves
  expect solve([pair(1, 1, 10), pair(1, -1, 12)]) is none   // negative
  expect solve([pair(1, 1, 10), pair(1, -1, 10)]) is none   // zero
}

type Term = Int where -4 <= it <= 4
type Age = Int where 1 <= it <= 99

test "it solves three equations exactly when their determinant isn't zero" (
  rows: [[Term; 3]; 3],
  ages: [Age; 3],
) {
  givens = rows.map(row => Linear {
    terms: [row[0], row[1], row[2], 0],
    constant: -(row[0] * ages[0] + row[1] * ages[1] + row[2] * ages[2]),
  })

  [a, b, c] = rows
  determinant = a[0] * (b[1] * c[2] - b[2] * c[1])
    - a[1] * (b[0] * c[2] - b[2] * c[0])
    + a[2] * (b[0] * c[1] - b[1] * c[0])

  expected: Ages? = if determinant == 0 { none } else { [ages[0], ages[1], ages[2], 0] }
  expect solve(givens)?.ages == expected
}
