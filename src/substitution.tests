import ./samples { at, family_aged, maya, tom }

// Returns t times Tom's age, plus m times Maya's, plus a number.
fn side(t: Int, m: Int, constant: Int) -> Linear { Linear { terms: [t, m, 0, 0], constant } }

fn step(reason: Reason, left: Linear, right: Linear) -> Step {
  Step { reason, equation: Equation { left, right } }
}

test "a letter that's already alone is put in without being solved for" {
  // M = 3T + 9 and M = T + 35
  riddle = Riddle.of(family_aged([13, 48, 0, 0]), [
    :compare(at(maya), :times(3), at(tom, :ahead(3))),
    :compare(at(maya), :older(35), at(tom)),
  ])

  first = Choice { line: 0, person: maya }
  expect solve(riddle)[2..] == [
    step(:put(first, 1, 1), side(3, 0, 9), side(1, 0, 35)),
    step(:solve(Choice { line: 2, person: tom }, 2), side(1, 0, 0), number(13)),
    step(:put_ages(first), side(0, 1, 0), number(48)),
  ]
}

test "a fraction is only taken if there's no other way, and is cleared by the least number" {
  // M = 8T − 4M and 2T + 3M = 68
  givens: List<Step> = [
    step(:given, side(0, 1, 0), side(8, -4, 0)),
    step(:given, side(2, 3, 0), number(68)),
  ]
  var working = Working { ages: [10, 16, 0, 0], size: 2, steps: givens }
  working.work_out([0, 1], [tom, maya])

  solved = Choice { line: 2, person: tom }
  expect working.steps[2..] == [
    step(:solve(Choice { line: 0, person: tom }, 1), side(8, 0, 0), side(0, 5, 0)),
    step(:put(solved, 1, 4), side(0, 17, 0), number(272)),
    step(:solve(Choice { line: 3, person: maya }, 17), side(0, 1, 0), number(16)),
    step(:put_ages(solved), side(1, 0, 0), number(10)),
  ]
}
