import ./samples { at, eva, family_aged, maya, tom }

fn of_two(statement: Statement) -> Text { sentence(family_aged([14, 40, 0, 0]), statement) }
fn of_three(statement: Statement) -> Text { sentence(family_aged([14, 40, 9, 0]), statement) }

test "the spec's example" {
  expect of_two(:compare(at(maya), :times(2), at(tom, :ahead(6))))
    == "Maya is twice as old as her son will be in six years."
}

test "past, present and future" {
  expect of_two(:compare(at(tom), :older(-26), at(maya)))
    == "Tom is 26 years younger than his mother."
  expect of_two(:compare(at(tom, :ago(1)), :fraction(3), at(maya, :ago(1))))
    == "One year ago, Tom was a third as old as his mother was then."
  expect of_two(:compare(at(tom, :ahead(10)), :times(4), at(tom, :ago(8))))
    == "In ten years, Tom will be four times as old as he was eight years ago."
  expect of_three(:compare(at(eva, :ahead(6)), :older(1), at(tom)))
    == "In six years, Eva will be one year older than her brother is now."
  expect of_two(:total(tom, maya, :ahead(3), 60)) == "In three years, their ages will add up to 60."
  expect of_three(:total(tom, maya, :ago(2), 50))
    == "Two years ago, Tom’s and Maya’s ages added up to 50."
}

test "times that someone's age sets" {
  expect of_two(:aged(at(maya, :when(:past, tom, :age(0))), 26))
    == "When Tom was born, Maya was 26."
  expect of_two(:aged(at(maya, :when(:future, tom, :multiple(1, maya))), 66))
    == "When Tom is as old as Maya is now, she will be 66."
}

test "a pronoun is only used where it can mean one person" {
  expect of_three(:compare(at(maya), :times(2), at(eva, :when(:future, maya, :age(51)))))
    == "Maya is twice as old as Eva will be when Maya is 51."
  expect of_three(:compare(at(maya), :times(2), at(tom, :when(:future, maya, :age(46)))))
    == "Maya is twice as old as Tom will be when she is 46."
  expect of_three(:aged(at(maya, :when(:future, eva, :multiple(2, eva))), 49))
    == "When Eva is twice as old as she is now, Maya will be 49."
}

test "a mother of two sons names the one that she's compared with" {
  var family = family_aged([14, 40, 9, 0])
  family.members[eva] = families.Member { name: "Ben", gender: :male, role: :sibling }
  expect sentence(family, :compare(at(maya), :older(26), at(tom)))
    == "Maya is 26 years older than Tom."
}

test "the introduction and the answer" {
  family = family_aged([14, 40, 9, 0])
  expect introduction(family) == "Tom is at the zoo with his mother Maya and his sister Eva."
  expect answer(family) == "Tom is 14, Maya is 40 and Eva is 9."
}

test "a follow-up and its answer" {
  family = family_aged([6, 40, 9, 0])
  (years_ago, asked, answered) = each(
    (
      1,
      "How old were Tom, Maya and Eva one year ago?",
      "One year ago, Tom was 5, Maya was 39 and Eva was 8.",
    ),
    (9, "How old were Maya and Eva nine years ago?", "Nine years ago, Maya was 31 and Eva was 0."),
    (10, "How old was Maya ten years ago?", "Ten years ago, Maya was 30."),
  )

  follow_up = FollowUp.of(family, years_ago) else panic("no follow-up")
  expect follow_up_question(family, follow_up) == asked
  expect follow_up_answer(family, follow_up) == answered
}
