// When a clue is needed, in hand-made riddles and then in the command's own. The model student also
// checks this of generated riddles, in printed.tests and maker.tests.
import server/scenarios { run_command }
import ./main { with_tool }
import ./riddles { Riddle }
import ./samples { at, family_aged, maya, tom }
import ./sheets { expect_sheet }

test "the neighbors are the nearest whole solutions" {
  rows = [Linear { terms: [2, -4, 0, 0] }, Linear { terms: [0, 3, -9, 0] }]
  expect neighbors(rows, [12, 6, 2, 0]) == [[18, 9, 3, 0], [6, 3, 1, 0]]
}

test "a clue is redundant if whole numbers alone make it follow" {
  // Of the ages that add up to 2, only 1 and 1 are positive.
  clues: List<Statement> = [:total(tom, maya, :now, 2), :compare(at(tom), :times(1), at(maya))]
  var twins = family_aged([1, 1, 0, 0])
  twins.members[maya].role = :sibling
  expect Riddle.of(twins, clues) fails :redundant
}

test "a clue is redundant if births and tenses make it follow" {
  // Tom was born by 14 years ago and isn't 15 yet, so the second clue is enough by itself.
  both: Statement =
    :compare(at(tom, :ago(14)), :older(-41), at(maya, :when(:future, tom, :age(15))))
  expect both.holds([14, 40, 0, 0])
  expect Riddle.of(family_aged([14, 40, 0, 0]), [
    :total(tom, maya, :now, 54),
    both,
  ]) fails :redundant
}

test "a clue is redundant if the only other answer has a grandmother younger than her grandchild" {
  members: List<Member> = [
    Member { name: "Vera", gender: :female, role: :child },
    Member { name: "Leila", gender: :female, role: :grandparent },
    Member { name: "Yusuf", gender: :male, role: :sibling },
  ]

  // Without the second clue, the only other ages that fit are 19, 15 and 10.
  earlier = statements.Time.when(:past, 0, :multiple(1, 2))
  expect Riddle.of(Family { members, ages: [18, 75, 15, 0], outing: "at the zoo" }, [
    :compare(at(1, earlier), :times(6), at(2, earlier)),
    :compare(at(2, :ago(6)), :fraction(2), at(0)),
    :total(2, 0, :when(:future, 0, :multiple(3, 0)), 105),
  ]) fails :redundant
}

test "no clue is printed just to rule out a grandparent older than neither parent" with scenarios {
  with_tool(() => {
    (seed, needless) = each(
      // This only rules out such ages as a mother of 62, a father of 60 and a grandmother of 43.
      (1833, "Sofia is two years younger than Diego will be when Ben is twice as old as she"),
      // This only rules out a father of 30, a mother of 25 and a grandfather of 25.
      (63853, "Nadia is half as old as she will be in ten years."),
    )

    text = run_command("--seed {seed} --count 1 --level hard --format text").stdout
    expect text.contains("Riddle 1\n") and not text.contains(needless)
  })
}

test "a riddle stays if a second answer has a grandmother older than just one parent"
    with scenarios {
  expect_sheet(
    "grandmother_older_than_one_parent.txt",
    "--seed 287272 --count 1 --level hard --format text",
  )
}

test "a riddle stays if a second answer has a grandmother no older than the only parent"
    with scenarios {
  expect_sheet(
    "grandmother_with_only_parent.txt",
    "--seed 1500 --count 1 --level hard --format text",
  )
}

test "a riddle with both parents and no grandparent stays" with scenarios {
  expect_sheet(
    "parents_with_no_grandparent.txt",
    "--seed 33898 --count 1 --level hard --format text",
  )
}
