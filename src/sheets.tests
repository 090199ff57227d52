// Compares the command's whole output with the sheets in sheets/. Tutors remake keys from the
// footer, so if one of these changes, so may a sheet that has already been handed out. The
// sheets that show when a clue is needed are compared in second_answers.tests.
import server/scenarios { CommandResult, run_command }
import ./main { with_tool }

const saved = embed "sheets/"

pub fn expect_sheet(name: Str, options: Str) {
  (_, bytes) = saved.first_where(file => file.0 == name) else panic("there's no sheets/{name}")
  stdout = bytes.utf8() else panic("sheets/{name} isn't UTF-8")
  with_tool(() => { expect run_command(options) == CommandResult { stdout } })
}

// By elimination

test "six riddles that get harder, and their key" with scenarios {
  expect_sheet("elimination_default.txt", "--seed 3 --format text")
}

test "a hard riddle for four people, and its key" with scenarios {
  expect_sheet("elimination_hard.txt", "--seed 1833 --count 1 --level hard --format text")
}

test "a key by elimination, asked for by name" with scenarios {
  expect_sheet(
    "elimination_key.txt",
    "--seed 11 --count 2 --level easy --format text --part key --method elimination",
  )
}

// By substitution

test "easy riddles and their key by substitution" with scenarios {
  expect_sheet(
    "substitution_easy.txt",
    "--seed 11 --count 4 --level easy --format text --method substitution",
  )
}

test "a key by substitution in which a letter is on both sides" with scenarios {
  expect_sheet(
    "substitution_both_sides.txt",
    "--seed 11 --count 3 --level medium --format text --part key -m substitution",
  )
}

test "a key by substitution with a fraction" with scenarios {
  expect_sheet(
    "substitution_fraction.txt",
    "--seed 559 --count 1 --level hard --format text --method substitution",
  )
}

test "a key by substitution with a fraction in brackets" with scenarios {
  expect_sheet(
    "substitution_bracketed_fraction.txt",
    "--seed 685 --count 1 --level hard --format text --part key --method substitution",
  )
}

test "a key by substitution with a fraction that's reduced" with scenarios {
  expect_sheet(
    "substitution_reduced_fraction.txt",
    "--seed 948 --count 1 --level hard --format text --part key --method substitution",
  )
}

test "the riddles alone, with a method" with scenarios {
  expect_sheet(
    "substitution_riddles_alone.txt",
    "--seed 11 --count 3 --format text --part riddles --method substitution",
  )
}

// With a follow-up

test "easy riddles with a follow-up" with scenarios {
  expect_sheet("follow_up_easy.txt", "--seed 1 --count 2 --level easy --format text --ago 5")
}

test "a follow-up about one year ago, for two, three and four people" with scenarios {
  expect_sheet("follow_up_one_year.txt", "--seed 20 --count 3 --format text --ago 1")
}

test "a follow-up in a key by substitution" with scenarios {
  expect_sheet(
    "follow_up_substitution.txt",
    "--seed 41 --count 1 --level hard --format text --method substitution --ago 10",
  )
}

test "an SVG with a follow-up and a key by substitution" with scenarios {
  expect_sheet(
    "follow_up_substitution.svg",
    "--seed 4 --count 1 --level medium --method substitution --ago 2",
  )
}

test "the riddles alone, with a follow-up" with scenarios {
  expect_sheet(
    "follow_up_riddles_alone.txt",
    "--seed 60 --count 3 --format text --part riddles --ago 3",
  )
}

test "the key alone, with a follow-up" with scenarios {
  expect_sheet("follow_up_key_alone.txt", "--seed 60 --count 3 --format text --part key --ago 3")
}

test "a follow-up about one person, and a riddle that has none" with scenarios {
  expect_sheet(
    "follow_up_unborn_riddles.txt",
    "--seed 60 --count 3 --format text --part riddles --ago 10",
  )
}

test "a key in which someone was 0" with scenarios {
  expect_sheet("follow_up_unborn_key.txt", "--seed 60 --count 3 --format text --part key --ago 8")
}

// Mateo is 7 and Keiko 40. Adam is 8 and Ravi 4. Kofi is 11, Eva 47 and Sofia 48.
test "a follow-up leaves out whoever wasn't born yet" with scenarios {
  with_tool(() => {
    text = run_command("--seed 60 --count 3 --format text --ago 10").stdout
    expect text.lines().filter(line => line.lower_ascii().contains("ten years ago")) == [
      "How old was Keiko ten years ago?",
      "How old were Kofi, Eva and Sofia ten years ago?",
      "Ten years ago, Keiko was 30.",
      "Ten years ago, Kofi was 1, Eva was 37 and Sofia was 38.",
    ]

    expect text.contains("How old are they now?\n\nRiddle 3\n")
    expect text.contains("Adam is 8 and Ravi is 4.\nLet A and R ")
  })
}
