import random
import ./maker
import ./samples { at, eva, family_aged, maya, tom }

fn described(clue: Statement) -> List<Text> {
  family = family_aged([14, 40, 9, 0])
  for_clue(family, clue)
    .map(bar => "{bar.label(family)}: {bar.start} to {bar.end}, {bar.pieces}, {bar.note}")
}

test "the longer bar is cut to show the comparison" {
  expect described(:compare(at(maya), :times(2), at(tom, :ahead(6))))
    == ["Maya today: -40 to 0, [20, 20], 40 = 2 × 20", "Tom in 6 years: -14 to 6, [20], 20"]
  expect described(:compare(at(eva, :ago(1)), :older(-6), at(tom)))
    == ["Eva 1 year ago: -9 to -1, [8], 8", "Tom today: -14 to 0, [6, 8], 14 = 6 + 8"]
}

test "whoever sets the time gets one bar" {
  expect described(:total(tom, maya, :when(:future, eva, :multiple(2, tom)), 92)) == [
    "Tom in 19 years: -14 to 19, [33], 33",
    "Maya in 19 years: -40 to 19, [59], 59, and 33 + 59 = 92",
    "Eva in 19 years: -9 to 19, [28], 28 = 2 × Tom today",
  ]

  expect described(:aged(at(maya, :when(:past, tom, :age(0))), 26))
    == ["Maya 14 years ago: -40 to -14, [26], 26", "Tom 14 years ago: -14 to -14, [0], born"]
  expect described(:total(tom, maya, :when(:future, tom, :multiple(1, maya)), 106)).size == 2
}

test "every bar starts at a birth, and its pieces fill it" (seed: u64, level: maker.Level) {
  var rng = random.new(seed)
  riddle = maker.make(edit rng, level)
  family = riddle.family
  for bar in for_today(family) + riddle.clues.flat_map(clue => for_clue(family, clue)) {
    expect bar.start == -family.ages[bar.person]
    expect bar.pieces.sum() == bar.end - bar.start
    expect bar.pieces.all(piece => piece > 0) or bar.note == "born"
  }
}
