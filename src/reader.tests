// A model of a student, who sees only the words. It shares no code with the program, and panics
// at anything that it can't understand or that could mean two people.
import random
import ./english
import ./equations
import ./maker

// A relative's `generation` is counted up from the child's. Aunts and uncles are 3.
data Character { name: Text, is_female: Bool, generation: Int }

const female_kin: List<Text> = ["sister", "mother", "grandmother", "aunt"]
const male_kin: List<Text> = ["brother", "father", "grandfather", "uncle"]
const female_young: List<Text> = ["sister", "daughter", "granddaughter", "niece"]
const male_young: List<Text> = ["brother", "son", "grandson", "nephew"]
const counting = "zero one two three four five six seven eight nine ten eleven twelve thirteen fourteen fifteen sixteen seventeen eighteen nineteen twenty"

fn words_of(text: Str) -> List<Text> {
  text.replace(",", "").replace(".", "").replace("’s", "").words().map(word => word.lower_ascii())
}

fn read_cast(introduction: Str) -> List<Character> {
  words = words_of(introduction).filter(word => word != "and")
  start = (words.find("with") else panic("no relatives")) + 1
  var cast: List<Character> = [
    Character { name: words[0], is_female: words[start] == "her", generation: 0 },
  ]
  for at in start..words.size by 3 {
    kin = words[at + 1]
    generation = female_kin.find(kin) else male_kin.find(kin) else panic("unknown relative {kin}")
    cast.push(Character { name: words[at + 2], is_female: female_kin.has(kin), generation })
  }

  cast
}

pub fn names_in(introduction: Str) -> List<Text> {
  read_cast(introduction).map(character => character.name[..1].upper_ascii() + character.name[1..])
}

// Whether the parents and grandparents are older than all the children and, if both parents are
// there, each grandparent is older than one of them.
pub fn fit_introduction(introduction: Str, ages: [Int]) -> Bool {
  var children = List<Int>(), parents = List<Int>(), grandparents = List<Int>()
  for at, character in read_cast(introduction) {
    if character.generation == 0 { children.push(ages[at]) }
    if character.generation == 1 { parents.push(ages[at]) }
    if character.generation == 2 { grandparents.push(ages[at]) }
  }

  if parents is [one, other] and grandparents.any(age => age <= one and age <= other) {
    return false
  }

  (parents + grandparents).all(elder => children.all(child => child < elder))
}

// Someone at a time, which is in years from today.
pub data Sighting { person: Int, time: Int }

// What a sentence says of the ages that it's about, in the order that it names them.
pub type Point = plain | first_is_times(Int) | second_is_times(Int) | first_is_older(Int) | sum(Int)

// `clock` is whose age a "when" goes by, and `yardstick` is the "twice as old as Eva" in it, as a
// factor and a person.
pub data Gist {
  sightings: List<Sighting> = [],
  point: Point = :plain,
  clock: Sighting? = none,
  yardstick: (Int, Int)? = none,
}

// Reads one sentence, supposing that the cast has these ages today.
type Reader {
  words: List<Text>,
  cast: List<Character>,
  ages: List<Int>,
  at: Size = 0,
  named: List<Int> = [],
  makes_sense: Bool = true,  // whether births and tenses have been right so far
  gist: Gist = Gist {},
}

fn Reader.skip(edit self, phrase: Str) -> Bool {
  wanted = words_of(phrase)
  if @words[@at..].first_items(wanted.size) != wanted { return false }
  @at += wanted.size
  true
}

fn Reader.need(edit self, phrase: Str) {
  if not @skip(phrase) { panic("expected '{phrase}' at {@at} in {@words}") }
}

fn Reader.number(edit self) -> Int? {
  word = try @words.get(@at)
  number = try (word.to_int() else words_of(counting).find(word))
  @at += 1
  number
}

fn Reader.years(edit self, count: Int) {
  @need(if count == 1 { "year" } else { "years" })
}

fn only(people: [Int]) -> Int {
  [person] = people else panic("that could mean any of {people}")
  person
}

fn Reader.relative(edit self, owner: Int) -> Int {
  word = @words[@at]
  @at += 1
  only(List.filled_by(@cast.size, person => person).filter(person => {
    other = @cast[person]
    fits = if owner == 0 {
      (if other.is_female { female_kin } else { male_kin })[other.generation] == word
    } else {
      other.generation == 0
        and (if other.is_female { female_young } else { male_young })[@cast[owner].generation]
          == word
    }

    fits and person != owner
  }))
}

fn Reader.person(edit self) -> Int {
  word = @words[@at]
  @at += 1
  if word is "she" | "he" | "her" | "his" {
    meant = only(@named.filter(person => @cast[person].is_female == (word is "she" | "her")))
    return if word is "she" | "he" { meant } else { @relative(meant) }
  }

  person = @cast.find_where(character => character.name == word) else panic("who is {word}?")
  @named.push_unique(person)
  person
}

// Returns the sign of the time that the verb speaks of.
fn Reader.verb(edit self) -> Int? {
  if @skip("was") or @skip("added up to") { return -1 }
  if @skip("is") or @skip("add up to") { return 0 }
  if @skip("will be") or @skip("will add up to") { return 1 }
  none
}

fn Reader.sighting(edit self, person: Int, time: Int, tense: Int?) -> Sighting {
  if tense != time.sign() or @ages[person] + time < 0 { @makes_sense = false }
  Sighting { person, time }
}

fn Reader.age(edit self, person: Int, time: Int, tense: Int?) -> Int {
  sighting = @sighting(person, time, tense)
  @gist.sightings.push(sighting)
  @ages[person] + time
}

// Returns (a, b, c), where a times the first age is b times the second, plus c.
fn Reader.relation(edit self) -> (Int, Int, Int)? {
  if @skip("as old as") { return (1, 1, 0) }
  if @skip("twice as old as") { return (1, 2, 0) }
  if @skip("half as old as") { return (2, 1, 0) }
  if @skip("a third as old as") { return (3, 1, 0) }
  if @skip("a quarter as old as") { return (4, 1, 0) }

  start = @at
  count = try @number()
  if @skip("times as old as") { return (1, count, 0) }
  if @words.get(@at) is some(word) and word.starts_with("year") {
    @years(count)
    if @skip("older than") { return (1, 1, count) }
    @need("younger than")
    return (1, 1, -count)
  }

  @at = start
  none
}

// Returns the years from today, which is 0 if no time is given.
fn Reader.time(edit self) -> Int {
  if @skip("when") {
    person = @person()
    tense = if @verb() == -1 { -1 } else { 1 }
    age = if @skip("born") {
      0
    } else if @relation() is some((1, factor, 0)) {
      other = @person()
      @need("is now")
      @gist.yardstick = (factor, other)
      factor * @ages[other]
    } else {
      @number() else panic("expected an age in {@words}")
    }

    @gist.clock = @sighting(person, age - @ages[person], tense)
    return age - @ages[person]
  }

  is_ahead = @skip("in")
  count = @number() else return 0
  @years(count)
  if is_ahead { return count }
  @need("ago")
  -count
}

// Returns how far the sentence is from being true.
fn Reader.error(edit self) -> Int {
  time = @time()
  is_their = @skip("their") and @cast.size == 2
  first = if is_their { 0 } else { @person() }
  if is_their or @skip("and") {
    second = if is_their { 1 } else { @person() }
    @need("ages")
    tense = @verb()
    total = @number() else panic("no total")
    @gist.point = :sum(total)
    return @age(first, time, tense) + @age(second, time, tense) - total
  }

  left = @age(first, time, @verb())
  (a, b, c) = @relation() else return left - (@number() else panic("no age"))
  if a != 1 { @gist.point = :second_is_times(a) }
  if b != 1 { @gist.point = :first_is_times(b) }
  if c != 0 { @gist.point = :first_is_older(c) }

  second = @person()
  tense = @verb() else 0
  right_time = if @skip("then") { time } else if @skip("now") { 0 } else { @time() }
  a * left - b * @age(second, right_time, tense) - c
}

pub data Reading { error: Int, makes_sense: Bool }

pub fn reading(introduction: Str, sentence: Str, ages: [Int]) -> Reading {
  var reader = Reader { words: words_of(sentence), cast: read_cast(introduction), ages: copy ages }
  error = reader.error()
  if reader.at != reader.words.size { panic("words are left over in {sentence}") }
  Reading { error, makes_sense: reader.makes_sense }
}

pub fn gist_of(introduction: Str, sentence: Str, ages: [Int]) -> Gist {
  var reader = Reader { words: words_of(sentence), cast: read_cast(introduction), ages: copy ages }
  _ = reader.error()
  reader.gist
}

test "the reader notices a false statement, a wrong tense and an unborn child" {
  cast = "Tom is out with his mother Maya."
  twice = "Maya is twice as old as her son will be in six years."
  expect reading(cast, twice, [14, 40]) == Reading { error: 0, makes_sense: true }
  expect reading(cast, twice, [14, 41]).error == 1
  expect not reading(cast, "When Tom was 20, Maya was 46.", [14, 40]).makes_sense
  expect not reading(cast, "Fifteen years ago, their ages added up to 24.", [14, 40]).makes_sense
}

test "the English is true of the answer, and means the same as the equation" (
  seed: u64,
  level: maker.Level,
) {
  var rng = random.new(seed)
  riddle = maker.make(edit rng, level)
  family = riddle.family
  introduction = english.introduction(family)
  for clue in riddle.clues {
    sentence = english.sentence(family, clue)
    expect reading(introduction, sentence, family.ages) == Reading { error: 0, makes_sense: true }

    for person in 0..family.members.size {
      var ages = copy family.ages
      ages[person] += 1
      expect reading(introduction, sentence, ages).error == equations.equation(clue).terms[person]
    }
  }
}
