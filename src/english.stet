// Puts families and statements into words. Tenses come from the statement, and never from the ages.
import ./families { Family, Gender, Role }
import ./follow_ups { FollowUp }
import ./statements { Mention, Person, Relation, Statement, Tense, Time }

const number_words: List<Text> = [
  "zero", "one", "two", "three", "four", "five", "six", "seven", "eight", "nine", "ten", "eleven",
  "twelve", "thirteen", "fourteen", "fifteen", "sixteen", "seventeen", "eighteen", "nineteen",
  "twenty",
]

table be(tense: Tense) -> Str {
  :past    => "was"
  :present => "is"
  :future  => "will be"
}

table add_up(tense: Tense) -> Str {
  :past    => "added up"
  :present => "add up"
  :future  => "will add up"
}

// What the child calls a relative.
table relative_word(role: Role, gender: Gender) -> Str {
  :child or :sibling | :female => "sister"
  :child or :sibling | :male   => "brother"
  :parent            | :female => "mother"
  :parent            | :male   => "father"
  :parents_sibling   | :female => "aunt"
  :parents_sibling   | :male   => "uncle"
  :grandparent       | :female => "grandmother"
  :grandparent       | :male   => "grandfather"
}

// What a relative in this role calls a child of this gender.
table child_word(role: Role, gender: Gender) -> Str {
  :child or :sibling | :female => "sister"
  :child or :sibling | :male   => "brother"
  :parent            | :female => "daughter"
  :parent            | :male   => "son"
  :parents_sibling   | :female => "niece"
  :parents_sibling   | :male   => "nephew"
  :grandparent       | :female => "granddaughter"
  :grandparent       | :male   => "grandson"
}

pub fn capitalized(text: Str) -> Text { text.first_bytes(1).upper_ascii() + text[1..] }

// Returns "a", "a and b" or "a, b and c".
pub fn listed(items: [Text]) -> Text {
  require not items.is_empty()

  last = items.size - 1
  if last == 0 { items[0] } else { "{items[..last].join(", ")} and {items[last]}" }
}

fn spelled(number: Int) -> Text { number_words.get(number) else "{number}" }

fn years(count: Int) -> Text {
  if count == 1 { "one year" } else { "{spelled(count)} years" }
}

fn relation_words(relation: Relation) -> Text {
  match relation {
    :times(1) | :fraction(1) | :older(0) => "as old as"
    :times(2) => "twice as old as"
    :times(factor) => "{spelled(factor)} times as old as"
    :fraction(2) => "half as old as"
    :fraction(3) => "a third as old as"
    :fraction(4) => "a quarter as old as"
    :fraction(parts) => "1/{parts} as old as"
    :older(gap) => "{years(gap.abs())} {if gap > 0 { "older" } else { "younger" }} than"
  }
}

// Returns "her son" or "his mother", if the introduction gives that and it can only mean `other`.
fn kinship(family: Family, person: Person, other: Person) -> Text? {
  (from, to) = (family.members[person], family.members[other])
  if person == other { return none }
  if from.role == :child {
    return "{from.gender.possessive} {relative_word(to.role, to.gender)}"
  }

  is_one_of_two = family.members.any(member => {
    member.role == :sibling and member.gender == to.gender and member != from
  })

  if to.role != :child or is_one_of_two { return none }
  "{from.gender.possessive} {child_word(from.role, to.gender)}"
}

// Keeps track of who has been named in one sentence, so its phrases have to be made in order.
type Writer { family: read Family, named: List<Person> = [] }

// Uses a pronoun for someone who has been named, unless it could mean someone else named so far.
fn Writer.subject(edit self, person: Person) -> Text {
  member = @family.members[person]
  is_clear = @named.count(other => @family.members[other].gender == member.gender) == 1
  if @named.has(person) and is_clear { return member.gender.subject }
  @named.push_unique(person)
  member.name
}

fn Writer.time(edit self, time: Time) -> Text {
  match time {
    :now => "now"
    :ago(count) => "{years(count)} ago"
    :ahead(count) => "in {years(count)}"
    :when(tense, person, milestone) => {
      // After "when", English uses the present for the future.
      start = "when {@subject(person)} {if tense == :past { "was" } else { "is" }}"
      match milestone {
        :age(0) => "{start} born"
        :age(age) => "{start} {age}"
        :multiple(factor, other) =>
          "{start} {relation_words(:times(factor))} {@subject(other)} is now"
      }
    }
  }
}

fn Writer.opening(edit self, time: Time) -> Text {
  if time == :now { "" } else { "{@time(time)}, " }
}

fn Writer.someone_is(edit self, mention: Mention) -> Text {
  opening = @opening(mention.time)
  "{opening}{@subject(mention.person)} {be(mention.time.tense())}"
}

fn Writer.comparison(edit self, left: Mention, relation: Relation, right: Mention) -> Text {
  start = "{@someone_is(left)} {relation_words(relation)}"

  // With a "when" in the sentence, calling one person two things would be hard to follow.
  is_plain = left.clock() is none and right.clock() is none
  kin = if is_plain { kinship(@family, left.person, right.person) } else { none }
  other = kin else @subject(right.person)
  if left.time == :now and right.time == :now { return "{start} {other}" }

  time = if left.time == right.time { "then" } else { @time(right.time) }
  "{start} {other} {be(right.time.tense())} {time}"
}

pub fn sentence(family: Family, statement: Statement) -> Text {
  var writer = Writer { family }
  words = match statement {
    :compare(left, relation, right) => writer.comparison(left, relation, right)
    :aged(mention, age) => "{writer.someone_is(mention)} {age}"
    :total(first, second, time, total) => {
      whose = if family.members.size == 2 and first != second {
        "their"
      } else {
        "{family.members[first].name}’s and {family.members[second].name}’s"
      }

      "{writer.opening(time)}{whose} ages {add_up(time.tense())} to {total}"
    }
  }

  "{capitalized(words)}."
}

// Returns "today", "6 years ago" or "in 6 years".
pub fn offset_phrase(offset: Int) -> Text {
  match Tense.of_offset(offset) {
    :past => "{(-offset).with_noun("year", "years")} ago"
    :present => "today"
    :future => "in {offset.with_noun("year", "years")}"
  }
}

pub fn introduction(family: Family) -> Text {
  child = family.members[0]
  relatives = family.members[1..].map(member => {
    "{child.gender.possessive} {relative_word(member.role, member.gender)} {member.name}"
  })

  "{child.name} is {family.outing} with {listed(relatives)}."
}

pub const question = "How old are they now?"

pub fn answer(family: Family) -> Text {
  ages = List.filled_by(
    family.members.size,
    person => "{family.members[person].name} is {family.ages[person]}",
  )
  "{listed(ages)}."
}

pub fn follow_up_question(family: Family, follow_up: FollowUp) -> Text {
  names = follow_up.ages.map(past => family.members[past.person].name)
  verb = if names.size == 1 { "was" } else { "were" }
  "How old {verb} {listed(names)} {years(follow_up.years)} ago?"
}

pub fn follow_up_answer(family: Family, follow_up: FollowUp) -> Text {
  ages: List<Text> = follow_up.ages.map(past => "{family.members[past.person].name} was {past.age}")
  "{capitalized(years(follow_up.years))} ago, {listed(ages)}."
}
