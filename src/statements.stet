// What a riddle can say about ages, and what it means, apart from any wording.

pub const max_people = 4

// A position in the family.
pub type Person = Int where 0 <= it < max_people

// Each person's age today. A smaller family doesn't use the last places.
pub type Ages = [Int; max_people]

pub type Tense = past | present | future

// An age that someone reaches.
pub type Milestone =
  | age(Int)               // "20", or at 0, "born"
  | multiple(Int, Person)  // "twice as old as Eva is now"

pub type Time =
  | now
  | ago(Int)
  | ahead(Int)
  | when(Tense, Person, Milestone)  // The tense is what the riddle says, so it can be wrong.

// One person's age at one time.
pub data Mention { person: Person, time: Time }

pub type Factor = Int where it >= 1

pub type Relation =
  | times(Factor)     // "three times as old as"
  | fraction(Factor)  // "a third as old as"
  | older(Int)        // "two years older than", or younger if it's negative

pub type Statement =
  | compare(Mention, Relation, Mention)
  | total(Person, Person, Time, Int)  // "their ages added up to 40"
  | aged(Mention, Int)                // "Maya was 30"

// The spec functions below are the meaning that every claim about a riddle refers to.

spec fn milestone_age(milestone: Milestone, ages: Ages) -> Int {
  match milestone {
    :age(years) => years
    :multiple(factor, other) => factor * ages[other]
  }
}

pub spec fn years_until(time: Time, ages: Ages) -> Int {
  match time {
    :now => 0
    :ago(years) => -years
    :ahead(years) => years
    :when(_, person, milestone) => milestone_age(milestone, ages) - ages[person]
  }
}

pub spec fn age_at(person: Person, time: Time, ages: Ages) -> Int {
  ages[person] + years_until(time, ages)
}

spec fn are_related(left: Int, relation: Relation, right: Int) -> Bool {
  match relation {
    :times(factor) => left == factor * right
    :fraction(parts) => parts * left == right
    :older(years) => left == right + years
  }
}

pub spec fn is_true(statement: Statement, ages: Ages) -> Bool {
  match statement {
    :compare(left, relation, right) => are_related(
      age_at(left.person, left.time, ages),
      relation,
      age_at(right.person, right.time, ages),
    )
    :total(first, second, time, total) =>
      age_at(first, time, ages) + age_at(second, time, ages) == total
    :aged(mention, years) => age_at(mention.person, mention.time, ages) == years
  }
}

// Covers the person whose age sets the time, too.
spec fn is_born_by(person: Person, time: Time, ages: Ages) -> Bool {
  age_at(person, time, ages) >= 0
    and if time is :when(_, clock, _) { age_at(clock, time, ages) >= 0 } else { true }
}

pub spec fn everyone_is_born(statement: Statement, ages: Ages) -> Bool {
  match statement {
    :compare(left, _, right) =>
      is_born_by(left.person, left.time, ages) and is_born_by(right.person, right.time, ages)
    :total(first, second, time, _) =>
      is_born_by(first, time, ages) and is_born_by(second, time, ages)
    :aged(mention, _) => is_born_by(mention.person, mention.time, ages)
  }
}

spec fn tense_agrees(time: Time, ages: Ages) -> Bool {
  match time {
    :ago(_) | :when(:past, _, _) => years_until(time, ages) < 0
    :now | :when(:present, _, _) => years_until(time, ages) == 0
    :ahead(_) | :when(:future, _, _) => years_until(time, ages) > 0
  }
}

pub spec fn tenses_agree(statement: Statement, ages: Ages) -> Bool {
  match statement {
    :compare(left, _, right) => tense_agrees(left.time, ages) and tense_agrees(right.time, ages)
    :total(_, _, time, _) => tense_agrees(time, ages)
    :aged(mention, _) => tense_agrees(mention.time, ages)
  }
}

spec fn is_among(person: Person, time: Time, size: Int) -> Bool {
  person < size and match time {
    :now | :ago(_) | :ahead(_) => true
    :when(_, clock, :age(_)) => clock < size
    :when(_, clock, :multiple(_, other)) => clock < size and other < size
  }
}

// Whether everyone that the statement names is in a family of this size.
pub spec fn names_only(statement: Statement, size: Int) -> Bool {
  match statement {
    :compare(left, _, right) =>
      is_among(left.person, left.time, size) and is_among(right.person, right.time, size)
    :total(first, second, time, _) => is_among(first, time, size) and is_among(second, time, size)
    :aged(mention, _) => is_among(mention.person, mention.time, size)
  }
}

pub fn Tense.of_offset(years: Int) -> Tense {
  if years < 0 { :past } else if years == 0 { :present } else { :future }
}

pub fn Time.tense(self) -> Tense {
  match self {
    :now => :present
    :ago(_) => :past
    :ahead(_) => :future
    :when(tense, _, _) => tense
  }
}

// Returns the years from today, which are negative in the past.
pub fn Time.offset(self, ages: Ages) -> Int {
  claim result == years_until(self, ages)

  match self {
    :now => 0
    :ago(years) => -years
    :ahead(years) => years
    :when(_, person, :age(years)) => years - ages[person]
    :when(_, person, :multiple(factor, other)) => factor * ages[other] - ages[person]
  }
}

pub fn Mention.age(self, ages: Ages) -> Int {
  claim result == age_at(@person, @time, ages)

  ages[@person] + @time.offset(ages)
}

// Returns the age of the person who sets the time, if someone does.
pub fn Mention.clock(self) -> Mention? {
  :when(_, person, _) = @time else return none
  Mention { person, time: @time }
}

// Returns the ages that the statement is about, in the order that it names them.
pub fn Statement.mentions(self) -> List<Mention> {
  match self {
    :compare(left, _, right) => [left, right]
    :total(first, second, time, _) => [
      Mention { person: first, time },
      Mention { person: second, time },
    ]
    :aged(mention, _) => [mention]
  }
}

// Returns everyone that the statement names, including in its times.
pub fn Statement.people(self) -> List<Person> {
  claim every size: Int {
    if every person in result { person < size } { names_only(self, size) }
  }

  var people = List<Person>()
  for mention in @mentions() {
    people.push_unique(mention.person)
    if mention.time is :when(_, clock, milestone) {
      people.push_unique(clock)
      if milestone is :multiple(_, other) { people.push_unique(other) }
    }
  }

  people
}

pub fn Statement.holds(self, ages: Ages) -> Bool {
  claim result == is_true(self, ages)

  match self {
    :compare(left, :times(factor), right) => left.age(ages) == factor * right.age(ages)
    :compare(left, :fraction(parts), right) => parts * left.age(ages) == right.age(ages)
    :compare(left, :older(years), right) => left.age(ages) - right.age(ages) == years
    :total(first, second, time, total) =>
      ages[first] + ages[second] + 2 * time.offset(ages) == total
    :aged(mention, years) => mention.age(ages) == years
  }
}

pub fn Statement.respects_births(self, ages: Ages) -> Bool {
  claim result == everyone_is_born(self, ages)

  @mentions().all(mention => {
    mention.age(ages) >= 0 and not (mention.clock() is some(clock) and clock.age(ages) < 0)
  })
}

pub fn Statement.has_right_tenses(self, ages: Ages) -> Bool {
  claim result == tenses_agree(self, ages)

  @mentions().all(mention => mention.time.tense() == Tense.of_offset(mention.time.offset(ages)))
}
