// Searches a family's ages for tidy relationships, and puts some together as a riddle. This only
// proposes: whether a riddle is sound is up to `Riddle.of`.
import random
import ./equations
import ./families { Family, FamilySize, pick }
import ./promises {
  are_of_level, can_be_worked_by_hand, clock_of, has_one_when_at_most, is_believable, is_ratio,
  is_tidy, mixes_tenses, shape_of, shapes_differ, speaks_of, stays_in_lifetimes,
}
import ./riddles { Riddle }
import ./statements { Ages, Mention, Milestone, Person, Relation, Statement, Tense, Time }

// What sets a clue's time: "six years ago", "when Tom is 20" or "when Tom was as old as Eva is
// now".
pub type Clock = calendar | birthday | relative

// How many people a riddle has, and how many tenses it mixes at the least.
pub table Level | smallest: FamilySize | largest: FamilySize | tense_count: Int {
  easy          | 2                    | 2                   | 2
  medium        | 2                    | 3                   | 3
  hard          | 3                    | 4                   | 3
}

// No two clues in a riddle have the same shape.
pub table Shape     | by_calendar: Bool | by_someones_age: Bool {
  ratio_then        | true              | true  // Two years ago, A was twice as old as B was then.
  ratio_across      | true              | true  // A is twice as old as B was two years ago.
  ratio_to_self     | true              | false  // A is twice as old as A was six years ago.
  difference_now    | true              | false  // A is two years older than B.
  difference_across | true              | true  // A is two years older than B will be in six years.
  total             | true              | true  // In six years, their ages will add up to 60.
  aged              | false             | true  // When A was born, B was 30.
}

const shifts: List<Int> = [1, 2, 3, 4, 5, 6, 7, 8, 9, 10, 12, 15, 20]
const birthdays: List<Int> = [0, 0, 0, 5, 10, 12, 15, 16, 18, 20, 21, 25, 30, 40, 50, 60, 70]
const oldest_age = 95
const largest_factor = 6
const draws_per_clue = 100
const families_per_plan = 50

// A student should be able to do the elimination by hand, and it should fit on a page.
const largest_term = 12
const largest_total = 300
const most_steps = 18

fn draw_time(edit rng: random.Rng, family: Family, clock: Clock) -> Time {
  person: Person = rng.below(family.members.size)
  milestone: Milestone = match clock {
    :calendar => {
      years = pick(edit rng, shifts)
      return pick(edit rng, [Time.now, Time.ago(years), Time.ahead(years)])
    }
    :birthday => :age(pick(edit rng, birthdays))
    :relative => :multiple(pick(edit rng, [1, 1, 1, 2, 2, 3]), rng.below(family.members.size))
  }

  offset = Time.when(:present, person, milestone).offset(family.ages)
  :when(Tense.of_offset(offset), person, milestone)
}

fn tidy_ratio(left: Int, right: Int) -> Relation? {
  for factor in 1..=largest_factor {
    if left == factor * right { return :times(factor) }
    if factor <= 4 and factor * left == right { return :fraction(factor) }
  }

  none
}

fn tidy_difference(years: Int, shape: Shape) -> Relation? {
  is_round = shape == :difference_now and years % 5 == 0
  if years != 0 and (years.abs() <= 10 or is_round) { :older(years) } else { none }
}

spec fn is_as_planned(clue: Statement, shape: Shape, clock: Clock) -> Bool {
  is_tidy(clue)
    and has_one_when_at_most(clue)
    and shape_of(clue) == shape
    and if shape.works_with(clock) { clock_of(clue) == clock } else { true }
}

// Picks people and times at random, and returns how their ages are related, if that's tidy.
fn draw_clue(edit rng: random.Rng, family: Family, shape: Shape, clock: Clock) -> Statement? {
  claim if result is some(clue) { is_as_planned(clue, shape, clock) }

  ages = family.ages
  size = family.members.size
  first: Person = rng.below(size)
  second: Person = (first + rng.between(1, size - 1)) % size
  time = draw_time(edit rng, family, clock)

  // Each sentence has at most one "when", and then the other time is today.
  other_time = if clock == :calendar { draw_time(edit rng, family, clock) } else { Time.now }
  (left, right) = match shape {
    :ratio_then | :total | :aged =>
      (Mention { person: first, time }, Mention { person: second, time })
    :ratio_across | :difference_across =>
      (Mention { person: first, time: other_time }, Mention { person: second, time })
    :ratio_to_self => (Mention { person: first, time: other_time }, Mention { person: first, time })
    :difference_now =>
      (Mention { person: first, time: :now }, Mention { person: second, time: :now })
  }

  if shape is :ratio_across | :difference_across | :ratio_to_self {
    if left.time.tense() == right.time.tense() or right.clock() == right { return none }
  }

  (a, b) = (left.age(ages), right.age(ages))
  match shape {
    :ratio_then | :ratio_across | :ratio_to_self => :compare(left, try tidy_ratio(a, b), right)
    :difference_now | :difference_across => :compare(left, try tidy_difference(a - b, shape), right)
    :total => if (a + b) % 5 == 0 { :total(first, second, time, a + b) } else { none }
    :aged => if a % 5 == 0 or time is :when(_, _, :age(0)) { :aged(left, a) } else { none }
  }
}

fn reads_naturally(clue: Statement, ages: Ages) -> Bool {
  claim if result { stays_in_lifetimes(clue, ages) }

  for mention in clue.mentions() {
    if not (1 <= mention.age(ages) <= oldest_age) { return false }
    if mention.clock() is some(clock) {
      if clock.age(ages) > oldest_age or mention.time.tense() == :present { return false }

      // This rules out "When Tom is 20, he will be half as old as …".
      if clock == mention and (mention.time is :when(_, _, :age(_)) or clue is :aged(_, _)) {
        return false
      }
    }
  }

  // Nobody is named for nothing.
  equations.equation(clue).unknowns().size == clue.people().size
}

fn find_clue(edit rng: random.Rng, family: Family, shape: Shape, clock: Clock) -> Statement? {
  claim if result is some(clue) {
    is_as_planned(clue, shape, clock) and stays_in_lifetimes(clue, family.ages)
  }

  for _ in 0..draws_per_clue {
    clue = draw_clue(edit rng, family, shape, clock) else continue
    if reads_naturally(clue, family.ages) { return clue }
  }

  none
}

fn draw_clocks(edit rng: random.Rng, level: Level, size: Size) -> List<Clock> {
  claim if level.smallest <= size <= level.largest { are_of_level(result, level) }

  either = pick(edit rng, [Clock.birthday, Clock.relative])
  var clocks: List<Clock> = match level {
    :easy => []
    :medium => [either]
    :hard => [:relative, either]
  }

  clocks.grow_to(size, :calendar)
  rng.shuffle(edit clocks)
  clocks
}

fn Shape.works_with(self, clock: Clock) -> Bool {
  if clock == :calendar { @by_calendar } else { @by_someones_age }
}

// Chooses the kind of each clue.
fn draw_plan(edit rng: random.Rng, level: Level, size: Size) -> List<(Shape, Clock)> {
  claim if level.smallest <= size <= level.largest {
    are_of_level(result.map(kind => kind.1), level)
  }

  claim every (shape, clock) in result { shape.works_with(clock) }
  claim every later in 0..result.size {
    every earlier in 0..later { result[earlier].0 != result[later].0 }
  }

  clocks = draw_clocks(edit rng, level, size)
  var plan = List<(Shape, Clock)>()
  for at, clock in clocks {
    invariant plan.map(kind => kind.1) == clocks[..at]

    free =
      Shape.all.filter(shape => shape.works_with(clock) and not plan.any(used => used.0 == shape))
    plan.push((pick(edit rng, free), clock))
  }

  plan
}

fn uses_tense(clue: Statement, tense: Tense) -> Bool {
  claim result == speaks_of(clue, tense)

  clue.mentions().any(mention => mention.time.tense() == tense)
}

fn suits(riddle: Riddle, level: Level) -> Bool {
  claim if result { mixes_tenses(riddle.clues, level) }

  tense_count = Tense.all.count(tense => riddle.clues.any(clue => uses_tense(clue, tense)))
  has_ratio = riddle.clues.any(clue => clue is :compare(_, :times(2..) | :fraction(_), _))
  has_small_numbers = riddle.elimination_steps.all(step => {
    step.equation.constant.abs() <= largest_total
      and step.equation.terms.all(term => term.abs() <= largest_term)
  })

  tense_count >= level.tense_count
    and has_ratio
    and has_small_numbers
    and riddle.elimination_steps.size <= most_steps
}

fn attempt(edit rng: random.Rng, family: Family, plan: [(Shape, Clock)]) -> Riddle? {
  claim if result is some(riddle) {
    riddle.family == family and riddle.clues.size == plan.size and every at, clue in riddle.clues {
      is_as_planned(clue, plan[at].0, plan[at].1) and stays_in_lifetimes(clue, family.ages)
    }
  }

  var clues = List<Statement>()
  for (shape, clock) in plan { clues.push(try find_clue(edit rng, family, shape, clock)) }

  // Clues that are each true often overlap, and then they're left out along with their riddle.
  Riddle.of(family, clues) catch flaw {
    if flaw is :no_single_answer | :redundant { return none }
    panic("the search proposed a clue that's flawed: {flaw.name}")
  }
}

pub fn make(edit rng: random.Rng, level: Level) -> Riddle {
  claim is_believable(result.family.members, result.family.ages)
  claim every clue in result.clues { is_tidy(clue) }
  claim every clue in result.clues { stays_in_lifetimes(clue, result.family.ages) }
  claim any clue in result.clues { is_ratio(clue) }
  claim can_be_worked_by_hand(result.elimination_steps)
  claim every clue in result.clues { has_one_when_at_most(clue) }
  claim shapes_differ(result.clues)
  claim mixes_tenses(result.clues, level)
  claim are_of_level(result.clues.map(clue => clock_of(clue)), level)

  size = rng.between(level.smallest, level.largest)
  loop {
    // A plan gets many tries, or the shapes that are easiest to find would crowd out the others.
    plan = draw_plan(edit rng, level, size)
    for _ in 0..families_per_plan {
      family = families.invent(edit rng, size)
      if attempt(edit rng, family, plan) is some(riddle) and suits(riddle, level) { return riddle }
    }
  }
}
