import ./english
import ./student { Question }

fn many(level: Level, count: Size) -> List<Riddle> {
  var rng = random.new(1)
  List.filled_by(count, _ => make(edit rng, level))
}

fn times_in(riddle: Riddle) -> List<Time> {
  riddle.clues.flat_map(clue => clue.mentions().map(mention => mention.time))
}

test "every seed makes a riddle of its level" (seed: u64, level: Level) {
  var rng = random.new(seed)
  riddle = make(edit rng, level)
  size = riddle.family.members.size
  times = times_in(riddle)
  expect times.any(time => time.tense() != :present)
  match level {
    :easy => expect size == 2 and not times.any(time => time is :when(_, _, _))
    :medium => expect 2 <= size <= 3 and times.any(time => time is :when(_, _, _))
    :hard => expect 3 <= size <= 4 and times.any(time => time is :when(_, _, :multiple(_, _)))
  }

  if level != :easy { expect Set.of(times.map(time => time.tense())).size == 3 }
}

// A sheet may have the same riddle twice. This only shows that the search has plenty to draw on.
test "the first hundred riddles of one seed are all different, and have every kind of clue" {
  level = each(Level.medium, Level.hard)
  made = many(level, 100)
  expect Set.of(made.map(riddle => riddle.clues)).size == 100

  clues = made.flat_map(riddle => riddle.clues)
  expect clues.any(clue => clue is :compare(_, :times(_), _))
  expect clues.any(clue => clue is :compare(_, :fraction(_), _))
  expect clues.any(clue => clue is :compare(_, :older(_), _))
  expect clues.any(clue => clue is :total(_, _, _, _))
  expect clues.any(clue => clue is :aged(_, _))
}

test "most easy riddles have no clue about one person alone" {
  expect many(:easy, 200).count(riddle => riddle.clues.any(clue => clue.people().size == 1)) < 100
}

test "trying every pair of ages finds one answer, and more without either clue" {
  for riddle in many(:easy, 10) + many(:medium, 20) {
    if riddle.family.members.size != 2 { continue }
    var first = 0, second = 0, both = 0
    for a in 1..=120 {
      for b in 1..=120 {
        fits = riddle.clues.map(clue => clue.holds([a, b, 0, 0]))
        if fits[0] { first += 1 }
        if fits[1] { second += 1 }
        if fits[0] and fits[1] { both += 1 }
      }
    }

    expect both == 1 and first > 1 and second > 1
  }
}

fn family_with(edit rng: random.Rng, parents: Int, grandparents: Int) -> Family {
  loop {
    family = families.invent(edit rng, 4)
    roles = family.members.map(member => member.role)
    if roles.count(role => role == :parent) == parents
        and roles.count(role => role == :grandparent) == grandparents {
      return family
    }
  }
}

// Sheets seldom have these families. A riddle that's dropped for no reason would matter too, since
// it changes a sheet that a tutor may have handed out.
test "with three generations, a riddle is dropped just when a student finds a clue needless" {
  set_time_limit(120s)
  (parents, grandparents) = each((2, 1), (1, 1), (1, 2))
  var rng = random.new(1), kept = 0, dropped = 0
  while kept < 2000 or dropped < 100 {
    family = family_with(edit rng, parents, grandparents)
    plan = draw_plan(edit rng, :hard, 4)
    clues = plan.filter_map(((shape, clock)) => find_clue(edit rng, family, shape, clock))
    if clues.size < plan.size { continue }

    question = Question {
      introduction: english.introduction(family),
      clues: clues.map(clue => english.sentence(family, clue)),
    }

    _ = Riddle.of(family, clues) catch flaw {
      if flaw == :no_single_answer { continue }
      expect flaw == :redundant
      expect question.solve() fails :needless_clue
      dropped += 1
      continue
    }

    expect question.solve() == family.ages[..]
    kept += 1
  }
}
