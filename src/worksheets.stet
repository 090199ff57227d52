// A set of riddles, which the same seed, count and level always make again.
import random
import ./english
import ./follow_ups { FollowUp, YearsAgo }
import ./maker { Level }
import ./promises { are_of_level, clock_of }
import ./riddles { Riddle }

pub const title = "How Old Are They Now?"
pub const instructions = "All ages are whole numbers of years. Count “ago” and “in” from today."

pub type Count = Int where it >= 1, "has to be at least 1"

pub table Part | has_riddles: Bool | has_key: Bool {
  both         | true              | true
  riddles      | true              | false
  key          | false             | true
}

// With no level, the riddles get harder as the sheet goes on. `ago` only adds their follow-ups.
pub data Recipe { seed: u64, count: Count, level: Level?, ago: YearsAgo? = none }

// The follow-up is chosen once, so the key answers just what the sheet asks, in either format.
pub data Exercise { riddle: Riddle, follow_up: FollowUp? }

pub data Worksheet { recipe: Recipe, exercises: List<Exercise> }

// Returns the question about today's ages, and then any follow-up.
pub fn Exercise.questions(self) -> List<Text> {
  follow_up = @follow_up else return [english.question]
  [english.question, english.follow_up_question(@riddle.family, follow_up)]
}

// Returns the answer to each of those questions, in the same order.
pub fn Exercise.answers(self) -> List<Text> {
  today = english.answer(@riddle.family)
  follow_up = @follow_up else return [today]
  [today, english.follow_up_answer(@riddle.family, follow_up)]
}

pub fn Recipe.level_of(self, index: Int) -> Level {
  // A level that's asked for is kept. Otherwise each level has a third of the sheet.
  claim if @level is some(chosen) { result == chosen }
  claim if @level is none and 0 <= index < @count {
    result
      == if 3 * index < @count { :easy } else if 3 * index < 2 * @count { :medium } else { :hard }
  }

  @level else Level.all[index * Level.all.size / @count]
}

// Returns the options that make these riddles again, so that a key can be matched to its sheet.
pub fn Recipe.options(self) -> Text {
  level = if @level is some(chosen) { " --level {chosen.name}" } else { "" }
  ago = if @ago is some(years) { " --ago {years}" } else { "" }
  "--seed {@seed} --count {@count}{level}{ago}"
}

pub fn make(recipe: Recipe) -> Worksheet {
  claim result.recipe == recipe and result.exercises.size == recipe.count
  claim every index, exercise in result.exercises {
    are_of_level(exercise.riddle.clues.map(clue => clock_of(clue)), recipe.level_of(index))
  }

  var rng = random.new(recipe.seed), exercises = List<Exercise>()
  for index in 0..recipe.count {
    riddle = maker.make(edit rng, recipe.level_of(index))
    exercises.push(Exercise { follow_up: FollowUp.of(riddle.family, recipe.ago), riddle })
  }

  Worksheet { recipe, exercises }
}

test "a mixed sheet gets harder" {
  recipe = Recipe { seed: 1, count: 5, level: none }
  expect List.filled_by(5, index => recipe.level_of(index))
    == [:easy, :easy, :medium, :medium, :hard]
}
