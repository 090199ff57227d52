// A second question under a riddle, about how old its people were some years ago.
import ./families { Family }
import ./statements { Person }

pub type YearsAgo = Int where 1 <= it <= 10, "has to be from 1 to 10"

pub data PastAge { person: Person, age: Int }

// The question and its answer are both worded from this, so they're about the same people.
pub data FollowUp { years: YearsAgo, ages: List<PastAge> }

// Leaves out anyone who wasn't born yet. Returns none if that's everyone, or if `ago` is none.
pub fn FollowUp.of(family: Family, ago: YearsAgo?) -> FollowUp? {
  years = try ago
  var ages = List<PastAge>()
  for person in 0..family.members.size {
    age = family.ages[person] - years
    if age >= 0 { ages.push(PastAge { person, age }) }
  }

  if ages.is_empty() { return none }
  FollowUp { years, ages }
}
