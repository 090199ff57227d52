// A second question under a riddle, about how old its people were some years ago.
import ./families { Family }
import ./statements { Mention, Person, everyone_is_born }

pub type YearsAgo = Int where 1 <= it <= 10, "has to be from 1 to 10"

pub data PastAge { person: Person, age: Int }

// The question and its answer are both worded from this, so they're about the same people.
pub data FollowUp { years: YearsAgo, ages: List<PastAge> }

// Leaves out anyone who wasn't born yet. Returns none if that's everyone, or if `ago` is none.
pub fn FollowUp.of(family: Family, ago: YearsAgo?) -> FollowUp? {
  // Nobody is mentioned before their birth, in the sense that holds for a clue.
  claim if result is some(follow_up) {
    every past in follow_up.ages {
      mention = Mention { person: past.person, time: :ago(follow_up.years) }
      everyone_is_born(:aged(mention, past.age), family.ages)
    }
  }

  // It's about the years that were asked for, and each age is today's less those years.
  claim if result is some(follow_up) {
    ago == follow_up.years and every past in follow_up.ages {
      past.person < family.members.size and past.age == family.ages[past.person] - follow_up.years
    }
  }

  // Everyone who was born by then is asked about, once, in the family's order.
  claim if ago is some(years) {
    every person in 0..family.members.size {
      if family.ages[person] >= years {
        result is some(follow_up) and any past in follow_up.ages { past.person == person }
      }
    }
  }

  claim if result is some(follow_up) {
    not follow_up.ages.is_empty() and every at, past in follow_up.ages {
      every earlier in 0..at { follow_up.ages[earlier].person < past.person }
    }
  }

  years = try ago
  var ages = List<PastAge>()
  for person in 0..family.members.size {
    age = family.ages[person] - years
    if age >= 0 { ages.push(PastAge { person, age }) }
  }

  if ages.is_empty() { return none }
  FollowUp { years, ages }
}
