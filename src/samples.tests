// Hand-made families and statements, for the other tests.
import ./families { Family, Member }
import ./statements { Ages, Mention, Person, Time }

pub const tom: Person = 0
pub const maya: Person = 1
pub const eva: Person = 2

// Tom, his mother Maya and, if she has an age, his sister Eva.
pub fn family_aged(ages: Ages) -> Family {
  var members: List<Member> = [
    Member { name: "Tom", gender: :male, role: :child },
    Member { name: "Maya", gender: :female, role: :parent },
  ]

  if ages[eva] != 0 {
    members.push(Member { name: "Eva", gender: :female, role: :sibling })
  }

  Family { members, ages, outing: "at the zoo" }
}

pub fn at(person: Person, time: Time = :now) -> Mention { Mention { person, time } }
