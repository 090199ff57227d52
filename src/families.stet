// Invents a child and some relatives, with believable ages.
import random
import ./promises { is_believable }
import ./statements { Ages, max_people }

pub table Gender | subject: Str | possessive: Str {
  female         | "she"        | "her"
  male           | "he"         | "his"
}

// What someone is to the family's first member, who is the child.
pub type Role = child | sibling | parent | parents_sibling | grandparent

pub data Member { name: Text, gender: Gender, role: Role }

pub type FamilySize = Int where 2 <= it <= max_people

// `outing` sets the scene, as in "Tom is at the zoo".
pub data Family { members: List<Member>, ages: Ages, outing: Text }
  where 2 <= members.size <= max_people

// Initials are the equations' variables, so none is I, O or X.
const female_names: List<Text> = [
  "Amara", "Anna", "Bella", "Carmen", "Clara", "Dina", "Eva", "Fatima", "Grace", "Hana", "Julia",
  "Keiko", "Leila", "Lucy", "Maya", "Mei", "Nadia", "Priya", "Rosa", "Ruth", "Sofia", "Tara",
  "Vera", "Wendy", "Yasmin", "Zoe",
]

const male_names: List<Text> = [
  "Adam", "Arjun", "Ben", "Carl", "David", "Diego", "Emil", "Felix", "George", "Hassan", "Hugo",
  "Jamal", "Kenji", "Kofi", "Leo", "Mateo", "Noah", "Paul", "Ravi", "Samuel", "Tom", "Victor",
  "Walter", "Yusuf", "Zach",
]

const outings: List<Text> = [
  "at the zoo",
  "on a picnic",
  "baking bread",
  "flying a kite",
  "at the beach",
  "waiting for a train",
  "doing a jigsaw",
  "planting a tree",
  "at the market",
  "playing cards",
  "looking at old photos",
  "on a camping trip",
  "painting a fence",
  "at a wedding",
]

// No two relatives are the same kind, so that "his sister" only ever means one person.
const relatives: List<(Role, Gender)> = [
  (:parent, :female),
  (:parent, :male),
  (:sibling, :female),
  (:sibling, :male),
  (:grandparent, :female),
  (:grandparent, :male),
  (:parents_sibling, :female),
  (:parents_sibling, :male),
]

pub fn Member.initial(self) -> Str { @name.first_bytes(1) }

pub fn pick<T: Copy>(edit rng: random.Rng, choices: [T]) -> T {
  require not choices.is_empty()

  choices[rng.below(choices.size)]
}

fn new_member(edit rng: random.Rng, role: Role, gender: Gender, others: [Member]) -> Member {
  claim every other in others { other.initial() != result.initial() }

  names = if gender == :female { female_names } else { male_names }
  free = names.filter(name => not others.any(other => name.first_bytes(1) == other.initial()))
  Member { name: pick(edit rng, free), gender, role }
}

spec fn is_usual_gap(years: Int, role: Role, generation: Int) -> Bool {
  match role {
    :child => years == 0
    :sibling => -6 <= years <= 6
    :parent => generation <= years <= generation + 4
    :parents_sibling => generation - 6 <= years <= generation + 4
    :grandparent => generation + 24 <= years <= generation + 32
  }
}

// `generation` is about how old the parents were when the child was born.
fn years_older_than_child(edit rng: random.Rng, role: Role, generation: Int) -> Int {
  claim is_usual_gap(result, role, generation)

  match role {
    :child => 0
    :sibling => pick(edit rng, [-1, 1]) * rng.between(1, 6)
    :parent => generation + rng.between(0, 4)
    :parents_sibling => generation + rng.between(-6, 4)
    :grandparent => generation + rng.between(24, 32)
  }
}

pub fn invent(edit rng: random.Rng, size: FamilySize) -> Family {
  claim result.members.size == size
  claim is_believable(result.members, result.ages)
  claim every at, member in result.members {
    every earlier in 0..at { result.members[earlier].initial() != member.initial() }
  }

  child_age = rng.between(4, 18)
  generation = rng.between(26, 35)
  kinds: List<(Role, Gender)> =
    [(:child, pick(edit rng, Gender.all))] + rng.sample(relatives, size - 1)

  var members = List<Member>(), ages: Ages = [0; max_people]
  for person, (role, gender) in kinds {
    invariant members.size == person
    invariant every at, member in members {
      every earlier in 0..at { members[earlier].initial() != member.initial() }
    }

    invariant every later in person..max_people { ages[later] == 0 }
    invariant every at, member in members {
      (member.role, member.gender) == kinds[at]
        and ages[at] >= 1
        and is_usual_gap(ages[at] - child_age, member.role, generation)
        and every earlier in 0..at { ages[earlier] != ages[at] }
    }

    members.push(new_member(edit rng, role, gender, members))

    // Draw again for a sibling who isn't born yet, or for two people of the same age.
    while ages[person] < 1 or ages[..person].has(ages[person]) {
      invariant is_usual_gap(ages[person] - child_age, role, generation) or ages[person] < 1

      ages[person] = child_age + years_older_than_child(edit rng, role, generation)
    }
  }

  Family { members, ages, outing: pick(edit rng, outings) }
}
