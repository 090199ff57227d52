test "a family has its own initials and believable ages" (seed: u64, size: FamilySize) {
  var rng = random.new(seed)
  family = invent(edit rng, size)
  expect family.members.size == size and family.members[0].role == :child
  expect Set.of(family.members.map(member => member.name[0])).size == size
  expect Set.of(family.ages[..size]).size == size

  for i, elder in family.members {
    expect 1 <= family.ages[i] <= 85
    for j, younger in family.members {
      is_a_generation_up = (elder.role == :parent and younger.role is :child | :sibling)
        or (elder.role == :grandparent and younger.role != :grandparent)
      if is_a_generation_up { expect family.ages[i] - family.ages[j] >= 20 }
    }
  }
}

test "a name goes with its owner's pronoun" (seed: u64, size: FamilySize) {
  var rng = random.new(seed)
  for member in invent(edit rng, size).members {
    expect female_names.has(member.name) == (member.gender.subject == "she")
    expect male_names.has(member.name) == (member.gender.subject == "he")
  }
}

test "no initial looks like a digit or a times sign" {
  for name in female_names + male_names { expect not "IOX".has(name[0]) }
}
