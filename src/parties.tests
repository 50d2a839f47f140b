const guests: List<Guest> = [
  Guest { person: 0, household: 0, is_named: true, events: [0, 1] },
  Guest { person: 1, household: 0, is_named: false, events: [0] },
  Guest { person: 2, household: 1, is_named: true, events: [0, 1] },
  Guest { person: 3, household: 0, is_named: true, events: [0, 1] },
  Guest { person: 4, household: 2, is_named: true, events: [] },
]

test "a household is divided by events, and never joins another" {
  members = divide(guests).map(party => party.members.map(member => member.person))
  expect members == [[0, 3], [1], [2]]
}

test "a headcount has the named guests and the unnamed places" {
  expect headcount(divide(guests), 0) == Headcount { named: 3, unnamed: 1 }
  expect headcount(divide(guests), 1) == Headcount { named: 3, unnamed: 0 }
}

test "a divided household has one label, and an uninvited one has none" {
  expect households(divide(guests)) == [0, 1]
}
