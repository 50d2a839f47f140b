fn events_of_one_person(all_terms: [Terms]) -> List<Event> {
  mentions = all_terms.map(terms => Mention { person: 7, household: 0, is_named: true, terms })
  [guest] = gather(mentions, 3) else panic("one person is one guest")
  guest.events
}

test "two rows' invitations add up, in the wedding's order" {
  expect events_of_one_person([Terms { invited: [2] }, Terms { invited: [2, 0] }]) == [0, 2]
}

test "an event that a row rules out is withheld" {
  dinner_only = Terms { invited: [1], ruled_out: [0, 2] }
  expect events_of_one_person([Terms { invited: [0, 1, 2] }, dinner_only]) == [1]
}

test "the default never widens what a row states" {
  silent = Terms { invited: [0, 1, 2], is_stated: false }
  expect events_of_one_person([silent]) == [0, 1, 2]
  expect events_of_one_person([silent, Terms { invited: [1] }]) == [1]
}

test "members of a household keep their own events" {
  guests = gather(
    [
      Mention { person: 0, household: 0, is_named: true, terms: Terms { invited: [0, 1] } },
      Mention { person: 1, household: 0, is_named: false, terms: Terms { invited: [0] } },
    ],
    2,
  )

  expect guests.map(guest => guest.events) == [[0, 1], [0]]
}
