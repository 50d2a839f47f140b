// The lemmas for attendance.stet's claims, and the terms that only its helpers' claims use.
part of attendance

spec fn are_households_of(guests: [Guest], guests_of: Map<Size, List<Guest>>) -> Bool {
  every household, at_home in guests_of {
    at_home == guests.filter(guest => guest.household == household)
  }
}

// Each is the word of its seat's row.
spec fn are_real(found: [Vote], roll: Roll, same: Overlap, guests: [Guest]) -> Bool {
  every vote in found {
    same.person_of.get(vote.seat) == vote.person
      and is_vote(roll, same, guests, vote.seat, vote.attends)
  }
}

// Whatever the seat's row says of it is among `found`.
spec fn has_votes_of(at: Size, found: [Vote], roll: Roll, same: Overlap, guests: [Guest]) -> Bool {
  every attends: Bool {
    if is_vote(roll, same, guests, at, attends) {
      any vote in found { vote.seat == at and vote.attends == attends }
    }
  }
}

spec fn are_votes_about(
  person: Size,
  own: [Vote],
  roll: Roll,
  same: Overlap,
  guests: [Guest],
) -> Bool {
  is_sound = every vote in own {
    same.person_of.get(vote.seat) == person and is_vote(roll, same, guests, vote.seat, vote.attends)
  }

  is_sound and every at in 0..roll.seats.size {
    if same.person_of.get(at) == person { has_votes_of(at, own, roll, same, guests) }
  }
}

// A row's members are different people, and all in its household. So the two are the same size just
// when nobody in the household is missing from the row.
proof fn whole_household_by_size(guests: [Guest], roll: Roll, same: Overlap, at: Size) {
  require are_everyone(guests, roll, same), at < roll.entries.size

  claim has_whole_household(roll, same, at)
    == (guests.count(guest => guest.household == same.household_of[at])
      == roll.entries[at].row.members.size)

  entry = roll.entries[at]
  size = entry.row.members.size
  household = same.household_of[at]
  at_home = guests.filter(guest => guest.household == household)
  persons = at_home.map(guest => guest.person)
  in_row = persons_in(roll, same, at)
  prove persons.size == guests.count(guest => guest.household == household)
  prove at_home.all_distinct(guest => guest.person)
  prove persons.all_distinct(person => person)
  prove in_row.all_distinct(person => person)
  prove every person in in_row { persons.has(person) }
  pigeonhole(in_row, person => person, persons)
  if has_whole_household(roll, same, at) {
    prove every guest in at_home { in_row.has(guest.person) }
    pigeonhole(at_home, guest => guest.person, in_row)
  } else {
    prove any person in persons { not in_row.has(person) }
  }
}

spec fn persons_in(roll: Roll, same: Overlap, at: Size) -> [Size] {
  require same.fits(roll), at < roll.entries.size

  claim result.size == roll.entries[at].row.members.size
  claim every member, person in result {
    person == same.person_of[roll.entries[at].first_seat + member]
  }

  claim every seat_at, seat in roll.seats {
    if seat.entry == at { result.has(same.person_of[seat_at]) }
  }

  entry = roll.entries[at]
  if entry.row.members.is_empty() { return [] }
  same.person_of[entry.first_seat..entry.first_seat + entry.row.members.size]
}

proof fn own_votes(person: Size, all_votes: [Vote], roll: Roll, same: Overlap, guests: [Guest]) {
  require are_real(all_votes, roll, same, guests)
  require every at in 0..roll.seats.size { has_votes_of(at, all_votes, roll, same, guests) }

  claim are_votes_about(person, all_votes.filter(vote => vote.person == person), roll, same, guests)
}

pub proof fn settled_is_safe(
  roll: Roll,
  same: Overlap,
  guests: [Guest],
  guest: Guest,
  attends: Bool,
) {
  about is_settled(roll, same, guests, guest, attends)

  claim if is_settled(roll, same, guests, guest, attends) {
    is_no_guess(roll, same, guests, guest.person, attends)
  }

  claim if same.fits(roll) and attends and is_settled(roll, same, guests, guest, attends) {
    not has_declined(roll, same, guest.person)
  }

  claim if are_everyone(guests, roll, same)
      and same.has_one_home_each(roll)
      and guests.has(guest)
      and is_settled(roll, same, guests, guest, attends) {
    picks_no_name(roll, same, guests, guest, attends)
  }
}
