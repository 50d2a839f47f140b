// The lemmas for attendance.stet's claims.
part of attendance

// A row's members are different people, and all in its household. So the two are the same size just
// when nobody in the household is missing from the row.
proof fn whole_household_by_size(guests: [Guest], roll: Roll, same: Overlap, at: Size) {
  require are_everyone(guests, roll, same), at < roll.entries.size

  claim has_whole_household(roll, same, at)
    == (guests.count(guest => guest.household == same.household_of[at])
      == roll.entries[at].row.members.size)

  entry = roll.entries[at]
  size = entry.row.members.size
  household = same.household_of[at]
  at_home = guests.filter(guest => guest.household == household)
  persons = at_home.map(guest => guest.person)
  in_row = persons_in(roll, same, at)
  prove persons.size == guests.count(guest => guest.household == household)
  prove at_home.all_distinct(guest => guest.person)
  prove persons.all_distinct(person => person)
  prove in_row.all_distinct(person => person)
  prove every person in in_row { persons.has(person) }
  pigeonhole(in_row, person => person, persons)
  if has_whole_household(roll, same, at) {
    prove every guest in at_home { in_row.has(guest.person) }
    pigeonhole(at_home, guest => guest.person, in_row)
  } else {
    prove any person in persons { not in_row.has(person) }
  }
}

spec fn persons_in(roll: Roll, same: Overlap, at: Size) -> [Size] {
  require same.fits(roll), at < roll.entries.size

  claim result.size == roll.entries[at].row.members.size
  claim every member, person in result {
    person == same.person_of[roll.entries[at].first_seat + member]
  }

  claim every seat_at, seat in roll.seats {
    if seat.entry == at { result.has(same.person_of[seat_at]) }
  }

  entry = roll.entries[at]
  if entry.row.members.is_empty() { return [] }
  same.person_of[entry.first_seat..entry.first_seat + entry.row.members.size]
}
