// Records the lists' existing replies against distinct guests, and asks about the rest.
part attendance_lemmas

import ./hosts { Household }
import ./invitation { Guest }
import ./overlap { Overlap }
import ./questions { Questions }
import ./replies { Answer, Senders }
import ./roll { Entry, Roll }
import ./words

// One row's word on whether a person is coming.
data Vote { person: Size, seat: Size, attends: Bool }

// Each person who is in a row is a guest just once, in that row's household, and nobody else is.
pub spec fn are_everyone(guests: [Guest], roll: Roll, same: Overlap) -> Bool {
  has_all = every at, seat in roll.seats {
    any guest in guests {
      same.person_of.get(at) == guest.person
        and same.household_of.get(seat.entry) == guest.household
    }
  }

  has_no_others = every guest in guests {
    any at, seat in roll.seats {
      same.person_of.get(at) == guest.person
        and same.household_of.get(seat.entry) == guest.household
    }
  }

  same.keeps_members_apart(roll)
    and has_all
    and has_no_others
    and guests.all_distinct(guest => guest.person)
}

// Everyone in any of the household's rows is in this row too.
pub spec fn has_whole_household(roll: Roll, same: Overlap, entry: Size) -> Bool {
  every at, seat in roll.seats {
    if same.household_of.get(seat.entry) == same.household_of.get(entry) {
      any own_at, own in roll.seats {
        own.entry == entry and same.person_of.get(own_at) == same.person_of.get(at)
      }
    }
  }
}

// The row's reply is a smaller number, which can only mean its host and so many of their places.
spec fn is_for_host(roll: Roll, same: Overlap, guests: [Guest], at: Size) -> Bool {
  opaque

  entry = roll.entries.get(at) else return false
  household = same.household_of.get(at) else return false
  :count(coming) = entry.reply else return false
  host = entry.host else return false
  person = same.person_of.get(entry.first_seat + host) else return false
  0 < coming < entry.row.members.size
    and not entry.row.may_be_fewer
    and not same.may_lack_names.has(household)
    and (coming == 1 or not same.unsure.has(household))
    and hosts.is_only_reading(guests.filter(guest => guest.household == household), person, coming)
}

// Whether a row's reply says whom it's for, before it's compared with any other reply.
spec fn is_clear(roll: Roll, same: Overlap, guests: [Guest], at: Size) -> Bool {
  entry = roll.entries.get(at) else return false
  household = same.household_of.get(at) else return false
  size = entry.row.members.size
  match entry.reply {
    :count(coming) => (coming == size
        and has_whole_household(roll, same, at)
        and not same.unsure.has(household))
      or is_for_host(roll, same, guests, at)
    :accepted => entry.row.members.all(member => member.name is not none)
      and (size <= 1 or not entry.row.may_be_fewer)
    :unclear => false
    :awaited | :declined | :zero | :everyone | :by_name(_) => true
  }
}

spec fn is_in_question(roll: Roll, same: Overlap, guests: [Guest], household: Size) -> Bool {
  any at in 0..roll.entries.size {
    same.household_of.get(at) == household and not is_clear(roll, same, guests, at)
  }
}

// Whether a row's reply is taken at its word.
spec fn stands(roll: Roll, same: Overlap, guests: [Guest], at: Size) -> Bool {
  entry = roll.entries.get(at) else return false
  household = same.household_of.get(at) else return false
  is_yes_for_several = entry.reply is :accepted and entry.row.members.size > 1
  is_clear(roll, same, guests, at)
    and not (is_yes_for_several and is_in_question(roll, same, guests, household))
}

// Whether the reply in a seat's own row stands, and says this of the seat.
spec fn is_vote(roll: Roll, same: Overlap, guests: [Guest], at: Size, attends: Bool) -> Bool {
  seat = roll.seats.get(at) else return false
  entry = roll.entries[seat.entry]
  stands(roll, same, guests, seat.entry) and entry.says(at, attends)
}

pub spec fn is_settled(
  roll: Roll,
  same: Overlap,
  guests: [Guest],
  guest: Guest,
  attends: Bool,
) -> Bool {
  is_agreed(roll, same, guests, guest, attends)
    and not has_unassigned_reply(roll, same, guests, guest.person)
}

// One of the guest's rows says so, none says otherwise, and the replies cover all their events.
spec fn is_agreed(roll: Roll, same: Overlap, guests: [Guest], guest: Guest, attends: Bool) -> Bool {
  is_said = any at in 0..roll.seats.size {
    same.person_of.get(at) == guest.person and is_vote(roll, same, guests, at, attends)
  }

  is_denied = any at in 0..roll.seats.size {
    same.person_of.get(at) == guest.person and is_vote(roll, same, guests, at, not attends)
  }

  is_said and not is_denied and every event in guest.events {
    any at, seat in roll.seats {
      same.person_of.get(at) == guest.person
        and is_vote(roll, same, guests, at, attends)
        and (not seat.terms.is_stated or seat.terms.invited.has(event))
    }
  }
}

// A row of the person's own says so. If it only gives a number, that number is everyone in the
// household, or its only named guest and places that are alike, so there was nobody to choose
// between.
pub spec fn is_no_guess(
  roll: Roll,
  same: Overlap,
  guests: [Guest],
  person: Size,
  attends: Bool,
) -> Bool {
  any at, seat in roll.seats {
    entry = roll.entries[seat.entry]
    is_choice = entry.reply is :count(coming)
      and (coming != entry.row.members.size or not has_whole_household(roll, same, seat.entry))
      and not is_for_host(roll, same, guests, seat.entry)
    same.person_of.get(at) == person and entry.says(at, attends) and not is_choice
  }
}

// A row of the person's own says so, and not by a number that leaves some of the row out.
spec fn is_said_outright(roll: Roll, same: Overlap, person: Size, attends: Bool) -> Bool {
  any at, seat in roll.seats {
    entry = roll.entries[seat.entry]
    same.person_of.get(at) == person
      and entry.says(at, attends)
      and not (entry.reply is :count(coming) and coming < entry.row.members.size)
  }
}

// A smaller number never declines for a named guest, or picks one of two who live together.
pub spec fn picks_no_name(
  roll: Roll,
  same: Overlap,
  guests: [Guest],
  guest: Guest,
  attends: Bool,
) -> Bool {
  is_only_name = every other in guests {
    if other.household == guest.household and other.is_named { other.person == guest.person }
  }

  not guest.is_named
    or is_said_outright(roll, same, guest.person, attends)
    or (attends and is_only_name)
}

// One of the person's rows has a reply that can't be assigned to its members.
pub spec fn has_unassigned_reply(roll: Roll, same: Overlap, guests: [Guest], person: Size) -> Bool {
  any at, seat in roll.seats {
    same.person_of.get(at) == person and not stands(roll, same, guests, seat.entry)
  }
}

pub spec fn has_declined(roll: Roll, same: Overlap, person: Size) -> Bool {
  any at, seat in roll.seats {
    entry = roll.entries[seat.entry]
    same.person_of.get(at) == person and entry.says(at, false)
  }
}

// Returns whether each person who has clearly replied is coming.
pub fn record(
  roll: Roll,
  same: Overlap,
  guests: [Guest],
  edit questions: Questions,
) -> Map<Size, Bool> {
  proved require are_everyone(guests, roll, same)

  claim every guest in guests {
    every attends: Bool {
      (result.get(guest.person) == attends) == is_settled(roll, same, guests, guest, attends)
    }
  }

  guest_for = Map.of(guests, guest => (guest.person, guest))
  (all_votes, unassigned) = votes(roll, same, guests, edit questions)
  in_doubt = people_in(unassigned, roll, same)
  votes_for = all_votes.group_by(vote => vote.person)
  prove every guest in guests { guest_for.get(guest.person) == guest }
  var attendance = Map<Size, Bool>()
  for person, own in votes_for {
    invariant every guest in guests {
      if _rest.has(guest.person) or not votes_for.has(guest.person) {
        not attendance.has(guest.person)
      } else {
        every attends: Bool {
          (attendance.get(guest.person) == attends)
            == is_settled(roll, same, guests, guest, attends)
        }
      }
    }

    prove any guest in guests { guest.person == person } by {
      prove same.person_of.get(own[0].seat) == person
    }

    prove guest_for.get(person) is some(guest) and guest.person == person and guests.has(guest)
    prove own == all_votes.filter(vote => vote.person == person)
    proof own_votes(person, all_votes, roll, same, guests)
    if agreed_reply(guest_for[person], own, roll, same, guests, edit questions) is some(attends)
        and not in_doubt.has(person) {
      attendance[person] = attends
    }
  }

  attendance
}

fn people_in(entries: Set<Size>, roll: Roll, same: Overlap) -> Set<Size> {
  proved require same.fits(roll)

  claim every person: Size {
    result.has(person)
      == any at, seat in roll.seats { same.person_of[at] == person and entries.has(seat.entry) }
  }

  var found = Set<Size>()
  for at, seat in roll.seats {
    if entries.has(seat.entry) { found.add(same.person_of[at]) }
  }

  found
}

// `own` is all the votes about the guest. It returns none, and asks, unless they agree.
fn agreed_reply(
  guest: Guest,
  own: [Vote],
  roll: Roll,
  same: Overlap,
  guests: [Guest],
  edit questions: Questions,
) -> Bool? {
  proved require own.size > 0 and are_votes_about(guest.person, own, roll, same, guests)

  claim every attends: Bool {
    (result == attends) == is_agreed(roll, same, guests, guest, attends)
  }

  seats = own.map(vote => roll.seats[vote.seat])
  sources = seats.map(seat => roll.entries[seat.entry].source)
  tags = own.map(vote => roll.tag(vote.seat))
  name = seats.filter_map(seat => seat.name).first()?.full() else "an unnamed guest"
  if own.any(vote => vote.attends != own[0].attends) {
    text = "The replies for {name} disagree. Which is right?"
    questions.raise(:replies_disagree, sources, text, unrecorded, tags)
    return none
  }

  prove every at in 0..roll.seats.size {
    if same.person_of.get(at) == guest.person {
      not is_vote(roll, same, guests, at, not own[0].attends)
    }
  } by {
    prove has_votes_of(at, own, roll, same, guests)
  }

  is_covered = guest.events.all(event => {
    seats.any(seat => not seat.terms.is_stated or seat.terms.invited.has(event))
  })

  if not is_covered {
    text = "Another row gives {name} more events than this reply was for. Does it cover those too?"
    questions.raise(:narrow_reply, sources, text, unrecorded, tags)
    return none
  }

  own[0].attends
}

const unrecorded = "This reply isn't imported."

// It also returns the rows whose replies can't be assigned, and asks whom those are for.
fn votes(
  roll: Roll,
  same: Overlap,
  guests: [Guest],
  edit questions: Questions,
) -> (List<Vote>, Set<Size>) {
  proved require are_everyone(guests, roll, same)

  claim are_real(result.0, roll, same, guests)
  claim every at in 0..roll.seats.size { has_votes_of(at, result.0, roll, same, guests) }
  claim every at in 0..roll.entries.size { result.1.has(at) == not stands(roll, same, guests, at) }

  guests_of = guests.group_by(guest => guest.household)
  var readings = List<List<Answer>?>(), in_question = Set<Size>()
  for at in 0..roll.entries.size {
    invariant readings.size == at and every done, answers in readings {
      (answers is not none) == is_clear(roll, same, guests, done)
        and if answers is some(clear) { roll.entries[done].gives(clear) } else { true }
    }

    invariant every household: Size {
      in_question.has(household) == any done in 0..at {
        same.household_of[done] == household and not is_clear(roll, same, guests, done)
      }
    }

    answers = answers_in(roll, same, at, guests, guests_of)
    if answers is none { in_question.add(same.household_of[at]) }
    readings.push(answers)
  }

  var found = List<Vote>(), unassigned = Set<Size>()
  for at, answers in readings {
    invariant every done, seat in roll.seats {
      if seat.entry < at { has_votes_of(done, found, roll, same, guests) }
    }

    entry = roll.entries[at]
    household = same.household_of[at]

    // One list's plain "yes" may be the very reply that another has as "yes, for two".
    is_suspect =
      entry.reply is :accepted and entry.row.members.size > 1 and in_question.has(household)
    prove (answers is not none and not is_suspect) == stands(roll, same, guests, at)
    if answers is some(clear) and not is_suspect {
      found.append(votes_in(roll, same, guests, at, clear))
    } else {
      unassigned.add(at)
      ask_who(entry, guests_of[household].size, same.unsure.has(household), edit questions)
    }
  }

  (found, unassigned)
}

fn votes_in(roll: Roll, same: Overlap, guests: [Guest], at: Size, answers: [Answer]) -> List<Vote> {
  proved require same.fits(roll) and stands(roll, same, guests, at)
  proved require roll.entries[at].gives(answers)

  claim are_real(result, roll, same, guests)
  claim every seat_at, seat in roll.seats {
    if seat.entry == at { has_votes_of(seat_at, result, roll, same, guests) }
  }

  answers.map(answer => {
    seat = roll.entries[at].first_seat + answer.member
    Vote { person: same.person_of[seat], seat, attends: answer.attends }
  })
}

// Returns none unless the row's reply is clear.
fn answers_in(
  roll: Roll,
  same: Overlap,
  at: Size,
  guests: [Guest],
  guests_of: Map<Size, List<Guest>>,
) -> List<Answer>? {
  proved require are_everyone(guests, roll, same) and are_households_of(guests, guests_of)
  proved require at < roll.entries.size

  claim (result is not none) == is_clear(roll, same, guests, at)
  claim if result is some(answers) { roll.entries[at].gives(answers) }

  entry = roll.entries[at]
  household = same.household_of[at]
  proof whole_household_by_size(guests, roll, same, at)
  replies.assign(entry.reply, Senders {
    row_size: entry.row.members.size,
    has_unnamed: entry.row.members.any(member => member.name is none),
    may_be_fewer: entry.row.may_be_fewer,
    household_size: if same.unsure.has(household) { none } else { guests_of[household].size },
    host: clear_host(roll, same, at, guests_of[household]),
  })
}

// Returns the row's host, if its reply is a number that can be taken for them without a guess.
fn clear_host(roll: Roll, same: Overlap, at: Size, at_home: [Guest]) -> Size? {
  entry = roll.entries[at]
  :count(coming) = entry.reply else return none
  host = try entry.host
  person = same.person_of[entry.first_seat + host]
  household = Household {
    guests: at_home,
    may_lack_names: same.may_lack_names.has(same.household_of[at]),
    is_unsure: same.unsure.has(same.household_of[at]),
  }

  if household.leaves_no_choice(person, coming) { host } else { none }
}

fn ask_who(entry: Entry, size: Int, is_unsure: Bool, edit questions: Questions) {
  household = if is_unsure { "whose size is in question" } else { "of {size}" }
  quoted = entry.reply_cells.filter(cell => not cell.is_empty()).map(cell => "“{cell}”")
  text = "Whom is the reply {words.listed(quoted)} for, in a household {household}?"
    + " Write “all”, or names, as in “Sam and Jo yes, others no”."
    + if quoted.size > 1 { " The reply columns have to agree." } else { "" }
  meanwhile = "No reply is imported for anyone in this row, even from another row."
    + " Answering ok doesn't change that."
  questions.raise(:whose_reply, [entry.source], text, meanwhile)
}
