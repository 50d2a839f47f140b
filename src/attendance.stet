// Records the lists' existing replies against distinct guests, and asks about the rest.
part attendance_lemmas

import ./invitation { Guest }
import ./overlap { Overlap }
import ./questions { Questions }
import ./replies { Answer, Senders }
import ./roll { Entry, Roll }
import ./words

// One row's word on whether a person is coming.
data Vote { person: Size, seat: Size, attends: Bool }

// Each person who is in a row is a guest just once, in that row's household, and nobody else is.
pub spec fn are_everyone(guests: [Guest], roll: Roll, same: Overlap) -> Bool {
  has_all = every at, seat in roll.seats {
    any guest in guests {
      same.person_of.get(at) == guest.person
        and same.household_of.get(seat.entry) == guest.household
    }
  }

  has_no_others = every guest in guests {
    any at, seat in roll.seats {
      same.person_of.get(at) == guest.person
        and same.household_of.get(seat.entry) == guest.household
    }
  }

  same.keeps_members_apart(roll)
    and has_all
    and has_no_others
    and guests.all_distinct(guest => guest.person)
}

// Everyone in any of the household's rows is in this row too.
pub spec fn has_whole_household(roll: Roll, same: Overlap, entry: Size) -> Bool {
  every at, seat in roll.seats {
    if same.household_of.get(seat.entry) == same.household_of.get(entry) {
      any own_at, own in roll.seats {
        own.entry == entry and same.person_of.get(own_at) == same.person_of.get(at)
      }
    }
  }
}

// Whether a row's reply says whom it's for, before it's compared with any other reply.
spec fn is_clear(roll: Roll, same: Overlap, at: Size) -> Bool {
  entry = roll.entries.get(at) else return false
  household = same.household_of.get(at) else return false
  size = entry.row.members.size
  match entry.reply {
    :count(coming) =>
      coming == size and has_whole_household(roll, same, at) and not same.unsure.has(household)
    :accepted => entry.row.members.all(member => member.name is not none)
      and (size <= 1 or not entry.row.may_be_fewer)
    :unclear => false
    :awaited | :declined | :zero | :everyone | :by_name(_) => true
  }
}

// Returns whether each person who has clearly replied is coming.
pub fn record(
  roll: Roll,
  same: Overlap,
  guests: [Guest],
  edit questions: Questions,
) -> Map<Size, Bool> {
  proved require are_everyone(guests, roll, same)

  guest_for = Map.of(guests, guest => (guest.person, guest))
  var attendance = Map<Size, Bool>()
  for person, own in votes(roll, same, guests, edit questions).group_by(vote => vote.person) {
    seats = own.map(vote => roll.seats[vote.seat])
    sources = seats.map(seat => roll.entries[seat.entry].source)
    name = seats.filter_map(seat => seat.name).first()?.full() else "an unnamed guest"
    is_covered = guest_for[person].events.all(event => {
      seats.any(seat => not seat.terms.is_stated or seat.terms.invited.has(event))
    })

    if own.any(vote => vote.attends != own[0].attends) {
      questions.raise(
        :reply,
        sources,
        "The replies for {name} disagree. Which is right?",
        unrecorded,
      )
    } else if not is_covered {
      text =
        "Another row gives {name} more events than this reply was for. Does it cover those too?"
      questions.raise(:reply, sources, text, unrecorded)
    } else {
      attendance[person] = own[0].attends
    }
  }

  attendance
}

const unrecorded = "This reply isn't imported."

fn votes(roll: Roll, same: Overlap, guests: [Guest], edit questions: Questions) -> List<Vote> {
  proved require are_everyone(guests, roll, same)

  sizes = household_sizes(guests)
  var readings = List<List<Answer>?>(), in_question = Set<Size>()
  for at in 0..roll.entries.size {
    answers = answers_in(roll, same, at, guests, sizes)
    if answers is none { in_question.add(same.household_of[at]) }
    readings.push(answers)
  }

  var found = List<Vote>()
  for at, answers in readings {
    entry = roll.entries[at]
    household = same.household_of[at]

    // One list's plain "yes" may be the very reply that another has as "yes, for two".
    is_suspect =
      entry.reply is :accepted and entry.row.members.size > 1 and in_question.has(household)
    if answers is some(clear) and not is_suspect {
      for answer in clear {
        seat = entry.first_seat + answer.member
        found.push(Vote { person: same.person_of[seat], seat, attends: answer.attends })
      }
    } else {
      ask_who(entry, sizes[household], same.unsure.has(household), edit questions)
    }
  }

  found
}

spec fn are_sizes_of(guests: [Guest], sizes: Map<Size, Int>) -> Bool {
  every household: Size {
    (sizes.get(household) else 0) == guests.count(guest => guest.household == household)
  }
}

fn household_sizes(guests: [Guest]) -> Map<Size, Int> {
  claim are_sizes_of(guests, result)

  var sizes = Map<Size, Int>()
  for guest in guests { sizes.increment(guest.household) }
  sizes
}

// Returns none unless the row's reply is clear.
fn answers_in(
  roll: Roll,
  same: Overlap,
  at: Size,
  guests: [Guest],
  sizes: Map<Size, Int>,
) -> List<Answer>? {
  proved require are_everyone(guests, roll, same) and are_sizes_of(guests, sizes)
  proved require at < roll.entries.size

  claim (result is not none) == is_clear(roll, same, at)
  claim if result is some(answers) {
    roll.entries[at].reply.gives(answers, roll.entries[at].row.members.size)
  }

  entry = roll.entries[at]
  household = same.household_of[at]
  proof whole_household_by_size(guests, roll, same, at)
  replies.assign(entry.reply, Senders {
    row_size: entry.row.members.size,
    has_unnamed: entry.row.members.any(member => member.name is none),
    may_be_fewer: entry.row.may_be_fewer,
    household_size: if same.unsure.has(household) { none } else { Size(sizes[household]) },
  })
}

fn ask_who(entry: Entry, size: Int, is_unsure: Bool, edit questions: Questions) {
  household = if is_unsure { "whose size is in question" } else { "of {size}" }
  quoted = entry.reply_cells.filter(cell => not cell.is_empty()).map(cell => "“{cell}”")
  text = "Whom is the reply {words.listed(quoted)} for, in a household {household}?"
    + " Write “all”, or names, as in “Sam and Jo yes, others no”."
    + if quoted.size > 1 { " The reply columns have to agree." } else { "" }
  questions.raise(:reply, [entry.source], text, unrecorded)
}
