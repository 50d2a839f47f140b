// Records the lists' existing replies against distinct guests, and asks about the rest.
import ./invitation { Guest }
import ./overlap { Overlap }
import ./questions { Questions }
import ./replies { Answer, Senders }
import ./roll { Entry, Roll }
import ./words

// One row's word on whether a person is coming.
data Vote { person: Size, seat: Size, attends: Bool }

// Returns whether each person who has clearly replied is coming.
pub fn record(
  roll: Roll,
  same: Overlap,
  guests: [Guest],
  edit questions: Questions,
) -> Map<Size, Bool> {
  guest_for = Map.of(guests, guest => (guest.person, guest))
  var attendance = Map<Size, Bool>()
  for person, own in votes(roll, same, guests, edit questions).group_by(vote => vote.person) {
    seats = own.map(vote => roll.seats[vote.seat])
    sources = seats.map(seat => roll.entries[seat.entry].source)
    name = seats.filter_map(seat => seat.name).first()?.full() else "an unnamed guest"
    is_covered = guest_for[person].events.all(event => {
      seats.any(seat => not seat.terms.is_stated or seat.terms.invited.has(event))
    })

    if own.any(vote => vote.attends != own[0].attends) {
      questions.raise(
        :reply,
        sources,
        "The replies for {name} disagree. Which is right?",
        unrecorded,
      )
    } else if not is_covered {
      text =
        "Another row gives {name} more events than this reply was for. Does it cover those too?"
      questions.raise(:reply, sources, text, unrecorded)
    } else {
      attendance[person] = own[0].attends
    }
  }

  attendance
}

const unrecorded = "This reply isn't imported."

fn votes(roll: Roll, same: Overlap, guests: [Guest], edit questions: Questions) -> List<Vote> {
  var sizes = Map<Size, Int>()
  for guest in guests { sizes.increment(guest.household) }

  var readings = List<List<Answer>?>(), in_question = Set<Size>()
  for at, entry in roll.entries {
    household = same.household_of[at]
    answers = replies.assign(entry.reply, Senders {
      row_size: entry.row.members.size,
      has_unnamed: entry.row.members.any(member => member.name is none),
      may_be_fewer: entry.row.may_be_fewer,
      household_size: if same.unsure.has(household) { none } else { Size(sizes[household]) },
    })

    if answers is none { in_question.add(household) }
    readings.push(answers)
  }

  var found = List<Vote>()
  for at, answers in readings {
    entry = roll.entries[at]
    household = same.household_of[at]

    // One list's plain "yes" may be the very reply that another has as "yes, for two".
    is_suspect =
      entry.reply is :accepted and entry.row.members.size > 1 and in_question.has(household)
    if answers is some(clear) and not is_suspect {
      for answer in clear {
        seat = entry.first_seat + answer.member
        found.push(Vote { person: same.person_of[seat], seat, attends: answer.attends })
      }
    } else {
      ask_who(entry, sizes[household], same.unsure.has(household), edit questions)
    }
  }

  found
}

fn ask_who(entry: Entry, size: Int, is_unsure: Bool, edit questions: Questions) {
  household = if is_unsure { "whose size is in question" } else { "of {size}" }
  quoted = entry.reply_cells.filter(cell => not cell.is_empty()).map(cell => "“{cell}”")
  text = "Whom is the reply {words.listed(quoted)} for, in a household {household}?"
    + " Write “all”, or names, as in “Sam and Jo yes, others no”."
    + if quoted.size > 1 { " The reply columns have to agree." } else { "" }
  questions.raise(:reply, [entry.source], text, unrecorded)
}
