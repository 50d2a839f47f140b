// Turns the lists into parties and mailing labels, and asks about what they leave open.
import ./anchors { Tag }
import ./attendance
import ./events { Events }
import ./held { Imported }
import ./invitation { Event, Guest, Mention, is_due, mentions_of }
import ./known_rows { Source }
import ./labels { Label }
import ./names { Name }
import ./overlap { Overlap }
import ./parties { Party, heads, invited_count, times_listed }
import ./people { Kind }
import ./questions { Questions }
import ./roll { Entry, Roll }
import ./sheet { Sheet }

// What the rows say about one guest, apart from their events.
pub data Person {
  name: Name?,
  spellings: List<Name>,  // Their name in each row that gives it.
  kind: Kind,
  host: Text,  // The first guest whom their row names.
  sources: List<Source>,
  tags: List<Tag>,            // Which member they are in each of those rows.
  offers: List<List<Event>>,  // The events that each row gives, for the rows that give any.
}

pub data Plan {
  parties: List<Party>,
  people: Map<Size, Person>,
  attends: Map<Size, Bool>,
  labels: List<Label>,
}

pub fn make(sheets: [Sheet], events: Events, edit questions: Questions) -> Plan {
  anchor_bare_ids(sheets, events, edit questions)
  make_from(roll.collect(sheets, events, edit questions), events, edit questions)
}

// An Id without an anchor only shows its rows when the question is asked just as it was then. So
// this replays the runs that may have asked it, when a host's smaller number was still asked about.
fn anchor_bare_ids(sheets: [Sheet], events: Events, edit questions: Questions) {
  for earlier in questions.earlier_runs() {
    if not questions.has_bare_ids() { break }
    var replayed = copy earlier
    var listed = roll.collect(sheets, events, edit replayed)
    listed.forget_hosts()
    _ = make_from(listed, events, edit replayed)
    questions.adopt_ids(replayed)
  }
}

fn make_from(listed: Roll, events: Events, edit questions: Questions) -> Plan {
  same = overlap.find(listed, edit questions)
  made = build(listed, same, events, edit questions)
  held.ask(listed.held, made.named_guests(events), events, edit questions)
  questions.list_facts()
  questions.list_displaced()
  made
}

fn Plan.named_guests(self, events: Events) -> List<Imported> {
  @parties.flat_map(party => party.members).filter_map(guest => {
    person = @people[guest.person]
    Imported {
      name: (try person.name).full(),
      spellings: person.spellings,
      events: events.describe(guest.events),
      places: person.places(),
    }
  })
}

// `listed` is what the rows were read to say, and `same` is which of them are the same people.
fn build(listed: Roll, same: Overlap, events: Events, edit questions: Questions) -> Plan {
  proved require same.has_one_home_each(listed) and same.keeps_members_apart(listed)

  // Everyone in a party is in some row, and all their rows are in the party's household.
  claim every party in result.parties {
    every member in party.members {
      same.person_of.has(member.person) and every at, seat in listed.seats {
        if same.person_of[at] == member.person { same.household_of[seat.entry] == party.household }
      }
    }
  }

  // A guest counts as named just when one of their rows names them.
  claim every party in result.parties {
    every member in party.members {
      member.is_named
        == mentions_of(mentions_in(listed, same), member.person).any(mention => mention.is_named)
    }
  }

  // Everyone has just the events that they're due.
  claim every party in result.parties {
    every member in party.members {
      every event in 0..events.names.size {
        party.events.has(event)
          == is_due(mentions_of(mentions_in(listed, same), member.person), event)
      }
    }
  }

  // Nobody is invited to an event that no row gives them, or that a row of theirs rules out.
  claim every party in result.parties {
    every member in party.members {
      every event in 0..events.names.size {
        if party.events.has(event) { is_allowed(listed, same, member.person, event) }
      }
    }
  }

  // The default invites nobody whose events may be in a column that wasn't read.
  claim every party in result.parties {
    every member in party.members {
      every event in 0..events.names.size {
        if party.events.has(event) { overrides_no_column(listed, same, member.person, event) }
      }
    }
  }

  // Whoever is due an event is listed just once, in a party that has it.
  claim every person in same.person_of {
    every event in 0..events.names.size {
      if is_due(mentions_of(mentions_in(listed, same), person), event) {
        times_listed(result.parties, person) == 1 and any party in result.parties {
          party.events.has(event) and any member in party.members { member.person == person }
        }
      }
    }
  }

  spec everyone = invitation.gather(mentions_in(listed, same), events.names.size)

  // A guest's reply is recorded just when their rows' replies settle it, for the party's events.
  claim every party in result.parties {
    every member in party.members {
      member.events == party.events and every attends: Bool {
        (result.attends.get(member.person) == attends)
          == attendance.is_settled(listed, same, everyone, member, attends)
      }
    }
  }

  // Nobody's reply is guessed, and nobody is expected who has declined in any of their rows.
  claim every party in result.parties {
    every member in party.members {
      if result.attends.get(member.person) is some(attends) {
        attendance.is_no_guess(listed, same, everyone, member.person, attends)
          and not (attends and attendance.has_declined(listed, same, member.person))
      }
    }
  }

  // A number for part of a row never declines for a named guest, or picks one from among several.
  claim every party in result.parties {
    every member in party.members {
      every attends: Bool {
        if result.attends.get(member.person) == attends {
          attendance.picks_no_name(listed, same, everyone, member, attends)
        }
      }
    }
  } by {
    attendance.settled_is_safe(listed, same, everyone, member, attends)
  }

  // Nobody is marked as attending or declined while a reply in one of their rows is unassigned.
  claim every party in result.parties {
    every member in party.members {
      if attendance.has_unassigned_reply(listed, same, everyone, member.person) {
        not result.attends.has(member.person)
      }
    }
  }

  // Each invited household has just one label, and no other household has any.
  claim every party in result.parties {
    result.labels.count(label => label.household == party.household) == 1
  }

  claim every label in result.labels {
    any party in result.parties { party.household == label.household }
  }

  // An invitation is never addressed to another household's home.
  claim every label in result.labels {
    label.address.is_empty() or any at, entry in listed.entries {
      same.household_of[at] == label.household and entry.row.address?.text == label.address
    }
  }

  mentions = mentions_in(listed, same)
  (guests, all_parties) = arrange(mentions, events.names.size)
  prove every party in all_parties {
    every member in party.members {
      every event in 0..events.names.size {
        if party.events.has(event) {
          is_allowed(listed, same, member.person, event)
            and overrides_no_column(listed, same, member.person, event)
        }
      }
    }
  } by {
    due_is_allowed(listed, same, mentions, member.person, event)
  }

  prove attendance.are_everyone(guests, listed, same)
  seats_of = listed.entries.flat_map(entry => entry.seats()).group_by(at => mentions[at].person)
  var persons = Map<Size, Person>()
  for guest in guests {
    own_seats = seats_of[guest.person]
    host = same.person_of[first_named_in_row(own_seats[0], listed)]
    host_name = fullest_name(seats_of[host], listed) else panic("the host's seat has a name")
    person = describe(guest, own_seats, host_name.full(), listed)
    ask_about_guest(guest, person, events, edit questions)
    persons[guest.person] = person
  }

  for entry in listed.entries { ask_about_uncounted(entry, edit questions) }
  for party in all_parties { ask_about_nameless(party, persons, events, edit questions) }

  entries_of = entries_by_household(listed, same)
  Plan {
    attends: attendance.record(listed, same, guests, edit questions),
    labels: make_labels(all_parties, persons, entries_of, edit questions),
    parties: all_parties,
    people: persons,
  }
}

spec fn is_allowed(listed: Roll, same: Overlap, person: Size, event: Event) -> Bool {
  is_given = any at, seat in listed.seats {
    same.person_of.get(at) == person and seat.terms.invited.has(event)
  }

  is_given and every at, seat in listed.seats {
    not (same.person_of.get(at) == person and seat.terms.ruled_out.has(event))
  }
}

spec fn overrides_no_column(listed: Roll, same: Overlap, person: Size, event: Event) -> Bool {
  has_unread_column = any at, seat in listed.seats {
    same.person_of.get(at) == person and seat.terms.has_unread_events
  }

  not has_unread_column or any at, seat in listed.seats {
    same.person_of.get(at) == person and seat.terms.is_stated and seat.terms.invited.has(event)
  }
}

proof fn due_is_allowed(
  listed: Roll,
  same: Overlap,
  mentions: [Mention],
  person: Size,
  event: Event,
) {
  require are_mentions_in(listed, same, mentions), is_due(mentions_of(mentions, person), event)

  claim is_allowed(listed, same, person, event)
  claim overrides_no_column(listed, same, person, event)
}

spec fn are_mentions_in(listed: Roll, same: Overlap, mentions: [Mention]) -> Bool {
  same.fits(listed) and mentions.size == listed.seats.size and every at, mention in mentions {
    mention.person == same.person_of[at]
      and mention.household == same.household_of[listed.seats[at].entry]
      and mention.is_named == (listed.seats[at].name is not none)
      and mention.is_child == (listed.seats[at].kind is :child)
      and mention.terms == listed.seats[at].terms
  }
}

fn mentions_in(listed: Roll, same: Overlap) -> List<Mention> {
  proved require same.fits(listed)

  claim are_mentions_in(listed, same, result)

  List.filled_by(listed.seats.size, at => {
    seat = listed.seats[at]
    Mention {
      person: same.person_of[at],
      household: same.household_of[seat.entry],
      is_named: seat.name is not none,
      is_child: seat.kind is :child,
      terms: seat.terms,
    }
  })
}

fn entries_by_household(listed: Roll, same: Overlap) -> Map<Size, List<Entry>> {
  proved require same.fits(listed)

  claim every household, entries in result {
    every entry in entries {
      any at in 0..listed.entries.size {
        same.household_of[at] == household and identical(listed.entries[at], entry)
      }
    }
  }

  var found = Map<Size, List<Entry>>()
  for at, entry in listed.entries { found.get_or_insert(same.household_of[at], []).push(entry) }
  found
}

fn make_labels(
  all_parties: [Party],
  persons: Map<Size, Person>,
  entries_of: Map<Size, List<Entry>>,
  edit questions: Questions,
) -> List<Label> {
  // Each household that's invited to anything has just one label, and no other household has any.
  claim every party in all_parties {
    result.count(label => label.household == party.household) == 1
  }

  claim every label in result {
    any party in all_parties { party.household == label.household }
  }

  claim every label in result {
    entries_of.get(label.household) is some(entries) and label.is_addressed_from(entries)
  }

  parties_of = all_parties.group_by(party => party.household)
  var made = List<Label>()
  for household in parties.households(all_parties) {
    invited =
      parties_of[household].flat_map(party => party.members).sorted_by(guest => guest.person)
    members = invited.map(guest => {
      people.Member { name: persons[guest.person].name, kind: persons[guest.person].kind }
    })

    made.push(labels.make(household, members, entries_of[household], edit questions))
  }

  made
}

fn arrange(mentions: [Mention], event_count: Size) -> (List<Guest>, List<Party>) {
  // However people are grouped, each is in a party for just the events that their own rows give.
  claim every party in result.1 {
    every member in party.members {
      every event in 0..event_count {
        party.events.has(event) == is_due(mentions_of(mentions, member.person), event)
      }
    }
  }

  // Everyone who is due an invitation is in a party.
  claim every mention in mentions {
    every event in 0..event_count {
      if is_due(mentions_of(mentions, mention.person), event) {
        any party in result.1 {
          any member in party.members { member.person == mention.person }
        }
      }
    }
  }

  claim every party in result.1 {
    every member in party.members { result.0.has(member) and member.events == party.events }
  }

  // Nobody is in two parties, or in one party twice.
  claim every person: Size { times_listed(result.1, person) <= 1 }

  // A party's household is the one that its members' own rows are in.
  claim every party in result.1 {
    every member in party.members {
      any mention in mentions {
        mention.person == member.person and mention.household == party.household
      }
    }
  }

  // Two parties in one household differ in one of the wedding's events.
  claim every i, first in result.1 {
    every j, second in result.1 {
      if i != j and first.household == second.household {
        any event in 0..event_count { first.events.has(event) != second.events.has(event) }
      }
    }
  }

  // The guests are the people who are mentioned.
  claim result.0 == invitation.gather(mentions, event_count)
  claim every mention in mentions {
    any guest in result.0 { guest.person == mention.person }
  }

  claim every guest in result.0 {
    any mention in mentions {
      guest.person == mention.person and guest.household == mention.household
    }
  }

  claim every guest in result.0 {
    guest.is_named == mentions_of(mentions, guest.person).any(mention => mention.is_named)
  }

  // The parties' heads are the distinct named guests and the unnamed places.
  claim every i in 0..result.0.size {
    every j in 0..i { result.0[i].person != result.0[j].person }
  }

  claim every event in 0..event_count {
    heads(result.1, event, true) == invited_count(result.0, event, true)
      and heads(result.1, event, false) == invited_count(result.0, event, false)
  }

  guests = invitation.gather(mentions, event_count)
  divided = parties.divide(guests)
  spec unsorted = divided
  sorted = divided.sorted_by(party => party.household)
  prove every person: Size { times_listed(sorted, person) <= 1 } by {
    prove times_listed(sorted, person) == times_listed(unsorted, person)
    listed_once(guests, person)
  }

  proof permutation_distinct(sorted, unsorted, party => (party.household, party.events))
  prove every i, first in sorted {
    every j, second in sorted {
      if i != j and first.household == second.household {
        any event in 0..event_count { first.events.has(event) != second.events.has(event) }
      }
    }
  } by {
    prove first.events != second.events
    invitation.differ_somewhere(
      mentions_of(mentions, first.members[0].person),
      mentions_of(mentions, second.members[0].person),
      event_count,
    )
  }

  (guests, sorted)
}

proof fn listed_once(guests: [Guest], person: Size) {
  require guests.all_distinct(guest => guest.person)

  claim guests.count(guest => guest.person == person and guest.events.size > 0) <= 1
}

fn first_named_in_row(seat: Size, listed: Roll) -> Size {
  listed.entries[listed.seats[seat].entry].seats()
      .first_where(at => listed.seats[at].name is not none)
    else panic("a row that names nobody is held back")
}

// Rows may spell one person's name differently.
fn fullest_name(own_seats: [Size], listed: Roll) -> Name? {
  own_seats.filter_map(at => listed.seats[at].name).min_by(name => {
    (not name.is_complete(), name.surname.is_empty(), -name.full().size)
  })
}

fn describe(guest: Guest, own_seats: [Size], host: Str, listed: Roll) -> Person {
  seats = own_seats.map(at => listed.seats[at])
  may_use_default = not seats.any(seat => seat.terms.has_unread_events)
  Person {
    name: fullest_name(own_seats, listed),
    spellings: seats.filter_map(seat => seat.name),
    kind: if guest.is_child { :child } else { :guest },
    host,
    sources: seats.map(seat => listed.entries[seat.entry].source),
    tags: own_seats.map(at => listed.tag(at)),
    offers: seats
      .filter(
        seat => seat.terms.is_stated or (may_use_default and not seat.terms.invited.is_empty())
      )
      .map(seat => seat.terms.invited),
  }
}

pub fn Person.places(self) -> Text { @sources.map(source => source.place).join(" and ") }

fn Person.text(self) -> Text { @name?.full() else "{@host}'s unnamed {@kind.one}" }

fn ask_about_guest(guest: Guest, person: Person, events: Events, edit questions: Questions) {
  outcome = if guest.events.is_empty() {
    "Left out of the import."
  } else {
    "Invited to {events.describe(guest.events)}."
  }

  if person.offers.any(offer => offer != guest.events) {
    offers = person.offers.map(offer => events.describe(offer)).sorted().join("; ")
    text = "The rows give {person.text()} different events ({offers}). Which are meant?"
    questions.raise(:different_events, person.sources, text, outcome, person.tags)
  } else if guest.events.is_empty() {
    hint = if events.usual.is_empty() {
      " Rows that give none can be covered by --default."
    } else {
      ""
    }

    text = "{person.text()} has no events. Which are meant?{hint}"
    questions.raise(:no_events, person.sources, text, outcome, person.tags)
  }

  if person.name is some(name) and not name.is_complete() and not guest.events.is_empty() {
    text = "What is the full name of “{name.full()}”?"
    questions.raise(:name, person.sources, text, "Imported as it's written.", person.tags)
  }
}

fn ask_about_uncounted(entry: Entry, edit questions: Questions) {
  for kind in entry.row.uncounted {
    text = "How many {kind.many} come with those who are named?"
    questions.raise(:count, [entry.source], text, "No places are kept for them.", [kind.tag()])
  }
}

// Guests find their party on the site by name.
fn ask_about_nameless(
  party: Party,
  persons: Map<Size, Person>,
  events: Events,
  edit questions: Questions,
) {
  if party.members.any(member => member.is_named) { return }
  person = persons[party.members[0].person]
  text = "Nobody is named in the party that has {person.text()} ({events.describe(party.events)})."
    + " Can you name one of them, so that the site can find it?"
  questions.raise(:nameless_party, person.sources, text, "Imported as unnamed places.", person.tags)
}
