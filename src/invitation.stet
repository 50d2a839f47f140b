// Works out who the guests are and what each is invited to, from all that the lists say of them.

// An event's position among the wedding's events.
pub type Event = Size

// What one row says about one person's events.
pub data Terms {
  invited: List<Event> = [],
  ruled_out: List<Event> = [],  // "Dinner only" rules out the others, but a plain "dinner" doesn't.
  is_stated: Bool = true,  // False if the row is silent, and `invited` is just the default.
  has_unread_events: Bool = false,  // A column that wasn't read may give the person's events.
}

// One appearance of a person in a row. Mentions of the same person have the same `person`.
pub data Mention {
  person: Size,
  household: Size,
  is_named: Bool,
  is_child: Bool = false,
  terms: Terms,
}

// A distinct person, or a place for someone whom no row names.
pub data Guest {
  person: Size,
  household: Size,
  is_named: Bool,
  is_child: Bool = false,
  events: List<Event>,
}

// Some row of the person's gives them the event, and none rules it out. A default only counts for
// someone whose events no row states, or may state in a column that wasn't read.
pub spec fn is_due(mentions: [Mention], event: Event) -> Bool {
  is_default_off = any mention in mentions {
    mention.terms.is_stated or mention.terms.has_unread_events
  }

  is_given = any mention in mentions {
    mention.terms.invited.has(event) and (mention.terms.is_stated or not is_default_off)
  }

  is_given and every mention in mentions { not mention.terms.ruled_out.has(event) }
}

pub spec fn due_events(mentions: [Mention], event_count: Size) -> [Event] {
  if event_count == 0 { return [] }
  last: Event = event_count - 1
  due_events(mentions, last) + if is_due(mentions, last) { [last] } else { [] }
}

// Returns the events in the wedding's order, so that equal invitations are equal lists.
fn events_for(mentions: [Mention], event_count: Size) -> List<Event> {
  claim every event in 0..event_count { result.has(event) == is_due(mentions, event) }
  claim result == due_events(mentions, event_count)

  may_use_default =
    not mentions.any(mention => mention.terms.is_stated or mention.terms.has_unread_events)
  var events = List<Event>()
  for event in 0..event_count {
    invariant events == due_events(mentions, event)

    is_given = mentions.any(mention => {
      mention.terms.invited.has(event) and (mention.terms.is_stated or may_use_default)
    })

    if is_given and not mentions.any(mention => mention.terms.ruled_out.has(event)) {
      events.push(event)
    }
  }

  events
}

pub spec fn mentions_of(mentions: [Mention], person: Size) -> [Mention] {
  mentions.filter(mention => mention.person == person)
}

// Returns one guest for each person, in the order in which they're first mentioned.
pub fn gather(mentions: [Mention], event_count: Size) -> List<Guest> {
  // Everyone who is mentioned is a guest, just once and in their own household. Nobody else is.
  claim every mention in mentions {
    any guest in result { guest.person == mention.person }
  }

  claim every guest in result {
    any mention in mentions {
      guest.person == mention.person and guest.household == mention.household
    }
  }

  claim every i in 0..result.size {
    every j in 0..i { result[i].person != result[j].person }
  }

  // A guest's events come from their own rows, whoever else is in those rows or their household.
  claim every guest in result {
    every event in 0..event_count {
      guest.events.has(event) == is_due(mentions_of(mentions, guest.person), event)
    }
  }

  claim every guest in result {
    guest.events == due_events(mentions_of(mentions, guest.person), event_count)
  }

  // A place stops being unnamed once any row names the person.
  claim every guest in result {
    guest.is_named == mentions_of(mentions, guest.person).any(mention => mention.is_named)
  }

  claim every guest in result {
    guest.is_child == mentions_of(mentions, guest.person).any(mention => mention.is_child)
  }

  var guests = List<Guest>()
  for person, own in mentions.group_by(mention => mention.person) {
    guests.push(Guest {
      person,
      household: own[0].household,
      is_named: own.any(mention => mention.is_named),
      is_child: own.any(mention => mention.is_child),
      events: events_for(own, event_count),
    })
  }

  guests
}

pub proof fn differ_somewhere(first: [Mention], second: [Mention], event_count: Size) {
  claim if due_events(first, event_count) != due_events(second, event_count) {
    any event in 0..event_count { is_due(first, event) != is_due(second, event) }
  }
}
