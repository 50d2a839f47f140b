// Divides households into parties, whose members all share the same events, and counts heads.
import ./invitation { Event, Guest }

// A wedding site invites a party as a whole, so `events` is what each member will be invited to.
pub data Party { household: Size, events: List<Event>, members: List<Guest> }

pub data Headcount { named: Int, unnamed: Int }

// A guest who has no events is in no party.
pub fn divide(guests: [Guest]) -> List<Party> {
  // Nobody gains or loses an event, or changes household, by being put in a party.
  claim every party in result {
    every member in party.members {
      guests.has(member) and member.events == party.events and member.household == party.household
    }
  }

  // Nobody who is invited to something is left out.
  claim every guest in guests {
    if guest.events.size > 0 {
      any party in result { party.members.has(guest) }
    }
  }

  claim every party in result { party.members.size > 0 and party.events.size > 0 }

  // Nobody is repeated, in one party or in two.
  claim every person: Size {
    times_listed(result, person)
      == guests.count(guest => guest.person == person and guest.events.size > 0)
  }

  // A household is only divided where its members' events differ.
  claim every i in 0..result.size {
    every j in 0..i {
      result[i].household != result[j].household or result[i].events != result[j].events
    }
  }

  // Counting by parties, as the site does, gives the same as counting guests one by one.
  claim every event: Event {
    heads(result, event, true) == invited_count(guests, event, true)
      and heads(result, event, false) == invited_count(guests, event, false)
  }

  var parties = List<Party>()
  for guest in guests {
    if guest.events.is_empty() { continue }
    found = parties.find_where(party => {
      party.household == guest.household and party.events == guest.events
    })

    if found is some(index) {
      parties[index].members.push(guest)
    } else {
      parties.push(Party { household: guest.household, events: guest.events, members: [guest] })
    }
  }

  parties
}

pub spec fn times_listed(parties: [Party], person: Size) -> Int {
  parties.sum(party => party.members.count(member => member.person == person))
}

pub spec fn invited_count(guests: [Guest], event: Event, is_named: Bool) -> Int {
  guests.count(guest => guest.is_named == is_named and guest.events.has(event))
}

pub spec fn heads(parties: [Party], event: Event, is_named: Bool) -> Int {
  parties.sum(party => {
    if party.events.has(event) {
      party.members.count(member => member.is_named == is_named)
    } else {
      0
    }
  })
}

pub fn headcount(parties: [Party], event: Event) -> Headcount {
  claim result.named == heads(parties, event, true)
  claim result.unnamed == heads(parties, event, false)

  var named = 0, unnamed = 0
  for party in parties {
    if not party.events.has(event) { continue }
    named += party.members.count(member => member.is_named)
    unnamed += party.members.count(member => not member.is_named)
  }

  Headcount { named, unnamed }
}

// Returns the households that get a mailing label.
pub fn households(parties: [Party]) -> List<Size> {
  claim every party in parties { result.count(household => household == party.household) == 1 }
  claim every household in result {
    any party in parties { party.household == household }
  }

  var found = List<Size>()
  for party in parties { found.push_unique(party.household) }
  found
}
