// Reads a row's guests' cell, which may give events too.
part of rows

// The positions of the members who are written between two semicolons.
data Group { start: Size, end: Size }

data GuestCell {
  people: People = People {},
  terms: Terms? = none,           // The events that it gives the whole row.
  open_groups: List<Group> = [],  // In these, a bracket may be meant for more than one guest.
}

// Semicolons separate groups, each of which may end with its own events.
fn read_guest_cell(phrase: [Word], context: Context) -> GuestCell {
  var cell = GuestCell {}
  groups = phrase.split_where(word => word.key == ";").filter(group => not group.is_empty())
  for group in groups {
    if context.events.read(group) is some(terms) {
      state(edit cell.terms, terms)
      continue
    }

    (guests, terms) = cut_events(group, context.events)
    start = cell.people.members.size
    has_own_events = terms is not none or guests.any(word => word.key == "(")
    found = people.read(guests, context, may_describe: start > 0 and not has_own_events)
    if may_be_listed_already(found, cell.people.members) {
      fail Unclear {
        why: "Does {words.quote(guests)} add to the guests before it, or mean some of them again?",
      }
    }

    cell.people.include(found)
    if terms is none {
      cell.open_groups.push(Group { start, end: cell.people.members.size })
    } else if groups.size == 1 {
      cell.terms = terms
    } else if not found.uncounted.is_empty() {
      // If a column counted them, they'd have the row's events in place of the group's.
      fail Unclear { why: "{words.quote(guests)} doesn't say how many people it means." }
    } else {
      for edit member in cell.people.members[start..] {
        member.terms = own_or_shared(member.terms, terms)
      }
    }
  }

  cell
}

// Whether a group names nobody, and has a kind of companion that an earlier group has too.
fn may_be_listed_already(group: People, earlier: [Member]) -> Bool {
  kinds = group.members.map(member => member.kind) + group.uncounted
  group.members.all(member => member.name is none)
    and kinds.any(kind => earlier.any(member => member.is_companion(kind)))
}

// Events after a comma, a dash or a colon are for the whole group. With nothing before them, as in
// "Sam plus one dinner only", they may be for the last guest alone, so they're put in brackets.
fn cut_events(group: [Word], events: Events) -> (List<Word>, Terms?) {
  for at in 1..group.size {
    word = group[at]
    if word.key is "," | "-" | ":" {
      if events.read(group[at + 1..]) is some(terms) { return (group[..at], terms) }
    } else if word.key is not "and" | "&" | "+" | "plus"
        and (word.is_lower_case() or group[group.size - 1].key == "only")
        and events.read(group[at..]) is not none {
      check_not_surname(group[..at], group[at..], events)
      return (group[..at] + words.split("(") + group[at..] + words.split(")"), none)
    }
  }

  (group, none)
}

// "Day" may be Ann's surname in "Ann Day, evening only", but not in "Ann Day only" or "Ann day".
fn check_not_surname(guests: [Word], rest: [Word], events: Events) {
  event = events.name_at_start(rest) else return
  is_set_apart = rest.get(event.size)?.key == "only"
    or (rest[0].is_lower_case() and guests.last()?.is_lower_case() == false)
  if not is_set_apart and people.ends_with_name(guests) { fail surname_or_event(event) }
}
