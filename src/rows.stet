// Reads a whole row: who is in it, and what it invites each of them to. A row that can't be read
// without guessing fails as a whole.
part row_guests, row_columns, row_flags

import ./address { Address }
import ./anchors { Tag }
import ./events { Events }
import ./exclusions
import ./invitation { Terms }
import ./likeness
import ./names { Name }
import ./people { Context, Kind, Member, People }
import ./sheet { Line, Tick }
import ./who
import ./words { Count, Unclear, Word }

pub data Row {
  members: List<Member> = [],
  terms: Terms? = none,        // For the members who have none of their own.
  uncounted: List<Kind> = [],  // As in "and kids".
  excluded: List<Kind> = [],   // As in "no kids".
  address: Address? = none,
  doubts: List<Text> = [],     // Readings that are likely, but that the couple should check.
  may_be_fewer: Bool = false,  // A note or an unread cell may say that not everyone is coming.
  counted_size: Size = 0,      // The last so many members are places that a typed number added.
}

// Where a member is in the row, whatever numbers have been typed for other kinds of companion.
pub fn Row.position(self, at: Size) -> Text {
  start = @members.size - @counted_size
  if at < start { return "{at}" }
  kind = @members[at].kind
  "{kind.name}{@members[start..at].count(member => member.kind == kind)}"
}

// Tells a member from the others in the row, whatever has been typed for any of them.
pub fn Row.tag(self, at: Size) -> Tag {
  anchors.member_tag(@position(at), @members[at].listed_name()?.full())
}

pub spec fn Row.names_only(self, host: Size) -> Bool {
  host < @members.size
    and every at, member in @members { (member.name is not none) == (at == host) }
}

// The position of the row's named guest, if it has just one.
pub fn Row.host(self) -> Size? {
  claim every host: Size { (result == host) == @names_only(host) }

  first = try @members.find_where(member => member.name is not none)
  if @members[first + 1..].all(member => member.name is none) { first } else { none }
}

// What the couple has typed about a row's members. `names` goes by their positions.
pub data Corrections { counts: Map<Kind, Count> = Map(), names: Map<Size, Name> = Map() }

// A row is held back for its first fault, and an ok to that lapses if the reason changes. So these
// steps have to stay in their order, and a new check belongs after the others.
pub fn read(line: Line, events: Events, corrections: Corrections = Corrections {}) -> Row {
  if line.overflows {
    fail Unclear { why: "It has more cells than there are headings. Is a comma out of place?" }
  }

  written = words.split(line.cell(:guests))
  context = Context {
    events,
    has_capitals: written.any(word => word.has_capital()),
    surname: read_surname(line.cell(:surname), events),
  }

  // Who is in it.
  guest_words = exclusions.sift(written, events)
  guests = read_guest_cell(guest_words.rest, context)
  written_size = guests.people.members.size
  var row = Row {
    members: guests.people.members,
    terms: guests.terms,
    uncounted: guests.people.uncounted,
    excluded: guest_words.excluded,
    address: address.read(line),
  }

  row.add_companions(read_companion_cell(line.cell(:companion), :guest, context))
  children = read_companion_cell(line.cell(:children), :child, context)
  row.add_companions(children)
  row.read_total(line.cell(:total), written_size)
  for kind, count in corrections.counts { row.add_counted(kind, count) }
  row.check_names_someone()

  // What each is invited to.
  event_words = exclusions.sift(words.split(line.cell(:events)), events)
  row.excluded.extend(event_words.excluded)
  row.read_events(event_words.rest, events)
  crossed = row.read_ticks(line.ticks, events)
  for group in guests.open_groups { row.settle_brackets(group, guests.people.members, events) }
  row.share_rulings(crossed)

  // These change nothing, but may hold the row back.
  row.check_consistent()
  guest_words.check()
  event_words.check()
  check_children_are_extra(guests.people, children, corrections)

  // These never hold it back.
  for at, name in corrections.names { row.rename(at, name) }
  row.flag_repeats(written_size)
  row.flag_notes(line.cell(:notes), events)
  row.flag_unread_numbers(line.unread)
  row
}

fn Row.rename(edit self, at: Size, name: Name) {
  edit member = @members[at]
  member.replaced_name = replace(edit member.name, name)
}

fn Row.add_counted(edit self, kind: Kind, count: Count) {
  @uncounted.retain(other => other != kind)
  for _ in 0..count { @members.push(Member { name: none, kind }) }
  @counted_size += count
}

// In "Sam and Jo (dinner only)", the bracket is for Jo alone if the row gives Sam other events, and
// otherwise for both. `written` is the members as the guests' cell alone describes them.
fn Row.settle_brackets(edit self, group: Group, written: [Member], events: Events) {
  var bracket: Terms? = none
  for at in reverse group.start..group.end {
    if written[at].terms is some(own) { bracket = own }
    terms = bracket else continue
    if @members[at].terms is not none { continue }

    quoted = "“{events.describe(terms.invited)}”"
    if @terms is none {
      @members[at].terms = terms
      @doubts.push_unique("{quoted} was taken to cover all the guests before it. Is that right?")
    } else if written[at + 1].terms is not none
        and written[at + 1].name is not none
        and at > group.start {
      @doubts.push_unique("{quoted} was taken to cover only the guest before it. Is that right?")
    }
  }
}

fn surname_or_event(event: [Word]) -> Unclear {
  Unclear {
    why: "Is {words.quote(event)} a surname or an event? Put a comma before an event, or square"
      + " brackets around a whole name.",
  }
}

// Sets a row's events. It may give them twice, if it agrees with itself.
fn state(edit stated: Terms?, terms: Terms) {
  earlier = stated else Terms { invited: terms.invited }
  if earlier.invited != terms.invited { fail contradiction() }
  stated = Terms { invited: terms.invited, ruled_out: earlier.ruled_out + terms.ruled_out }
}

// A guest's own events replace those that they'd share with others. If they only repeat them, as in
// "Sam (dinner), dinner only", what either rules out stays ruled out.
fn own_or_shared(take own: Terms?, shared: Terms?) -> Terms? {
  var terms = own else return shared
  if shared is some(repeated) and repeated.invited == terms.invited {
    terms.ruled_out.extend(repeated.ruled_out)
  }

  terms
}

// Gives the members who have their own events what the row rules out for them. `crossed` is what
// its columns say no to, which is for everyone whose own events don't include it.
fn Row.share_rulings(edit self, crossed: [Size]) {
  for edit member in @members {
    own = member.terms else continue
    ruled_out = own.ruled_out + crossed.filter(event => not own.invited.has(event))
    member.terms = own_or_shared(Terms { ..own, ruled_out }, @terms)
  }
}

fn contradiction() -> Unclear { Unclear { why: "It gives two different sets of events." } }

// The cell may have clauses for particular members, as in "all; children ceremony only".
fn Row.read_events(edit self, phrase: [Word], events: Events) {
  for clause in clauses(phrase, events) {
    unclear = Unclear {
      why: "Which events does {words.quote(clause)} mean, and for whom?"
        + " The events are {events.describe(events.all())}.",
    }

    (subject, terms) = cut_subject(clause, events) else fail unclear
    if subject.is_empty() {
      state(edit @terms, terms)
      continue
    }

    // In "Ann Day, evening only", the first event may be the rest of a member's name.
    if events.name_at_start(clause[subject.size..]) is some(event)
        and who.select(subject + event, @members) is not none {
      fail surname_or_event(event)
    }

    for at in who.select(subject, @members) else fail unclear {
      edit member = @members[at]
      if member.terms is some(own) and own.invited != terms.invited { fail contradiction() }
      member.terms = own_or_shared(member.terms.take(), terms)
    }
  }
}

// A comma only ends a clause if the clause is whole, and a new subject follows.
fn clauses(phrase: [Word], events: Events) -> List<List<Word>> {
  if phrase.is_empty() { return [] }
  if events.read(phrase) is not none { return [phrase] }

  var found = List<List<Word>>()
  for part in phrase.split_where(word => word.key is ";" | "(" | ")") {
    var start = 0
    for at, word in part {
      if word.key != "," or cut_subject(part[start..at], events) is none { continue }
      next = part[at + 1..]
      next_size = next.find_where(later => later.key == ",") else next.size
      if cut_subject(next[..next_size], events) is some((subject, _)) and not subject.is_empty() {
        found.push(part[start..at])
        start = at + 1
      }
    }

    if start < part.size { found.push(part[start..]) }
  }

  found
}

// Divides "Jo: dinner only" into whom it's about, which may be empty, and their events.
fn cut_subject(clause: [Word], events: Events) -> (List<Word>, Terms)? {
  for at in 0..clause.size {
    terms = events.read(clause[at..]) else continue
    end = if at > 0 and clause[at - 1].key is ":" | "-" { at - 1 } else { at }
    return (clause[..end], terms)
  }

  none
}

fn Row.check_names_someone(self) {
  if @members.all(member => member.name is none) {
    fail Unclear { why: "It names nobody. Give at least one guest's name." }
  }
}

fn Row.check_consistent(self) {
  for kind in @excluded {
    if @uncounted.has(kind) or @members.any(member => member.is_companion(kind)) {
      fail Unclear { why: "It both invites {kind.many} and rules them out." }
    }
  }

  if @terms is some(terms)
      and @members.all(member => member.terms is some(own) and own.invited != terms.invited) {
    fail contradiction()
  }
}
