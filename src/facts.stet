// Reads the facts that the couple has typed as answers, and corrects a row by them.
import ./address { Address }
import ./columns { Column }
import ./events { Events }
import ./invitation { Terms }
import ./known_rows { Source }
import ./names { Name }
import ./people { Context, Kind }
import ./questions { Questions, Typed }
import ./replies
import ./rows { Corrections, Row }
import ./sheet { Line }
import ./words { Count, Unclear }

// Returns a held row's line with the typed guests in place of its own.
pub fn with_guests(line: Line, text: Str, events: Events) -> Line {
  typed = rows.read(sheet.plain_line(line.number, text), events)
  var corrected = line
  corrected.cells[:guests] = text
  for column in [Column.surname, :companion, :children, :total] { corrected.cells[column] = "" }
  if typed.terms is not none or typed.members.any(member => member.terms is not none) {
    corrected.cells[:events] = ""
    for edit tick in corrected.ticks { tick.text = "" }
  }

  corrected
}

pub fn describe_guests(row: Row) -> Text {
  var guests = row.members.filter_map(member => member.name?.full())
  places = row.members.size - guests.size
  if places > 0 {
    guests.push(places.with_noun("unnamed place", "unnamed places"))
  }

  "The row is now read as {words.listed(guests)}."
}

// `listed` is what the line says by itself.
pub fn correct(
  line: Line,
  listed: Row,
  source: Source,
  events: Events,
  edit questions: Questions,
) -> Row {
  var corrections = Corrections {}
  typed_names = questions.facts_for(source, :name)
  for at, member in listed.members {
    // A place that turned out to be the guest has no name to replace.
    if member.name is none { continue }
    own = typed_names.filter(typed => typed.tags.has(listed.tag(at)))
    if questions.use_first(own, typed => read_name(typed.text, events)) is some(name) {
      corrections.names[at] = name
    }
  }

  typed_counts = questions.facts_for(source, :count)
  for kind in Kind.all.filter(kind => listed.uncounted.has(kind)) {
    own = typed_counts.filter(typed => typed.tags.has(kind.tag()))
    found =
      questions.use_first(own, typed => read_count(typed.text, kind, line, events, corrections))
    if found is some(count) { corrections.counts[kind] = count }
  }

  var row = listed
  if corrections != Corrections {} {
    row = rows.read(line, events, corrections) catch _ {
      panic("the numbers were tried, and a name can't hold a row back")
    }
  }

  addresses = questions.facts_for(source, :address)
  if questions.use_first(addresses, typed => read_address(typed)) is some(home) {
    row.address = home
  }

  row
}

// `id` is the answer's, so it's the same in each of the guest's rows.
pub data TypedEvents { terms: Terms, id: Text }

// Returns the events that have been typed for each of the row's members, by their positions.
pub fn events_in(
  row: Row,
  source: Source,
  events: Events,
  edit questions: Questions,
) -> Map<Size, TypedEvents> {
  var found = Map<Size, TypedEvents>()
  facts = questions.facts_for(source, :events)
  for at in 0..row.members.size {
    own = facts.filter(typed => typed.tags.has(row.tag(at)))
    if questions.use_first(own, typed => read_events(typed, events)) is some(chosen) {
      found[at] = chosen
    }
  }

  found
}

fn read_events(typed: Typed, events: Events) -> (TypedEvents, Text) {
  terms = events.read(words.split(typed.text)) else fail Unclear {
    why: "Which events does “{typed.text}” mean? The events are {events.describe(events.all())}.",
  }

  whom = if typed.tags.size > 1 { "each of these unnamed places" } else { "this guest" }
  done = "These rows now invite {whom} to {events.describe(terms.invited)}."
  (TypedEvents { terms, id: typed.id }, done)
}

// `row` is the corrected row, so a reply can use the names and numbers that were typed with it.
pub fn reply_cells(line: Line, row: Row, source: Source, edit questions: Questions) -> List<Text> {
  facts = questions.facts_for(source, :reply)
  typed_cell = questions.use_first(facts, typed => read_reply(typed.text, row))
  if typed_cell is some(cell) { [cell] } else { line.replies }
}

fn read_reply(text: Str, row: Row) -> (Text, Text) {
  match replies.read(text, row.members) {
    :everyone | :declined | :by_name(_) => (text, "The row's reply is now “{text}”.")
    :accepted | :count(_) | :zero => fail Unclear {
      why: "A plain yes or a number doesn't say who is meant.",
    }
    :awaited | :unclear => fail Unclear {
      why: "It has to be “all”, “no”, or names that each fit one guest in the row, with yes or no."
        + " Join the names before a no with “and”, not a comma.",
    }
  }
}

fn read_count(
  text: Str,
  kind: Kind,
  line: Line,
  events: Events,
  others: Corrections,
) -> (Count, Text) {
  count = words.sole_count(words.split(text))
    else fail Unclear { why: "“{text}” isn't a number from 0 to 99." }
  var corrections = copy others
  corrections.counts[kind] = count
  _ = rows.read(line, events, corrections) catch e {
    fail Unclear { why: "With that many, the row can't be read. {e.why}" }
  }

  (count, "The row now has places for {count.with_noun(kind.one, kind.many)}.")
}

fn read_name(text: Str, events: Events) -> (Name, Text) {
  phrase = words.split(text)
  context = Context { events, has_capitals: phrase.any(word => word.has_capital()) }
  found = people.read(phrase, context)
  if found.members is [member]
      and found.uncounted.is_empty()
      and member.name is some(name)
      and member == people.Member { name }
      and name.is_complete() {
    return (name, "Their name is now “{name.full()}”.")
  }

  fail Unclear { why: "“{text}” isn't one guest's first name and surname." }
}

fn read_address(typed: Typed) -> (Address, Text) {
  if not typed.text.bytes.any(byte => byte.is_digit()) {
    fail Unclear { why: "An address needs a digit, as in a house number or a postcode." }
  }

  var home = address.typed(typed.text)

  // These rows were one household, perhaps only by the address that this replaces.
  if home.key is none and typed.row_count > 1 { home.key = typed.id.cut('/').0 }
  (home, "The address is now “{home.text}”.")
}
