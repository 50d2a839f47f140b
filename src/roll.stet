// Puts the rows of all the lists together, and sets aside those that can't be read.
import ./address { Address }
import ./anchors { Tag }
import ./defaults { Defaults }
import ./events { Events }
import ./facts { TypedEvents }
import ./invitation { Event, Terms }
import ./known_rows { Sighting, Source }
import ./names { Name }
import ./people { Member }
import ./questions { Questions }
import ./replies { Reply }
import ./rows { Row }
import ./sections
import ./sheet { Line, Sheet }
import ./unread
import ./words { Unclear }

// A row that could be read. Its members are the seats from `first_seat` on.
pub data Entry {
  source: Source,
  row: Row,
  reply_cells: List<Text>,
  reply: Reply,
  host: Size?,
  first_seat: Size,
}

pub fn Entry.seats(self) -> List<Size> { List.filled_by(@row.members.size, at => @first_seat + at) }

pub spec fn Entry.has_seat(self, seat: Int) -> Bool {
  @first_seat <= seat < @first_seat + @row.members.size
}

pub spec fn Entry.says(self, seat: Int, attends: Bool) -> Bool {
  @reply.says(seat - @first_seat, attends, @host)
}

pub spec fn Entry.gives(self, answers: [replies.Answer]) -> Bool {
  @reply.gives(answers, @row.members.size, @host)
}

// One member of one row. A person who is on two lists has two seats.
pub data Seat {
  entry: Size,
  name: Name?,
  kind: people.Kind,
  terms: Terms,
  listed_events: List<Event>,  // What the row gives them, before any events that were typed.
  events_id: Text?,            // The Id of the answer that those were typed in.
}

// A row that couldn't be read, and what can still be told about it.
pub data Held {
  source: Source,
  why: Text,
  home: Text?,           // Its address's key.
  keys: Set<Text>,       // Its words' keys.
  may_be_heading: Bool,  // It may limit the events of the rows below it.
}

pub type Roll {
  pub readonly entries: List<Entry> = [],
  pub readonly seats: List<Seat> = [],
  pub readonly held: List<Held> = [],
}
  // A seat and its row agree that it's in that row.
  claim every at, seat in @seats {
    seat.entry < @entries.size and @entries[seat.entry].has_seat(at)
  }
  claim every at, entry in @entries {
    every seat in entry.first_seat..entry.first_seat + entry.row.members.size {
      seat < @seats.size and @seats[seat].entry == at
    }
  }

  // A reply only names people in its own row.
  claim every entry in @entries { entry.reply.fits(entry.row.members.size) }

  // A host is their row's only named guest.
  claim every entry in @entries {
    if entry.host is some(host) { entry.row.names_only(host) }
  }

// Tells a seat from the others in its row, in a way that doesn't depend on the rows around it.
pub fn Roll.position_in_row(self, seat: Size) -> Text {
  entry = @entries[@seats[seat].entry]
  entry.row.position(seat - entry.first_seat)
}

pub fn Roll.tag(self, seat: Size) -> Tag {
  entry = @entries[@seats[seat].entry]
  entry.row.tag(seat - entry.first_seat)
}

// Leaves every smaller number to be asked about.
pub fn Roll.forget_hosts(edit self) {
  for edit entry in @entries { entry.host = none }
}

// Whether a row that was held back has this entry's address, or the name of one of its members.
pub fn Roll.may_have_held_row(self, entry: Entry) -> Bool {
  home = entry.row.address?.key
  member_keys = entry.row.members
    .filter_map(member => member.name)
    .map(name => words.keys(words.split("{name.given} {name.surname}")))
  @held.any(held => {
    (home is not none and held.home == home)
      or member_keys.any(keys => keys.all(key => held.keys.has(key)))
  })
}

type Outcome = read(Row) | held(why: Text)

// It `had_limit` if typed guests have replaced a cell such as "The Lees, dinner only".
data Reading { list: Text, line: Line, outcome: Outcome, had_limit: Bool = false }

fn Reading.sighting(self) -> Sighting {
  Sighting { list: @list, line: @line, row: if @outcome is :read(row) { row } else { none } }
}

pub fn collect(sheets: [Sheet], events: Events, edit questions: Questions) -> Roll {
  identity_of_list = known_rows.list_identities(sheets)
  for list in sheets {
    unread.ask(list, identity_of_list[list.name], events, edit questions)
  }

  var readings = sheets.flat_map(list => {
    list.lines.map(line => Reading { list: list.name, line, outcome: outcome_of(line, events) })
  })

  var sources =
    known_rows.sources_for(readings.map(reading => reading.sighting()), identity_of_list)

  // A fact may be about several rows, so they're all noted before any is corrected.
  for at, edit reading in readings {
    release(edit reading, edit sources[at], events, edit questions)
  }

  var roll = Roll {}, start = 0
  for list in sheets {
    end = start + list.lines.size
    roll.add_list(list, readings[start..end], sources[start..end], events, edit questions)
    start = end
  }

  roll
}

// Notes the row, and gives it the guests that were typed when it was held back, if it can be read
// with them.
fn release(edit reading: Reading, edit source: Source, events: Events, edit questions: Questions) {
  questions.note_row(source)
  typed_guests = questions.facts_for(source, :guests)

  // Even if it can't be used with this run's options, the answers that depend on it haven't lapsed.
  for typed in typed_guests { questions.note_row(source.with_guests(typed.text)) }

  (line, row, text) = questions.use_first(typed_guests, typed => {
    corrected = facts.with_guests(reading.line, typed.text, events)
    match outcome_of(corrected, events) {
      :read(found) => ((corrected, found, copy typed.text), facts.describe_guests(found))
      :held(why) => fail Unclear { why }
    }
  }) else return

  had_limit = sections.hints_at_limit(reading.line.cell(:guests), events)
  reading = Reading { list: reading.list, line, outcome: :read(row), had_limit }
  source = source.with_guests(text)
}

fn Roll.add_list(
  edit self,
  list: Sheet,
  readings: [Reading],
  sources: [Source],
  events: Events,
  edit questions: Questions,
) {
  var defaults = Defaults(list, events)
  for at, reading in readings {
    (line, source) = (reading.line, sources[at])
    match reading.outcome {
      :read(listed) => {
        row = facts.correct(line, listed, source, events, edit questions)
        reply_cells = facts.reply_cells(line, row, source, edit questions)
        typed = facts.events_in(row, source, events, edit questions)
        @add(source, row, reply_cells, defaults.terms_in(line, row, reading.had_limit), typed)
        for doubt in row.doubts {
          questions.raise(:wording, [source], doubt, "Imported as the question says.")
        }
      }
      :held(why) => {
        held = hold_back(line, source, why, events)
        if held.may_be_heading { defaults.pass_heading() }
        @held.push(held)
      }
    }
  }
}

fn hold_back(line: Line, source: Source, why: Str, events: Events) -> Held {
  Held {
    source,
    why,
    home: address.read(line)?.key,
    keys: Set.of(words.keys(words.split(line.text))),
    may_be_heading: sections.is_heading_row(line, events),
  }
}

// `listed_terms` has each member's events, before any that were `typed`.
fn Roll.add(
  edit self,
  source: Source,
  row: Row,
  reply_cells: [Text],
  listed_terms: [Terms],
  typed: Map<Size, TypedEvents>,
) {
  entry = @entries.size
  reply = replies.read_cells(reply_cells, row.members)
  host = row.host()
  @entries.push(Entry { source, row, reply_cells, reply, host, first_seat: @seats.size })
  for at, member in row.members {
    listed = listed_terms[at]
    @seats.push(Seat {
      entry,
      name: member.name,
      kind: member.kind,
      terms: typed.get(at)?.terms else listed,
      listed_events: listed.invited,
      events_id: typed.get(at)?.id,
    })
  }
}

fn outcome_of(line: Line, events: Events) -> Outcome {
  row = rows.read(line, events) catch e { return :held(e.why) }
  if sections.heading_taken_for_name(line, events) is some(word) {
    return :held(names.not_a_name([word]).why)
  }

  :read(row)
}
