// Turns a family's file into lines of cells, and works out what its columns are for.
import unicode
import ./events { Events }
import ./invitation { Event }
import ./records { Fit, Record, Table }
import ./words { Unclear, Word }

// These names go into the Ids of questions, so renaming one would lose saved answers.
pub table Column | headings: Str {
  guests         | "name|names|guest name|guest names|full name|first name|first names|first|who"
  surname        | "surname|last name|last|family name"
  companion      | "plus one|plus-one|plus 1|+ 1|partner|spouse|guest 2|name 2"
  children       | "children|kids|child"
  total          | "total|count|headcount|number of guests|no of guests|party size|seats|how many"
  events         | "events|event|invited|invited to|invitation|invite"
  reply          | "reply|replies|rsvp|rsvps|response|attending|coming|number attending|no attending|# attending|number coming|no coming|# coming"
  notes          | "notes|note|comments|comment|remarks"
  street         | "address|mailing address|postal address|street|street address|address 1|address line 1"
  street_2       | "address 2|address line 2|apt|apartment"
  city           | "city|town"
  region         | "state|county|province"
  postcode       | "zip|zip code|postcode|post code|postal code"
  country        | "country"
  irrelevant     | "#|id|email|e-mail|phone|mobile|side|relation|relationship|table|diet|dietary"
}

// These head the guests' column only if nothing else does. Beside "Name", they may be numbers.
const weak_guest_headings: List<Text> = [
  "guests", "guest", "guest 1", "invitee", "invitees", "people", "household", "family",
]

type Purpose = known(Column) | ticks(List<Event>) | unknown

// A cell in a column that's headed by an event.
pub data Tick { events: List<Event>, text: Text }

pub data Line {
  number: Size,  // As a spreadsheet shows it.
  text: Text,    // All of it, to quote.
  text_without_replies: Text,
  placed_cells: List<Text> = [],  // Each filled cell but the replies, with the column that it's in.
  first_cell: Text = "",          // The first that's filled, other than a reply.
  cells: Map<Column, Text> = Map(),
  replies: List<Text> = [],  // A cell for each reply column. These aren't in `cells`.
  ticks: List<Tick> = [],
  unread: List<Text> = [],  // The cells in columns that aren't understood.
  overflows: Bool = false,  // It has more cells than there are headings.
}

pub fn Line.cell(self, column: Column) -> Str {
  if @cells.get(column) is some(text) { text } else { "" }
}

// A column that has something in it, but isn't understood. `number` counts from 1.
pub data UnreadColumn { number: Size, heading: Text }

pub fn UnreadColumn.label(self) -> Text {
  if @heading.is_empty() { "number {@number}" } else { "“{@heading}”" }
}

pub data Sheet {
  name: Text,
  lines: List<Line> = [],
  preamble: List<Line> = [],  // What's above the headings.
  unread_columns: List<UnreadColumn> = [],
}

// A .txt file with no tabs between words has a row on each line. Anything else is a table with
// headings.
pub fn read(name: Str, bytes: [u8], events: Events) -> Sheet {
  text = records.decode(bytes)
  written = text.replace("\r\n", "\n").replace("\r", "\n")
  has_cells = written.lines().any(line => unicode.trim(line).contains("\t"))
  if not name.lower_ascii().ends_with(".txt") or has_cells { return read_table(name, text, events) }

  var sheet = Sheet { name }
  for at, line in written.lines() {
    row = unicode.trim(line)
    if row.is_empty() { continue }
    sheet.lines.push(plain_line(at + 1, row))
  }

  sheet
}

// A line of a .txt list.
pub fn plain_line(number: Size, text: Str) -> Line {
  var line = Line {
    number,
    text,
    text_without_replies: text,
    placed_cells: [text],
    first_cell: text,
  }

  line.cells[:guests] = text
  line
}

// A title such as "Guests" passes for a heading with any separator, so only fuller ones are sure.
fn fit_of(cells: [Text], events: Events) -> Fit {
  if not are_list_headings(cells, events) { return :no }
  if are_full_headings(cells, events) { :sure } else { :possible }
}

fn are_list_headings(cells: [Text], events: Events) -> Bool {
  purposes_of(cells, events).has(:known(:guests))
}

// Ordinary cells say "Family" and "Guest", so those don't count here.
fn are_full_headings(cells: [Text], events: Events) -> Bool {
  headings = cells.filter(cell => heading_key(cell) is not "family" | "guest")
  are_list_headings(headings, events) and understood_count(headings, events) > 1
}

fn understood_count(headings: [Text], events: Events) -> Int {
  purposes_of(headings, events).count(purpose => purpose is not :unknown)
}

// How many filled rows below a title its headings may be.
const max_title_distance = 5

// A title such as "Guests" or "Guests, 120" looks like a heading, but has fuller headings below it.
fn find_headings(rows: [Record], events: Events) -> Size? {
  first = try rows.find_where(row => are_list_headings(row.cells, events))
  is_title = rows[first].filled_count() == 1
    and rows.get(first + 1) is some(next)
    and next.filled_count() > 1
    and are_list_headings(next.cells, events)
  top = if is_title { first + 1 } else { first }
  if understood_count(rows[top].cells, events) > 1 { return top }
  below = rows[top + 1..].first_items(max_title_distance)
  fuller = below.find_where(row => are_full_headings(row.cells, events)) else return top
  top + 1 + fuller
}

fn read_table(name: Str, text: Str, events: Events) -> Sheet {
  Table { separator, rows } = records.read(text, cells => fit_of(cells, events))
  top = find_headings(rows, events) else fail Unclear {
    why: "It needs a row of headings, such as “Guests, Events, Address, Reply”."
      + " A list without headings has to be a .txt file, with no tabs between its words.",
  }

  headings = rows[top].cells
  var purposes = purposes_of(headings, events)
  for at, heading in headings {
    may_be_row_numbers = purposes[at] is :known(:irrelevant) and heading_key(heading) == "#"
    if may_be_row_numbers and repeats_a_number(rows[top + 1..], at) { purposes[at] = :unknown }
  }

  has_checkboxes =
    headings.map(heading => purpose_of(heading, events) is :known(:reply) | :ticks(_))
  var body = List<List<Text>>()
  var sheet = Sheet { name, preamble: rows[..top].map(row => bare_line(row)) }
  for row in rows[top + 1..] {
    // With one column, a separator can only be part of the text.
    written: List<Text> = if purposes.size == 1 {
      [row.cells.join("{Char(separator)} ")]
    } else {
      row.cells
    }

    cells = without_unticked(written, has_checkboxes)
    if cells.all(cell => cell.is_empty()) { continue }
    var line = line_for(Record { number: row.number, cells: written }, cells, purposes)
    line.placed_cells = placed(written, purposes)
    sheet.lines.push(line)
    body.push(cells)
  }

  for at, purpose in purposes {
    is_used = body.any(cells => cells.get(at) is some(cell) and not cell.is_empty())
    if purpose is :unknown and is_used {
      sheet.unread_columns.push(UnreadColumn { number: at + 1, heading: headings[at] })
    }
  }

  sheet
}

// A tick that moves to another column is a change. Renaming a column that isn't understood is not,
// and nor is explaining it with --means, so all but the known columns go by their order.
fn placed(cells: [Text], purposes: [Purpose]) -> List<Text> {
  var found = List<Text>(), other_count = 0
  for at, cell in cells {
    purpose = if at < purposes.size { purposes[at] } else { Purpose.unknown }
    column = match purpose {
      :known(:reply) => continue
      :known(:irrelevant) | :ticks(_) | :unknown => {
        other_count += 1
        "{other_count}"
      }
      :known(known) => copy known.name
    }

    if not cell.is_empty() { found.push("{column} {cell.size} {cell}") }
  }

  found.sorted()
}

// Row numbers never do, but numbers of guests nearly always will.
fn repeats_a_number(rows: [Record], column: Size) -> Bool {
  var seen = Set<List<Text>>()
  for row in rows {
    cell = row.cells.get(column) else continue
    numbers = words.split(cell).filter_map(word => number_in(word))
    if not numbers.is_empty() and not seen.add(numbers) { return true }
  }

  false
}

// "Two", "02" and "2.0" all give "2".
fn number_in(word: Word) -> Text? {
  if word.count() is some(count) { "{count}" } else { "{try word.text.to_float()}" }
}

// A spreadsheet saves a checkbox that nobody has ticked as FALSE.
fn without_unticked(cells: [Text], has_checkboxes: [Bool]) -> List<Text> {
  List.filled_by(cells.size, at => {
    is_unticked = has_checkboxes.get(at) == true and cells[at].equals_no_case_ascii("false")
    if is_unticked { "" } else { cells[at] }
  })
}

// If two columns have the same purpose, the second is unknown, so that it's asked about. A reply
// may be spread over several, though.
fn purposes_of(headings: [Text], events: Events) -> List<Purpose> {
  var purposes = List<Purpose>()
  for heading in headings {
    purpose = purpose_of(heading, events)
    is_repeat = purpose is not :known(:irrelevant | :reply) and purposes.has(purpose)
    purposes.push(if is_repeat { :unknown } else { purpose })
  }

  if purposes.has(:known(:guests)) { return purposes }
  for weak in weak_guest_headings {
    if headings.find_where(heading => heading_key(heading) == weak) is some(at) {
      purposes[at] = :known(:guests)
      break
    }
  }

  purposes
}

fn purpose_of(heading: Str, events: Events) -> Purpose {
  key = heading_key(heading)
  if events.named(words.split(key)) is some(named) { return :ticks(named) }
  column = Column.all.first_where(each_column => each_column.headings.split('|').has(key))
    else return :unknown
  :known(column)
}

fn heading_key(heading: Str) -> Text {
  plain = heading.replace("(s)", "s").replace("_", " ")
  words.phrase(words.split(plain).filter(word => word.key is not "?" | ":"))
}

fn bare_line(row: Record) -> Line {
  text = joined(row.cells)
  Line { number: row.number, text, text_without_replies: text }
}

fn joined(cells: [Text]) -> Text { cells.filter(cell => not cell.is_empty()).join(" | ") }

// `cells` is what's read. The row is quoted, and known to its answers, as it's written.
fn line_for(row: Record, cells: [Text], purposes: [Purpose]) -> Line {
  var line = bare_line(row)
  for at, purpose in purposes {
    text = if at < cells.size { cells[at][..] } else { "" }
    match purpose {
      :known(:reply) => line.replies.push(text)
      :known(column) => line.cells[column] = text
      :ticks(events) => line.ticks.push(Tick { events, text })
      :unknown => line.unread.push(text)
    }
  }

  var others = List<Text>()
  for at, cell in row.cells {
    if purposes.get(at) is not some(:known(:reply)) { others.push(cell) }
  }

  line.text_without_replies = joined(others)
  line.first_cell = others.first_where(cell => not cell.is_empty()) else ""
  line.overflows =
    row.cells.size > purposes.size and row.cells[purposes.size..].any(cell => not cell.is_empty())
  line
}
