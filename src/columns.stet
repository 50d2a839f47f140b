// Finds a table's row of headings, and works out what each of its columns is for.
import ./events { Events }
import ./invitation { Event }
import ./records { Fit, Record }
import ./words { Word }

// These names go into the Ids of questions, so renaming one would lose saved answers.
pub table Column | headings: Str {
  guests         | "name|names|guest name|guest names|full name|first name|first names|first|who"
  surname        | "surname|last name|last|family name"
  companion      | "plus one|plus-one|plus 1|+ 1|partner|spouse|guest 2|name 2"
  children       | "children|kids|child"
  total          | "total|count|headcount|number of guests|no of guests|party size|seats|how many"
  events         | "events|event|invited|invited to|invitation|invite"
  reply          | "reply|replies|rsvp|rsvps|response|attending|coming|number attending|no attending|# attending|number coming|no coming|# coming"
  notes          | "notes|note|comments|comment|remarks"
  street         | "address|mailing address|postal address|street|street address|address 1|address line 1"
  street_2       | "address 2|address line 2|apt|apartment"
  city           | "city|town"
  region         | "state|county|province"
  postcode       | "zip|zip code|postcode|post code|postal code"
  country        | "country"
  irrelevant     | "#|id|email|e-mail|phone|mobile|side|relation|relationship|table|diet|dietary"
}

// These head the guests' column only if nothing else does. Beside "Name", they may be numbers.
pub const weak_guest_headings: List<Text> = [
  "guests", "guest", "guest 1", "invitee", "invitees", "people", "household", "family",
]

pub type Purpose = known(Column) | ticks(List<Event>) | unknown

// It has an item for each heading.
pub data Layout { purposes: List<Purpose>, has_checkboxes: List<Bool> }

// `body` is the rows below the headings.
pub fn Layout.new(headings: [Text], body: [Record], events: Events) -> Layout {
  var purposes = purposes_of(headings, events)
  for at, heading in headings {
    may_be_row_numbers = purposes[at] is :known(:irrelevant) and heading_key(heading) == "#"
    if may_be_row_numbers and repeats_a_number(body, at) { purposes[at] = :unknown }
  }

  // This holds for a second column with the same heading too, though that isn't read.
  has_checkboxes =
    headings.map(heading => purpose_of(heading, events) is :known(:reply) | :ticks(_))
  Layout { purposes, has_checkboxes }
}

// A spreadsheet saves a checkbox that nobody has ticked as FALSE.
pub fn Layout.without_unticked(self, cells: [Text]) -> List<Text> {
  List.filled_by(cells.size, at => {
    is_unticked = @has_checkboxes.get(at) == true and cells[at].equals_no_case_ascii("false")
    if is_unticked { "" } else { cells[at] }
  })
}

// Row numbers never do, but numbers of guests nearly always will.
fn repeats_a_number(rows: [Record], column: Size) -> Bool {
  var seen = Set<List<Text>>()
  for row in rows {
    cell = row.cells.get(column) else continue
    numbers = words.split(cell).filter_map(word => number_in(word))
    if not numbers.is_empty() and not seen.add(numbers) { return true }
  }

  false
}

// "Two", "02" and "2.0" all give "2".
fn number_in(word: Word) -> Text? {
  if word.count() is some(count) { "{count}" } else { "{try word.text.to_float()}" }
}

// If two columns have the same purpose, the second is unknown, so that it's asked about. A reply
// may be spread over several, though.
fn purposes_of(headings: [Text], events: Events) -> List<Purpose> {
  var purposes = List<Purpose>()
  for heading in headings {
    purpose = purpose_of(heading, events)
    is_repeat = purpose is not :known(:irrelevant | :reply) and purposes.has(purpose)
    purposes.push(if is_repeat { :unknown } else { purpose })
  }

  if purposes.has(:known(:guests)) { return purposes }
  for weak in weak_guest_headings {
    if headings.find_where(heading => heading_key(heading) == weak) is some(at) {
      purposes[at] = :known(:guests)
      break
    }
  }

  purposes
}

fn purpose_of(heading: Str, events: Events) -> Purpose {
  key = heading_key(heading)
  if events.named(words.split(key)) is some(named) { return :ticks(named) }
  column = Column.all.first_where(each_column => each_column.headings.split('|').has(key))
    else return :unknown
  :known(column)
}

fn heading_key(heading: Str) -> Text {
  plain = heading.replace("(s)", "s").replace("_", " ")
  words.phrase(words.split(plain).filter(word => word.key is not "?" | ":"))
}

// A title such as "Guests" looks like a row of headings, so the first such row may have to give
// way. That takes two rules, since each goes by evidence that the other lacks.
pub fn find_headings(rows: [Record], events: Events) -> Size? {
  first = try rows.find_where(row => are_list_headings(row.cells, events))
  top = if is_lone_title(rows[first..], events) { first + 1 } else { first }
  top + (distance_to_fuller_headings(rows[top..], events) else 0)
}

// This goes by shape: the first row is one cell, straight above wider headings. So those can be as
// thin as "Name, Group" or "Guest, Events", which the other rule would take for a guest's row.
fn is_lone_title(rows: [Record], events: Events) -> Bool {
  [first, next, ..] = rows else return false
  first.filled_count() == 1 and next.filled_count() > 1 and are_list_headings(next.cells, events)
}

// How many filled rows below a title its headings may be.
const max_title_distance = 5

// This goes by wording: only one cell of the first row is understood, and full headings are near.
// So the title can be any shape, such as "Guests, 120", and have other rows below it.
fn distance_to_fuller_headings(rows: [Record], events: Events) -> Size? {
  if understood_count(rows[0].cells, events) > 1 { return none }
  below = rows[1..].first_items(max_title_distance)
  1 + try below.find_where(row => are_full_headings(row.cells, events))
}

// A title such as "Guests" passes for a heading with any separator, so only fuller ones are sure.
pub fn fit_of(cells: [Text], events: Events) -> Fit {
  if not are_list_headings(cells, events) { return :no }
  if are_full_headings(cells, events) { :sure } else { :possible }
}

fn are_list_headings(cells: [Text], events: Events) -> Bool {
  purposes_of(cells, events).has(:known(:guests))
}

// Ordinary cells say "Family" and "Guest", so those don't count here.
fn are_full_headings(cells: [Text], events: Events) -> Bool {
  headings = cells.filter(cell => heading_key(cell) is not "family" | "guest")
  are_list_headings(headings, events) and understood_count(headings, events) > 1
}

fn understood_count(headings: [Text], events: Events) -> Int {
  purposes_of(headings, events).count(purpose => purpose is not :unknown)
}
