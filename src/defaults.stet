// Decides whom --default is for. It's withheld where a list hints that it would widen an
// invitation.
import ./events { Events }
import ./invitation { Event, Terms }
import ./rows { Row }
import ./sections
import ./sheet { Line, Sheet }
import ./unread

// How --default stands in one list, as its rows are read from the top.
pub type Defaults {
  usual: List<Event>,
  has_unread_events: Bool,  // A column that wasn't read may give each row's events.
  is_below_heading: Bool,   // A title or a row such as "Dinner only" may be for the rest.
}

pub fn Defaults.new(list: Sheet, events: Events) -> Defaults {
  Defaults {
    usual: events.usual,
    has_unread_events: list.unread_columns.any(column => unread.is_about_events(column, events)),
    is_below_heading: list.preamble.any(line => sections.hints_at_limit(line.text, events)),
  }
}

pub fn Defaults.pass_heading(edit self) { @is_below_heading = true }

// Returns each member's events: their own, or else the row's, or else any default. A row
// `had_limit` if typed guests have replaced a cell such as "The Lees, dinner only".
pub fn Defaults.terms_in(self, line: Line, row: Row, had_limit: Bool) -> List<Terms> {
  var silent = Terms { is_stated: false, has_unread_events: @has_unread_events }

  // Where there are columns to tick, a row with no ticks may mean no events.
  is_withheld = @has_unread_events or @is_below_heading or had_limit or not line.ticks.is_empty()
  if not is_withheld { silent.invited = copy @usual }

  var found = List<Terms>()
  for member in row.members {
    // The default could give a companion more than the guest before them has.
    if member.terms is not none { silent.invited = [] }
    found.push(member.terms else row.terms else silent)
  }

  found
}
