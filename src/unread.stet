// Asks about the parts of a list that aren't read: rows above its headings, and unknown columns.
import ./events { Events }
import ./known_rows { Source }
import ./questions { Questions }
import ./sections
import ./sheet { Sheet, UnreadColumn }

pub fn is_about_events(column: UnreadColumn, events: Events) -> Bool {
  sections.hints_at_limit(column.heading, events)
}

// `identity` is the list's.
pub fn ask(list: Sheet, identity: Str, events: Events, edit questions: Questions) {
  for line in list.preamble {
    source = Source { place: "{list.name} row {line.number}", text: line.text, identity }
    questions.raise(
      :list,
      [source],
      "This row is above the headings. Is it just a title?",
      "It isn't read.",
    )
  }

  for column in list.unread_columns {
    source = Source { place: list.name, text: "column {column.label()}", identity }
    text = "The column {column.label()} isn't understood. Does it say who is invited, or to what?"
    var meanwhile = "It isn't read."
    if is_about_events(column, events) {
      meanwhile += " It may be about events, so it stops --default for this list's guests."
        + " Renaming a heading such as “Dinner choice” lifts this, but answering ok doesn't."
    }

    questions.raise(:list, [source], text, meanwhile)
  }
}
