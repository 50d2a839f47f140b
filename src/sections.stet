// Recognizes words that may limit the events of the rows below them, such as "Evening only". They
// may be in a title, in a column's heading, or in a row that heads a section of the list.
import ./events { Events }
import ./names
import ./replies
import ./sheet { Line }
import ./words { Word }

// The loosest test, for text that isn't a guest's row: it has an event or "only" anywhere.
pub fn hints_at_limit(text: Str, events: Events) -> Bool {
  spellings(text).any(spelling => has_event_or_only(words.split(spelling), events))
}

// The stricter test, for a row that may be a guest's instead, as "Tom Ray (maybe), dinner only" is.
// A reply can't hide a heading or make one, but a heading may be typed in a reply column.
pub fn is_heading_row(line: Line, events: Events) -> Bool {
  if not line.text_without_replies.is_empty() {
    return says_nothing_but_events(line.text_without_replies, events)
      or has_limit_before_any_name(line.first_cell, events)
  }

  line.replies.any(cell => {
    replies.read(cell, []) is :unclear and says_nothing_but_events(cell, events)
  })
}

// Finds a word such as "Dinner-only" in a heading row, where it would pass for a guest's name.
// After a first name, one without "only" is likelier to be a double surname.
pub fn heading_taken_for_name(line: Line, events: Events) -> Word? {
  for at, word in words.split(line.cell(:guests)) {
    if not word.text.contains("-") or has_event_or_only([word], events) { continue }
    if word.key.split('-').has("only") or (at == 0 and hints_at_limit(word.text, events)) {
      return if is_heading_row(line, events) { word } else { none }
    }
  }

  none
}

// A heading's hyphen may separate words, as in "Dinner-only", or be part of an event's name.
fn spellings(heading: Str) -> List<Text> { [heading, heading.replace("-", " ")] }

fn has_event_or_only(phrase: [Word], events: Events) -> Bool {
  events.is_mentioned_in(phrase) or phrase.any(word => word.key == "only")
}

// As in "Uni friends - evening", but not "Tom Ray - evening".
fn has_limit_before_any_name(text: Str, events: Events) -> Bool {
  spellings(text).any(spelling => has_event_or_only(up_to_full_name(words.split(spelling)), events))
}

// Drops what follows the first two words in a row that could be a name.
fn up_to_full_name(phrase: [Word]) -> [Word] {
  for at in 1..phrase.size {
    if phrase[at - 1..at + 1].all(word => names.could_be_in_name(word, true)) {
      return phrase[..at + 1]
    }
  }

  phrase
}

// As in "* Dinner guests:".
fn says_nothing_but_events(text: Str, events: Events) -> Bool {
  spellings(text).any(spelling => {
    rest = words.split(spelling).filter(word => {
      word.key is not "guests" | "list" | ":" | "-" | "--" | "---" | "*" | "#" | "|" | "(" | ")"
    })

    events.read(rest) is not none
      or (not rest.is_empty()
        and rest.all(word => word.key is "only" | "day" or events.is_mentioned_in([word])))
  })
}
