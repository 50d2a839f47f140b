// Asks about the rows that were held back. Other rows may have invited their guests even so, and
// the couple has to know that before they answer ok.
import ./events { Events }
import ./names { Name }
import ./questions { Questions }
import ./roll { Held }
import ./words

// A named guest in the import. `spellings` is their name as each of their rows has it.
pub data Imported { name: Text, spellings: List<Name>, events: Text, places: Text }

pub fn ask(rows: [Held], imported: [Imported], events: Events, edit questions: Questions) {
  if rows.is_empty() { return }
  keys_of = imported.map(guest => guest.spellings.filter_map(name => name_keys(name)))
  for row in rows {
    keys = words.whole_keys(row.source.text)
    var sentences = List<Text>()
    for at, guest in imported {
      if keys_of[at].any(spelling => keys.has_all(spelling)) {
        sentences.push(
          "{guest.name} is imported from {guest.places}, and invited to {guest.events}."
        )
      }
    }

    var meanwhile = "Nothing in this row is imported."
    if row.may_be_heading and not events.usual.is_empty() {
      meanwhile += " It may be a heading, so --default isn't used below it."
    }

    if not sentences.is_empty() { meanwhile += " But {sentences.join(" ")}" }
    questions.raise(:held_row, [row.source], row.why, meanwhile)
  }
}

// Returns none unless it has both a first name and a surname.
fn name_keys(name: Name) -> Set<Text>? {
  if name.surname.is_empty() { return none }
  var keys = Set.of(words.keys(words.split(name.surname)))
  keys.add(try name.first_name_key())
  keys
}
