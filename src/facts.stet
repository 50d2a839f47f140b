// Reads the facts that the couple has typed as answers, and corrects a row by them.
import ./address { Address }
import ./events { Events }
import ./names { Name }
import ./people { Context }
import ./questions { Questions, Source, Typed }
import ./rows { Corrections, Row }
import ./sheet { Line }
import ./words { Unclear }

// `listed` is what the line says by itself.
pub fn correct(
  line: Line,
  listed: Row,
  source: Source,
  events: Events,
  edit questions: Questions,
) -> Row {
  var corrections = Corrections {}
  typed_names = questions.facts_for(source, :name)
  for at, member in listed.members {
    // A place that turned out to be the guest has no name to replace.
    if member.name is none { continue }
    own = typed_names.filter(typed => typed.tags.has(listed.tag(at)))
    if questions.use_first(own, typed => read_name(typed.text, events)) is some(name) {
      corrections.names[at] = name
    }
  }

  var row = listed
  if not corrections.names.is_empty() {
    row = rows.read(line, events, corrections) catch _ { panic("a name can't hold a row back") }
  }

  addresses = questions.facts_for(source, :address)
  if questions.use_first(addresses, typed => read_address(typed)) is some(home) {
    row.address = home
  }

  row
}

fn read_name(text: Str, events: Events) -> (Name, Text) {
  phrase = words.split(text)
  context = Context { events, has_capitals: phrase.any(word => word.has_capital()) }
  found = people.read(phrase, context)
  if found.members is [member]
      and found.uncounted.is_empty()
      and member.name is some(name)
      and member == people.Member { name }
      and name.is_complete() {
    return (name, "Their name is now “{name.full()}”.")
  }

  fail Unclear { why: "“{text}” isn't one guest's first name and surname." }
}

fn read_address(typed: Typed) -> (Address, Text) {
  if not typed.text.bytes.any(byte => byte.is_digit()) {
    fail Unclear { why: "An address needs a digit, as in a house number or a postcode." }
  }

  var home = address.typed(typed.text)

  // These rows were one household, perhaps only by the address that this replaces.
  if home.key is none and typed.row_count > 1 { home.key = typed.id.cut('/').0 }
  (home, "The address is now “{home.text}”.")
}
