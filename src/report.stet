// Writes a plan as the import, the labels and a summary for the terminal.
import csv
import unicode
import ./events { Events }
import ./names { Name }
import ./parties
import ./plan { Plan }
import ./questions { Questions, Topic }

// Households are numbered from 1, in the order of their labels.
fn household_numbers(plan: Plan) -> Map<Size, Int> {
  Map.of_pairs(List.filled_by(plan.labels.size, at => (plan.labels[at].household, at + 1)))
}

// It has a line for each named guest and each unnamed place. It's for a site to read, so it has no
// byte-order mark, but people will open it too, so no cell can run as a formula.
pub fn import_file(plan: Plan, events: Events) -> Text {
  var out = csv.Writer.for_people(',')
  headings: List<Text> = [
    "Party ID", "Household ID", "Title", "First name", "Last name", "Suffix", "Type", "Listed with",
  ]
  out.write_row(headings + events.names + ["Reply", "Listed in"])

  numbers = household_numbers(plan)
  for at, party in plan.parties {
    ticks = events.all().map(event => if party.events.has(event) { copy "yes" } else { copy "no" })
    for member in party.members {
      person = plan.people[member.person]
      name = person.name else Name {}
      cells: List<Text> = [
        "{at + 1}",
        "{numbers[party.household]}",
        name.title,
        name.given,
        name.surname,
        name.suffix,
        if member.is_named { person.kind.one } else { "unnamed {person.kind.one}" },
        if member.is_named { "" } else { person.host },
      ]

      reply = reply_text(plan.attends.get(member.person))
      out.write_row(cells + copy ticks + [reply, person.places()])
    }
  }

  out.take_text()
}

fn reply_text(attends: Bool?) -> Text {
  match attends {
    some(true) => "attending"
    some(false) => "declined"
    none => ""
  }
}

pub fn labels_file(plan: Plan) -> Text {
  var out = csv.Writer.for_people(',')
  out.write_row(["Household ID", "Addressee", "Address", "Check address"])
  for at, label in plan.labels {
    check = if label.is_address_doubtful { "yes" } else { "" }
    out.write_row(["{at + 1}", label.addressee, label.address, check])
  }

  "\u{feff}{out.take_text()}"
}

pub fn summary(plan: Plan, events: Events, questions: Questions) -> Text {
  var counts: List<List<Text>> = [["Event", "Named", "Unnamed", "Headcount"]]
  for event, name in events.names {
    heads = parties.headcount(plan.parties, event)
    counts.push([name, "{heads.named}", "{heads.unnamed}", "{heads.named + heads.unnamed}"])
  }

  households = plan.labels.size.with_noun("household", "households")
  var text = "{households} in {plan.parties.size.with_noun("party", "parties")}\n\n"
  text += unicode.format_table(counts, [:left, :right, :right, :right])

  open = questions.open_count()
  if open == 0 { return "{text}\nNo questions are open.\n" }
  text += "\n{open.with_noun("question is", "questions are")} open in questions.csv, so these numbers may change:\n"
  for topic in Topic.all {
    count = questions.open_count([topic])
    if count > 0 { text += "  {count} {topic.label}\n" }
  }

  text
}
