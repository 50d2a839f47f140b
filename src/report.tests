// These tests compare the finished files with what generated lists were written to mean.
import ./helpers
import ./sheet
import ./words

type Family = lee | ray
type Adult = sam | jo | pat

table Offer    | phrase: Str           | gives: Str | bars: Str {
  everything   | "all"                 | "cdp"      | ""
  ceremony     | "ceremony"            | "c"        | ""
  late         | "dinner & party"      | "dp"       | ""
  dinner_only  | "dinner only"         | "d"        | "cp"
  not_ceremony | "all except ceremony" | "dp"       | "c"
}

type Heads = Int where 1 <= it <= 5

// The first adult always has the row's events. The others, and two children, may have their own.
data TrueRow {
  is_on_second_list: Bool,
  family: Family,
  first: Adult,
  offer: Offer,
  others: [(Adult, Offer?)?; 2],
  children: (Bool, Offer?),
  reply: Heads?,
}

type TrueRows = List<TrueRow> where it.size <= 8

fn capitalized(word: Str) -> Text { word[..1].upper_ascii() + word[1..] }

// Everyone in the row, with what it offers them.
fn TrueRow.members(self) -> List<(Text, Offer)> {
  var members: List<(Text, Offer)> = [(capitalized(@first.name), @offer)]
  for other in @others {
    (adult, own) = other else continue
    name = capitalized(adult.name)
    if members.all(member => member.0 != name) { members.push((name, own else @offer)) }
  }

  if @children.0 {
    for child in ["child 1", "child 2"] { members.push((child, @children.1 else @offer)) }
  }

  members
}

// A member's own events don't replace the row's if they only repeat them.
fn TrueRow.mentions(self) -> List<(Text, Offer)> {
  repeating = @members().filter(member => member.1.gives == @offer.gives)
  @members() + repeating.map(member => (member.0, @offer))
}

fn TrueRow.written(self) -> Text {
  adults = @members().filter(member => not member.0.starts_with("child"))
  var guests = adults.map(adult => adult.0).join(" and ") + " " + capitalized(@family.name)
  var offers = copy @offer.phrase
  for (name, offer) in adults {
    if offer != @offer { offers += "; {name}: {offer.phrase}" }
  }

  if @children.0 {
    guests += " plus two children"
    if @children.1 is some(offer) { offers += " (kids {offer.phrase})" }
  }

  "{guests},{offers},1 {@family.name} Road,{@reply.map(heads => "{heads}") else ""}\n"
}

// The plan once the couple has answered truthfully about their unnamed children.
fn settled(rows: [TrueRow], events: Events) -> Plan {
  sheets = [false, true].map(is_second => {
    lines = rows.filter(row => row.is_on_second_list == is_second).map(row => row.written())
    sheet.read("{is_second}.csv", "Guests,Events,Address,Reply\n{lines.join("")}", events)
  })

  helpers.settle_children(sheets, events).0
}

// Returns "name, events, reply" for each member of a family who is invited to anything.
fn expected_lines(rows: [TrueRow]) -> List<Text> {
  mentions = rows.flat_map(row => row.mentions())
  everyone = Set.of(mentions.map(mention => mention.0)).keys()
  full_replies =
    rows.filter(row => row.reply == everyone.size and row.members().size == everyone.size)

  // A lone adult's number is for them first, and then for their children, who are always alike.
  has_one_adult = everyone.count(name => not name.starts_with("child")) == 1
  clear = full_replies + rows.filter(row => {
    has_one_adult and row.reply is some(heads) and heads < row.members().size
  })

  in_doubt = rows
    .filter(row => row.reply is not none and not clear.has(row))
    .flat_map(row => row.members().map(member => member.0))
  everyone.filter_map(name => {
    offers = mentions.filter(mention => mention.0 == name).map(mention => mention.1)
    due = ["c", "d", "p"].filter(event => {
      offers.any(offer => offer.gives.contains(event))
        and not offers.any(offer => offer.bars.contains(event))
    })

    replied_to = clear.flat_map(row => row.members()).filter(member => member.0 == name)
    said = Set.of(clear.filter_map(row => {
      at = try row.members().find_where(member => member.0 == name)
      if at < (try row.reply) { copy "attending" } else { copy "declined" }
    }))

    is_recorded = said.size == 1
      and not in_doubt.has(name)
      and due.all(event => replied_to.any(member => member.1.gives.contains(event)))
    shown = if name.starts_with("child") { "" } else { name[..] }
    if due.is_empty() {
      none
    } else {
      "{shown} {due.join("")} {if is_recorded { said.keys()[0] } else { "" }}"
    }
  })
}

test "the files say what the lists meant" (rows: TrueRows) { expect_files_as_meant(rows) }

test "the files say what the lists meant of one adult with children" (rows: TrueRows) {
  expect_files_as_meant(rows.map(row => TrueRow { ..row, first: :sam, others: [none, none] }))
}

fn expect_files_as_meant(rows: [TrueRow]) {
  events = Events("ceremony, dinner, party")
  made = settled(rows, events)
  lines = helpers.import_lines(import_file(made, events))
  labels = helpers.label_lines(labels_file(made))

  var everyone = List<Text>(), household_count = 0
  for family in Family.all {
    expected = expected_lines(rows.filter(row => row.family == family))
    everyone.extend(expected)
    if expected.is_empty() { continue }
    household_count += 1
    [label] =
      labels.filter(label => label.address == "1 {family.name} Road") else panic("one label")
    found = lines
      .filter(line => line.household == label.household)
      .map(line => "{line.first_name} {line.initials()} {line.reply}")
    expect found.sorted() == expected.sorted()
  }

  expect labels.size == household_count and lines.size == everyone.size
  for a in lines {
    for b in lines {
      expect (a.party == b.party) == (a.household == b.household and a.events == b.events)
    }
  }

  printed = summary(made, events, Questions.none_answered())
    .lines()
    .map(line => line.words().map(word => copy word))
  for at, event in ["c", "d", "p"] {
    invited = everyone.filter(line => line.split(' ').get(1)?.contains(event) == true)
    unnamed = invited.count(line => line.starts_with(" "))
    expect printed[3 + at][1..] == ["{invited.size - unnamed}", "{unnamed}", "{invited.size}"]
  }
}

const scraps: List<Text> = [
  "Sam", "Jo", "Lee", "Mr", "Mrs", "Jr", "van", "and", "plus", "+", "1", "2", "0", "children",
  "baby", "guest", "the", "no", "yes", "only", "all", "except", "dinner", "ceremony", "others", ",",
  ";", ":", "-", "(", ")", "[", "]", "?", ".", "=", "é", "12 Elm St",
]

type Scraps = List<u8> where it.size <= 6
type Jumble = List<[Scraps; 5]> where it.size <= 5

test "no row vanishes, whatever is in it" (jumble: Jumble, starts_with_name: Bool) {
  var text = "Guests\tEvents\tKids\tAddress\tReply\n"
  for cells in jumble {
    if starts_with_name { text += "Sam Lee " }
    text += cells.map(cell => cell.map(at => scraps[Int(at) % scraps.size]).join(" ")).join("\t")
      + "\n"
  }

  events = Events("ceremony, dinner", [], "all")
  list = sheet.read("a.tsv", text, events)
  var questions = Questions.none_answered()
  imported = helpers.import_lines(import_file(plan.make([list], events, edit questions), events))
  for at, line in text.lines() {
    if at == 0 or line.is_blank() { continue }
    place = "a.tsv row {at + 1}"
    expect imported.any(guest => guest.listed_in.contains(place))
      or questions.asked.any(
        (_, asked) => asked.topic is :held_row | :events and asked.rows.contains(place)
      )
  }
}

table Checkbox | saved: Str | typed: Str {
  unticked     | "FALSE"    | ""
  lower_case   | " false "  | ""
  capitalized  | "False"    | ""
  ticked       | "TRUE"     | "TRUE"
  empty        | ""         | ""
  no           | "no"       | "no"
  zero         | "0"        | "0"
  two          | "2"        | "2"
}

// "Supper" means the same as "Dinner", so with both, one isn't understood.
table BoxHeading | text: Str {
  rsvp           | "RSVP"
  coming         | "# coming"
  ceremony       | "Ceremony"
  dinner         | "Dinner"
  evening        | "Evening?"
  supper         | "Supper"
}

// A column of checkboxes often runs on below the guests.
table Boxed | cells: Str {
  couple    | "Sam and Jo Lee,,12 Elm St"
  single    | "Sam Lee,dinner,12 Elm St"
  neighbor  | "Ann Wu,,9 Hill Rd"
  heading   | "Dinner only,,"
  blank     | ",,"
}

type BoxHeadings = List<BoxHeading> where it.size <= 3
type BoxedRows = List<(Boxed, [Checkbox; 3])> where it.size <= 4

fn outputs(headings: [BoxHeading], rows: BoxedRows, write: fn(Checkbox) -> Text) -> List<Text> {
  var text = "Guests,Events,Address{headings.map(heading => ",{heading.text}").join("")}\n"
  for (row, boxes) in rows {
    text += "{row.cells}{boxes[..headings.size].map(box => ",{write(box)}").join("")}\n"
  }

  events = Events("ceremony, dinner, party", ["evening=dinner, party", "supper=dinner"], "all")
  var questions = Questions.none_answered()
  made = plan.make([sheet.read("a.csv", text, events)], events, edit questions)
  asked = questions.asked.values().map(question => question.text)
  [import_file(made, events), labels_file(made), summary(made, events, questions)] + asked
}

test "an unticked checkbox is an empty cell" (headings: BoxHeadings, rows: BoxedRows) {
  expect outputs(headings, rows, box => box.saved) == outputs(headings, rows, box => box.typed)
}

// `words` are those that may be someone's first name or surname.
table Doubtful | cells: Str                              | words: List<Text> {
  single       | "Sam Lee (tbc),dinner only,"            | ["Sam", "Lee"]
  couple       | "Sam and Jo Lee?,,1 lee Road"           | ["Sam", "Jo", "Lee"]
  inverted     | "\"RAY, pat\",all,"                     | ["Pat", "Ray"]
  either       | "Jo Lee or Pat Ray,,"                   | ["Jo", "Lee", "Pat", "Ray"]
  bracketed    | "[Sam Ray] (maybe),,"                   | ["Sam", "Ray"]
  possessive   | "Jo Ray's mother,,"                     | ["Jo", "Ray"]
  longer       | "Samantha Lee and Jo Leeson (tbc),all," | ["Jo", "Lee"]
  no_surname   | "Sam or Jo,,"                           | ["Sam", "Jo"]
  nobody       | "The Lee children,,"                    | ["Lee"]
}

test "a held row's question says what the import has for each guest whom it may name" (
  rows: TrueRows,
  held: Doubtful,
) {
  events = Events("ceremony, dinner, party")
  sheets = [("held.csv", copy held.cells), ("a.csv", rows.map(row => row.written()).join(""))].map(
    ((name, lines)) => sheet.read(name, "Guests,Events,Address,Reply\n{lines}", events)
  )
  var questions = Questions.none_answered()
  lines = helpers.import_lines(import_file(plan.make(sheets, events, edit questions), events))
  [question] = questions.asked.values().filter(asked => asked.rows.contains("held.csv"))
    else panic("the row has one question")

  named = lines.filter(line => held.words.has(line.first_name) and held.words.has(line.last_name))
  expect question.meanwhile.count("is imported from") == named.size
  for line in named {
    invited = words.listed(line.events)
    expect question.meanwhile.contains(
      "{line.who()} is imported from {line.listed_in}, and invited to {invited}."
    )
  }
}
