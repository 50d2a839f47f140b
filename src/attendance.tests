// These tests compare what's recorded for a generated row with what its cells were written to mean.
import ./events { Events }
import ./labels
import ./parties
import ./plan
import ./sheet

type Heads = Int where 0 <= it <= 4
type Adults = Int where 1 <= it <= 3

// `names` has a word on each adult. Sam always has one, and may be named twice.
type Cell =
  | empty
  | pending
  | maybe
  | no
  | yes
  | all
  | number(Heads)
  | names(sam: Bool, is_sam_repeated: Bool, others: [Bool?; 2])

table Heading      | text: Str {
  rsvp             | "RSVP"
  attending        | "Attending?"
  number_attending | "Number attending"
  no_attending     | "No. attending"
  hash_attending   | "# attending"
  number_coming    | "Number coming"
  no_coming        | "No. coming"
  hash_coming      | "# coming"
}

data Family { adults: Adults, has_child: Bool }

const first_names: List<Text> = ["Sam", "Jo", "Max"]

fn Family.size(self) -> Int {
  @adults + if @has_child { 1 } else { 0 }
}

fn Family.written(self) -> Text {
  "{first_names[..@adults].join(" and ")} Lee{if @has_child { " plus a child" } else { "" }}"
}

fn mark_for(attends: Bool?) -> Text {
  match attends {
    some(true) => "y"
    some(false) => "n"
    none => "-"
  }
}

// What a cell that's in words says of each member, as y, n or -.
fn Cell.marks(self, family: Family) -> Text? {
  match self {
    :empty | :pending => "-".repeat(family.size())
    :no => "n".repeat(family.size())
    :yes | :all => "y".repeat(family.size())
    :names(sam, _, others) => {
      adults = mark_for(sam) + others[..family.adults - 1].map(other => mark_for(other)).join("")
      adults.pad_end(family.size(), '-')
    }
    :maybe | :number(_) => none
  }
}

fn Cell.written(self, family: Family) -> Text {
  match self {
    :empty => ""
    :pending => "pending"
    :maybe => "maybe"
    :no => "no"
    :yes => "yes"
    :all => "all"
    :number(heads) => "{heads}"
    :names(_, is_sam_repeated, _) => {
      var clauses = List<Text>()
      for at, mark in (@marks(family) else panic("names are words")).bytes {
        if mark == '-' { continue }
        name = if at == 0 and is_sam_repeated { "Sam and Sam Lee" } else { first_names[at][..] }
        clauses.push("{name} {if mark == 'y' { "yes" } else { "no" }}")
      }

      clauses.join("; ")
    }
  }
}

// Each column is a heading and its cell.
fn columns_for(family: Family, cells: [(Heading, Cell)]) -> List<(Text, Text)> {
  cells.map(((heading, cell)) => (copy heading.text, cell.written(family)))
}

data Recorded { marks: Text, questions: List<Text> }

fn recorded(family: Family, columns: [(Text, Text)]) -> Recorded {
  events = Events("dinner")
  text = "Guests,Events,{columns.map(column => column.0).join(",")}\n"
    + "{family.written()},dinner,{columns.map(column => column.1).join(",")}\n"
  var asked = Questions.none_answered()
  made = plan.make([sheet.read("a.csv", text, events)], events, edit asked)
  Recorded {
    marks: made.people.keys().map(person => mark_for(made.attends.get(person))).join(""),
    questions: asked.asked.values().filter(one => one.topic is :reply).map(one => one.text),
  }
}

type Cells = List<(Heading, Cell)> where 1 <= it.size <= 3

test "no more people are marked than any reply column says" (family: Family, cells: Cells) {
  attending = recorded(family, columns_for(family, cells)).marks.count("y")
  for (_, cell) in cells {
    if cell is :number(heads) { expect attending <= heads }
    if cell is not :empty and cell.marks(family) is some(marks) {
      expect attending <= marks.count("y")
    }
  }
}

// What's recorded for a list's only reply cell, or none if it's asked about.
fn expected_alone(family: Family, cell: Cell) -> Text? {
  match cell {
    :number(0) => "n".repeat(family.size())
    :number(heads) if heads == family.size() => "y".repeat(heads)
    :yes if family.has_child => none
    else => cell.marks(family)
  }
}

fn expected_together(family: Family, first: Cell, second: Cell) -> Text? {
  for (one, other) in [(first, second), (second, first)] {
    if one is :empty {
      return expected_alone(family, if other is :number(0) { :empty } else { other })
    }

    if one is :yes and other is :number(heads) and heads > 0 {
      return expected_alone(family, other)
    }

    if one is :number(heads) and other.marks(family) is some(marks) and other is not :empty {
      return if marks.count("y") == heads { marks } else { none }
    }
  }

  if first == second { return expected_alone(family, first) }
  if first.marks(family) == second.marks(family) { first.marks(family) } else { none }
}

test "two reply cells are one reply" (family: Family, cells: [(Heading, Cell); 2]) {
  columns = columns_for(family, cells)
  found = recorded(family, columns)
  if expected_together(family, cells[0].1, cells[1].1) is some(marks) {
    expect found == Recorded { marks, questions: [] }
  } else {
    expect found.marks == "-".repeat(family.size()) and found.questions.size == 1
    for (_, text) in columns {
      expect text.is_empty() or found.questions[0].contains("“{text}”")
    }
  }
}

// Something else in the row. "Table" is a column that's understood, and "Meals" isn't.
type Aside = asked_note | quiet_note | seating(Heads) | meals(Heads) | gift | untitled(Heads)

fn Aside.column(self) -> (Text, Text) {
  match self {
    :asked_note => ("Notes", "Jo can't make it")
    :quiet_note => ("Notes", "vegetarian")
    :seating(number) => ("Table", "{number}")
    :meals(heads) => ("Meals", "{heads}")
    :gift => ("Gift", "vase")
    :untitled(heads) => ("", "{heads}")
  }
}

fn Aside.may_mean_fewer(self, family: Family) -> Bool {
  match self {
    :asked_note => true
    :meals(heads) | :untitled(heads) => heads < family.size()
    :quiet_note | :seating(_) | :gift => false
  }
}

test "the rest of a row holds back a plain yes for several people, and nothing else" (
  family: Family,
  cell: Cell,
  aside: Aside,
) {
  layouts: List<List<Cell>> = [[cell], [cell, cell], [:yes], [:yes, cell], [cell, :yes]]
  for cells in layouts {
    columns = columns_for(family, cells.map(one => (Heading.rsvp, one)))
    found = recorded(family, columns + [aside.column(), ("Seat", "window")])
    is_plain_yes = cells.has(:yes) and cells.all(one => one is :yes | :empty)
    if is_plain_yes and family.size() > 1 and aside.may_mean_fewer(family) {
      expect found.marks == "-".repeat(family.size()) and found.questions.size == 1
    } else {
      expect found == recorded(family, columns)
    }
  }
}

// Rows of every kind, which overlap with each other.
table Listed | cells: Str {
  couple     | "Sam and Jo Lee,,12 Elm St"
  family     | "Sam and Jo Lee plus a child,all; child ceremony only,12 Elm St"
  single     | "Max Lee,dinner only,12 Elm St"
  namesake   | "Sam Lee,,"
  neighbor   | "Ann Wu and kids,,9 Hill Rd"
  held       | "Tom Ray (maybe),all,"
  heading    | "Dinner only,,"
  blank      | ",,"
}

type Replied = List<(Listed, [Cell; 2])> where it.size <= 6

// The plan for a list, apart from its replies and the rows that it quotes.
fn invitations(lines: [Text]) -> (List<parties.Party>, List<Text?>, List<labels.Label>) {
  events = Events("ceremony, dinner", [], "all")
  text = "Guests,Events,Address,RSVP,Number attending\n{lines.join("\n")}"
  var asked = Questions.none_answered()
  made = plan.make([sheet.read("a.csv", text, events)], events, edit asked)
  (made.parties, made.people.values().map(person => person.name?.full()), made.labels)
}

test "replies never change anyone's events, party or label" (rows: Replied) {
  family = Family { adults: 2, has_child: false }
  with_replies = rows.map(((row, cells)) => {
    "{row.cells},{cells[0].written(family)},{cells[1].written(family)}"
  })

  expect invitations(with_replies) == invitations(rows.map(((row, _)) => "{row.cells},,"))
}
