// These tests compare what's recorded for generated rows with what their cells were written to
// mean.
import ./events { Events }
import ./helpers { mark_for, marks_in, settle_children }
import ./labels
import ./parties
import ./plan
import ./sheet

type Heads = Int where 0 <= it <= 4
type Adults = Int where 1 <= it <= 3

// `names` has a word on each adult. The first always has one, and may be named twice.
type Cell =
  | empty
  | pending
  | maybe
  | no
  | yes
  | all
  | number(Heads)
  | names(first: Bool, is_repeated: Bool, others: [Bool?; 2])

table Heading      | text: Str {
  rsvp             | "RSVP"
  attending        | "Attending?"
  number_attending | "Number attending"
  no_attending     | "No. attending"
  hash_attending   | "# attending"
  number_coming    | "Number coming"
  no_coming        | "No. coming"
  hash_coming      | "# coming"
}

type Adult = Int where 0 <= it <= 2

data Family { first: Adult = 0, adults: Adults, has_child: Bool = false }

const first_names: List<Text> = ["Sam", "Jo", "Max"]

fn Family.names(self) -> List<Text> {
  List.filled_by(@adults, at => first_names[(@first + at) % 3])
}

fn Family.size(self) -> Int {
  @adults + if @has_child { 1 } else { 0 }
}

fn Family.written(self) -> Text {
  "{@names().join(" and ")} Lee{if @has_child { " plus a child" } else { "" }}"
}

fn Family.has_host(self) -> Bool { @adults == 1 and @has_child }

// What a cell that's in words says of each member, as y, n or -.
fn Cell.marks(self, family: Family) -> Text? {
  match self {
    :empty | :pending => "-".repeat(family.size())
    :no => "n".repeat(family.size())
    :yes | :all => "y".repeat(family.size())
    :names(first, _, others) => {
      adults = mark_for(first) + others[..family.adults - 1].map(other => mark_for(other)).join("")
      adults.pad_end(family.size(), '-')
    }
    :maybe | :number(_) => none
  }
}

fn Cell.written(self, family: Family) -> Text {
  match self {
    :empty => ""
    :pending => "pending"
    :maybe => "maybe"
    :no => "no"
    :yes => "yes"
    :all => "all"
    :number(heads) => "{heads}"
    :names(_, is_repeated, _) => {
      var clauses = List<Text>()
      for at, mark in (@marks(family) else panic("names are words")).bytes {
        if mark == '-' { continue }
        name = family.names()[at]
        subject = if at == 0 and is_repeated { "{name} and {name} Lee" } else { name }
        clauses.push("{subject} {if mark == 'y' { "yes" } else { "no" }}")
      }

      clauses.join("; ")
    }
  }
}

// Each column is a heading and its cell.
fn columns_for(family: Family, cells: [(Heading, Cell)]) -> List<(Text, Text)> {
  cells.map(((heading, cell)) => (copy heading.text, cell.written(family)))
}

data Recorded { marks: Text, questions: List<Text> }

fn recorded(family: Family, columns: [(Text, Text)]) -> Recorded {
  events = Events("dinner")
  text = "Guests,Events,{columns.map(column => column.0).join(",")}\n"
    + "{family.written()},dinner,{columns.map(column => column.1).join(",")}\n"
  var asked = Questions.none_answered()
  made = plan.make([sheet.read("a.csv", text, events)], events, edit asked)
  Recorded {
    marks: marks_in(made),
    questions: asked.asked.values().filter(one => one.topic is :reply).map(one => one.text),
  }
}

type Cells = List<(Heading, Cell)> where 1 <= it.size <= 3

test "no more people are marked than any reply column says" (family: Family, cells: Cells) {
  attending = recorded(family, columns_for(family, cells)).marks.count("y")
  for (_, cell) in cells {
    if cell is :number(heads) { expect attending <= heads }
    if cell is not :empty and cell.marks(family) is some(marks) {
      expect attending <= marks.count("y")
    }
  }
}

// What's recorded for a list's only reply cell, or none if it's asked about.
fn expected_alone(family: Family, cell: Cell) -> Text? {
  match cell {
    :number(0) => "n".repeat(family.size())
    :number(heads) if heads == family.size() => "y".repeat(heads)
    :number(1) if family.has_host() => "yn"
    :yes if family.has_child => none
    else => cell.marks(family)
  }
}

fn expected_together(family: Family, first: Cell, second: Cell) -> Text? {
  for (one, other) in [(first, second), (second, first)] {
    if one is :empty {
      return expected_alone(family, if other is :number(0) { :empty } else { other })
    }

    if one is :yes and other is :number(heads) and heads > 0 {
      return expected_alone(family, other)
    }
  }

  for (one, other) in [(first, second), (second, first)] {
    if one is :number(heads) and other.marks(family) is some(marks) {
      return if marks.count("y") == heads { marks } else { none }
    }
  }

  if first == second { return expected_alone(family, first) }
  if first.marks(family) == second.marks(family) { first.marks(family) } else { none }
}

test "two reply cells are one reply" (family: Family, cells: [(Heading, Cell); 2]) {
  columns = columns_for(family, cells)
  found = recorded(family, columns)
  if expected_together(family, cells[0].1, cells[1].1) is some(marks) {
    expect found == Recorded { marks, questions: [] }
  } else {
    expect found.marks == "-".repeat(family.size()) and found.questions.size == 1
    for (_, text) in columns {
      expect text.is_empty() or found.questions[0].contains("“{text}”")
    }
  }
}

test "a smaller number counts on either side of a yes" {
  family = Family { adults: 1, has_child: true }
  (first, second) = each((Cell.number(1), Cell.yes), (:yes, :number(1)))
  found = recorded(family, columns_for(family, [(:hash_coming, first), (:rsvp, second)]))
  expect found == Recorded { marks: "yn", questions: [] }
  expect expected_together(family, first, second) == "yn"
}

// Something else in the row. "Table" is a column that's understood, and "Meals" isn't.
type Aside =
  | asked_note
  | quiet_note
  | note_on(Adult)
  | seating(Heads)
  | meals(Heads)
  | gift
  | untitled(Heads)

fn Aside.column(self) -> (Text, Text) {
  match self {
    :asked_note => ("Notes", "Jo can't make it")
    :quiet_note => ("Notes", "vegetarian")
    :note_on(adult) => ("Notes", "{first_names[adult]} is away")
    :seating(number) => ("Table", "{number}")
    :meals(heads) => ("Meals", "{heads}")
    :gift => ("Gift", "vase")
    :untitled(heads) => ("", "{heads}")
  }
}

fn Aside.may_mean_fewer(self, family: Family) -> Bool {
  match self {
    :asked_note => true
    :note_on(adult) => family.names().has(first_names[adult])
    :meals(heads) | :untitled(heads) => heads < family.size()
    :quiet_note | :seating(_) | :gift => false
  }
}

test "the rest of a row holds back just a plain yes for several people, or a smaller number" (
  family: Family,
  cell: Cell,
  aside: Aside,
) {
  layouts: List<List<Cell>> = [[cell], [cell, cell], [:yes], [:yes, cell], [cell, :yes]]
  for cells in layouts {
    columns = columns_for(family, cells.map(one => (Heading.rsvp, one)))
    found = recorded(family, columns + [aside.column(), ("Seat", "window")])
    is_plain_yes = cells.has(:yes) and cells.all(one => one is :yes | :empty)
    is_smaller =
      family.has_host() and cells.has(:number(1)) and cells.all(one => one is :yes | :number(1))
    if (is_plain_yes or is_smaller) and family.size() > 1 and aside.may_mean_fewer(family) {
      expect found.marks == "-".repeat(family.size()) and found.questions.size == 1
    } else {
      expect found == recorded(family, columns)
    }
  }
}

// Rows of every kind, which overlap with each other.
table Listed | cells: Str {
  couple     | "Sam and Jo Lee,,12 Elm St"
  family     | "Sam and Jo Lee plus a child,all; child ceremony only,12 Elm St"
  single     | "Max Lee,dinner only,12 Elm St"
  host       | "Max Lee + 2,all,12 Elm St"
  namesake   | "Sam Lee,,"
  neighbor   | "Ann Wu and kids,,9 Hill Rd"
  held       | "Tom Ray (maybe),all,"
  heading    | "Dinner only,,"
  blank      | ",,"
}

type Replied = List<(Listed, [Cell; 2])> where it.size <= 6

// The plan for a list, apart from its replies and the rows that it quotes.
fn invitations(lines: [Text]) -> (List<parties.Party>, List<Text?>, List<labels.Label>) {
  events = Events("ceremony, dinner", [], "all")
  text = "Guests,Events,Address,RSVP,Number attending\n{lines.join("\n")}"
  var asked = Questions.none_answered()
  made = plan.make([sheet.read("a.csv", text, events)], events, edit asked)
  (made.parties, made.people.values().map(person => person.name?.full()), made.labels)
}

test "replies never change anyone's events, party or label" (rows: Replied) {
  family = Family { adults: 2 }
  with_replies = rows.map(((row, cells)) => {
    "{row.cells},{cells[0].written(family)},{cells[1].written(family)}"
  })

  expect invitations(with_replies) == invitations(rows.map(((row, _)) => "{row.cells},,"))
}

table Offer | phrase: Str | gives: Str {
  silent    | ""          | ""
  both      | "all"       | "cd"
  ceremony  | "ceremony"  | "c"
  dinner    | "dinner"    | "d"
}

// Some of the Lees, who have one child and one address.
data LeeRow { is_on_second_list: Bool, family: Family, offer: Offer, cell: Cell }

fn LeeRow.members(self) -> List<Text> {
  @family.names() + if @family.has_child { ["child"] } else { [] }
}

// One more row, which may be about more of the Lees.
table Extra | cells: Str                            | leaves_size_in_doubt: Bool {
  neighbors | "Ann and Bob Wu,all,9 Hill Rd,1"      | false
  held_away | "Tom Ray (maybe),all,4 Mill Lane,yes" | false
  held      | "The Lee children,all,12 Elm St,"     | true
  namesake  | "Mx Lee,all,,"                        | true
}

// Returns the Lees' recorded replies and how many questions there are about their replies, once the
// couple has said truthfully who the child is.
fn recorded_for_lees(rows: [LeeRow], extra: Extra) -> (Map<Text, Text>, Int) {
  events = Events("ceremony, dinner", [], "all")
  sheets = [false, true].map(is_second => {
    lines = rows.filter(row => row.is_on_second_list == is_second).map(row => {
      "{row.family.written()},{row.offer.phrase},12 Elm St,{row.cell.written(row.family)}\n"
    })

    last = if is_second { extra.cells } else { "" }
    sheet.read("{is_second}.csv", "Guests,Events,Address,RSVP\n{lines.join("")}{last}", events)
  })

  (made, asked) = settle_children(sheets, events)
  marks = made.people.map((number, person) => {
    (copy (person.name?.given else "child"), mark_for(made.attends.get(number)))
  })

  (
    Map.of_pairs(marks.filter(pair => pair.1 != "-")),
    asked.asked.count(
      (_, one) => one.status is :open and one.topic is :reply and one.rows.contains("Lee")
    ),
  )
}

// What README.md and NOTES.md say of replies, for one household. It also says whether anything is
// asked.
fn expected_for_lees(rows: [LeeRow], extra: Extra) -> (Map<Text, Text>, Bool) {
  everyone = Set.of(rows.flat_map(row => row.members())).keys()
  clear = rows.filter(row => {
    is_whole_household = row.family.size() == everyone.size and not extra.leaves_size_in_doubt
    expected_alone(row.family, row.cell) is not none
      and (row.cell is not :number(1..=4) or is_whole_household)
  })

  standing = clear.filter(row => row.cell is not :yes or row.family.size() == 1 or clear == rows)
  var marks = Map<Text, Text>(), is_asked = standing != rows
  for name in everyone {
    var said = Set<Text>(), covered = ""
    for row in standing {
      at = row.members().find(name) else continue
      mark = (expected_alone(row.family, row.cell) else panic("it's clear"))[at..at + 1]
      if mark == "-" { continue }
      said.add(mark)
      covered += if row.offer is :silent { "cd" } else { row.offer.gives }
    }

    given = rows.filter(row => row.members().has(name)).map(row => row.offer.gives).join("")
    if said.size == 1 and given.bytes.all(event => covered.bytes.has(event)) {
      is_in_doubt = rows.any(row => row.members().has(name) and not standing.has(row))
      if not is_in_doubt { marks[name] = said.keys()[0] }
    } else if not said.is_empty() {
      is_asked = true
    }
  }

  (marks, is_asked)
}

fn expect_replies_as_meant(rows: [LeeRow], extra: Extra) {
  (marks, question_count) = recorded_for_lees(rows, extra)
  expect (marks, question_count > 0) == expected_for_lees(rows, extra)
}

type LeeRows = List<LeeRow> where it.size <= 4

test "replies on two lists are recorded where they fit together" (rows: LeeRows, extra: Extra) {
  expect_replies_as_meant(rows, extra)
}

fn each_cell() -> Cell {
  each(
    Cell.empty,
    :maybe,
    :no,
    :yes,
    :all,
    :number(0),
    :number(1),
    :number(2),
    :number(3),
    :names(true, false, [false, none]),
    :names(false, false, [none, none]),
  )
}

test "the reply of a guest with a child meets every other kind" {
  parent = Family { adults: 1, has_child: true }
  other = each(
    parent,
    Family { adults: 1 },
    Family { first: 1, adults: 1, has_child: true },
    Family { adults: 2, has_child: true },
  )

  first = LeeRow { is_on_second_list: false, family: parent, offer: :dinner, cell: :number(1) }
  second = LeeRow {
    is_on_second_list: true,
    family: other,
    offer: each(Offer.all),
    cell: each_cell(),
  }

  for extra in Extra.all { expect_replies_as_meant([first, second], extra) }
}

test "a couple's reply meets every other kind" {
  couple = Family { adults: 2 }
  other = each(
    couple,
    Family { adults: 1 },
    Family { adults: 3 },
    Family { first: 1, adults: 2 },
    Family { first: 2, adults: 1 },
    Family { adults: 2, has_child: true },
  )

  first = LeeRow { is_on_second_list: false, family: couple, offer: :dinner, cell: each_cell() }
  second = LeeRow { is_on_second_list: true, family: other, offer: :dinner, cell: each_cell() }
  for offer in Offer.all {
    expect_replies_as_meant([first, LeeRow { ..second, offer }], :neighbors)
  }

  for extra in Extra.all { expect_replies_as_meant([first, second], extra) }
}
