import ./events { Events }
import ./helpers
import ./plan
import ./questions { Questions }
import ./report
import ./sheet

fn events_of_one_person(all_terms: [Terms]) -> List<Event> {
  mentions = all_terms.map(terms => Mention { person: 7, household: 0, is_named: true, terms })
  [guest] = gather(mentions, 3) else panic("one person is one guest")
  guest.events
}

test "two rows' invitations add up, in the wedding's order" {
  expect events_of_one_person([Terms { invited: [2] }, Terms { invited: [2, 0] }]) == [0, 2]
}

test "an event that a row rules out is withheld" {
  dinner_only = Terms { invited: [1], ruled_out: [0, 2] }
  expect events_of_one_person([Terms { invited: [0, 1, 2] }, dinner_only]) == [1]
}

test "the default never widens what a row states" {
  silent = Terms { invited: [0, 1, 2], is_stated: false }
  expect events_of_one_person([silent]) == [0, 1, 2]
  expect events_of_one_person([silent, Terms { invited: [1] }]) == [1]
}

test "members of a household keep their own events" {
  guests = gather(
    [
      Mention { person: 0, household: 0, is_named: true, terms: Terms { invited: [0, 1] } },
      Mention { person: 1, household: 0, is_named: false, terms: Terms { invited: [0] } },
    ],
    2,
  )

  expect guests.map(guest => guest.events) == [[0, 1], [0]]
}

// The rest compares the import with what generated lists were written to mean. Events are written
// here as their initials, and "evening" and "all day" are explained by --means.
table Offer    | phrase: Str          | gives: Str | bars: Str {
  all_day      | "all day"            | "cdp"      | ""
  dinner       | "dinner"             | "d"        | ""
  dinner_only  | "dinner only"        | "d"        | "cp"
  evening      | "evening"            | "dp"       | ""
  evening_only | "evening only"       | "dp"       | "c"
  not_evening  | "all except evening" | "c"        | "dp"
  nothing      | "not invited"        | ""         | "cdp"
}

table Heading | text: Str  | events: Str {
  ceremony    | "Ceremony" | "c"
  dinner      | "Dinner"   | "d"
  party       | "Party"    | "p"
  evening     | "Evening"  | "dp"
  all_day     | "All day"  | "cdp"
}

table Mark | text: Str | invites: Bool? {
  blank    | ""        | none
  dash     | "-"       | none
  tick     | "x"       | true
  yes      | "Yes"     | true
  no       | "no"      | false
}

table Who | names: List<Text> {
  sam     | ["Sam"]
  jo      | ["Jo"]
  both    | ["Sam", "Jo"]
}

// The last guest may have events of their own, in a bracket or in a clause of the Events cell.
data GuestRow {
  who: Who,
  offer: Offer? = none,
  bracket: Offer? = none,
  clause: Offer? = none,
  marks: [Mark; 5] = [:blank; 5],
}

type TrueRow = guests(GuestRow) | section_heading
type TrueRows = List<TrueRow> where it.size <= 4
type Headings = List<Heading> where it.size <= 3

// A column that isn't understood. One with nothing in it isn't asked about.
table Unread | heading: Str        | cell: Str | may_limit_events: Bool {
  gift       | "Gift"              | "vase"    | false
  untitled   | ""                  | "dinner"  | false
  unused     | "Evening only"      | ""        | false
  evening    | "Evening only"      | "x"       | true
  menu       | "DINNER choice"     | "fish"    | true
  means      | "Staying all day?"  | "no"      | true
  common     | "Brunch"            | "x"       | true
  church     | "Church only (y/n)" | "y"       | true
}

data TrueList { has_title: Bool, headings: Headings, rows: TrueRows, unread: Unread? = none }

fn TrueList.columns(self) -> List<Heading> { Set.of(@headings).keys() }

fn TrueList.written(self) -> Text {
  var text = if @has_title { "Evening guests\n" } else { "" }
  text += "Guests,Events,Address{@columns().map(column => ",{column.text}").join("")}"
  text += if @unread is some(unread) { ",{unread.heading}\n" } else { "\n" }

  // Only the first guests' row has anything in the unread column.
  var unread_cell = @unread.map(unread => ",{unread.cell}")
  for true_row in @rows {
    :guests(row) = true_row else {
      text += "Evening only\n"
      continue
    }

    bracket = row.bracket.map(own => " ({own.phrase})") else ""
    clause = row.clause.map(own => "{row.who.names.last() else ""}: {own.phrase}")
    offers = [row.offer.map(offer => copy offer.phrase), clause].filter_map(part => part)
    marks = @columns().map(column => ",{row.marks[Int(column)].text}").join("")
    text += "{row.who.names.join(" and ")} Lee{bracket},{offers.join("; ")},12 Elm St{marks}"
    text += "{unread_cell.take() else ""}\n"
  }

  text
}

fn events_where(is_chosen: fn(Str) -> Bool) -> Text {
  ["c", "d", "p"].filter(event => is_chosen(event)).join("")
}

// What one part of a row says.
data Said { gives: Text, bars: Text }

fn said_by(offers: [Offer?]) -> List<Said> {
  offers.filter_map(offer => offer).map(offer => Said { gives: offer.gives, bars: offer.bars })
}

fn do_agree(parts: [Said]) -> Bool { parts.all(part => part.gives == parts[0].gives) }

// Returns what a row says of each guest, which may be nothing, or none if it contradicts itself.
fn GuestRow.meaning(self, columns: [Heading]) -> List<(Text, List<Said>)>? {
  ticked = columns.filter(column => @marks[Int(column)].invites == true)
  crossed = columns.filter(column => @marks[Int(column)].invites == false)
  gives = events_where(event => ticked.any(column => column.events.contains(event)))
  bars = events_where(event => {
    crossed.any(column => column.events.contains(event)) and not gives.contains(event)
  })

  if crossed.any(column => column.events.bytes.all(event => gives.bytes.has(event))) { return none }
  var shared = said_by([@offer])
  if ticked.size + crossed.size > 0 { shared.push(Said { gives, bars }) }
  var own = said_by([@bracket, @clause])
  if not do_agree(shared) or not do_agree(own) { return none }

  if do_agree(own + shared) {
    own += shared
  } else if @who is :both {
    own.push(Said {
      gives: "",
      bars: events_where(event => bars.contains(event) and not own[0].gives.contains(event)),
    })
  } else {
    return none
  }

  if @who is not :both { return [(copy @who.names[0], own)] }
  [("Sam", if shared.is_empty() { said_by([@bracket]) } else { shared }), ("Jo", own)]
}

fn expected_events(name: Str, lists: [TrueList], usual: Offer?) -> Text {
  var said = List<Said>(), may_use_default = false, is_in_doubt = false
  for list in lists {
    for at, true_row in list.rows {
      :guests(row) = true_row else continue
      for (guest, parts) in row.meaning(list.columns()) else [] {
        if guest != name { continue }
        said += parts
        is_below_heading = list.has_title or list.rows[..at].has(:section_heading)
        if list.headings.is_empty() and not is_below_heading { may_use_default = true }
        if list.unread?.may_limit_events == true { is_in_doubt = true }
      }
    }
  }

  if said.is_empty() and may_use_default and not is_in_doubt { return usual?.gives else "" }
  events_where(event => {
    said.any(part => part.gives.contains(event)) and not said.any(part => part.bars.contains(event))
  })
}

// Returns each imported guest's first name and events.
fn imported(lists: [Text], usual: Str? = none) -> Map<Text, Text> {
  events = Events("ceremony, dinner, party", ["evening=dinner, party", "all day=all"], usual)
  sheets = List.filled_by(lists.size, at => sheet.read("{at}.csv", lists[at], events))
  var asked = Questions.none_answered(), found = Map<Text, Text>()
  file = report.import_file(plan.make(sheets, events, edit asked), events)
  for line in helpers.import_lines(file) {
    expect not found.has(line.first_name)
    found[line.first_name] = line.initials()
  }

  found
}

fn expect_as_meant(lists: [TrueList], usual: Offer?) {
  found = imported(lists.map(list => list.written()), usual?.phrase)
  expected = ["Sam", "Jo"].map(name => (copy name, expected_events(name, lists, usual)))
  expect found == Map.of_pairs(expected.filter(pair => not pair.1.is_empty()))
}

test "everyone has just the events that their rows give and don't rule out" (
  lists: [TrueList; 2],
  usual: Offer?,
) {
  expect_as_meant(lists, usual)
}

// Few generated rows agree with themselves, so these try every row of a kind. Beside a row that's
// silent they show what the row gives, and beside one that gives everything, what it rules out.
fn expect_row_as_meant(row: GuestRow, headings: Headings = []) {
  for offer in [none, some(Offer.all_day)] {
    lists = [
      TrueList { has_title: false, headings, rows: [:guests(row)] },
      TrueList { has_title: false, headings: [], rows: [:guests(GuestRow { who: :both, offer })] },
    ]

    expect_as_meant(lists, :evening)
  }
}

fn each_offer() -> Offer? { Offer.all.get(each(0..=Offer.all.size)) }

test "every way to give a row's events in words" {
  expect_row_as_meant(GuestRow {
    who: each(Who.jo, :both),
    offer: each_offer(),
    bracket: each_offer(),
    clause: each_offer(),
  })
}

test "every way to fill in three columns of events" {
  headings: Headings = [each(Heading.ceremony, :all_day), each(Heading.dinner, :evening), :party]
  var row = GuestRow { who: :both, bracket: each_offer() }
  for heading in headings { row.marks[Int(heading)] = each(Mark.blank, :tick, :no) }
  expect_row_as_meant(row, headings)
}

test "every place that a row without events can be in" {
  sam = TrueRow.guests(GuestRow { who: :sam })
  jo = TrueRow.guests(GuestRow { who: :jo, offer: each(none, some(Offer.dinner)) })
  first = TrueList {
    has_title: each(false, true),
    headings: each<Headings>([], [:dinner], [:evening]),
    rows: each<TrueRows>([sam, jo], [sam, :section_heading, jo], [:section_heading, sam, jo]),
  }

  second = TrueList { has_title: false, headings: [], rows: each<TrueRows>([], [sam]) }
  expect_as_meant([first, second], each_offer())
}

test "no default reaches a guest whose list has an unread column about events" {
  sam = TrueRow.guests(GuestRow { who: :sam })
  jo = TrueRow.guests(GuestRow { who: :jo, offer: each(none, some(Offer.dinner)) })
  first = TrueList {
    has_title: false,
    headings: [],
    rows: each<TrueRows>([sam], [sam, jo], [jo, sam]),
    unread: each(Unread.all),
  }

  both = TrueRow.guests(GuestRow { who: :both, offer: each(none, some(Offer.evening)) })
  second = TrueList { has_title: false, headings: [], rows: each<TrueRows>([], [jo], [both]) }
  expect_as_meant([first, second], :all_day)
  expect_as_meant([second, first], :all_day)
}

test "what a row rules out isn't lost when the row repeats the rest" {
  list = each(
    "Guests,Address,Events\nSam Lee (dinner),12 Elm St,dinner only",
    "Guests,Address,Events\nSam Lee (dinner only),12 Elm St,Sam: dinner",
    "Guests,Address\n\"Sam Lee (dinner), dinner only; Max Lee, not invited\",12 Elm St",
    "Guests,Address,Ceremony,Dinner,Party\nSam Lee (dinner),12 Elm St,no,x,no",
  )

  expect imported([list, "Guests,Address,Events\nSam Lee,12 Elm St,all"])["Sam"] == "d"
}

test "a no under an event's heading isn't overruled by a tick for several events" {
  expect imported(["Guests,Evening,Party\nSam Lee,x,no"]).is_empty()
  expect imported(["Guests,All day,Evening\nSam Lee,no,x"])["Sam"] == "dp"
}
