import ./held

fn collected(name: Str, text: Str) -> (Roll, Questions) {
  events = Events("ceremony, dinner", [], "all")
  var questions = Questions.none_answered()
  roll = collect([sheet.read(name, text, events)], events, edit questions)
  held.ask(roll.held, [], events, edit questions)
  (roll, questions)
}

fn invited(name: Str, text: Str) -> List<List<Size>> {
  collected(name, text).0.seats.map(seat => seat.terms.invited)
}

test "a row that can't be read becomes a question, and the rest carry on" {
  (roll, questions) = collected("a.txt", "Sam or Jo\nMax + 1\n")
  expect roll.seats.map(seat => seat.name?.full()) == ["Max", none]
  expect questions.asked.values().map(asked => asked.rows) == ["a.txt row 1: Sam or Jo"]
}

test "the default is only for a row that really says nothing" {
  expect invited("a.txt", "Sam\nJo, dinner\nDinner guests:\nMax\n") == [[0, 1], [1], []]
  expect invited("a.txt", "Evening only\nSam\n") == [[]]
  expect invited("a.csv", "Dinner only\nName\nSam\n") == [[]]
  expect invited("a.csv", "Name,Dinner\nSam,\n") == [[]]
}

test "a title and an unknown column are asked about" {
  expect collected("a.csv", "Mum's list,\nName,Extras\nSam,2\n").1.open_count([:list]) == 2
}

test "identical rows have their own questions" {
  expect collected("a.txt", "Sam?\nSam?\n").1.open_count() == 2
}

test "a reply neither hides a heading row nor makes one" {
  expect invited("a.csv", "Name,RSVP,# coming\nDinner only,,0\nSam,,\n") == [[]]
  expect invited("a.csv", "Name,RSVP\n,all\nSam,\n") == [[0, 1]]
}

test "a heading row counts even if it's typed in a reply column" {
  expect invited("a.csv", "RSVP,Name\nDinner only,\n,Sam\n") == [[]]
}

test "the default isn't for the companion of a guest who has dinner only" {
  expect invited("a.csv", "Name,Plus one\nSam Lee (dinner only),Jo Ray\n") == [[1], []]
}

test "the default never gives companions more than the guest whom they come with" {
  before = each("", "Ann Wu; ")
  (host, events) = each(
    ("Sam Lee (dinner only)", ""),
    ("Sam and Jo Lee (dinner)", ""),
    ("Sam Lee", "Sam: dinner only"),
  )

  (written, columns) = each(
    (" + 1", ",,"),
    (" plus two children", ",,"),
    (" and son Max", ",,"),
    ("", "Pat Ray,,"),
    ("", ",2,"),
    (" and family", ",,5"),
  )

  seats = collected(
    "a.csv",
    "Name,Events,Plus one,Children,Total\n{before}{host}{written},{events},{columns}\n",
  ).0.seats

  // Three names may already include the children whom a column counts, so that row is held back.
  if before != "" and host.contains("Jo") and columns == ",2," {
    expect seats.is_empty()
    return
  }

  at = seats.find_where(seat => seat.name?.given == "Sam") else panic("the row is read")
  expect seats[at].terms.invited == [1] and at + 1 < seats.size
  expect seats[at..].all(seat => not seat.terms.invited.has(0))
}

test "the default isn't for those below “Evening invitations”" {
  expect invited("a.txt", "Ann Wu\nEvening invitations\nSam Lee\n") == [[0, 1], []]
}

test "a heading that limits the events stops the default, however it's worded" {
  before = each("", "Invited to ", "Uni friends - ", "Bride's side: ", "*** ", "2. ", "FOR THE ")
  limit = each("dinner", "Evening", "RECEPTION ONLY", "(church only)", "Dinner-only", "day-only")
  after = each("", " invitations", " from here on", " - Groom", " (40 people)")
  heading = "{before}{limit}{after}"
  (name, text) = each(
    ("a.txt", "{heading}\nSam Lee\n"),
    ("a.csv", "{heading}\nName,Address\nSam Lee,\n"),
    ("a.csv", "Name,Address\n{heading},\nSam Lee,\n"),
    ("a.csv", "Name,Notes\n,{heading}\nSam Lee,\n"),
  )

  sam = collected(name, text).0.seats.last() else panic("Sam's row is read")
  expect sam.terms.invited.is_empty()
}

test "a guest's row that's held back isn't taken for a heading" {
  held = each(
    "Tom Ray (maybe),dinner only",
    "\"Ray, Tom\",dinner only",
    "Tom and Kim Ray dinner only?,",
    "Work colleagues,",
    "Tom Ray-Party (maybe),",
  )

  expect invited("a.csv", "Name,Events\n{held}\nSam Lee,\n") == [[0, 1]]
}

test "a hyphen in a column's heading separates words, or is part of an event's name" {
  events = Events("ceremony, boat-trip", [], "all")
  (heading, stops_default) =
    each(("Dinner-only", true), ("Boat-trip seat", true), ("Thank-you", false), ("E-mail", false))
  var questions = Questions.none_answered()
  list = sheet.read("a.csv", "Name,{heading}\nSam Lee,x", events)
  expect collect([list], events, edit questions).seats[0].terms.invited.is_empty() == stops_default
}

test "a hyphenated heading row isn't taken for a guest, or a double name for a heading" {
  expect invited("a.txt", "{each("Evening-Guests", "Church-only")}\nSam Lee\n") == [[]]
  guest = each("Tom Ray-Party", "Mary-Jane", "[Dinner-only]")
  expect invited("a.txt", "{guest}\nSam Lee\n") == [[0, 1], [0, 1]]
}
