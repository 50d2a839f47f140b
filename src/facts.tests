// These tests type answers into questions.csv, as the couple would, and run the lists again.
import ./helpers { ImportLine, QuestionLine }
import ./plan
import ./report
import ./sheet

// Each list is its rows, with bars between their cells.
type Couple {
  lists: List<List<Text>>,
  headings: Text = "Guests|Events|Address|Reply",  // A .txt list may have none.
  usual: Text? = none,
  file: Text = ".csv",  // What follows a list's number in its path.
  asked: List<QuestionLine> = [],
  imported: List<ImportLine> = [],
  labels: List<Text> = [],
}

fn started(lists: [List<Text>], headings: Str = "Guests|Events|Address|Reply") -> Couple {
  var couple = Couple { lists, headings }
  couple.run()
  couple
}

fn Couple.run(edit self) {
  events = Events("ceremony, dinner", [], if @usual is some(text) { text[..] } else { none })
  sheets = List.filled_by(@lists.size, at => {
    sheet.read("{at}{@file}", "{@headings}\n{@lists[at].join("\n")}".replace("|", "\t"), events)
  })

  var asked = Questions.with_answers(helpers.questions_file(@asked))
  made = plan.make(sheets, events, edit asked)
  @asked = helpers.question_lines(asked.file())
  @imported = helpers.import_lines(report.import_file(made, events))
  @labels = helpers.label_lines(report.labels_file(made))
    .map(label => "{label.addressee}|{label.address}|{label.check}")
}

fn Couple.find(self, fragment: Str) -> Size { helpers.find_question(@asked, fragment) }

// Types the answers together, and runs the command.
fn Couple.answer(edit self, answers: [(Str, Str)]) {
  for (fragment, answer) in answers {
    at = @find(fragment)
    @asked[at].answer = answer
  }

  @run()
}

fn Couple.change(edit self, lists: [List<Text>]) {
  @lists = lists
  @run()
}

fn Couple.status(self, fragment: Str) -> Text { @asked[@find(fragment)].status }

fn Couple.meanwhile(self, fragment: Str) -> Text { @asked[@find(fragment)].meanwhile }

fn Couple.open(self) -> List<Text> {
  @asked.filter(line => line.status == "open").map(line => line.about)
}

fn Couple.lapsed(self) -> List<Text> { helpers.lapsed_answers(@asked) }

// Shows each guest's name, the initials of their events, and any reply.
fn Couple.guests(self) -> Text {
  @imported.map(line => copy "{line.who()} {line.initials()} {line.reply}".trim()).join(", ")
}

test "a typed name replaces one guest's whole name, until it's cleared" {
  var couple = started([["Sam and Uncle Jo|all|12 Elm St"]])
  couple.answer([("“Uncle Jo”", "Dr Joe Lee")])
  expect couple.guests() == "Sam cd, Dr Joe Lee cd" and couple.open() == ["name"]
  expect couple.status("“Uncle Jo”") == "answered"
  expect couple.meanwhile("“Uncle Jo”") == "Their name is now “Dr Joe Lee”."

  couple.answer([("“Uncle Jo”", "")])
  expect couple.asked == started(couple.lists).asked and couple.guests() == "Sam cd, Uncle Jo cd"
}

test "the row's other cells can use a guest's listed name or their typed one" {
  var couple = started([["Grandma plus Al Fox|all; Grandma dinner|1 Elm St|Grandma only"]])
  couple.answer([("“Grandma”", "Edna Fox")])
  expect couple.guests() == "Edna Fox d attending, Al Fox cd declined"

  couple = started(
    [["Grandma plus Al Fox|all|1 Elm St|yes|Edna is away"]],
    "Name|Events|Address|RSVP|Notes",
  )
  expect couple.open() == ["name"]
  couple.answer([("“Grandma”", "Edna Fox")])
  expect couple.guests() == "Edna Fox cd, Al Fox cd" and couple.open() == ["reply"]
}

test "an answer that isn't one full name is kept, with the reason" {
  var couple = started([["Grandma|all|12 Elm St"]])
  typed = each(
    "Edna",
    "Mrs Moss",
    "E. Moss",
    "Edna and Jim Moss",
    "Edna Moss + 1",
    "ask Mum",
    "no",
    "Edna Moss (dinner)",
    "Edna Moss and kids",
    "daughter Edna Moss",
    "...",
  )
  couple.answer([("“Grandma”", typed)])
  expect couple.guests() == "Grandma cd" and couple.open() == ["name"]
  expect couple.asked[0].answer == typed
  expect couple.meanwhile("“Grandma”").starts_with("Your answer wasn't used. ")
}

test "one name isn't given to two guests who share a question" {
  var couple = started([["Sam and Sam|all|12 Elm St"]])
  couple.answer([("full name", "Sam Lee")])
  expect couple.guests() == "Sam cd, Sam cd" and couple.status("full name") == "open"
}

test "events aren't given to two namesakes who are each one of the other's places" {
  var couple = started([["Grandma + 1|all|12 Elm St", "Grandma + 1|dinner|12 Elm St"]])
  couple.answer([("same person", "no")])
  for edit line in couple.asked {
    if line.text.starts_with("Is Grandma") { line.answer = "yes" }
  }

  couple.run()
  before = couple.guests()
  couple.answer([("give Grandma different", "ceremony")])
  expect couple.guests() == before and couple.status("give Grandma different") == "open"
  expect couple.meanwhile("give Grandma different").contains("Two guests here have that name")
}

test "a typed address is on the label as it is, even if it doesn't look like a home" {
  var couple = started([["Sam Lee|all|{each("", "Leeds")}"]])
  typed = each("12 Elm St, Leeds", "Dunroamin\nLS21 1AA")
  couple.answer([("address for", typed)])
  expect couple.labels == ["Sam Lee|{typed}|"] and couple.open() == []
}

test "rows that are given one address stay one household" {
  var couple =
    started([["Sam Lee|all|12 Elm St", "Jo Ray|all|12 Elm St"], ["Sam Lee|all|3 Oak Rd"]])
  couple.answer([("same person", "yes")])
  typed = each("3 Oak Rd", "Dunroamin, LS21")
  couple.answer([("Which address", typed)])
  expect couple.labels == ["Sam Lee and Jo Ray|{typed}|"] and couple.open() == []
}

test "a typed address that meets another is asked about, and the later answer counts" {
  var couple = started([["Sam Lee|all"], ["Sam Lee|all|3 Oak Road, York"]])
  couple.answer([("What is the address", "12 Elm St"), ("same person", "yes")])
  expect couple.labels == ["Sam Lee|12 Elm St|yes"] and couple.open() == ["address"]

  couple.answer([("Which address", "3 Oak Rd")])
  expect couple.labels == ["Sam Lee|3 Oak Rd|"] and couple.open() == [] and couple.lapsed() == []
  expect couple.meanwhile("What is the address").contains("replaced")
}

test "a fact survives sorting, new rows and a changed reply" {
  var couple = started([["Grandma|all|1 Elm St", "Tom Ray|all"]])
  couple.answer([("“Grandma”", "Edna Fox"), ("address for", "27 Quay St")])
  couple.change([["Grandma|dinner|1 Elm St", "Tom Ray|all||no", "Grandma|all|1 Elm St|yes"]])
  expect couple.guests() == "Grandma d, Edna Fox cd attending, Tom Ray cd declined"
  expect couple.labels[1] == "Tom Ray|27 Quay St|" and couple.lapsed() == []
}

test "a fact lapses for good when another cell changes" {
  headings = "Name|Ceremony|Dinner|Address|Phone"
  listed: List<Text> = ["Grandma|x||1 Elm St|123"]
  var couple = started([listed], headings)
  for typed in ["Edna Fox", "Mary Fox", "Edna Fox"] {
    couple.answer([("“Grandma”", typed)])
    couple.change([
      [each("Grandma||x|1 Elm St|123", "Grandma|x||1 Elm St|124", "Al Fox|x||1 Elm St|")],
    ])
    expect not couple.guests().contains(typed)
    couple.change([listed])
    expect couple.guests() == "Grandma c" and couple.open() == ["name"]
  }

  expect couple.lapsed() == ["Edna Fox", "Edna Fox", "Mary Fox"]
}

test "a fact about two rows lapses for both when one changes" {
  var couple = started([["Sam|all|1 Elm St"], ["Sam|all|1 Elm St"]])
  couple.answer([("full name", "Sam Lee")])
  expect couple.guests() == "Sam Lee cd"
  couple.change([["Sam|all|1 Elm St"], ["Sam|all|2 Elm St"]])
  expect couple.guests() == "Sam cd, Sam cd" and couple.lapsed() == ["Sam Lee"]
}

test "a fact waits for a list that's left out" {
  lists: List<List<Text>> = [["Al Fox|all|2 Elm St"], ["Grandma|all|1 Elm St"]]
  var couple = started(lists)
  couple.answer([("“Grandma”", "Edna Moss")])
  couple.change(lists[..1])
  expect couple.lapsed() == ["Edna Moss"]
  couple.change(lists)
  expect couple.guests() == "Al Fox cd, Edna Moss cd" and couple.open() == []
}

test "a fact stays with its own list when another has the same file name" {
  var couple = Couple { lists: [["Grandma|all|1 Elm St", "Al Fox|all|2 Elm St"]], file: "/a.csv" }
  couple.run()
  couple.answer([("“Grandma”", "Edna Moss")])
  couple.change([couple.lists[0], ["Tom Ray|all|3 Elm St"]])
  expect couple.guests() == "Edna Moss cd, Al Fox cd, Tom Ray cd"
  couple.change([["Al Fox|all|2 Elm St"], ["Grandma|all|1 Elm St"]])
  expect couple.guests() == "Al Fox cd, Grandma cd" and couple.lapsed() == ["Edna Moss"]
}

test "a fact doesn't pass to a row that's the same but for its reply" {
  var couple = started([["Grandma|all||yes"]])
  couple.answer([("“Grandma”", "Edna Fox")])
  couple.change([["Grandma|all||yes", "Grandma|all||no"]])
  expect not couple.guests().contains("Edna") and couple.lapsed() == ["Edna Fox"]
}

test "a question that takes no fact says why an answer wasn't used" {
  var couple = started([["Sam Lee + baby|all; baby dinner|1 Elm St", "Sam Lee|all"]])
  couple.answer([("Nobody is named", "Max Lee"), ("same person", "Sam Lee")])
  expect couple.meanwhile("Nobody is named").starts_with("Your answer wasn't used. Only ok")
  expect couple.meanwhile("same person").starts_with("Your answer wasn't used. It isn't yes or no")
}

test "a typed number adds that many places, with the events that the row gives them" {
  var couple = started([["Ann Wu + baby and kids|all; kids dinner|9 Hill Rd"]])
  (typed, count) = each(("0", 0), ("two", 2), ("99", 99))
  couple.answer([("How many", typed)])
  expect couple.guests() == "Ann Wu cd{", unnamed child d".repeat(count + 1)}"
  expect couple.status("How many") == "answered"
}

test "each kind of companion has its own number" {
  var couple = started([["Ann Wu and kids and friends|dinner|9 Hill Rd"]])
  couple.answer([("How many children", "1")])
  expect couple.guests() == "Ann Wu d, unnamed child d" and couple.open() == ["companions"]
  couple.answer([("How many guests", "1")])
  expect couple.guests() == "Ann Wu d, unnamed guest d, unnamed child d" and couple.open() == []
}

test "a number that can't be used adds nobody" {
  var couple = started([["Ann Wu and kids|1|9 Hill Rd"]], "Name|Dinner|Address")

  // The 1 under Dinner wouldn't say which of three it invites.
  couple.answer([("How many", each("100", "-1", "1.5", "a few", "2 or 3", "yes", "2"))])
  expect couple.guests() == "Ann Wu d" and couple.open() == ["companions"]
  expect couple.meanwhile("How many").starts_with("Your answer wasn't used. ")
}

test "a typed reply replaces the row's, and can use the names and numbers typed with it" {
  var couple =
    started([["Grandma and kids|dinner|9 Hill Rd|no|1"]], "Name|Events|Address|RSVP|Coming")
  (typed, adult, child) = each(
    ("all", "attending", "attending"),
    ("No", "declined", "declined"),
    ("Grandma yes, others no", "attending", "declined"),
    ("Edna Fox no, kids yes", "declined", "attending"),
  )

  couple.answer([("Whom is", typed), ("How many", "1"), ("full name", "Edna Fox")])
  expect couple.guests() == "Edna Fox d {adult}, unnamed child d {child}" and couple.open() == []
}

test "a typed reply has to say who is meant" {
  var couple = started([["Sam and Jo Lee|dinner|9 Hill Rd|1"]])
  couple.answer([
    ("Whom is", each("yes", "2", "0", "both", "yes, for two", "Max yes", "Sam", "tbc")),
  ])
  expect couple.guests() == "Sam Lee d, Jo Lee d" and couple.open() == ["reply"]
  expect couple.meanwhile("Whom is").starts_with("Your answer wasn't used. ")
}

test "a number can't be typed as a reply, even for one guest with places" {
  var couple = started([["Tom Ray + 1|dinner|9 Hill Rd|yes"]])
  couple.answer([("Whom is", "1")])
  expect couple.guests() == "Tom Ray d, unnamed guest d" and couple.open() == ["reply"]
}

test "a typed reply survives sorting, but lapses for good when the row's reply changes" {
  var couple = started([["Sam and Jo Lee|dinner|9 Hill Rd|1"]])
  couple.answer([("Whom is", "Sam only")])
  couple.change([["Al Fox|dinner|1 Elm St", "Sam and Jo Lee|dinner|9 Hill Rd|1"]])
  expect couple.guests() == "Al Fox d, Sam Lee d attending, Jo Lee d declined"
  for reply in ["", "1"] {
    couple.change([["Sam and Jo Lee|dinner|9 Hill Rd|{reply}"]])
    expect couple.guests() == "Sam Lee d, Jo Lee d" and couple.lapsed() == ["Sam only"]
  }
}

test "typed events replace what the rows give or rule out, for that guest alone" {
  var couple = started([["Sam and Jo Lee|all|1 Elm St"], ["Sam and Jo Lee|dinner only|1 Elm St"]])
  (typed, shown) = each(("all", "Sam Lee cd, "), ("ceremony", "Sam Lee c, "), ("not invited", ""))
  couple.answer([("give Sam Lee", typed)])
  expect couple.guests() == "{shown}Jo Lee d" and couple.open() == ["events"]
  expect couple.status("give Jo Lee") == "open"
}

test "typed events don't stop the default for the others in a row" {
  var couple = Couple {
    lists: [["Sam and Jo Lee||1 Elm St"], ["Sam Lee|dinner|1 Elm St"]],
    usual: "all",
  }

  couple.run()
  couple.answer([("give Sam Lee", "ceremony")])
  expect couple.guests() == "Sam Lee c, Jo Lee cd" and couple.open() == []
}

test "the later events count, when a guest's rows have been grouped another way" {
  var couple =
    started([["Grandma|dinner|1 Elm St", "Grandma|ceremony|1 Elm St", "Edna Fox|dinner|1 Elm St"]])
  couple.answer([("give Grandma", "all"), ("same person", "no"), ("full name", "Edna Fox")])
  (typed, shown) = each(("ceremony", "c"), ("dinner", "d"))
  couple.answer([("give Edna Fox", typed)])
  expect couple.guests().split(',').any(guest => guest.trim() == "Edna Fox {shown}")
  expect couple.open() == [] and couple.meanwhile("give Grandma").contains("replaced")
}

test "events that can't be read invite nobody" {
  var couple = started([["Bob Fox||1 Elm St"]])
  couple.answer([("no events", each("brunch", "dinner maybe", "yes", "no", "dinner, not Bob"))])
  expect couple.guests() == "" and couple.open() == ["events"]
  expect couple.meanwhile("no events").ends_with("dinner. Left out of the import.")
}

test "events typed for the places that two rows share don't make them count twice" {
  var couple =
    started([["Sam Lee + 3 kids|dinner|1 Elm St"], ["Sam Lee + 2 kids|dinner; kids all|1 Elm St"]])
  couple.answer([("give Sam Lee's unnamed child", "ceremony")])
  expect couple.guests() == "Sam Lee d, unnamed child d, unnamed child c, unnamed child c"
}

test "events typed for counted places stay with them when another number is typed" {
  var couple = started([["Ann Wu (dinner) and kids and friends||9 Hill Rd"]])
  couple.answer([("How many children", "1")])
  couple.answer([("unnamed child has no events", "dinner"), ("How many guests", "1")])
  expect couple.guests() == "Ann Wu d, unnamed child d" and couple.open() == ["events"]
}

test "events typed for a guest who fills a place don't pass to another who does" {
  var couple = started([["Sam Lee + 2 kids|all|1 Elm St", "Max and Ella Lee|dinner|1 Elm St"]])
  couple.answer([("Is Ella Lee", "yes")])
  couple.answer([("give Ella Lee", "ceremony"), ("Is Max Lee", "yes")])
  expect couple.guests().contains("Ella Lee c") and not couple.guests().contains("Ella Lee cd")
  expect couple.guests().contains("Max Lee cd") and couple.status("give Max Lee") == "open"
}

const wide_headings = "Name|Last name|Plus one|Kids|Total|Events|Dinner|Address|RSVP|Notes"

test "a held row's answer replaces its guests, and its events only if it gives any" {
  var couple = started([["The Lees|Lee|yes|2|9|dinner|x|1 Elm St|all|maybe"]], wide_headings)
  (typed, shown) = each(
    ("Sam Ray + 1", "Sam Ray d attending, unnamed guest d attending"),
    ("Sam Ray, ceremony only", "Sam Ray c attending"),
    ("Sam Ray, all; Jo Ray", "Sam Ray cd attending"),
  )

  couple.answer([("“The Lees”", typed)])
  expect couple.guests() == shown and couple.labels[0].ends_with("|1 Elm St|")
  expect couple.meanwhile("“The Lees”").starts_with("The row is now read as Sam Ray")
  expect couple.status("The note “maybe”") == "open"
}

test "a row stays held back unless it can be read with its answer" {
  (row, typed) = each(
    ("The Lees|all", "The Lee family"),
    ("The Lees|all", "dinner only"),
    ("The Lees|all", "no"),
    ("The Lees|all", "Sam Lee, all, no children except for the ceremony"),
    ("The Lees|all", "Ann Ceremony, dinner only"),
    ("The Lees|all", "Sam Lee and guest (+1)"),
    ("Sam Lee|no children for the ceremony", "Sam Lee"),
    ("Sam Lee|TBC", "Sam Lee"),
    ("Sam Lee|all|1 Elm St|yes|extra", "Sam Lee, all"),
  )

  var couple = started([[row]])
  couple.answer([("", typed)])
  expect couple.guests() == "" and couple.open() == ["row held back"]
  expect couple.meanwhile("").starts_with("Your answer wasn't used. ")
}

test "every answer about a line of a .txt list counts as it does in a table" {
  (line, fragment, typed) = each(
    ("The Lees", "“The Lees”", "Sam Lee + 1, all"),
    ("Ann Ceremony, dinner only", "a surname or an event", "[Ann Ceremony], dinner only"),
    ("Ann Ceremony, dinner only", "a surname or an event", "Ann Ceremony, dinner only"),
    ("The Lees", "“The Lees”", "ok"),
    ("Sam, all", "full name", "Sam Lee"),
    ("Sam Lee and kids, all", "How many", "2"),
    ("Sam Lee", "has no events", "dinner only"),
    ("Sam Lee, all", "address for", "12 Elm St"),
  )

  [table_list, plain_list] = [("Guests", ".csv"), ("", ".txt")].map(((headings, file)) => {
    var couple = Couple { lists: [[line]], headings, file }
    couple.run()
    couple.answer([(fragment, typed)])
    couple.run()
    (couple.guests(), couple.labels, couple.open(), couple.lapsed())
  }) else panic("there are two")

  expect plain_list == table_list
}

test "a released row's questions can be answered, until its own answer changes" {
  var couple = started([["The Lees|all", "Sam Ray|all|1 Elm St"]])
  couple.answer([("“The Lees”", "Sam and kids")])
  couple.answer([("full name", "Samuel Lee"), ("How many", "ok"), ("address for", "3 Oak Rd")])
  couple.change([["Sam Ray|all|1 Elm St", "The Lees|all"]])
  expect couple.guests() == "Sam Ray cd, Samuel Lee cd" and couple.open() == []

  couple.answer([("“The Lees”", "Sam and children")])
  expect couple.guests() == "Sam Ray cd, Sam cd"
  expect couple.lapsed() == ["3 Oak Rd", "Samuel Lee", "ok"]
}

test "a released row's yes survives a changed reply" {
  var couple = started([["The Lees|all"], ["Sam Lee|all|1 Elm St"]])
  couple.answer([("“The Lees”", "Sam Lee")])
  couple.answer([("same person", "yes")])
  couple.change([["The Lees|all||no"], couple.lists[1]])
  expect couple.guests() == "Sam Lee cd declined" and couple.open() == [] and couple.lapsed() == []
}

test "a released row is no heading, but the default doesn't widen the events that it had" {
  var couple = Couple { lists: [["The Lees, dinner only", "Al Fox"]], usual: "all" }
  couple.run()
  expect couple.guests() == ""
  couple.answer([("“The Lees”", "Sam Lee")])
  expect couple.guests() == "Al Fox cd" and couple.status("Sam Lee has no events") == "open"
}

test "an ok stays with a question that other answers reword, and when they're cleared" {
  var couple = started([["Jim and kids|all||2"]])
  couple.answer([
    ("address", "ok"),
    ("Whom is", "ok"),
    ("full name", "Jim Moss"),
    ("How many", "2"),
  ])
  expect couple.open() == [] and couple.lapsed() == [] and couple.asked.size == 4
  expect couple.status("address for Jim Moss and 2 children") == "answered"

  couple.answer([("full name", ""), ("How many", "")])
  expect couple.open() == ["companions", "name"] and couple.lapsed() == []
}

test "an ok still lapses when a reply changes, though a fact beside it doesn't" {
  var couple = started([["Jim|all"]])
  couple.answer([("address", "ok"), ("full name", "Jim Moss")])
  couple.change([["Jim|all||no"]])
  expect couple.guests() == "Jim Moss cd declined"
  expect couple.open() == ["address"] and couple.lapsed() == ["ok"]
}

test "a fact can be changed to ok, even after a reply has changed" {
  var couple = started([["Jim|all|1 Elm St"]])
  couple.answer([("full name", "Jim Moss")])
  couple.change([["Jim|all|1 Elm St|no"]])
  couple.answer([("full name", "ok")])
  expect couple.guests() == "Jim cd declined" and couple.open() == [] and couple.lapsed() == []
}

test "an ok counts for rows that a yes joins or a no divides" {
  var couple = started([["Bob Fox|all"], ["Robert Fox|all"]])
  couple.answer([("address for Bob", "ok"), ("same person", "yes")])
  expect couple.guests() == "Robert Fox cd" and couple.open() == [] and couple.lapsed() == []

  couple = started([["Sam|all|1 Elm St"], ["Sam|all|1 Elm St"]])
  couple.answer([("full name", "ok"), ("same person", "no")])
  expect couple.guests() == "Sam cd, Sam cd" and couple.open() == [] and couple.lapsed() == []
}

test "an ok doesn't close a different question that other answers raise" {
  var couple = started([["Bob Fox|not invited|1 Elm St"], ["Robert Fox|dinner|1 Elm St"]])
  couple.answer([("no events", "ok"), ("same person", "yes")])
  expect couple.status("different events") == "open" and couple.lapsed() == []
}

test "an ok lapses when a new row joins its own, if nothing else is answered" {
  var couple = started([["Sam|all|1 Elm St"]])
  couple.answer([("full name", "ok")])
  couple.change([["Sam|all|1 Elm St"], ["Sam|all|1 Elm St"]])
  expect couple.open() == ["name"] and couple.lapsed() == ["ok"]
}

test "a yes or no counts whatever name is typed with it" {
  var couple = started([["Sam|all|1 Elm St"], ["Sam Lee|all|1 Elm St"]])
  (typed, is_same) = (each("Sam Lee", "Theodora Quick"), each(true, false))
  couple.answer([("full name", typed), ("same person", if is_same { "yes" } else { "no" })])
  expect couple.guests() == if is_same { "{typed} cd" } else { "{typed} cd, Sam Lee cd" }
  expect couple.open() == [] and couple.lapsed() == []
}

test "a yes that a typed name led to counts after another name is typed" {
  var couple = started([["Grandma|all|1 Elm St"], ["Edna|all|1 Elm St"]])
  couple.answer([("full name of “Grandma”", "Edna Fox")])
  couple.answer([("same person", "yes"), ("full name of “Edna”", "Margaret Moss")])
  expect couple.guests() == "Margaret Moss cd" and couple.open() == [] and couple.lapsed() == []
}

test "which of two clashing yeses counts doesn't depend on the order of the file" {
  var couple = started([["Sam|all", "Sam|dinner", "Sam|ceremony"]])
  for edit line in couple.asked {
    is_about_last = line.rows.contains("row 4")
    if line.about == "same person?" {
      line.answer = if is_about_last { "yes" } else { "no" }
    }

    if line.about == "name" and is_about_last { line.answer = "Edna Fox" }
  }

  var reversed = copy couple
  reversed.asked.reverse()
  couple.run()
  reversed.run()
  expect couple.guests() == "Edna Fox cd, Sam d" and reversed.guests() == couple.guests()
}

test "a fact counts even if other answers would have settled its question" {
  var couple = started([["Ann Wu and kids|dinner|1 Elm St|2"]])
  (typed, shown, open) =
    each<(Str, Str, List<Text>)>(("Ann only", "declined", []), ("yes", "attending", ["reply"]))

  couple.answer([("How many", "1"), ("Whom is", typed)])
  expect couple.guests() == "Ann Wu d attending, unnamed child d {shown}"
  expect couple.open() == open and couple.lapsed() == []
}

// The rest of these tests use generated lists, whose rows often overlap.
table Host | listed: Str {
  sam      | "Sam"
  grandma  | "Grandma"
  sam_lee  | "Sam Lee"
  edna_fox | "Edna Fox"
  held     | "The Lees"
}

table Offer | listed: Str {
  silent    | ""
  all       | "all"
  ceremony  | "ceremony"
  dinner    | "dinner only"
}

table Home | listed: Str {
  unknown  | ""
  elm      | "12 Elm St"
  oak      | "3 Oak Rd"
}

table Said | listed: Str {
  nothing  | ""
  no       | "no"
  maybe    | "maybe"
}

data Draft { is_second: Bool, host: Host, has_kids: Bool, offer: Offer, home: Home, said: Said }

type Drafts = List<Draft> where 1 <= it.size <= 5

// Rows that are the same but for their replies have their own test, so each has a different Id.
const drafted_headings = "Guests|Events|Address|Reply|Id"

fn Draft.written(self, number: Int) -> Text {
  kids = if @has_kids { " and kids" } else { "" }
  "{@host.listed}{kids}|{@offer.listed}|{@home.listed}|{@said.listed}|{number}"
}

fn lists_of(drafts: [Draft], write: fn(Size) -> Text) -> List<List<Text>> {
  [false, true].map(is_second => {
    List.filled_by(drafts.size, at => at).filter(at => drafts[at].is_second == is_second).map(write)
  })
}

fn drafted(drafts: [Draft]) -> Couple {
  started(lists_of(drafts, at => drafts[at].written(at)), drafted_headings)
}

// The drafts that a line of questions.csv quotes.
fn quoted_drafts(line: QuestionLine) -> List<Size> {
  line.rows.lines().map(row => Size(row.cut_last(' ').1?.to_int() else panic("it ends in its Id")))
}

// The facts that a question can take.
fn facts_for(line: QuestionLine) -> List<Text> {
  match line.about {
    // It stands for two guests with one name.
    "events" if line.text.ends_with("[Change the list, or answer ok.]") => []
    "row held back" => ["Sam", "Edna Fox"]
    "name" => ["Sam Lee", "Edna Fox", "Dr Pat Ray"]
    "events" => ["all", "ceremony", "dinner only"]
    "address" => ["12 Elm St", "3 Oak Rd"]
    "companions" if line.text.starts_with("How many") => ["2"]
    "reply" if line.text.starts_with("Whom") => ["all", "no"]
    else => []
  }
}

// Each is an answer to one of the unanswered questions, if there are that many, or none.
type Rounds = List<[u8?; 6]> where it.size <= 3

// Types one round's answers, chosen from those that `choices` gives, and returns their lines.
fn Couple.type_some(
  edit self,
  picks: [u8?],
  choices: fn(QuestionLine) -> List<Text>,
) -> List<QuestionLine> {
  var typed = List<QuestionLine>(), at = 0
  for edit line in @asked {
    answers = choices(line)
    if not line.answer.is_empty() or answers.is_empty() { continue }
    if picks[at % picks.size] is some(pick) {
      line.answer = answers[Int(pick) % answers.size]
      typed.push(line)
    }

    at += 1
  }

  @run()
  typed
}

// A row as the couple would have corrected it by hand.
data Corrected {
  name: Text,
  kid_count: Int = 0,
  own_events: Text,
  kids_events: Text,
  address: Text,
  reply: Text,
}

fn Corrected.written(self) -> Text {
  groups = [(copy @name, copy @own_events), (copy "2 kids", copy @kids_events)]
  written = groups[..if @kid_count > 0 { 2 } else { 1 }].map(((who, invited)) => {
    if invited.is_empty() { who } else { "{who}, {invited}" }
  })

  "{written.join("; ")}||{@address}|{@reply}"
}

fn Corrected.take_answer(edit self, line: QuestionLine) {
  match line.about {
    "row held back" | "name" => @name = line.answer
    "companions" => @kid_count = 2
    "events" if line.text.contains("unnamed") => @kids_events = line.answer
    "events" => @own_events = line.answer
    "address" => @address = line.answer
    else => @reply = line.answer
  }
}

test "typing facts gives the same guests as correcting the lists" (drafts: Drafts, rounds: Rounds) {
  var couple = drafted(drafts)
  var by_hand = drafts.map(draft => Corrected {
    name: draft.host.listed,
    own_events: draft.offer.listed,
    kids_events: draft.offer.listed,
    address: draft.home.listed,
    reply: draft.said.listed,
  })

  for picks in rounds {
    for line in couple.type_some(picks, line => facts_for(line)) {
      for at in quoted_drafts(line) { by_hand[at].take_answer(line) }
    }

    expected = started(lists_of(drafts, at => by_hand[at].written()))
    expect couple.guests() == expected.guests()
    expect couple.imported.map(line => (copy line.party, copy line.household))
      == expected.imported.map(line => (copy line.party, copy line.household))
  }
}

fn any_answers_for(line: QuestionLine) -> List<Text> {
  if line.about.ends_with("?") { ["yes", "no"] } else { facts_for(line) + ["ok"] }
}

fn in_order(lines: [QuestionLine]) -> List<QuestionLine> { lines.sorted_by(line => "{line}") }

test "no answer lapses while the lists stay the same" (drafts: Drafts, rounds: Rounds) {
  var couple = drafted(drafts), typed_count = 0
  for picks in rounds {
    typed_count += couple.type_some(picks, line => any_answers_for(line)).size
    expect couple.lapsed() == []
    expect couple.asked.count(line => not line.answer.is_empty()) == typed_count

    // Only a yes that clashes with other answers is left open.
    expect couple.asked.all(line => line.status == "answered" or line.answer is "" | "yes")
  }

  var again = copy couple
  again.run()
  expect in_order(again.asked) == in_order(couple.asked) and again.imported == couple.imported

  for edit line in again.asked { line.answer = "" }
  again.run()
  expect again == drafted(drafts)
}

test "answers count the same under Ids without anchors" (drafts: Drafts, picks: [u8?; 6]) {
  var couple = drafted(drafts), older = drafted(drafts)
  for edit line in older.asked { line.id = copy line.id.cut('/').0 }
  _ = couple.type_some(picks, line => any_answers_for(line))
  _ = older.type_some(picks, line => any_answers_for(line))
  expect older == couple
}

const unusable: List<Text> = ["ask Mum", "?", "Sam or Jo", "not sure, maybe all"]

test "an answer that can't be used changes nothing in the import or the labels" (
  drafts: Drafts,
  rounds: Rounds,
  picks: [u8?; 6],
) {
  var couple = drafted(drafts)
  for round in rounds { _ = couple.type_some(round, line => any_answers_for(line)) }
  before = copy couple
  typed = couple.type_some(picks, line => if line.status == "answered" { [] } else { unusable })
  expect couple.imported == before.imported and couple.labels == before.labels
  expect couple.asked.count(
    line => line.status == "open" and line.meanwhile.starts_with("Your answer wasn't")
  ) == typed.size
}

// How a row differs in a family's new copy of its list.
type Edit = unchanged | said(Said) | offer(Offer) | home(Home) | host(Host) | moved

fn Draft.edited(self, change: Edit) -> Draft {
  match change {
    :unchanged => self
    :said(said) => Draft { ..self, said }
    :offer(offer) => Draft { ..self, offer }
    :home(home) => Draft { ..self, home }
    :host(host) => Draft { ..self, host }
    :moved => Draft { ..self, is_second: not @is_second }
  }
}

test "a new copy of the lists keeps just the facts whose rows are unchanged" (
  drafts: Drafts,
  picks: [u8?; 6],
  changes: [Edit; 5],
  added: Draft,
) {
  var couple = drafted(drafts)
  typed = couple.type_some(picks, line => facts_for(line))
  edited = List.filled_by(drafts.size, at => drafts[at].edited(changes[at])) + [added]
  lists = lists_of(edited, at => edited[at].written(at)).map(rows => rows.reversed())
  couple.change(lists)

  lapsed = typed.filter(line => quoted_drafts(line).any(at => {
    said = if line.about == "reply" { drafts[at].said } else { edited[at].said }
    edited[at] != Draft { ..drafts[at], said }
  }))

  expect couple.lapsed() == lapsed.map(line => line.answer).sorted()

  // Those that have lapsed might as well have been cleared.
  var cleared = copy couple
  cleared.asked.retain(line => not line.has_lapsed())
  cleared.run()
  expect cleared.imported == couple.imported and cleared.labels == couple.labels

  // The others are still for the rows that they were typed for.
  kept = couple.asked.filter(line => line.status == "answered")
  expect kept.map(line => (copy line.answer, quoted_drafts(line).sorted())).sorted()
    == typed
      .filter(line => not lapsed.has(line))
      .map(line => (copy line.answer, quoted_drafts(line).sorted()))
      .sorted()
}
