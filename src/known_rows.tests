import ./events { Events }
import ./questions { Questions }
import ./roll

fn source_of(text: Str, name: Str = "a.csv") -> Source {
  events = Events("ceremony, dinner")
  var questions = Questions.none_answered()
  listed = roll.collect([sheet.read(name, text, events)], events, edit questions)
  listed.entries.first()?.source else listed.held[0].source
}

test "each kind of answer outlasts just the changes that it should" {
  // After each change: whether a yes or no, a typed name, and a typed reply or an ok still hold.
  (cells, holding) = each(
    ("Sam,dinner,1 Elm St,yes", (true, true, true)),
    ("Sam,dinner,1 Elm St,no", (true, true, false)),
    ("Sam,all,1 Elm St,yes", (true, false, false)),
    ("Sam,dinner,2 Elm St,yes", (false, false, false)),
    ("Jo,dinner,1 Elm St,yes", (false, false, false)),
  )

  before = source_of("Name,Events,Address,Reply\nSam,dinner,1 Elm St,yes")
  spot = Spot { mark: before.mark, tags: [] }
  var known = KnownRows()
  known.note(source_of("Name,Events,Address,Reply\n\n{cells}"))
  expect known.keeps_verdict(:same_person, before.compared_spot("0")) == holding.0
  expect known.keeps_fact(:name, spot) == holding.1
  expect known.keeps_fact(:reply, spot) == holding.2
  expect known.keeps_verdict(:name, spot) == holding.2
}

test "a held line of a .txt list is found both ways, though one digest stands for both" {
  source = source_of("Tom Ray (maybe)", "a.txt")
  expect source.compared_spot("").mark.row == source.mark.row

  var known = KnownRows()
  known.note(source)
  expect known.keeps_fact(:guests, Spot { mark: source.mark, tags: [] })
  expect known.keeps_verdict(:same_household, source.compared_spot(""))
}

// Rows that differ in as little as they can.
table Alike | cells: Str {
  plain     | "Sam Lee,,,"
  dinner    | "Sam Lee,dinner,,"
  noted     | "Sam Lee,,,cousin"
  replied   | "Sam Lee,,no,"
  other     | "Jo Ray,dinner,,"
}

type AlikeRows = List<Alike> where it.size <= 4

// Returns which list and which words each identity stands for.
fn identified(lists: [(Str, List<Alike>)]) -> Map<Text, Text> {
  events = Events("ceremony, dinner")
  sheets = lists.map(((name, lines)) => {
    text = "Name,Events,Reply,Notes\n{lines.map(line => line.cells).join("\n")}"
    sheet.read(name, text, events)
  })

  var questions = Questions.none_answered()
  entries = roll.collect(sheets, events, edit questions).entries
  found = Map.of(entries, entry => {
    (copy entry.source.identity, "{entry.source.place.cut(' ').0} {entry.source.text}")
  })

  expect found.size == entries.size
  found
}

test "an answer stays with its own row, in whatever order the rows and the lists are" (
  first: AlikeRows,
  second: AlikeRows,
  have_one_name: Bool,
) {
  name = if have_one_name { "groom/a.csv" } else { "b.csv" }
  expect identified([("bride/a.csv", first), (name, second)])
    == identified([(name, second.reversed()), ("bride/a.csv", first.sorted_by(row => Int(row)))])
}
