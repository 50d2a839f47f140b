fn sheet(text: [u8], name: Str = "a.csv") -> Sheet { read(name, text, Events("ceremony, dinner")) }

test "columns are found by their headings, below any title" {
  found =
    sheet("\u{feff}Our side;;;\r\nName(s);RSVP?;Dinner;Gift;Email\r\n\r\nSam; yes ;x;vase;s@x\r\n")
  [line] = found.lines else panic("one row")
  expect (line.number, line.cell(:guests), line.replies) == (4, "Sam", ["yes"])
  expect line.ticks == [Tick { events: [1], text: "x" }]
  expect found.preamble.map(above => above.text) == ["Our side"]
  expect found.unread_columns.map(column => column.label()) == ["“Gift”"]
}

test "“Guests” gives way to “Name”, and is asked about" {
  found = sheet("Guests,Name,\n2,Sam,x\n")
  expect found.lines[0].cell(:guests) == "Sam"
  expect found.unread_columns.map(column => column.label()) == ["“Guests”", "number 3"]
}

test "a comma without quotes belongs to the only column" {
  expect sheet("Guests\nSam, dinner only\n").lines[0].cell(:guests) == "Sam, dinner only"
  expect sheet("Guests,Events\nSam, Jo,dinner\n").lines[0].overflows
}

test "addresses of several lines don't hide the separator" {
  separator = each(";", "\t")
  row = "Sam and Jo{separator}ceremony, dinner{separator}\"Flat 2, 3 Oak Rd,\nYork, YO1 7HH\"\n"
  found = sheet("Guests{separator}Events{separator}Address\n{row}{row}")
  expect found.lines.map(line => copy line.cell(:guests)) == ["Sam and Jo", "Sam and Jo"]
}

test "a .txt file has a row on each line" {
  lines = sheet("Sam, dinner\r\n\r\nJo\n", "a.txt").lines
  expect lines.map(line => "{line.number} {line.cell(:guests)}") == ["1 Sam, dinner", "3 Jo"]
}

test "a file that can't be read as a list is refused" {
  expect sheet("Sam,dinner\n") fails Unclear { .. }
  expect sheet("") fails Unclear { .. }
  expect sheet([0x50, 0x4b, 3, 4, 0, 0xff]) fails Unclear { .. }
  expect sheet("Name\n\"Sam\nJo\n") fails Unclear { why: "On line 2, a quote isn't closed." }
}

test "a title of “Guests” isn't taken for the headings below it" {
  found = sheet("Guests,\nName,Events\nSam Lee,dinner only\n")
  expect found.lines.map(line => copy line.cell(:events)) == ["dinner only"]
}

test "a stray tab doesn't make a .txt file into a table" {
  expect sheet("Sam Lee, dinner\t\nJo Ray\n", "a.txt").lines.size == 2
}

fn guests_and_events(found: Sheet) -> List<Text> {
  found.lines.map(line => "{line.cell(:guests)}|{line.cell(:events)}")
}

test "no title changes how the table below it is read" {
  title = each(columns.weak_guest_headings + ["Names", "Who", "Our side"])
  (name, separator) = each(("a.csv", ","), ("a.csv", ";"), ("a.txt", "\t"))
  text = "{title}{each("", ",")}\n{each("Name", "Guests")},Events\nSam Lee,dinner\n"
  found = sheet(text.replace(",", separator), name)
  expect guests_and_events(found) == ["Sam Lee|dinner"] and found.preamble.size == 1
}

test "no blanks around its lines change how a .txt file is read" {
  (before, after) = (each("", " ", "\t"), each("", " ", "\t\t"))
  text = ["Sam Lee", "", "Family", "Jo Ray"].map(line => "{before}{line}{after}\r\n").join("")
  expect guests_and_events(sheet(text, "a.txt")) == ["Sam Lee|", "Family|", "Jo Ray|"]
}

test "FALSE stays as it is under other headings, and in the row that's quoted" {
  [line] = sheet("Name,Plus one,Gift,Dinner,RSVP\nSam,FALSE,FALSE,FALSE,FALSE\n").lines
    else panic("one row")
  expect line.cell(:companion) == "FALSE" and line.unread == ["FALSE"]
  expect line.ticks[0].text == "" and line.replies == [""]
  expect line.text == "Sam | FALSE | FALSE | FALSE | FALSE"
}

table Numbering | text: Str | number: Int? {
  empty         | ""        | none
  dash          | "-"       | none
  remark        | "tbc"     | none
  one           | "1"       | 1
  two           | "2"       | 2
  padded        | "02"      | 2
  stop          | "2."      | 2
  decimal       | "2.0"     | 2
  word          | "Two"     | 2
  doubtful      | "2?"      | 2
  twenty        | "20"      | 20
  large         | "150"     | 150
}

type Numberings = List<Numbering> where it.size <= 5

test "a “#” column is ignored, unless a number is in it twice, and then it's like any unknown one" (
  cells: Numberings,
) {
  rows = cells.map(cell => "{cell.text},Sam and Jo Lee,yes\n").join("")
  found = sheet("#,Guests,RSVP\n{rows}")
  numbers = cells.filter_map(cell => cell.number)
  has_repeat = numbers.any(number => numbers.count(other => other == number) > 1)
  expect found.lines
    == sheet("{if has_repeat { "Extras" } else { "Id" }},Guests,RSVP\n{rows}").lines
  expect found.unread_columns.map(column => column.heading) == if has_repeat { ["#"] } else { [] }
}

test "a row's placed cells change when a tick moves, but not with its reply or the headings" {
  before = sheet("Name,Ceremony,Dinner,RSVP,Gift\nSam,x,,yes,vase").lines[0].placed_cells
  expect sheet("Name,Ceremony,Dinner,RSVP,Gift\nSam,,x,yes,vase").lines[0].placed_cells != before
  expect sheet("RSVP,Church,Dinner,Present,Guests,Notes\nno,x,,vase,Sam,").lines[0].placed_cells
    == before
}

// What may come between a title and the headings.
const subtitles: List<Text> = ["Updated 3 May", "Guest|Dinner", "Family|Lee|", "Names|"]

test "no title of up to five rows changes how the table below it is read" {
  title = each("Guests", "Guests|120|", "Family|Lee", "|Who|is|there?")
  above = [copy title] + subtitles[..each(0..=4)]
  (name, separator) = each(("a.csv", ","), ("a.csv", ";"), ("a.txt", "\t"))
  quote = if separator == "," { "\"" } else { each("\"", "") }
  row = "Sam Lee|dinner|{quote}12 Elm St, Leeds{quote}\n"
  body = "{each("Name", "Guests")}|Events|Address\n{row}{row}"
  text = "{above.join(each("\n", "\n||\n"))}\n{body}"
  found = sheet(text.replace("|", separator), name)
  expect guests_and_events(found) == ["Sam Lee|dinner", "Sam Lee|dinner"]
  expect found.preamble.size == above.size and found.unread_columns.is_empty()
}

test "headings only give way to fuller ones that are near, and that no guest's row would be" {
  (headings, are_full) = each(("Name,Group,Seating", false), ("Name,Group,Notes", true))
  (cells, look_like_headings) = each(
    ("Al Fox,Family,Dinner", false),
    ("Al Fox,guest,Notes", false),
    ("Names,Al Fox,Kim Fox", false),
    ("Al Fox,Dinner,Notes", false),
    ("Family,Names,Dinner", true),
    ("Guest,Household,Email", true),
  )

  gap = each(0..=6)
  found = sheet("{headings}\n{"Sam Lee,,\n".repeat(gap)}{cells}\nAnn Wu,,\n")
  gives_way = look_like_headings and not are_full and gap < 5
  expect found.preamble.size == if gives_way { 1 + gap } else { 0 }
}

test "a title doesn't hide the separator of the table below it" {
  separator = each(";", "\t")
  title = each("Guests\n", "Guests, 120\n", "Guests\nUpdated 3 May\n")
  row = "Sam and Jo|dinner|\"Flat 2, 3 Oak Rd,\nYork, YO1 7HH\"\n"
  found = sheet("{title}Name|Events|Address\n{row}{row}".replace("|", separator))
  expect guests_and_events(found) == ["Sam and Jo|dinner", "Sam and Jo|dinner"]
}
