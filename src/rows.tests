fn wedding() -> Events { Events("ceremony, dinner, party") }

// Reads one row of a list whose cells are separated by bars.
fn row(cells: Str, headings: Str = "Guests|Events") -> Row {
  list = sheet.read("a.csv", "{headings}\n{cells}".replace("|", "\t"), wedding())
  read(list.lines[0], wedding())
}

// Shows each member with the initials of their events.
fn shown(found: Row) -> Text {
  found.members
    .map(member => {
      name = member.name?.full() else "({member.kind.one})"
      invited = (member.terms else found.terms else Terms {}).invited
      "{name} {invited.map(event => ["c", "d", "p"][event]).join("")}"
    })
    .join(", ")
}

test "the spec's row" {
  found = row(
    each(
      "Sam and Jo plus two children, dinner only|",
      "Sam and Jo plus two children|dinner only",
      "Sam and Jo plus two children - Dinner Only|dinner",
      "Sam and Jo plus two children; dinner only|",
    )
  )

  expect shown(found) == "Sam d, Jo d, (child) d, (child) d"
  expect found.terms?.ruled_out == [0, 2] and found.doubts.is_empty()
}

test "members of a row can have different events" {
  found = row(
    each(
      "Sam and Jo + baby (ceremony only)|all",
      "Sam and Jo + baby ceremony only|all",
      "Sam and Jo, all; baby, ceremony only|",
      "Sam (all) and Jo (all) and baby (ceremony)|",
      "Sam and Jo + baby|all; children ceremony only",
      "Sam and Jo + baby|ceremony, dinner, party, baby ceremony",
      "Sam and Jo + baby|Sam and Jo: everything (kids: ceremony)",
      "Sam and Jo + baby|adults all, baby ceremony",
    )
  )

  expect shown(found) == "Sam cdp, Jo cdp, (child) c"
  expect found.doubts.is_empty()
}

test "a bracket that may be for more than one guest is asked about" {
  both = row("Sam and Jo Lee (dinner only)|")
  expect shown(both) == "Sam Lee d, Jo Lee d" and both.doubts.size == 1
  last = row("Sam plus Max and Ella (ceremony)|all")
  expect shown(last) == "Sam cdp, Max cdp, Ella c" and last.doubts.size == 1
  expect shown(row("Sam (dinner) and Jo|")) == "Sam d, Jo "
}

test "“no children” isn't a guest or an event" {
  found = row(each("Sam, no kids, dinner|", "Sam (no children)|dinner", "Sam|dinner, adults only"))
  expect shown(found) == "Sam d" and found.excluded == [:child]
}

test "a row that's unclear or contradicts itself isn't read" {
  cells = each(
    "Sam, dinner only|all",
    "Sam (dinner only)|all",
    "Sam|maybe dinner",
    "Sam and Jo|Max dinner only",
    "Sam Lee and Sam Ray|all; Sam dinner only",
    "Sam + 2 kids|all; baby ceremony only",
    "Sam, Jo and Max Lee|all; kids ceremony only",
    "Sam + baby|dinner, no children",
    "two children|all",
    "Sam|all|Jo",
  )

  expect row(cells) fails Unclear { .. }
}

test "a column for each event" {
  headings = "Name|Ceremony|Dinner|Party"
  expect row("Sam and Jo|x|2|", headings).terms == Terms { invited: [0, 1] }
  expect row("Sam|no|Yes|-", headings).terms == Terms { invited: [1], ruled_out: [0] }
  expect row("Sam|||", headings).terms is none
  expect row(each("Sam and Jo|x|1|", "Sam|?||", "Sam, dinner|x||"), headings) fails Unclear { .. }
}

test "columns of surnames and companions" {
  headings = "First name|Last name|Plus one?|Kids"
  expect shown(row("Sam|Lee|yes|2", headings)) == "Sam Lee , (guest) , (child) , (child) "
  expect shown(row("Sam|Lee|Jo|Max & Ella", headings)) == "Sam Lee , Jo , Max Lee , Ella Lee "
  expect shown(row("Sam + 1|Lee|1|0", headings)) == "Sam Lee , (guest) "
  expect shown(row("Sam and kids|Lee||1", headings)) == "Sam Lee , (child) "
  expect row("Sam|Lee||yes", headings).uncounted == [:child]

  cells = each("Sam and Jo|Lee|yes|", "Sam + baby|Lee||2", "Sam + 1|Lee|no|", "Sam|Lee / Ray||")
  expect row(cells, headings) fails Unclear { .. }
}

test "a total counts those who aren't named" {
  family = row("Sam and family|3", "Name|Total")
  expect shown(family) == "Sam , (guest) , (guest) "
  expect family.uncounted.is_empty() and family.doubts.is_empty()
  expect row("Sam|2", "Name|Total").doubts.size == 1
  expect row(each("Sam and Jo|1", "Sam|2-3", "Sam and kids|1"), "Name|Total") fails Unclear { .. }
}

test "a note is asked about if it may change the invitation" {
  expect row("Sam|vegetarian, school friend", "Name|Notes").doubts.is_empty()
  expect row(each("Sam|dinner at most", "Sam|may bring her son"), "Name|Notes").doubts.size == 1
}

test "“the boys” aren't all the children, and “friend” isn't the wife" {
  expect shown(row("Sam + 2 boys + 2 girls|all; boys ceremony only"))
    == "Sam cdp, (child) c, (child) c, (child) cdp, (child) cdp"
  expect shown(row("Sam + wife + friend Pat|all; friend party only"))
    == "Sam cdp, (guest) cdp, Pat p"
}

test "a partner who is in the Name and in the Plus one column is asked about" {
  expect row("Sam Lee and Jo Ray|Jo Ray", "Name|Plus one").doubts.size == 1
}

test "a row is asked about just when it may name someone twice, wherever it does" {
  first = each("Sam and Robert Lee", "Robert and Sam Lee", "Sam Lee and son Robert")
  (again, is_same_word, is_alike) = each(
    ("Robert Lee", true, true),
    ("robert", true, true),
    ("Bob Lee", false, true),
    ("Robert Lee Jr", false, false),
    ("Max Lee", false, false),
  )

  headings = "Name|Plus one|Children"
  for cells in ["{first}|{again}|", "{first}|Jo Ray|{again}"] {
    if first.contains("son") and not cells.ends_with("|") { continue }  // It has children twice.
    expect row(cells, headings).doubts.size == if is_alike { 1 } else { 0 }
  }

  // Within one cell, a nickname is likelier to be a relative.
  written = "{first}, all; {again[..1].upper_ascii()}{again[1..]}, dinner only||"
  expect row(written, headings).doubts.size == if is_same_word { 1 } else { 0 }
}

test "“2 adults” after a couple's names isn't two more guests" {
  expect row("Sam and Jo Lee, 2 adults and 2 children|all") fails Unclear { .. }
}

test "words that may describe the guests before them only add places after a joiner" {
  (words_after, size) = each(
    ("friend", 1),
    ("a friend", 1),
    ("the baby", 1),
    ("twins", 2),
    ("2 adults", 2),
    ("two guests", 2),
    ("2 adults and 2 children", 4),
  )

  events = each("", ", dinner only")
  for joiner in [" and ", " + ", ", plus "] {
    expect row("Sam and Jo Lee{joiner}{words_after}{events}|").members.size == 2 + size
  }

  expect row("Sam and Jo Lee, {words_after}{events}|") fails Unclear { .. }
  expect row("Sam and Jo Lee; {words_after}|") fails Unclear { .. }

  // After a semicolon, they may be the same companions again, with their events.
  again = "Sam and Jo Lee + {words_after}, all; {words_after}, ceremony only|"
  expect row(again) fails Unclear { .. }
}

test "companions who can't be the guests before them need no joiner" {
  guests = each("Sam, his wife", "Sam, 1 child", "Sam; 1 child", "Sam, all; guest (dinner)")
  expect row("{guests}|").members.size == 2
  expect shown(row("Sam, twins (Max and Ella)|")) == "Sam , Max , Ella "
}

test "children who are counted in a column don't lose their “ceremony only”" {
  cells = "Sam and Jo Lee; kids, ceremony only|all|2"
  expect row(cells, "Name|Events|Children") fails Unclear { .. }
}

test "a partner's name doesn't count the rest of “and family”" {
  expect row("Sam Lee and family|Jo Lee", "Name|Partner").uncounted == [:guest]
}

// The cells under Plus one, Children and Total.
fn each_companion_columns() -> (Str, Str, Str) {
  (each("", "yes", "Jo Lee"), each("", "yes", "2", "Max"), each("", "6"))
}

const companion_headings = "Name|Events|Plus one|Children|Total"

test "companions stay uncounted until a column counts them all" {
  (noun, kind) = each(("family", Kind.guest), ("friends", :guest), ("kids", :child))
  (partner, children, total) = each_companion_columns()
  found = row("Sam Lee and {noun}|all|{partner}|{children}|{total}", companion_headings)
  is_counted = total != "" or (kind is :child and children is "2" | "Max")
  expect found.uncounted.has(kind) == not is_counted
}

test "a total that the columns fill settles “and family”" {
  expect row("Sam Lee and family|all|Jo Lee|2|4", companion_headings).uncounted.is_empty()
}

test "no column gives uncounted companions more events than they're written with" {
  guests =
    each("Sam Lee; kids, dinner only", "Sam Lee + kids (dinner)", "Pat; Sam and family, dinner")
  (partner, children, total) = each_companion_columns()
  cells = "{guests}|all|{partner}|{children}|{total}"
  expect row(cells, companion_headings) fails Unclear { .. }
}

test "“plus one” in the Last name column isn't part of the surname" {
  expect row("Sam|Lee plus one", "First name|Last name") fails Unclear { .. }
}

test "what follows a surname is never taken for part of it in a column of its own" {
  remark = each(
    "plus one",
    "with Jo",
    "and family",
    "family",
    "Kids",
    "dinner",
    "ceremony only",
    "maybe",
    "CANCELLED",
    "no children",
    "TBC",
  )

  surname = each("Lee", "van der Berg")
  expect row("Sam|{surname} {remark}", "First name|Last name") fails Unclear { .. }
}

test "a surname in its own column may be any one word but a placeholder" {
  for surname in ["Child", "Her", "Party", "van der Berg", "García y López", "Lloyd Webber"] {
    expect shown(row("Sam|{surname}", "First name|Last name")) == "Sam {surname} "
  }

  expect row("Sam|{each("TBC", "unknown", "Family")}", "First name|Last name") fails Unclear { .. }
}

test "“Jo + dinner” doesn't take the row's other events from Jo" {
  expect row("Sam and Jo|ceremony; Jo + dinner") fails Unclear { .. }
}

test "“Sam only, ceremony” isn't “Sam, ceremony only”" {
  expect row("Sam and Jo|Sam only, ceremony") fails Unclear { .. }
}

test "a note puts a yes in doubt just when it has a guest's first name as a whole word" {
  (guests, name) = each(
    ("Sam and Jo Lee|", "Jo"),
    ("Sam and Zoë Lee|", "Zoe"),
    ("Sam Lee and son Max|", "Max"),
    ("Sam Lee|Jo Ray", "Jo"),
    ("Mr and Mrs John Lee|", "John"),
    ("Sam and Mary-Jane Lee|", "Mary-Jane"),
    ("Sam Lee and Mary Ann Lee|", "Mary"),
    ("Sam Lee and A. Robert Lee|", "Robert"),
    ("Sam Lee and [April Child]|", "April"),
  )

  headings = "Name|Plus one|Notes"
  written = each(name.lower_ascii(), name.upper_ascii())
  for note in ["@", "just @.", "Pat/@", "(@)", "[@ away]", "'@'", "ill...@- flu", "@’s away"] {
    found = row("{guests}|{note.replace("@", written)}", headings)
    expect found.may_be_fewer and found.doubts.is_empty()
  }

  for note in ["@ton", "de@", "@-Lou", "a vase from Mr Lee", "Pat is away"] {
    expect not row("{guests}|{note.replace("@", written)}", headings).may_be_fewer
  }
}

fn each_exclusion() -> Str {
  each(
    "no children",
    "No Kids",
    "without children",
    "adults only",
    "no plus one",
    "no +1",
    "no plus-one",
    "no partner",
    "(no kids)",
  )
}

// The words can be in the guests' cell or under Events.
fn each_row_with(events: Str) -> Text {
  each("Sam and Jo Lee|{events}", "Sam and Jo Lee, {events}|")
}

test "events that may be said of those who are left out are never the guests' own" {
  before = each("", "all, ", "party; ", "party but ")
  after = each(
    " for the ceremony",
    " dinner",
    " - dinner only",
    ": ceremony and dinner",
    " invited to everything",
    " and dinner",
    " (dinner only)",
    " except for the ceremony",
    " but dinner",
    ", except ceremony",
    "; except ceremony",
    ", but not dinner",
    ", not for the ceremony",
    ", and not dinner",
    ", no guests, except ceremony",
  )

  expect row(each_row_with("{before}{each_exclusion()}{after}")) fails Unclear { .. }
}

test "leaving companions out changes nobody's events, if it's said apart from them" {
  (before, after) = each(
    ("", ", dinner only"),
    ("", "; all except party"),
    ("all, ", ""),
    ("all except party, ", ""),
    ("dinner but ", ""),
    ("ceremony, ", ", dinner"),
    ("all, ", ", no party"),
  )

  also = each("", ", no guests", " and no guests", ", but no guests")
  found = row(each_row_with("{before}{each_exclusion()}{also}{after}"))
  plain = row("Sam and Jo Lee|{before.trim_suffix(" but ").trim_suffix(", ")}{after}")
  expect shown(found) == shown(plain) and found.terms == plain.terms
}

test "an “except” that's for those who are left out doesn't reach the next event" {
  expect row(each_row_with("ceremony except {each_exclusion()}, dinner")) fails Unclear { .. }
}

// Reads a row for a wedding at which Day is an event, and Church is a --means word.
fn day_row(cells: Str, headings: Str = "Guests|Events") -> Row {
  events = Events("ceremony, day, party", ["church=ceremony"])
  read(sheet.read("a.csv", "{headings}\n{cells}".replace("|", "\t"), events).lines[0], events)
}

fn terms_of(found: Row) -> List<Terms?> {
  found.members.map(member => member.terms else found.terms)
}

// Each @ is a surname. Its row is held back, or has the events that it would for any other.
fn expect_surname_changes_no_events(cells: Str, headings: Str) {
  (surname, ordinary) = (cells.replace("@", each("Day", "Church")), cells.replace("@", "Lee"))
  (written, plain) = each(
    (copy surname, copy ordinary),
    (surname.lower_ascii(), ordinary.lower_ascii()),
    (surname.upper_ascii(), ordinary.upper_ascii()),
  )

  found = day_row(written, headings) catch _ { return }
  expect terms_of(found) == terms_of(day_row(plain, headings))
}

fn each_ending() -> Str {
  each("", ", party", ", party only", " and party only", " party only", "; party only", " (party)")
}

test "a surname in the guests' cell never changes anyone's events" {
  guests = each(
    "Ann @",
    "Mary Jane @",
    "Ann J. @",
    "Ann ten @",
    "Ann and Bob @",
    "Aunt @",
    "Sam Fox + son Max @",
    "Sam Fox plus one Jo @",
    "Sam Fox, all; Ann @",
    "[Ann @]",
  )

  expect_surname_changes_no_events("{guests}{each_ending()}", "Guests")
}

test "a surname under Events never changes anyone's events" {
  subject = each("Ann @", "Bob and Ann @", "party; Ann @", "Mrs @")
  guests = each("Bob and Mrs Ann|@", "Bob Fox and [Mrs Ann @]|")
  expect_surname_changes_no_events("{guests}|{subject}{each_ending()}", "Guests|Last name|Events")
}

test "an event after a name is read if “only” follows it, or it alone is in lower case" {
  (guests, size) = each(("Sam Lee", 1), ("[Ann Day]", 1), ("SAM LEE", 1), ("Sam Lee + son Max", 2))
  written = each("{guests} Day Only", "{guests} day", "{guests.lower_ascii()} day only")
  expect terms_of(day_row("{written}|")).map(terms => terms?.invited)
    == List.filled(size, some([1]))
}

test "an event that doesn't come straight after a name is read in any case" {
  written =
    each("sam lee + 1", "sam lee and guest", "sam lee (+1)", "sam lee and jo,", "sam and jo for")
  found = day_row("{written} {each("day and party", "day, party only")}|")
  expect terms_of(found).map(terms => terms?.invited) == [some([1, 2]), some([1, 2])]
}

// `size` is how many companions it adds, and `bare` is how many of those could be anyone.
table Extra | text: Str               | size: Int | bare: Int {
  nobody    | ""                      | 0         | 0
  guest     | " and guest"            | 1         | 0
  wife      | " + wife"               | 1         | 0
  adults    | " + 2 adults"           | 2         | 0
  one       | " + 1"                  | 1         | 1
  in_words  | " plus one"             | 1         | 1
  hyphen    | " and plus-one"         | 1         | 1
  bracket   | " (+2)"                 | 2         | 2
  three     | " with three"           | 3         | 3
  events    | " + 2 (dinner)"         | 2         | 2
  mixed     | " and guest + 1"        | 2         | 1
  twice     | " + 1, all; Al Fox + 1" | 3         | 2
}

test "a bare number is added to the Children column just when it's too small to be them" {
  extra = each(Extra.all)
  (cell, typed, children) = each<(Str, Count?, Int)>(
    ("", none, 0),
    ("no", none, 0),
    ("1", none, 1),
    ("Max", none, 1),
    ("two", none, 2),
    ("Max and Ella Lee", none, 2),
    ("twins", none, 2),
    ("3 kids", none, 3),
    ("4", none, 4),
    ("yes", none, 0),
    ("yes", 0, 0),
    ("yes", 1, 1),
    ("yes", 2, 2),
    ("yes", 4, 4),
  )

  list = sheet.read("a.csv", "Name\tChildren\nSam Lee{extra.text}\t{cell}", wedding())
  var corrections = Corrections {}
  if typed is some(count) { corrections.counts[:child] = count }
  size = some(read(list.lines[0], wedding(), corrections).members.size) catch _ { none }
  expect size == if 0 < children <= extra.bare { none } else { 1 + extra.size + children }
}

test "a number in brackets only adds to guests who are named" {
  (number, size) = each(("(+1)", 1), ("(plus one)", 1), ("( + 2 )", 2), ("(+1) dinner only", 1))
  (named, named_size) = each(
    ("Sam Lee", 1),
    ("Sam Lee and son Max", 2),
    ("Sam Lee and guest (Jo Ray)", 2),
    ("Sam Lee + baby + Jo Ray", 3),
  )

  expect row("{named} {number}|").members.size == named_size + size

  unnamed = each("guest", "partner", "2", "two children", "kids", "guest (dinner)", "twins (Max)")
  expect row("Sam Lee + {unnamed} {number}|") fails Unclear { .. }
  expect row("Sam Lee + {unnamed} (Two)|") fails Unclear { .. }
  expect row("Sam Lee|{unnamed} {number}", "Name|Plus one") fails Unclear { .. }
}

expect row("Sam Lee and guest (+1 child)|").members.size == 3
expect row("Sam Lee and (+1)|").members.size == 2

test "a number under Plus one isn't bare, and other numbers in one cell add up" {
  expect row("Sam Lee|1|1", "Name|Plus one|Children").members.size == 3
  expect row("Sam and Jo Lee + 2, 2 children|").members.size == 6
  expect row("Sam Lee (+1) and guest|").members.size == 3
}

test "events after a comma or a colon are the parents' too" {
  expect shown(row("Sam and Jo|party; no kids, for dinner")) == "Sam dp, Jo dp"
  expect shown(row("Sam and Jo, two children: ceremony only|"))
    == "Sam c, Jo c, (child) c, (child) c"
}

// An ok to a held row lapses if its reason changes, so this pins the order of the checks.
test "a row with several faults is held back for the first" {
  (cells, reason) = each(
    ("The Lees, no kids for dinner|TBC|1", "“The Lees” doesn't read as a name."),
    ("Sam Lee + 1|all, no pets for dinner|1", "Which events does “no pets for dinner” mean"),
    ("Sam Lee + 1|no kids for dinner|1", "It both invites children and rules them out."),
    ("Sam Lee, no kids for dinner|no guests for dinner|", "Is “no kids” only for some events?"),
    ("Sam Lee + 1 (Jo Ray)|no guests for dinner|1", "Is “no guests” only for some events?"),
    ("Sam Lee|dinner no adults only, but not party|", "Is “adults only” only for some events?"),
    ("Sam Lee + 1|all|1", "Does its “+ 1” include the children"),
  )

  why = shown(row(cells, "Guests|Events|Children")) catch e { e.why }
  expect why.starts_with(reason)
}
