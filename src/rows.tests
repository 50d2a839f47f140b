fn wedding() -> Events { Events("ceremony, dinner, party") }

// Reads one row of a list whose cells are separated by bars.
fn row(cells: Str, headings: Str = "Guests|Events") -> Row {
  list = sheet.read("a.csv", "{headings}\n{cells}".replace("|", "\t"), wedding())
  read(list.lines[0], wedding())
}

// Shows each member with the initials of their events.
fn shown(found: Row) -> Text {
  found.members
    .map(member => {
      name = member.name?.full() else "({member.kind.one})"
      invited = (member.terms else found.terms else Terms {}).invited
      "{name} {invited.map(event => ["c", "d", "p"][event]).join("")}"
    })
    .join(", ")
}

test "the spec's row" {
  found = row(
    each(
      "Sam and Jo plus two children, dinner only|",
      "Sam and Jo plus two children|dinner only",
      "Sam and Jo plus two children - Dinner Only|dinner",
      "Sam and Jo plus two children; dinner only|",
    )
  )

  expect shown(found) == "Sam d, Jo d, (child) d, (child) d"
  expect found.terms?.ruled_out == [0, 2] and found.doubts.is_empty()
}

test "members of a row can have different events" {
  found = row(
    each(
      "Sam and Jo + baby (ceremony only)|all",
      "Sam and Jo + baby ceremony only|all",
      "Sam and Jo, all; baby, ceremony only|",
      "Sam (all) and Jo (all) and baby (ceremony)|",
      "Sam and Jo + baby|all; children ceremony only",
      "Sam and Jo + baby|ceremony, dinner, party, baby ceremony",
      "Sam and Jo + baby|Sam and Jo: everything (kids: ceremony)",
      "Sam and Jo + baby|adults all, baby ceremony",
    )
  )

  expect shown(found) == "Sam cdp, Jo cdp, (child) c"
  expect found.doubts.is_empty()
}

test "a bracket that may be for more than one guest is asked about" {
  both = row("Sam and Jo Lee (dinner only)|")
  expect shown(both) == "Sam Lee d, Jo Lee d" and both.doubts.size == 1
  last = row("Sam plus Max and Ella (ceremony)|all")
  expect shown(last) == "Sam cdp, Max cdp, Ella c" and last.doubts.size == 1
  expect shown(row("Sam (dinner) and Jo|")) == "Sam d, Jo "
}

test "“no children” isn't a guest or an event" {
  found = row(each("Sam, no kids, dinner|", "Sam (no children)|dinner", "Sam|dinner, adults only"))
  expect shown(found) == "Sam d" and found.excluded == [:child]
}

test "a row that's unclear or contradicts itself isn't read" {
  cells = each(
    "Sam, dinner only|all",
    "Sam (dinner only)|all",
    "Sam|maybe dinner",
    "Sam and Jo|Max dinner only",
    "Sam Lee and Sam Ray|all; Sam dinner only",
    "Sam + 2 kids|all; baby ceremony only",
    "Sam, Jo and Max Lee|all; kids ceremony only",
    "Sam + baby|dinner, no children",
    "two children|all",
    "Sam|all|Jo",
  )

  expect row(cells) fails Unclear { .. }
}
