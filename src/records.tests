// "Name" alone is possible, and it's sure beside another cell.
fn read_named(text: Str) -> Table {
  read(text, cells => {
    if not cells.has("Name") { :no } else if cells.size == 1 { :possible } else { :sure }
  })
}

test "a separator that gives sure headings wins over a guess that gives possible ones" {
  text = "Name\nName;Address\n{"a, b, c\n".repeat(5)}"
  expect csv.guess_separator(text) == ',' and read_named(text).separator == ';'
}

test "with no headings, the guess stands, and so does what's wrong with it" {
  expect read_named("a;b\n\n c ;d\n").rows
    == [Record { number: 1, cells: ["a", "b"] }, Record { number: 3, cells: ["c", "d"] }]
  expect read_named("Name\n\"Sam\n") fails Unclear { why: "On line 2, a quote isn't closed." }
}
