type Tags = List<u8> where it.size <= 3
type Rows = List<(u8, Tags)> where 1 <= it.size <= 4

fn anchored(ask: Ask, rows: [(u8, Tags)]) -> Anchor {
  var anchor = Anchor { ask, gist: "9f", spots: [], round: rows.size }
  for (row, tags) in rows {
    mark = Mark { list: "", row: digest("{row % 3}", 6), replies: "0a" }
    anchor.include([Spot { mark, seats: tags.map(tag => "{tag % 3}_ab") }])
  }

  anchor
}

test "an anchor is read back, and doesn't depend on the order of its rows" (ask: Ask, rows: Rows) {
  expect read(anchored(ask, rows).written()) == anchored(ask, rows.reversed())
}

test "a damaged anchor isn't read" {
  expect read(
    each(
      "",
      "name/0/9f",
      "name/0/9f/a.b",
      "surname/0/9f/a.b.c",
      "name/x/9f/a.b.c",
      "name/0/9f/a.b.c/",
    )
  ) is none
}
