type Tags = List<u8> where it.size <= 3
type Rows = List<(u8, Tags)> where 1 <= it.size <= 4

fn tag_for(number: u8) -> Tag {
  member_tag("{number % 3}", if number % 2 == 0 { "Sam Lee" } else { none })
}

fn anchored(ask: Ask, rows: [(u8, Tags)]) -> Anchor {
  var anchor = Anchor { ask, gist: "9f", spots: [], round: rows.size }
  for (row, tags) in rows {
    mark = Mark { list: "", row: digest("{row % 3}", 6), replies: "0a" }
    anchor.include([Spot { mark, tags: tags.map(tag => tag_for(tag)) }])
  }

  anchor
}

test "an anchor is read back, and doesn't depend on the order of its rows" (ask: Ask, rows: Rows) {
  expect read(anchored(ask, rows).written()) == anchored(ask, rows.reversed())
}

test "a damaged anchor isn't read" {
  expect read(
    each(
      "",
      "name/0/9f",
      "name/0/9f/a.b",
      "surname/0/9f/a.b.c",
      "name/x/9f/a.b.c",
      "name/0/9f/a.b.c/",
    )
  ) is none
}

test "a question is about namesakes if it stands for two named members of one row" {
  expect anchored(:name, [(0, [0, 2])]).is_about_namesakes()
  expect not anchored(:name, [(0, [0]), (1, [2])]).is_about_namesakes()
  expect not anchored(:no_events, [(0, [1, 3])]).is_about_namesakes()
}
