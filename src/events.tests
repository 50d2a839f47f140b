fn read(text: Str) -> Terms? {
  events = Events("ceremony, dinner, party, rehearsal dinner", ["evening=dinner + party"])
  events.read(words.split(text))
}

expect read("Dinner") == Terms { invited: [1] }
expect read("invited to the party & the ceremony.") == Terms { invited: [0, 2] }
expect read("rehearsal dinner") == Terms { invited: [3] }
expect read("all events") == Terms { invited: [0, 1, 2, 3] }
expect read("dinner only") == Terms { invited: [1], ruled_out: [0, 2, 3] }
expect read("just the evening") == Terms { invited: [1, 2], ruled_out: [0, 3] }
expect read("all but not ceremony, party") == Terms { invited: [1, 3], ruled_out: [0, 2] }
expect read("dinner, no party") == Terms { invited: [1], ruled_out: [2] }
expect read("not invited") == Terms { ruled_out: [0, 1, 2, 3] }

test "a phrase that could mean two things isn't read" {
  phrase = each(
    "",
    "only",
    "dinner?",
    "maybe dinner",
    "dinner or party",
    "ceremony to party",
    "not ceremony",
    "ceremony - party",
    "dinner only, party",
    "dinner, no ceremony, party",
    "all day",
    "both",
    "all evening",
    "all, dinner only",
    "dinner party",
    "all except",
    "dinner but only party",
  )

  expect read(phrase) is none
}

test "mistakes in the options are refused" {
  expect Events("dinner, Dinner") fails Unclear { why: "“Dinner” is given twice." }
  expect Events("dinner,") fails Unclear { why: "An event's name is blank." }
  expect Events("dinner", ["meal"]) fails Unclear { .. }
  expect Events("dinner", [], "lunch") fails Unclear { why: "“lunch” isn't among the events." }
}

test "a phrase that goes on from the words before it isn't read by itself" {
  start = each("+", "plus", "and", "&", ", and", "only,", "just;", "only and")
  expect read("{start} {each("dinner", "the party", "evening", "all except dinner")}") is none
}
