import ./helpers { mark_for }
import ./names { Name }

// Shows what's recorded for Sam, Jo and two children, as y, n or -.
fn recorded(text: Str) -> Text {
  members = [
    Member { name: Name { given: "Sam", surname: "Lee" } },
    Member { name: Name { given: "Jo", surname: "Lee" } },
    Member { name: none, kind: :child },
    Member { name: none, kind: :child },
  ]

  senders = Senders { row_size: 4, has_unnamed: true, may_be_fewer: false, household_size: 4 }
  answers = assign(read(text, members), senders) else return "ask"
  [0, 1, 2, 3]
    .map(at => mark_for(answers.first_where(answer => answer.member == at)?.attends))
    .join("")
}

test "a reply for two from a household of four is assigned to nobody" {
  text = each("2", "two", "yes, for 2", "Yes (2)", "both", "2 of 4", "2 adults", "2 no", "yes + 1")
  expect recorded(text) == "ask"
}

test "a reply for the whole row is recorded" {
  expect recorded(each("4", "Yes - four people!", "all coming")) == "yyyy"
  expect recorded(each("No", "0", "not coming", "regrets")) == "nnnn"
  expect recorded(each("", "no reply", "pending")) == "----"
}

test "a reply that names people is recorded for them" {
  expect recorded(each("Sam and Jo only", "Sam, Jo: yes; others no", "adults yes, kids no"))
    == "yynn"
  expect recorded("Sam Lee is coming; Jo not coming") == "yn--"
}

test "anything else is asked about" {
  text = each(
    "yes",
    "5",
    "x",
    "maybe",
    "Sam",
    "Max yes",
    "Sam yes, Sam no",
    "Sam yes, Jo",
    "yes to dinner",
    "child yes",
    ", ,",
  )
  expect recorded(text) == "ask"
}

fn together(cells: [Text]) -> Reply {
  read_cells(cells, ["Sam", "Jo"].map(given => Member { name: Name { given, surname: "Lee" } }))
}

test "a 0 declines, unless it's beside an empty cell" {
  expect together(["0"]) == :zero and together(["0", "0"]) == :zero
  expect together(["0", ""]) == :awaited and together(["", "0"]) == :awaited
}

test "cells in words agree if they say the same of each person" {
  expect together(["Jo no, Sam yes", "Sam only"]) is :by_name(_)
  expect together(["Jo only", "Sam only"]) == :unclear
  expect together(["yes", "all"]) == :everyone and together(["yes", "coming"]) == :accepted
}

test "someone who is named twice is one person" {
  expect together(["Sam and Sam Lee yes", "2"]) == :unclear
}

test "a third reply column has to agree too" {
  expect together(["yes", "yes", "1"]) == :count(1) and together(["yes", "2", "all"]) == :everyone
  expect together(["all", "2", each("1", "no", "Sam only")]) == :unclear
}

test "“yes, 0” doesn't decline" { expect recorded("yes, 0") == "ask" }

test "a yes and a number mean the same in one cell as in two" {
  (yes, number) = (each("yes", "Y", "accepted", "confirmed", "✓"), each("0", "zero", "1", "2"))
  cell = each("{yes}, {number}", "{yes} ({number})", "{number} - {yes}")
  expect together([cell]) == together([yes, number])
}

expect ["0 coming", "0 attending", "0 people"].all(cell => together([cell]) == :zero)

// What follows someone in a reply. A yes or a no is for those who are joined to it by "and".
table After | text: Str        | attends: Bool? {
  joined    | " and "          | none
  comma     | ", "             | none
  comma_and | ", and "         | none
  yes       | " yes; "         | true
  coming    | " is coming, "   | true
  no        | " no, "          | false
  colon     | ": declined; "   | false
  apart     | ", not coming, " | false
}

test "a reply only declines for those whom no comma parts from its decline" {
  people: List<Text> = each<List<Text>>(["Sam", "Jo", "kids"], ["the children", "Sam Lee", "Jo"])
  afters = [each(After.all), each(After.all), each(After.all.filter(it => it.attends is not none))]
  text = [0, 1, 2].map(at => people[at] + afters[at].text).join("").trim_chars(ascii_set(",; "))

  var meant = Map<Text, Text>(), is_in_doubt = false
  for at, person in people {
    verdict = afters[at..].first_where(after => after.attends is not none) else panic("it has one")
    if afters[at] is :comma | :comma_and and verdict.attends == false { is_in_doubt = true }
    meant[person] = if verdict.attends == true { "y" } else { "n" }
  }

  marks = ["Sam", "Sam Lee", "Jo", "kids", "kids", "the children", "the children"].filter_map(
    person => meant.get(person)
  )
  expect recorded(text) == if is_in_doubt { "ask" } else { marks.join("") }
}
