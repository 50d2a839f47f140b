import ./helpers
import ./questions { Topic }

data Outcome { plan: Plan, questions: Questions }

fn wedding() -> Events { Events("ceremony, dinner", [], "all") }

// Each row is "guests|events|address|reply", and is in a list of its own. Each of `answers` is some
// words from a question, and what the couple types beside it before they run the command again.
fn planned(rows: [Str], answers: [(Str, Str)] = []) -> Outcome {
  sheets = List.filled_by(rows.size, at => {
    sheet.read("{at}.csv", "Guests|Events|Address|Reply\n{rows[at]}".replace("|", "\t"), wedding())
  })

  var first = Questions.none_answered(), file = "Id,Answer\n"
  _ = make(sheets, wedding(), edit first)
  for (fragment, answer) in answers {
    [question] = first.asked.values().filter(asked => asked.text.contains(fragment))
      else panic("one question should have: {fragment}")
    file += "{question.id},{answer}\n"
  }

  var second = Questions.with_answers(file)
  Outcome { plan: make(sheets, wedding(), edit second), questions: second }
}

// Shows each party's members and events.
fn Outcome.parties(self) -> List<Text> {
  @plan.parties.map(party => {
    members = party.members.map(member => {
      person = @plan.people[member.person]
      person.name?.full() else "({person.kind.one})"
    })

    "{members.join(", ")}: {wedding().describe(party.events)}"
  })
}

fn Outcome.open(self, topic: Topic) -> Int { @questions.open_count([topic]) }

test "a name at the same address is one guest, and can be answered otherwise" {
  rows = ["Sam Lee|dinner|12 Elm St, Leeds", "sam lee|dinner|12 Elm Street Leeds"]
  expect planned(rows).parties() == ["Sam Lee: dinner"]
  expect planned(rows).questions.open_count() == 0
  expect planned(rows, [("same person", "no")]).parties() == ["Sam Lee, sam lee: dinner"]
}

test "a couple on both lists is counted once" {
  outcome = planned(["Sam and Jo Lee|dinner|12 Elm St", "Jo Lee and Sam Lee|dinner"])
  expect outcome.parties() == ["Sam Lee, Jo Lee: dinner"]
  expect outcome.plan.labels.map(label => label.address) == ["12 Elm St"]
}

test "namesakes keep their own events until the couple says that they're one" {
  rows = ["Bob Lee|ceremony", each("Robert Lee|dinner", "Robert Lee|dinner|3 Oak Rd")]
  expect planned(rows).parties() == ["Bob Lee: ceremony", "Robert Lee: dinner"]
  expect planned(rows).open(:same_person) == 1
  expect planned(rows, [("same person", "no")]).open(:same_person) == 0

  merged = planned(rows, [("same person", "Yes")])
  expect merged.parties() == ["Robert Lee: ceremony and dinner"] and merged.open(:events) == 1
}

test "a name alone, or one at two addresses, isn't merged" {
  expect planned(["Sam Lee", "Sam Lee"]).parties().size == 2
  couple = "Sam and Jo Lee|all"
  expect planned(["{couple}|12 Elm St", couple, "{couple}|3 Oak Rd"]).parties().size == 3
}

test "a father and son in one row stay two people" {
  outcome = planned(["Sam Lee and Sam Lee|all|12 Elm St", "Sam Lee|dinner|12 Elm St"])
  expect outcome.parties() == ["Sam Lee, Sam Lee: ceremony and dinner", "Sam Lee: dinner"]
  expect outcome.open(:same_person) == 2
}

test "a first name is asked about only if something else connects the rows" {
  expect planned(["Jo Lee", "Jo Ray"]).open(:same_person) == 0
  expect planned(["Sam and Jo Lee", "Sam Lee and Jo Ray"]).open(:same_person) == 2
  expect planned(["Jo||12 Elm St", "Jo Ray||3 Oak Rd"]).open(:same_person) == 0
  expect planned(["Jo", "Jo Ray||3 Oak Rd"]).open(:same_person) == 1
}

test "an overlap doesn't spread one member's events to the others" {
  outcome = planned(["Sam and Jo Lee|dinner|12 Elm St", "Sam and Max Lee|ceremony|12 Elm St"])
  expect outcome.parties()
    == ["Sam Lee: ceremony and dinner", "Jo Lee: dinner", "Max Lee: ceremony"]
  expect outcome.plan.labels.map(label => label.addressee) == ["Sam, Jo and Max Lee"]
}

test "“dinner only” isn't widened by the other list" {
  outcome = planned(["Sam Lee|dinner only|12 Elm St", "Sam Lee|{each("all", "")}|12 Elm St"])
  expect outcome.parties() == ["Sam Lee: dinner"] and outcome.open(:events) == 1
}

test "rows at one address share a label, unless the couple says not" {
  rows = ["Sam Lee|all|12 Elm St", "Jo Ray|dinner|12 Elm St"]
  expect planned(rows).plan.labels.size == 1
  expect planned(rows, [("one household", "no")]).plan.labels.size == 2
  expect planned(["Sam Lee|all|London", "Jo Ray|all|London"]).plan.labels.size == 2
}

test "a household with two addresses has one label, which is marked" {
  outcome = planned(["Sam Lee||12 Elm St", "Sam Lee||3 Oak Rd"], [("same person", "yes")])
  expect outcome.plan.labels.map(label => label.is_address_doubtful) == [true]
  expect outcome.open(:address) == 1
}

test "answers that can't both be right leave a question open" {
  outcome =
    planned(["Sam and Jo Lee", "Mx Lee"], [("“Sam Lee” and", "yes"), ("“Jo Lee” and", "yes")])
  expect outcome.parties() == ["Sam Lee, Jo Lee: ceremony and dinner"]
  expect outcome.open(:same_person) == 1
}

test "the same children on both lists are counted once" {
  outcome = planned(["Sam and Jo Lee plus two children|dinner", "Jo and Sam Lee + 2 kids|dinner"])
  expect outcome.parties() == ["Sam Lee, Jo Lee, (child), (child): dinner"]
  expect outcome.open(:same_places) + outcome.open(:companions) == 0
}

test "different numbers of children don't add up, and are asked about" {
  outcome = planned(["Sam Lee + baby|dinner|12 Elm St", "Sam Lee + 2 kids|dinner|12 Elm St"])
  expect outcome.parties() == ["Sam Lee, (child), (child): dinner"]
  expect outcome.open(:companions) == 1
}

test "a place only becomes a named guest when the couple says so" {
  rows = ["Sam Lee + 2 kids|dinner|12 Elm St", "Sam, Jo and Max Lee|dinner|12 Elm St"]
  expect planned(rows).parties() == ["Sam Lee, (child), (child), Jo Lee, Max Lee: dinner"]
  expect planned(rows).open(:same_places) == 2

  answered = planned(rows, [("Is Max Lee", "yes"), ("Is Jo Lee", "no")])
  expect answered.parties() == ["Sam Lee, Max Lee, (child), Jo Lee: dinner"]
  expect answered.questions.open_count() == 0
}

test "two named guests can't fill one place" {
  rows = ["Sam Lee + 1|dinner|12 Elm St", "Jo Ray|dinner|12 Elm St", "Pat Fox|dinner|12 Elm St"]
  outcome = planned(rows, [("Is Jo Ray", "yes"), ("Is Pat Fox", "yes")])
  expect outcome.parties() == ["Sam Lee, Jo Ray, Pat Fox: dinner"]
  expect outcome.open(:same_places) == 1
}

test "housemates keep their own companions" {
  outcome = planned(["Sam Lee + 1|dinner|12 Elm St", "Jo Ray + 1|dinner|12 Elm St"])
  expect outcome.parties() == ["Sam Lee, (guest), Jo Ray, (guest): dinner"]
}

test "companions who are uncounted, ruled out elsewhere or in a party alone are asked about" {
  expect planned(["Sam Lee and kids"]).open(:companions) == 1
  expect planned(["Sam Lee + baby||12 Elm St", "Sam Lee, no kids||12 Elm St"]).open(:companions)
    == 1
  expect planned(["Sam Lee + baby|all; baby ceremony only"]).open(:companions) == 1
}

fn Outcome.replies(self) -> Text { helpers.marks_in(@plan) }

test "a reply for two is recorded for a household of two" {
  outcome = planned(["Sam and Jo Lee|||2", "Sam and Jo Lee"])
  expect outcome.replies() == "yy" and outcome.open(:reply) == 0
}

test "a reply for two isn't recorded if the household is, or may be, four" {
  other = each(
    "Sam and Jo Lee plus two children",
    "Sam and Jo Lee and kids",
    "Sam and Jo Lee + 2 kids?",
    "Sam and Jo plus two children",
    "Max and Ella Lee||12 Elm St",
    "The Lee children||12 Elm St",
    "Sam, Jo, Max and Ella Lee|||yes",
  )

  outcome = planned(["Sam and Jo Lee||12 Elm St|2", other])
  expect outcome.plan.attends.is_empty() and outcome.open(:reply) > 0
}

test "a smaller number is for the row's one named guest and their first places" {
  (guests, reply, marks) = each(
    ("Tom Ray + 1", "1", "yn"),
    ("Tom Ray + 3", "yes, for three", "yyyn"),
    ("Tom Ray and son and daughter", "2", "yyn"),
    ("Three children and Tom Ray", "1", "nnny"),
    ("Three children and Tom Ray", "2", "ynny"),
  )

  outcome = planned(["{guests}|||{reply}"])
  expect outcome.replies() == marks and outcome.open(:reply) == 0
}

test "a smaller number is asked about if the row names a second guest" {
  outcome = planned(["{each("Tom and Sue Ray + 1", "Tom Ray and son Max + 1")}|||{each(1, 2)}"])
  expect outcome.replies() == "---" and outcome.open(:reply) == 1
}

test "a smaller number never chooses between places that differ, but a 1 needn't" {
  row = each(
    "Tom Ray + 1 and two children|all",
    "Tom Ray + baby and two boys|all; baby ceremony only",
    "Tom Ray + 3 and kids|all",
  )

  (two, one) = (planned(["{row}||2"]), planned(["{row}||1"]))
  expect two.replies() == "----" and two.open(:reply) == 1
  expect one.replies() == "ynnn" and one.open(:reply) == 0
}

test "a smaller number never decides for a place that another row names" {
  row = "Tom Ray + 3||1 Elm St|{each(1, 2)}"
  outcome = planned([row, "Tom and Sue Ray||1 Elm St"], [("Is Sue Ray", "yes")])
  expect outcome.replies() == "----" and outcome.open(:reply) == 1
}

test "a smaller number isn't recorded if it may be for a named guest outside its row" {
  other = each("Kim Ray||1 Elm St", "Tom and Kim Ray", "Kim Ray (maybe)||1 Elm St")
  outcome = planned(["Tom Ray + 2||1 Elm St|{each(1, 2)}", other])
  expect outcome.plan.attends.is_empty() and outcome.open(:reply) == 1
}

test "a smaller number is recorded though another list gives its guest more places" {
  (reply, marks) = each(("", "yyn-"), ("2", "yynn"))
  outcome = planned(["Tom Ray + 2||1 Elm St|2", "Tom Ray + 3|all|1 Elm St|{reply}"])
  expect outcome.replies() == marks and outcome.open(:reply) == 0
}

test "a smaller number isn't taken for a guest who is left out while their children are invited" {
  outcome = planned(["Tom Ray + 2 kids|all; Tom not invited||1"])
  expect outcome.replies() == "---" and outcome.open(:reply) == 1
}

test "only those whom another row disagrees about are held back from a smaller number" {
  (other, marks) = each(
    ("Tom Ray + 2||1 Elm St|1", "y-n"),
    ("Tom Ray + 2||1 Elm St|all", "yy-"),
    ("Tom Ray||1 Elm St|no", "-yn"),
  )

  outcome = planned(["Tom Ray + 2||1 Elm St|2", other])
  expect outcome.replies() == marks and outcome.open(:reply) == 1
}

test "a plain yes is for the people in its own row" {
  expect planned(["Sam and Jo Lee|||yes", "Sam and Jo Lee + baby"]).replies() == "yy-"
  expect planned(["Sam Lee + 1|||yes"]).replies() == "--"
}

test "replies that disagree are asked about" {
  outcome = planned(["Sam and Jo Lee|||yes", "Sam and Jo Lee|||Sam only"])
  expect outcome.replies() == "y-" and outcome.open(:reply) == 1
}

test "a reply to dinner isn't taken for a reply to the ceremony" {
  outcome = planned(["Sam Lee|dinner|12 Elm St|no", "Sam Lee|all|12 Elm St"])
  expect outcome.replies() == "-" and outcome.open(:reply) == 1
}

test "a place is listed with its host's name as that's imported" {
  outcome = planned(["Bob Fox + 1", "Robert Fox"], [("same person", "yes")])
  expect outcome.plan.people.values().map(person => person.host) == ["Robert Fox", "Robert Fox"]
}

test "a yes that a note holds back isn't recorded from the other list's plain yes" {
  sheets = [("a.csv", "only Sam coming"), ("b.csv", "")].map(((name, note)) => {
    sheet.read(name, "Guests,Reply,Notes\nSam and Jo Lee,yes,{note}", wedding())
  })

  var asked = Questions.none_answered()
  expect make(sheets, wedding(), edit asked).attends.is_empty() and asked.open_count([:reply]) == 2
}

test "a reply for “the girls” isn't recorded for all three children" {
  outcome = planned(["Sam and Jo Lee + 3 kids|||Sam, Jo and the girls only"])
  expect outcome.replies() == "-----" and outcome.open(:reply) == 1
}

test "Mrs Lee and Miss Lee at one address aren't taken for one person" {
  outcome = planned(["Mr and Mrs Lee|all|12 Elm St", "Miss Lee|dinner only|12 Elm St"])
  expect outcome.parties() == ["Mr Lee, Mrs Lee: ceremony and dinner", "Miss Lee: dinner"]
}

test "two families in one town aren't one household" {
  rows = ["Sam Lee|all|Springfield, IL, 62701", "Jo Ray|all|Springfield, IL, 62701"]
  expect planned(rows).plan.labels.size == 2 and planned(rows).open(:address) == 2
}

test "a second address isn't dropped because it has no number" {
  outcome = planned(["Sam and Jo Lee||12 Elm St, Leeds", "Sam and Jo Lee||Rose Cottage, Otley"])
  expect outcome.plan.labels.map(label => label.is_address_doubtful) == [true]
  expect outcome.open(:address) == 1
}

test "a label is marked just when it leaves out something that a row's address says" {
  (other, is_on_label) = each(
    ("", true),
    ("Leeds", true),
    ("12 ELM STREET Leeds", true),
    ("Elm Street, Leeds", true),
    ("York", false),
    ("3 Oak Rd, Leeds", false),
    ("Dunroamin, Otley, LS21 1AA", false),
    ("moved, ask Mum", false),
  )

  (first, second) = ("Sam and Jo Lee||12 Elm St, Leeds", "Sam and Jo Lee||{other}")
  rows: List<Str> = if each(true, false) { [first, second] } else { [second, first] }
  is_two_homes = other.starts_with("3")
  outcome = if is_two_homes { planned(rows, [("“Sam Lee” and", "yes")]) } else { planned(rows) }
  expect outcome.plan.labels.map(label => label.is_address_doubtful) == [not is_on_label]
  expect outcome.open(:address) == if is_on_label { 0 } else { 1 }
}

test "a postcode on one list doesn't hide that a couple may be on both" {
  rows = ["Mr and Mrs Lee||12 Elm St, Leeds", "Sam and Jo Lee||12 Elm St, Leeds LS1 4AB"]
  expect planned(rows).open(:same_person) == 4
}

fn each_spelling() -> Str {
  each("", "Leeds", "12 Elm St", "12 Elm Street, Leeds", "Flat 2, 12 Elm St, Leeds LS1 4AB")
}

test "a half name is asked about however much of one address each row gives" {
  rows = ["{each("Mx Lee", "Sam")}||{each_spelling()}", "Sam Lee||{each_spelling()}"]
  expect planned(rows).open(:same_person) == 1
}

test "a no with a reason after it isn't passed over" {
  rows = ["Sam Lee|all|12 Elm St", "Jo Ray|all|12 Elm St"]
  expect planned(rows, [("one household", "No - separate flats")]).open(:same_household) == 1
}

test "an assumed match is open just when its answer isn't understood" {
  (rows, fragment, topic) = each<(List<Str>, Str, Topic)>(
    (["Sam Lee||12 Elm St", "Sam Lee||12 Elm St"], "same person", :same_person),
    (["Sam Lee||12 Elm St", "Jo Ray||12 Elm St"], "one household", :same_household),
    (["Sam Lee + 1||12 Elm St", "Sam Lee + 1||12 Elm St"], "same people", :same_places),
  )

  for answer in ["", "OK", "Yes", "no.", "different"] {
    expect planned(rows, [(fragment, answer)]).open(topic) == 0
  }

  for answer in ["nope", "No!", "not the same", "ask Mum", "?", "...", "x"] {
    expect planned(rows, [(fragment, answer)]).open(topic) == 1
  }
}

// Returns each question and the rows that it quotes, by its id.
fn asked_of(lists: [(Str, Str)]) -> Map<Text, Text> {
  var asked = Questions.none_answered()
  _ = make(lists.map(((name, text)) => sheet.read(name, text, wedding())), wedding(), edit asked)
  Map.of_pairs(asked.asked.map((id, question) => {
    (copy id, question.rows.lines().map(line => copy (line.cut(':').1 else "")).sorted().join(""))
  }))
}

test "sorting a list doesn't give one John Smith's answer to the other" {
  other = ("b.txt", "John Smith, all")
  expect asked_of([("a.txt", "John Smith, ceremony\nJohn Smith, dinner"), other])
    == asked_of([("a.txt", "John Smith, dinner\nJohn Smith, ceremony"), other])
}

test "two lists with one file name each have their own questions" {
  list = "Name,Extras\nSam Lee or Jo,2"
  expect asked_of([("bride/guests.csv", list), ("groom/guests.csv", list)]).size == 4
}

test "a guest whose default is stopped is asked about as one who has no events" {
  lists = [
    ("a.csv", "Guests,Address,Evening only\nAnn Wu,9 Hill Rd,x"),
    ("b.csv", "Guests,Address\nAnn Wu,9 Hill Rd"),
  ]

  var asked = Questions.none_answered()
  made = make(lists.map(((name, text)) => sheet.read(name, text, wedding())), wedding(), edit asked)
  [question] = asked.asked.values().filter(one => one.topic is :events) else panic("one question")
  expect made.parties.is_empty() and question.text.starts_with("Ann Wu has no events.")
}

fn Outcome.held_meanwhile(self) -> Text {
  [question] = @questions.asked.values().filter(asked => asked.topic is :held_row)
    else panic("one row is held back")
  question.meanwhile
}

test "a held row's question finds a guest by any of their rows' spellings" {
  outcome = planned(["Bob Fox (tbc)", "Bob Fox|dinner", "Robert Fox"], [("same person", "yes")])
  expect outcome.held_meanwhile()
    .ends_with("Robert Fox is imported from 1.csv row 2 and 2.csv row 2, and invited to dinner.")
}

test "a held row's question leaves out half names, and guests who aren't imported" {
  other = each("Sam", "Mr Lee", "Sam Lee|not invited", "Sam van der Lee")
  expect planned(["Mr Sam Lee (tbc)", other]).held_meanwhile() == "Nothing in this row is imported."
}
