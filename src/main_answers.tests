// These tests run the real main, type answers beside its questions, and run it again.
import server/scenarios { write_file }
import ./helpers
import ./main {
  Files, asked, imported_names, imported_replies, lapsed_answers, meanwhile_of, one_list, output,
  printed, run_on, with_tool,
}

// Each of `answers` is some words from a question, and what the couple types beside it.
// saved_ids.tests gives the same answers under the Ids that earlier versions saved.
pub data Session { lists: Files, answers: List<(Text, Text)>, events: Text = "ceremony,dinner" }

pub fn Session.run(self) -> scenarios.CommandResult { run_on(@lists, events: @events) }

// Returns the second run.
pub fn Session.play(self) -> scenarios.CommandResult {
  _ = @run()
  var lines = asked()
  for (fragment, answer) in @answers {
    at = helpers.find_question(lines, fragment)
    lines[at].answer = answer
  }

  write_file("out/questions.csv", helpers.questions_file(lines))
  @run()
}

fn two_lists(bride: [Text], groom: [Text]) -> Files {
  headings = "Guests,Events,Address,Reply"
  [("bride.csv", [headings] + bride), ("groom.csv", [headings] + groom)]
}

pub const several_facts = Session {
  lists: one_list([
    "Sam and Jo plus two children,dinner only,,2",
    "Ann Wu and kids,all,\"9 Hill Rd, York\",2",
    "Bob Fox and family,all,\"4 Mill Lane, Ripon\",",
  ]),
  answers: [
    ("full name of “Sam”", "Sam Lee"),
    ("full name of “Jo”", "Dr Jo Lee"),
    ("address for Sam and Jo", "12 Elm St, Leeds"),
    ("reply “2” for, in a household of 4", "Sam and Jo yes, others no"),
    ("How many children", "2"),
    ("reply “2” for, in a household whose size is in question", "all"),
    ("How many guests", "0"),
  ],
}

test "names, numbers, replies and an address can be typed together" with scenarios {
  with_tool(() => {
    expect several_facts.play() == printed(3, [(2, 2), (4, 4)])
    expect imported_names() == ["Sam Lee d", "Dr Jo Lee d", "Ann Wu cd", "Bob Fox cd"]
    expect imported_replies() == "yynn yyy -"
    expect output("labels.csv").contains("2 children,\"12 Elm St, Leeds\",\n")
  })
}

pub const hidden_overlap = Session {
  lists: two_lists(
    ["Grandma,all,,", "Tom Ray,dinner only,,"],
    ["Edna Fox,all,\"4 Mill Lane, Ripon\",", "Kim Ray,all,\"27 Quay St, Hull\","],
  ),
  answers: [
    ("full name of “Grandma”", "Edna Fox"),
    ("address for Grandma", "4 Mill Lane, Ripon"),
    ("address for Tom Ray", "27 Quay St, Hull"),
  ],
}

test "a typed name or address can reveal overlap" with scenarios {
  with_tool(() => {
    expect hidden_overlap.play() == printed(2, [(2, 0), (3, 0)], parties: 3)
    expect imported_names() == ["Edna Fox cd", "Tom Ray d", "Kim Ray cd"]
    expect output("labels.csv").contains("Tom and Kim Ray")
  })
}

pub const own_events = Session {
  lists: two_lists(
    ["Sam and Jo Lee,all,\"12 Elm St, Leeds\",", "Bob and Kim Fox,,\"4 Mill Lane, Ripon\","],
    ["Sam and Jo Lee,dinner only,\"12 Elm St, Leeds\","],
  ),
  answers: [
    ("give Sam Lee different events", "all"),
    ("give Jo Lee different events", "dinner only"),
    ("Bob Fox has no events", "ceremony"),
  ],
}

test "typed events are for one guest" with scenarios {
  with_tool(() => {
    expect own_events.play() == printed(2, [(2, 0), (2, 0)], [(1, "events")], parties: 3)
    expect imported_names() == ["Sam Lee cd", "Jo Lee d", "Bob Fox c"]
  })
}

pub const held_rows = Session {
  lists: one_list([
    "The Patels,all,\"7 Park Row, Leeds\",",
    "Kofi Mbeki,TBC,\"19 Fen Rd, Ely\",yes",
    "\"Hoffman, Wendy\",all,,no",
    "Ann Wu and kids,dinner only,\"9 Hill Rd, York\",",
  ]),
  answers: [
    ("“The Patels” doesn't read as a name", "Raj and Mina Patel + 1"),
    ("Which events does “TBC” mean", "Kofi Mbeki, dinner only"),
    ("Are “Hoffman” and “Wendy” one guest or two", "Wendy Hoffman"),
    ("How many children", "3"),
  ],
}

test "held rows can be answered, and stay so in a new copy of the list" with scenarios {
  with_tool(() => {
    expect held_rows.play() == printed(4, [(3, 1), (5, 4)], [(1, "address")])
    expect imported_replies() == "--- y n ----"

    ran = run_on(one_list([
      "Ann Wu and kids,dinner only,\"9 Hill Rd, York\",no",
      "Tom Ray,all,\"27 Quay St, Hull\",",
      "\"Hoffman, Wendy\",all,,yes",
      "Kofi Mbeki,reserve,\"19 Fen Rd, Ely\",yes",
      "The Patels,all,\"7 Park Row, Leeds\",all",
    ]))

    expect ran == printed(4, [(4, 1), (5, 4)], [(1, "row held back"), (1, "address")])
    expect imported_replies() == "nnnn - y yyy"
    expect lapsed_answers() == ["Kofi Mbeki, dinner only"]
  })
}

pub const facts_and_verdicts = Session {
  lists: two_lists(
    ["Sam,all,\"12 Elm St, Leeds\",", "Bob Fox,,\"4 Mill Lane, Ripon\",", "Uncle Jim,all,,"],
    ["Sam Lee,dinner only,\"12 Elm St, Leeds\",", "Robert Fox,dinner only,\"4 Mill Lane, Ripon\","],
  ),
  answers: [
    ("Are “Sam” and “Sam Lee”", "no"),
    ("full name of “Sam”", "Sam Lee"),
    ("Are “Bob Fox” and “Robert Fox”", "yes"),
    ("Bob Fox has no events", "all"),
    ("full name of “Uncle Jim”", "Jim Moss"),
    ("address for Uncle Jim", "ok"),
  ],
}

test "facts count together with a yes, a no and an ok" with scenarios {
  with_tool(() => {
    expect facts_and_verdicts.play() == printed(3, [(2, 0), (4, 0)], [(1, "events")], parties: 4)
    expect imported_names() == ["Sam Lee cd", "Sam Lee d", "Robert Fox d", "Jim Moss cd"]
    expect meanwhile_of("give Robert Fox") == "Invited to dinner." and lapsed_answers() == []
  })
}

pub const counted_children = Session {
  lists: one_list(["Ann Wu and kids,all,\"9 Hill Rd, York\",1"]),
  answers: [("How many children", "2")],
}

test "a smaller number counts for places that were typed" with scenarios {
  with_tool(() => {
    expect counted_children.play() == printed(1, [(1, 2), (1, 2)]) and imported_replies() == "ynn"
  })
}

pub const bracketed_surname = Session {
  lists: [("a.txt", ["Ann Day, evening only"])],
  answers: [("a surname or an event", "[Ann Day], evening only")],
  events: "day,evening",
}

test "a surname that held back a .txt line can be typed in square brackets" with scenarios {
  with_tool(() => {
    _ = bracketed_surname.play()
    expect imported_names() == ["Ann Day e"] and lapsed_answers() == []
  })
}

pub const unusable = Session {
  lists: one_list([
    "Grandma,all,,",
    "Ann Wu and kids,all,\"9 Hill Rd, York\",",
    "Bob Fox,,\"4 Mill Lane, Ripon\",",
    "Sam and Jo Lee,dinner only,\"12 Elm St, Leeds\",1",
    "The Patels,all,\"7 Park Row, Leeds\",",
  ]),
  answers: [
    ("full name of “Grandma”", "Edna and Jim Moss"),
    ("address for Grandma", "ask Mum"),
    ("How many children", "a few"),
    ("Bob Fox has no events", "brunch"),
    ("Whom is the reply “1” for", "yes"),
    ("“The Patels” doesn't read as a name", "The Patel family"),
  ],
}

test "answers that can't be used leave their questions open" with scenarios {
  with_tool(() => {
    topics: List<Str> = ["row held back", "events", "companions", "reply", "name", "address"]
    expect unusable.play() == printed(3, [(2, 0), (4, 0)], topics.map(topic => (1, topic)))
    expect output("questions.csv").count("Your answer wasn't used.") == 6
  })
}

pub const doubtful_decline = Session {
  lists: one_list(["Sam and Jo Lee plus two children,all,\"12 Elm St, Leeds\",2"]),
  answers: [("Whom is the reply", "Sam and Jo, kids not coming")],
}

test "a typed decline that may take in those before its comma is kept, but not used"
    with scenarios {
  with_tool(() => {
    expect doubtful_decline.play() == printed(1, [(2, 2), (2, 2)], [(1, "reply")])
    expect imported_replies() == "----" and lapsed_answers() == []
    expect output("questions.csv").contains("Sam and Jo, kids not coming")
    expect meanwhile_of("Whom is the reply").starts_with("Your answer wasn't used. ")
  })
}
