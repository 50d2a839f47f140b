// These tests run the real main on lists whose questions have been answered.
import server/scenarios
import ./main {
  imported_names, imported_replies, lapsed_answers, meanwhile_of, one_list, output, printed, run_on,
  save_answers, with_tool,
}

test "names, numbers, replies and an address can be typed together" with scenarios {
  with_tool(() => {
    save_answers([
      ("Q29c80d889667b187", "Sam Lee"),
      ("Qe2728863174692cb", "Dr Jo Lee"),
      ("Q449699d656419dc9", "12 Elm St, Leeds"),
      ("Q9323ec2c1b7406b7", "Sam and Jo yes, others no"),
      ("Q7287853650a29511", "2"),
      ("Q69ecc8331b11780c", "all"),
      ("Q55414dd72ca78bc4", "0"),
    ])

    expect run_on([
      (
        "list.csv",
        [
          "Guests,Events,Address,Reply",
          "Sam and Jo plus two children,dinner only,,2",
          "Ann Wu and kids,all,\"9 Hill Rd, York\",2",
          "Bob Fox and family,all,\"4 Mill Lane, Ripon\",",
        ],
      ),
    ]) == printed(3, [(2, 2), (4, 4)])
    expect imported_names() == ["Sam Lee d", "Dr Jo Lee d", "Ann Wu cd", "Bob Fox cd"]
    expect imported_replies() == "yynn yyy -"
    expect output("labels.csv").contains("2 children,\"12 Elm St, Leeds\",\n")
  })
}

test "a typed name or address can reveal overlap" with scenarios {
  with_tool(() => {
    save_answers([
      ("Qbbb88f0d192f169c", "Edna Fox"),
      ("Qc96a974d137b7982", "4 Mill Lane, Ripon"),
      ("Q6fba5330fcc4f723", "27 Quay St, Hull"),
    ])

    expect run_on([
      ("bride.csv", ["Guests,Events,Address,Reply", "Grandma,all,,", "Tom Ray,dinner only,,"]),
      (
        "groom.csv",
        [
          "Guests,Events,Address,Reply",
          "Edna Fox,all,\"4 Mill Lane, Ripon\",",
          "Kim Ray,all,\"27 Quay St, Hull\",",
        ],
      ),
    ]) == printed(2, [(2, 0), (3, 0)], parties: 3)
    expect imported_names() == ["Edna Fox cd", "Tom Ray d", "Kim Ray cd"]
    expect output("labels.csv").contains("Tom and Kim Ray")
  })
}

test "typed events are for one guest" with scenarios {
  with_tool(() => {
    save_answers([
      ("Qca636e5e48cdb1fd", "all"),
      ("Q91bb1cce8f361404", "dinner only"),
      ("Q8dbed337ce66a9e7", "ceremony"),
    ])

    expect run_on([
      (
        "bride.csv",
        [
          "Guests,Events,Address,Reply",
          "Sam and Jo Lee,all,\"12 Elm St, Leeds\",",
          "Bob and Kim Fox,,\"4 Mill Lane, Ripon\",",
        ],
      ),
      (
        "groom.csv",
        ["Guests,Events,Address,Reply", "Sam and Jo Lee,dinner only,\"12 Elm St, Leeds\","],
      ),
    ]) == printed(2, [(2, 0), (2, 0)], [(1, "events")], parties: 3)
    expect imported_names() == ["Sam Lee cd", "Jo Lee d", "Bob Fox c"]
  })
}

test "held rows can be answered, and stay so in a new copy of the list" with scenarios {
  with_tool(() => {
    save_answers([
      ("Q0e6df7a539597fad", "Raj and Mina Patel + 1"),
      ("Qf5d3e73d2ba2f8ce", "Kofi Mbeki, dinner only"),
      ("Q98883e757fd1472e", "Wendy Hoffman"),
      ("Q6439fdf663fe81dc", "3"),
    ])

    expect run_on([
      (
        "list.csv",
        [
          "Guests,Events,Address,Reply",
          "The Patels,all,\"7 Park Row, Leeds\",",
          "Kofi Mbeki,TBC,\"19 Fen Rd, Ely\",yes",
          "\"Hoffman, Wendy\",all,,no",
          "Ann Wu and kids,dinner only,\"9 Hill Rd, York\",",
        ],
      ),
    ]) == printed(4, [(3, 1), (5, 4)], [(1, "address")])
    expect imported_replies() == "--- y n ----"

    expect run_on([
      (
        "list.csv",
        [
          "Guests,Events,Address,Reply",
          "Ann Wu and kids,dinner only,\"9 Hill Rd, York\",no",
          "Tom Ray,all,\"27 Quay St, Hull\",",
          "\"Hoffman, Wendy\",all,,yes",
          "Kofi Mbeki,reserve,\"19 Fen Rd, Ely\",yes",
          "The Patels,all,\"7 Park Row, Leeds\",all",
        ],
      ),
    ]) == printed(4, [(4, 1), (5, 4)], [(1, "row held back"), (1, "address")])
    expect imported_replies() == "nnnn - y yyy"
    expect lapsed_answers() == ["Kofi Mbeki, dinner only"]
  })
}

test "facts count together with a yes, a no and an ok" with scenarios {
  with_tool(() => {
    save_answers([
      ("Qba15d9ce2b45e2e0", "no"),
      ("Q7ac4ffd8540efa57", "Sam Lee"),
      ("Q18d64418106a4787", "yes"),
      ("Q86a78f8505ce851e", "all"),
      ("Q2496abb7b74e79f1", "Jim Moss"),
      ("Q180da7d6aa3e6633", "ok"),
    ])

    expect run_on([
      (
        "bride.csv",
        [
          "Guests,Events,Address,Reply",
          "Sam,all,\"12 Elm St, Leeds\",",
          "Bob Fox,,\"4 Mill Lane, Ripon\",",
          "Uncle Jim,all,,",
        ],
      ),
      (
        "groom.csv",
        [
          "Guests,Events,Address,Reply",
          "Sam Lee,dinner only,\"12 Elm St, Leeds\",",
          "Robert Fox,dinner only,\"4 Mill Lane, Ripon\",",
        ],
      ),
    ]) == printed(3, [(2, 0), (4, 0)], [(1, "events")], parties: 4)
    expect imported_names() == ["Sam Lee cd", "Sam Lee d", "Robert Fox d", "Jim Moss cd"]
    expect meanwhile_of("give Robert Fox") == "Invited to dinner." and lapsed_answers() == []
  })
}

test "a smaller number counts for places that were typed" with scenarios {
  with_tool(() => {
    save_answers([("Q43e85ce355106fa2/count/0/bb063d/8d128a.9e340c8da620.6b86b273.child", "2")])
    expect run_on(one_list(["Ann Wu and kids,all,\"9 Hill Rd, York\",1"]))
      == printed(1, [(1, 2), (1, 2)])
    expect imported_replies() == "ynn"
  })
}

test "a surname that held back a .txt line can be typed in square brackets" with scenarios {
  with_tool(() => {
    save_answers([
      (
        "Q5e3acec5c9553734/held_row/0/66a5e5/18b7cb.5d18699bc4a5.e3b0c442",
        "[Ann Day], evening only",
      ),
    ])
    _ = run_on([("a.txt", ["Ann Day, evening only"])], events: "day,evening")
    expect imported_names() == ["Ann Day e"] and lapsed_answers() == []
  })
}

test "answers that can't be used leave their questions open" with scenarios {
  with_tool(() => {
    save_answers([
      ("Qff4569ec7dc57b8b", "Edna and Jim Moss"),
      ("Q3e3a54b5b6dbd49d", "ask Mum"),
      ("Q1f6fb52ba1a0353c", "a few"),
      ("Qc029c0063064ea30", "brunch"),
      ("Qe508642baca0365e", "yes"),
      ("Q0e6df7a539597fad", "The Patel family"),
    ])

    expect run_on([
      (
        "list.csv",
        [
          "Guests,Events,Address,Reply",
          "Grandma,all,,",
          "Ann Wu and kids,all,\"9 Hill Rd, York\",",
          "Bob Fox,,\"4 Mill Lane, Ripon\",",
          "Sam and Jo Lee,dinner only,\"12 Elm St, Leeds\",1",
          "The Patels,all,\"7 Park Row, Leeds\",",
        ],
      ),
    ])
      == printed(
        3,
        [(2, 0), (4, 0)],
        [
          (1, "row held back"),
          (1, "events"),
          (1, "companions"),
          (1, "reply"),
          (1, "name"),
          (1, "address"),
        ],
      )

    expect output("questions.csv").count("Your answer wasn't used.") == 6
  })
}

test "a typed decline that may take in those before its comma is kept, but not used"
    with scenarios {
  with_tool(() => {
    typed = "Sam and Jo, kids not coming"
    id = "Q9688f6cff718a151/whose_reply/0/27cde7/8d128a.6a6af072b039.d4735e3a"
    save_answers([(id, typed)])
    ran = run_on(one_list(["Sam and Jo Lee plus two children,all,\"12 Elm St, Leeds\",2"]))
    expect imported_replies() == "----" and ran == printed(1, [(2, 2), (2, 2)], [(1, "reply")])
    expect output("questions.csv").contains(typed) and lapsed_answers() == []
    expect meanwhile_of("Whom is the reply").starts_with("Your answer wasn't used. ")
  })
}
