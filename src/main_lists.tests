// These tests run the real main on lists that are hard to read.
import server/scenarios
import ./main {
  Files, answer_ok_to_all, imported_names, imported_replies, meanwhile_of, output, printed, run_on,
  with_tool,
}

// Titles and columns

test "a title isn't taken for the headings below it" with scenarios {
  with_tool(() => {
    headings = "Name,Events,Address"
    lists: Files = [
      (
        "bride.csv",
        [
          "Guests,120,",
          headings,
          "Sam Lee,dinner only,\"12 Elm St, Leeds\"",
          "Tom Ray,not invited,\"27 Quay St, Hull\"",
        ],
      ),
      (
        "groom.csv",
        ["Guests,,", "Updated 3 May,,", headings, "Bob Fox,ceremony only,\"4 Mill Lane, Ripon\""],
      ),
    ]

    expect run_on(lists, "--default all", "ceremony,dinner,party") == printed(
      2,
      [(1, 0), (1, 0), (0, 0)],
      [(3, "list"), (1, "events")],
      events: "ceremony,dinner,party",
    )

    expect imported_names() == ["Sam Lee d", "Bob Fox c"]
  })
}

test "a row that says “Family” or “Guest” isn't taken for the headings" with scenarios {
  with_tool(() => {
    lines: List<Text> = ["Name,Group,Seating", "Sam Lee,Family,Dinner", "Ann Wu,Guest,Dinner"]
    expect run_on([("list.csv", lines)], "--default all")
      == printed(2, [(2, 0), (2, 0)], [(2, "list"), (2, "address")])
  })
}

test "a “#” column that has a number twice is asked about" with scenarios {
  with_tool(() => {
    ran = run_on([
      (
        "bride.csv",
        [
          "Guests,#,Events,Address",
          "Ann Wu,2,dinner only,9 Hill Rd",
          "Bob and Kim Fox,2,dinner only,4 Mill Lane",
        ],
      ),
      (
        "groom.csv",
        [
          "#,Guests,Events,Address",
          "2,Tom Ray,dinner only,27 Quay St",
          "1,Priya Patel,dinner only,12 Elm St",
        ],
      ),
    ])

    expect ran == printed(4, [(0, 0), (5, 0)], [(1, "list")])
    expect output("questions.csv").contains("bride.csv: column “#”")
  })
}

test "an unticked checkbox under an event doesn't hold its row back" with scenarios {
  with_tool(() => {
    lines: List<Text> = [
      "Guests,All day,Evening,Address,RSVP",
      "Ann Wu,TRUE,FALSE,9 Hill Rd,FALSE",
      "Bob Fox,FALSE,TRUE,4 Mill Lane,TRUE",
    ]

    meanings = "--means 'all day=ceremony, dinner' --means evening=dinner"
    expect run_on([("list.csv", lines)], meanings) == printed(2, [(1, 0), (2, 0)])
    expect imported_replies() == "- y"
  })
}

test "--default doesn't override a column headed “Evening only”" with scenarios {
  with_tool(() => {
    lists: Files = [
      ("bride.csv", ["Guests,Evening only,Address", "Ann Wu,x,9 Hill Rd", "Tom Ray,,27 Quay St"]),
      ("groom.csv", ["Guests,Gift,Address", "Bob and Kim Fox,toaster,4 Mill Lane"]),
    ]

    expect run_on(lists, "--default all")
      == printed(1, [(2, 0), (2, 0)], [(2, "list"), (2, "events")])
    expect meanwhile_of("“Gift”") == "It isn't read."
    expect meanwhile_of("“Evening only”").contains("stops --default")
    expect meanwhile_of("“Evening only”").contains("Renaming a heading such as “Dinner choice”")

    imported = output("import.csv")
    answer_ok_to_all()
    expect run_on(lists, "--default all").exit_code == 0 and output("import.csv") == imported
  })
}

test "--default doesn't override a column headed “Dinner-only”" with scenarios {
  with_tool(() => {
    expect run_on(
      [
        ("bride.csv", ["Guests,Dinner-only,Address", "Ann Wu,x,\"9 Hill Rd, York\""]),
        ("groom.csv", ["Guests,Address", "Bob Fox,\"4 Mill Lane, Ripon\""]),
      ],
      "--default all",
    ) == printed(1, [(1, 0), (1, 0)], [(1, "list"), (1, "events")])
    expect imported_names() == ["Bob Fox cd"]
  })
}

// Rows that are held back

test "a held row's question names its guests whom another list has invited" with scenarios {
  with_tool(() => {
    lists: Files = [
      ("bride.csv", ["Guests,Events,Address", "Sam and Jo Lee (tbc),dinner only,12 Elm St"]),
      (
        "groom.csv",
        [
          "Guests,Events,Address",
          "Sam and Jo Lee,all,12 Elm St",
          "Sam Fox,dinner only,4 Mill Lane",
        ],
      ),
    ]

    expect run_on(lists) == printed(2, [(2, 0), (3, 0)], [(1, "row held back")])
    expect meanwhile_of("“tbc”")
      == "Nothing in this row is imported."
        + " But Sam Lee is imported from groom.csv row 2, and invited to ceremony and dinner."
        + " Jo Lee is imported from groom.csv row 2, and invited to ceremony and dinner."

    imported = output("import.csv")
    answer_ok_to_all()
    expect run_on(lists).exit_code == 0 and output("import.csv") == imported
  })
}

test "an event that's said of children or a plus one holds its row back" with scenarios {
  with_tool(() => {
    lines: List<Text> = [
      "Guests,Events,Address",
      "Sam and Jo Lee,\"all, no children except for the ceremony\",\"12 Elm St, Leeds\"",
      "Tom Ray,\"all, no plus one except for the party\",\"27 Quay St, Hull\"",
      "Bob and Kim Fox,no children for the ceremony,\"4 Mill Lane, Ripon\"",
      "Priya and Dev Patel,party; no kids for dinner,\"7 Park Row, Leeds\"",
      "Ann Wu,\"all, no children, except for the ceremony\",\"9 Hill Rd, York\"",
      "Kofi Mbeki,\"no children, dinner only\",\"19 Fen Rd, Ely\"",
      "Nina Ford,\"all except party, no children\",\"3 Low Rd, Bath\"",
      "Greta and Ivan Petrov,\"all, no children\",\"5 Kiln Way, Derby\"",
    ]

    expect run_on([("list.csv", lines)], events: "ceremony,dinner,party") == printed(
      3,
      [(3, 0), (4, 0), (2, 0)],
      [(5, "row held back")],
      events: "ceremony,dinner,party",
    )
  })
}

test "a surname that's also an event holds its row back" with scenarios {
  with_tool(() => {
    lines: List<Text> = [
      "Guests,Address",
      "\"Ann Day, evening only\",\"12 Elm St, Leeds\"",
      "\"Mary Jane Day, evening only\",\"27 Quay St, Hull\"",
      "\"kim day, evening only\",\"4 Mill Lane, Ripon\"",
      "\"[Oscar Day], evening only\",\"7 Park Row, Leeds\"",
      "Sam Lee Evening Only,\"9 Hill Rd, York\"",
      "Bob Fox day and evening,\"19 Fen Rd, Ely\"",
      "\"Tom Ray, evening only\",\"3 Low Rd, Bath\"",
    ]

    expect run_on([("list.csv", lines)], events: "day,evening")
      == printed(4, [(1, 0), (4, 0)], [(3, "row held back")], events: "day,evening")
  })
}

test "a surname that's also a --means word holds its row back" with scenarios {
  with_tool(() => {
    lines: List<Text> = [
      "Guests,Address",
      "\"Ann Day, party only\",\"12 Elm St, Leeds\"",
      "\"Sam Lee, day\",\"27 Quay St, Hull\"",
    ]

    ran = run_on([("list.csv", lines)], "--means day=ceremony,dinner", "ceremony,dinner,party")
    expect ran == printed(
      1,
      [(1, 0), (1, 0), (0, 0)],
      [(1, "row held back")],
      events: "ceremony,dinner,party",
    )
  })
}

test "a row that may count its companions twice is held back" with scenarios {
  with_tool(() => {
    lines: List<Text> = [
      "Guests,Children,Events,Address",
      "Sam and Jo Lee + 2,2,all,\"12 Elm St, Leeds\"",
      "Bob and Kim Fox + 2,Max and Ella Fox,all,\"27 Quay St, Hull\"",
      "Ann Wu plus one,1,all,\"4 Mill Lane, Ripon\"",
      "Tom Ray and guest (+1),,all,\"7 Park Row, Leeds\"",
      "Kofi Mbeki + 1,2,all,\"9 Hill Rd, York\"",
      "Nina Ford and guest,1,dinner only,\"19 Fen Rd, Ely\"",
      "Priya Patel (+1),0,all,\"3 Low Rd, Bath\"",
    ]

    expect run_on([("list.csv", lines)]) == printed(3, [(2, 4), (3, 6)], [(4, "row held back")])
  })
}

// Other shapes of list

test "a .txt list's default stops at a heading row" with scenarios {
  with_tool(() => {
    lines: List<Text> = [
      "Ann Wu",
      "Sam and Jo Lee plus two children, dinner only",
      "Evening only",
      "Tom Ray",
      "Bob Fox, ceremony",
    ]

    expect run_on([("list.txt", lines)], "--default all")
      == printed(3, [(2, 0), (3, 2)], [(1, "row held back"), (1, "events"), (3, "address")])
    expect imported_names() == ["Ann Wu cd", "Sam Lee d", "Jo Lee d", "Bob Fox c"]
  })
}

test "a list may have a title, semicolons, and a column for each part" with scenarios {
  with_tool(() => {
    lines: List<Text> = [
      "Guests",
      "First name;Last name;Partner;Ceremony;Dinner;Address;City;Postcode",
      "Sam;Lee;Jo Ray;x;x;12 Elm St;Leeds;LS1 4AB",
      "Kim;Fox;;no;x;4 Mill Lane;Ripon;HG4 1AA",
    ]

    expect run_on([("list.csv", lines)]) == printed(2, [(2, 0), (3, 0)], [(1, "list")])
    expect imported_names() == ["Sam Lee cd", "Jo Ray cd", "Kim Fox d"]
  })
}

test "children who have their own events are a party of their own" with scenarios {
  with_tool(() => {
    lines: List<Text> = [
      "Guests,Events,Address",
      "Sam and Jo Lee plus two children,all; children ceremony only,\"12 Elm St, Leeds\"",
      "Ann Wu and son Max Wu,all; Max ceremony only,\"9 Hill Rd, York\"",
    ]

    expect run_on([("list.csv", lines)])
      == printed(2, [(4, 2), (3, 0)], [(1, "companions")], parties: 4)
  })
}
