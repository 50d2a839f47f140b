// These tests run the real main on lists that have replies.
import server/scenarios
import ./main {
  Files, answer_ok_to_all, imported_replies, meanwhile_of, one_list, output, printed, run_on,
  with_tool,
}

const lees = "\"Sam, Jo, Max and Ella Lee\",dinner only,12 Elm St"
const foxes = "Bob and Kim Fox,dinner only,4 Mill Lane"
const ann = "Ann Wu,dinner only,9 Hill Rd"
const patels = "Priya and Dev Patel plus two children,dinner only,27 Quay St"
const tom_and_guest = "Tom Ray + 1,all,\"27 Quay St, Hull\""
const bob_and_guest = "Bob Fox + 1,all,\"4 Mill Lane, Ripon\""

// Two reply columns

test "a yes beside a number is a reply for that many" with scenarios {
  with_tool(() => {
    heading = "{each("Number ", "No. ", "# ", "")}{each("attending", "coming")}"
    alone = run_on(one_list(["{lees},yes,2"], "RSVP,{heading}"))
    expect alone == printed(1, [(0, 0), (4, 0)], [(1, "reply")]) and imported_replies() == "----"
    expect output("questions.csv").contains("Whom is the reply “yes” and “2” for")

    both = run_on(one_list(["{lees},2,yes", "{foxes},2,yes"], "{heading},RSVP"))
    expect both == printed(2, [(0, 0), (6, 0)], [(1, "reply")]) and imported_replies() == "---- yy"
  })
}

test "two reply cells are recorded only if they agree" with scenarios {
  with_tool(() => {
    agreeing: List<Text> = ["{lees},yes,4", "{foxes},no,0", "{ann},,0", "{patels},yes,4"]
    expect run_on(one_list(agreeing, "RSVP,# coming")) == printed(4, [(0, 0), (9, 2)])
    expect imported_replies() == "yyyy nn - yyyy"

    clashing: List<Text> = ["{lees},all,3", "{foxes},no,2", "{ann},yes,0"]
    expect run_on(one_list(clashing, "RSVP,No. attending"))
      == printed(3, [(0, 0), (7, 0)], [(3, "reply")])
    expect imported_replies() == "---- -- -"

    by_name: List<Text> = [
      "{lees},\"Sam and Jo yes, others no\",2",
      "{foxes},Bob only,2",
      "{patels},,4",
    ]
    expect run_on(one_list(by_name, "RSVP,Number coming"))
      == printed(3, [(0, 0), (8, 2)], [(1, "reply")])
    expect imported_replies() == "yynn -- yyyy"
  })
}

test "an unticked checkbox doesn't decline" with scenarios {
  with_tool(() => {
    rows: List<Text> = ["{ann},FALSE,0", "{foxes},false,2", "Tom Ray,dinner only,27 Quay St,TRUE,1"]
    expect run_on(one_list(rows, "RSVP,Number attending")) == printed(3, [(0, 0), (4, 0)])
    expect imported_replies() == "- yy y"
  })
}

// A plain yes that may be for fewer

test "a plain yes isn't recorded beside a note that's asked about" with scenarios {
  with_tool(() => {
    ran = run_on(one_list(["{lees},yes,only 2 coming", "{foxes},yes,vegetarian"], "RSVP,Notes"))
    expect ran == printed(2, [(0, 0), (6, 0)], [(1, "wording"), (1, "reply")])
    expect imported_replies() == "---- yy"
  })
}

test "a plain yes isn't recorded beside a note that names a guest" with scenarios {
  with_tool(() => {
    rows: List<Text> = [
      "{lees},yes,just Sam and Jo",
      "{foxes},yes,kim is away",
      "{ann},yes,Ann is vegetarian",
      "Priya and Dev Patel,dinner only,27 Quay St,yes,driving from Devon",
    ]

    expect run_on(one_list(rows, "RSVP,Notes")) == printed(4, [(0, 0), (9, 0)], [(2, "reply")])
    expect imported_replies() == "---- -- y yy"
  })
}

test "a plain yes isn't recorded beside a smaller number that isn't understood" with scenarios {
  with_tool(() => {
    rows: List<Text> = ["{lees},yes,2", "{foxes},yes,2", "{patels},all,3"]
    expect run_on(one_list(rows, "RSVP,Meals ordered"))
      == printed(3, [(0, 0), (8, 2)], [(1, "list"), (1, "reply")])
    expect imported_replies() == "---- yy yyyy"
  })
}

// Replies that are asked about

test "one list's “all” isn't recorded while another's “2” is asked about" with scenarios {
  with_tool(() => {
    lists: Files = [
      ("bride.csv", ["Guests,Events,Address,RSVP", "{lees},all", "{foxes},all", "{ann},yes"]),
      (
        "groom.csv",
        ["Guests,Events,Address,RSVP,Number attending", "{lees},,2", "{foxes},no,2", "{ann},,"],
      ),
    ]

    expect run_on(lists) == printed(3, [(0, 0), (7, 0)], [(2, "reply")])
    expect imported_replies() == "---- -- y"
    expect meanwhile_of("reply “2”").contains("anyone in this row, even from another row")

    answer_ok_to_all()
    expect run_on(lists).exit_code == 0 and imported_replies() == "---- -- y"
  })
}

test "a reply that's asked about only holds back the guests in its row" with scenarios {
  with_tool(() => {
    ran = run_on([
      ("bride.csv", ["Guests,Events,Address,RSVP", "{lees},\"Sam and Jo yes, others no\""]),
      ("groom.csv", ["Guests,Events,Address,RSVP", "Sam and Jo Lee,dinner only,12 Elm St,1"]),
    ])

    expect ran == printed(1, [(0, 0), (4, 0)], [(1, "reply")]) and imported_replies() == "--nn"
  })
}

test "a decline for some of a row doesn't take in those before its comma" with scenarios {
  with_tool(() => {
    ran = run_on(one_list([
      "Sam and Jo Lee plus two children,all,\"12 Elm St, Leeds\",\"Sam and Jo, kids not coming\"",
      "{tom_and_guest},\"Tom, guest not coming\"",
      "Bob and Kim Fox,all,\"4 Mill Lane, Ripon\",\"Bob, Kim is not coming\"",
      "Priya and Dev Patel plus two children,all,\"7 Park Row, Leeds\","
        + "\"Priya and Dev yes, kids not coming\"",
      "Ann and Li Wu,all,\"9 Hill Rd, York\",\"Ann and Li, not coming\"",
    ]))

    expect imported_replies() == "---- -- -- yynn nn"
    expect ran == printed(5, [(9, 5), (9, 5)], [(3, "reply")])
  })
}

// A guest who brings fewer companions

test "a guest who brings fewer companions is recorded without a question" with scenarios {
  with_tool(() => {
    ran = run_on(one_list([
      "{tom_and_guest},1",
      "Ann Wu and two children,dinner only,\"9 Hill Rd, York\",1",
      "Bob Fox + 2,all,\"4 Mill Lane, Ripon\",2",
    ]))

    expect ran == printed(3, [(2, 3), (3, 5)]) and imported_replies() == "yn ynn yyn"
  })
}

test "a smaller number counts for places that columns give, and beside a yes" with scenarios {
  with_tool(() => {
    lines: List<Text> = [
      "Guests,Plus one,Children,Total,Events,Address,RSVP,Number attending",
      "Tom Ray,yes,,,all,\"27 Quay St, Hull\",yes,1",
      "Ann Wu,,2,,all,\"9 Hill Rd, York\",,1",
      "Bob Fox,,,3,dinner only,\"4 Mill Lane, Ripon\",yes,2",
    ]

    expect run_on([("list.csv", lines)]) == printed(3, [(2, 3), (3, 5)], [(1, "wording")])
    expect imported_replies() == "yn ynn yyn"
  })
}

test "a plain yes or too large a number for a guest with places is asked about" with scenarios {
  with_tool(() => {
    ran = run_on(one_list([
      "{tom_and_guest},yes",
      "{bob_and_guest},3",
      "Nina Ford + 1,dinner only,\"3 Low Rd, Bath\",2",
      "Kofi Mbeki + 1,all,\"19 Fen Rd, Ely\",0",
    ]))

    expect ran == printed(4, [(3, 3), (4, 4)], [(2, "reply")])
      and imported_replies() == "-- -- yy nn"
  })
}

test "a smaller number that another list disagrees with is asked about" with scenarios {
  with_tool(() => {
    headings = "Guests,Events,Address,Reply"
    ran = run_on([
      ("bride.csv", [headings, "{tom_and_guest},1", "{bob_and_guest},1"]),
      (
        "groom.csv",
        [headings, "Tom Ray and guest,all,\"27 Quay St, Hull\",", "{bob_and_guest},no"],
      ),
    ])

    expect ran == printed(2, [(2, 2), (2, 2)], [(1, "reply")]) and imported_replies() == "yn -n"
  })
}

test "a note holds back a smaller number as it does a plain yes" with scenarios {
  with_tool(() => {
    lines: List<Text> = [
      "Guests,Events,Address,Reply,Notes",
      "{tom_and_guest},1,Tom is vegetarian",
      "{bob_and_guest},1,vegetarian",
    ]

    expect run_on([("list.csv", lines)]) == printed(2, [(2, 2), (2, 2)], [(1, "reply")])
    expect imported_replies() == "-- yn"
  })
}
