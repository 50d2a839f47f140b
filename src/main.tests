// These tests run the real main on a simulated machine.
import server/scenarios {
  CommandResult, check_all_or_nothing, check_concurrent, read_file, run_command, write_file,
}
import ./helpers { QuestionLine }

const list = """
  Guests,Events,Address,Reply
  Sam and Jo Lee plus two children,dinner only,"12 Elm St, Leeds"
  Ann Ray (all) and Tom Fox (dinner),,"3 Oak Rd, York","Ann yes, Tom no"
  """

const command = "--events ceremony,dinner -o out a.csv"

pub fn with_tool(scene: fn()) {
  scenarios.run(main, autostart: false, files: [("a.csv", list), ("b.txt", "Max, all")], scene)
}

// Each is a file's name and its lines.
pub type Files = List<(Text, List<Text>)>

pub fn one_list(rows: [Text], reply_headings: Str = "Reply") -> Files {
  [("list.csv", ["Guests,Events,Address,{reply_headings}"] + rows)]
}

pub fn run_on(lists: Files, options: Str = "", events: Str = "ceremony,dinner") -> CommandResult {
  for (name, lines) in lists { write_file(name, "{lines.join("\n")}\n") }
  run_command("--events {events} {options} -o out {lists.map(one => one.0).join(" ")}")
}

// Each is a question's Id and its answer.
pub fn save_answers(answers: [(Text, Text)]) {
  lines = answers.map(((id, answer)) => "An earlier question,\"{answer}\",{id}\n")
  write_file("out/questions.csv", "Question,Answer,Id\n{lines.join("")}")
}

pub fn answer_ok_to_all() { save_answers(asked().map(line => (copy line.id, copy "ok"))) }

// What a run prints. `heads` has each event's named guests and unnamed places, and `open` the
// number of open questions on each topic. There are as many parties as households, unless it says.
pub fn printed(
  households: Int,
  heads: [(Int, Int)],
  open: [(Int, Str)] = [],
  parties: Int? = none,
  events: Str = "ceremony,dinner",
) -> CommandResult {
  names = events.split(',').list()
  width = names.map(name => name.size).max() else 0
  var stdout = "{households.with_noun("household", "households")} in "
    + "{(parties else households).with_noun("party", "parties")}\n\n"
    + "{"Event".pad_end(width)}  Named  Unnamed  Headcount\n"
  for at, (named, unnamed) in heads {
    stdout += names[at].pad_end(width)
      + "{named}".pad_start(7)
      + "{unnamed}".pad_start(9)
      + "{named + unnamed}".pad_start(11)
      + "\n"
  }

  if open.is_empty() {
    return CommandResult { stdout: "{stdout}\nNo questions are open.\n" }
  }

  stdout += "\n{open.sum(topic => topic.0).with_noun("question is", "questions are")} open in"
    + " questions.csv, so these numbers may change:\n"
  for (count, topic) in open { stdout += "  {count} {topic}\n" }
  CommandResult { exit_code: 1, stdout }
}

fn refusal(message: Str) -> CommandResult {
  CommandResult { exit_code: 2, stderr: "invitations: {message}\n" }
}

pub fn output(name: Str) -> Text {
  text = read_file("out/{name}") else panic("it was written")
  text.trim_prefix("\u{feff}").replace("\r\n", "\n").trim_end()
}

// Shows each named guest in the import, with the initials of their events.
pub fn imported_names() -> List<Text> {
  helpers.import_lines(output("import.csv"))
    .filter(line => line.is_named())
    .map(line => "{line.who()} {line.initials()}")
}

// Shows each household's imported replies as y, n or -.
pub fn imported_replies() -> Text {
  helpers.import_lines(output("import.csv"))
    .group_by(line => line.household)
    .map((_, lines) => lines.map(line => line.mark()).join(""))
    .join(" ")
}

pub fn asked() -> List<QuestionLine> { helpers.question_lines(output("questions.csv")) }

// Returns the Meanwhile of the one question that has these words.
pub fn meanwhile_of(fragment: Str) -> Text {
  lines = asked()
  lines[helpers.find_question(lines, fragment)].meanwhile
}

pub fn lapsed_answers() -> List<Text> { helpers.lapsed_answers(asked()) }

pub const lees = "\"Sam, Jo, Max and Ella Lee\",dinner only,12 Elm St"
pub const foxes = "Bob and Kim Fox,dinner only,4 Mill Lane"
pub const ann = "Ann Wu,dinner only,9 Hill Rd"
pub const patels = "Priya and Dev Patel plus two children,dinner only,27 Quay St"
pub const tom_and_guest = "Tom Ray + 1,all,\"27 Quay St, Hull\""
pub const bob_and_guest = "Bob Fox + 1,all,\"4 Mill Lane, Ripon\""

// This test spells out the table, which the others leave to `printed`.
test "a list becomes an import, labels and headcounts" with scenarios {
  with_tool(() => {
    expect run_command(command) == CommandResult {
      stdout: """
        2 households in 3 parties

        Event     Named  Unnamed  Headcount
        ceremony      1        0          1
        dinner        4        2          6

        No questions are open.

        """,
    }

    expect output("import.csv") == """
      Party ID,Household ID,Title,First name,Last name,Suffix,Type,Listed with,ceremony,dinner,Reply,Listed in
      1,1,,Sam,Lee,,guest,,no,yes,,a.csv row 2
      1,1,,Jo,Lee,,guest,,no,yes,,a.csv row 2
      1,1,,,,,unnamed child,Sam Lee,no,yes,,a.csv row 2
      1,1,,,,,unnamed child,Sam Lee,no,yes,,a.csv row 2
      2,2,,Ann,Ray,,guest,,yes,yes,attending,a.csv row 3
      3,2,,Tom,Fox,,guest,,no,yes,declined,a.csv row 3
      """

    expect output("labels.csv") == """
      Household ID,Addressee,Address,Check address
      1,Sam and Jo Lee and 2 children,"12 Elm St, Leeds",
      2,Ann Ray and Tom Fox,"3 Oak Rd, York",
      """
  })
}

test "open questions give exit code 1, until they're answered" with scenarios {
  with_tool(() => {
    first = run_command("{command} b.txt")
    expect first.exit_code == 1 and first.stdout.ends_with("  1 name\n  1 address\n")
    write_file("out/questions.csv", output("questions.csv").replace("ok.]\",,", "ok.]\",ok,"))
    expect run_command("{command} b.txt").exit_code == 0
    expect run_command(command).exit_code == 0
    expect run_command("{command} b.txt").exit_code == 0
  })
}

test "nothing is written if an input can't be used" with scenarios {
  with_tool(() => {
    write_file("labels.csv", list)
    write_file("questions.csv", "My own notes")
    expect run_command("{command} x.csv") == refusal("\"x.csv\": no such file or folder")
    expect run_command("{command} ./a.csv") == refusal("./a.csv: It's given twice.")
    expect run_command("{command} --default lunch") == refusal("“lunch” isn't among the events.")
    expect run_command("--events dinner -o . labels.csv")
      == refusal("labels.csv: It would be overwritten. Choose another --out.")
    expect run_command("--events dinner -o . a.csv").exit_code == 2
    expect read_file("labels.csv") == list and read_file("questions.csv") == "My own notes"
    expect read_file("out/import.csv") is none and read_file("import.csv") is none
  })
}

test "a list is never overwritten, whichever output it's named after" with scenarios {
  with_tool(() => {
    name = each("import.csv", "labels.csv", "questions.csv")
    guests = "Id,Answer,Guests\n1,,Sam Lee\n"
    write_file(name, guests)
    expect run_command("--events dinner -o . a.csv ./{name}")
      == refusal("./{name}: It would be overwritten. Choose another --out.")
    expect read_file(name) == guests and read_file("a.csv") == list
  })
}

test "a folder that can't be made gives exit code 3" with scenarios {
  with_tool(() => expect run_command("--events dinner -o b.txt a.csv").exit_code == 3)
}

test "two runs at once act as if one ran after the other" with scenarios {
  with_tool(() => check_concurrent(command, "{command} b.txt"))
}

test "a kill, a power loss or a failing disk never loses the answers" with scenarios {
  with_tool(() => {
    _ = run_command("{command} b.txt")
    write_file("out/questions.csv", output("questions.csv").replace("ok.]\",,", "ok.]\",ok,"))
    check_all_or_nothing(command, ignored_files: ["out/labels.csv", "out/import.csv"])
  })
}

test "a yes beside a number is a reply for that many" with scenarios {
  with_tool(() => {
    heading = "{each("Number ", "No. ", "# ", "")}{each("attending", "coming")}"
    alone = run_on(one_list(["{lees},yes,2"], "RSVP,{heading}"))
    expect alone == printed(1, [(0, 0), (4, 0)], [(1, "reply")]) and imported_replies() == "----"
    expect output("questions.csv").contains("Whom is the reply “yes” and “2” for")

    both = run_on(one_list(["{lees},2,yes", "{foxes},2,yes"], "{heading},RSVP"))
    expect both == printed(2, [(0, 0), (6, 0)], [(1, "reply")]) and imported_replies() == "---- yy"
  })
}

test "two reply cells are recorded only if they agree" with scenarios {
  with_tool(() => {
    agreeing: List<Text> = ["{lees},yes,4", "{foxes},no,0", "{ann},,0", "{patels},yes,4"]
    expect run_on(one_list(agreeing, "RSVP,# coming")) == printed(4, [(0, 0), (9, 2)])
    expect imported_replies() == "yyyy nn - yyyy"

    clashing: List<Text> = ["{lees},all,3", "{foxes},no,2", "{ann},yes,0"]
    expect run_on(one_list(clashing, "RSVP,No. attending"))
      == printed(3, [(0, 0), (7, 0)], [(3, "reply")])
    expect imported_replies() == "---- -- -"

    by_name: List<Text> = [
      "{lees},\"Sam and Jo yes, others no\",2",
      "{foxes},Bob only,2",
      "{patels},,4",
    ]
    expect run_on(one_list(by_name, "RSVP,Number coming"))
      == printed(3, [(0, 0), (8, 2)], [(1, "reply")])
    expect imported_replies() == "yynn -- yyyy"
  })
}

test "a plain yes isn't recorded beside a note that's asked about" with scenarios {
  with_tool(() => {
    ran = run_on(one_list(["{lees},yes,only 2 coming", "{foxes},yes,vegetarian"], "RSVP,Notes"))
    expect ran == printed(2, [(0, 0), (6, 0)], [(1, "wording"), (1, "reply")])
    expect imported_replies() == "---- yy"
  })
}

test "a plain yes isn't recorded beside a smaller number that isn't understood" with scenarios {
  with_tool(() => {
    rows: List<Text> = ["{lees},yes,2", "{foxes},yes,2", "{patels},all,3"]
    expect run_on(one_list(rows, "RSVP,Meals ordered"))
      == printed(3, [(0, 0), (8, 2)], [(1, "list"), (1, "reply")])
    expect imported_replies() == "---- yy yyyy"
  })
}

test "--default doesn't override a column headed “Evening only”" with scenarios {
  with_tool(() => {
    lists: Files = [
      ("bride.csv", ["Guests,Evening only,Address", "Ann Wu,x,9 Hill Rd", "Tom Ray,,27 Quay St"]),
      ("groom.csv", ["Guests,Gift,Address", "Bob and Kim Fox,toaster,4 Mill Lane"]),
    ]

    expect run_on(lists, "--default all")
      == printed(1, [(2, 0), (2, 0)], [(2, "list"), (2, "events")])
    expect meanwhile_of("“Gift”") == "It isn't read."
    expect meanwhile_of("“Evening only”").contains("stops --default")
    expect meanwhile_of("“Evening only”").contains("Renaming a heading such as “Dinner choice”")

    imported = output("import.csv")
    answer_ok_to_all()
    expect run_on(lists, "--default all").exit_code == 0 and output("import.csv") == imported
  })
}

test "an unticked checkbox under an event doesn't hold its row back" with scenarios {
  with_tool(() => {
    lines: List<Text> = [
      "Guests,All day,Evening,Address,RSVP",
      "Ann Wu,TRUE,FALSE,9 Hill Rd,FALSE",
      "Bob Fox,FALSE,TRUE,4 Mill Lane,TRUE",
    ]

    meanings = "--means 'all day=ceremony, dinner' --means evening=dinner"
    expect run_on([("list.csv", lines)], meanings) == printed(2, [(1, 0), (2, 0)])
    expect imported_replies() == "- y"
  })
}

test "an unticked checkbox doesn't decline" with scenarios {
  with_tool(() => {
    rows: List<Text> = ["{ann},FALSE,0", "{foxes},false,2", "Tom Ray,dinner only,27 Quay St,TRUE,1"]
    expect run_on(one_list(rows, "RSVP,Number attending")) == printed(3, [(0, 0), (4, 0)])
    expect imported_replies() == "- yy y"
  })
}

test "a plain yes isn't recorded beside a note that names a guest" with scenarios {
  with_tool(() => {
    rows: List<Text> = [
      "{lees},yes,just Sam and Jo",
      "{foxes},yes,kim is away",
      "{ann},yes,Ann is vegetarian",
      "Priya and Dev Patel,dinner only,27 Quay St,yes,driving from Devon",
    ]

    expect run_on(one_list(rows, "RSVP,Notes")) == printed(4, [(0, 0), (9, 0)], [(2, "reply")])
    expect imported_replies() == "---- -- y yy"
  })
}

test "one list's “all” isn't recorded while another's “2” is asked about" with scenarios {
  with_tool(() => {
    lists: Files = [
      ("bride.csv", ["Guests,Events,Address,RSVP", "{lees},all", "{foxes},all", "{ann},yes"]),
      (
        "groom.csv",
        ["Guests,Events,Address,RSVP,Number attending", "{lees},,2", "{foxes},no,2", "{ann},,"],
      ),
    ]

    expect run_on(lists) == printed(3, [(0, 0), (7, 0)], [(2, "reply")])
    expect imported_replies() == "---- -- y"
    expect meanwhile_of("reply “2”").contains("anyone in this row, even from another row")

    answer_ok_to_all()
    expect run_on(lists).exit_code == 0 and imported_replies() == "---- -- y"
  })
}

test "a reply that's asked about only holds back the guests in its row" with scenarios {
  with_tool(() => {
    ran = run_on([
      ("bride.csv", ["Guests,Events,Address,RSVP", "{lees},\"Sam and Jo yes, others no\""]),
      ("groom.csv", ["Guests,Events,Address,RSVP", "Sam and Jo Lee,dinner only,12 Elm St,1"]),
    ])

    expect ran == printed(1, [(0, 0), (4, 0)], [(1, "reply")]) and imported_replies() == "--nn"
  })
}

test "a “#” column that has a number twice is asked about" with scenarios {
  with_tool(() => {
    ran = run_on([
      (
        "bride.csv",
        [
          "Guests,#,Events,Address",
          "Ann Wu,2,dinner only,9 Hill Rd",
          "Bob and Kim Fox,2,dinner only,4 Mill Lane",
        ],
      ),
      (
        "groom.csv",
        [
          "#,Guests,Events,Address",
          "2,Tom Ray,dinner only,27 Quay St",
          "1,Priya Patel,dinner only,12 Elm St",
        ],
      ),
    ])

    expect ran == printed(4, [(0, 0), (5, 0)], [(1, "list")])
    expect output("questions.csv").contains("bride.csv: column “#”")
  })
}

test "a held row's question names its guests whom another list has invited" with scenarios {
  with_tool(() => {
    lists: Files = [
      ("bride.csv", ["Guests,Events,Address", "Sam and Jo Lee (tbc),dinner only,12 Elm St"]),
      (
        "groom.csv",
        [
          "Guests,Events,Address",
          "Sam and Jo Lee,all,12 Elm St",
          "Sam Fox,dinner only,4 Mill Lane",
        ],
      ),
    ]

    expect run_on(lists) == printed(2, [(2, 0), (3, 0)], [(1, "row held back")])
    expect meanwhile_of("“tbc”")
      == "Nothing in this row is imported."
        + " But Sam Lee is imported from groom.csv row 2, and invited to ceremony and dinner."
        + " Jo Lee is imported from groom.csv row 2, and invited to ceremony and dinner."

    imported = output("import.csv")
    answer_ok_to_all()
    expect run_on(lists).exit_code == 0 and output("import.csv") == imported
  })
}

test "names, numbers, replies and an address can be typed together" with scenarios {
  with_tool(() => {
    save_answers([
      ("Q29c80d889667b187", "Sam Lee"),
      ("Qe2728863174692cb", "Dr Jo Lee"),
      ("Q449699d656419dc9", "12 Elm St, Leeds"),
      ("Q9323ec2c1b7406b7", "Sam and Jo yes, others no"),
      ("Q7287853650a29511", "2"),
      ("Q69ecc8331b11780c", "all"),
      ("Q55414dd72ca78bc4", "0"),
    ])

    expect run_on([
      (
        "list.csv",
        [
          "Guests,Events,Address,Reply",
          "Sam and Jo plus two children,dinner only,,2",
          "Ann Wu and kids,all,\"9 Hill Rd, York\",2",
          "Bob Fox and family,all,\"4 Mill Lane, Ripon\",",
        ],
      ),
    ]) == printed(3, [(2, 2), (4, 4)])
    expect imported_names() == ["Sam Lee d", "Dr Jo Lee d", "Ann Wu cd", "Bob Fox cd"]
    expect imported_replies() == "yynn yyy -"
    expect output("labels.csv").contains("2 children,\"12 Elm St, Leeds\",\n")
  })
}

test "a typed name or address can reveal overlap" with scenarios {
  with_tool(() => {
    save_answers([
      ("Qbbb88f0d192f169c", "Edna Fox"),
      ("Qc96a974d137b7982", "4 Mill Lane, Ripon"),
      ("Q6fba5330fcc4f723", "27 Quay St, Hull"),
    ])

    expect run_on([
      ("bride.csv", ["Guests,Events,Address,Reply", "Grandma,all,,", "Tom Ray,dinner only,,"]),
      (
        "groom.csv",
        [
          "Guests,Events,Address,Reply",
          "Edna Fox,all,\"4 Mill Lane, Ripon\",",
          "Kim Ray,all,\"27 Quay St, Hull\",",
        ],
      ),
    ]) == printed(2, [(2, 0), (3, 0)], parties: 3)
    expect imported_names() == ["Edna Fox cd", "Tom Ray d", "Kim Ray cd"]
    expect output("labels.csv").contains("Tom and Kim Ray")
  })
}

test "typed events are for one guest" with scenarios {
  with_tool(() => {
    save_answers([
      ("Qca636e5e48cdb1fd", "all"),
      ("Q91bb1cce8f361404", "dinner only"),
      ("Q8dbed337ce66a9e7", "ceremony"),
    ])

    expect run_on([
      (
        "bride.csv",
        [
          "Guests,Events,Address,Reply",
          "Sam and Jo Lee,all,\"12 Elm St, Leeds\",",
          "Bob and Kim Fox,,\"4 Mill Lane, Ripon\",",
        ],
      ),
      (
        "groom.csv",
        ["Guests,Events,Address,Reply", "Sam and Jo Lee,dinner only,\"12 Elm St, Leeds\","],
      ),
    ]) == printed(2, [(2, 0), (2, 0)], [(1, "events")], parties: 3)
    expect imported_names() == ["Sam Lee cd", "Jo Lee d", "Bob Fox c"]
  })
}

test "held rows can be answered, and stay so in a new copy of the list" with scenarios {
  with_tool(() => {
    save_answers([
      ("Q0e6df7a539597fad", "Raj and Mina Patel + 1"),
      ("Qf5d3e73d2ba2f8ce", "Kofi Mbeki, dinner only"),
      ("Q98883e757fd1472e", "Wendy Hoffman"),
      ("Q6439fdf663fe81dc", "3"),
    ])

    expect run_on([
      (
        "list.csv",
        [
          "Guests,Events,Address,Reply",
          "The Patels,all,\"7 Park Row, Leeds\",",
          "Kofi Mbeki,TBC,\"19 Fen Rd, Ely\",yes",
          "\"Hoffman, Wendy\",all,,no",
          "Ann Wu and kids,dinner only,\"9 Hill Rd, York\",",
        ],
      ),
    ]) == printed(4, [(3, 1), (5, 4)], [(1, "address")])
    expect imported_replies() == "--- y n ----"

    expect run_on([
      (
        "list.csv",
        [
          "Guests,Events,Address,Reply",
          "Ann Wu and kids,dinner only,\"9 Hill Rd, York\",no",
          "Tom Ray,all,\"27 Quay St, Hull\",",
          "\"Hoffman, Wendy\",all,,yes",
          "Kofi Mbeki,reserve,\"19 Fen Rd, Ely\",yes",
          "The Patels,all,\"7 Park Row, Leeds\",all",
        ],
      ),
    ]) == printed(4, [(4, 1), (5, 4)], [(1, "row held back"), (1, "address")])
    expect imported_replies() == "nnnn - y yyy"
    expect lapsed_answers() == ["Kofi Mbeki, dinner only"]
  })
}

test "answers that can't be used leave their questions open" with scenarios {
  with_tool(() => {
    save_answers([
      ("Qff4569ec7dc57b8b", "Edna and Jim Moss"),
      ("Q3e3a54b5b6dbd49d", "ask Mum"),
      ("Q1f6fb52ba1a0353c", "a few"),
      ("Qc029c0063064ea30", "brunch"),
      ("Qe508642baca0365e", "yes"),
      ("Q0e6df7a539597fad", "The Patel family"),
    ])

    expect run_on([
      (
        "list.csv",
        [
          "Guests,Events,Address,Reply",
          "Grandma,all,,",
          "Ann Wu and kids,all,\"9 Hill Rd, York\",",
          "Bob Fox,,\"4 Mill Lane, Ripon\",",
          "Sam and Jo Lee,dinner only,\"12 Elm St, Leeds\",1",
          "The Patels,all,\"7 Park Row, Leeds\",",
        ],
      ),
    ])
      == printed(
        3,
        [(2, 0), (4, 0)],
        [
          (1, "row held back"),
          (1, "events"),
          (1, "companions"),
          (1, "reply"),
          (1, "name"),
          (1, "address"),
        ],
      )

    expect output("questions.csv").count("Your answer wasn't used.") == 6
  })
}

test "facts count together with a yes, a no and an ok" with scenarios {
  with_tool(() => {
    save_answers([
      ("Qba15d9ce2b45e2e0", "no"),
      ("Q7ac4ffd8540efa57", "Sam Lee"),
      ("Q18d64418106a4787", "yes"),
      ("Q86a78f8505ce851e", "all"),
      ("Q2496abb7b74e79f1", "Jim Moss"),
      ("Q180da7d6aa3e6633", "ok"),
    ])

    expect run_on([
      (
        "bride.csv",
        [
          "Guests,Events,Address,Reply",
          "Sam,all,\"12 Elm St, Leeds\",",
          "Bob Fox,,\"4 Mill Lane, Ripon\",",
          "Uncle Jim,all,,",
        ],
      ),
      (
        "groom.csv",
        [
          "Guests,Events,Address,Reply",
          "Sam Lee,dinner only,\"12 Elm St, Leeds\",",
          "Robert Fox,dinner only,\"4 Mill Lane, Ripon\",",
        ],
      ),
    ]) == printed(3, [(2, 0), (4, 0)], [(1, "events")], parties: 4)
    expect imported_names() == ["Sam Lee cd", "Sam Lee d", "Robert Fox d", "Jim Moss cd"]
    expect meanwhile_of("give Robert Fox") == "Invited to dinner." and lapsed_answers() == []
  })
}

test "--default doesn't override a column headed “Dinner-only”" with scenarios {
  with_tool(() => {
    expect run_on(
      [
        ("bride.csv", ["Guests,Dinner-only,Address", "Ann Wu,x,\"9 Hill Rd, York\""]),
        ("groom.csv", ["Guests,Address", "Bob Fox,\"4 Mill Lane, Ripon\""]),
      ],
      "--default all",
    ) == printed(1, [(1, 0), (1, 0)], [(1, "list"), (1, "events")])
    expect imported_names() == ["Bob Fox cd"]
  })
}

test "a guest who brings fewer companions is recorded without a question" with scenarios {
  with_tool(() => {
    ran = run_on(one_list([
      "{tom_and_guest},1",
      "Ann Wu and two children,dinner only,\"9 Hill Rd, York\",1",
      "Bob Fox + 2,all,\"4 Mill Lane, Ripon\",2",
    ]))

    expect ran == printed(3, [(2, 3), (3, 5)]) and imported_replies() == "yn ynn yyn"
  })
}

test "a smaller number counts for places that columns give, and beside a yes" with scenarios {
  with_tool(() => {
    lines: List<Text> = [
      "Guests,Plus one,Children,Total,Events,Address,RSVP,Number attending",
      "Tom Ray,yes,,,all,\"27 Quay St, Hull\",yes,1",
      "Ann Wu,,2,,all,\"9 Hill Rd, York\",,1",
      "Bob Fox,,,3,dinner only,\"4 Mill Lane, Ripon\",yes,2",
    ]

    expect run_on([("list.csv", lines)]) == printed(3, [(2, 3), (3, 5)], [(1, "wording")])
    expect imported_replies() == "yn ynn yyn"
  })
}

test "a plain yes or too large a number for a guest with places is asked about" with scenarios {
  with_tool(() => {
    ran = run_on(one_list([
      "{tom_and_guest},yes",
      "{bob_and_guest},3",
      "Nina Ford + 1,dinner only,\"3 Low Rd, Bath\",2",
      "Kofi Mbeki + 1,all,\"19 Fen Rd, Ely\",0",
    ]))

    expect ran == printed(4, [(3, 3), (4, 4)], [(2, "reply")])
      and imported_replies() == "-- -- yy nn"
  })
}

test "a smaller number counts for places that were typed" with scenarios {
  with_tool(() => {
    save_answers([("Q43e85ce355106fa2/count/0/bb063d/8d128a.9e340c8da620.6b86b273.child", "2")])
    expect run_on(one_list(["Ann Wu and kids,all,\"9 Hill Rd, York\",1"]))
      == printed(1, [(1, 2), (1, 2)])
    expect imported_replies() == "ynn"
  })
}

test "a smaller number that another list disagrees with is asked about" with scenarios {
  with_tool(() => {
    headings = "Guests,Events,Address,Reply"
    ran = run_on([
      ("bride.csv", [headings, "{tom_and_guest},1", "{bob_and_guest},1"]),
      (
        "groom.csv",
        [headings, "Tom Ray and guest,all,\"27 Quay St, Hull\",", "{bob_and_guest},no"],
      ),
    ])

    expect ran == printed(2, [(2, 2), (2, 2)], [(1, "reply")]) and imported_replies() == "yn -n"
  })
}

test "a note holds back a smaller number as it does a plain yes" with scenarios {
  with_tool(() => {
    lines: List<Text> = [
      "Guests,Events,Address,Reply,Notes",
      "{tom_and_guest},1,Tom is vegetarian",
      "{bob_and_guest},1,vegetarian",
    ]

    expect run_on([("list.csv", lines)]) == printed(2, [(2, 2), (2, 2)], [(1, "reply")])
    expect imported_replies() == "-- yn"
  })
}

test "a reply that was typed for a smaller number still replaces it" with scenarios {
  with_tool(() => {
    save_answers([("Qf45373cea41f28c9/whose_reply/0/27cde7/8d128a.96d52dca82c5.6b86b273", "all")])
    rows: List<Text> = ["{tom_and_guest},1", "Bob Fox + 1,dinner only,\"4 Mill Lane, Ripon\",1"]
    for _ in 0..2 {
      expect run_on(one_list(rows)) == printed(2, [(1, 1), (2, 2)])
        and imported_replies() == "yy yn"
    }
  })
}

test "a reply that was typed for a smaller number counts under an old Id too" with scenarios {
  with_tool(() => {
    save_answers([("Qf45373cea41f28c9", "all")])
    for _ in 0..2 {
      expect run_on(one_list(["{tom_and_guest},1"])) == printed(1, [(1, 1), (1, 1)])
      expect imported_replies() == "yy" and lapsed_answers() == []
    }
  })
}

test "a number that was typed for a smaller number is kept, and can be corrected" with scenarios {
  with_tool(() => {
    save_answers([("Qf45373cea41f28c9/whose_reply/0/27cde7/8d128a.96d52dca82c5.6b86b273", "2")])
    _ = run_on(one_list(["{tom_and_guest},1"]))
    expect imported_replies() == "yn" and lapsed_answers() == ["2"]

    write_file("out/questions.csv", output("questions.csv").replace(",2,", ",all,"))
    _ = run_on(one_list(["{tom_and_guest},1"]))
    expect imported_replies() == "yy" and lapsed_answers() == []
  })
}

test "a decline for some of a row doesn't take in those before its comma" with scenarios {
  with_tool(() => {
    ran = run_on(one_list([
      "Sam and Jo Lee plus two children,all,\"12 Elm St, Leeds\",\"Sam and Jo, kids not coming\"",
      "{tom_and_guest},\"Tom, guest not coming\"",
      "Bob and Kim Fox,all,\"4 Mill Lane, Ripon\",\"Bob, Kim is not coming\"",
      "Priya and Dev Patel plus two children,all,\"7 Park Row, Leeds\","
        + "\"Priya and Dev yes, kids not coming\"",
      "Ann and Li Wu,all,\"9 Hill Rd, York\",\"Ann and Li, not coming\"",
    ]))

    expect imported_replies() == "---- -- -- yynn nn"
    expect ran == printed(5, [(9, 5), (9, 5)], [(3, "reply")])
  })
}

test "a typed decline that may take in those before its comma is kept, but not used"
    with scenarios {
  with_tool(() => {
    typed = "Sam and Jo, kids not coming"
    id = "Q9688f6cff718a151/whose_reply/0/27cde7/8d128a.6a6af072b039.d4735e3a"
    save_answers([(id, typed)])
    ran = run_on(one_list(["Sam and Jo Lee plus two children,all,\"12 Elm St, Leeds\",2"]))
    expect imported_replies() == "----" and ran == printed(1, [(2, 2), (2, 2)], [(1, "reply")])
    expect output("questions.csv").contains(typed) and lapsed_answers() == []
    expect meanwhile_of("Whom is the reply").starts_with("Your answer wasn't used. ")
  })
}

test "an event that's said of children or a plus one holds its row back" with scenarios {
  with_tool(() => {
    lines: List<Text> = [
      "Guests,Events,Address",
      "Sam and Jo Lee,\"all, no children except for the ceremony\",\"12 Elm St, Leeds\"",
      "Tom Ray,\"all, no plus one except for the party\",\"27 Quay St, Hull\"",
      "Bob and Kim Fox,no children for the ceremony,\"4 Mill Lane, Ripon\"",
      "Priya and Dev Patel,party; no kids for dinner,\"7 Park Row, Leeds\"",
      "Ann Wu,\"all, no children, except for the ceremony\",\"9 Hill Rd, York\"",
      "Kofi Mbeki,\"no children, dinner only\",\"19 Fen Rd, Ely\"",
      "Nina Ford,\"all except party, no children\",\"3 Low Rd, Bath\"",
      "Greta and Ivan Petrov,\"all, no children\",\"5 Kiln Way, Derby\"",
    ]

    expect run_on([("list.csv", lines)], events: "ceremony,dinner,party") == printed(
      3,
      [(3, 0), (4, 0), (2, 0)],
      [(5, "row held back")],
      events: "ceremony,dinner,party",
    )
  })
}

test "a surname that's also an event holds its row back" with scenarios {
  with_tool(() => {
    lines: List<Text> = [
      "Guests,Address",
      "\"Ann Day, evening only\",\"12 Elm St, Leeds\"",
      "\"Mary Jane Day, evening only\",\"27 Quay St, Hull\"",
      "\"kim day, evening only\",\"4 Mill Lane, Ripon\"",
      "\"[Oscar Day], evening only\",\"7 Park Row, Leeds\"",
      "Sam Lee Evening Only,\"9 Hill Rd, York\"",
      "Bob Fox day and evening,\"19 Fen Rd, Ely\"",
      "\"Tom Ray, evening only\",\"3 Low Rd, Bath\"",
    ]

    expect run_on([("list.csv", lines)], events: "day,evening")
      == printed(4, [(1, 0), (4, 0)], [(3, "row held back")], events: "day,evening")
  })
}

test "a surname that's also a --means word holds its row back" with scenarios {
  with_tool(() => {
    lines: List<Text> = [
      "Guests,Address",
      "\"Ann Day, party only\",\"12 Elm St, Leeds\"",
      "\"Sam Lee, day\",\"27 Quay St, Hull\"",
    ]

    ran = run_on([("list.csv", lines)], "--means day=ceremony,dinner", "ceremony,dinner,party")
    expect ran == printed(
      1,
      [(1, 0), (1, 0), (0, 0)],
      [(1, "row held back")],
      events: "ceremony,dinner,party",
    )
  })
}

test "a row that may count its companions twice is held back" with scenarios {
  with_tool(() => {
    lines: List<Text> = [
      "Guests,Children,Events,Address",
      "Sam and Jo Lee + 2,2,all,\"12 Elm St, Leeds\"",
      "Bob and Kim Fox + 2,Max and Ella Fox,all,\"27 Quay St, Hull\"",
      "Ann Wu plus one,1,all,\"4 Mill Lane, Ripon\"",
      "Tom Ray and guest (+1),,all,\"7 Park Row, Leeds\"",
      "Kofi Mbeki + 1,2,all,\"9 Hill Rd, York\"",
      "Nina Ford and guest,1,dinner only,\"19 Fen Rd, Ely\"",
      "Priya Patel (+1),0,all,\"3 Low Rd, Bath\"",
    ]

    expect run_on([("list.csv", lines)]) == printed(3, [(2, 4), (3, 6)], [(4, "row held back")])
  })
}

test "a title isn't taken for the headings below it" with scenarios {
  with_tool(() => {
    headings = "Name,Events,Address"
    lists: Files = [
      (
        "bride.csv",
        [
          "Guests,120,",
          headings,
          "Sam Lee,dinner only,\"12 Elm St, Leeds\"",
          "Tom Ray,not invited,\"27 Quay St, Hull\"",
        ],
      ),
      (
        "groom.csv",
        ["Guests,,", "Updated 3 May,,", headings, "Bob Fox,ceremony only,\"4 Mill Lane, Ripon\""],
      ),
    ]

    expect run_on(lists, "--default all", "ceremony,dinner,party") == printed(
      2,
      [(1, 0), (1, 0), (0, 0)],
      [(3, "list"), (1, "events")],
      events: "ceremony,dinner,party",
    )

    expect imported_names() == ["Sam Lee d", "Bob Fox c"]
  })
}

test "a row that says “Family” or “Guest” isn't taken for the headings" with scenarios {
  with_tool(() => {
    lines: List<Text> = ["Name,Group,Seating", "Sam Lee,Family,Dinner", "Ann Wu,Guest,Dinner"]
    expect run_on([("list.csv", lines)], "--default all")
      == printed(2, [(2, 0), (2, 0)], [(2, "list"), (2, "address")])
  })
}

test "an ok to a row that “no children” had already held back still counts" with scenarios {
  with_tool(() => {
    save_answers([("Q7f78d3ef1e067f9e/held_row/0/61c40f/988c93.dfdd974c685f.e3b0c442", "ok")])
    lines: List<Text> = ["Guests,Events", "Sam Lee,\"all, no children at the ceremony\""]
    expect run_on([("k.csv", lines)]).exit_code == 0 and lapsed_answers() == []
  })
}

test "a surname that held back a .txt line can be typed in square brackets" with scenarios {
  with_tool(() => {
    save_answers([
      (
        "Q5e3acec5c9553734/held_row/0/66a5e5/18b7cb.5d18699bc4a5.e3b0c442",
        "[Ann Day], evening only",
      ),
    ])
    _ = run_on([("a.txt", ["Ann Day, evening only"])], events: "day,evening")
    expect imported_names() == ["Ann Day e"] and lapsed_answers() == []
  })
}
