// These tests run the real main on a simulated machine.
import csv
import server/scenarios {
  CommandResult, check_all_or_nothing, check_concurrent, read_file, run_command, write_file,
}

const list = """
  Guests,Events,Address,Reply
  Sam and Jo Lee plus two children,dinner only,"12 Elm St, Leeds"
  Ann Ray (all) and Tom Fox (dinner),,"3 Oak Rd, York","Ann yes, Tom no"
  """

const command = "--events ceremony,dinner -o out a.csv"

fn with_tool(scene: fn()) {
  scenarios.run(main, autostart: false, files: [("a.csv", list), ("b.txt", "Max, all")], scene)
}

fn output(name: Str) -> Text {
  text = read_file("out/{name}") else panic("it was written")
  text.trim_prefix("\u{feff}").replace("\r\n", "\n").trim_end()
}

test "a list becomes an import, labels and headcounts" with scenarios {
  with_tool(() => {
    expect run_command(command) == CommandResult {
      stdout: """
        2 households in 3 parties

        Event     Named  Unnamed  Headcount
        ceremony      1        0          1
        dinner        4        2          6

        No questions are open.

        """,
    }

    expect output("import.csv") == """
      Party ID,Household ID,Title,First name,Last name,Suffix,Type,Listed with,ceremony,dinner,Reply,Listed in
      1,1,,Sam,Lee,,guest,,no,yes,,a.csv row 2
      1,1,,Jo,Lee,,guest,,no,yes,,a.csv row 2
      1,1,,,,,unnamed child,Sam Lee,no,yes,,a.csv row 2
      1,1,,,,,unnamed child,Sam Lee,no,yes,,a.csv row 2
      2,2,,Ann,Ray,,guest,,yes,yes,attending,a.csv row 3
      3,2,,Tom,Fox,,guest,,no,yes,declined,a.csv row 3
      """

    expect output("labels.csv") == """
      Household ID,Addressee,Address,Check address
      1,Sam and Jo Lee and 2 children,"12 Elm St, Leeds",
      2,Ann Ray and Tom Fox,"3 Oak Rd, York",
      """
  })
}

test "open questions give exit code 1, until they're answered" with scenarios {
  with_tool(() => {
    first = run_command("{command} b.txt")
    expect first.exit_code == 1 and first.stdout.ends_with("  1 name\n  1 address\n")
    write_file("out/questions.csv", output("questions.csv").replace("ok.]\",,", "ok.]\",ok,"))
    expect run_command("{command} b.txt").exit_code == 0
    expect run_command(command).exit_code == 0
    expect run_command("{command} b.txt").exit_code == 0
  })
}

fn refusal(message: Str) -> CommandResult {
  CommandResult { exit_code: 2, stderr: "invitations: {message}\n" }
}

test "nothing is written if an input can't be used" with scenarios {
  with_tool(() => {
    write_file("labels.csv", list)
    write_file("questions.csv", "My own notes")
    expect run_command("{command} x.csv") == refusal("\"x.csv\": no such file or folder")
    expect run_command("{command} ./a.csv") == refusal("./a.csv: It's given twice.")
    expect run_command("{command} --default lunch") == refusal("“lunch” isn't among the events.")
    expect run_command("--events dinner -o . labels.csv")
      == refusal("labels.csv: It would be overwritten. Choose another --out.")
    expect run_command("--events dinner -o . a.csv").exit_code == 2
    expect read_file("labels.csv") == list and read_file("questions.csv") == "My own notes"
    expect read_file("out/import.csv") is none and read_file("import.csv") is none
  })
}

test "a list is never overwritten, whichever output it's named after" with scenarios {
  with_tool(() => {
    name = each("import.csv", "labels.csv", "questions.csv")
    guests = "Id,Answer,Guests\n1,,Sam Lee\n"
    write_file(name, guests)
    expect run_command("--events dinner -o . a.csv ./{name}")
      == refusal("./{name}: It would be overwritten. Choose another --out.")
    expect read_file(name) == guests and read_file("a.csv") == list
  })
}

test "a folder that can't be made gives exit code 3" with scenarios {
  with_tool(() => expect run_command("--events dinner -o b.txt a.csv").exit_code == 3)
}

test "two runs at once act as if one ran after the other" with scenarios {
  with_tool(() => check_concurrent(command, "{command} b.txt"))
}

test "a kill, a power loss or a failing disk never loses the answers" with scenarios {
  with_tool(() => {
    _ = run_command("{command} b.txt")
    write_file("out/questions.csv", output("questions.csv").replace("ok.]\",,", "ok.]\",ok,"))
    check_all_or_nothing(command, ignored_files: ["out/labels.csv", "out/import.csv"])
  })
}

// Shows each household's imported replies as y, n or -.
fn imported_replies() -> Text {
  csv.rows(output("import.csv"), ',')[1..]
    .group_by(line => line[1])
    .map((_, lines) => { lines.map(line => mark_for(line[10])).join("") })
    .join(" ")
}

// Runs one list. Returns its imported replies, and the open questions.
fn replies_to(headings: Str, rows: [Text]) -> (Text, Text) {
  write_file("list.csv", "Guests,Events,Address,{headings}\n{rows.join("\n")}\n")
  ran = run_command("--events ceremony,dinner -o out list.csv")
  open = ran.stdout.cut_text("may change:\n").1 else ""
  expect ran.exit_code == if open.is_empty() { 0 } else { 1 }
  (imported_replies(), open.lines().map(line => line.trim()).join(", "))
}

table mark_for(reply: Str) -> Str {
  "attending" => "y"
  "declined"  => "n"
  ""          => "-"
  else        => "?"
}

const lees = "\"Sam, Jo, Max and Ella Lee\",dinner only,12 Elm St"
const foxes = "Bob and Kim Fox,dinner only,4 Mill Lane"
const ann = "Ann Wu,dinner only,9 Hill Rd"
const patels = "Priya and Dev Patel plus two children,dinner only,27 Quay St"

test "a yes beside a number is a reply for that many" with scenarios {
  with_tool(() => {
    heading = "{each("Number ", "No. ", "# ", "")}{each("attending", "coming")}"
    expect replies_to("RSVP,{heading}", ["{lees},yes,2"]) == ("----", "1 reply")
    expect output("questions.csv").contains("Whom is the reply “yes” and “2” for")
    expect replies_to("{heading},RSVP", ["{lees},2,yes", "{foxes},2,yes"]) == ("---- yy", "1 reply")
  })
}

test "two reply cells are recorded only if they agree" with scenarios {
  with_tool(() => {
    expect replies_to("RSVP,# coming", [
      "{lees},yes,4",
      "{foxes},no,0",
      "{ann},,0",
      "{patels},yes,4",
    ]) == ("yyyy nn - yyyy", "")
    expect replies_to("RSVP,No. attending", ["{lees},all,3", "{foxes},no,2", "{ann},yes,0"])
      == ("---- -- -", "3 reply")
    expect replies_to("RSVP,Number coming", [
      "{lees},\"Sam and Jo yes, others no\",2",
      "{foxes},Bob only,2",
      "{patels},,4",
    ]) == ("yynn -- yyyy", "1 reply")
  })
}

test "a plain yes isn't recorded beside a note that's asked about" with scenarios {
  with_tool(() => {
    expect replies_to("RSVP,Notes", ["{lees},yes,only 2 coming", "{foxes},yes,vegetarian"])
      == ("---- yy", "1 wording, 1 reply")
  })
}

test "a plain yes isn't recorded beside a smaller number that isn't understood" with scenarios {
  with_tool(() => {
    expect replies_to("RSVP,Meals ordered", ["{lees},yes,2", "{foxes},yes,2", "{patels},all,3"])
      == ("---- yy yyyy", "1 list, 1 reply")
  })
}

// Each list is a file's name and its lines.
fn run_on(lists: [(Str, List<Text>)], options: Str = "") -> CommandResult {
  for (name, lines) in lists { write_file(name, "{lines.join("\n")}\n") }
  run_command("--events ceremony,dinner {options} -o out {lists.map(one => one.0).join(" ")}")
}

// Returns the Meanwhile of the one question that has these words.
fn meanwhile_of(fragment: Str) -> Text {
  [line] = csv.rows(output("questions.csv"), ',').filter(cells => cells[2].contains(fragment))
    else panic("one question should have: {fragment}")
  line[4]
}

fn answer_ok_to_all() {
  answers = csv.rows(output("questions.csv"), ',')[1..].map(cells => "{cells[6]},ok\n")
  write_file("out/questions.csv", "Id,Answer\n{answers.join("")}")
}

test "--default doesn't override a column headed “Evening only”" with scenarios {
  with_tool(() => {
    lists: List<(Str, List<Text>)> = [
      ("bride.csv", ["Guests,Evening only,Address", "Ann Wu,x,9 Hill Rd", "Tom Ray,,27 Quay St"]),
      ("groom.csv", ["Guests,Gift,Address", "Bob and Kim Fox,toaster,4 Mill Lane"]),
    ]

    expect run_on(lists, "--default all") == CommandResult {
      exit_code: 1,
      stdout: """
        1 household in 1 party

        Event     Named  Unnamed  Headcount
        ceremony      2        0          2
        dinner        2        0          2

        4 questions are open in questions.csv, so these numbers may change:
          2 list
          2 events

        """,
    }

    expect meanwhile_of("“Gift”") == "It isn't read."
    expect meanwhile_of("“Evening only”").contains("stops --default")
    expect meanwhile_of("“Evening only”").contains("Renaming a heading such as “Dinner choice”")

    imported = output("import.csv")
    answer_ok_to_all()
    expect run_on(lists, "--default all").exit_code == 0 and output("import.csv") == imported
  })
}

test "an unticked checkbox under an event doesn't hold its row back" with scenarios {
  with_tool(() => {
    lines: List<Text> = [
      "Guests,All day,Evening,Address,RSVP",
      "Ann Wu,TRUE,FALSE,9 Hill Rd,FALSE",
      "Bob Fox,FALSE,TRUE,4 Mill Lane,TRUE",
    ]

    meanings = "--means 'all day=ceremony, dinner' --means evening=dinner"
    expect run_on([("list.csv", lines)], meanings) == CommandResult {
      stdout: """
        2 households in 2 parties

        Event     Named  Unnamed  Headcount
        ceremony      1        0          1
        dinner        2        0          2

        No questions are open.

        """,
    }

    expect imported_replies() == "- y"
  })
}

test "an unticked checkbox doesn't decline" with scenarios {
  with_tool(() => {
    tom = "Tom Ray,dinner only,27 Quay St"
    expect replies_to("RSVP,Number attending", ["{ann},FALSE,0", "{foxes},false,2", "{tom},TRUE,1"])
      == ("- yy y", "")
  })
}

test "a plain yes isn't recorded beside a note that names a guest" with scenarios {
  with_tool(() => {
    expect replies_to("RSVP,Notes", [
      "{lees},yes,just Sam and Jo",
      "{foxes},yes,kim is away",
      "{ann},yes,Ann is vegetarian",
      "Priya and Dev Patel,dinner only,27 Quay St,yes,driving from Devon",
    ]) == ("---- -- y yy", "2 reply")
  })
}

test "one list's “all” isn't recorded while another's “2” is asked about" with scenarios {
  with_tool(() => {
    lists: List<(Str, List<Text>)> = [
      ("bride.csv", ["Guests,Events,Address,RSVP", "{lees},all", "{foxes},all", "{ann},yes"]),
      (
        "groom.csv",
        ["Guests,Events,Address,RSVP,Number attending", "{lees},,2", "{foxes},no,2", "{ann},,"],
      ),
    ]

    expect run_on(lists).stdout.ends_with("may change:\n  2 reply\n")
    expect imported_replies() == "---- -- y"
    expect meanwhile_of("reply “2”").contains("anyone in this row, even from another row")

    answer_ok_to_all()
    expect run_on(lists).exit_code == 0 and imported_replies() == "---- -- y"
  })
}

test "a reply that's asked about only holds back the guests in its row" with scenarios {
  with_tool(() => {
    ran = run_on([
      ("bride.csv", ["Guests,Events,Address,RSVP", "{lees},\"Sam and Jo yes, others no\""]),
      ("groom.csv", ["Guests,Events,Address,RSVP", "Sam and Jo Lee,dinner only,12 Elm St,1"]),
    ])

    expect ran.stdout.ends_with("may change:\n  1 reply\n") and imported_replies() == "--nn"
  })
}

test "a “#” column that has a number twice is asked about" with scenarios {
  with_tool(() => {
    ran = run_on([
      (
        "bride.csv",
        [
          "Guests,#,Events,Address",
          "Ann Wu,2,dinner only,9 Hill Rd",
          "Bob and Kim Fox,2,dinner only,4 Mill Lane",
        ],
      ),
      (
        "groom.csv",
        [
          "#,Guests,Events,Address",
          "2,Tom Ray,dinner only,27 Quay St",
          "1,Priya Patel,dinner only,12 Elm St",
        ],
      ),
    ])

    expect ran.exit_code == 1 and ran.stdout.ends_with("may change:\n  1 list\n")
    expect ran.stdout.contains("dinner        5        0          5")
    expect output("questions.csv").contains("bride.csv: column “#”")
  })
}

test "a held row's question names its guests whom another list has invited" with scenarios {
  with_tool(() => {
    lists: List<(Str, List<Text>)> = [
      ("bride.csv", ["Guests,Events,Address", "Sam and Jo Lee (tbc),dinner only,12 Elm St"]),
      (
        "groom.csv",
        [
          "Guests,Events,Address",
          "Sam and Jo Lee,all,12 Elm St",
          "Sam Fox,dinner only,4 Mill Lane",
        ],
      ),
    ]

    expect run_on(lists) == CommandResult {
      exit_code: 1,
      stdout: """
        2 households in 2 parties

        Event     Named  Unnamed  Headcount
        ceremony      2        0          2
        dinner        3        0          3

        1 question is open in questions.csv, so these numbers may change:
          1 row held back

        """,
    }

    expect meanwhile_of("“tbc”")
      == "Nothing in this row is imported."
        + " But Sam Lee is imported from groom.csv row 2, and invited to ceremony and dinner."
        + " Jo Lee is imported from groom.csv row 2, and invited to ceremony and dinner."

    imported = output("import.csv")
    answer_ok_to_all()
    expect run_on(lists).exit_code == 0 and output("import.csv") == imported
  })
}
