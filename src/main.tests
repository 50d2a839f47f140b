// These tests run the real main on a simulated machine. This file has the helpers, and tests the
// command itself. The other main_*.tests files each take a subject.
import server/scenarios {
  CommandResult, check_all_or_nothing, check_concurrent, read_file, run_command, write_file,
}
import ./helpers { QuestionLine }

const list = """
  Guests,Events,Address,Reply
  Sam and Jo Lee plus two children,dinner only,"12 Elm St, Leeds"
  Ann Ray (all) and Tom Fox (dinner),,"3 Oak Rd, York","Ann yes, Tom no"
  """

const command = "--events ceremony,dinner -o out a.csv"

pub fn with_tool(scene: fn()) {
  scenarios.run(main, autostart: false, files: [("a.csv", list), ("b.txt", "Max, all")], scene)
}

// Each is a file's name and its lines.
pub type Files = List<(Text, List<Text>)>

pub fn one_list(rows: [Text], reply_headings: Str = "Reply") -> Files {
  [("list.csv", ["Guests,Events,Address,{reply_headings}"] + rows)]
}

pub fn run_on(lists: Files, options: Str = "", events: Str = "ceremony,dinner") -> CommandResult {
  for (name, lines) in lists { write_file(name, "{lines.join("\n")}\n") }
  run_command("--events {events} {options} -o out {lists.map(one => one.0).join(" ")}")
}

// Each is a question's Id and its answer.
pub fn save_answers(answers: [(Text, Text)]) {
  lines = answers.map(((id, answer)) => "An earlier question,\"{answer}\",{id}\n")
  write_file("out/questions.csv", "Question,Answer,Id\n{lines.join("")}")
}

pub fn answer_ok_to_all() { save_answers(asked().map(line => (copy line.id, copy "ok"))) }

// What a run prints. `heads` has each event's named guests and unnamed places, and `open` the
// number of open questions on each topic. There are as many parties as households, unless it says.
pub fn printed(
  households: Int,
  heads: [(Int, Int)],
  open: [(Int, Str)] = [],
  parties: Int? = none,
  events: Str = "ceremony,dinner",
) -> CommandResult {
  names = events.split(',').list()
  width = names.map(name => name.size).max() else 0
  var stdout = "{households.with_noun("household", "households")} in "
    + "{(parties else households).with_noun("party", "parties")}\n\n"
    + "{"Event".pad_end(width)}  Named  Unnamed  Headcount\n"
  for at, (named, unnamed) in heads {
    stdout += names[at].pad_end(width)
      + "{named}".pad_start(7)
      + "{unnamed}".pad_start(9)
      + "{named + unnamed}".pad_start(11)
      + "\n"
  }

  if open.is_empty() {
    return CommandResult { stdout: "{stdout}\nNo questions are open.\n" }
  }

  stdout += "\n{open.sum(topic => topic.0).with_noun("question is", "questions are")} open in"
    + " questions.csv, so these numbers may change:\n"
  for (count, topic) in open { stdout += "  {count} {topic}\n" }
  CommandResult { exit_code: 1, stdout }
}

fn refusal(message: Str) -> CommandResult {
  CommandResult { exit_code: 2, stderr: "invitations: {message}\n" }
}

pub fn output(name: Str) -> Text {
  text = read_file("out/{name}") else panic("it was written")
  text.trim_prefix("\u{feff}").replace("\r\n", "\n").trim_end()
}

// Shows each named guest in the import, with the initials of their events.
pub fn imported_names() -> List<Text> {
  helpers.import_lines(output("import.csv"))
    .filter(line => line.is_named())
    .map(line => "{line.who()} {line.initials()}")
}

// Shows each household's imported replies as y, n or -.
pub fn imported_replies() -> Text {
  helpers.import_lines(output("import.csv"))
    .group_by(line => line.household)
    .map((_, lines) => lines.map(line => line.mark()).join(""))
    .join(" ")
}

pub fn asked() -> List<QuestionLine> { helpers.question_lines(output("questions.csv")) }

// Returns the Meanwhile of the one question that has these words.
pub fn meanwhile_of(fragment: Str) -> Text {
  lines = asked()
  lines[helpers.find_question(lines, fragment)].meanwhile
}

pub fn lapsed_answers() -> List<Text> { helpers.lapsed_answers(asked()) }

// This test spells out the table, which the others leave to `printed`.
test "a list becomes an import, labels and headcounts" with scenarios {
  with_tool(() => {
    expect run_command(command) == CommandResult {
      stdout: """
        2 households in 3 parties

        Event     Named  Unnamed  Headcount
        ceremony      1        0          1
        dinner        4        2          6

        No questions are open.

        """,
    }

    expect output("import.csv") == """
      Party ID,Household ID,Title,First name,Last name,Suffix,Type,Listed with,ceremony,dinner,Reply,Listed in
      1,1,,Sam,Lee,,guest,,no,yes,,a.csv row 2
      1,1,,Jo,Lee,,guest,,no,yes,,a.csv row 2
      1,1,,,,,unnamed child,Sam Lee,no,yes,,a.csv row 2
      1,1,,,,,unnamed child,Sam Lee,no,yes,,a.csv row 2
      2,2,,Ann,Ray,,guest,,yes,yes,attending,a.csv row 3
      3,2,,Tom,Fox,,guest,,no,yes,declined,a.csv row 3
      """

    expect output("labels.csv") == """
      Household ID,Addressee,Address,Check address
      1,Sam and Jo Lee and 2 children,"12 Elm St, Leeds",
      2,Ann Ray and Tom Fox,"3 Oak Rd, York",
      """
  })
}

const readme: Str = embed "../README.md"
const example_bride: Str = embed "../example/bride.csv"
const example_groom: Str = embed "../example/groom.csv"

// Whether README.md has this text as an indented block.
fn is_shown(text: Str) -> Bool {
  lines = text.lines().map(line => if line.is_empty() { copy "" } else { "    {line}" })
  readme.contains("\n{lines.join("\n")}\n\n")
}

test "the example in README.md runs as shown" with scenarios {
  scenarios.run(main, autostart: false, () => {
    write_file("example/bride.csv", example_bride)
    write_file("example/groom.csv", example_groom)
    arguments = "--events ceremony,dinner --out out example/bride.csv example/groom.csv"
    expect is_shown(example_bride) and is_shown(example_groom) and is_shown("tmp/main {arguments}")

    first = run_command(arguments)
    expect first.exit_code == 1 and is_shown(first.stdout) and is_shown(asked()[0].text)

    save_answers([(asked()[0].id, "yes")])
    second = run_command(arguments)
    expect second.exit_code == 0 and is_shown(second.stdout)
  })
}

test "open questions give exit code 1, until they're answered" with scenarios {
  with_tool(() => {
    first = run_command("{command} b.txt")
    expect first.exit_code == 1 and first.stdout.ends_with("  1 name\n  1 address\n")
    write_file("out/questions.csv", output("questions.csv").replace("ok.]\",,", "ok.]\",ok,"))
    expect run_command("{command} b.txt").exit_code == 0
    expect run_command(command).exit_code == 0
    expect run_command("{command} b.txt").exit_code == 0
  })
}

test "nothing is written if an input can't be used" with scenarios {
  with_tool(() => {
    write_file("labels.csv", list)
    write_file("questions.csv", "My own notes")
    expect run_command("{command} x.csv") == refusal("\"x.csv\": no such file or folder")
    expect run_command("{command} ./a.csv") == refusal("./a.csv: It's given twice.")
    expect run_command("{command} --default lunch") == refusal("“lunch” isn't among the events.")
    expect run_command("--events dinner -o . labels.csv")
      == refusal("labels.csv: It would be overwritten. Choose another --out.")
    expect run_command("--events dinner -o . a.csv").exit_code == 2
    expect read_file("labels.csv") == list and read_file("questions.csv") == "My own notes"
    expect read_file("out/import.csv") is none and read_file("import.csv") is none
  })
}

test "nothing is written if a .csv list has no headings" with scenarios {
  with_tool(() => {
    expect run_on([("list.csv", ["Sam Lee,dinner only", "Ann Wu,all"])]) == refusal(
      "list.csv: It needs a row of headings, such as “Guests, Events, Address, Reply”."
        + " A list without headings has to be a .txt file, with no tabs between its words."
    )

    expect output_names.all(name => read_file("out/{name}") is none)
  })
}

test "a list is never overwritten, whichever output it's named after" with scenarios {
  with_tool(() => {
    name = each("import.csv", "labels.csv", "questions.csv")
    guests = "Id,Answer,Guests\n1,,Sam Lee\n"
    write_file(name, guests)
    expect run_command("--events dinner -o . a.csv ./{name}")
      == refusal("./{name}: It would be overwritten. Choose another --out.")
    expect read_file(name) == guests and read_file("a.csv") == list
  })
}

test "a folder that can't be made gives exit code 3" with scenarios {
  with_tool(() => expect run_command("--events dinner -o b.txt a.csv").exit_code == 3)
}

test "two runs at once act as if one ran after the other" with scenarios {
  with_tool(() => check_concurrent(command, "{command} b.txt"))
}

test "a kill, a power loss or a failing disk never loses the answers" with scenarios {
  with_tool(() => {
    _ = run_command("{command} b.txt")
    write_file("out/questions.csv", output("questions.csv").replace("ok.]\",,", "ok.]\",ok,"))
    check_all_or_nothing(command, ignored_files: ["out/labels.csv", "out/import.csv"])
  })
}
