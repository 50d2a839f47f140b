import ./events { Events }
import ./helpers { column_of }
import ./plan
import ./sheet

fn ask(edit questions: Questions, place: Str = "a.csv row 2", text: Str = "Sam") {
  questions.raise(:name, [Source { place, text, identity: "Sam" }], "Surname?", "Imported.")
}

fn answered_with(answer: Str) -> Questions {
  var first = Questions.none_answered()
  ask(edit first)
  Questions.with_answers(first.file().replace("ok.]\",,", "ok.]\",{answer},"))
}

test "“ok” closes a question, even if its row has moved" {
  var questions = answered_with("OK")
  ask(edit questions, place: "a.csv row 9")
  expect questions.open_count() == 0
}

test "any other answer is kept, and the question stays open" {
  var questions = answered_with("=ask Mum")
  ask(edit questions)
  expect questions.open_count() == 1
  expect Questions.with_answers(questions.file()).answers.values()[0].answer == "=ask Mum"
}

test "an answer lapses when its row changes, but stays in the file" {
  var questions = answered_with("ok")
  ask(edit questions, text: "Sam | dinner")
  expect questions.open_count() == 1
  expect Questions.with_answers(questions.file()).answers == questions.answers
}

test "the file's columns are in the order that the couple reads them in" {
  expect Questions.none_answered().file()
    == "\u{feff}Status,About,Question,Answer,Meanwhile,Rows,Id\r\n"
}

test "a file whose answers would be lost is refused" {
  expect Questions.with_answers(
    each("", "Id,Reply\nQ1,ok\n", "Id,Answer\nQ1,yes\nQ1,no\n")
  ) fails Unclear { .. }
}

// Rows that overlap, so that a question quotes several on separate lines. Between them they have
// every mark that could be taken for a separator.
table Listed | cells: Str {
  couple     | "Sam and Jo Lee\tall\t12 Elm St, Leeds\t1"
  family     | "Sam, Jo and Max Lee\tall; Jo dinner; Max ceremony\t12 Elm St, Leeds\t2"
  moved      | "Sam and Jo Lee\tdinner, ceremony\t\"Flat 2, 3 Oak Rd,\nYork, YO1 7HH\"\t"
  namesake   | "Samuel Lee\tdinner\t\t"
  groups     | "Jo, all; Max, dinner; Sam, all\t\t\tyes"
  nickname   | "Tom \"Tiny\" Ray\tall\t\t"
  formula    | "=A1; +1, @home\t\t\t"
}

const scraps: List<Text> = [
  "ok", "yes", "no", "ask Mum", "Zoë", ",", ";", "|", "\t", "\n", "\"", " ", "=", "+", "-", "@",
]

// How a spreadsheet saves the file, after the couple has perhaps rearranged it.
data Saving {
  has_semicolons: Bool,
  has_byte_order_mark: Bool,
  has_crlf: Bool,
  is_sorted: Bool,
  first_column: u8,
}

// A cell is only quoted if it has to be.
fn Saving.save(self, grid: [List<Text>]) -> Text {
  separator = if @has_semicolons { ";" } else { "," }
  question = column_of(grid[0], "Question")
  body = if @is_sorted { grid[1..].sorted_by(row => copy row[question]) } else { copy grid[1..] }
  lines = (grid[..1] + body).map(row => {
    first = Int(@first_column) % row.size
    (row[first..] + row[..first])
      .map(cell => {
        needs_quotes = cell.contains(separator) or cell.contains("\"") or cell.contains("\n")
        if needs_quotes { "\"{cell.replace("\"", "\"\"")}\"" } else { cell }
      })
      .join(separator)
  })

  ending = if @has_crlf { "\r\n" } else { "\n" }
  "{if @has_byte_order_mark { "\u{feff}" } else { "" }}{lines.join(ending)}{ending}"
}

// Returns the questions.csv that a run writes.
fn file_after_run(rows: [Listed], take questions: Questions) -> Text {
  events = Events("ceremony, dinner")
  text = "Guests\tEvents\tAddress\tReply\n{rows.map(row => row.cells).join("\n")}"
  var asked = questions
  _ = plan.make([sheet.read("a.tsv", text, events)], events, edit asked)
  asked.file()
}

fn Questions.typed(self) -> Map<Text, Text> {
  Map.of_pairs(@answers.map((id, answered) => (copy id, copy answered.answer)))
}

type ListedRows = List<Listed> where it.size <= 5
type Typing = List<u8> where it.size <= 4

test "answers are read back however a spreadsheet saves them" (
  rows: ListedRows,
  typings: [Typing; 4],
  saving: Saving,
) {
  var grid = csv.rows(file_after_run(rows, Questions.none_answered()), ',')
  (answer_at, id_at) = (column_of(grid[0], "Answer"), column_of(grid[0], "Id"))
  var typed = Map<Text, Text>()
  for at in 1..grid.size {
    answer = typings[at % 4].map(scrap => scraps[Int(scrap) % scraps.size]).join("")
    grid[at][answer_at] = answer
    if not answer.is_blank() { typed[grid[at][id_at]] = answer.trim() }
  }

  expect Questions.with_answers(saving.save(grid)).typed() == typed

  // They outlast the next run and another save, even if that run leaves out the list.
  for next_rows in [rows[..], []] {
    written = file_after_run(next_rows, Questions.with_answers(saving.save(grid)))
    expect Questions.with_answers(written).typed() == typed
    expect Questions.with_answers(saving.save(csv.rows(written, ','))).typed() == typed
  }
}

test "a question's own commas and semicolons aren't taken for the separator" {
  (separator, other) = each((",", ";"), (";", ","))
  quoted = "\"{"row{other} row\n".repeat(3)}\""
  file = ["Id", "Answer", "Rows\nQ1", "ok{other} ok", quoted].join(separator)
  expect Questions.with_answers(file).typed() == Map.of_pairs([("Q1", "ok{other} ok")])
}

// Returns each line's status and answer, and whether its Id has an anchor.
fn after_old_file(file: Str) -> List<Text> {
  events = Events("ceremony, dinner")
  sheets = [("bride.csv", "Bob Fox,"), ("groom.csv", "Robert Fox,dinner only")].map(
    ((name, row)) => {
      sheet.read(name, "Guests,Events,Address\n{row},\"4 Mill Lane, Ripon\"", events)
    }
  )

  var questions = Questions.with_answers(file)
  _ = plan.make(sheets, events, edit questions)
  helpers.question_lines(questions.file())
    .map(line => "{line.status}: {line.answer} {line.id.contains("/")}")
}

test "an answer under an Id without an anchor still counts, and is given one" {
  expect after_old_file("Id,Answer\nQ86a78f8505ce851e,ok\nQ18d64418106a4787,no\nQ1,ok")
    == ["assumed:  true", "answered: no true", "answered: ok true", "no longer asked: ok false"]
}
