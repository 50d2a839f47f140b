// What several files of tests share. It only runs the program and reads its output. Models of what
// the answers should be stay beside their tests, and use none of the program's logic.
import csv
import ./events { Events }
import ./plan { Plan }
import ./questions { Questions }
import ./sheet { Sheet }

// Shows a reply as y, n or -.
pub fn mark_for(attends: Bool?) -> Text {
  match attends {
    some(true) => "y"
    some(false) => "n"
    none => "-"
  }
}

// Shows each guest's recorded reply.
pub fn marks_in(made: Plan) -> Text {
  made.people.keys().map(person => mark_for(made.attends.get(person))).join("")
}

// Runs the lists again and again, for a couple whose unnamed children are the same in every row of
// a household, and are never one of the named guests.
pub fn settle_children(sheets: [Sheet], events: Events) -> (Plan, Questions) {
  var answers = "Id,Answer\n"
  loop {
    var asked = Questions.with_answers(answers)
    made = plan.make(sheets, events, edit asked)
    open = asked.asked.values().filter(one => one.status is :open and one.topic is :same_places)
    if open.is_empty() { return (made, asked) }
    for one in open {
      expect not answers.contains(one.id)
      answers += "{one.id},{if one.text.starts_with("Is ") { "no" } else { "yes" }}\n"
    }
  }
}

pub fn column_of(headings: [Text], heading: Str) -> Size {
  headings.find_where(one => one == heading) else panic("no column is headed {heading}")
}

// Returns each line below the headings, with its cells by their headings.
fn lines_of(file: Str) -> List<Map<Text, Text>> {
  rows = csv.rows(file.trim_prefix("\u{feff}"), ',')
  rows[1..].map(cells => {
    Map.of_pairs(List.filled_by(cells.size, at => (copy rows[0][at], copy cells[at])))
  })
}

pub data ImportLine {
  party: Text,
  household: Text,
  title: Text,
  first_name: Text,
  last_name: Text,
  suffix: Text,
  kind: Text,
  listed_with: Text,
  events: List<Text>,  // The headings of the events that have a yes.
  reply: Text,
  listed_in: Text,
}

pub fn import_lines(file: Str) -> List<ImportLine> {
  lines_of(file).map(cells => {
    headings = cells.keys()
    events = headings[column_of(headings, "Listed with") + 1..column_of(headings, "Reply")]
    expect events.all(event => cells[event] is "yes" | "no")
    ImportLine {
      party: cells["Party ID"],
      household: cells["Household ID"],
      title: cells["Title"],
      first_name: cells["First name"],
      last_name: cells["Last name"],
      suffix: cells["Suffix"],
      kind: cells["Type"],
      listed_with: cells["Listed with"],
      events: events.filter(event => cells[event] == "yes"),
      reply: cells["Reply"],
      listed_in: cells["Listed in"],
    }
  })
}

pub fn ImportLine.is_named(self) -> Bool { @listed_with.is_empty() }

// The guest's whole name, or the type of an unnamed place.
pub fn ImportLine.who(self) -> Text {
  if not @is_named() { return @kind }
  [@title, @first_name, @last_name, @suffix].filter(part => not part.is_empty()).join(" ")
}

// Shows the ceremony and the dinner as "cd".
pub fn ImportLine.initials(self) -> Text { @events.map(event => copy event[..1]).join("") }

pub fn ImportLine.mark(self) -> Text {
  expect @reply is "attending" | "declined" | ""
  mark_for(if @reply.is_empty() { none } else { @reply == "attending" })
}

pub data LabelLine { household: Text, addressee: Text, address: Text, check: Text }

pub fn label_lines(file: Str) -> List<LabelLine> {
  lines_of(file).map(cells => LabelLine {
    household: cells["Household ID"],
    addressee: cells["Addressee"],
    address: cells["Address"],
    check: cells["Check address"],
  })
}

pub data QuestionLine {
  status: Text,
  about: Text,
  text: Text,
  answer: Text,
  meanwhile: Text,
  rows: Text,
  id: Text,
}

pub fn question_lines(file: Str) -> List<QuestionLine> {
  lines_of(file).map(cells => QuestionLine {
    status: cells["Status"],
    about: cells["About"],
    text: cells["Question"],
    answer: cells["Answer"],
    meanwhile: cells["Meanwhile"],
    rows: cells["Rows"],
    id: cells["Id"],
  })
}

// Writes the lines back, as the couple's spreadsheet would save them.
pub fn questions_file(lines: [QuestionLine]) -> Text {
  var out = csv.Writer.for_people(',')
  out.write_row(["Status", "About", "Question", "Answer", "Meanwhile", "Rows", "Id"])
  for one in lines {
    out.write_row([one.status, one.about, one.text, one.answer, one.meanwhile, one.rows, one.id])
  }

  out.take_text()
}

pub fn QuestionLine.has_lapsed(self) -> Bool { @status == "no longer asked" }

// Finds the one question that has these words, and is still asked.
pub fn find_question(lines: [QuestionLine], fragment: Str) -> Size {
  [at] = List.filled_by(lines.size, at => at).filter(at => {
    not lines[at].has_lapsed() and lines[at].text.contains(fragment)
  }) else panic("one question should have “{fragment}”: {lines}")

  at
}

pub fn lapsed_answers(lines: [QuestionLine]) -> List<Text> {
  lines.filter(line => line.has_lapsed()).map(line => line.answer).sorted()
}
