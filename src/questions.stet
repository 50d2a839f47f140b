// The questions for the couple, and the answers that they typed into the last run's file.
import codec
import csv
import sha256
import ./sheet { Record }
import ./words { Unclear }

// Questions are listed in this order.
pub table Topic  | label: Str {
  held_row       | "row held back"
  list           | "list"
  same_person    | "same person?"
  same_places    | "same places?"
  same_household | "same household?"
  events         | "events"
  reading        | "wording"
  companions     | "companions"
  reply          | "reply"
  name           | "name"
  address        | "address"
}

pub type Status = open | assumed | answered

// The row that a question is about. `identity` has no row number in it, so that an answer stays
// with its row when a list is sorted or added to.
pub data Source { place: Text, text: Text, identity: Text }

pub data Question {
  id: Text,
  topic: Topic,
  status: Status,
  text: Text,
  meanwhile: Text,
  rows: Text,
}

// A line of the last run's file that has something in its Answer column.
data Answered { answer: Text, question: Text, rows: Text }

pub type Questions {
  pub readonly asked: Map<Text, Question> = Map(),
  answers: Map<Text, Answered> = Map(),
}

pub fn Questions.none_answered() -> Questions { Questions {} }

pub fn Questions.with_answers(file: [u8]) -> Questions {
  text = sheet.decode(file)
  records = sheet.records(text, sheet.separator_for(text, cells => are_headings(cells)))
  headings = records.first()?.cells else []
  if not are_headings(headings) {
    fail Unclear { why: "It needs its “Id” and “Answer” columns. Restore them, or move it away." }
  }

  var questions = Questions {}
  for record in records[1..] {
    id = cell(record, headings, "Id")
    answer = cell(record, headings, "Answer")
    if answer.is_empty() { continue }
    if questions.answers.get(id) is some(earlier) and earlier.answer != answer {
      fail Unclear { why: "Row {record.number} has a second answer to the same question." }
    }

    questions.answers[id] = Answered {
      answer,
      question: cell(record, headings, "Question"),
      rows: cell(record, headings, "Rows"),
    }
  }

  questions
}

fn are_headings(cells: [Text]) -> Bool { cells.has("Id") and cells.has("Answer") }

fn cell(record: Record, headings: [Text], heading: Str) -> Text {
  at = headings.find_where(each_heading => each_heading == heading) else return ""
  if record.cells.get(at) is some(text) { csv.unescape_formula(text) } else { "" }
}

// Asks something that's settled by changing a list, or by answering "ok" to `meanwhile`. An "ok"
// lapses when any of the rows changes.
pub fn Questions.raise(edit self, topic: Topic, sources: [Source], text: Str, meanwhile: Str) {
  id = id_for(topic, sources.map(source => "{source.identity}\n{source.text}\n{text}"))
  @asked[id] = Question {
    id,
    topic,
    status: if @answer_key(id) == "ok" { :answered } else { :open },
    text: "{text} [Change the list, or answer ok.]",
    meanwhile,
    rows: quote(sources),
  }
}

// A question of whether two things are the same. Each of `subjects` says which part of its source
// is meant.
pub data Comparison { topic: Topic, text: Text, sources: List<Source>, subjects: List<Text> }

fn Comparison.id(self) -> Text {
  id_for(@topic, List.filled_by(@sources.size, at => "{@sources[at].identity}\n{@subjects[at]}"))
}

pub fn Questions.answer_to(self, comparison: Comparison) -> Bool? {
  match @answer_key(comparison.id()) {
    "yes" | "y" | "same" => true
    "no" | "n" | "different" => false
    else => none
  }
}

// An assumption that has any answer but "ok" is open, since the answer may be meant to undo it.
pub fn Questions.compare(edit self, comparison: Comparison, status: Status, meanwhile: Str) {
  id = comparison.id()
  is_disputed = status is :assumed and @answers.has(id) and @answer_key(id) != "ok"
  @asked[id] = Question {
    id,
    topic: comparison.topic,
    status: if is_disputed { :open } else { status },
    text: "{comparison.text} [Answer yes or no.]",
    meanwhile,
    rows: quote(comparison.sources),
  }
}

fn Questions.answer_key(self, id: Str) -> Text {
  if @answers.get(id) is some(answered) { words.key_of(answered.answer) } else { "" }
}

// The order of the parts doesn't count, so neither does the order of the lists.
fn id_for(topic: Topic, parts: [Text]) -> Text {
  digest = sha256.sha256("{topic.name}\n{parts.sorted().join("\n")}")
  "Q{codec.hex(digest[..8])}"
}

fn quote(sources: [Source]) -> Text {
  sources.map(source => "{source.place}: {source.text}").join("\n")
}

pub fn Questions.open_count(self, topics: [Topic] = Topic.all) -> Int {
  @asked.count((_, question) => question.status is :open and topics.has(question.topic))
}

// An answer is kept even if its question no longer arises, since a list may be left out by mistake.
pub fn Questions.file(self) -> Text {
  var out = csv.Writer.for_people(',')
  out.write_row(["Status", "About", "Question", "Answer", "Meanwhile", "Rows", "Id"])
  for question in @asked.values().sorted_by(asked => (Int(asked.status), Int(asked.topic))) {
    out.write_row([
      question.status.name,
      question.topic.label,
      question.text,
      @answers.get(question.id)?.answer else "",
      question.meanwhile,
      question.rows,
      question.id,
    ])
  }

  for id, answered in @answers {
    if @asked.has(id) { continue }
    out.write_row([
      "no longer asked",
      "",
      answered.question,
      answered.answer,
      "",
      answered.rows,
      id,
    ])
  }

  "\u{feff}{out.take_text()}"
}
