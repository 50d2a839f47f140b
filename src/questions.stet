// The questions for the couple, and the answers that they typed into the last run's file.
part bare_ids, displaced_answers, typed_answers

import csv
import ./anchors { Anchor, Ask, Fact, Spot, Tag }
import ./known_rows { KnownRows, Source }
import ./records { Record }
import ./words { Unclear }

// Questions are listed in this order, under their `label`. `saved_as` is digested into every Id, so
// changing it would make the couple's saved answers lapse.
pub table Topic  | label: Str        | saved_as: Str {
  held_row       | "row held back"   | "held_row"
  list           | "list"            | "list"
  same_person    | "same person?"    | "same_person"
  same_places    | "same places?"    | "same_places"
  same_household | "same household?" | "same_household"
  events         | "events"          | "events"
  wording        | "wording"         | "reading"
  companions     | "companions"      | "companions"
  reply          | "reply"           | "reply"
  name           | "name"            | "name"
  address        | "address"         | "address"
}

table topic_of(ask: Ask) -> Topic {
  :held_row                       => :held_row
  :list                           => :list
  :same_person                    => :same_person
  :same_places                    => :same_places
  :same_household                 => :same_household
  :no_events or :different_events => :events
  :wording                        => :wording
  :count or :nameless_party or :companions_clash => :companions
  :whose_reply or :replies_disagree or :narrow_reply => :reply
  :name                           => :name
  :address                        => :address
}

pub type Status = open | assumed | answered

// An Id is a digest of the question's wording and rows, and then its anchor.
pub data Question {
  id: Text,
  anchor: Anchor,
  topic: Topic,
  status: Status,
  text: Text,
  meanwhile: Text,
  rows: Text,
  answer_id: Text?,  // The Id that its answer was saved under.
}

// What an answer says, whichever question it's beside. `other` may be a fact, or just a remark.
type Verdict = ok | yes | no | other

table verdict_for(key: Str) -> Verdict {
  "ok"                       => :ok
  "yes" or "y" or "same"     => :yes
  "no" or "n" or "different" => :no
  else                       => :other
}

// A line of the last run's file that has something in its Answer column.
data Answered { answer: Text, verdict: Verdict, anchor: Anchor?, question: Text, rows: Text }

pub type Questions {
  pub readonly asked: Map<Text, Question> = Map(),  // By the digests in their Ids.
  answers: Map<Text, Answered> = Map(),             // By Id.
  answer_ids: Map<Text, Text> = Map(),              // By the digests in them.
  fact_ids: Map<Text, List<Text>> = Map(),          // By the marks of their rows.
  saved_statuses: Map<Text, Text> = Map(),          // By Id.
  uses: Map<Text, Use> = Map(),                     // By Id.
  rows: KnownRows = KnownRows(),
}

pub fn Questions.none_answered() -> Questions { Questions {} }

pub fn Questions.with_answers(file: [u8]) -> Questions {
  text = records.decode(file)
  lines = records.read(text, cells => if are_headings(cells) { :sure } else { :no }).rows
  headings = lines.first()?.cells else []
  if not are_headings(headings) {
    fail Unclear { why: "It needs its “Id” and “Answer” columns. Restore them, or move it away." }
  }

  var questions = Questions {}
  for record in lines[1..] {
    id = cell(record, headings, "Id")
    answer = cell(record, headings, "Answer")
    if answer.is_empty() { continue }
    if questions.answers.get(id) is some(earlier) and earlier.answer != answer {
      fail Unclear { why: "Row {record.number} has a second answer to the same question." }
    }

    questions.saved_statuses[id] = cell(record, headings, "Status")
    questions.keep(id, Answered {
      answer,
      verdict: verdict_for(words.key_of(answer)),
      anchor: anchors.read(id.cut('/').1 else ""),
      question: cell(record, headings, "Question"),
      rows: cell(record, headings, "Rows"),
    })
  }

  questions
}

fn Questions.keep(edit self, id: Str, take answered: Answered) {
  (digest, rest) = id.cut('/')
  if answered.fact() is not none and answered.anchor is some(anchor) {
    for spot in anchor.spots { @fact_ids.get_or_insert(spot.mark.row, []).push_unique(id) }
  } else if answered.anchor is not none or (rest is none and not @answer_ids.has(digest)) {
    @answer_ids[digest] = id
  }

  @answers[id] = answered
}

fn are_headings(cells: [Text]) -> Bool { cells.has("Id") and cells.has("Answer") }

fn cell(record: Record, headings: [Text], heading: Str) -> Text {
  at = headings.find_where(each_heading => each_heading == heading) else return ""
  if record.cells.get(at) is some(text) { csv.unescape_formula(text) } else { "" }
}

// Asks something that's settled by a fact, by changing a list, or by answering "ok" to `meanwhile`.
// An "ok" lapses when any of the rows changes. `tags` says which part of each row is meant, if not
// all.
pub fn Questions.raise(
  edit self,
  ask: Ask,
  sources: [Source],
  text: Str,
  meanwhile: Str,
  tags: [Tag] = [],
) {
  topic = topic_of(ask)
  digest = digest_of(topic, sources.map(source => "{source.identity}\n{source.text}\n{text}"))
  gist = anchors.digest(if ask.has_fixed_wording() { text } else { meanwhile }, 3)

  // Places that nothing tells apart share one question.
  var anchor = Anchor { ask, gist, spots: [] }
  if @asked.get(digest) is some(same) { anchor.include(same.anchor.spots) }
  anchor.include(List.filled_by(sources.size, at => {
    Spot { mark: sources[at].mark, tags: if tags.is_empty() { [] } else { [tags[at]] } }
  }))

  anchor.round = @next_round(anchor)
  verdict = @verdict_on(digest)
  is_ok = verdict == :ok
  is_unusable = ask.fact is none and verdict is some(:yes | :no | :other)
  @asked[digest] = Question {
    id: id_of(digest, anchor),
    anchor,
    topic,
    status: if is_ok { :answered } else { :open },
    text: "{text} [{hint_for(if anchor.is_about_namesakes() { none } else { ask.fact })}]",
    meanwhile: if is_unusable {
      "{not_used("Only ok can be typed here.")} {meanwhile}"
    } else {
      meanwhile
    },
    rows: quote(sources),
    answer_id: if is_ok or is_unusable { @answer_ids.get(digest) } else { none },
  }
}

fn hint_for(fact: Fact?) -> Text {
  wanted = match fact {
    some(:guests) => "its guests as in “Sam and Jo Lee + 1, all”"
    some(:name) => "their first name and surname"
    some(:count) => "a number from 0 to 99"
    some(:events) => "their events as a list would have them"
    some(:reply) => "“all”, “no” or names"
    some(:address) => "the address with its number or postcode"
    none => return "Change the list, or answer ok."
  }

  "Type {wanted}, change the list, or answer ok."
}

// A question of whether two things are the same. Each of `subjects` says which part of its source
// is meant.
pub data Comparison { ask: Ask, text: Text, sources: List<Source>, subjects: List<Text> }

fn Comparison.digest(self) -> Text {
  digest_of(
    topic_of(@ask),
    List.filled_by(@sources.size, at => "{@sources[at].identity}\n{@subjects[at]}"),
  )
}

fn Comparison.anchor(self) -> Anchor {
  var anchor = Anchor { ask: @ask, gist: "", spots: [] }
  anchor.include(List.filled_by(@sources.size, at => @sources[at].compared_spot(@subjects[at])))
  anchor
}

pub fn Questions.answer_to(self, comparison: Comparison) -> Bool? {
  match try @verdict_on(comparison.digest()) {
    :yes => true
    :no => false
    :ok | :other => none
  }
}

// An assumption that has any answer but "ok" is open, since the answer may be meant to undo it.
pub fn Questions.compare(edit self, comparison: Comparison, status: Status, meanwhile: Str) {
  digest = comparison.digest()
  anchor = comparison.anchor()
  verdict = @verdict_on(digest)
  is_disputed = status is :assumed and verdict is some(:yes | :no | :other)
  is_unusable = verdict is some(:ok | :other) and (is_disputed or status is :open)
  @asked[digest] = Question {
    id: id_of(digest, anchor),
    anchor,
    topic: topic_of(comparison.ask),
    status: if is_disputed { :open } else { status },
    text: "{comparison.text} [Answer yes or no.]",
    meanwhile: if is_unusable {
      "{not_used("It isn't yes or no.")} {meanwhile}"
    } else {
      meanwhile
    },
    rows: quote(comparison.sources),
    answer_id: @answer_ids.get(digest),
  }
}

// Returns none if the question has no answer, or has a fact.
fn Questions.verdict_on(self, digest: Str) -> Verdict? {
  @answers[try @answer_ids.get(digest)].verdict
}

// The order of the parts doesn't count, so neither does the order of the lists.
fn digest_of(topic: Topic, parts: [Text]) -> Text {
  "Q{anchors.digest("{topic.saved_as}\n{parts.sorted().join("\n")}", 8)}"
}

fn id_of(digest: Str, anchor: Anchor) -> Text { "{digest}/{anchor.written()}" }

fn quote(sources: [Source]) -> Text {
  sources.map(source => "{source.place}: {source.text}").join("\n")
}

pub fn Questions.open_count(self, topics: [Topic] = Topic.all) -> Int {
  @asked.count((_, question) => question.status is :open and topics.has(question.topic))
}

// The Ids of the answers that are beside a question.
fn Questions.shown_answers(self) -> Set<Text> {
  Set.of(@asked.filter_map((_, question) => question.answer_id))
}

// An answer is kept even if its question no longer arises, since a list may be left out by mistake.
pub fn Questions.file(self) -> Text {
  var out = csv.Writer.for_people(',')
  out.write_row(["Status", "About", "Question", "Answer", "Meanwhile", "Rows", "Id"])
  for question in @asked.values().sorted_by(asked => (Int(asked.status), Int(asked.topic))) {
    out.write_row([
      question.status.name,
      question.topic.label,
      question.text,
      if question.answer_id is some(id) { @answers[id].answer } else { "" },
      question.meanwhile,
      question.rows,
      question.id,
    ])
  }

  shown = @shown_answers()
  for id, answered in @answers {
    if shown.has(id) { continue }
    out.write_row([
      "no longer asked",
      "",
      answered.question,
      answered.answer,
      "",
      answered.rows,
      if @has_lapsed(answered) { @lapsed_id(id) } else { id },
    ])
  }

  "\u{feff}{out.take_text()}"
}
