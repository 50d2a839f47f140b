// Reads an existing reply, and decides whom it can be recorded for without guessing.
import ./people { Member }
import ./who
import ./words { Word }

// `member` is a position in the row.
pub data Answer { member: Size, attends: Bool }

pub type Reply =
  | awaited
  | declined
  | accepted  // A plain "yes", which doesn't say how many.
  | everyone
  | zero  // It declines, unless it's only what a column of numbers holds until there's a reply.
  | count(Int)
  | by_name(List<Answer>)
  | unclear

// Whether all the people whom it names are in a row of this size.
pub spec fn Reply.fits(self, row_size: Int) -> Bool {
  if self is :by_name(answers) {
    every answer in answers { answer.member < row_size }
  } else {
    true
  }
}

// Whether it says that a member is coming, or isn't, supposing that it's clear whom it's for.
pub spec fn Reply.says(self, member: Int, attends: Bool, host: Size?) -> Bool {
  match self {
    :declined | :zero => not attends
    :count(coming) if host is some(first) => attends == (turn(member, first) < coming)
    :accepted | :everyone | :count(_) => attends
    :by_name(answers) => any answer in answers {
      answer.member == member and answer.attends == attends
    }
    :awaited | :unclear => false
  }
}

// A number counts the host first, and then the places in their order.
spec fn turn(member: Int, host: Int) -> Int {
  if member == host { 0 } else if member < host { member + 1 } else { member }
}

// Whether `answers` is all that it says of a row's members, and nothing else.
pub spec fn Reply.gives(self, answers: [Answer], row_size: Int, host: Size?) -> Bool {
  is_sound = every answer in answers {
    answer.member < row_size and @says(answer.member, answer.attends, host)
  }

  is_sound and every member in 0..row_size {
    every attends: Bool {
      if @says(member, attends, host) {
        any answer in answers { answer.member == member and answer.attends == attends }
      }
    }
  }
}

pub data Senders {
  row_size: Size,
  has_unnamed: Bool,
  may_be_fewer: Bool,
  household_size: Size?,  // It's none if the lists leave it in doubt.
  host: Size? = none,     // The row's only named guest, unless it's a guess who comes with them.
} where if host is some(at) { at < row_size } else { true }

// Whether a plain "yes" can be taken for everyone in the row.
fn Senders.is_yes_enough(self) -> Bool {
  not @has_unnamed and not (@may_be_fewer and @row_size > 1)
}

// Returns none if the couple has to be asked who is meant.
pub fn assign(reply: Reply, senders: Senders) -> List<Answer>? {
  spec is_smaller = reply is :count(number) and 0 < number < senders.row_size

  // A smaller number is recorded just when it has a host, and nothing in the row holds it back.
  claim if is_smaller {
    (result is not none) == (senders.host is not none and not senders.may_be_fewer)
  }

  // It answers for each member, and brings exactly that many, of whom the host is one.
  claim if is_smaller and reply is :count(coming) and result is some(answers) {
    answers.size == senders.row_size
      and answers.count(answer => answer.attends) == coming
      and senders.host is some(host)
      and answers[host].attends
      and every at, answer in answers { answer.member == at }
  }

  // Any other number is recorded just when it's the whole household, and they're all in this row.
  claim if not is_smaller and reply is :count(coming) {
    (result is not none)
      == (senders.household_size == senders.row_size and coming == senders.row_size)
  }

  // So it never singles anyone out, or brings more or fewer people than it says.
  claim if not is_smaller and reply is :count(coming) and result is some(answers) {
    senders.household_size is some(size)
      and size == coming
      and answers.size == coming
      and every at in 0..answers.size { answers[at].member == at and answers[at].attends }
  }

  // Otherwise, only a reply that names people can tell two members of a row apart.
  claim if not is_smaller
      and reply is not :by_name(_)
      and result is some(answers)
      and answers.size > 0 {
    answers.size == senders.row_size
      and every answer in answers { answer.attends == answers[0].attends }
  }

  // A plain "yes" is recorded just when nothing in its row suggests that it's for fewer.
  claim if reply is :accepted {
    (result is none) == (senders.has_unnamed or (senders.may_be_fewer and senders.row_size > 1))
  }

  claim if reply.fits(senders.row_size) and result is some(answers) {
    reply.gives(answers, senders.row_size, senders.host)
  }

  match reply {
    :awaited => some([])
    :declined | :zero => for_all(senders.row_size, false)
    :accepted if senders.is_yes_enough() => for_all(senders.row_size, true)
    :everyone => for_all(senders.row_size, true)
    :count(coming) if coming == senders.row_size and senders.household_size == senders.row_size =>
      for_all(senders.row_size, true)
    :count(coming)
      if senders.host is some(host)
        and 0 < coming < senders.row_size
        and not senders.may_be_fewer => for_host(senders.row_size, host, coming)
    :by_name(answers) => answers
    :accepted | :count(_) | :unclear => none
  }
}

fn for_all(size: Size, attends: Bool) -> List<Answer> {
  List.filled_by(size, member => Answer { member, attends })
}

// The host is coming, and the rest of the number fills the first places.
fn for_host(size: Size, host: Size, coming: Int) -> List<Answer> {
  end = if host < coming { coming } else { coming - 1 }
  List.filled_by(size, member => Answer { member, attends: member == host or member < end })
}

// Reads a row's cells, one from each reply column, as one reply.
pub fn read_cells(cells: [Text], members: [Member]) -> Reply {
  claim result.fits(members.size)

  filled = cells.filter(cell => not cell.is_empty()).map(cell => read(cell, members))
  if filled.size < cells.size and filled.all(reply => reply is :zero) { return :awaited }
  combine(filled, members.size)
}

// Returns the part that says most about who is coming, if the others agree with it. A plain "yes"
// gives way to a number above zero.
fn combine(parts: [Reply], row_size: Size) -> Reply {
  claim result is :unclear or every part in parts {
    part is :accepted or (agrees(part, result, row_size) and detail(part) <= detail(result))
  }

  // It never makes up a reply, or takes a plain "yes" over a number.
  claim parts.is_empty() or result is :unclear or parts.has(result)
  claim if parts.any(part => part is :count(_)) { result is not :accepted }

  has_count = parts.any(part => part is :count(_))
  telling = parts.filter(part => not (has_count and part is :accepted))
  fullest = telling.max_by(part => detail(part)) else return :awaited
  if telling.all(part => agrees(part, fullest, row_size)) { fullest } else { :unclear }
}

table detail(reply: Reply) -> Int {
  :zero or :count(_) => 0
  :accepted          => 1
  else               => 2
}

fn agrees(part: Reply, fullest: Reply, row_size: Size) -> Bool {
  match part {
    :unclear => false
    :zero | :count(_) => part.heads(row_size) == fullest.heads(row_size)
    else => part.verdicts(row_size) == fullest.verdicts(row_size)
  }
}

// How many people it brings.
fn Reply.heads(self, row_size: Size) -> Int {
  if self is :count(coming) { return coming }
  @verdicts(row_size).count(attends => attends == true)
}

// Whether each member is coming, where the reply says so in words.
fn Reply.verdicts(self, row_size: Size) -> List<Bool?> {
  List.filled_by(row_size, member => match self {
    :declined => some(false)
    :accepted | :everyone => some(true)
    :by_name(answers) if answers.has(Answer { member, attends: true }) => some(true)
    :by_name(answers) if answers.has(Answer { member, attends: false }) => some(false)
    :by_name(_) | :awaited | :zero | :count(_) | :unclear => none
  })
}

pub fn read(text: Str, members: [Member]) -> Reply {
  claim result.fits(members.size)

  phrase = words.split(text).filter(word => word.key != "!")
  key = words.phrase(phrase)
  if key is "" | "-" | "?" | "pending" | "awaiting" | "not yet" | "no reply" | "no response"
      | "tbc" {
    return :awaited
  }

  if verdict_for(key) is some(attends) {
    return if attends { :accepted } else { :declined }
  }

  if phrase.filter(word => not is_filler(word)) is [word] {
    if word.key is "all" | "everyone" { return :everyone }
    if word.key == "both" { return :count(2) }
    if word.count() is some(coming) {
      if coming > 0 { return :count(coming) }

      // "0 coming" declines, but "yes, 0" may be a guest who brings nobody.
      has_yes = phrase.any(other => {
        verdict_for(other.key) == true and other.key is not "coming" | "attending"
      })

      return if has_yes { :unclear } else { :zero }
    }
  }

  :by_name(read_names(phrase, members) else return :unclear)
}

// A cross may be a tick or a refusal, so it's neither.
fn verdict_for(key: Str) -> Bool? {
  match key {
    "yes" | "y" | "true" | "✓" | "✔" | "accepted" | "accepts" | "attending" | "coming"
      | "confirmed" => true
    "no" | "n" | "false" | "declined" | "declines" | "regrets" | "not attending" | "not coming"
      | "can't come" => false
    else => none
  }
}

// The words around the number in "yes, for two".
fn is_filler(word: Word) -> Bool {
  verdict_for(word.key) == true
    or word.key is "," | "-" | ":" | "(" | ")" | "for" | "only" | "just" | "people"
}

// Reads "Sam and Jo yes, others no" or "Sam only".
fn read_names(phrase: [Word], members: [Member]) -> List<Answer>? {
  claim if result is some(found) {
    every answer in found { answer.member < members.size }
  }

  if phrase.last()?.key == "only" {
    coming = try who.select(phrase[..phrase.size - 1], members)
    return List.filled_by(members.size, member => Answer { member, attends: coming.has(member) })
  }

  var answers = List<Answer>(), start = 0
  for end in 1..=phrase.size {
    if end < phrase.size and phrase[end].key is not "," | ";" { continue }
    (subject, attends) = cut_verdict(phrase[start..end]) else continue

    // In "Sam and Jo, kids not coming", those before the comma may be the ones who are coming.
    if not attends and is_parted_by_comma(subject) { return none }
    unanswered =
      who.positions(members, _ => true).filter(at => not answers.any(answer => answer.member == at))
    chosen = if words.phrase(subject).trim_prefix("the ") is "others" | "rest"
        and not answers.is_empty() {
      copy unanswered
    } else {
      try who.select(subject, members)
    }

    if not chosen.all(at => unanswered.has(at)) { return none }
    answers.extend(chosen.map(member => Answer { member, attends }))
    start = end + 1
  }

  if start >= phrase.size { answers } else { none }
}

fn is_parted_by_comma(phrase: [Word]) -> Bool {
  phrase.split_where(word => word.key == ",").count(part => not part.is_empty()) > 1
}

// The longest verdict wins, so that "not coming" isn't read as "coming".
fn cut_verdict(clause: [Word]) -> (List<Word>, Bool)? {
  for at in 1..clause.size {
    attends = verdict_for(words.phrase(clause[at..])) else continue
    end = if clause[at - 1].key is ":" | "-" | "is" | "are" { at - 1 } else { at }
    return (clause[..end], attends)
  }

  none
}

// However a row's reply cells are combined, nobody is marked beyond what any one of them allows.
pub proof fn never_marks_too_many(parts: [Reply], senders: Senders) {
  claim if assign(combine(parts, senders.row_size), senders) is some(answers) {
    every part in parts { allows(part, answers, senders.row_size) }
  }

  whole = combine(parts, senders.row_size)
  answers = assign(whole, senders) else return
  prove every part in parts { allows(part, answers, senders.row_size) } by {
    if part is not :accepted { agreement_allows(part, whole, senders, answers) }
  }
}

proof fn agreement_allows(part: Reply, whole: Reply, senders: Senders, answers: [Answer]) {
  require assign(whole, senders) is some(assigned) and assigned == answers
  require agrees(part, whole, senders.row_size) and detail(part) <= detail(whole)

  claim allows(part, answers, senders.row_size)

  size = senders.row_size
  if whole is :count(_) { return }
  verdicts = whole.verdicts(size)
  prove every member in 0..size { is_marked(answers, member) == (verdicts[member] == true) }
  prove range_list(0, size).count(member => is_marked(answers, member)) == whole.heads(size)
}

spec fn allows(part: Reply, answers: [Answer], row_size: Size) -> Bool {
  marked = range_list(0, row_size).count(member => is_marked(answers, member))
  match part {
    :awaited | :declined | :zero | :unclear => marked == 0
    :count(coming) => marked <= coming
    :by_name(named) => every member in 0..row_size {
      if is_marked(answers, member) { is_marked(named, member) }
    }
    :accepted | :everyone => true
  }
}

spec fn is_marked(answers: [Answer], member: Int) -> Bool {
  any answer in answers { answer.member == member and answer.attends }
}
