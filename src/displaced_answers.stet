// Keeps answers from lapsing when other answers reword their questions, join or divide the rows
// that those quote, or leave nothing to ask.
part of questions

// Call this once everything has been asked.
pub fn Questions.list_displaced(edit self) {
  shown = @shown_answers()
  displaced = @answers.keys().filter(id => not shown.has(id) and @has_same_rows(@answers[id]))
  if displaced.is_empty() { return }

  // Without such an answer, only a change to the lists or the options can have displaced any.
  has_corrections = @uses.any((_, use) => use.done is not none)
    or @asked.any((_, question) => question.status is :answered and question.anchor.ask.compares())

  var digests_of = Map<Text, List<Text>>()
  for digest, question in @asked {
    for subject in question.anchor.subjects() { digests_of.get_or_insert(subject, []).push(digest) }
  }

  var rest = List<(Text, Anchor, List<Text>)>()
  for id in displaced.sorted() {
    anchor = @answers[id].anchor else panic("it has rows")
    related = Set.of(anchor.subjects().flat_map(subject => digests_of.get(subject) else [])).keys()
    if not @follow_rewording(id, anchor, related) { rest.push((id, anchor, related)) }
  }

  if not has_corrections { return }
  for (id, anchor, related) in rest { @list_answer(id, anchor, related) }
}

// Whether nothing has changed in its rows that would have made it lapse.
fn Questions.has_same_rows(self, answered: Answered) -> Bool {
  answered.anchor is some(anchor) and anchor.spots.all(spot => {
    if answered.fact() is some(fact) {
      @rows.keeps_fact(fact, spot)
    } else {
      @rows.keeps_verdict(anchor.ask, spot)
    }
  })
}

// An ok stays with a question about the same guests that has the same Meanwhile.
fn Questions.follow_rewording(edit self, id: Str, anchor: Anchor, related: [Text]) -> Bool {
  if @answers[id].verdict is not :ok or anchor.ask.compares() { return false }
  digest = related.first_where(digest => {
    question = @asked[digest]
    question.answer_id is none
      and question.anchor.is_alike(anchor)
      and question.anchor.spots == anchor.spots
  }) else return false

  edit question = @asked[digest]
  question.id = id
  question.answer_id = id
  question.status = :answered
  true
}

// `related` is the questions about any of the answer's guests, or of its whole rows.
fn Questions.list_answer(edit self, id: Str, anchor: Anchor, related: [Text]) {
  if @uses.get(id)?.refusal is some(why) {
    if related.any(digest => @asked[digest].anchor.ask.fact == anchor.ask.fact) { return }
    meanwhile = "{not_used(why)} The question no longer arises, so you can clear it."
    @asked[id] = @restored(id, anchor, :open, meanwhile)
    return
  }

  verdict = @answers[id].verdict
  is_understood = verdict is :ok
    or @answers[id].fact() is not none
    or (anchor.ask.compares() and verdict is :yes | :no)
  if not is_understood { return }

  var meanwhile = "The question no longer arises, so this answer changes nothing."
  if verdict is :ok and not anchor.ask.compares() and not anchor.ask.has_fixed_wording() {
    for digest in related {
      edit question = @asked[digest]
      if not question.anchor.is_alike(anchor) or question.answer_id is not none { continue }
      if question.status is :open { question.meanwhile += " An earlier ok accepts this." }
      question.status = :answered
      meanwhile = "It counts for the same question about the rows as they're now grouped."
    }
  }

  @asked[id] = @restored(id, anchor, :answered, meanwhile)
}

// Returns the two members that each yes or no about people is for.
pub fn Questions.compared_people(self) -> List<List<Spot>> {
  @answers.filter_map((_, answered) => {
    anchor = try answered.anchor
    if anchor.ask is :same_person and answered.verdict is :yes | :no { anchor.spots } else { none }
  })
}
