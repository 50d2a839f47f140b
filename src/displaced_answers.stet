// Keeps answers from lapsing when other answers reword their questions, join or divide the rows
// that those quote, or leave nothing to ask.
part of questions

// Call this once everything has been asked.
pub fn Questions.list_displaced(edit self) {
  shown = @shown_answers()
  displaced = @answers.keys().filter(id => not shown.has(id) and @has_same_rows(@answers[id]))
  if displaced.is_empty() { return }

  // Without such an answer, only a change to the lists or the options can have displaced any.
  has_corrections = @uses.any((_, use) => use.done is not none)
    or @asked.any((_, question) => question.status is :answered and question.anchor.ask.compares())

  var digests_of = Map<Text, List<Text>>()
  for digest, question in @asked {
    for subject in question.anchor.subjects() { digests_of.get_or_insert(subject, []).push(digest) }
  }

  for id in displaced {
    anchor = @answers[id].anchor else panic("it has rows")
    related = anchor.subjects().flat_map(subject => digests_of.get(subject) else [])
    if @follow_rewording(id, anchor, related) or not has_corrections { continue }
    @list_answer(id, anchor, Set.of(related).keys())
  }
}

// Whether nothing has changed in its rows that would have made it lapse.
fn Questions.has_same_rows(self, answered: Answered) -> Bool {
  answered.anchor is some(anchor) and anchor.spots.all(spot => {
    if answered.fact() is some(fact) {
      @is_current(spot, fact)
    } else {
      @rows.get(spot.mark.row)?.mark == spot.mark
    }
  })
}

fn Questions.is_ok(self, id: Str) -> Bool { @answers[id].key() == "ok" }

// An ok stays with a question about the same guests that has the same Meanwhile.
fn Questions.follow_rewording(edit self, id: Str, anchor: Anchor, related: [Text]) -> Bool {
  if not @is_ok(id) or anchor.ask.compares() { return false }
  digest = related.first_where(digest => {
    @asked[digest].anchor == anchor and @asked[digest].answer_id is none
  }) else return false

  edit question = @asked[digest]
  question.id = id
  question.answer_id = id
  question.status = :answered
  true
}

// `related` is the questions about any of the answer's guests, or of its whole rows.
fn Questions.list_answer(edit self, id: Str, anchor: Anchor, related: [Text]) {
  if @uses.get(id)?.refusal is some(why) {
    if related.any(digest => @asked[digest].anchor.ask.fact == anchor.ask.fact) { return }
    meanwhile = "{not_used(why)} The question no longer arises, so you can clear it."
    @asked[id] = @restored(id, anchor, :open, meanwhile)
    return
  }

  is_understood = @is_ok(id)
    or @answers[id].fact() is not none
    or (anchor.ask.compares() and @answers[id].is_verdict())
  if not is_understood { return }

  var meanwhile = "The question no longer arises, so this answer changes nothing."
  if @is_ok(id) and not anchor.ask.compares() and not anchor.ask.has_fixed_wording() {
    for digest in related {
      edit question = @asked[digest]
      is_alike = question.anchor.ask == anchor.ask and question.anchor.gist == anchor.gist
      if not is_alike or question.answer_id is not none { continue }
      if question.status is :open { question.meanwhile += " An earlier ok accepts this." }
      question.status = :answered
      meanwhile = "It counts for the same question about the rows as they're now grouped."
    }
  }

  @asked[id] = @restored(id, anchor, :answered, meanwhile)
}

// Returns the two members that each yes or no about people is for.
pub fn Questions.compared_people(self) -> List<List<Spot>> {
  @answers.filter_map((_, answered) => {
    anchor = try answered.anchor
    if anchor.ask is :same_person and sameness(answered.key()) is not none {
      anchor.spots
    } else {
      none
    }
  })
}
