// Finds the facts that the couple has typed for a row, and lists them with what became of them.
part of questions

// A fact, as it bears on one of its question's rows. `tags` says which part of the row it's for.
pub data Typed {
  id: Text,
  text: Text,
  tags: List<Tag>,
  round: Int,
  row_count: Size,
  is_for_namesakes: Bool,
}

// What became of a fact. It's `replaced` if another fact corrects the same thing in one of its
// rows.
data Use { done: Text? = none, refusal: Text? = none, is_replaced: Bool = false }

fn Answered.fact(self) -> Fact? {
  if @verdict is :ok { none } else { (try @anchor).ask.fact }
}

// Facts only count for rows that have been noted.
pub fn Questions.note_row(edit self, source: Source) { @rows.note(source) }

// It's an answer to a question that asked for this kind of fact about these members of this row.
// None of the rows that the question quoted has changed, and for a reply, nor have their replies.
spec fn Questions.was_typed_for(self, typed: Typed, source: Source, fact: Fact) -> Bool {
  answered = @answers.get(typed.id) else return false
  anchor = answered.anchor else return false
  is_for_row = any spot in anchor.spots {
    spot.mark.row == source.mark.row and spot.tags == typed.tags
  }

  is_unchanged = every spot in anchor.spots {
    @rows.by_mark.get(spot.mark.row) is some(now)
      and (fact is not :reply or now.mark.replies == spot.mark.replies)
  }

  answered.answer == typed.text and anchor.ask.fact == fact and is_for_row and is_unchanged
}

// The latest come first.
pub fn Questions.facts_for(self, source: Source, fact: Fact) -> List<Typed> {
  claim every typed in result { @was_typed_for(typed, source, fact) }

  ids = @fact_ids.get(source.mark.row) else return []
  found = ids.filter_map(id => @typed_for(id, source, fact))
  found.sorted_by(typed => (-typed.round, copy typed.id))
}

fn Questions.typed_for(self, id: Str, source: Source, fact: Fact) -> Typed? {
  claim if result is some(typed) { @was_typed_for(typed, source, fact) }

  answered = try @answers.get(id)
  anchor = try answered.anchor
  if answered.fact() != fact or not anchor.spots.all(spot => @rows.keeps_fact(fact, spot)) {
    return none
  }

  own = try anchor.spots.first_where(spot => spot.mark.row == source.mark.row)
  Typed {
    id,
    text: answered.answer,
    tags: own.tags,
    round: anchor.round,
    row_count: anchor.spots.size,
    is_for_namesakes: anchor.is_about_namesakes(),
  }
}

// Returns the round for a new question, once the facts have been used.
fn Questions.next_round(self, anchor: Anchor) -> Int {
  fact = anchor.ask.fact else return 0
  var round = 0
  for spot in anchor.spots {
    source = @rows.find(anchor.ask, spot) else continue
    for typed in @facts_for(source, fact) {
      is_used = @uses.get(typed.id) is some(use) and use.refusal is none
      if is_used and (typed.tags.is_empty() or typed.tags.any(tag => spot.tags.has(tag))) {
        round = max(round, typed.round + 1)
      }
    }
  }

  round
}

// Returns what the first usable fact says. `read` also returns a sentence on what was done.
pub fn Questions.use_first<T>(
  edit self,
  facts: [Typed],
  read: fn(Typed) -> (T, Text) fails Unclear,
) -> T? {
  var chosen: T? = none
  for typed in facts {
    edit use = @uses.get_or_insert(typed.id, Use {})
    if typed.is_for_namesakes {
      use.refusal = "Two guests here have that name, so change the list to tell them apart."
      continue
    }

    (value, done) = read(typed) catch e {
      use.refusal = e.why
      continue
    }

    if chosen is none {
      chosen = value
      use.done = done
    } else {
      use.is_replaced = true
    }
  }

  chosen
}

fn Use.meanwhile(self) -> Text {
  if @refusal is some(why) { return not_used(why) }
  done = @done else return "Another answer about these rows has replaced this one."
  if @is_replaced {
    "{done} But another answer has replaced this in some of these rows."
  } else {
    done
  }
}

fn not_used(why: Str) -> Text { "Your answer wasn't used. {why}" }

// A fact that's used usually stops its question from arising, so this puts the question back.
pub fn Questions.list_facts(edit self) {
  digests = Map.of_pairs(@asked.filter_map((digest, question) => {
    ((try question.anchor.ask.fact, question.anchor.subjects()), copy digest)
  }))

  for id, answered in copy @answers {
    fact = answered.fact() else continue
    anchor = answered.anchor else continue
    use = @uses.get(id) else continue
    same = digests.get((fact, anchor.subjects()))
    if use.refusal is none {
      @asked[id] = @restored(id, anchor, :answered, use.meanwhile())

      // A guest still has no events after "not invited", but that's what the couple meant.
      if same is some(digest) and not use.is_replaced { _ = @asked.swap_remove(digest) }
    } else if same is some(digest) and edit @asked.get(digest) is some(question) {
      if question.answer_id is not none { continue }
      question.answer_id = id
      if question.anchor == anchor { question.id = id }
      question.meanwhile = "{use.meanwhile()} {question.meanwhile}"
    }
  }
}

// An answer's question, for the rows as they are now.
fn Questions.restored(self, id: Str, anchor: Anchor, status: Status, meanwhile: Str) -> Question {
  sources = anchor.spots.map(spot => {
    copy (@rows.find(anchor.ask, spot) else panic("the answer hasn't lapsed"))
  })

  spots = List.filled_by(sources.size, at => {
    Spot { ..anchor.spots[at], mark: sources[at].mark_for(anchor.ask) }
  })

  current = Anchor { ..anchor, spots }
  Question {
    id: id_of(id.cut('/').0, current),
    anchor: current,
    topic: topic_of(anchor.ask),
    status,
    text: @answers[id].question,
    meanwhile,
    rows: quote(sources.sorted_by(source => (source.place.size, copy source.place))),
    answer_id: id,
  }
}

// Whether a fact's row has changed or gone. A list that's missing may be left out by mistake.
fn Questions.has_lapsed(self, answered: Answered) -> Bool {
  fact = answered.fact() else return false
  answered.anchor is some(anchor)
    and anchor.spots.any(spot => @rows.has_list_of(spot) and not @rows.keeps_fact(fact, spot))
}

// An Id that no question has, so the fact stays lapsed even if its row changes back.
fn Questions.lapsed_id(self, id: Str) -> Text {
  var lapsed = "{id}/lapsed"
  while @answers.has(lapsed) { lapsed += "/again" }
  lapsed
}
