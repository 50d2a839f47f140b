// Gives anchors to the answers that were saved before Ids had them.
part of questions

pub fn Questions.has_bare_ids(self) -> Bool {
  @answers.any((id, answered) => {
    // These need no anchor to count again if their question comes back.
    is_idle = @saved_statuses.get(id) == "no longer asked" and answered.verdict is not :other
    not id.contains("/") and not is_idle
  })
}

// The answers that such a question may have been asked under: first each yes or no that the file
// shows to have counted, and then all of them.
pub fn Questions.earlier_runs(self) -> List<Questions> {
  var counted = Questions {}, all = Questions {}
  for id, answered in @answers {
    if answered.verdict is not :yes | :no or answered.fact() is not none { continue }
    all.keep(id, answered)
    if @saved_statuses.get(id) == "answered" { counted.keep(id, answered) }
  }

  if counted.answers.size == all.answers.size { [counted] } else { [counted, all] }
}

pub fn Questions.adopt_ids(edit self, replayed: Questions) {
  var adopted = Questions { saved_statuses: @saved_statuses }
  for id, answered in @answers {
    if replayed.asked.get(id) is some(question) and not @answers.has(question.id) {
      adopted.keep(question.id, Answered {
        ..answered,
        anchor: question.anchor,
        question: question.text,
      })
    } else {
      adopted.keep(id, answered)
    }
  }

  self = adopted
}
