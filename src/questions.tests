fn ask(edit questions: Questions, place: Str = "a.csv row 2", text: Str = "Sam") {
  questions.raise(:name, [Source { place, text, identity: "Sam" }], "Surname?", "Imported.")
}

fn answered_with(answer: Str) -> Questions {
  var first = Questions.none_answered()
  ask(edit first)
  Questions.with_answers(first.file().replace("ok.]\",,", "ok.]\",{answer},"))
}

test "“ok” closes a question, even if its row has moved" {
  var questions = answered_with("OK")
  ask(edit questions, place: "a.csv row 9")
  expect questions.open_count() == 0
}

test "any other answer is kept, and the question stays open" {
  var questions = answered_with("=ask Mum")
  ask(edit questions)
  expect questions.open_count() == 1
  expect Questions.with_answers(questions.file()).answers.values()[0].answer == "=ask Mum"
}

test "an answer lapses when its row changes, but stays in the file" {
  var questions = answered_with("ok")
  ask(edit questions, text: "Sam | dinner")
  expect questions.open_count() == 1
  expect Questions.with_answers(questions.file()).answers == questions.answers
}

test "a file whose answers would be lost is refused" {
  expect Questions.with_answers(
    each("", "Id,Reply\nQ1,ok\n", "Id,Answer\nQ1,yes\nQ1,no\n")
  ) fails Unclear { .. }
}
