// What several files of tests share. It only runs the program and reads its output. Models of what
// the answers should be stay beside their tests, and use none of the program's logic.
import ./events { Events }
import ./plan { Plan }
import ./questions { Questions }
import ./sheet { Sheet }

// Shows a reply as y, n or -.
pub fn mark_for(attends: Bool?) -> Text {
  match attends {
    some(true) => "y"
    some(false) => "n"
    none => "-"
  }
}

// Shows each guest's recorded reply.
pub fn marks_in(made: Plan) -> Text {
  made.people.keys().map(person => mark_for(made.attends.get(person))).join("")
}

// Runs the lists again and again, for a couple whose unnamed children are the same in every row of
// a household, and are never one of the named guests.
pub fn settle_children(sheets: [Sheet], events: Events) -> (Plan, Questions) {
  var answers = "Id,Answer\n"
  loop {
    var asked = Questions.with_answers(answers)
    made = plan.make(sheets, events, edit asked)
    open = asked.asked.values().filter(one => one.status is :open and one.topic is :same_places)
    if open.is_empty() { return (made, asked) }
    for one in open {
      expect not answers.contains(one.id)
      answers += "{one.id},{if one.text.starts_with("Is ") { "no" } else { "yes" }}\n"
    }
  }
}
