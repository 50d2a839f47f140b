// Notes what the couple should check in a row that has been read. None of this holds a row back, or
// changes who is in it or their events.
part of rows

// Two members of a row are never merged, so the couple hears of two that may be one person. Those
// from `written_size` on are from other columns, where a nickname may be a repeat too.
fn Row.flag_repeats(edit self, written_size: Size) {
  for second in 0..@members.size {
    b = @members[second].name else continue
    for first in 0..second {
      a = @members[first].name else continue
      is_suspect = first < written_size <= second or words.key_of(a.given) == words.key_of(b.given)
      if is_suspect and likeness.may_be_repeat(a, b) {
        // Typing a name doesn't reword this, so it keeps its answer.
        listed = [@members[first].replaced_name else a, @members[second].replaced_name else b]
        @doubts.push_unique(
          "“{listed[0].full()}” and “{listed[1].full()}” were taken for two people. Is that right?"
        )
      }
    }
  }
}

// A note never changes an invitation, so the couple hears of one that may be meant to.
fn Row.flag_notes(edit self, cell: Str, events: Events) {
  phrase = words.split(cell)
  may_matter = events.is_mentioned_in(phrase) or phrase.any(word => {
    word.count() is not none
      or (people.noun_for(word.key) is not none and word.key is not "friend" | "friends" | "family")
      or word.key is "?" | "+" | "only" | "no" | "not" | "maybe" | "if" | "can't" | "cannot"
        | "won't" | "don't" | "invite" | "invited" | "bring" | "bringing" | "coming" | "declined"
        | "rsvp"
  })

  if may_matter {
    @doubts.push("The note “{cell}” wasn't acted on. Does it change the invitation?")
    @may_be_fewer = true
  }

  // "Jo is away" leaves the invitation as it is, so only the reply is asked about.
  keys = words.whole_keys(cell)
  if @members.any(
    member => member.has_name(name => name.first_name_key() is some(key) and keys.has(key))
  ) {
    @may_be_fewer = true
  }
}

// A number under a heading such as "Meals ordered" may be how many are coming.
fn Row.flag_unread_numbers(edit self, cells: [Text]) {
  for cell in cells {
    if words.sole_count(words.split(cell)) is some(number) and number < @members.size {
      @may_be_fewer = true
    }
  }
}
