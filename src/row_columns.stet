// Reads the columns that some lists have beside their guests and events.
part of rows

// By itself, even Child or Party is a surname.
fn read_surname(cell: Str, events: Events) -> Str {
  phrase = words.split(cell)
  is_surname = if phrase is [word] {
    word.is_alphabetic()
      and word.key is not "and" | "or" | "tbc" | "tbd" | "tba" | "unknown" | "family"
  } else {
    not people.mentions_more_than_a_name(phrase, events)
      and phrase.all(word => names.could_be_in_name(word, false))
  }

  if not is_surname {
    fail Unclear { why: "“{cell}” isn't one surname. Write each guest's name in full instead." }
  }

  cell
}

table yes_or_no(key: Str) -> Bool? {
  "yes" or "y" or "x" or "true" or "✓" or "✔" => true
  "no" or "n" or "false" or "none" or "0"     => false
  else                                        => none
}

fn is_blank(key: Str) -> Bool { key is "" | "-" | "n / a" }

// The cell of a "Plus one" or "Children" column may say yes or no, how many, or who. It returns
// those whom the cell has, even if the row had them already.
fn Row.read_companion_column(edit self, cell: Str, kind: Kind, context: Context) -> People {
  phrase = words.split(cell)
  key = words.phrase(phrase)
  if is_blank(key) { return People {} }
  if yes_or_no(key) == false {
    @excluded.push(kind)
    return People {}
  }

  found = if yes_or_no(key) == true {
    people.read(words.split(if kind is :child { "children" } else { "guest" }), context)
  } else {
    // A partner needn't have the row's surname, but children are taken to.
    own = Context {
      ..context,
      has_capitals: phrase.any(word => word.has_capital()),
      surname: if kind is :child { context.surname } else { "" },
    }

    people.read(words.split("+") + phrase, own)
  }

  members =
    found.members.map(member => if kind is :child { Member { ..member, kind } } else { member })
  already = @members.filter(member => member.is_companion(kind))
  if without_roles(already) == without_roles(members) and not members.is_empty() {
    return found  // The row says the same thing twice.
  }

  // Beyond one guest, or one couple, the names may already include those whom the column counts.
  named = @members.count(member => member.name is not none)
  may_repeat = members.any(member => member.name is none)
    and named > if kind is :child { 2 } else { 1 }
  if not already.is_empty() or may_repeat {
    fail Unclear { why: "Does “{cell}” add {kind.many}, or count some who are listed already?" }
  }

  @members.extend(members)

  // A Children column has all of "and kids", but a partner needn't be all of "and family".
  if kind is :child { @uncounted.retain(other => other != kind) }
  @uncounted.extend(found.uncounted)
  found
}

// The "+ 2" in "Sam and Jo + 2" may be the children in the column, unless there are more than two.
// A number that's typed for the column's "yes" counts as if the column had it.
fn Row.check_children_are_extra(self, column: People, corrections: Corrections) {
  var children = column.members.size
  for kind, count in corrections.counts {
    if column.uncounted.has(kind) { children += count }
  }

  if 0 < children <= @bare_count {
    fail Unclear { why: "Does its “+ {@bare_count}” include the children in their own column?" }
  }
}

fn without_roles(members: [Member]) -> List<Member> {
  members.map(member => Member { ..member, role: none })
}

// A total beyond those who are listed gives unnamed places, as for "Sam Lee and family". The
// members from `written_size` on are from other columns, and may be that family.
fn Row.read_total(edit self, cell: Str, written_size: Size) {
  phrase = words.split(cell)
  if is_blank(words.phrase(phrase)) { return }
  total = words.sole_count(phrase)
    else fail Unclear { why: "Its total, “{cell}”, isn't a number of people." }
  needs_places = @uncounted.any(kind => kind is :child or @members.size == written_size)
  if total < @members.size or (total == @members.size and needs_places) {
    fail Unclear { why: "It lists more people than its total of {total}." }
  }

  extra = total - @members.size
  if extra > 0 and @uncounted.is_empty() {
    @doubts.push(
      "Its total was taken to add {extra.with_noun("unnamed place", "unnamed places")}. Is that right?"
    )
  }

  kind: Kind = if @uncounted == [:child] { :child } else { :guest }
  for _ in 0..extra { @members.push(Member { name: none, kind }) }
  @uncounted.clear()
}

// Under an event's heading, a number only counts as a tick if it's the whole row's. It returns the
// events that the columns rule out.
fn Row.read_ticks(edit self, ticks: [Tick], events: Events) -> List<Size> {
  var ticked = List<Size>(), refusals = List<List<Size>>()
  for tick in ticks {
    phrase = words.split(tick.text)
    key = words.phrase(phrase)
    if is_blank(key) { continue }
    is_everyone = words.sole_count(phrase) == @members.size
    is_ticked = (if is_everyone { true } else { yes_or_no(key) })
      else fail Unclear { why: "Whom does “{tick.text}” invite to {events.describe(tick.events)}?" }
    if is_ticked { ticked.extend(tick.events) } else { refusals.push(tick.events) }
  }

  // A no under "All day" can go with a tick under "Evening", but not the other way round.
  for refused in refusals {
    if not refused.is_empty() and refused.all(event => ticked.has(event)) {
      fail Unclear { why: "Its columns say both yes and no to {events.describe(refused)}." }
    }
  }

  crossed = refusals.flat_map(refused => refused.filter(event => not ticked.has(event)))
  if not ticked.is_empty() or not crossed.is_empty() {
    @state(Terms { invited: events.all().filter(event => ticked.has(event)), ruled_out: crossed })
  }

  crossed
}

// A note never changes an invitation, so the couple hears of one that may be meant to.
fn Row.check_notes(edit self, cell: Str, events: Events) {
  phrase = words.split(cell)
  may_matter = events.is_mentioned_in(phrase) or phrase.any(word => {
    word.count() is not none
      or (people.noun_for(word.key) is not none and word.key is not "friend" | "friends" | "family")
      or word.key is "?" | "+" | "only" | "no" | "not" | "maybe" | "if" | "can't" | "cannot"
        | "won't" | "don't" | "invite" | "invited" | "bring" | "bringing" | "coming" | "declined"
        | "rsvp"
  })

  if may_matter {
    @doubts.push("The note “{cell}” wasn't acted on. Does it change the invitation?")
    @may_be_fewer = true
  }

  // "Jo is away" leaves the invitation as it is, so only the reply is asked about.
  keys = words.whole_keys(cell)
  if @members.any(
    member => member.has_name(name => name.first_name_key() is some(key) and keys.has(key))
  ) {
    @may_be_fewer = true
  }
}

// A number under a heading such as "Meals ordered" may be how many are coming.
fn Row.check_unread(edit self, cells: [Text]) {
  for cell in cells {
    if words.sole_count(words.split(cell)) is some(number) and number < @members.size {
      @may_be_fewer = true
    }
  }
}
