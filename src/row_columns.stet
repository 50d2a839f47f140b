// Reads the columns that some lists have beside their guests and events.
part of rows

// By itself, even Child or Party is a surname.
fn read_surname(cell: Str, events: Events) -> Str {
  phrase = words.split(cell)
  is_surname = if phrase is [word] {
    word.is_alphabetic()
      and word.key is not "and" | "or" | "tbc" | "tbd" | "tba" | "unknown" | "family"
  } else {
    not people.mentions_more_than_a_name(phrase, events)
      and phrase.all(word => names.could_be_in_name(word, false))
  }

  if not is_surname {
    fail Unclear { why: "“{cell}” isn't one surname. Write each guest's name in full instead." }
  }

  cell
}

table yes_or_no(key: Str) -> Bool? {
  "yes" or "y" or "x" or "true" or "✓" or "✔" => true
  "no" or "n" or "false" or "none" or "0"     => false
  else                                        => none
}

fn is_blank(key: Str) -> Bool { key is "" | "-" | "n / a" }

// A cell of a "Plus one" or "Children" column. It may say yes or no, how many, or who.
// It has no `people` if it's blank or says no.
data CompanionCell { text: Str, kind: Kind, says_no: Bool = false, people: People? = none }

fn read_companion_cell(text: Str, kind: Kind, context: Context) -> CompanionCell {
  phrase = words.split(text)
  key = words.phrase(phrase)
  if is_blank(key) { return CompanionCell { text, kind } }
  if yes_or_no(key) == false { return CompanionCell { text, kind, says_no: true } }

  var found = if yes_or_no(key) == true {
    people.read(words.split(if kind is :child { "children" } else { "guest" }), context)
  } else {
    // A partner needn't have the row's surname, but children are taken to.
    own = Context {
      ..context,
      has_capitals: phrase.any(word => word.has_capital()),
      surname: if kind is :child { context.surname } else { "" },
    }

    people.read(words.split("+") + phrase, own)
  }

  if kind is :child {
    for edit member in found.members { member.kind = :child }
  }

  CompanionCell { text, kind, people: found }
}

fn Row.add_companions(edit self, cell: CompanionCell) {
  kind = cell.kind
  if cell.says_no { @excluded.push(kind) }
  found = cell.people else return
  members = found.members
  already = @members.filter(member => member.is_companion(kind))
  if without_roles(already) == without_roles(members) and not members.is_empty() {
    return  // The row says the same thing twice.
  }

  // Beyond one guest, or one couple, the names may already include those whom the column counts.
  named = @members.count(member => member.name is not none)
  may_repeat = members.any(member => member.name is none)
    and named > if kind is :child { 2 } else { 1 }
  if not already.is_empty() or may_repeat {
    fail Unclear {
      why: "Does “{cell.text}” add {kind.many}, or count some who are listed already?",
    }
  }

  @members.extend(members)

  // A Children column has all of "and kids", but a partner needn't be all of "and family".
  if kind is :child { @uncounted.retain(other => other != kind) }
  @uncounted.extend(found.uncounted)
}

// The "+ 2" in "Sam and Jo + 2" may be the children in the column, unless there are more than two.
// A number that's typed for the column's "yes" counts as if the column had it.
fn check_children_are_extra(guests: People, cell: CompanionCell, corrections: Corrections) {
  column = cell.people else return
  var children = column.members.size
  for kind, count in corrections.counts {
    if column.uncounted.has(kind) { children += count }
  }

  if 0 < children <= guests.bare_count {
    fail Unclear {
      why: "Does its “+ {guests.bare_count}” include the children in their own column?",
    }
  }
}

fn without_roles(members: [Member]) -> List<Member> {
  members.map(member => Member { ..member, role: none })
}

// A total beyond those who are listed gives unnamed places, as for "Sam Lee and family". The
// members from `written_size` on are from other columns, and may be that family.
fn Row.read_total(edit self, cell: Str, written_size: Size) {
  phrase = words.split(cell)
  if is_blank(words.phrase(phrase)) { return }
  total = words.sole_count(phrase)
    else fail Unclear { why: "Its total, “{cell}”, isn't a number of people." }
  needs_places = @uncounted.any(kind => kind is :child or @members.size == written_size)
  if total < @members.size or (total == @members.size and needs_places) {
    fail Unclear { why: "It lists more people than its total of {total}." }
  }

  extra = total - @members.size
  if extra > 0 and @uncounted.is_empty() {
    @doubts.push(
      "Its total was taken to add {extra.with_noun("unnamed place", "unnamed places")}. Is that right?"
    )
  }

  kind: Kind = if @uncounted == [:child] { :child } else { :guest }
  for _ in 0..extra { @members.push(Member { name: none, kind }) }
  @uncounted.clear()
}

// Under an event's heading, a number only counts as a tick if it's the whole row's. It returns the
// events that the columns rule out.
fn Row.read_ticks(edit self, ticks: [Tick], events: Events) -> List<Size> {
  var ticked = List<Size>(), refusals = List<List<Size>>()
  for tick in ticks {
    phrase = words.split(tick.text)
    key = words.phrase(phrase)
    if is_blank(key) { continue }
    is_everyone = words.sole_count(phrase) == @members.size
    is_ticked = (if is_everyone { true } else { yes_or_no(key) })
      else fail Unclear { why: "Whom does “{tick.text}” invite to {events.describe(tick.events)}?" }
    if is_ticked { ticked.extend(tick.events) } else { refusals.push(tick.events) }
  }

  // A no under "All day" can go with a tick under "Evening", but not the other way round.
  for refused in refusals {
    if not refused.is_empty() and refused.all(event => ticked.has(event)) {
      fail Unclear { why: "Its columns say both yes and no to {events.describe(refused)}." }
    }
  }

  crossed = refusals.flat_map(refused => refused.filter(event => not ticked.has(event)))
  if not ticked.is_empty() or not crossed.is_empty() {
    invited = events.all().filter(event => ticked.has(event))
    state(edit @terms, Terms { invited, ruled_out: crossed })
  }

  crossed
}
