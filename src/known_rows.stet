// Recognizes a row from one run to the next, so that a saved answer finds it again. A row is known
// in two ways, because answers have to lapse at different times. Neither has a row number in it, so
// both survive sorting a list or adding to it.
//
// Its identity is its file's name, its guests and its address. Its mark is its file's name and
// every cell but its replies, with a separate digest of those.
//
//   Answer          Goes by                        So it lapses with a change to
//   yes or no       identity                       the row's guests or address
//   ok              identity, and the row's text   any cell
//   a typed fact    mark                           any cell but a reply
//   a typed reply   mark, and its replies          any cell
//
// An ok whose question has been reworded is found by the mark and its replies instead. An ok to a
// question of yes or no is treated as a yes or no is.
//
// All of this is digested into Ids, so changing how either is spelled would lose saved answers.
import ./anchors { Ask, Fact, Mark, Spot, Tag }
import ./rows { Row }
import ./sheet { Line, Sheet }

// The row that a question is about. A title or a column has its list's identity, and no mark.
pub data Source { place: Text, text: Text, identity: Text, mark: Mark = Mark {} }

// How the row is written in the anchor of such a question.
pub fn Source.mark_for(self, ask: Ask) -> Mark {
  if ask.compares() { @identity_as_mark() } else { @mark }
}

fn Source.identity_as_mark(self) -> Mark { Mark { row: anchors.digest(@identity, 6) } }

// The spot for a question of yes or no about a member, or the whole row if `position` is empty.
pub fn Source.compared_spot(self, position: Str) -> Spot {
  Spot {
    mark: @identity_as_mark(),
    tags: if position.is_empty() { [] } else { [Tag { key: position }] },
  }
}

// With other guests typed for it, a held row is another row, so none of its answers carry over.
pub fn Source.with_guests(self, text: Str) -> Source {
  identity = "{@mark.row}\n{text}"
  Source { ..self, identity, mark: Mark { ..@mark, row: anchors.digest("guests\n{identity}", 6) } }
}

// This run's rows, to look up the spots of saved answers in.
pub type KnownRows {
  pub readonly by_mark: Map<Text, Source> = Map(),
  by_identity: Map<Text, Source> = Map(),
  lists: Set<Text> = Set(),  // The marks of their lists.
}

pub fn KnownRows.new() -> KnownRows { KnownRows {} }

pub fn KnownRows.note(edit self, source: Source) {
  @by_mark[source.mark.row] = source
  @by_identity[source.identity_as_mark().row] = source
  @lists.add(source.mark.list)
}

pub fn KnownRows.find(self, ask: Ask, spot: Spot) -> read Source? {
  if ask.compares() { @by_identity.get(spot.mark.row) } else { @by_mark.get(spot.mark.row) }
}

pub fn KnownRows.has_list_of(self, spot: Spot) -> Bool { @lists.has(spot.mark.list) }

// Whether a verdict on such a question still holds for this row.
pub fn KnownRows.keeps_verdict(self, ask: Ask, spot: Spot) -> Bool {
  @find(ask, spot) is some(source) and source.mark_for(ask) == spot.mark
}

// A typed reply stands in for the reply cells, so it's the only fact that doesn't outlast them.
pub fn KnownRows.keeps_fact(self, fact: Fact, spot: Spot) -> Bool {
  @by_mark.get(spot.mark.row) is some(source)
    // A list's mark changes when another with its file name is added or left out.
    and (source.mark.list == spot.mark.list or not @has_list_of(spot))
    and (fact is not :reply or source.mark.replies == spot.mark.replies)
}

// Returns each list's identity by its path. That's its file's name, unless another has that too.
pub fn list_identities(sheets: [Sheet]) -> Map<Text, Text> {
  paths = sheets.map(list => copy list.name)
  identities = told_apart(paths.map(path => copy file_name(path)), paths)
  Map.of_pairs(List.filled_by(paths.size, at => (copy paths[at], copy identities[at])))
}

// A line of the list at the path `list`. It has no `row` if it's held back.
pub data Sighting { list: Str, line: read Line, row: read Row? }

// Takes all the lists' lines at once, since those that look alike have to be told apart.
pub fn sources_for(sightings: [Sighting], identity_of_list: Map<Text, Text>) -> List<Source> {
  identities = identities_for(sightings)
  marks = marks_for(sightings, identity_of_list)
  List.filled_by(sightings.size, at => Source {
    place: "{sightings[at].list} row {sightings[at].line.number}",
    text: sightings[at].line.text,
    identity: identities[at],
    mark: marks[at],
  })
}

// Rows that look alike are told apart by their list and their other cells.
fn identities_for(sightings: [Sighting]) -> List<Text> {
  var looks = sightings.map(seen => "{file_name(seen.list)}\n{seen.people()}")
  looks = told_apart(looks, sightings.map(seen => copy seen.list))
  looks = told_apart(looks, sightings.map(seen => seen.line.text_without_replies))
  numbered(told_apart(looks, sightings.map(seen => seen.line.text)))
}

// A row is still about the same people after its events or its reply have been filled in.
fn Sighting.people(self) -> Text {
  row = @row else return @line.text
  members = row.members.map(member => member.name?.full() else member.kind.one)
  "{members.join(", ")}\n{row.address?.text else ""}"
}

// A row's replies only count towards its mark if nothing else tells it from another row.
fn marks_for(sightings: [Sighting], identity_of_list: Map<Text, Text>) -> List<Mark> {
  var looks = sightings.map(seen => "{file_name(seen.list)}\n{seen.line.placed_cells.join("\n")}")
  looks = told_apart(looks, sightings.map(seen => copy seen.list))
  replied = sightings.map(seen => copy seen.line.replies.join("\n").trim_end())
  keys = numbered(told_apart(looks, replied))
  List.filled_by(sightings.size, at => Mark {
    list: anchors.digest(identity_of_list[sightings[at].list], 3),
    row: anchors.digest(keys[at], 6),
    replies: anchors.digest(replied[at], 4),
  })
}

// Adds each look's detail to it, where that differs from the detail of another that's alike.
fn told_apart(looks: [Text], details: [Text]) -> List<Text> {
  var details_of = Map<Text, Set<Text>>()
  for at, look in looks { details_of.get_or_insert(look, Set()).add(details[at]) }
  List.filled_by(looks.size, at => {
    if details_of[looks[at]].size > 1 { "{looks[at]}\n{details[at]}" } else { looks[at] }
  })
}

// Looks that are the same go by their order, and only while their number stays the same.
fn numbered(looks: [Text]) -> List<Text> {
  var totals = Map<Text, Int>(), seen = Map<Text, Int>(), found = List<Text>()
  for look in looks { totals.increment(look) }
  for look in looks {
    seen.increment(look)
    found.push("{look}\n{seen[look]} of {totals[look]}")
  }

  found
}

fn file_name(path: Str) -> Str { path.cut_last('/').1 else path }
