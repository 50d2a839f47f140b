// Recognizes the people and households that appear in more than one row.
import ./address
import ./anchors { Spot }
import ./grouping { Grouping, Pair }
import ./likeness { Likeness }
import ./matches { Match }
import ./places
import ./questions { Comparison, Questions }
import ./roll { Roll }

pub data Overlap {
  person_of: List<Size>,      // For each seat.
  household_of: List<Size>,   // For each entry.
  unsure: Set<Size>,          // The households that may be larger than they look.
  may_lack_names: Set<Size>,  // Those of them that may have more named guests, and not just places.
}

pub spec fn Overlap.fits(self, roll: Roll) -> Bool {
  @person_of.size == roll.seats.size and @household_of.size == roll.entries.size
}

// All of a person's rows are in one household.
pub spec fn Overlap.has_one_home_each(self, roll: Roll) -> Bool {
  @fits(roll) and every a in 0..roll.seats.size {
    every b in 0..roll.seats.size {
      if @person_of[a] == @person_of[b] {
        @household_of[roll.seats[a].entry] == @household_of[roll.seats[b].entry]
      }
    }
  }
}

// Two members of one row are never one person.
pub spec fn Overlap.keeps_members_apart(self, roll: Roll) -> Bool {
  @fits(roll) and every b in 0..roll.seats.size {
    every a in 0..b {
      if roll.seats[a].entry == roll.seats[b].entry { @person_of[a] != @person_of[b] }
    }
  }
}

// Whether rows that share a person or an address all have the same color.
spec fn links_have_one_color(roll: Roll, person_of: [Size], colors: [Size]) -> Bool {
  person_of.size == roll.seats.size
    and addresses_have_one_color(roll, colors)
    and every a in 0..roll.seats.size {
      every b in 0..roll.seats.size {
        if person_of[a] == person_of[b] {
          colors[roll.seats[a].entry] == colors[roll.seats[b].entry]
        }
      }
    }
}

spec fn addresses_have_one_color(roll: Roll, colors: [Size]) -> Bool {
  colors.size == roll.entries.size and every pair: Pair {
    if share_address(roll, pair) { pair.has_one_color(colors) }
  }
}

spec fn share_address(roll: Roll, pair: Pair) -> Bool {
  pair.a < roll.entries.size
    and pair.b < roll.entries.size
    and roll.entries[pair.a].row.address?.key is some(home)
    and roll.entries[pair.b].row.address?.key == home
}

pub fn find(roll: Roll, edit questions: Questions) -> Overlap {
  claim result.has_one_home_each(roll)
  claim result.keeps_members_apart(roll)

  // Rows are only one household if a chain of shared people or addresses links them.
  claim every colors: List<Size> {
    if links_have_one_color(roll, result.person_of, colors) {
      every a in 0..roll.entries.size {
        every b in 0..roll.entries.size {
          if result.household_of[a] == result.household_of[b] { colors[a] == colors[b] }
        }
      }
    }
  }

  // "And kids" leaves the household's size in doubt.
  claim every at, entry in roll.entries {
    if entry.row.uncounted.size > 0 { result.unsure.has(result.household_of[at]) }
  }

  var persons = seats_apart(roll)
  alike = name_matches(roll, questions.compared_people())
  open_names = matches.settle(edit persons, alike, Set(), edit questions)
  households = find_households(roll, persons, edit questions)

  // A place may turn out to be a named guest, but it never makes two named guests into one.
  named = Set.of(persons.group_of.filter(person => roll.seats[person].name is not none))
  place_matches = match_places(roll, persons, households, edit questions)
  open_places = matches.settle(edit persons, place_matches, named, edit questions)

  may_lack_names = households_lacking_names(roll, households.group_of, open_names)
  unsure = may_lack_names.union(households_lacking_places(roll, households.group_of, open_places))
  Overlap { person_of: persons.group_of, household_of: households.group_of, unsure, may_lack_names }
}

// A household may have more named guests if it has an open match about a name, or what may be a row
// of its own among those that were held back.
fn households_lacking_names(roll: Roll, household_of: [Size], open: [Match]) -> Set<Size> {
  var found = households_in(open, roll, household_of)
  for at, entry in roll.entries {
    if roll.may_have_held_row(entry) { found.add(household_of[at]) }
  }

  found
}

// Its places are in doubt if it has an open match about some, or companions who aren't counted.
fn households_lacking_places(roll: Roll, household_of: [Size], open: [Match]) -> Set<Size> {
  proved require household_of.size == roll.entries.size

  claim every at, entry in roll.entries {
    if entry.row.uncounted.size > 0 { result.has(household_of[at]) }
  }

  var found = households_in(open, roll, household_of)
  for at, entry in roll.entries {
    if not entry.row.uncounted.is_empty() { found.add(household_of[at]) }
  }

  found
}

fn households_in(open: [Match], roll: Roll, household_of: [Size]) -> Set<Size> {
  seats = open.flat_map(doubtful => doubtful.pairs).flat_map(pair => [pair.a, pair.b])
  Set.of(seats.map(at => household_of[roll.seats[at].entry]))
}

// Each seat's household.
spec fn homes_of(roll: Roll, households: Grouping) -> [Size] {
  roll.seats.map(seat => households.group_of.get(seat.entry) else 0)
}

fn seats_apart(roll: Roll) -> Grouping {
  claim result.group_of.size == roll.seats.size
  claim every b in 0..roll.seats.size {
    every a in 0..b {
      if roll.seats[a].entry == roll.seats[b].entry { result.apart.has(Pair { a, b }) }
    }
  }

  var persons = Grouping(roll.seats.size)
  for b, seat in roll.seats {
    for a in roll.entries[seat.entry].first_seat..b { persons.keep_apart(Pair { a, b }) }
  }

  persons
}

fn find_households(roll: Roll, persons: Grouping, edit questions: Questions) -> Grouping {
  proved require persons.group_of.size == roll.seats.size

  claim result.group_of.size == roll.entries.size
  claim persons.respects(homes_of(roll, result))
  claim every colors: List<Size> {
    if links_have_one_color(roll, persons.group_of, colors) { result.respects(colors) }
  }

  var households = Grouping(roll.entries.size)
  for at, seat in roll.seats {
    invariant households.apart.is_empty() and households.group_of.size == roll.entries.size
    invariant every done in 0..at {
      households.group_of[roll.seats[done].entry]
        == households.group_of[roll.seats[persons.group_of[done]].entry]
    }

    owner = roll.seats[persons.group_of[at]].entry
    if owner != seat.entry { households.join(Pair { a: owner, b: seat.entry }) }
  }

  _ = matches.settle(edit households, address_matches(roll, households), Set(), edit questions)
  households
}

fn match_places(
  roll: Roll,
  persons: Grouping,
  households: Grouping,
  edit questions: Questions,
) -> List<Match> {
  claim matches.have_one_color(result, homes_of(roll, households))

  var entries_of = Map<Size, List<Size>>(), found = List<Match>()
  for entry, household in households.group_of {
    invariant every home, entries in entries_of {
      every at in entries { households.group_of.get(at) == home }
    }

    entries_of.get_or_insert(household, []).push(entry)
  }

  for _, entries in entries_of {
    found.append(places.matches_in(roll, entries, persons.group_of, edit questions))
    places.ask_about_exclusions(roll, entries, persons.group_of, edit questions)
  }

  found
}

fn pairs_among(items: [Size]) -> List<Pair> {
  claim every pair in result { items.has(pair.a) and items.has(pair.b) }

  var pairs = List<Pair>()
  for at, b in items {
    for a in items[..at] { pairs.push(Pair { a, b }) }
  }

  pairs
}

data Named {
  seat: Size,
  entry: Size,
  text: Text,
  key: likeness.Key,
  is_complete: Bool,
  home: Text?,
}

// `pair` has positions among the named seats.
data Resemblance { pair: Pair, likeness: Likeness }

// `answered` is the pairs that the couple has said yes or no to.
fn name_matches(roll: Roll, answered: [List<Spot>]) -> List<Match> {
  var named = List<Named>()
  for at, seat in roll.seats {
    name = seat.name else continue
    named.push(Named {
      seat: at,
      entry: seat.entry,
      text: name.full(),
      key: likeness.Key(name),
      is_complete: name.is_complete(),
      home: roll.entries[seat.entry].row.address?.key,
    })
  }

  evidence = Evidence(named)
  var found = List<Match>()
  for resemblance in evidence.resemblances {
    a = named[resemblance.pair.a]
    b = named[resemblance.pair.b]
    if not evidence.is_worth_asking(a, b, resemblance.likeness) { continue }
    is_likely = resemblance.likeness is :identical and evidence.confirms(a, b)
    found.push(match_people(roll, a, b, is_likely))
  }

  if answered.is_empty() { return found }

  // A typed name or address can hide a likeness, but the answer about it still counts.
  var matched = Set.of(found.map(one => one.pairs[0]))
  named_at = Map.of_pairs(List.filled_by(named.size, at => {
    source = roll.entries[named[at].entry].source
    (source.compared_spot(roll.position_in_row(named[at].seat)), at)
  }))

  // If two yeses clash, the first counts, and that mustn't depend on the order of questions.csv.
  pairs = answered.map(spots => spots.filter_map(spot => named_at.get(spot)).sorted())
  for pair in pairs.sorted() {
    [first, second] = pair else continue
    (a, b) = (named[first], named[second])
    if matched.add(Pair { a: a.seat, b: b.seat }) { found.push(match_people(roll, a, b, false)) }
  }

  found
}

fn match_people(roll: Roll, a: Named, b: Named, is_likely: Bool) -> Match {
  Match {
    pairs: [Pair { a: a.seat, b: b.seat }],
    is_likely,
    comparison: Comparison {
      ask: :same_person,
      text: "Are “{a.text}” and “{b.text}” in these rows the same person?",
      sources: [a, b].map(one => roll.entries[one.entry].source),
      subjects: [a, b].map(one => roll.position_in_row(one.seat)),
    },
  }
}

// What the lists say, beyond two names themselves, about whether they're one person. A Pair here
// is two entries.
type Evidence {
  resemblances: List<Resemblance> = [],
  related: Set<Pair> = Set(),            // They have a full name alike.
  shared_names: Map<Pair, Int> = Map(),  // How many full names they have that are identical.
  twins: Set<Size> = Set(),              // The seats whose name is in their own row twice.
  homes: Map<Size, Set<Text>> = Map(),   // For a seat, the addresses that its name appears at.
}

fn Evidence.new(named: [Named]) -> Evidence {
  var evidence = Evidence {}
  for second, b in named {
    for first, a in named[..second] {
      alike = likeness.compare(a.key, b.key)
      if alike is :unlike { continue }
      evidence.note(a, b, alike)
      if a.entry != b.entry {
        evidence.resemblances.push(Resemblance {
          pair: Pair { a: first, b: second },
          likeness: alike,
        })
      }
    }
  }

  evidence
}

fn Evidence.note(edit self, a: Named, b: Named, alike: Likeness) {
  entries = Pair { a: a.entry, b: b.entry }
  if alike is :identical | :similar { @related.add(entries) }
  if alike is not :identical { return }
  if a.entry == b.entry { @twins.extend([a.seat, b.seat]) }
  if a.is_complete { @shared_names.increment(entries) }
  for home in [a.home, b.home].filter_map(key => key) {
    @homes.get_or_insert(a.seat, Set()).add(home)
    @homes.get_or_insert(b.seat, Set()).add(home)
  }
}

// Identical names are one person if they're at one address. So are a couple who appear together
// twice, unless either name is seen at two addresses.
fn Evidence.confirms(self, a: Named, b: Named) -> Bool {
  if @twins.has(a.seat) or @twins.has(b.seat) { return false }
  if a.home is not none and a.home == b.home { return true }
  a.is_complete
    and (@shared_names.get(Pair { a: a.entry, b: b.entry }) else 0) >= 2
    and (@homes.get(a.seat)?.size else 0) <= 1
}

// The weaker the likeness, the more the rows have to have in common.
fn Evidence.is_worth_asking(self, a: Named, b: Named, alike: Likeness) -> Bool {
  has_two_homes =
    a.home is some(first) and b.home is some(second) and not address.may_be_one_home(first, second)
  is_related =
    (a.home is not none and a.home == b.home) or @related.has(Pair { a: a.entry, b: b.entry })
  match alike {
    :identical | :similar => true
    :partial => is_related or not has_two_homes
    :first_name_only => is_related
    :unlike => false
  }
}

// Rows at one address are taken to be one household, even if they have nobody in common.
fn address_matches(roll: Roll, households: Grouping) -> List<Match> {
  claim every colors: List<Size> {
    if addresses_have_one_color(roll, colors) { matches.have_one_color(result, colors) }
  }

  var found = List<Match>(), entries_at = Map<Text, List<Size>>()
  for at, entry in roll.entries {
    if entry.row.address?.key is some(home) { entries_at.get_or_insert(home, []).push(at) }
  }

  prove every home, entries in entries_at {
    every at in entries {
      at < roll.entries.size and roll.entries[at].row.address?.key == home
    }
  }

  for _, entries in entries_at {
    for pair in pairs_among(entries) {
      if households.is_together(pair) { continue }
      comparison = Comparison {
        ask: :same_household,
        text: "These rows have the same address. Are they one household, with one label?",
        sources: [roll.entries[pair.a].source, roll.entries[pair.b].source],
        subjects: ["", ""],
      }

      found.push(Match { pairs: [pair], is_likely: true, comparison })
    }
  }

  found
}
