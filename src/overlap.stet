// Recognizes the people and households that appear in more than one row.
import ./grouping { Grouping, Pair }
import ./likeness { Likeness }
import ./matches { Match }
import ./places
import ./questions { Comparison, Questions }
import ./roll { Roll }

pub data Overlap {
  person_of: List<Size>,     // For each seat.
  household_of: List<Size>,  // For each entry.
  unsure: Set<Size>,         // The households that an open question may add people to.
}

pub fn find(roll: Roll, edit questions: Questions) -> Overlap {
  var persons = Grouping(roll.seats.size)
  for entry in roll.entries {
    for pair in pairs_among(entry.seats()) { persons.keep_apart(pair) }
  }

  var open = matches.settle(edit persons, name_matches(roll), Set(), edit questions)

  var households = Grouping(roll.entries.size)
  for at, seat in roll.seats {
    owner = roll.seats[persons.group_of[at]].entry
    if owner != seat.entry { households.join(Pair { a: owner, b: seat.entry }) }
  }

  _ = matches.settle(edit households, address_matches(roll, households), Set(), edit questions)

  // A place may turn out to be a named guest, but it never makes two named guests into one.
  named = Set.of(persons.group_of.filter(person => roll.seats[person].name is not none))
  var entries_of = Map<Size, List<Size>>(), place_matches = List<Match>()
  for entry, household in households.group_of {
    entries_of.get_or_insert(household, []).push(entry)
  }

  for _, entries in entries_of {
    place_matches.append(places.matches_in(roll, entries, persons.group_of, edit questions))
    places.ask_about_exclusions(roll, entries, persons.group_of, edit questions)
  }

  open.append(matches.settle(edit persons, place_matches, named, edit questions))

  unsure_seats = open.flat_map(doubtful => doubtful.pairs).flat_map(pair => [pair.a, pair.b])
  Overlap {
    person_of: persons.group_of,
    household_of: households.group_of,
    unsure: Set.of(unsure_seats.map(at => households.group_of[roll.seats[at].entry])),
  }
}

fn pairs_among(items: [Size]) -> List<Pair> {
  var pairs = List<Pair>()
  for at, b in items {
    for a in items[..at] { pairs.push(Pair { a, b }) }
  }

  pairs
}

data Named {
  seat: Size,
  entry: Size,
  text: Text,
  key: likeness.Key,
  is_complete: Bool,
  home: Text?,
}

// `pair` has positions among the named seats.
data Resemblance { pair: Pair, likeness: Likeness }

fn name_matches(roll: Roll) -> List<Match> {
  var named = List<Named>()
  for at, seat in roll.seats {
    name = seat.name else continue
    named.push(Named {
      seat: at,
      entry: seat.entry,
      text: name.full(),
      key: likeness.Key(name),
      is_complete: name.is_complete(),
      home: roll.entries[seat.entry].row.address?.key,
    })
  }

  evidence = Evidence(named)
  var found = List<Match>()
  for resemblance in evidence.resemblances {
    a = named[resemblance.pair.a]
    b = named[resemblance.pair.b]
    if not evidence.is_worth_asking(a, b, resemblance.likeness) { continue }
    found.push(Match {
      pairs: [Pair { a: a.seat, b: b.seat }],
      is_likely: resemblance.likeness is :identical and evidence.confirms(a, b),
      comparison: Comparison {
        topic: :same_person,
        text: "Are “{a.text}” and “{b.text}” in these rows the same person?",
        sources: [a, b].map(one => roll.entries[one.entry].source),
        subjects: [a, b].map(one => roll.position_in_row(one.seat)),
      },
    })
  }

  found
}

// What the lists say, beyond two names themselves, about whether they're one person. A Pair here
// is two entries.
type Evidence {
  resemblances: List<Resemblance> = [],
  related: Set<Pair> = Set(),            // They have a full name alike.
  shared_names: Map<Pair, Int> = Map(),  // How many full names they have that are identical.
  twins: Set<Size> = Set(),              // The seats whose name is in their own row twice.
  homes: Map<Size, Set<Text>> = Map(),   // For a seat, the addresses that its name appears at.
}

fn Evidence.new(named: [Named]) -> Evidence {
  var evidence = Evidence {}
  for second, b in named {
    for first, a in named[..second] {
      alike = likeness.compare(a.key, b.key)
      if alike is :unlike { continue }
      evidence.note(a, b, alike)
      if a.entry != b.entry {
        evidence.resemblances.push(Resemblance {
          pair: Pair { a: first, b: second },
          likeness: alike,
        })
      }
    }
  }

  evidence
}

fn Evidence.note(edit self, a: Named, b: Named, alike: Likeness) {
  entries = Pair { a: a.entry, b: b.entry }
  if alike is :identical | :similar { @related.add(entries) }
  if alike is not :identical { return }
  if a.entry == b.entry { @twins.extend([a.seat, b.seat]) }
  if a.is_complete { @shared_names.increment(entries) }
  for home in [a.home, b.home].filter_map(key => key) {
    @homes.get_or_insert(a.seat, Set()).add(home)
    @homes.get_or_insert(b.seat, Set()).add(home)
  }
}

// Identical names are one person if they're at one address. So are a couple who appear together
// twice, unless either name is seen at two addresses.
fn Evidence.confirms(self, a: Named, b: Named) -> Bool {
  if @twins.has(a.seat) or @twins.has(b.seat) { return false }
  if a.home is not none and a.home == b.home { return true }
  a.is_complete
    and (@shared_names.get(Pair { a: a.entry, b: b.entry }) else 0) >= 2
    and (@homes.get(a.seat)?.size else 0) <= 1
}

// The weaker the likeness, the more the rows have to have in common.
fn Evidence.is_worth_asking(self, a: Named, b: Named, alike: Likeness) -> Bool {
  has_two_homes = a.home is not none and b.home is not none and a.home != b.home
  is_related =
    (a.home is not none and a.home == b.home) or @related.has(Pair { a: a.entry, b: b.entry })
  match alike {
    :identical | :similar => true
    :partial => is_related or not has_two_homes
    :first_name_only => is_related
    :unlike => false
  }
}

// Rows at one address are taken to be one household, even if they have nobody in common.
fn address_matches(roll: Roll, households: Grouping) -> List<Match> {
  var found = List<Match>(), entries_at = Map<Text, List<Size>>()
  for at, entry in roll.entries {
    if entry.row.address?.key is some(home) { entries_at.get_or_insert(home, []).push(at) }
  }

  for _, entries in entries_at {
    for pair in pairs_among(entries) {
      if households.is_together(pair) { continue }
      comparison = Comparison {
        topic: :same_household,
        text: "These rows have the same address. Are they one household, with one label?",
        sources: [roll.entries[pair.a].source, roll.entries[pair.b].source],
        subjects: ["", ""],
      }

      found.push(Match { pairs: [pair], is_likely: true, comparison })
    }
  }

  found
}
