// Finds unnamed places that may be counted again in another of the household's rows, whether as
// places or by name.
import ./grouping { Pair }
import ./matches { Match }
import ./people { Kind }
import ./questions { Comparison, Questions }
import ./roll { Roll }

// The places in one row that nothing tells apart, such as "two children".
data Batch { entry: Size, kind: Kind, seats: List<Size>, is_only_one_of_kind: Bool }

fn batches_in(roll: Roll, entry: Size) -> List<Batch> {
  claim every batch in result {
    every seat in batch.seats { is_in(roll, [entry], seat) }
  }

  unnamed = roll.entries[entry].seats().filter(at => roll.seats[at].name is none)
  groups = unnamed.group_by(at => (roll.seats[at].kind, roll.seats[at].listed_events))
  groups.map((key, seats) => {
    is_only_one_of_kind = groups.count((other, _) => other.0 == key.0) == 1
    Batch { entry, kind: key.0, seats, is_only_one_of_kind }
  })
}

fn Batch.text(self) -> Text {
  "{@seats.size} unnamed {if @seats.size == 1 { @kind.one } else { @kind.many }}"
}

pub spec fn is_in(roll: Roll, entries: [Size], seat: Size) -> Bool {
  seat < roll.seats.size and entries.has(roll.seats[seat].entry)
}

pub spec fn are_within(roll: Roll, entries: [Size], found: [Match]) -> Bool {
  every each_match in found {
    every pair in each_match.pairs {
      is_in(roll, entries, pair.a) and is_in(roll, entries, pair.b)
    }
  }
}

// `entries` is one household's rows, and `person_of` says which named seats are the same person.
pub fn matches_in(
  roll: Roll,
  entries: [Size],
  person_of: [Size],
  edit questions: Questions,
) -> List<Match> {
  claim are_within(roll, entries, result)

  var found = List<Match>()
  batches = entries.flat_map(entry => batches_in(roll, entry))
  prove every batch in batches {
    every seat in batch.seats { is_in(roll, entries, seat) }
  }

  for at, batch in batches {
    invariant are_within(roll, entries, found)

    for earlier in batches[..at] {
      if earlier.entry == batch.entry { continue }
      is_likely = named_in(roll, earlier.entry, person_of) == named_in(roll, batch.entry, person_of)
        and earlier.kind == batch.kind
        and earlier.is_only_one_of_kind
        and batch.is_only_one_of_kind
      found.push(match_batches(roll, earlier, batch, is_likely))
      if is_likely and earlier.seats.size != batch.seats.size {
        sources = [roll.entries[earlier.entry].source, roll.entries[batch.entry].source]
        text = "These rows give different numbers of {batch.kind.many}. How many are there?"
        questions.raise(
          :companions_clash,
          sources,
          text,
          "If they're the same places, the larger number is kept.",
        )
      }
    }

    own = named_in(roll, batch.entry, person_of)
    for seat in entries.flat_map(entry => roll.entries[entry].seats()) {
      prove is_in(roll, entries, seat)
      if roll.seats[seat].name is some(name) and not own.has(person_of[seat]) {
        found.push(match_name(roll, batch, seat, name.full()))
      }
    }
  }

  found
}

fn named_in(roll: Roll, entry: Size, person_of: [Size]) -> Set<Size> {
  named = roll.entries[entry].seats().filter(at => roll.seats[at].name is not none)
  Set.of(named.map(at => person_of[at]))
}

// Seats in one row are never joined, so trying every pair matches the places one to one.
fn match_batches(roll: Roll, first: Batch, second: Batch, is_likely: Bool) -> Match {
  claim every pair in result.pairs { first.seats.has(pair.a) and second.seats.has(pair.b) }

  Match {
    pairs: first.seats.flat_map(a => second.seats.map(b => Pair { a, b })),
    is_likely,
    comparison: Comparison {
      ask: :same_places,
      text: "One row has {first.text()}, and the other {second.text()}. Are they the same people?",
      sources: [first, second].map(batch => roll.entries[batch.entry].source),
      subjects: [first, second].map(batch => roll.position_in_row(batch.seats[0])),
    },
  }
}

fn match_name(roll: Roll, batch: Batch, seat: Size, name: Str) -> Match {
  among = if batch.seats.size == 1 { "the" } else { "one of the" }

  // Events that were typed for a guest are on the place that they had then, so they get it again.
  places = batch.seats.sorted_by(place => roll.seats[place].events_id != roll.seats[seat].events_id)
  Match {
    pairs: places.map(place => Pair { a: seat, b: place }),
    is_likely: false,
    comparison: Comparison {
      ask: :same_places,
      text: "Is {name} {among} {batch.text()} in the other row?",
      sources: [seat, batch.seats[0]].map(at => roll.entries[roll.seats[at].entry].source),
      subjects: [seat, batch.seats[0]].map(at => roll.position_in_row(at)),
    },
  }
}

// One row may say "no children" of guests whom another row invites with theirs.
pub fn ask_about_exclusions(
  roll: Roll,
  entries: [Size],
  person_of: [Size],
  edit questions: Questions,
) {
  for strict in entries {
    for kind in roll.entries[strict].row.excluded {
      for other in entries {
        has_companions = roll.entries[other].row.members.any(member => member.is_companion(kind))
        if has_companions
            and named_in(roll, strict, person_of).has_any(named_in(roll, other, person_of)) {
          sources = [roll.entries[strict].source, roll.entries[other].source]
          text = "One row invites {kind.many}, and the other rules them out. Which is meant?"
          questions.raise(:companions_clash, sources, text, "They're invited.")
        }
      }
    }
  }
}
