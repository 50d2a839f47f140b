// Makes a household's mailing label.
import ./names { Name }
import ./people { Kind, Member }
import ./questions { Questions }
import ./roll { Entry }
import ./words

pub data Label { household: Size, addressee: Text, address: Text, is_address_doubtful: Bool }

pub spec fn Label.is_addressed_from(self, entries: [Entry]) -> Bool {
  @address.is_empty() or any entry in entries { entry.row.address?.text == @address }
}

// `invited` is the household's members who have an event, and `entries` is its rows.
pub fn make(
  household: Size,
  invited: [Member],
  entries: [Entry],
  edit questions: Questions,
) -> Label {
  claim result.household == household
  claim result.is_addressed_from(entries)

  addresses = entries.filter_map(entry => entry.row.address)
  best =
    addresses.min_by(address => (not address.is_typed, address.key is none, -address.text.size))
  homes = Set.of(addresses.filter_map(address => address.key))
  is_vague = homes.is_empty() and best?.is_typed != true
  is_doubtful = is_vague
    or homes.size > 1
    or (best is some(chosen) and addresses.any(other => not other.is_part_of(chosen)))
  name = addressee(invited)
  sources = entries.map(entry => entry.source)
  if best is none {
    questions.raise(
      :address,
      sources,
      "What is the address for {name}?",
      "The label has no address.",
    )
  } else if is_doubtful {
    text = if is_vague {
      "Is this the whole address for {name}?"
    } else {
      "Which address is right for {name}? If these are two households, list each guest in only one."
    }

    meanwhile = "The label has “{best?.text else ""}”."
    questions.raise(:address, sources, text, meanwhile)
  }

  Label {
    household,
    addressee: name,
    address: best?.text else "",
    is_address_doubtful: is_doubtful,
  }
}

fn addressee(invited: [Member]) -> Text {
  named = invited.filter_map(member => member.name)
  var parts = List<Text>(), sharing = List<Text>()
  for at, name in named {
    if named.get(at + 1) is some(next) and can_share_surname(name, next) {
      sharing.push(name.without_surname())
    } else {
      sharing.push(name.full())
      parts.push(words.listed(sharing))
      sharing.clear()
    }
  }

  for kind in Kind.all {
    count = invited.count(member => member.name is none and member.kind == kind)
    if count > 0 {
      parts.push(if count == 1 { copy kind.one } else { "{count} {kind.many}" })
    }
  }

  words.listed(parts)
}

fn can_share_surname(name: Name, next: Name) -> Bool {
  name.surname == next.surname
    and name.suffix.is_empty()
    and next.suffix.is_empty()
    and name.given.is_empty() == next.given.is_empty()
}
