// Finds which members of a row are meant by words such as "Jo" or "the children".
import ./names { Name }
import ./people { Member }
import ./words { Word }

// Returns their positions, or none unless each name in the phrase fits exactly one member.
pub fn select(phrase: [Word], members: [Member]) -> List<Size>? {
  claim if result is some(found) {
    every at in found { at < members.size }
  }

  var chosen = List<Size>()
  for part in phrase.split_where(word => word.key is "," | "and" | "&") {
    if not part.is_empty() { chosen.extend(try select_one(part, members)) }
  }

  if chosen.is_empty() { none } else { chosen }
}

fn select_one(part: [Word], members: [Member]) -> List<Size>? {
  claim if result is some(found) {
    every at in found { at < members.size }
  }

  key = words.phrase(part).trim_prefix("the ").replace("[", "").replace("]", "")
  by_name = positions(members, member => member.has_name(name => answers_to(name, key)))
  if not by_name.is_empty() {
    return if by_name.size == 1 { by_name } else { none }
  }

  if key == "adults" {
    // Unless the row says who is a child, any of its names may be one.
    has_children = members.any(member => member.kind is :child)
    return if has_children { positions(members, member => member.kind is :guest) } else { none }
  }

  noun = try people.noun_for(if key is "+ 1" | "plus one" { "guest" } else { key })

  // "The boys" are only those whom the row calls so, and "the guests" may not mean a wife.
  if noun.role is none and noun.kind is :guest {
    if members.any(member => member.is_companion(:guest) and member.role is not none) {
      return none
    }
  }

  found = positions(members, member => {
    if noun.role is none { member.is_companion(noun.kind) } else { member.role == noun.role }
  })

  is_unambiguous = noun.size is none or noun.size == found.size
  if is_unambiguous and not found.is_empty() and key != "family" { found } else { none }
}

fn answers_to(name: Name, key: Str) -> Bool {
  forms: List<Text> = [
    name.given,
    name.without_surname(),
    "{name.given} {name.surname}",
    name.full(),
  ]
  forms.any(form => words.phrase(words.split(form)) == key)
}

pub fn positions(members: [Member], is_chosen: fn(Member) -> Bool) -> List<Size> {
  claim every at in result { at < members.size }

  var found = List<Size>()
  for at, member in members {
    if is_chosen(member) { found.push(at) }
  }

  found
}
