// Takes remarks such as "no children" out of a cell, so that the rest can be read without them.
import ./events { Events }
import ./people { Kind }
import ./words { Unclear, Word }

pub data Sifted {
  rest: List<Word> = [],
  excluded: List<Kind> = [],
  doubtful: List<Word>? = none,  // The first remark that may only be for some events.
}

pub fn sift(phrase: [Word], events: Events) -> Sifted {
  var sifted = Sifted {}, end = 0
  for at, word in phrase {
    (kind, size) = exclusion_at_start(phrase[at..]) else {
      if at >= end { sifted.rest.push(word) }
      continue
    }

    if sifted.doubtful is none and may_have_events(phrase[..at], phrase[at + size..], events) {
      sifted.doubtful = copy phrase[at..at + size]
    }

    // Of two that overlap, as in "no adults only", just the first is taken out.
    if at < end { continue }
    sifted.excluded.push(kind)
    end = at + size
    if sifted.rest.last()?.key == "(" and phrase.get(end)?.key == ")" {
      _ = sifted.rest.pop()
      end += 1
    }

    while sifted.rest.last()?.key is some("," | "-" | "and" | "but") { _ = sifted.rest.pop() }
  }

  sifted
}

// Fails if taking a remark out has left the guests with its events, or with its "except".
pub fn Sifted.check(self) {
  remark = @doubtful else return
  fail Unclear {
    why: "Is {words.quote(remark)} only for some events?"
      + " Give the guests' own events first, and end with those words.",
  }
}

// Returns who is excluded, and how many words say so.
fn exclusion_at_start(phrase: [Word]) -> (Kind, Size)? {
  [first, second, ..] = phrase else return none
  if first.key == "adults" and second.key == "only" { return (:child, 2) }
  if first.key is not "no" | "without" { return none }
  if second.key is "+" | "plus" and phrase.get(2)?.count() == 1 { return (:guest, 3) }
  ((try people.noun_for(second.key)).kind, 2)
}

// Takes the words on each side of a remark.
fn may_have_events(before: [Word], after: [Word], events: Events) -> Bool {
  follows_except = before.last_where(word => word.is_alphabetic())?.key == "except"
  follows_except or runs_into_event(after, events) or starts_with_exception(after)
}

// In "no children for the ceremony", the event isn't the guests' own.
fn runs_into_event(phrase: [Word], events: Events) -> Bool {
  clause = phrase[..phrase.find_where(word => word.key is "," | ";") else phrase.size]

  // "All" has no event's name in it, but reads as events.
  events.is_mentioned_in(clause) or clause.any(word => events.read([word]) is not none)
}

// In "no children, except for the ceremony", the exception may be the children's. But "no children,
// but no plus one" is just two remarks.
fn starts_with_exception(phrase: [Word]) -> Bool {
  at = phrase.find_where(word => word.is_alphabetic() and word.key is not "and" | "plus")
    else return false
  phrase[at].key is "except" | "but" | "not" and exclusion_at_start(phrase[at + 1..]) is none
}
