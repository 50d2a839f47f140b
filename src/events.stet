// Knows the wedding's events, and reads phrases about them, such as "dinner only".
import ./invitation { Event, Terms }
import ./words { Unclear, Word }

pub type Events {
  pub readonly names: List<Text> = [],
  pub readonly usual: List<Event> = [],  // What a row that's silent is invited to.
  meanings: List<Meaning> = [],
}

// Words that stand for one event or several.
data Meaning { keys: List<Text>, events: List<Event> }

// Takes the command's options. Each of `meanings` is written as in "all day=ceremony, dinner".
pub fn Events.new(names: Str, meanings: [Text] = [], usual: Str? = none) -> Events {
  var events = Events {}
  for name in names.split(',') {
    events.define(name, [events.names.size])
    events.names.push(name.trim())
  }

  for meaning in meanings {
    (name, some(definition)) = meaning.cut('=')
      else fail Unclear { why: "“{meaning}” should look like “evening=dinner, party”." }
    events.define(name, events.invited_by(definition))
  }

  if usual is some(text) { events.usual = events.invited_by(text) }
  events
}

fn Events.define(edit self, name: Str, events: [Event]) {
  keys = words.keys(words.split(name))
  if keys.is_empty() { fail Unclear { why: "An event's name is blank." } }
  if @meanings.any(meaning => meaning.keys == keys) {
    fail Unclear { why: "“{name.trim()}” is given twice." }
  }

  @meanings.push(Meaning { keys, events })
}

fn Events.invited_by(self, text: Str) -> List<Event> {
  terms = @read(words.split(text))
    else fail Unclear { why: "“{text.trim()}” isn't among the events." }
  terms.invited
}

pub fn Events.all(self) -> List<Event> { List.filled_by(@names.size, event => event) }

pub fn Events.describe(self, events: [Event]) -> Text {
  if events.is_empty() { "nothing" } else { words.listed(events.map(event => @names[event])) }
}

// The longest match wins, so that "rehearsal dinner" isn't read as "dinner".
fn Events.meaning_at_start(self, phrase: [Word]) -> Meaning? {
  @meanings
    .filter(meaning => words.keys(phrase.first_items(meaning.keys.size)) == meaning.keys)
    .max_by(meaning => meaning.keys.size)
}

// Returns the words that name an event at the phrase's start, or are a --means word there.
pub fn Events.name_at_start(self, phrase: [Word]) -> [Word]? {
  phrase[..(try @meaning_at_start(phrase)).keys.size]
}

// Returns the events if the phrase is exactly a name for them, as a column's heading may be.
pub fn Events.named(self, phrase: [Word]) -> List<Event>? {
  meaning = try @meaning_at_start(phrase)
  if meaning.keys.size == phrase.size { meaning.events } else { none }
}

// A list may use these even if the couple hasn't said what they mean.
const common_event_words: List<Text> = [
  "breakfast", "brunch", "ceremony", "dancing", "dinner", "drinks", "evening", "lunch", "party",
  "reception", "rehearsal",
]

pub fn Events.is_mentioned_in(self, phrase: [Word]) -> Bool {
  for at, word in phrase {
    if common_event_words.has(word.key) or @meaning_at_start(phrase[at..]) is not none {
      return true
    }
  }

  false
}

// What a phrase is made of, once its events have been found.
type Piece = events(List<Event>) | only | except | negation | comma | joiner

fn Events.pieces(self, phrase: [Word]) -> List<Piece>? {
  var pieces = List<Piece>(), at = 0
  while at < phrase.size {
    if @meaning_at_start(phrase[at..]) is some(meaning) {
      pieces.push(:events(meaning.events))
      at += meaning.keys.size
      continue
    }

    match phrase[at].key {
      "all" | "everything" => pieces.push(:events(@all()))
      "both" if @names.size == 2 => pieces.push(:events(@all()))
      "only" | "just" => pieces.push(:only)
      "except" | "but" => pieces.push(:except)
      "not" | "no" | "without" => pieces.push(:negation)
      "," | ";" => pieces.push(:comma)
      "and" | "&" | "+" | "/" | "plus" => pieces.push(:joiner)
      "the" | "events" | "invited" | "for" => {}
      // "Ceremony to party" would be a range.
      "to" if pieces.last() is not some(:events(_)) => {}
      else => return none
    }

    at += 1
  }

  pieces
}

// Reads a phrase such as "ceremony and dinner", "party only" or "all except brunch". It returns
// none unless every word is understood, since the odd one out may be "maybe".
pub fn Events.read(self, phrase: [Word]) -> Terms? {
  if words.phrase(phrase) is "none" | "nothing" | "not invited" {
    return Terms { ruled_out: @all() }
  }

  pieces = try @pieces(phrase)
  turn = pieces.find_where(piece => piece is :except | :negation) else pieces.size
  given = pieces[..turn]
  withheld = pieces[turn..]
  if goes_on(given) or not is_plain_list(given) or not is_plain_exception(withheld) { return none }

  invited = @all().filter(event => includes(given, event) and not includes(withheld, event))
  if invited.is_empty() { return none }
  is_only = given.has(:only)
  ruled_out = @all().filter(event => {
    includes(withheld, event) or (is_only and not invited.has(event))
  })

  Terms { invited, ruled_out }
}

// "Plus dinner" adds to some other events, and in "Sam only, dinner" the "only" is about Sam.
fn goes_on(pieces: [Piece]) -> Bool {
  lead = pieces[..pieces.find_where(piece => piece is :events(_)) else pieces.size]
  lead.has(:joiner) or (lead.find(:only) is some(only) and lead[only..].has(:comma))
}

fn includes(pieces: [Piece], event: Event) -> Bool {
  pieces.any(piece => piece is :events(events) and events.has(event))
}

// "Only" has to come before all the events or after them all. Events need something between them,
// or "dinner party" and "all evening" would each be read as two.
fn is_plain_list(pieces: [Piece]) -> Bool {
  for at in 1..pieces.size {
    if pieces[at - 1] is :events(_) and pieces[at] is :events(_) { return false }
  }

  // In "all, dinner only", the second is meant to narrow the first, but for whom?
  sets = pieces.filter_map(piece => if piece is :events(events) { Set.of(events) } else { none })
  if sets.any(set => sets.count(other => other.has_all(set)) > 1) { return false }

  only = pieces.find(:only) else return true
  not has_events(pieces[..only]) or not has_events(pieces[only..])
}

// In "dinner, no ceremony, party", the "no" may or may not reach as far as the party.
fn is_plain_exception(pieces: [Piece]) -> Bool {
  first = pieces.first() else return true
  has_events(pieces)
    and is_plain_list(pieces)
    and not pieces.has(:only)
    and not pieces[1..].has(:except)
    and (first is :except or not pieces.has(:comma))
}

fn has_events(pieces: [Piece]) -> Bool { pieces.any(piece => piece is :events(_)) }
