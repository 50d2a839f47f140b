// Reads a phrase such as "Sam and Jo plus two children" as named guests and unnamed places.
import ./anchors { Tag }
import ./events { Events }
import ./invitation { Terms }
import ./names { Name }
import ./words { Count, Unclear, Word }

// A kind's name and `one` go into the Ids of questions, so changing them would lose saved answers.
pub table Kind | one: Str | many: Str {
  guest        | "guest"  | "guests"
  child        | "child"  | "children"
}

// Stands for all of a row's companions of this kind, in a question about how many there are.
pub fn Kind.tag(self) -> Tag { Tag { key: @name } }

// What a row may call a companion, beyond their kind.
pub type Role = son | daughter | baby | twin | partner | friend | other

// A member without a name is an unnamed place. `terms` is set if the member has their own events.
pub data Member {
  name: Name?,
  kind: Kind = :guest,
  role: Role? = none,
  terms: Terms? = none,
  replaced_name: Name? = none,  // What the row calls them, if the couple has typed another name.
}

pub fn Member.listed_name(self) -> Name? { @replaced_name else @name }

pub fn Member.has_name(self, fits: fn(Name) -> Bool) -> Bool {
  (@name is some(name) and fits(name)) or (@replaced_name is some(listed) and fits(listed))
}

// A named adult is a guest in their own right, but a child is a companion even when named.
pub fn Member.is_companion(self, kind: Kind) -> Bool {
  @kind == kind and (kind is :child or @name is none)
}

pub data People {
  members: List<Member> = [],
  uncounted: List<Kind> = [],  // Companions who have no number, as in "and kids".
  bare_count: Int = 0,         // How many may be adults or children, as in "+ 2".
}

pub fn People.include(edit self, others: People) {
  @members.extend(others.members)
  @uncounted.extend(others.uncounted)
  @bare_count += others.bare_count
}

pub data Context {
  events: read Events,
  has_capitals: Bool,
  surname: Str = "",  // From a column of its own.
}

// The words between two joiners, such as "two children (ceremony only)".
data Item { joiner: Joiner, phrase: List<Word> = [], brackets: List<List<Word>> = [] }

// Where joiners meet, as in ", and", the later case counts.
type Joiner = comma | conjunction | plus

table joiner_for(key: Str) -> Joiner? {
  ","                     => :comma
  "and" or "&"            => :conjunction
  "plus" or "+" or "with" => :plus
  else                    => none
}

// If it `may_describe` guests who come before the phrase, its first words are checked too.
pub fn read(phrase: [Word], context: Context, may_describe: Bool = false) -> People {
  items = split_items(unbracket_companions(phrase))
  check_bracketed_numbers(phrase, context)
  for at in 0..items.size {
    if (at > 0 or may_describe) and may_be_description(items[at], items[at + 1..]) {
      quoted = words.quote(items[at].phrase)
      fail Unclear { why: "Does {quoted} add to the guests before it, or say who they are?" }
    }
  }

  var people = People {}, start = 0
  while start < items.size {
    end = run_end(items, start)
    run = items[start..end]
    if read_companions(run[0]) is some(companions) {
      people.add_companions(companions, run, context)
    } else {
      people.members.extend(
        read_names(run, :guest, if start == 0 { context.surname } else { "" }, context)
      )
    }

    start = end
  }

  people
}

// "Sam (+1)" means the same as "Sam +1".
fn unbracket_companions(phrase: [Word]) -> List<Word> {
  var rest = List<Word>(), is_inside = false
  for at, word in phrase {
    if word.key == "(" and phrase.get(at + 1) is some(next) and joiner_for(next.key) == :plus {
      is_inside = true
    } else if word.key == ")" and is_inside {
      is_inside = false
    } else {
      rest.push(word)
    }
  }

  rest
}

// Returns none if the phrase breaks off, as "Sam and" does, since it's only the start of a cell.
fn last_item(phrase: [Word]) -> Item? {
  items = split_items(unbracket_companions(phrase)) catch _ { return none }
  items.last()
}

// Whether its last word is part of a name, and not a bracket, a number or a word such as "guest".
pub fn ends_with_name(phrase: [Word]) -> Bool {
  item = last_item(phrase) else return false
  phrase.last()?.key != ")" and read_companions(item)?.first_name.is_empty() != true
}

fn ends_with_unnamed(phrase: [Word], context: Context) -> Bool {
  item = last_item(phrase) else return false
  companions = read_companions(item) else return false
  var last = People {}
  last.add_companions(companions, [item], context)
  not last.uncounted.is_empty() or last.members.any(member => member.name is none)
}

// In "Sam and guest (+1)", the number may be the guest again.
fn check_bracketed_numbers(phrase: [Word], context: Context) {
  for at, word in phrase {
    if word.key != "(" { continue }
    number = bare_number_at_start(phrase[at + 1..]) else continue
    if ends_with_unnamed(phrase[..at], context) {
      fail Unclear {
        why: "Does {words.quote(number)} add to the companions before it, or count them again?",
      }
    }
  }
}

// Finds "+ 1" or "two", but not "+ 1 child".
fn bare_number_at_start(phrase: [Word]) -> [Word]? {
  at = if joiner_for((try phrase.first()).key) == :plus { 1 } else { 0 }
  quantity = quantity_at_start(phrase[at..])
  if quantity.is_bare_number() { phrase[..at + quantity.size] } else { none }
}

// "Sam Lee, friend" may say who Sam is, and "Sam and Jo, 2 adults" how many they are, whereas "Sam
// Lee, wife and baby" can only be a list.
fn may_be_description(item: Item, later: [Item]) -> Bool {
  if item.joiner is not :comma { return false }
  phrase = if item.phrase[0].key is "a" | "an" | "the" { item.phrase[1..] } else { item.phrase[..] }
  match phrase {
    [number, word] => number.count() is not none and noun_for(word.key)?.kind == :guest
    [word] => {
      size = noun_for(word.key)?.size else return false
      may_be_named = size > 1 and not item.brackets.is_empty()
      word.key != "plus-one" and not may_be_named and later.all(next => next.joiner is :comma)
    }
    else => false
  }
}

fn split_items(phrase: [Word]) -> List<Item> {
  var items = List<Item>(), item = Item { joiner: :comma }, at = 0
  while at < phrase.size {
    word = phrase[at]
    at += 1
    if word.key == "," and phrase.get(at) is some(next) and names.is_suffix(next) { continue }
    if word.key == "(" {
      size = phrase[at..].find_where(inner => inner.key == ")")
        else fail Unclear { why: "A bracket isn't closed." }
      item.brackets.push(phrase[at..at + size])
      at += size + 1
    } else if joiner_for(word.key) is some(joiner) {
      if item.phrase.is_empty() and item.brackets.is_empty() {
        if Int(joiner) > Int(item.joiner) { item.joiner = joiner }
      } else {
        items.push(replace(edit item, Item { joiner }))
      }
    } else {
      item.phrase.push(word)
    }
  }

  if not item.phrase.is_empty() or not item.brackets.is_empty() or item.joiner is not :comma {
    items.push(item)
  }

  if items.any(each_item => each_item.phrase.is_empty()) {
    fail Unclear { why: "Someone seems to be missing from {words.quote(phrase)}." }
  }

  items
}

// A run is some names that belong together, which may begin with what they are, as in "children
// Max and Ella". Companions who aren't named are a run by themselves.
fn run_end(items: [Item], start: Size) -> Size {
  var end = start + 1
  while end < items.size
      and items[end].joiner is not :plus
      and read_companions(items[end]) is none {
    end += 1
  }

  companions = read_companions(items[start]) else return end
  if not companions.first_name.is_empty() { return end }
  if end > start + 1 and items[start + 1].joiner is :comma {
    fail Unclear {
      why: "{words.quote(items[start + 1].phrase)} may be one of {words.quote(items[start].phrase)}"
        + " or someone else. Write names in brackets, as in “two children (Max and Ella)”.",
    }
  }

  start + 1
}

// `size` is how many people the noun means by itself.
pub data Noun { kind: Kind, size: Count? = none, role: Role? = none }

pub fn noun_for(key: Str) -> Noun? {
  match key {
    "child" | "kid" => Noun { kind: :child, size: 1 }
    "children" | "kids" => Noun { kind: :child }
    "son" => Noun { kind: :child, size: 1, role: :son }
    "sons" | "boys" => Noun { kind: :child, role: :son }
    "daughter" => Noun { kind: :child, size: 1, role: :daughter }
    "daughters" | "girls" => Noun { kind: :child, role: :daughter }
    "baby" | "toddler" | "infant" => Noun { kind: :child, size: 1, role: :baby }
    "babies" => Noun { kind: :child, role: :baby }
    "twins" => Noun { kind: :child, size: 2, role: :twin }
    "guest" | "plus-one" | "adult" => Noun { kind: :guest, size: 1 }
    "guests" | "adults" | "family" => Noun { kind: :guest }
    "partner" | "spouse" | "wife" | "husband" | "fiance" | "fiancee" | "girlfriend" | "boyfriend"
      | "gf" | "bf" | "date" => Noun { kind: :guest, size: 1, role: :partner }
    "friend" => Noun { kind: :guest, size: 1, role: :friend }
    "friends" => Noun { kind: :guest, role: :friend }
    "others" => Noun { kind: :guest, role: :other }
    else => none
  }
}

// A number, a noun, both or neither, as in "two children". `size` is how many words that takes.
data Quantity { count: Count? = none, noun: Noun? = none, size: Size = 0 }

fn quantity_at_start(phrase: [Word]) -> Quantity {
  var quantity = Quantity { count: phrase.first()?.count() }
  if quantity.count is not none { quantity.size += 1 }
  if phrase.get(quantity.size) is some(word) { quantity.noun = noun_for(word.key) }
  if quantity.noun is not none { quantity.size += 1 }
  quantity
}

fn Quantity.is_bare_number(self) -> Bool { @count is not none and @noun is none }

data Companions {
  kind: Kind,
  role: Role?,
  count: Count?,
  is_bare: Bool,           // No word says what they are, as in "+ 2".
  first_name: List<Word>,  // The words that follow the noun, as in "son Max".
}

fn read_companions(item: Item) -> Companions? {
  var rest = item.phrase[..]
  if rest[0].key is "a" | "an" | "the" | "his" | "her" | "their" { rest = rest[1..] }
  quantity = quantity_at_start(rest)
  if quantity.noun is none and not (quantity.is_bare_number() and item.joiner is :plus) {
    return none
  }

  noun = quantity.noun else Noun { kind: :guest }
  is_bare = quantity.is_bare_number() or rest[quantity.size - 1].key == "plus-one"
  rest = rest[quantity.size..]
  if rest.size > 1 and rest[0].key is ":" | "-" { rest = rest[1..] }
  Companions {
    kind: noun.kind,
    role: noun.role,
    count: quantity.count else noun.size,
    is_bare,
    first_name: rest,
  }
}

fn People.add_companions(edit self, companions: Companions, run: [Item], context: Context) {
  head = run[0]
  var name_items = List<Item>(), terms: Terms? = none
  if companions.first_name.is_empty() {
    terms = head.brackets.filter_map(bracket => context.events.read(bracket)).first()
    others = head.brackets.filter(bracket => context.events.read(bracket) is none)
    if others.size > 1 or head.brackets.size > others.size + 1 { fail unclear_brackets(head) }
    for bracket in others { name_items = split_items(bracket) }
  } else {
    name_items = [Item { ..head, phrase: companions.first_name }] + run[1..]
  }

  surname = if companions.kind is :child { context.surname } else { "" }
  named = read_names(name_items, companions.kind, surname, context)
  for member in named {
    @members.push(Member { ..member, role: companions.role, terms: member.terms else terms })
  }

  if companions.count is some(count) {
    if named.size > count {
      fail Unclear { why: "There are more names than people in {words.quote(head.phrase)}." }
    }

    if companions.is_bare { @bare_count += count }
    for _ in named.size..count {
      @members.push(Member { name: none, kind: companions.kind, role: companions.role, terms })
    }
  } else if named.is_empty() {
    if terms is not none {
      fail Unclear { why: "{words.quote(head.phrase)} doesn't say how many people it means." }
    }

    @uncounted.push(companions.kind)
  }
}

fn unclear_brackets(item: Item) -> Unclear {
  quoted = words.listed(item.brackets.map(bracket => words.quote(bracket)))
  Unclear { why: "What does {quoted} mean after {words.quote(item.phrase)}?" }
}

fn read_names(run: [Item], kind: Kind, surname: Str, context: Context) -> List<Member> {
  var found = run.map(item => read_name(item.phrase, context))
  if surname.is_empty() { check_not_inverted(run, found) }
  names.complete(edit found, surname)

  var members = List<Member>()
  for at, item in run {
    terms: Terms? = match item.brackets {
      [] => none
      [bracket] => context.events.read(bracket) else fail unclear_brackets(item)
      else => fail unclear_brackets(item)
    }

    members.push(Member { name: found[at], kind, terms })
  }

  members
}

fn read_name(phrase: [Word], context: Context) -> Name {
  if phrase is [word] and word.text.strip_prefix("[")?.strip_suffix("]") is some(literal) {
    parts = literal.words().map(part => Word { text: part, key: words.key_of(part) })
    if not parts.is_empty() { return names.from_words(parts) }
  }

  if mentions_more_than_a_name(phrase, context.events) { fail names.not_a_name(phrase) }
  names.read(phrase, context.has_capitals)
}

pub fn mentions_more_than_a_name(phrase: [Word], events: Events) -> Bool {
  events.is_mentioned_in(phrase)
    or phrase.any(word => noun_for(word.key) is not none or joiner_for(word.key) is not none)
}

// "Lee, Sam" is likelier to be one guest than two, and "Lee, Sam and Jo" two than three.
fn check_not_inverted(run: [Item], found: [Name]) {
  if run.size < 2 or run[1].joiner is not :comma { return }
  is_doubtful = if run.size == 2 {
    found.any(name => name.surname.is_empty())
  } else {
    run[2].joiner is not :comma and found.all(name => name.surname.is_empty())
  }

  if is_doubtful {
    fail Unclear {
      why: "Are “{found[0].full()}” and “{found[1].full()}” one guest or two?"
        + " Put first names first, and “and” between guests.",
    }
  }
}
