// Reads one person's name, and refuses words that are more likely a remark.
import ./words { Unclear, Word }

// Each part is as it was typed, and is empty if the list doesn't give it.
pub data Name { title: Text = "", given: Text = "", surname: Text = "", suffix: Text = "" }

pub fn Name.full(self) -> Text { join_parts([@title, @given, @surname, @suffix]) }

pub fn Name.without_surname(self) -> Text { join_parts([@title, @given]) }

fn join_parts(parts: [Text]) -> Text { parts.filter(part => not part.is_empty()).join(" ") }

// An initial isn't enough for a guest to find their invitation by.
pub fn Name.has_first_name(self) -> Bool {
  words.split(@given.replace(".", " "))
    .any(word => word.key.char_count() > 1 or not word.key.is_ascii())
}

pub fn Name.is_complete(self) -> Bool { @has_first_name() and not @surname.is_empty() }

// One word after these is a surname, as in "Mrs Lee".
const formal_titles: List<Text> = [
  "mr", "mrs", "ms", "miss", "mx", "dr", "prof", "professor", "rev", "reverend", "rabbi", "capt",
]

// One word after these is a first name, as in "Aunt May".
const familiar_titles: List<Text> = [
  "aunt", "auntie", "aunty", "uncle", "cousin", "grandma", "grandpa", "granny", "grandad", "gran",
  "nana", "sir", "dame",
]

const suffixes: List<Text> = ["jr", "sr", "jnr", "snr", "ii", "iii", "iv", "phd", "md", "esq"]

const particles: List<Text> = [
  "al", "bin", "da", "das", "de", "del", "della", "den", "der", "di", "dos", "du", "el", "ibn",
  "la", "le", "st", "ten", "ter", "van", "von",
]

const particles_like_first_names: List<Text> = ["al", "del", "della", "di", "van"]

// A name that really has one of these can be written in square brackets.
const remarks: List<Text> = [
  "maybe", "possibly", "perhaps", "probably", "if", "or", "tbc", "tbd", "tba", "unknown", "someone",
  "somebody", "yes", "no", "not", "none", "only", "all", "both", "except", "but", "invited", "the",
  "of", "from", "for", "etc", "et", "co", "other", "others", "family", "families", "household",
  "friend", "friends", "colleagues", "neighbours", "neighbors", "cousins", "parents",
  "grandparents", "relatives", "total", "subtotal", "side", "list", "name", "names", "his", "her",
  "their", "my", "our", "deceased", "late", "day", "evening", "couple",
]

pub fn is_suffix(word: Word) -> Bool { suffixes.has(word.key) }

fn is_title(word: Word) -> Bool { formal_titles.has(word.key) or familiar_titles.has(word.key) }

// In a cell that `has_capitals`, a word without one isn't taken for part of a name.
pub fn read(phrase: [Word], has_capitals: Bool) -> Name {
  title_size = phrase.find_where(word => not is_title(word)) else phrase.size
  if not phrase[title_size..].all(word => could_be_in_name(word, has_capitals)) {
    fail Unclear {
      why: "{words.quote(phrase)} doesn't read as a name. If it is one, put it in square brackets.",
    }
  }

  from_words(phrase)
}

fn could_be_in_name(word: Word, has_capitals: Bool) -> Bool {
  is_possessive = word.key.ends_with("'s") or word.key.ends_with("s'")
  is_oddly_lower = has_capitals and word.is_lower_case() and not particles.has(word.key)
  word.is_alphabetic()
    and not remarks.has(word.key)
    and not is_possessive
    and not is_oddly_lower
    and not formal_titles.has(word.key)
}

// Divides words into the parts of a name, without asking whether they look like one.
pub fn from_words(phrase: [Word]) -> Name {
  title_size = phrase.find_where(word => not is_title(word)) else phrase.size
  titles = phrase[..title_size]
  is_formal = titles.any(word => formal_titles.has(word.key))
  if title_size == phrase.size {
    // "Grandma" is all that someone is called, but "Mr" is waiting for a surname.
    return if is_formal { Name { title: typed(titles) } } else { Name { given: typed(titles) } }
  }

  has_suffix = phrase.size > title_size + 1 and is_suffix(phrase[phrase.size - 1])
  end = if has_suffix { phrase.size - 1 } else { phrase.size }
  rest = phrase[title_size..end]
  start = surname_start(rest, is_formal)
  Name {
    title: typed(titles),
    given: typed(rest[..start]),
    surname: typed(rest[start..]),
    suffix: typed(phrase[end..]),
  }
}

// The surname is the last word, with any particles before it, as in "van der Berg".
fn surname_start(phrase: [Word], is_formal: Bool) -> Size {
  require phrase.size > 0

  if phrase.size == 1 {
    return if is_formal { 0 } else { 1 }
  }

  var start = phrase.size - 1
  while start > 1 and particles.has(phrase[start - 1].key) { start -= 1 }

  first = phrase[0]
  is_first_a_particle = particles.has(first.key)
    and (first.is_lower_case() or not particles_like_first_names.has(first.key))
  if start == 1 and is_formal and is_first_a_particle { 0 } else { start }
}

fn typed(phrase: [Word]) -> Text { phrase.map(word => word.text).join(" ") }
