// Reads one person's name, and refuses words that are more likely a remark.
import ./words { Unclear, Word }

// Each part is as it was typed, and is empty if the list doesn't give it.
pub data Name { title: Text = "", given: Text = "", surname: Text = "", suffix: Text = "" }

pub fn Name.full(self) -> Text { join_parts([@title, @given, @surname, @suffix]) }

pub fn Name.without_surname(self) -> Text { join_parts([@title, @given]) }

fn join_parts(parts: [Text]) -> Text { parts.filter(part => not part.is_empty()).join(" ") }

// An initial isn't enough for a guest to find their invitation by.
pub fn Name.has_first_name(self) -> Bool {
  words.split(@given.replace(".", " ")).any(word => not is_initial(word))
}

fn is_initial(word: Word) -> Bool { word.key.char_count() <= 1 and word.key.is_ascii() }

// The key of the word that they go by, which is "mary" for Mary Ann, and "robert" for J. Robert.
pub fn Name.first_name_key(self) -> Text? {
  given = words.split(@given)
  (given.first_where(word => not is_initial(word)) else given.first())?.key
}

pub fn Name.is_complete(self) -> Bool { @has_first_name() and not @surname.is_empty() }

// One word after these is a surname, as in "Mrs Lee".
const formal_titles: List<Text> = [
  "mr", "mrs", "ms", "miss", "mx", "dr", "prof", "professor", "rev", "reverend", "rabbi", "capt",
]

// One word after these is a first name, as in "Aunt May".
const familiar_titles: List<Text> = [
  "aunt", "auntie", "aunty", "uncle", "cousin", "grandma", "grandpa", "granny", "grandad", "gran",
  "nana", "sir", "dame",
]

const suffixes: List<Text> = ["jr", "sr", "jnr", "snr", "ii", "iii", "iv", "phd", "md", "esq"]

const particles: List<Text> = [
  "al", "bin", "da", "das", "de", "del", "della", "den", "der", "di", "dos", "du", "el", "ibn",
  "la", "le", "st", "ten", "ter", "van", "von",
]

const particles_like_first_names: List<Text> = ["al", "del", "della", "di", "van"]

// A name that really has one of these can be written in square brackets.
const remarks: List<Text> = [
  "maybe", "possibly", "perhaps", "probably", "if", "or", "tbc", "tbd", "tba", "unknown", "someone",
  "somebody", "yes", "no", "not", "none", "only", "all", "both", "except", "but", "invited", "the",
  "of", "from", "for", "etc", "et", "co", "other", "others", "family", "families", "household",
  "friend", "friends", "colleagues", "neighbours", "neighbors", "cousins", "parents",
  "grandparents", "relatives", "total", "subtotal", "side", "list", "name", "names", "his", "her",
  "their", "my", "our", "deceased", "cancelled", "canceled", "declined", "confirmed", "attending",
  "pending", "reserve", "moved", "late", "couple",
]

pub fn is_suffix(word: Word) -> Bool { suffixes.has(word.key) }

fn is_title(word: Word) -> Bool { formal_titles.has(word.key) or familiar_titles.has(word.key) }

// In a cell that `has_capitals`, a word without one isn't taken for part of a name.
pub fn read(phrase: [Word], has_capitals: Bool) -> Name {
  title_size = phrase.find_where(word => not is_title(word)) else phrase.size
  if not phrase[title_size..].all(word => could_be_in_name(word, has_capitals)) {
    fail not_a_name(phrase)
  }

  from_words(phrase)
}

pub fn not_a_name(phrase: [Word]) -> Unclear {
  Unclear {
    why: "{words.quote(phrase)} doesn't read as a name. If it is one, put it in square brackets.",
  }
}

pub fn could_be_in_name(word: Word, has_capitals: Bool) -> Bool {
  is_possessive = word.key.ends_with("'s") or word.key.ends_with("s'")
  is_oddly_lower = has_capitals and word.is_lower_case() and not particles.has(word.key)
  word.is_alphabetic()
    and not remarks.has(word.key)
    and not is_possessive
    and not is_oddly_lower
    and not formal_titles.has(word.key)
}

// Divides words into the parts of a name, without asking whether they look like one.
pub fn from_words(phrase: [Word]) -> Name {
  title_size = phrase.find_where(word => not is_title(word)) else phrase.size
  titles = phrase[..title_size]
  is_formal = titles.any(word => formal_titles.has(word.key))
  if title_size == phrase.size {
    // "Grandma" is all that someone is called, but "Mr" is waiting for a surname.
    return if is_formal { Name { title: typed(titles) } } else { Name { given: typed(titles) } }
  }

  has_suffix = phrase.size > title_size + 1 and is_suffix(phrase[phrase.size - 1])
  end = if has_suffix { phrase.size - 1 } else { phrase.size }
  rest = phrase[title_size..end]
  start = surname_start(rest, is_formal)
  Name {
    title: typed(titles),
    given: typed(rest[..start]),
    surname: typed(rest[start..]),
    suffix: typed(phrase[end..]),
  }
}

// The surname is the last word, with any particles before it, as in "van der Berg".
fn surname_start(phrase: [Word], is_formal: Bool) -> Size {
  require phrase.size > 0

  if phrase.size == 1 {
    return if is_formal { 0 } else { 1 }
  }

  var start = phrase.size - 1
  while start > 1 and particles.has(phrase[start - 1].key) { start -= 1 }

  first = phrase[0]
  is_first_a_particle = particles.has(first.key)
    and (first.is_lower_case() or not particles_like_first_names.has(first.key))
  if start == 1 and is_formal and is_first_a_particle { 0 } else { start }
}

fn typed(phrase: [Word]) -> Text { phrase.map(word => word.text).join(" ") }

// Gives surnames to names that are written together, as "Sam and Jo Lee" are. `column` is the
// surname that the row has in a column of its own, if any.
pub fn complete(edit run: [Name], column: Str) {
  for at in 1..run.size {
    if run[at - 1].is_only_title() and run[at].title.lower_ascii().starts_with("mrs") {
      if run[at].given.is_empty() and run.get(at + 1) is some(next) and next.title.is_empty() {
        // This may be "Mr and Mrs Sam and Jo Lee", who are two, or "Mr and Mrs Ray and Jo Lee".
        fail Unclear { why: "How many guests are there? Write each one's title with their name." }
      }

      // In "Mr and Mrs John Lee", John is the husband.
      run[at - 1].given = replace(edit run[at].given, "")
    }
  }

  is_alone = run.size == 1
  for at in reverse 0..run.size {
    if not column.is_empty() {
      run[at].take_surname(column, is_alone)
    } else if run[at].surname.is_empty() and at + 1 < run.size {
      run[at].surname = run[at + 1].surname
    }

    if run[at].is_only_title() { fail Unclear { why: "“{run[at].title}” has no name." } }
  }
}

fn Name.is_only_title(self) -> Bool { @given.is_empty() and @surname.is_empty() }

// Beside a column of surnames, "Mary Ann" and "Dr Sam" are first names. But "Sam and Jo Ray" may
// well have two surnames.
fn Name.take_surname(edit self, column: Str, is_alone: Bool) {
  written = join_parts([@given, @surname])
  is_repeated = " {words.key_of(written)}".ends_with(" {words.key_of(column)}")
  if @surname.is_empty() or (not is_repeated and (is_alone or @given.is_empty())) {
    @given = written
    @surname = column
  }
}
