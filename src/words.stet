// Splits what people type into words and marks.
import text_search
import unicode

// `text` is as it was typed. `key` is for comparing, and has no capitals, accents or full stops.
pub data Word { text: Text, key: Text }

// A line break is read as a semicolon. Text in square brackets is one word, with its brackets.
pub fn split(text: Str) -> List<Word> {
  var words = List<Word>(), pending = ""
  for char in unicode.nfc(unicode.trim(text)).chars {
    if pending.starts_with("[") and not pending.ends_with("]") {
      pending.push_char(if char.is_space() { ' ' } else { char })
    } else if is_in_word(char) {
      pending.push_char(char)
    } else if not unicode.is_default_ignorable(char) {
      flush(edit pending, edit words)
      match char {
        '[' => pending.push('[')
        '\n' => words.push(Word { text: ";", key: ";" })
        '–' | '—' => words.push(Word { text: "-", key: "-" })
        else => if not unicode.trim("{char}").is_empty() {
          words.push(Word { text: "{char}", key: "{char}" })
        }
      }
    }
  }

  flush(edit pending, edit words)
  words
}

fn is_in_word(char: Char) -> Bool {
  char is '\'' | '’' | '-' | '.' or char.is_digit() or is_letter_or_accent(char)
}

fn is_letter_or_accent(char: Char) -> Bool {
  unicode.is_letter(char) or unicode.category(char).label.starts_with("M")
}

fn flush(edit pending: Text, edit words: List<Word>) {
  key = key_of(pending)
  if not key.is_empty() { words.push(Word { text: pending, key }) }
  pending.clear()
}

pub fn key_of(text: Str) -> Text { text_search.fold(text).replace("’", "'").replace(".", "") }

pub fn keys(words: [Word]) -> List<Text> { words.map(word => word.key) }

// Returns the keys to look for a name among. "Jo" is in "[Jo]", "'Jo'", "ill...Jo" and "Jo's", but
// not in "Joan" or "Jo-Ann".
pub fn whole_keys(text: Str) -> Set<Text> {
  opened = text.replace("[", " ")
  var found = Set.of(keys(split(opened)))
  for word in split(opened.replace(".", " ")) {
    found.add(word.key.trim_chars(edge_marks).trim_suffix("'s"))
  }

  found
}

const edge_marks = ascii_set("-'")

// Returns the keys with a space between each two, to compare with a fixed phrase.
pub fn phrase(words: [Word]) -> Text { keys(words).join(" ") }

// Returns the words much as they were typed, to quote in a question.
pub fn quote(words: [Word]) -> Text {
  var text = words.map(word => word.text).join(" ")
  for mark in [",", ";", ":", ")", "?"] { text = text.replace(" {mark}", mark) }
  "“{text.replace("( ", "(")}”"
}

pub fn Word.is_alphabetic(self) -> Bool {
  chars = @text.char_list()
  chars.any(char => unicode.is_letter(char))
    and chars.all(char => is_in_word(char) and not char.is_digit())
}

pub fn Word.has_capital(self) -> Bool { @text.char_list().any(char => unicode.is_upper(char)) }

// This is false in a script that has no capitals.
pub fn Word.is_lower_case(self) -> Bool {
  not @has_capital() and @text.char_list().any(char => unicode.is_lower(char))
}

// A number of people. Anything longer than two digits is more likely a year or a phone number.
pub type Count = Int where 0 <= it <= 99

const number_words: List<Text> = [
  "zero", "one", "two", "three", "four", "five", "six", "seven", "eight", "nine", "ten", "eleven",
  "twelve",
]

pub fn Word.count(self) -> Count? {
  if number_words.find(@key) is some(number) { return Count.of(number) }
  Count.of(try @text.trim_suffix(".").parse_digits(10))
}

// Returns the number if it's all that the phrase says.
pub fn sole_count(phrase: [Word]) -> Count? {
  if phrase is [word] { word.count() } else { none }
}

// Returns "a", "a and b" or "a, b and c".
pub fn listed(items: [Text]) -> Text {
  last = items.last() else return ""
  if items.size == 1 { last } else { "{items[..items.size - 1].join(", ")} and {last}" }
}

// The failure for words that can't be read without guessing. `why` is a sentence for the couple.
pub data Unclear { why: Text }

pub Unclear is Shown {
  fn text(self) -> Text { @why }
}
