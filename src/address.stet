// Reads a row's mailing address, and says when two are the same.
import ./sheet { Line }
import ./words { Word }

// `key` is the same for two spellings of an address. It's none unless the text looks like one
// particular home, since rows that both say "London" or "ask Mum" aren't one household.
pub data Address { text: Text, key: Text?, is_typed: Bool = false }

pub fn read(line: Line) -> Address? {
  town = filled([line.cell(:city), line.cell(:region), line.cell(:postcode)]).join(" ")
  text = filled([line.cell(:street), line.cell(:street_2), town, line.cell(:country)]).join("\n")
  if text.is_empty() { none } else { from_text(text, not line.cell(:street).is_empty()) }
}

// An address that the couple has typed as an answer.
pub fn typed(text: Str) -> Address { Address { ..from_text(text, true), is_typed: true } }

fn from_text(text: Str, has_street: Bool) -> Address {
  is_home = has_street and looks_like_a_home(words.split(text))
  key = plain_words(text).join(" ")
  Address { text: text.replace("\r\n", "\n"), key: if is_home { key } else { none } }
}

// Whether `other` has all its words, as "12 Elm St, Leeds" has those of "Leeds".
pub fn Address.is_part_of(self, other: Address) -> Bool {
  Set.of(plain_words(other.text)).has_all(Set.of(plain_words(@text)))
}

// Takes two addresses' keys. One may only lack the other's postcode, say.
pub fn may_be_one_home(first: Str, second: Str) -> Bool {
  " {first} ".contains(" {second} ") or " {second} ".contains(" {first} ")
}

fn plain_words(text: Str) -> List<Text> {
  words.split(text).filter(word => not is_comma(word)).map(word => spelled_out(word.key))
}

fn filled(parts: [Str]) -> List<Str> { parts.filter(part => not part.is_empty()) }

fn is_comma(word: Word) -> Bool { word.key is "," | ";" }

fn has_digit(word: Word) -> Bool { word.key.bytes.any(byte => byte.is_digit()) }

// A postcode has digits too, so a number has to be short, or to come before a street's name.
fn has_house(line: [Word]) -> Bool {
  starts_with_number = line.size > 1 and line[0].key.bytes.first()?.is_digit() == true
  starts_with_number or line.any(word => {
    digits = word.key.bytes.count(byte => byte.is_digit())
    is_short_number = 1 <= digits <= 3 and word.key.bytes[..digits].all(byte => byte.is_digit())
    (is_short_number and word.key.size <= digits + 1) or house_words.has(spelled_out(word.key))
  })
}

const house_words: List<Text> = [
  "apartment", "barn", "box", "bungalow", "cottage", "farm", "farmhouse", "hall", "house", "lodge",
  "manor", "mill", "rectory", "unit", "vicarage", "villa",
]

// It needs a house, with a number in its first line or else three lines and a number.
fn looks_like_a_home(phrase: [Word]) -> Bool {
  lines = phrase.split_where(word => is_comma(word))
  is_numbered = lines.first() is some(first) and first.any(word => has_digit(word))
  phrase.count(word => not is_comma(word)) >= 3
    and not phrase.any(word => word.key is "?" | "@" | "tbc" | "tbd" | "same" | "see" | "ask")
    and lines.any(line => has_house(line))
    and (is_numbered or (lines.size >= 3 and phrase.any(word => has_digit(word))))
}

table spelled_out(key: Str) -> Text {
  "st"                   => "street"
  "rd"                   => "road"
  "ave" or "av"          => "avenue"
  "ln"                   => "lane"
  "dr"                   => "drive"
  "ct"                   => "court"
  "pl"                   => "place"
  "sq"                   => "square"
  "blvd"                 => "boulevard"
  "apt" or "flat" or "#" => "apartment"
  else                   => key
}
