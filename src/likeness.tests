fn likeness(a: Str, b: Str) -> Likeness {
  first = Key(names.from_words(words.split(a)))
  second = Key(names.from_words(words.split(b)))
  expect compare(first, second) == compare(second, first)
  compare(first, second)
}

test "case, accents, punctuation and a title don't matter" {
  expect likeness("Zoë O’Neil", each("zoe oneil", "Dr. Zoe O'Neil PhD")) == :identical
}

test "nicknames, initials, slips and double names are similar" {
  other = each(
    "Bob Smith",
    "R. Smith",
    "Robret Smith",
    "Robert Smyth",
    "Robert J Smith",
    "Robert Ray-Smith",
    "Robert Smith Jr",
  )
  expect likeness("Robert Smith", other) == :similar
  expect likeness("Mr Alex Lee", "Mrs Alex Lee") == :similar
}

test "a missing or different part" {
  expect likeness("Samuel Lee", each("Sam", "Mr Lee")) == :partial
  expect likeness("Jo Lee", "Jo Ray") == :first_name_only
}

test "different people" {
  expect likeness("Tom Lee Jr", each("Tim Lee", "Tom Lee Sr", "Mr Ray")) == :unlike
  expect likeness("Mr Lee", each("Mrs Lee", "Sam")) == :unlike
}

fn each_title() -> Str {
  each("Mr", "Mrs", "Miss", "Ms", "Dr", "Grandma", "Grandpa", "Aunt")
}

test "a title and one name are identical to another just when the titles are too" {
  (first, second) = (each_title(), each_title())
  expect (likeness("{first} Lee", "{second} Lee") == :identical) == (first == second)
}
