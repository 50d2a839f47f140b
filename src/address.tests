import ./columns

fn key_for(text: Str, column: columns.Column = :street) -> Text? {
  var line = Line { number: 1, text, text_without_replies: text }
  line.cells[column] = text
  (try read(line)).key
}

expect key_for("12 Elm St., Leeds") == "12 elm street leeds"
expect key_for("12 ELM STREET\nLeeds") == "12 elm street leeds"
expect key_for("Rose Cottage, Little Snoring, NR21 0AA") is not none

test "a place that many could share isn't a home" {
  expect key_for(each("", "London", "Springfield, IL 62701", "same as row 5", "12 Elm St?")) is none
  expect key_for("Springfield IL 62701", :city) is none
}

test "a town is a home just when a house comes before it, wherever the commas are" {
  parts = each<List<Text>>(
    ["Springfield", "IL", "62701"],
    ["Leeds", "West Yorkshire", "LS1 4AB"],
    ["St Kilda", "VIC", "3182"],
    ["Toronto", "ON", "M5V 2T6"],
  )

  town = parts.join(each(" ", ", ", "\n")) + each("", ", Abroad")
  expect key_for("{each("", "Unknown, ", "c/o Mum, ")}{town}") is none

  house = each("12 Elm St", "1500 Broadway", "Hauptstraße 5a", "PO Box 12345", "Elm Farm, Hill Rd")
  expect key_for("{house}, {town}") is not none
}

test "without a house number, a home needs three parts and a digit" {
  expect key_for(each("Rose Cottage, Ely", "Rose Cottage, CB7 4AB", "Rose Cottage, Fen Rd, Ely"))
    is none
}
