fn name(text: Str) -> Name { read(words.split(text), text != text.lower_ascii()) }

expect name("Sam") == Name { given: "Sam" }
expect name("sam lee") == Name { given: "sam", surname: "lee" }
expect name("Mrs. Lee") == Name { title: "Mrs.", surname: "Lee" }
expect name("Aunt May") == Name { title: "Aunt", given: "May" }
expect name("Grandma") == Name { given: "Grandma" }
expect name("Mr") == Name { title: "Mr" }
expect name("Mr De Souza") == Name { title: "Mr", surname: "De Souza" }
expect name("Dr Al Lee") == Name { title: "Dr", given: "Al", surname: "Lee" }

expect name("Rev Dr Mary Ann van der Berg Jr")
  == Name { title: "Rev Dr", given: "Mary Ann", surname: "van der Berg", suffix: "Jr" }

expect name("Zoë O’Neil-Ray").is_complete() and name("伟 王").is_complete()
expect not name("J.R. Lee").is_complete() and not name("Sam").is_complete()

test "a remark isn't taken for a name" {
  text = each("Sam Lee maybe", "Sam Lee moved", "Sam's Mum", "The Lees", "TOTAL", "Sam 2", "=A1")
  expect name(text) fails Unclear { .. }
}
