fn wedding() -> Events { Events("ceremony, dinner") }

fn line_of(text: Str) -> Line { sheet.plain_line(1, text) }

test "a guest's row may hint at a limit without being a heading" {
  (text, has_hint, is_heading) = each(
    ("Our side", false, false),
    ("* Dinner guests:", true, true),
    ("Uni friends - evening", true, true),
    ("Dinner-only", true, true),
    ("Tom Ray - evening", true, false),
  )

  expect hints_at_limit(text, wedding()) == has_hint
  expect is_heading_row(line_of(text), wedding()) == is_heading
}

test "a hyphenated heading is found, but a double surname isn't" {
  expect heading_taken_for_name(line_of("Dinner-only"), wedding())?.text == "Dinner-only"
  expect heading_taken_for_name(line_of("Tom Ray-Party"), wedding()) is none
}
