fn headings_in(text: Str) -> Size? {
  find_headings(records.read(text, _ => :sure).rows, Events("ceremony, dinner"))
}

test "a title of one cell gives way to thin headings straight below it, and no further" {
  thin = each("Name,Group", "Guest,Events")
  expect headings_in("Guests,\n{thin}\n") == 1
  expect headings_in("Guests,\nUpdated 3 May,\n{thin}\n") == 0
  expect headings_in("Guests,120\n{thin}\n") == 0
}

test "a title of any shape gives way to full headings that are near" {
  expect headings_in("Guests,120\nName,Events\n") == 1
  expect headings_in("Guests,\nUpdated 3 May,\nName,Events\n") == 2
}

test "thin headings below a title can give way in turn" {
  expect headings_in("Guests,\nFamily,Lee\n{"Updated 3 May,\n".repeat(4)}Name,Events\n") == 6
}
