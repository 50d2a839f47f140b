import ./events { Events }

// `is_also` has the other words that are sure to take these people in.
table Batch | word: Str | size: Size | is_also: Str {
  kids      | "kids"    | 2          | ""
  boys      | "boys"    | 2          | "kids"
  girls     | "girls"   | 2          | "kids"
  twins     | "twins"   | 2          | "kids"
  baby      | "baby"    | 1          | "kids"
  guests    | "guests"  | 2          | ""
  friends   | "friends" | 2          | ""
  others    | "others"  | 2          | ""
  wife      | "wife"    | 1          | ""
}

test "a word picks the companions whom the row says it fits, or else nobody" {
  first = each(Batch.all)
  batches = [first, each(Batch.all.filter(other => other != first))]
  wanted = each(Batch.all)
  written = "Sam{batches.map(batch => " + {batch.size} {batch.word}").join("")}"
  events = Events("dinner")
  members = people.read(words.split(written), people.Context { events, has_capitals: true }).members

  var meant = List<Size>(), start = 1
  for batch in batches {
    if batch == wanted or batch.is_also == wanted.word {
      for at in start..start + batch.size { meant.push(at) }
    }

    start += batch.size
  }

  found = select(words.split("the {wanted.word}"), members)

  // "The guests" may or may not take in friends or a wife.
  is_doubtful = wanted is :guests and batches.any(batch => batch is :friends | :others | :wife)
  expect found == if is_doubtful or meant.is_empty() { none } else { meant }
}
