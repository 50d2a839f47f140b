fn sifted(text: Str) -> Sifted { sift(words.split(text), Events("ceremony, dinner")) }

test "a remark is taken out, with its brackets or the comma before it" {
  found = sifted(each("Sam (no kids), no plus one", "Sam, adults only and without guests"))
  expect words.phrase(found.rest) == "sam" and found.excluded == [:child, :guest]
  expect found.doubtful is none
}

test "a remark that runs on into an event is only refused when it's checked" {
  found = sifted("no kids for dinner")
  expect words.phrase(found.rest) == "for dinner"
  expect found.check() fails Unclear { .. }
}
