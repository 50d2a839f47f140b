expect keys(split(" Dr. Zoë O’Neil-Ray+1,\u{a0}x\ny — [A, b] "))
  == ["dr", "zoe", "o'neil-ray", "+", "1", ",", "x", ";", "y", "-", "[a, b]"]

expect split("Zoe\u{308}") == split("Zoë")
expect split("प्रिया 王").all(word => word.is_alphabetic() and not word.is_lower_case())
expect split("Two 12 100 1.5 x").map(word => word.count()) == [2, 12, none, none, none]
expect ["two", "2 kids", "x", ""].map(text => sole_count(split(text))) == [2, none, none, none]
expect quote(split("Sam (5), Jo?")) == "“Sam (5), Jo?”"
expect listed(["a", "b", "c"]) == "a, b and c"
