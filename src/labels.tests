fn named(text: Str) -> Member { Member { name: names.from_words(words.split(text)) } }

const child = Member { name: none, kind: :child }

expect addressee([named("Sam Lee"), named("Jo Lee"), child, child])
  == "Sam and Jo Lee and 2 children"

expect addressee([named("Mr Lee"), named("Mrs Lee")]) == "Mr and Mrs Lee"
expect addressee([named("Sam Lee"), named("Jo Ray")]) == "Sam Lee and Jo Ray"
expect addressee([named("Sam Lee Jr"), named("Jo Lee")]) == "Sam Lee Jr and Jo Lee"
expect addressee([named("Sam Lee"), Member { name: none }]) == "Sam Lee and guest"
