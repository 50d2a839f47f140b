// Shows each member as a name or a kind of place, with a * for a child who is named.
fn shown(text: Str, surname: Str = "") -> Text {
  events = Events("ceremony, dinner, party")
  people = read(words.split(text), Context { events, has_capitals: true, surname })
  members = people.members.map(member => {
    star = if member.kind is :child { "*" } else { "" }
    who = if member.name is some(name) { "{name.full()}{star}" } else { "({member.kind.one})" }
    if member.terms is some(terms) { "{who}: {events.describe(terms.invited)}" } else { who }
  })

  (members + people.uncounted.map(kind => "(some {kind.many})")).join(" | ")
}

expect shown("Sam and Jo plus two children") == "Sam | Jo | (child) | (child)"
expect shown("Sam, Jo, and Max Lee") == "Sam Lee | Jo Lee | Max Lee"
expect shown("Sam, Jo, Max & Ella") == "Sam | Jo | Max | Ella"
expect shown("Sam Lee and Jo") == "Sam Lee | Jo"
expect shown("Sam with Jo Ray") == "Sam | Jo Ray"
expect shown("Sam Lee, Jr.+1") == "Sam Lee Jr. | (guest)"
expect shown("Mr and Mrs Lee") == "Mr Lee | Mrs Lee"
expect shown("Dr. & Mrs. John Lee") == "Dr. John Lee | Mrs. Lee"
expect shown("An Vo and his wife and the twins") == "An Vo | (guest) | (child) | (child)"
expect shown("Sam Lee and kids") == "Sam Lee | (some children)"
expect shown("Sam Lee + 3 kids (Max and Ella Lee)") == "Sam Lee | Max Lee* | Ella Lee* | (child)"
expect shown("Sam Lee, children: Max and Ella") == "Sam Lee | Max* | Ella*"
expect shown("Sam Lee plus one (Jo Ray)") == "Sam Lee | Jo Ray"
expect shown("Sam Lee (dinner) + baby (ceremony only)") == "Sam Lee: dinner | (child): ceremony"
expect shown("Sam Lee (+1)") == "Sam Lee | (guest)"
expect shown("Sam Lee, wife and baby") == "Sam Lee | (guest) | (child)"
expect shown("[Julia Child] and guest") == "Julia Child | (guest)"

expect shown("Sam and Jo Ray and son Max", "Lee") == "Sam Lee | Jo Ray | Max Lee*"
expect shown("Mary Ann", "Lee") == "Mary Ann Lee"
expect shown("Sam Lee", "Lee") == "Sam Lee"
expect shown("Dr Sam and Jo", "Lee") == "Dr Sam Lee | Jo Lee"

test "a phrase isn't read if it could mean different numbers of people" {
  text = each(
    "Lee, Sam",
    "Lee, Sam and Jo",
    "Sam Lee, Leeds",
    "Sam or Jo Lee",
    "Sam Lee + 1?",
    "Sam Lee and",
    "Sam Lee plus two children, Max and Ella",
    "Sam Lee + 1 (Jo and Max)",
    "Sam Lee (2)",
    "Mr and Mrs Sam and Jo Lee",
    "Mr and Mrs",
    "The Lee family",
    "Sam Lee + 2 or 3 kids",
    "Sam Lee +447700900123",
    "Sam Lee (dinner",
    "Sam Lee and Party",
    "[]",
    "Sam Lee Guest",
    "Sam Lee, friend",
    "Sam and Jo Lee, Reception",
    "Sam Lee Cancelled",
  )

  expect shown(text) fails Unclear { .. }
}
