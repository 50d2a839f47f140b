# Notes

## Rules that must always hold
1. Nobody gains or loses an event because of how they were grouped. Everyone in a party has exactly the party's events.
2. Nobody is invited to an event that no row gives them, or that a row of theirs rules out. Here and below, a row is as the couple's typed facts have corrected it.
3. Each event's headcount equals its distinct named guests plus its unnamed places.
4. A reply for two from a household of four is never assigned to particular people by guesswork.
5. Each invited household gets one mailing label, however many parties it's divided into.
6. No row vanishes: its guests are in the import, or a question says why not.
7. The lists are never changed, and an answer that the couple has typed is never lost.
8. A row's reply never marks more people as attending than its reply columns say are coming, unless the couple has typed a reply in their place.
9. A reply never changes anyone's events, party or label, or a headcount.
10. `--default` invites nobody from a list that has an unread column about events.
11. Nobody is marked as attending or declined if any row of theirs has a reply that couldn't be assigned.
12. A typed fact is never applied to a guest or a row that it wasn't typed for, or after it has lapsed.
13. An answer that can't be used changes nothing in the import or the labels.
14. A "smaller number" is a reply above zero and below the size of a row that has one named guest. One that's taken for that guest and their places says that exactly that many are coming, and the named guest is one of them. Other rows can still put any of them in question, as with any reply.
15. Nobody is marked as declined by words about someone else.
16. Nobody gains or loses an event through their surname, or through "no children" or "no plus one" that runs on into an event or has an exception beside it. Such a row is held back. This doesn't cover "Ann Day only" and "Ann day", which give the event. Nor does it cover events after a comma or a colon, which are the parents' too in "party; no kids, for dinner" and "Sam and Jo Lee, two children: ceremony only".
17. A row is held back if the bare numbers in its guests' cell, such as "+ 2", may be the children in its Children column, or if a bare number in brackets follows an unnamed companion. This doesn't cover a number under Plus one, so 1 there and 1 under Children are two more people. Nor does it cover other numbers within one cell, so "Sam and Jo Lee + 2, 2 children" is six people, and "Sam Lee (+1) and guest" is three.

## Other rules
These are the rules that neither SPEC.md nor README.md gives.

Guests
- A first name takes the surname of the next name that's joined to it by "and" or a comma, but not across "plus" or "with". In "Mr and Mrs John Lee", John is the husband.
- A guest with only part of a name is imported as written, and asked about. A row that names nobody, such as "The Lees", is held back.
- "And family" or "and kids" keeps no places until a number is given. A Children column counts "and kids", but only a Total counts "and family". If they have events of their own, the row is held back until the number is written beside them. A Total beyond those listed adds unnamed places.
- After only a comma or a semicolon, "a friend", "twins" or "2 adults" may describe the guests before it, so the row is held back. "2 children" there adds two places.
- For rule 17, a row's bare numbers are added up, and include "plus-one" and "+ 1 (Jo Ray)". A yes under Children doesn't hold back "Sam Lee + 2", but 1 or 2 can't then be typed as their number.
- A number of people has at most two digits. A row with a longer one is held back, since it's likelier to be a phone number.
- In events and replies, "the boys", "baby", "wife" or "friend" means only those whom the row calls so, and is asked about if it calls nobody so. "Kids" means all the row's children.

Events
- Events after a comma are for everyone since the last semicolon. Events in brackets are for the guest before them, or, if the row gives no others, for all the guests before them, with a question.
- A guest's own events replace the row's. If they only repeat the row's, as in "Sam (dinner), dinner only", what either rules out stays ruled out.
- For rule 16, an exception is "except", "but" or "not" after "no children", even past a semicolon, or "except" just before it. A bracket or a dash doesn't stop it from running on, so "Sam Lee (no kids) dinner only" is held back. "All, no children, no party" is read as two remarks.
- Whether a name before an event is in lower case goes by its last word, so "Ann van day" is held back. Under Events, an event that completes a guest's name always holds the row back, but "Ann Day: evening only" is read.
- "All day" and "evening" mean nothing until `--means` says, since they differ between weddings.
- Under an event's heading or a `--means` word, a blank just doesn't invite. "No" rules out those of its events that no other column ticks, for everyone in the row whose own events don't include them. A row is held back if its ticks cover all that a "no" is for, as "All day: yes" does "Evening: no".

Titles, headings and columns
- Notes, unknown columns and rows above the headings never change an invitation, except by stopping `--default`. A note is asked about only if it may change one. An empty column isn't asked about, and stops nothing.
- A column that stops `--default` for a guest does so even if they're also in a row without events on another list.
- A row that's held back is taken for a heading if its first cell has an event or "only", with no full name before it. So "The Lees, dinner only" in a .txt file is too, as is "Ann Day" if day is an event, and its question says so.
- The row "Dinner-only" is held back as a heading, but "Tom Ray-Party" is a guest. A hyphen doesn't help a column to be understood, so "All-day" and "Last-name" are asked about.
- In telling a title from the headings, a heading that's ignored, such as "Email", counts as understood. A title of one cell also gives way to wider headings straight below it.
- A row with nothing but unticked checkboxes under replies or events is a blank row. Under Plus one or Children, FALSE means no.

Overlap
- Identical names are assumed to be one person if they're at one address, or if two full names appear together in both rows and aren't seen at two addresses. Case and accents don't count, and nor do titles on full names, apart from Mr against Mrs.
- Other identical names, nicknames, initials, slips of one letter, partial names, a changed surname, and "Mrs Lee" against "Miss Lee" are only asked about. Until then both are imported, each with their own row's events, so a headcount may be too high.
- A name that's in one row twice is asked about.
- If two lists give one person different events, the couple is asked. Meanwhile "dinner only" rules the other events out, but a plain "dinner" doesn't.
- Rows are assumed to be one household if they share an address that looks like a home. It needs three words, with a house number or a word such as Cottage or Farm, so "London" and "Springfield, IL, 62701" don't count. Without a number in its first part, it needs three parts and a digit too, so "Rose Cottage, Ely" is asked about.
- A household with two addresses gets the longer on its label, preferring one that looks like a home. It's marked to be checked, unless the other is only a vaguer part of it, such as the town.
- Two rows that name the same people are assumed to mean the same unnamed children or guests, and the larger number is kept, with a question that takes only ok. Any other place that may be counted twice in a household is asked about.
- If one row says "no children" and another invites them, they stay invited, with a question.
- A held row's question finds imported guests by their name in any of their rows, in any of its cells. Words match as they do in notes, and the whole surname has to be there. An ok to it doesn't lapse when those guests change.

Replies
- "No", "all", and a "0" that isn't beside an empty reply cell are for everyone in the row. A plain "yes" for "Ann and kids" marks Ann as attending, and the number of children is asked.
- A reply in a row without events is for whatever events the guest has.
- The couple is asked if two of a guest's rows disagree, or if a reply is for too few of their events, even while the guest waits on a "Whom is the reply for".
- "Sam, Jo, not coming" is asked about, since the no may be for Jo alone.
- A note has a guest's first name if it has the first word of it, apart from initials: "Mary" for Mary Ann Lee. Accents don't count. "Jo's" has Jo's name, but "Jo-Ann" and a nickname don't.
- A number in an unknown column holds back a reply only if it's the whole cell, as "2" or "two" is. Answering ok about a note or a column doesn't release the reply.
- All of a row's reply cells have to agree, however many there are. Cells in words agree if they say the same of each person, as "yes" and "all" do, and equal numbers count as that number alone. "Pending" or "-" isn't an empty cell. It brings nobody, so it agrees with 0, but not with "yes", "no" or 2.
- A smaller number fills the row's first places. A son and a daughter with the same events count as alike.

Answers
- An answer survives sorting a list or adding rows. A yes or no lapses if the row's guests, its address or its file's name change, and an ok if anything in the row does. A lapsed answer stays in the file as "no longer asked".
- Rows of one list that look alike are told apart by their other cells. For a yes, no or ok, that's rows with the same guests and address. For a fact, it's rows that differ only in their replies. So their answers lapse when those cells change, or when another such row is added.
- An ok stays with its question when that's reworded. A yes or no about two people holds whatever names or addresses are typed for them.
- Once any fact, yes or no is in use, an ok also closes the same question about more or fewer rows, if the Meanwhile is the same. And a question that stops arising while its rows are unchanged then keeps its ok, yes or no as "answered". A fact that can't be used keeps it open until that's cleared, unless it's asked again about other rows.
- An ok or an unusable answer that was saved for a smaller number doesn't hold that number back.
- An answer under an Id from before facts could be typed still counts, and gets a new Id. Until that run, it only counts for rows that are exactly as they were, replies included.
- Party and household numbers may change between runs.

Typed facts
- A fact stays lapsed if its cell changes back. If a list is left out or renamed, its facts wait as "no longer asked" until it's back.
- If two facts correct the same thing, the one whose question was asked later counts.
- A typed name gives nobody else a surname. The row's other cells can go on using the listed name.
- One question stands for all of a guest's unnamed places that are alike, and its events are for all of them. If it stands for two guests with one name, it takes only ok.
- A number can't be used if its row would then be held back.
- Rows that are given one typed address stay one household, even if it doesn't look like a home. If a row with another address joins them, the label keeps the typed one, but is marked and asked about.
- `--default` isn't for a held row whose guests' cell had an event or "only" in it before it was replaced. So "The Lees, dinner only", answered with just names, is asked for its events.
