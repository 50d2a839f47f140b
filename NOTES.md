# Notes

## Rules that must always hold
1. Nobody gains or loses an event because of how they were grouped. Everyone in a party has exactly the party's events.
2. Nobody is invited to an event that no row gives them, or that a row of theirs rules out. Here and below, a row is as the couple's typed facts have corrected it.
3. Each event's headcount equals its distinct named guests plus its unnamed places.
4. A reply for two from a household of four is never assigned to particular people by guesswork.
5. Each invited household gets one mailing label, however many parties it's divided into.
6. No row vanishes: its guests are in the import, or a question says why not.
7. The lists are never changed, and an answer that the couple has typed is never lost.
8. A row's reply never marks more people as attending than its reply columns say are coming, unless the couple has typed a reply in their place.
9. A reply never changes anyone's events, party or label, or a headcount.
10. `--default` invites nobody from a list that has an unread column about events.
11. Nobody is marked as attending or declined if any row of theirs has a reply that couldn't be assigned.
12. A typed fact is never applied to a guest or a row that it wasn't typed for, or after it has lapsed.
13. An answer that can't be used changes nothing in the import or the labels.
14. A "smaller number" is a reply above zero and below the size of a row that has one named guest. One that's taken for that guest and their places says that exactly that many are coming, and the named guest is one of them. Other rows can still put any of them in question, as with any reply.
15. Nobody is marked as declined by words about someone else.
16. Nobody gains or loses an event through their surname, or through "no children" or "no plus one" that runs on into an event or has an exception beside it. Such a row is held back. This doesn't cover "Ann Day only" and "Ann day", which give the event. Nor does it cover events after a comma or a colon, which are the parents' too in "party; no kids, for dinner" and "Sam and Jo Lee, two children: ceremony only".
17. A row is held back if the bare numbers in its guests' cell, such as "+ 2", may be the children in its Children column, or if a bare number in brackets follows an unnamed companion. This doesn't cover a number under Plus one, so 1 there and 1 under Children are two more people. Nor does it cover other numbers within one cell, so "Sam and Jo Lee + 2, 2 children" is six people, and "Sam Lee (+1) and guest" is three.

## Other rules
The import
- import.csv is a general sheet, for no particular site: a line for each guest, with a party number and a yes/no column for each event.

Reading rows
- A first name takes the surname of the next name that's joined to it by "and" or a comma, but not across "plus" or "with". In "Mr and Mrs John Lee", John is the husband.
- A guest with only part of a name is imported as written, and asked about. A row that names nobody, such as "The Lees", is held back.
- "And family" or "and kids" keeps no places until a number is given. A Children column counts "and kids", but only a Total counts "and family". If they have events of their own, the row is held back until the number is written beside them. A Total beyond those listed adds unnamed places.
- After only a comma or a semicolon, "a friend", "twins" or "2 adults" may describe the guests before it, so the row is held back. "2 children" there adds two places.
- A row's bare numbers are added up before they're set against its Children column. "Plus-one" is one of them, and so is "+ 1 (Jo Ray)".
- A yes under Children doesn't hold back "Sam Lee + 2", but 1 or 2 can't then be typed as their number.
- A number of people has at most two digits. A row with a longer one is held back, since it's likelier to be a phone number.
- Events after a comma are for everyone since the last semicolon. Events in brackets are for the guest before them, or, if the row gives no others, for all the guests before them, with a question.
- An exception after "no children" begins with "except", "but" or "not", and holds the row back even after a semicolon. So does an "except" just before it. "All, no children, no party" is read as two remarks.
- A bracket or a dash doesn't stop "no children" from running on into an event, so "Sam Lee (no kids) dinner only" is held back.
- Whether a name is in lower case goes by its last word, so "Ann van day" is held back.
- Under Events, an event that completes a guest's name, as in "Ann Day, evening only", always holds the row back. "Ann Day: evening only" is read.
- "All day" and "evening" mean nothing until `--means` says, since they differ between weddings.
- In events and replies, "the boys", "baby", "wife" or "friend" means only those whom the row calls so, and is asked about if it calls nobody so. "Kids" means all the row's children.
- A guest's own events replace the row's. If they only repeat the row's, as in "Sam (dinner), dinner only", what either rules out stays ruled out.
- Under an event's heading, "no" rules the event out for everyone in the row whose own events don't include it, and a blank just doesn't invite.
- Under a `--means` word, "no" rules out those of its events that no other column ticks. A row is held back if its ticks cover all that a "no" is for, as a tick under "Evening" does a "no" under "Party", and "All day: yes" does "Evening: no".
- A row with nothing but unticked checkboxes under replies or events is a blank row. Under Plus one or Children, FALSE means no.
- A row without events gives none, unless `--default` says. Its guests wait outside the import, with a question.
- `--default` doesn't apply in a list that has a column for an event, or below a title or a heading row such as "Evening only". It never adds to events that another row states for the same person, and isn't for anyone who comes after a guest with events of their own, as in "Sam (dinner only) + 1".
- A column that's asked about stops `--default` for its list's guests if its heading has an event or "only" in it, as a title would. That holds even if they're also in a row without events on another list. An empty column isn't asked about, so it stops nothing.
- A row that's held back is taken for a heading if its first cell has an event or "only", with no full name before it. So "The Lees, dinner only" in a .txt file is too, as is "Ann Day" if day is an event, and its question says so.
- In titles, heading rows and columns' headings, a hyphen also separates words, so "Dinner-only" stops `--default`. A row that says so is held back as a heading, but "Tom Ray-Party" is still a guest. The hyphen counts for nothing else, so a column headed "All-day" or "Last-name" is asked about.
- In telling a title from the headings, a heading that's ignored, such as "Email", counts as understood.
- Notes, unknown columns and rows above the headings never change an invitation, except by stopping `--default`, though a note or a column can hold back a plain "yes" or a smaller number. Unknown columns and such rows are asked about, and so is a note that may change an invitation.

Overlap
- A held row's question finds imported guests by their name in any of their rows, in any of its cells. Words match as they do in notes, and the whole surname has to be there. An ok to it doesn't lapse when those guests change.
- The same name on two lists is one person only with more evidence, or the couple's answer. Until then both are imported, each with their own row's events, so a headcount may be too high.
- Identical names are assumed to be one person if they're at one address, or if two full names appear together in both rows and aren't seen at two addresses. Case and accents don't count, and nor do titles on full names, apart from Mr against Mrs. "Mrs Lee" and "Miss Lee" are only asked about.
- Nicknames, initials, slips of one letter, partial names and a changed surname are only asked about.
- If two lists give one person different events, they get each event that a row invites them to, unless another row rules it out (as "dinner only" does), and the couple is asked.
- Two members of one row are never one person, but a name that's in a row twice is asked about.
- Rows are one household if they share a person, and are assumed to be if they share an address. Only an address that looks like a home counts. It needs three words, with a house number or a word such as Cottage or Farm, so "London" and "Springfield, IL, 62701" don't count. Without a number in its first part, it needs three parts and a digit too, so "Rose Cottage, Ely" is asked about.
- Different guests at "12 Elm St, Leeds" and "12 Elm St, Leeds LS1 4AB" get two labels, and no question.
- Two households become one once a third row has people from both, even after a no, which then changes nothing.
- Two rows that name the same people are assumed to mean the same unnamed children or guests, and the larger number is kept, with a question that takes only ok. Any other place that may be counted twice in a household is asked about.
- If one row says "no children" and another invites them, they stay invited, with a question.
- A household with two addresses gets the longer on its label, preferring one that looks like a home. It's marked to be checked, unless the other is only a vaguer part of it, such as the town.

Replies
- A reply is recorded for all of a guest's events, or not at all. It isn't if two rows disagree, or if another row gives more events than the reply was for. A reply in a row without events is for whatever events the guest has.
- Guests whose replies wait on a "Whom is the reply for" are still asked about if two of their other rows disagree, or a reply is for too few of their events.
- "No", "all" and a "0" that isn't beside an empty reply cell are for everyone in the row. So is a plain "yes", unless the row has unnamed places, or it has several guests and either another of the household's replies is in question, or a note or an unknown column holds it back, as README.md says.
- "Sam, Jo, not coming" is asked about, as "Sam, Jo no" is, since the no may be for Jo alone.
- A plain "yes" for "Ann and kids" marks Ann as attending, and the number of children is asked.
- A note has a guest's first name if it has the first word of it, apart from initials: "Mary" for Mary Ann Lee. Accents don't count. "Jo's" has Jo's name, but "Jo-Ann" and a nickname don't.
- A number in an unknown column holds back a "yes" or a smaller number only if it's the whole cell, as "2" or "two" is. Answering ok about the note or the column doesn't release the reply.
- Of two reply cells, only one with nothing in it, or only FALSE, is empty. "Pending" or "-" brings nobody, so it agrees with 0, but not with "yes", "no" or 2.
- Two cells in words agree if they say the same of each person, as "yes" and "all" do. Two equal numbers count as that number alone.
- Three or more reply columns are one reply too, and all their cells have to agree.
- A number isn't recorded while the household may be larger than it looks, because of an open match, uncounted companions or a row that's held back. But a 1 from a guest with places is, if the doubt is only about more places.
- A smaller number fills the row's first places. Places are alike if the import gives them the same type and events, so a son and a daughter are.
- A smaller number is asked about if its named guest has no events but a companion has some.
- Places that differ are never filled in the order they're written, so 2 from "Tom Ray + 1 and two children" is asked about.
- 1 from "Tom Ray + 1" is asked about if Kim Ray has her own row at his address, even if she turns out to be his + 1.
- A companion's reply doesn't wait for their guest's. If "Bob Fox + 2" replies 2, and another row says no for Bob alone, one place is attending while Bob is asked about.

Answers
- An answer survives sorting a list or adding rows. A yes or no lapses if the row's guests, its address or its file's name change, and an ok if anything in the row does. A lapsed answer stays in the file as "no longer asked".
- Rows of one list that have the same guests and address are told apart by their other cells. So their answers lapse when those cells change, or when another such row is added.
- Typing one answer never makes another lapse, except that changing a held row's answer lapses the answers that quote that row.
- An ok stays with its question when that's reworded. Once any fact, yes or no is in use, it also closes the same question about more or fewer rows, if the Meanwhile is the same.
- A yes or no about two people holds whatever names or addresses are typed for them.
- Once any fact, yes or no is in use, a question that stops arising while its rows are unchanged keeps its ok, yes or no as "answered". A fact that can't be used keeps it open until that's cleared, unless it's asked again about other rows.
- Party and household numbers may change between runs.

Typed facts
- A fact survives sorting, new rows and changed reply cells. It lapses if any other cell changes in a row that its question quotes, and a typed reply does if any cell does. It stays lapsed if the cell changes back. If a list is left out or renamed, its facts wait as "no longer asked" until it's back.
- Rows of one list that differ only in their replies are told apart by those. So their facts lapse when those change, or when another such row is added.
- An answer under an Id from before facts could be typed still counts, and gets a new Id. Until that run, it only counts for rows that are exactly as they were, replies included.
- An ok or an unusable answer about a smaller number that's now recorded doesn't hold it back. It's listed as "no longer asked", unless a fact, yes or no is in use.
- If two facts correct the same thing, the one whose question was asked later counts.
- A typed name gives nobody else a surname. The row's other cells can go on using the listed name.
- One question stands for all of a guest's unnamed places that are alike, and its events are for all of them. If it stands for two guests with one name, it takes only ok.
- A number can't be used if its row would then be held back.
- Rows that are given one typed address stay one household, even if it doesn't look like a home. If a row with another address joins them, the label keeps the typed one, but is marked and asked about.
- `--default` isn't for a held row whose guests' cell had an event or "only" in it before it was replaced. So "The Lees, dinner only", answered with just names, is asked for its events.
