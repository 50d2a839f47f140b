# Reviews

Bugs 1, 2, 7, 8, 9 and 13 below have since been fixed.

## 2027-01-07, at 74b815c

I read the code and ran the built program on about 90 small cases: smaller numbers alone and across
two lists, names that resemble events, suffixes or companions, typed facts in .csv and .txt lists,
and gaps that README.md and NOTES.md name. These found nothing wrong:

- 1,500 random pairs of CSV lists, each with four rounds of random answers. There was no panic, no
  lost or lapsed fact, and no import that changed when it was run again.
- A list given twice through a link, a link to the output, a list cut off inside quotes, an emptied
  questions.csv, the import read as a list, and four runs at once.
- Two lists of 2,000 households, which took 1.4 s, or 3 s with only 20 surnames among them.

Below, the options are `--events "ceremony, dinner, party" --default all` unless others are given.
A row is a quoted cell under `Guests` in a CSV file, with `12 Elm St, Leeds` under `Address`.

### Bugs, worst first

1. **A surname that's also an event invites the guest to that event.**
   - Input: `Ann Day, evening only`, with just `--events "day, evening"`.
   - Right: the evening alone, as for `Ann Lee, evening only`, or a held row, as for
     `Ann Day, evening`. SPEC.md and rule 2 in NOTES.md forbid widening an invitation.
   - Seen: "Ann" is invited to the day and the evening. Only her full name is asked, and after the
     answer `[Ann Day]` it exits with 0, and she still has both. `Mary Ann Day, evening only` gets
     both with no question at all. Likewise, with `--means "day=ceremony, dinner"` and no default,
     `Ann Day, party only` gets all three events.
2. **Guests can't be typed for a held row in a .txt list.**
   - Input: a.txt has the line `Tom Ray (maybe)`. Run, answer its question with `Tom Ray + 1, all`,
     and run again with the list unchanged.
   - Right: Tom and one place are imported, as README.md's table of facts says, and as they are
     when that row is in a .csv file.
   - Seen: nobody is imported. The answer lapses as "no longer asked", with no reason, and the
     question is open again. Typing it again does the same.
3. **After a comma, a guest whose name begins with J.R., Md or Sr. is lost.**
   - Input: `Ann Lee, J.R. Smith`, or `Ayesha Khan, Md Rahman`, or `Ann Lee, Sr. Mary Doyle`.
   - Right: two guests, as for `Ann Lee, J.P. Smith`, or a held row. SPEC.md forbids shrinking an
     invitation.
   - Seen: one guest, with the first name "Ann Lee J.R.", no question, and exit code 0. So a reply
     of `1` from `Ann Lee, J.R. Smith + 1` is recorded too, though that row names two guests.
4. **`Dinner-only` after a name becomes a name, and the row gets every event.**
   - Input: `Sam Lee Dinner-only`, or `Sam and Jo Lee, Dinner-only`.
   - Right: dinner alone, or a held row, as for `Sam Lee (dinner-only) + 1`. NOTES.md only promises
     to split a hyphen in headings, but these rows plainly rule out the other events (rule 2).
   - Seen: the first invites a guest with the surname "Dinner-only" to all three, and exits with 0.
     The second invites Sam, Jo and a third guest called "Dinner-only" to all three, and only asks
     for that guest's full name.
5. **A number of companions becomes one named guest, if the word for them isn't known.**
   - Input: `Sam Lee and Two Grandchildren`, with `2` under `RSVP`.
   - Right: three people, or a held row, as for `Sam Lee and two grandchildren`.
   - Seen: Sam and a guest called "Two Grandchildren", both attending, and exit code 0. The
     invitation has lost a place. `sam lee and two grandchildren` and `Sam Lee & Three Teenagers`
     also make two guests, with no question.
6. **Two lists with the same reply can mark a child whom neither says is coming.**
   - Input: one list has `Ann Lee with son and daughter`, and the other `Ann Lee with daughter and
     son`. Both have `all` under `Events`, and `Ann and son yes` under `RSVP`.
   - Right: Ann and one child are attending, as each list says.
   - Seen: Ann and both children are attending, and the exit code is 0.

### For the owner to decide

These follow the written rules, or are gaps that they leave, but each could hurt. Unless a question
is mentioned, none is open about it.

Events:
- `Dinner-only` under `Notes` leaves the guest with every event. `dinner only` there is asked about.
  The notes `uninvited` and `skip the meal` aren't.
- Answering `ignore` about a held heading row, `Dinner only`, stops it being a heading. Everyone
  below it then gets every event. The only new question about events is for a guest called "ignore".
- The heading row `Rugby Club - party only` is taken for a guest, and those below it get every event.
- A held row, `Tom Ray (maybe)` with `dinner only` and `no`, leaves Tom attending everything if
  another list says so. The held row is asked about, and shows his events but not his reply.

Replies:
- `1` from `Two adults and baby Ella Ray` has the baby attending and both adults declining. Should a
  smaller number be asked about when the one named guest is a child?
- `2` from `Bob Fox + 2` has a companion attending while Bob is asked about (open question 3 in
  NOTES.md). That also happens if the other row has no reply, and merely gives Bob more events.
- The note `he is away` doesn't hold back `1` from `Tom Ray + 1`, nor `she is away` a couple's `yes`,
  nor `cancelled` one guest's `yes`.
- Four named guests with `yes`, and `2` under `#`, are all attending if no number there repeats.
- `0` in a list's only reply column declines, though it may only mean that there's no reply yet.

Names and households:
- `Tom Ray` is counted twice if the other list has `Pastor Tom Ray` or `Dr.Tom Ray` at his address.
  So is `Robert Lee` with `J. Robert Lee`.
- `Sam Lee` on one list and `Jo Lee and son Sam Lee` on the other make one Sam, a child, though he
  may be the father. That's only listed as assumed.
- `Sam Lee, Best Man` is two guests. `Ask Mum`, typed for a full name, renames the guest.
- `Sam and Mary Ann` under `First name`, beside `Lee` under `Last name`, gives Mary the surname Ann.
- Two names in a cell with only a lone CR or U+2028 as the line break between them are one guest.
- Sam at `12 Elm St, Leeds` and Jo at `12 Elm St, Leeds LS1 4AB` get two labels.

## 2027-01-07, at b4e38d1: a second review

The code is the same, so the bugs above stand. I read it and ran the built program on about 100 small
cases that the first review didn't try: exceptions in events, replies by name, columns of companions,
rows above the headings, partial names, and changing an answer or an option between runs. The options
and rows are as above. These found nothing wrong:

- 400 random sets of three overlapping lists, each in all six orders, with no answers. The order
  changed nobody's events or reply.
- A questions.csv cut at every byte never caused a panic. One in Windows-1252 or UTF-16 was refused
  and left alone. An answer survived a run that couldn't write labels.csv.
- Names with Ø, Ł, Đ or ı, three lists with `+ 99`, and 6,000 answers at once, which took 0.6 s.

### Bugs, worst first

They're numbered on from the first review's. All but bug 13 exit with 0, and ask nothing.

7. **An event that's said of children or a plus one is applied to the named guests.**
   - Input: `Sam and Jo Lee`, with `all, no children except for the ceremony` under `Events`.
   - Right: all three events, as for `all, no children`, or a held row. SPEC.md forbids shrinking or
     widening an invitation.
   - Seen: Sam and Jo lose the ceremony. Likewise, `all, no plus one except for the party` takes the
     party from `Sam Lee`, `no children for the ceremony` invites the couple to the ceremony alone,
     and `party; no kids for dinner` adds the dinner.
8. **Guests who are coming are marked as declined.**
   - Input: `Sam and Jo Lee plus two children`, with `Sam and Jo, kids not coming` under `Attending`.
     Or that row with `2` under `RSVP`, and those words typed for "Whom is the reply for".
   - Right: Sam and Jo attending, or a question, as for `Sam and Jo, others no`. SPEC.md says that a
     reply for two of four is never assigned by guesswork.
   - Seen: all four have declined. So have both guests for `Tom, guest not coming` from
     `Tom Ray + 1`, and for `Sam, Jo is not coming` from `Sam and Jo Lee`, despite the "is".
9. **Children are counted twice if the row says `+ 2` and the Children column has them too.**
   - Input: `Sam and Jo Lee + 2`, with `2` or `Max and Ella Lee` under `Children`.
   - Right: a held row, as NOTES.md says of one that may list the same companions twice, and as for
     `Sam Lee + 1` with `Jo Ray` under `Plus one`.
   - Seen: six people. Likewise, `Sam Lee and guest (+1)` and `Sam Lee and partner (plus one)` are
     three people, though `Sam Lee and guest; +1` is held back.
10. **An event that's given after an exception is taken away.**
    - Input: `Sam and Jo Lee`, with `ceremony but not dinner, plus party` or
      `ceremony but not dinner; invited to party` under `Events`.
    - Right: the ceremony and the party, or a held row, as for `ceremony, not dinner, plus party`.
      SPEC.md forbids shrinking an invitation.
    - Seen: the ceremony alone.
11. **A child's age becomes a number of children.**
    - Input: `Sam and Jo Lee`, with `3 year old` under `Children`.
    - Right: one child, or a held row, as for `3-year-old`. SPEC.md forbids widening an invitation.
    - Seen: three children, of whom one is called "year old". `18 months` invites 18 children, and
      does ask a question, but only for the full name of "months".
12. **People whom a row names in order to leave them out are imported.**
    - Input: `Ann Lee without children Max and Ella Lee`.
    - Right: Ann alone, or a held row, as for `without her children Max and Ella Lee` (rule 2).
    - Seen: "Ann Lee Max" and Ella Lee are invited to everything. `Sam Lee without wife Jo` is one
      guest, with the surname Jo.
13. **A row above the headings is taken for them, and then everyone gets every event.**
    - Input: a.csv has these four lines. A title `Guests,,` and then `Updated 3 May,,` in place of
      the first does the same, and so does `Family,Lee,`.

          Guests,120,
          Name,Events,Address
          Sam Lee,dinner only,"12 Elm St, Leeds"
          Tom Ray,not invited,"4 Mill Lane, York"

    - Right: Sam has the dinner alone and Tom is left out, as below the title `Guest list`, or both
      wait. See rules 2 and 10, and "rows above the headings never change an invitation" in NOTES.md.
    - Seen: both have all three events. It asks about the columns "120" and "number 3", the row
      "Name" and two addresses, but not about events. After an ok to each, it exits with 0.
14. **A guest with an initial for a surname is counted twice.**
    - Input: one list has `Sam L.`, and the other `Sam Lee` at `12 Elm St, Leeds LS1 4AB`.
    - Right: "same person?" and his full name are asked, as they are for `Sam` or `S. Lee`. NOTES.md
      says that initials and partial names are asked about.
    - Seen: two guests in two households. `Sam L.` by himself isn't asked for his name either.
15. **A couple written surname first gains a third guest.**
    - Input: `Smith, John A. and Mary B.`, or `Lee, Sam and Mary Ann`.
    - Right: a held row, as README.md says of `Lee, Sam`, and as for `Lee, Sam and Jo`.
    - Seen: "Smith A.", "John A." and "Mary B.", or "Lee Ann", "Sam Ann" and "Mary Ann".

### For the owner to decide

As above, these follow the written rules or are gaps in them, and ask nothing unless it says so.

Answers:
- `The Lees`, with `ceremony and dinner only` under `Events`, is held back. Answering
  `Sam and Jo Lee; Max Lee, ceremony only` gives Sam and Jo the party, since typing anyone's events
  replaces the row's, and `--default` then applies. The same words in the list keep the limit.
- Answer yes about two Sam Lees, type his events and address, and then change the yes to no. Both men
  keep the typed events and share one label, so one gets no invitation at his own address. Should
  those facts be asked about again?
- Adding a row and renumbering a `#` column lapses the facts in every row whose number changes.
- A column of the couple's own notes in questions.csv is dropped by the next run.

Events:
- `ceremony, dinner (adults only)` invites all of `Sam, Jo, Max and Ella Lee` to the dinner, and all
  of `Sam and Jo Lee and family` with a Total of 4.
- `Sam and Jo Lee, two children: ceremony only` limits the parents to the ceremony too.
- `Ann Lee and kids` with `ceremony only` rules nothing out for her children if another list names
  them and gives them `all`. Only their number is asked.
- Guests below the heading row `Do not invite` get every event. It's only asked about as a name.
- `work friend, dinner only` under `Relationship` leaves the guest with every event.
- A column `Party` that holds each household's size invites them to the party alone.
- If there are two events, `Sam and Jo Lee, both invited` gives both events, whatever `--default` is.

Names and households:
- `Ann Lee and two sons` and `Ann Lee and two daughters` are assumed to be the same two children.
  `Dr John Lee` and `Mrs John Lee` are assumed to be one person.
- `Sam Lee, no plus one` on one list isn't set against `Sam Lee and partner Jo Ray` on the other.
- `Sam Lee. Jo Ray.` is one guest. `Drs Sam and Jo Lee` has a guest with the surname Sam.
- 30 rows with a `+ 1` each, all at `c/o Mum, 12 Elm St, Leeds`, are assumed to be one household,
  and open 1,305 questions. 100 such rows open 14,850.
