# Reviews

## 2027-01-07, at 74b815c

I read the code and ran the built program on about 90 small cases: smaller numbers alone and across
two lists, names that resemble events, suffixes or companions, typed facts in .csv and .txt lists,
and gaps that README.md and NOTES.md name. These found nothing wrong:

- 1,500 random pairs of CSV lists, each with four rounds of random answers. There was no panic, no
  lost or lapsed fact, and no import that changed when it was run again.
- A list given twice through a link, a link to the output, a list cut off inside quotes, an emptied
  questions.csv, the import read as a list, and four runs at once.
- Two lists of 2,000 households, which took 1.4 s, or 3 s with only 20 surnames among them.

Below, the options are `--events "ceremony, dinner, party" --default all` unless others are given.
A row is a quoted cell under `Guests` in a CSV file, with `12 Elm St, Leeds` under `Address`.

### Bugs, worst first

1. **A surname that's also an event invites the guest to that event.**
   - Input: `Ann Day, evening only`, with just `--events "day, evening"`.
   - Right: the evening alone, as for `Ann Lee, evening only`, or a held row, as for
     `Ann Day, evening`. SPEC.md and rule 2 in NOTES.md forbid widening an invitation.
   - Seen: "Ann" is invited to the day and the evening. Only her full name is asked, and after the
     answer `[Ann Day]` it exits with 0, and she still has both. `Mary Ann Day, evening only` gets
     both with no question at all. Likewise, with `--means "day=ceremony, dinner"` and no default,
     `Ann Day, party only` gets all three events.
2. **Guests can't be typed for a held row in a .txt list.**
   - Input: a.txt has the line `Tom Ray (maybe)`. Run, answer its question with `Tom Ray + 1, all`,
     and run again with the list unchanged.
   - Right: Tom and one place are imported, as README.md's table of facts says, and as they are
     when that row is in a .csv file.
   - Seen: nobody is imported. The answer lapses as "no longer asked", with no reason, and the
     question is open again. Typing it again does the same.
3. **After a comma, a guest whose name begins with J.R., Md or Sr. is lost.**
   - Input: `Ann Lee, J.R. Smith`, or `Ayesha Khan, Md Rahman`, or `Ann Lee, Sr. Mary Doyle`.
   - Right: two guests, as for `Ann Lee, J.P. Smith`, or a held row. SPEC.md forbids shrinking an
     invitation.
   - Seen: one guest, with the first name "Ann Lee J.R.", no question, and exit code 0. So a reply
     of `1` from `Ann Lee, J.R. Smith + 1` is recorded too, though that row names two guests.
4. **`Dinner-only` after a name becomes a name, and the row gets every event.**
   - Input: `Sam Lee Dinner-only`, or `Sam and Jo Lee, Dinner-only`.
   - Right: dinner alone, or a held row, as for `Sam Lee (dinner-only) + 1`. NOTES.md only promises
     to split a hyphen in headings, but these rows plainly rule out the other events (rule 2).
   - Seen: the first invites a guest with the surname "Dinner-only" to all three, and exits with 0.
     The second invites Sam, Jo and a third guest called "Dinner-only" to all three, and only asks
     for that guest's full name.
5. **A number of companions becomes one named guest, if the word for them isn't known.**
   - Input: `Sam Lee and Two Grandchildren`, with `2` under `RSVP`.
   - Right: three people, or a held row, as for `Sam Lee and two grandchildren`.
   - Seen: Sam and a guest called "Two Grandchildren", both attending, and exit code 0. The
     invitation has lost a place. `sam lee and two grandchildren` and `Sam Lee & Three Teenagers`
     also make two guests, with no question.
6. **Two lists with the same reply can mark a child whom neither says is coming.**
   - Input: one list has `Ann Lee with son and daughter`, and the other `Ann Lee with daughter and
     son`. Both have `all` under `Events`, and `Ann and son yes` under `RSVP`.
   - Right: Ann and one child are attending, as each list says.
   - Seen: Ann and both children are attending, and the exit code is 0.

### For the owner to decide

These follow the written rules, or are gaps that they leave, but each could hurt. Unless a question
is mentioned, none is open about it.

Events:
- `Dinner-only` under `Notes` leaves the guest with every event. `dinner only` there is asked about.
  The notes `uninvited` and `skip the meal` aren't.
- Answering `ignore` about a held heading row, `Dinner only`, stops it being a heading. Everyone
  below it then gets every event. The only new question about events is for a guest called "ignore".
- The heading row `Rugby Club - party only` is taken for a guest, and those below it get every event.
- A held row, `Tom Ray (maybe)` with `dinner only` and `no`, leaves Tom attending everything if
  another list says so. The held row is asked about, and shows his events but not his reply.

Replies:
- `1` from `Two adults and baby Ella Ray` has the baby attending and both adults declining. Should a
  smaller number be asked about when the one named guest is a child?
- `2` from `Bob Fox + 2` has a companion attending while Bob is asked about (open question 3 in
  NOTES.md). That also happens if the other row has no reply, and merely gives Bob more events.
- The note `he is away` doesn't hold back `1` from `Tom Ray + 1`, nor `she is away` a couple's `yes`,
  nor `cancelled` one guest's `yes`.
- Four named guests with `yes`, and `2` under `#`, are all attending if no number there repeats.
- `0` in a list's only reply column declines, though it may only mean that there's no reply yet.

Names and households:
- `Tom Ray` is counted twice if the other list has `Pastor Tom Ray` or `Dr.Tom Ray` at his address.
  So is `Robert Lee` with `J. Robert Lee`.
- `Sam Lee` on one list and `Jo Lee and son Sam Lee` on the other make one Sam, a child, though he
  may be the father. That's only listed as assumed.
- `Sam Lee, Best Man` is two guests. `Ask Mum`, typed for a full name, renames the guest.
- `Sam and Mary Ann` under `First name`, beside `Lee` under `Last name`, gives Mary the surname Ann.
- Two names in a cell with only a lone CR or U+2028 as the line break between them are one guest.
- Sam at `12 Elm St, Leeds` and Jo at `12 Elm St, Leeds LS1 4AB` get two labels.
