# invitations

This command is for a couple who have informal guest lists from both families, and need to put them
on a wedding site. It turns the lists into households, named guests and event invitations, without
widening or shrinking anyone's invitation. When it can't be sure what a list means, it asks, apart
from the [known limits](#known-limits).

## An example

The bride's family has sent example/bride.csv:

    Guests,Events,Address
    Sam and Jo Lee plus two children,dinner only,"12 Elm St, Leeds"
    Bob Fox,all,"4 Mill Lane, Ripon"

The groom's family has sent example/groom.csv:

    Guests,Events,Address
    Robert Fox,all,"4 Mill Lane, Ripon"
    Ann and Max Wu,all; Max ceremony only,"9 Hill Rd, York"

Build the command, and run it from the top of this project:

    stet build
    tmp/main --events ceremony,dinner --out out example/bride.csv example/groom.csv

It prints how many people are invited to each event:

    3 households in 4 parties

    Event     Named  Unnamed  Headcount
    ceremony      4        0          4
    dinner        5        2          7

    1 question is open in questions.csv, so these numbers may change:
      1 same person?

Open out/questions.csv in a spreadsheet. Its first question is:

    Are “Bob Fox” and “Robert Fox” in these rows the same person? [Answer yes or no.]

Type `yes` beside it in the Answer column, save the file, and run the same command again. Now he is
counted once:

    3 households in 4 parties

    Event     Named  Unnamed  Headcount
    ceremony      3        0          3
    dinner        4        2          6

    No questions are open.

A **household** is the people who share a mailing label. A **party** is the members of a household
who have the same events, so Ann and Max Wu are one household but two parties. A **place** is kept
for each companion who has no name, such as the Lees' two children.

## Running it

Save each spreadsheet as CSV in UTF-8, and give the command as many lists as you have. Lists have to
be in English.

- `--events` names the wedding's events.
- `--out` names the folder to write to.
- `--means` explains a word that a list uses for one event or several, as in
  `--means "evening=dinner, party"`. Give it once for each word.
- `--default` gives the events for rows that have none, as in `--default all`. Without it, those
  guests are left out of the import and asked about.

The headcounts count everyone who is invited, whatever they've replied. Three files are written:

- import.csv has a line for each named guest and each place, with their party, household, events and
  reply. It's a general sheet, for no particular site.
- labels.csv has a line for each household, even one that's divided into several parties.
- questions.csv has a line for each question, with the rows that it's about. Its Meanwhile column
  says what was done while there's no answer, or what your answer did.

The exit code is 0 if no questions are open, and 1 if the files were written but some are. It's 2 if
an option or a file can't be used, and 3 if the output couldn't be written.

Each file is replaced whole, but a crash can leave some from the run before, so run it again after
one. Two lists of 2,000 households take a second or two, and time grows with the square of that.

## Answering the questions

Correct the lists, or type in the Answer column of questions.csv and save it. Then run the same
command again. Your answers are kept. Leave the Id column as it is, since it says which rows each
answer is for. Any column that you add is dropped by the next run.

- **yes** or **no** says whether two people, places or households are the same. Matches that the
  lists make plain are listed as `assumed`, and a no undoes one.
- **ok** closes any other question, and accepts what its Meanwhile column says.
- **A fact**, such as a name or an address, corrects the rows that its question quotes, as if the
  lists had said it. Each question says what can be typed.
- Any other answer is kept but not acted on. Its question is open, and its Meanwhile says why.

A row that could mean two things, such as `Lee, Sam` or `Tom Ray (maybe)`, is **held back**. Nothing
in it is imported until you correct it, or type its guests beside its question.

## What's proved, and what's tested

The proofs cover the work between reading the lists and writing the files. They take three things as
given, so a mistake in one of them can still make an invitation or a reply wrong:

- They trust who is in each row, and the events and reply that it gives them, after any typed facts.
  That includes which guests `--default` is for.
- They trust which names, and which unnamed places, are the same person in two rows.
- They trust whether a note or a column stops `--default`, or puts a reply in doubt.

A row that's held back is outside the proofs, so it rules nothing out. It's asked about, but another
list's events and reply for its guests are imported meanwhile.

These things are proved about households and invitations:

- Everyone who is due an invitation is in one party, once. It has exactly the events that their own
  rows give and don't rule out.
- `--default` adds nothing for a guest if any row of theirs states their events, or a column has
  stopped it for them.
- A guest's party is in the household that all their own rows are in. Two members of one row are
  never one person.
- Rows are one household only if a chain of shared people or addresses links them. That rows at one
  address do become one household is only tested.
- A household is divided only where its members' events differ, and no party mixes households.
- Each event's headcount equals its distinct named guests plus its unnamed places.
- Each invited household has exactly one label, and any address on it is from the household's own
  rows. Choosing that address, and the names on the label, are only tested.
- Once you've answered no, no chain of matching names joins those two people, and no chain of
  matching addresses joins those two households. Rows that turn out to share people are one household
  even so. Finding the question that an answer belongs to is only tested.

These things are proved about replies. Here a reply "counts" if it's clear whom it's for.

- A guest is marked as attending or declined just when every reply in their own rows counts, at least
  one says so, none says the opposite, and those that say so cover all the guest's events.
- So nobody is marked while a reply in one of their rows doesn't count, and nobody is marked as
  attending if one declines for them.
- A number above zero and below its row's number of people, with no names beside it, counts only if
  the row has exactly one named guest. It then says yes for exactly that many, of whom that guest is
  one, and no for the rest of the row. The import can still show fewer, if another row holds someone
  back or a place has no events.
- Such a number doesn't count if the household has another named guest, or if a note or a column
  puts it in doubt. Above 1, it also needs all the household's places to have the same type and
  events, and the household's size not to be in doubt. That it counts whenever it should is only
  tested.
- Any other number above zero, with no names or `all` beside it, counts only if it's the number of
  people in its row, nobody in the household is missing from that row, and the household's size
  isn't in doubt. "And kids" leaves it in doubt until they're counted. That an open match or a row
  that's held back does too is only tested.
- A row's reply never says yes for more people than any of its reply cells says are coming, for
  someone left out by a cell that gives names, or for someone outside the row. This holds for each
  row by itself, so two rows together can mark more people than either does. Gathering a row's reply
  cells is only tested.
- A plain `yes` by itself doesn't count in a row with unnamed places. Nor does it in a row of several
  people if another of the household's replies is unclear, or if a note or a column puts it in doubt.

One thing is proved about typed facts:

- A fact is only looked up for the rows that its question quoted, as the kind of fact that it asked
  for, and while all those rows are still there. For a typed reply, their replies have to be the
  same too.
- That a fact is used whenever it should be isn't proved. Recognizing a row from one run to the next,
  applying a fact to the right guest in it, and keeping a lapsed fact from coming back are only
  tested.

It's also proved that no file is saved until the lists and the answers have been read with no error
reported. That the program changes nothing outside `--out` is checked as it runs. That it notices an
unusable file, and refuses to overwrite a list in `--out`, is only tested.

The rest is only tested:

- Reading the lists is tested by examples, on jumbled rows, and against a model of generated lists
  that use brackets, columns of events, unread columns, checkboxes, heading rows, `--means` and
  `--default`. Titles, commas in replies, "no children", surnames that are events and bare numbers
  are tried in combinations of their wordings.
- Recognizing overlap, the questions, each guest's name and writing the files are tested by examples,
  and against models of generated lists, which include replies on two lists that meet.
- Typed facts are tested by examples, and against generated lists that are corrected by hand.
  Generated lists also test that an answer that can't be used changes nothing in the import or the
  labels, that no answer makes another lapse, and that a new copy of a list keeps just the facts that
  it should.
- Tests check that replies change nobody's events, party or label.
- Tests check that no answer is lost in a crash, or when a spreadsheet saves questions.csv with commas
  or semicolons, sorted, or with its columns moved.
- Tests check that answers which earlier versions saved still count.

To check all of this, run `stet prove --thorough` and `stet test --thorough --scripts`.

## Known limits

These are misread, and no question warns you. So look over import.csv before you use it. The examples
have the events ceremony, dinner and party, and `--default all`.

| If a list says | Then | So write |
|-|-|-|
| **Guests** | | |
| `Ann Lee, J.R. Smith`, or `Md` or `Sr.` after the comma | The two become one guest. | `Ann Lee and J.R. Smith` |
| `Smith, John A. and Mary B.` | Smith becomes a third guest. | `John A. Smith and Mary B. Smith` |
| `Sam Lee and Two Grandchildren` | One guest is called Two Grandchildren. | `Sam Lee and two children` |
| `3 year old` under Children | Three children are invited. | `1` |
| `Ann Lee without children Max and Ella Lee` | Ella is invited, and Ann is renamed. | `Ann Lee, no children` |
| `Sam and Jo Lee + 2, 2 children` or `Sam Lee (+1) and guest` | The companions are counted twice. | `Sam and Jo Lee and 2 children` or `Sam Lee + 1` |
| `Sam Lee, Best Man` | Best Man is a second guest. | `Sam Lee`, with the role under Notes |
| `Sam Lee. Jo Ray.` | The two become one guest. | `Sam Lee and Jo Ray` |
| `Mary Ann and Tom Jones` or `Drs Sam and Jo Lee` | Ann or Sam becomes a surname. | `Mary Ann Jones and Tom Jones` or `Dr Sam Lee and Dr Jo Lee` |
| **Events** | | |
| `Sam Lee Dinner-only` | That's his name, and he gets every event. | `Sam Lee, dinner only` |
| `ceremony but not dinner, plus party` | The party is lost. | `ceremony and party only` |
| `party; no kids, for dinner` | The guests get the dinner too. | `party only, no kids` |
| `Sam and Jo Lee, two children: ceremony only` | The parents get only the ceremony too. | `Sam and Jo Lee, all; two children, ceremony only` |
| `ceremony, dinner (adults only)` for `Sam, Jo and Max Lee` | Max gets the dinner, though he's a child. | `ceremony, dinner; Max ceremony only` |
| `Sam and Jo Lee, both invited`, if there are just two events | They get both events. | `Sam and Jo Lee` |
| `Dinner-only` or `uninvited` under Notes, or any events under Relationship | The guest gets every event. | `dinner only` or `not invited` under Events |
| The heading row `Rugby Club - party only` or `Do not invite` | Those below it get every event. | `party only` or `not invited` in each row |
| Each household's size under `Party` | They get only the party. | `Total` as the heading |
| **Replies** | | |
| `Ann and son yes` on two lists, for `son and daughter` and `daughter and son` | Both children are attending. | The children's names |
| `1` from `Two adults and baby Ella Ray` | Only the baby is attending. | The adults' names |
| `yes`, with the note `she is away` or `cancelled` | Everyone is attending. | `Sam only` or `no` as the reply |
| A number under `#`, where no number repeats | It's ignored, so a `yes` is for everyone. | `Number attending` or `Total` as the heading |
| `0` in the only reply column, for no reply yet | The guests have declined. | An empty cell |
| **Two lists** | | |
| `Sam L.` and `Sam Lee` at addresses that are written differently, or `Pastor Tom Ray` and `Tom Ray` | He's counted twice. | The same full name and address on both |
| `12 Elm St, Leeds` for Sam, and `12 Elm St, Leeds LS1 4AB` for Jo | They get two labels. | The same address on both |
| `Dr John Lee` and `Mrs John Lee`, a father and son with one name, or `two sons` and `two daughters` | They're assumed to be the same people. | `no` beside the `assumed` question |
| `Ann Lee and kids, ceremony only`, while the other list names them and says `all` | The children get every event. | The children's names on both |
| `Sam Lee, no plus one` and `Sam Lee and partner Jo Ray` | Jo is invited. | The same on both |
| **Answers** | | |
| `Ask Mum` beside a name or a held row, or a remark with a digit beside an address | It's taken for a guest or an address. | Nothing, until you know |
| `ignore` beside a held heading row | Those below it get every event. | `ok` |
| `Sam and Jo Lee; Max Lee, ceremony only` beside a held row that has events | Sam and Jo get the default instead. | Events for every guest |
| `no` in place of your earlier `yes` about two people | Both keep the events and address that you typed. | Nothing beside those questions, and then answer again |

## What a list can say

The rest of this page gives the finer rules, and NOTES.md has those that it leaves out.

A spreadsheet needs a row of headings, but only the guests' column has to be there. A .txt file needs
no headings, and has a row on each line, such as `Sam and Jo plus two children, dinner only`.

These headings are understood, along with some others like them.

| Heading | Cells |
|-|-|
| Guests, Name or First name | `Sam and Jo Lee`, `Mr and Mrs Lee`, `Sam Lee + 1`, `Sam Lee and two children (Max and Ella)`, `Sam Lee, all; Jo Lee, dinner only` |
| Events or Invited to | `dinner only`, `ceremony and dinner`, `all except party`, `all; children ceremony only`, `dinner, no children` |
| An event's name | `x`, `yes` or `no` |
| Reply or RSVP | `yes`, `no`, `all`, `2`, `Sam only`, `Sam and Jo yes, others no` |
| Number attending, No. attending, # attending, or the same with coming | a reply too, usually a number |
| Plus one, Children | `yes`, `no`, a number or names |
| Last name, Total, Notes, Address, City, State, Postcode, Country | what you'd expect |

### Titles and columns

Rows above the headings aren't read, and you're asked whether each is just a title. A title such as
`Guests,120` can look like headings. So if only one heading is understood, the next five filled rows
are looked at. The first with a guests' heading and another that's understood is the real headings.
`Family` and `Guest` don't count there, since ordinary cells say those.

A column headed `#` is ignored, as row numbers, unless a number is in it twice. Then it's asked about
like any column that isn't understood.

A spreadsheet saves an unticked checkbox as `FALSE`. So a cell with only that in it, in capitals or
not, is empty under a reply heading, an event's name or a `--means` word. Type `no` to mean no.

### Whom `--default` isn't for

In these cases the default might widen an invitation, so the guests are asked about instead.

- It isn't for a list that has a column for an event, or for rows below a title or a heading row such
  as `Evening only`.
- It isn't for anyone who comes after a guest with events of their own, as the companion in
  `Sam Lee (dinner only) + 1` does.
- It isn't for any of a list's guests if a column that isn't understood has an event or `only` in its
  heading. Renaming a heading such as `Dinner choice` lifts that, but answering ok doesn't.

A hyphen separates words in titles and headings, so `Dinner-only` stops the default too.

### Rows that are held back

Other rows may still invite a held row's guests. So its Meanwhile names each imported guest whose
first name and surname are both in it, with their events and rows.

These rows are among those held back, and a held row's answer can't use the same words:

- **An event that may be the children's or a plus one's.** That's if `no children` or `no plus one`,
  however worded, runs on into an event with no comma or semicolon between, as in
  `party; no kids for dinner`. Or it's if an exception comes next, even after a comma, as in
  `all, no children, except for the ceremony`. `no children, dinner only` and
  `all except party, no children` are read.
- **An event that may be a surname.** That's an event or a `--means` word with only a space between it
  and a name, in a guests' cell or a .txt line, as in `Ann Day, evening only`. It's read as an event if
  `only` comes straight after it, as in `Sam Lee Evening Only`, or if it's in lower case and the name
  isn't, as in `Bob Fox day and evening`. For a surname, write `[Ann Day], evening only`.
- **Companions who may be counted twice.** That's a bare number in the guests' cell, such as `+ 2` or
  `plus one`, if the Children column has at least one child but no more than that number. So
  `Sam Lee + 1` with two children is four people. It's also a bare number in brackets after an unnamed
  companion, as in `Sam Lee and guest (+1)`. An answer replaces the Children column too, so typing
  `Sam and Jo Lee + 2` gives four people.

If a real name is mistaken for a remark, put it in square brackets: `[Julia Child]`.

## Replies

### A decline after a comma

If a decline names people, and others come before a comma with no yes or no of their own, you're asked
whom the reply is for. So `Sam and Jo, kids not coming` and `Sam, Jo and kids no` mark nobody, and
can't be typed as an answer. Write `Sam and Jo yes, kids no`, or `Sam and Jo and kids no`.
`Sam and Jo, not coming` and `Sam, Jo and kids yes` are recorded.

### Replies in two columns

A row's two reply cells are one reply, in either order.

- A plain `yes` with a number above zero counts as that number alone. So `yes` and `2` from four
  named guests marks nobody, and you're asked whom it's for.
- Any other two cells are recorded only if they agree. A number agrees with a reply that brings
  exactly that many people, so `no` agrees with `0`. Otherwise one question quotes both.
- A cell beside an empty one is read by itself, except that a `0` there means no reply yet.

### A guest who brings fewer companions

Companions don't come without the guest who brings them. So if a row has exactly one named guest and
some unnamed places, a number above zero and below the row's number of people is recorded without a
question. The named guest is attending, the rest of the number fills that many places, and the other
places have declined. `1` from `Tom Ray + 1` is Tom alone, and `2` from `Bob Fox + 2` is Bob and one
guest.

The places can be in the guests' cell, under Plus one, Children or Total, or from a typed number.
If another row's reply disagrees about someone, that person is asked about, and the others are
recorded. A reply that you've already typed still replaces the row's.

You're still asked whom such a smaller number is for if:

- A note or a column would hold back a plain `yes`, as below.
- The household has another named guest, in any row. Or it may have one, because of an open "same
  person?" or a row that's held back.
- The number is above 1, and it would be a guess which places it fills. That's if the household's
  places mix guests and children, have different events, or aren't all counted and matched yet. So `2`
  from `Tom Ray + 1 and two children` is asked about, but `1` isn't.
- The named guest has no events, but a companion has some.

### A reply that's asked about

If a row gets the question "Whom is the reply for", nobody in that row has a reply recorded, from any
row. So `all` on one list waits while `2` on the other is asked about. Answering ok doesn't release
them, so type who is coming, or correct the list.

### A plain yes that may be for fewer

A plain `yes` for a row of several people isn't recorded, and you're asked whom it's for, if:

- The row has a note that's asked about, such as `only 2 coming`. The note keeps its own question.
- Its note has the first name of one of its guests, as a whole word in any case, as in `just Sam and
  Jo`. So `Jo is vegetarian` gets the reply asked about too.
- A column that isn't understood holds a whole number smaller than the row's number of people. The
  column keeps its own question.

Write `all` to record everyone.

## Typed facts

These are the facts that you can type as an answer.

| Question | Fact | What it replaces |
|-|-|-|
| Full name | `Dr Jo Lee` | that guest's whole name |
| How many come with them | `0` to `99` | "and kids" or "and family" |
| No events, or different events | `dinner only`, `all`, `not invited` | what those rows give or rule out for that guest alone |
| Whom is the reply for | `all`, `no` or `Sam and Jo yes, others no`, but not `yes` or a number | the row's reply cells, even if it brings more people |
| Address | anything with a digit in it | those rows' addresses |
| Row held back | `Raj and Mina Patel + 1, dinner only` | the row's guests, companions and total, and its events if you give any |

Check the Meanwhile of each answered question, which says what was done. Clear an answer to undo it.

You can type any number of answers at once. A fact may reveal overlap or raise new questions, which
you answer in turn. If you change a held row's answer, the answers to its questions lapse.

A fact survives sorting, new rows and changed replies, so a family can send a new copy of its list
under the same file name. It lapses, as `no longer asked`, if any other cell changes in a row that its
question quotes. A typed reply lapses if any cell does. Type it again beside the new question if it's
still right. A `#` column counts as a cell too, so renumbering it makes facts lapse.
