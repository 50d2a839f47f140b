# invitations

Turns a couple's informal guest lists into a wedding site's households, named guests and event
invitations, without widening or shrinking anyone's invitation. What it can't be sure of, it asks.

    stet build
    tmp/main --events "ceremony, dinner, party" --means "evening=dinner, party" --default all \
      --out tmp/site example/bride.csv example/groom.csv

- `--events` names the wedding's events.
- `--means` explains a word that a list uses for one event or several. Give it once for each word.
- `--default` gives the events for rows that have none. Without it, those guests are asked about.

It prints each event's headcount, which counts everyone invited, whatever they've replied. It writes:

| File | Has a line for |
|-|-|
| import.csv | each named guest and unnamed place, with their party, household, events and reply |
| labels.csv | each household, even one that's divided into several parties |
| questions.csv | each question, with the rows that it's about and what was done meanwhile |

The exit code is 0 if no questions are open, and 1 if the files were written but some are. It's 2 if
an option or a file can't be used, and 3 if the output couldn't be written.

## Answering the questions

Correct the lists, or type in the Answer column of questions.csv and save it. Then run the same
command again. Your answers are kept.

- **yes** or **no** says whether two people, places or households are the same. Matches that the
  lists make plain are listed as `assumed`, and a no undoes one.
- **ok** closes any other question, and accepts what its Meanwhile column says.

In the example, answering yes about Bob and Robert Fox takes the dinner from 12 to 11.

## What a list can say

Save each spreadsheet as CSV in UTF-8, with a row of headings. Only the guests' column is needed. A
.txt file needs no headings, and has a row on each line, such as
`Sam and Jo plus two children, dinner only`.

| Heading | Cells |
|-|-|
| Guests, Name or First name | `Sam and Jo Lee`, `Mr and Mrs Lee`, `Sam Lee + 1`, `Sam Lee and two children (Max and Ella)`, `Sam Lee, all; Jo Lee, dinner only` |
| Events or Invited to | `dinner only`, `ceremony and dinner`, `all except party`, `all; children ceremony only`, `dinner, no children` |
| An event's name | `x`, `yes` or `no` |
| Reply or RSVP | `yes`, `no`, `all`, `2`, `Sam only`, `Sam and Jo yes, others no` |
| Number attending, No. attending, # attending, or the same with coming | a reply too, usually a number |
| Plus one, Children | `yes`, `no`, a number or names |
| Last name, Total, Notes, Address, City, State, Postcode, Country | what you'd expect |

A row that could mean two things, such as `Lee, Sam` or `Tom Ray (maybe)`, is held back whole and
asked about. If a real name is mistaken for a remark, put it in square brackets: `[Julia Child]`.
Lists have to be in English. NOTES.md has the finer rules.

### Replies in two columns

A row's two reply cells are one reply, in either order.

- A plain `yes` with a number above zero counts as that number alone. So `yes` and `2` from a
  household of four marks nobody, and you're asked whom it's for.
- Any other two cells are recorded only if they agree. A number agrees with a reply that brings
  exactly that many people, so `no` agrees with `0`. Otherwise one question quotes both.
- A cell beside an empty one is read by itself, except that a `0` there means no reply yet.

### A plain yes that may be for fewer

A plain `yes` for a row of several people isn't recorded, and you're asked whom it's for, if the row
has a note that's asked about, such as `only 2 coming`, or if a column that isn't understood holds a
whole number smaller than the row's number of people. The note or the column keeps its own question.
Write `all` to record everyone.

This can't catch every wording. A note like `Jo is away` goes unnoticed, so Jo is marked as attending.

## What's proved, and what's tested

These are proved, given what the rows were read to say and which of them are the same person:

- Everyone is in a party with exactly the events that their own rows give and don't rule out, and
  nobody who is due an invitation is left out.
- A household is divided only where its members' events differ, and no party mixes households.
- Each event's headcount equals its distinct named guests plus its unnamed places.
- Each invited household has exactly one label.
- A reply that's a number above zero, with no names or `all` beside it, is assigned only if that's
  the whole household, all in the one row.
- A row's reply is never assigned to more people than any of its reply cells says are coming, or to
  someone whom a cell that gives names doesn't bring.
- A plain `yes` isn't assigned in a row of several people once a note or a column has put it in doubt.
  Noticing that note or column is only tested. So are, for all replies, working out the household's
  size, and recording what was assigned.
- No chain of matches joins two people who have been marked as different. Marking them is only tested.

Reading the lists, recognizing overlap, the questions and writing the files are only tested: by
examples, against a model on generated lists, and on jumbled rows. Tests also check that replies
change nobody's events, party or label, and that a crash loses no answers. Each file is replaced
whole, but a crash can leave some from the run before, so run it again. Two lists of 2,000
households take about a second, and time grows with the square of that.
