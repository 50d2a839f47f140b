// Reads the CSV that spreadsheets save, whether it's a guest list or questions.csv.
import csv
import unicode
import ./words { Unclear }

pub fn decode(bytes: [u8]) -> Str {
  if bytes.utf8() is some(text) and not bytes.has(0) { return text.trim_prefix("\u{feff}") }
  fail Unclear { why: "It isn't UTF-8 text. Save it from the spreadsheet as “CSV UTF-8”." }
}

// `number` is the row's, as a spreadsheet shows it.
pub data Record { number: Size, cells: List<Text> }

pub fn Record.filled_count(self) -> Int { @cells.count(cell => not cell.is_empty()) }

pub data Table { separator: csv.Separator, rows: List<Record> }

const usual_separators: List<csv.Separator> = [',', ';', '\t']

// How well a row would do as the table's headings.
pub type Fit = no | possible | sure

// A spreadsheet only quotes a cell for its own separator, so cells of several lines with commas or
// semicolons in them can mislead a guess. So this takes the first separator that gives the best
// fit. If none gives any, it goes by the guess.
pub fn read(text: Str, fit_of: fn([Text]) -> Fit) -> Table {
  guess = csv.guess_separator(text)
  var separators: List<csv.Separator> = [guess], possible: Table? = none
  for usual in usual_separators { separators.push_unique(usual) }
  for separator in separators {
    rows = split(text, separator) catch _ { continue }
    var is_possible = false
    for row in rows {
      match fit_of(row.cells) {
        :sure => return Table { separator, rows }
        :possible => is_possible = true
        :no => {}
      }
    }

    if is_possible and possible is none { possible = Table { separator, rows } }
  }

  possible else Table { separator: guess, rows: split(text, guess) }
}

// Returns the rows that aren't blank, with their cells trimmed.
fn split(text: Str, separator: csv.Separator) -> List<Record> {
  leniency = csv.Leniency { quotes: :allow_bare, trim_around_quotes: true, allow_lone_cr: true }
  repaired = csv.repair(text, separator, leniency)
  var reader = csv.reader(repaired, separator), found = List<Record>()
  while reader.next() catch e {
    fail Unclear { why: "On line {e.line}, {e.kind.message()}." }
  } {
    cells = reader.row.map(cell => copy unicode.trim(cell))
    if cells.any(cell => not cell.is_empty()) {
      found.push(Record { number: reader.row_number, cells })
    }
  }

  found
}
