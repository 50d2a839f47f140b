// Turns a family's file into lines of cells.
import unicode
import ./columns { Column, Layout, Purpose }
import ./events { Events }
import ./invitation { Event }
import ./records { Record, Table }
import ./words { Unclear }

// A cell in a column that's headed by an event.
pub data Tick { events: List<Event>, text: Text }

pub data Line {
  number: Size,  // As a spreadsheet shows it.
  text: Text,    // All of it, to quote.
  text_without_replies: Text,
  placed_cells: List<Text> = [],  // Each filled cell but the replies, with the column that it's in.
  first_cell: Text = "",          // The first that's filled, other than a reply.
  cells: Map<Column, Text> = Map(),
  replies: List<Text> = [],  // A cell for each reply column. These aren't in `cells`.
  ticks: List<Tick> = [],
  unread: List<Text> = [],  // The cells in columns that aren't understood.
  overflows: Bool = false,  // It has more cells than there are headings.
}

pub fn Line.cell(self, column: Column) -> Str {
  if @cells.get(column) is some(text) { text } else { "" }
}

// A column that has something in it, but isn't understood. `number` counts from 1.
pub data UnreadColumn { number: Size, heading: Text }

pub fn UnreadColumn.label(self) -> Text {
  if @heading.is_empty() { "number {@number}" } else { "“{@heading}”" }
}

pub data Sheet {
  name: Text,
  lines: List<Line> = [],
  preamble: List<Line> = [],  // What's above the headings.
  unread_columns: List<UnreadColumn> = [],
}

// A .txt file with no tabs between words has a row on each line. Anything else is a table with
// headings.
pub fn read(name: Str, bytes: [u8], events: Events) -> Sheet {
  text = records.decode(bytes)
  written = text.replace("\r\n", "\n").replace("\r", "\n")
  has_cells = written.lines().any(line => unicode.trim(line).contains("\t"))
  if not name.lower_ascii().ends_with(".txt") or has_cells { return read_table(name, text, events) }

  var sheet = Sheet { name }
  for at, line in written.lines() {
    row = unicode.trim(line)
    if row.is_empty() { continue }
    sheet.lines.push(plain_line(at + 1, row))
  }

  sheet
}

// A line of a .txt list.
pub fn plain_line(number: Size, text: Str) -> Line {
  var line = Line {
    number,
    text,
    text_without_replies: text,
    placed_cells: [text],
    first_cell: text,
  }

  line.cells[:guests] = text
  line
}

fn read_table(name: Str, text: Str, events: Events) -> Sheet {
  Table { separator, rows } = records.read(text, cells => columns.fit_of(cells, events))
  top = columns.find_headings(rows, events) else fail Unclear {
    why: "It needs a row of headings, such as “Guests, Events, Address, Reply”."
      + " A list without headings has to be a .txt file, with no tabs between its words.",
  }

  headings = rows[top].cells
  layout = Layout(headings, rows[top + 1..], events)
  var sheet = Sheet { name, preamble: rows[..top].map(row => bare_line(row)) }
  var is_used = List.filled(headings.size, false)
  for row in rows[top + 1..] {
    // With one column, a separator can only be part of the text.
    written: List<Text> = if headings.size == 1 {
      [row.cells.join("{Char(separator)} ")]
    } else {
      row.cells
    }

    cells = layout.without_unticked(written)
    if cells.all(cell => cell.is_empty()) { continue }
    sheet.lines.push(
      line_for(Record { number: row.number, cells: written }, cells, layout.purposes)
    )
    for at, cell in cells.first_items(headings.size) {
      if not cell.is_empty() { is_used[at] = true }
    }
  }

  for at, purpose in layout.purposes {
    if purpose is :unknown and is_used[at] {
      sheet.unread_columns.push(UnreadColumn { number: at + 1, heading: headings[at] })
    }
  }

  sheet
}

fn bare_line(row: Record) -> Line {
  text = joined(row.cells)
  Line { number: row.number, text, text_without_replies: text }
}

fn joined(cells: [Text]) -> Text { cells.filter(cell => not cell.is_empty()).join(" | ") }

// `cells` is what's read. The row is quoted, and known to its answers, as it's written.
fn line_for(row: Record, cells: [Text], purposes: [Purpose]) -> Line {
  var others = List<Text>()
  for at, cell in row.cells {
    if purposes.get(at) is not some(:known(:reply)) { others.push(cell) }
  }

  beyond = row.cells[min(purposes.size, row.cells.size)..]
  var line = Line {
    number: row.number,
    text: joined(row.cells),
    text_without_replies: joined(others),
    placed_cells: placed(row.cells, purposes),
    first_cell: others.first_where(cell => not cell.is_empty()) else "",
    overflows: beyond.any(cell => not cell.is_empty()),
  }

  for at, purpose in purposes {
    text = if at < cells.size { cells[at][..] } else { "" }
    match purpose {
      :known(:reply) => line.replies.push(text)
      :known(column) => line.cells[column] = text
      :ticks(events) => line.ticks.push(Tick { events, text })
      :unknown => line.unread.push(text)
    }
  }

  line
}

// A tick that moves to another column is a change. Renaming a column that isn't understood is not,
// and nor is explaining it with --means, so all but the known columns go by their order.
fn placed(cells: [Text], purposes: [Purpose]) -> List<Text> {
  var found = List<Text>(), other_count = 0
  for at, cell in cells {
    purpose = if at < purposes.size { purposes[at] } else { Purpose.unknown }
    column = match purpose {
      :known(:reply) => continue
      :known(:irrelevant) | :ticks(_) | :unknown => {
        other_count += 1
        "{other_count}"
      }
      :known(known) => copy known.name
    }

    if not cell.is_empty() { found.push("{column} {cell.size} {cell}") }
  }

  found.sorted()
}
