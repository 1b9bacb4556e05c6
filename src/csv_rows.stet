// Reads the rows of any CSV file, and says which line is at fault.

import csv
import zone { Zone }
import ./local_time
import ./times { Minute }

// What's wrong with a row, from code that doesn't know where the row is.
pub data BadRow { reason: Text }

// What's wrong with a file. The message gives the line.
pub data BadCsv { message: Text }

fn BadRow.on_line(self, line: Int) -> BadCsv { BadCsv { message: "line {line}: {@reason}" } }

// Calls `add` with each row that isn't blank. Its cells have no spaces around them.
pub fn each_row<Row: csv.Csv + Owned>(text: Str, add: fn(Row) fails BadRow) fails BadCsv {
  {
    var rows = csv.named_reader(text, ',')
    if has_line_break(rows.names) { fail line_break_on(rows.line) }

    // Otherwise the only row of a file with no header would be lost.
    for column in csv.column_names<Row>() {
      if not rows.names.any(name => name.trim() == column) {
        fail BadRow { reason: "the header has no column \"{column}\"" }.on_line(1)
      }
    }

    while rows.next() {
      if has_line_break(rows.row) { fail line_break_on(rows.line) }
      if rows.row.all(cell => cell.is_blank()) { continue }
      row = rows.decode<Row>(csv.RecordOptions { trim_cells: true })
      add(row) catch e { fail e.on_line(rows.line) }
    }
  } catch e {
    fail match e {
      BadCsv(bad) => bad
      csv.ParseError(problem) => open_quote_before(problem.line, text)
        else BadCsv { message: "{problem}" }
      csv.RecordError(problem) => BadCsv { message: "{problem}" }
    }
  }
}

// Reads a cell that has a date and a time.
pub fn minute_in(cell: Str, clocks: Zone) -> Minute fails BadRow {
  local_time.parse(cell, clocks) catch e { fail BadRow { reason: "\"{cell}\" {e.message}" } }
}

// CSV allows a line break in a cell, but a ditto mark opens a quoted cell, which would swallow
// every row up to the next one.
fn has_line_break(cells: [Text]) -> Bool { cells.any(cell => cell.has('\n') or cell.has('\r')) }

fn line_break_on(line: Int) -> BadCsv {
  reason = "a cell has a line break: look for a ditto mark, or a quote that's left open"
  BadRow { reason }.on_line(line)
}

// If a quote is left open, the parser may not object until it comes to a good one further down.
// Quote marks come in pairs, either around a cell or doubled inside it. So the first line with an
// odd number of them is one that ends inside a cell, and the row at fault begins there.
fn open_quote_before(line: Int, text: Str) -> BadCsv? {
  at = try text.lines().first_items(line - 1).find_where(one => one.count("\"") % 2 == 1)
  line_break_on(at + 1)
}
