import ./atlas { Atlas, BadFreeHours, BadInput, files_with }
import ./csv_rows { BadCsv }
import ./samples { date_of, hours_of }

fn free_hours_in(rows: Str) -> List<FreeHours> {
  Atlas.parse(files_with()).parse_free_hours("square,observer,start,end\n{rows}")
}

test "free hours are for one square or for any, and may be any length" {
  rows = "B, Ann ,1970-01-01 05:00,1970-01-01 08:00\n,,,\n,bo,1970-01-01 05:00,1970-01-31 00:00\n"
  expect free_hours_in(rows) == [
    FreeHours { square: "B", observer: "Ann", span: hours_of(0, 5, 8) },
    FreeHours { square: none, observer: "bo", span: hours_of(0, 5, 30 * 24) },
  ]
}

test "a bad row of free hours is refused by its line" {
  (row, message) = each(
    ("A,,1970-01-01 05:00,1970-01-01 08:00", "the observer needs a name"),
    (", ,1970-01-01 05:00,1970-01-01 08:00", "the observer needs a name"),
    ("C,Ann,1970-01-01 05:00,1970-01-01 08:00", "the protocol has no square \"C\""),
    ("A,Ann,1970-01-01 05:00,1970-01-01 05:00", "the end must be after the start"),
    ("A,Ann,1970-01-01,1970-01-02", "\"1970-01-01\" isn't a time such as 2027-04-03 06:15"),
  )
  expect free_hours_in(row) fails BadFreeHours { message: "line 2: {message}" }
}

// What might be written in a column of the organizer's own.
table Note | cell: Str         | has_line_break: Bool {
  empty    | ""                | false
  words    | "wet and cold"    | false
  quoted   | `"wet, ""cold"""` | false
  ditto    | `"`               | true
  with_lf  | "\"wet\ncold\""   | true
  with_cr  | "\"wet\rcold\""   | true
  only_eol | "\"\r\n\""        | true
}

type Line = filled(Note) | empty_cells(Note) | blank
type Lines = List<Line> where it.size <= 6

// `cells` is a row for the date that's written as D.
table Sheet | header: Str                  | cells: Str {
  sun       | "square,date,sunrise,sunset" | ",D,06:00,18:00"
  weather   | "square,start,end"           | ",D 06:00,D 07:00"
  outings   | "square,observer,start,end"  | "A,Ann,D 06:00,D 07:00"
  free      | "square,observer,start,end"  | "A,Ann,D 06:00,D 07:00"
}

fn Sheet.rows_read(self, text: Str) -> Size {
  files = files_with()
  reader = Reader { clocks: Atlas.parse(files).clocks, squares: Set.of(["A"]) }
  match self {
    :sun => reader.sun_tables(text).values().sum(rows => rows.size)
    :weather => reader.weather(text).values().sum(rows => rows.size)
    :outings => reader.outings(text).values().sum(rows => rows.size)
    :free => Atlas.parse(files).parse_free_hours(text).size
  }
}

test "every row is read, unless the file is refused at the first that has a line break" (
  heading: Note,
  lines: Lines,
  has_crlf: Bool,
) {
  sheet = each(Sheet.all)
  var text = "", first_break: Int? = none

  // A file may begin with a blank line.
  var written: List<(Text, Note)> = each([], [("", Note.empty)])
  title = each(Note.words, heading)
  written.push(("{sheet.header},{title.cell}", title))
  for day, line in lines {
    written.push(match line {
      :filled(note) => ("{sheet.cells.replace("D", "{date_of(day)}")},{note.cell}", note)
      :empty_cells(drawn) => {
        // A row with words and no times is refused for the times.
        note = if drawn.has_line_break { drawn } else { Note.empty }
        ("{",".repeat(sheet.header.count(",") + 1)}{note.cell}", note)
      }
      :blank => ("", Note.empty)
    })
  }

  for at, (row, note) in written {
    text += row + if has_crlf { "\r\n" } else { "\n" }
    if note.has_line_break and first_break is none { first_break = at + 1 }
  }

  count = sheet.rows_read(text) catch e {
    message = match e {
      BadCsv(bad) => bad.message
      BadInput(bad) => bad.message
      BadFreeHours(bad) => bad.message
    }

    line = first_break else panic("a good file was refused: {message}")
    expect message.starts_with("line {line}: a cell has a line break")
      or message == "a quote isn't closed, on line {line}"
    return
  }

  expect first_break is none and count == lines.count(line => line is :filled(_))
}
