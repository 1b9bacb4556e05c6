// What the rows of each of the organizer's CSV files mean, and which of them are refused.

import csv
import time { Date }
import zone { Zone }
import ./csv_rows { BadRow, each_row, minute_in }
import ./protocol { SunTable }
import ./sun_times { sun_on }
import ./survey { Outing }
import ./times { Span }
import ./volunteers { FreeHours }

data OutingRow { square: Text, observer: Text, start: Text, end: Text }
data FreeRow { square: Text, observer: Text, start: Text, end: Text }
data WeatherRow { square: Text, start: Text, end: Text }
data SunRow { square: Text, date: Date, sunrise: Text, sunset: Text }

OutingRow is csv.Csv
FreeRow is csv.Csv
WeatherRow is csv.Csv
SunRow is csv.Csv

// The name of the square that a row is for, or none if it's for the whole atlas.
pub type Scope = Text?

// The time zone and the squares are the protocol's.
pub data Reader { clocks: Zone, squares: Set<Text> }

// A longer outing probably has a mistyped date, and could finish a square that nobody watched.
const longest_outing_hours = 24

pub spec fn last_a_day_at_most(outings: [Outing]) -> Bool {
  every outing in outings { outing.span.end - outing.span.start <= 24 * 60 }
}

pub fn Reader.outings(self, text: Str) -> Map<Text, List<Outing>> {
  claim if succeeds {
    every _, listed in result { last_a_day_at_most(listed) }
  }

  var outings = Map<Text, List<Outing>>()
  each_row<OutingRow>(text, row => {
    @check_square(row.square)
    span = @span(row.start, row.end)
    if span.end - span.start > longest_outing_hours * 60 {
      fail BadRow {
        reason: "an outing can't last more than {longest_outing_hours} hours: check its dates, or enter a longer watch as several rows",
      }
    }

    outings.get_or_insert(row.square, []).push(Outing { observer: row.observer, span })
  })

  outings
}

pub fn Reader.free_hours(self, text: Str) -> List<FreeHours> {
  var free = List<FreeHours>()
  each_row<FreeRow>(text, row => {
    square = @scope(row.square)
    if row.observer.is_blank() { fail BadRow { reason: "the observer needs a name" } }
    free.push(FreeHours { square, observer: row.observer, span: @span(row.start, row.end) })
  })

  free
}

pub fn Reader.weather(self, text: Str) -> Map<Scope, List<Span>> {
  var spans = Map<Scope, List<Span>>()
  each_row<WeatherRow>(text, row => {
    scope = @scope(row.square)
    spans.get_or_insert(scope, []).push(@span(row.start, row.end))
  })

  spans
}

pub fn Reader.sun_tables(self, text: Str) -> Map<Scope, SunTable> {
  var tables = Map<Scope, SunTable>()
  each_row<SunRow>(text, row => {
    scope = @scope(row.square)
    edit sun_table = tables.get_or_insert(scope, Map())
    if sun_table.has(row.date) { fail BadRow { reason: "{row.date} is listed twice" } }
    sun_table[row.date] = sun_on(row.date, row.sunrise, row.sunset, @clocks)
  })

  tables
}

fn Reader.scope(self, cell: Str) -> Scope {
  if cell.is_empty() { return none }
  @check_square(cell)
  cell
}

fn Reader.check_square(self, name: Str) {
  if not @squares.has(name) {
    fail BadRow { reason: "the protocol has no square \"{name}\"" }
  }
}

fn Reader.span(self, from: Str, to: Str) -> Span {
  (start, end) = (minute_in(from, @clocks), minute_in(to, @clocks))
  if end <= start { fail BadRow { reason: "the end must be after the start" } }
  Span { start, end }
}
