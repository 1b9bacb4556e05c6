// Builds an atlas's squares from the text of the organizer's four files, and reads free.csv.

import csv
import time { Date }
import zone { Zone }
import ./csv_rows { BadRow, each_row, minute_in }
import ./overlaps { Credit, SharedMinute }
import ./protocol { Protocol, SunTable }
import ./protocol_file
import ./sessions { MissingSun }
import ./sun_times { sun_on }
import ./survey { Outing, Square, Survey }
import ./times { Span, Times }
import ./volunteers { FreeHours }

pub data Files { protocol: Text, sun: Text, weather: Text, outings: Text }

pub table Source | file_name: Str {
  protocol       | "protocol.json"
  sun            | "sun.csv"
  weather        | "weather.csv"
  outings        | "outings.csv"
}

pub data BadInput { source: Source, message: Text }

// free.csv isn't a Source, since callers match on those and may read them all to build an Atlas.
pub data BadFreeHours { message: Text }

pub data Atlas { clocks: Zone, squares: List<Square> }

data OutingRow { square: Text, observer: Text, start: Text, end: Text }
data FreeRow { square: Text, observer: Text, start: Text, end: Text }
data WeatherRow { square: Text, start: Text, end: Text }
data SunRow { square: Text, date: Date, sunrise: Text, sunset: Text }

OutingRow is csv.Csv
FreeRow is csv.Csv
WeatherRow is csv.Csv
SunRow is csv.Csv

// A row of sun times, weather or free hours whose square is left empty is for the whole atlas.
const everywhere: Str = ""

// A longer outing probably has a mistyped date, and could finish a square that nobody watched.
const longest_outing_hours = 24

spec fn last_a_day_at_most(outings: [Outing]) -> Bool {
  every outing in outings { outing.span.end - outing.span.start <= 24 * 60 }
}

pub fn Atlas.parse(files: Files) -> Atlas fails BadInput {
  // No one row can stand in for days of watching.
  claim if succeeds {
    every square in result.squares { last_a_day_at_most(square.outings) }
  }

  setup = protocol_file.parse(files.protocol) catch e { fail bad_input(:protocol, e.message) }

  reader = Reader { clocks: setup.clocks, squares: Set.of(setup.squares) }
  sun_tables = reader.sun_tables(files.sun) catch e { fail bad_input(:sun, e.message) }
  weather = reader.weather(files.weather) catch e { fail bad_input(:weather, e.message) }
  outings = reader.outings(files.outings) catch e { fail bad_input(:outings, e.message) }

  var squares = List<Square>(), surveys = Map<Text, Frozen<Survey>>()
  for name in setup.squares {
    owner = if sun_tables.has(name) { name[..] } else { everywhere }
    if not surveys.has(owner) {
      surveys[owner] = Frozen.of(survey_for(name, setup.rules, sun_tables.get(owner) else Map()))
    }

    squares.push(Square {
      name,
      survey: surveys.get(owner) else panic("it was just added"),
      outings: outings.get(name) else [],
      bad_weather: Times.of((weather.get(everywhere) else []) + (weather.get(name) else [])),
    })
  }

  Atlas { clocks: setup.clocks, squares }
}

// Reads the text of free.csv, which has the same columns as outings.csv.
pub fn Atlas.parse_free_hours(self, text: Str) -> List<FreeHours> fails BadFreeHours {
  reader = Reader { clocks: @clocks, squares: Set.of(@squares.map(square => copy square.name)) }
  reader.free_hours(text) catch e { fail BadFreeHours { message: e.message } }
}

fn bad_input(source: Source, message: Str) -> BadInput { BadInput { source, message } }

fn survey_for(square: Str, rules: Protocol, sun_table: SunTable) -> Survey {
  Survey(rules, sun_table) catch e {
    fail match e {
      MissingSun(missing) => bad_input(:sun, "the table for {square} has no row for {missing.date}")
      SharedMinute(found) => bad_input(
        :protocol,
        "in square {square}, the same minute would count {describe(found.earlier, rules)} and {describe(found.later, rules)}: shorten a window or change days_apart",
      )
    }
  }
}

fn describe(credit: Credit, rules: Protocol) -> Text {
  "on {credit.date} for \"{rules.targets[credit.target].name}\""
}

type Reader { clocks: Zone, squares: Set<Text> }

fn Reader.outings(self, text: Str) -> Map<Text, List<Outing>> {
  claim if succeeds {
    every _, listed in result { last_a_day_at_most(listed) }
  }

  var outings = Map<Text, List<Outing>>()
  each_row<OutingRow>(text, row => {
    @check_square(row.square)
    span = @span(row.start, row.end)
    if span.end - span.start > longest_outing_hours * 60 {
      fail BadRow {
        reason: "an outing can't last more than {longest_outing_hours} hours: check its dates, or enter a longer watch as several rows",
      }
    }

    outings.get_or_insert(row.square, []).push(Outing { observer: row.observer, span })
  })

  outings
}

fn Reader.free_hours(self, text: Str) -> List<FreeHours> {
  var free = List<FreeHours>()
  each_row<FreeRow>(text, row => {
    if row.square != everywhere { @check_square(row.square) }
    if row.observer.is_blank() { fail BadRow { reason: "the observer needs a name" } }
    free.push(FreeHours {
      square: if row.square == everywhere { none } else { row.square },
      observer: row.observer,
      span: @span(row.start, row.end),
    })
  })

  free
}

fn Reader.weather(self, text: Str) -> Map<Text, List<Span>> {
  var spans = Map<Text, List<Span>>()
  each_row<WeatherRow>(text, row => {
    if row.square != everywhere { @check_square(row.square) }
    spans.get_or_insert(row.square, []).push(@span(row.start, row.end))
  })

  spans
}

fn Reader.sun_tables(self, text: Str) -> Map<Text, SunTable> {
  var tables = Map<Text, SunTable>()
  each_row<SunRow>(text, row => {
    if row.square != everywhere { @check_square(row.square) }
    edit sun_table = tables.get_or_insert(row.square, Map())
    if sun_table.has(row.date) { fail BadRow { reason: "{row.date} is listed twice" } }
    sun_table[row.date] = sun_on(row.date, row.sunrise, row.sunset, @clocks)
  })

  tables
}

fn Reader.check_square(self, name: Str) {
  if not @squares.has(name) {
    fail BadRow { reason: "the protocol has no square \"{name}\"" }
  }
}

fn Reader.span(self, from: Str, to: Str) -> Span {
  (start, end) = (minute_in(from, @clocks), minute_in(to, @clocks))
  if end <= start { fail BadRow { reason: "the end must be after the start" } }
  Span { start, end }
}
