// Builds an atlas's squares from the text of the organizer's four files, and reads free.csv.

import zone { Zone }
import ./overlaps { Credit, SharedMinute }
import ./protocol { Protocol, SunTable }
import ./protocol_file
import ./sessions { MissingSun }
import ./sheets { Reader, Scope, last_a_day_at_most }
import ./survey { Square, Survey }
import ./times { Times }
import ./volunteers { FreeHours }

pub data Files { protocol: Text, sun: Text, weather: Text, outings: Text }

pub table Source | file_name: Str {
  protocol       | "protocol.json"
  sun            | "sun.csv"
  weather        | "weather.csv"
  outings        | "outings.csv"
}

pub data BadInput { source: Source, message: Text }

// free.csv isn't a Source, since callers match on those and may read them all to build an Atlas.
pub data BadFreeHours { message: Text }

pub data Atlas { clocks: Zone, squares: List<Square> }

pub fn Atlas.parse(files: Files) -> Atlas fails BadInput {
  // No one row can stand in for days of watching.
  claim if succeeds {
    every square in result.squares { last_a_day_at_most(square.outings) }
  }

  setup = protocol_file.parse(files.protocol) catch e { fail bad_input(:protocol, e.message) }

  reader = Reader { clocks: setup.clocks, squares: Set.of(setup.squares) }
  sun_tables = reader.sun_tables(files.sun) catch e { fail bad_input(:sun, e.message) }
  weather = reader.weather(files.weather) catch e { fail bad_input(:weather, e.message) }
  outings = reader.outings(files.outings) catch e { fail bad_input(:outings, e.message) }

  var squares = List<Square>(), surveys = Map<Scope, Frozen<Survey>>()
  for name in setup.squares {
    owner: Scope = if sun_tables.has(name) { name } else { none }
    if not surveys.has(owner) {
      surveys[owner] = Frozen.of(survey_for(name, setup.rules, sun_tables.get(owner) else Map()))
    }

    squares.push(Square {
      name,
      survey: surveys.get(owner) else panic("it was just added"),
      outings: outings.get(name) else [],
      bad_weather: Times.of((weather.get(none) else []) + (weather.get(name) else [])),
    })
  }

  Atlas { clocks: setup.clocks, squares }
}

// Reads the text of free.csv, which has the same columns as outings.csv.
pub fn Atlas.parse_free_hours(self, text: Str) -> List<FreeHours> fails BadFreeHours {
  reader = Reader { clocks: @clocks, squares: Set.of(@squares.map(square => copy square.name)) }
  reader.free_hours(text) catch e { fail BadFreeHours { message: e.message } }
}

fn bad_input(source: Source, message: Str) -> BadInput { BadInput { source, message } }

fn survey_for(square: Str, rules: Protocol, sun_table: SunTable) -> Survey {
  Survey(rules, sun_table) catch e {
    fail match e {
      MissingSun(missing) => bad_input(:sun, "the table for {square} has no row for {missing.date}")
      SharedMinute(found) => bad_input(
        :protocol,
        "in square {square}, the same minute would count {describe(found.earlier, rules)} and {describe(found.later, rules)}: shorten a window or change days_apart",
      )
    }
  }
}

fn describe(credit: Credit, rules: Protocol) -> Text {
  "on {credit.date} for \"{rules.targets[credit.target].name}\""
}
