// Writes a generated world as an organizer in London would, in a week when the clocks change. The
// change is written out here, so that nothing depends on the library's time zones.

import time { Date }
import ./atlas { Files }
import ./protocol { Edge, SunEvent }
import ./samples { clock, date_of }
import ./times { Span }
import ./worlds { World }

// The clocks change at 01:00 UTC on the world's day 3. `before` and `after` are hours ahead of UTC.
pub table Week | month: Int | day: Int | before: Int | after: Int {
  forward      | 3          | 25       | 0           | 1
  back         | 10         | 28       | 1           | 0
}

const change = clock(3, 1)

pub fn Week.date(self, day: Int) -> Date {
  date_of(Date { year: 2027, month: @month, day: @day }.day_number() + day)
}

// The library's number for the world's minute 0.
pub fn Week.start(self) -> Int { clock(@date(0).day_number(), 0) }

fn Week.hours_ahead(self, minute: Int) -> Int {
  if minute < change { @before } else { @after }
}

fn Week.is_repeated(self, minute: Int) -> Bool {
  self == :back and change - 60 <= minute < change + 60
}

// Returns the day and the time that the clocks show.
fn Week.shown(self, minute: Int) -> (Int, Text) {
  local = minute + 60 * @hours_ahead(minute)
  in_day = local.floor_mod(1440)
  (local.floor_div(1440), "{(in_day / 60).zero_pad(2)}:{(in_day % 60).zero_pad(2)}")
}

fn Week.time_cell(self, minute: Int) -> Text {
  offset = if @is_repeated(minute) { "+0{@hours_ahead(minute)}:00" } else { "" }
  "{@shown(minute).1}{offset}"
}

fn Week.span_cells(self, span: Span) -> Text {
  [span.start, span.end].map(minute => "{@date(@shown(minute).0)} {@time_cell(minute)}").join(",")
}

// Returns what a report should print for a minute that belongs to this day.
pub fn Week.reported(self, minute: Int, day: Int) -> Text {
  var (shown_day, text) = @shown(minute)
  if @is_repeated(minute) {
    text += if minute < change { "(BST)" } else { "(GMT)" }
  }

  if shown_day > day { text += "(+{shown_day - day}d)" }
  if shown_day < day { text += "(-{day - shown_day}d)" }
  text
}

fn edge_text(edge: Edge) -> Text {
  "\"{edge.event.name}{if edge.offset < 0 { "-" } else { "+" }}{edge.offset.abs()}\""
}

fn Week.protocol(self, world: World) -> Text {
  var seasons = List<Text>(), windows = List<Text>(), targets = List<Text>()
  for target in world.rules.targets {
    var season_names = List<Text>(), window_names = List<Text>()
    for season in target.seasons {
      name = "\"s{seasons.size}\""
      (first, last) = (@date(season.first.day_number()), @date(season.last.day_number()))
      seasons.push("{name}: \{\"first\": \"{first}\", \"last\": \"{last}\"}")
      season_names.push(name)
    }

    for window in target.windows {
      name = "\"w{windows.size}\""
      windows.push("{name}: \{\"from\": {edge_text(window.from)}, \"to\": {edge_text(window.to)}}")
      window_names.push(name)
    }

    targets.push("""
      \{"name": "{target.name}", "minutes": {target.minutes},
       "shortest_visit": {target.shortest_visit},
       "seasons": [{season_names.join(",")}], "windows": [{window_names.join(",")}]}
      """)
  }

  """
    \{"time_zone": "Europe/London", "squares": ["A1"], "days_apart": {world.rules.days_apart},
     "seasons": \{{seasons.join(",")}}, "windows": \{{windows.join(",")}},
     "targets": [{targets.join(",")}]}
    """
}

pub fn Week.files(self, world: World) -> Files {
  var files = Files {
    protocol: @protocol(world),
    sun: "square,date,sunrise,sunset\n",
    weather: "square,start,end\n",
    outings: "square,observer,start,end\n",
  }

  for day in 0..world.suns.size {
    cells = SunEvent.all.map(event => {
      world.time_of(day, Edge { event }).map(minute => @time_cell(minute)) else ""
    })

    files.sun += ",{@date(day)},{cells.join(",")}\n"
  }

  // Every other storm is over the whole atlas.
  for at, storm in world.storms {
    files.weather += "{if at % 2 == 0 { "A1" } else { "" }},{@span_cells(storm)}\n"
  }

  for outing in world.outings { files.outings += "A1,Ann,{@span_cells(outing)}\n" }
  files
}
