import tasks
import ./local_time
import ./outlook { Outlook }
import ./samples { clock, hours_of }
import ./survey { Outing }
import ./times { Span }
import ./world_files { Week }
import ./worlds { World, the_end }
import ./local_time

pub const protocol_text = """
  \{"time_zone": "UTC", "squares": ["A", "B"], "days_apart": 0,
   "seasons": \{"all": \{"first": "1970-01-01", "last": "1970-01-01"}},
   "windows": \{"day": \{"from": "sunrise", "to": "sunset"}},
   "targets": [\{"name": "any", "seasons": ["all"], "windows": ["day"], "minutes": 60}]}
  """

// Each argument has rows to add to its file.
pub fn files_with(sun: Str = "", weather: Str = "", outings: Str = "") -> Files {
  Files {
    protocol: protocol_text,
    sun: "square,date,sunrise,sunset\n,1970-01-01,06:00,18:00\n{sun}",
    weather: "square,start,end\n,1970-01-01 01:00,1970-01-01 02:00\n{weather}",
    outings: "square, observer, start, end\nA, Ann, 1970-01-01 05:00, 1970-01-01 08:00\n{outings}",
  }
}

pub fn refusal(files: Files) -> Text {
  _ = Atlas.parse(files) catch e { return "{e.source.file_name}: {e.message}" }
  "accepted"
}

test "each square gets its own outings and weather, and the whole atlas's weather" {
  squares = Atlas.parse(files_with(weather: "B,1970-01-01 03:00,1970-01-01 04:00\n,,\n")).squares
  expect squares[0].outings == [Outing { observer: "Ann", span: hours_of(0, 5, 8) }]
  expect squares[1].outings.is_empty()
  expect squares[0].bad_weather.spans == [hours_of(0, 1, 2)]
  expect squares[1].bad_weather.spans == [hours_of(0, 1, 2), hours_of(0, 3, 4)]
}

test "a square may have its own sun table, in which the sun sets after midnight" {
  squares = Atlas.parse(files_with(sun: "B,1970-01-01,03:00,01:00")).squares
  expect squares[0].survey.sessions[0].hours.spans == [hours_of(0, 6, 18)]
  expect squares[1].survey.sessions[0].hours.spans == [hours_of(0, 3, 25)]
}

fn moved(times: Times, minutes: Int) -> Times {
  Times.of(times.spans.map(span => Span { start: span.start + minutes, end: span.end + minutes }))
}

test "a clock change alters nothing but the times that are written" (seed: u32, week: Week) {
  world = World.from_seed(seed)
  atlas = Atlas.parse(week.files(world))
  (parsed, plain, start) = (atlas.squares[0], world.square(), week.start())

  expect parsed.bad_weather == moved(plain.bad_weather, start)
  expect parsed.outings.map(outing => (outing.span.start - start, outing.span.end - start))
    == world.outings.map(span => (Int(span.start), Int(span.end)))
  expect parsed.survey.sessions.size == plain.survey.sessions.size
  for at, session in plain.survey.sessions {
    (found, day) = (parsed.survey.sessions[at], session.date.day_number())
    expect found.date == week.date(day)
    expect found.target_hours == session.target_hours.map(hours => moved(hours, start))
    expect local_time.format_hours(found.hours, found.date, atlas.clocks)
      == session.hours.spans
        .map(span => "{week.reported(span.start, day)}-{week.reported(span.end, day)}")
        .join(", ")
  }

  expect parsed.progress(start + the_end).earned == plain.progress(the_end).earned
  expect Outlook.of(parsed, start + world.now).openings.map(one => (one.date, one.needs[0].minutes))
    == Outlook.of(plain, world.now).openings
      .map(one => (week.date(one.date.day_number()), one.needs[0].minutes))
}

test "each mistake is named, with its file and line" {
  expect refusal(files_with(outings: "C,Bo,1970-01-01 05:00,1970-01-01 06:00"))
    == `outings.csv: line 3: the protocol has no square "C"`
  expect refusal(files_with(outings: "A,Bo,1970-01-01 05:00,1970-01-01 05:00"))
    == "outings.csv: line 3: the end must be after the start"
  expect refusal(files_with(weather: ",soon,later"))
    == `weather.csv: line 3: "soon" isn't a time such as 2027-04-03 06:15`
  expect refusal(files_with(sun: ",1970-01-01,06:00,18:00"))
    == "sun.csv: line 3: 1970-01-01 is listed twice"
  expect refusal(files_with(sun: "B,1970-01-02,06:00,18:00"))
    == "sun.csv: the table for B has no row for 1970-01-01"
  expect refusal(Files { ..files_with(), weather: each("", ",1970-01-01 01:00,1970-01-01 02:00") })
    == `weather.csv: line 1: the header has no column "square"`
}

test "a shared minute is laid to the first square whose sun table has one" {
  // The atlas's own table has no sunset, and so no night.
  files = Files {
    ..files_with(),
    protocol: """
      \{"time_zone": "UTC", "squares": ["A", "C", "B"], "days_apart": 1,
       "seasons": \{"all": \{"first": "1970-01-01", "last": "1970-01-02"}},
       "windows": \{"day": \{"from": "sunrise", "to": "sunset"},
                   "night": \{"from": "sunset", "to": "sunset+720"}},
       "targets": [\{"name": "larks", "seasons": ["all"], "windows": ["day"], "minutes": 60},
                   \{"name": "owls", "seasons": ["all"], "windows": ["night"], "minutes": 60}]}
      """,
    sun: """
      square,date,sunrise,sunset
      ,1970-01-01,06:00,
      ,1970-01-02,06:00,
      B,1970-01-01,04:00,20:00
      B,1970-01-02,04:00,20:00
      C,1970-01-01,06:00,18:00
      C,1970-01-02,05:59,18:00
      """,
  }

  expect refusal(files)
    == `protocol.json: in square C, the same minute would count on 1970-01-01 for "owls" and on 1970-01-02 for "larks": shorten a window or change days_apart`
}

// The clocks change early on day 3, so some of the outings that start at these times run across it.
type Start = Int where 24 * 60 <= it <= 4 * 24 * 60
type AboutADay = Int where 22 * 60 <= it <= 26 * 60
type UpToTwoMonths = Int where 1 <= it <= 60 * 24 * 60

test "an outing is read in full if it lasts at most 24 hours, and is otherwise refused by its line" (
  seed: u32,
  week: Week,
  start: Start,
  about_a_day: AboutADay,
  any_length: UpToTwoMonths,
) {
  length = each(24 * 60, 24 * 60 + 1, Int(about_a_day), Int(any_length))
  var world = World.drawn(u64(seed))
  world.outings.push(Span { start, end: start + length })
  files = week.files(world)
  if length <= 24 * 60 {
    expect Atlas.parse(files).squares[0].outings.last()?.span
      == Span { start: week.start() + start, end: week.start() + start + length }
  } else {
    expect refusal(files).starts_with("outings.csv: line {1 + world.outings.size}: ")
  }
}

test "a damaged file is refused or assessed, and never crashes" (
  source: Source,
  position: u16,
  new_byte: Ascii?,
) {
  var files = files_with()
  edit text = match source {
    :protocol => files.protocol
    :sun => files.sun
    :weather => files.weather
    :outings => files.outings
  }

  at = Int(position) % text.size
  text = if new_byte is some(byte) {
    "{text[..at]}{Char(byte)}{text[at + 1..]}"
  } else {
    copy text[..at]
  }

  _ = tasks.isolated(limits: tasks.Limits { cpu: :total(10s) }, () => {
    parsed = Atlas.parse(files) catch _ { return 0 }
    parsed.squares.sum(square => Outlook.of(square, clock(0, 7)).reachable)
  })
}
