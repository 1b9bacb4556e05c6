// A small world for tests, in which days are numbered from 0 and the sun is up from 06:00 to 18:00.

import time { Date }
import ./protocol { Edge, Protocol, Season, Sun, SunTable, Target, Window }
import ./survey { Outing, Square, Survey }
import ./times { Span, Times }
import ./trips { Trip }
import ./volunteers { Availability }

// 05:00 to 08:00
pub const dawn = Window {
  from: Edge { event: :sunrise, offset: -60 },
  to: Edge { event: :sunrise, offset: 120 },
}

// 17:00 to 19:00
pub const dusk = Window {
  from: Edge { event: :sunset, offset: -60 },
  to: Edge { event: :sunset, offset: 60 },
}

// 19:00 to 07:00, so it has the first two hours of the next date's dawn.
pub const night = Window {
  from: Edge { event: :sunset, offset: 60 },
  to: Edge { event: :sunset, offset: 780 },
}

pub const daylight = Window { from: Edge { event: :sunrise }, to: Edge { event: :sunset } }

pub fn date_of(day: Int) -> Date { Date.from_day_number(day) }

pub fn clock(day: Int, hour: Int, minute: Int = 0) -> Int { (day * 24 + hour) * 60 + minute }

pub fn hours_of(day: Int, from: Int, to: Int) -> Span {
  Span { start: clock(day, from), end: clock(day, to) }
}

pub fn steady_sun(days: Int) -> SunTable {
  var table = Map<Date, Sun>()
  for day in 0..days {
    table[date_of(day)] = Sun { sunrise: clock(day, 6), sunset: clock(day, 18) }
  }

  table
}

pub fn target_of(
  window: Window,
  first: Int,
  last: Int,
  minutes: Int = 60,
  shortest_visit: Int = 1,
) -> Target {
  seasons: List<Season> = [Season { first: date_of(first), last: date_of(last) }]
  Target { name: "", seasons, windows: [window], minutes, shortest_visit }
}

pub fn out(observer: Str, day: Int, from: Int, to: Int) -> Outing {
  Outing { observer, span: hours_of(day, from, to) }
}

pub fn trip_on(observer: Str, day: Int, from: Int, to: Int, square: Size = 0) -> Trip {
  Trip { square, observer, span: hours_of(day, from, to) }
}

pub fn can_go(observer: Str, day: Int, from: Int, to: Int, square: Size = 0) -> Availability {
  Availability { square, observer, span: hours_of(day, from, to) }
}

// The weather is always fair.
pub fn square_of(targets: [Target], days_apart: Size, outings: [Outing] = []) -> Square {
  survey = Survey(Protocol { targets, days_apart }, steady_sun(20))
  Square { name: "A", survey: Frozen.of(survey), outings, bad_weather: Times.of([]) }
}
