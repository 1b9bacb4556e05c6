// Generated squares. Most times fall on a half hour or a minute to either side of one, so that
// windows, outings and storms often just touch, just overlap or just miss.
//
// They're drawn from a seed, so that they're busy enough for visits to compete. model.tests checks
// that the hard cases keep coming up.

import random { Rng }
import ./overlaps { SharedMinute }
import ./protocol { Edge, Protocol, Season, Sun, SunEvent, SunTable, Target, Window }
import ./samples { clock, date_of }
import ./survey { Outing, Square, Survey }
import ./times { Span, Times }

pub const day_count = 6

// The hours of a date's sunrise and sunset.
table Sky      | rises: Int? | sets: Int? {
  equinox      | 6           | 18
  spring       | 5           | 19
  summer       | 3           | 23
  winter       | 11          | 13
  late_sunset  | 2           | 24
  later_sunset | 3           | 25
  no_sunset    | 2           | none
  no_sunrise   | none        | 22
}

// `night` runs past midnight, and `small_hours` and `vigil` may begin on the date before.
table Light   | opens: SunEvent | from: Int | closes: SunEvent | to: Int {
  dawn        | :sunrise        | -60       | :sunrise         | 120
  dusk        | :sunset         | -60       | :sunset          | 60
  daylight    | :sunrise        | 0         | :sunset          | 0
  morning     | :sunrise        | 120       | :sunrise         | 240
  night       | :sunset         | 60        | :sunset          | 480
  small_hours | :sunrise        | -420      | :sunrise         | -60
  vigil       | :sunrise        | -1380     | :sunrise         | 0
}

// `suns` has an item for each day.
pub data World {
  rules: Protocol,
  suns: List<Sun>,
  outings: List<Span>,
  storms: List<Span>,
  now: Int,
}

// A time after everything else.
pub const the_end = clock(day_count + 3, 0)

// Each seed gives a batch of worlds, and the test that calls this runs once for each.
pub fn World.from_seed(seed: u32) -> World { World.drawn(u64(seed) * 16 + u64(each(0..16))) }

// A protocol that's refused draws its days apart again. It keeps its windows, since those that
// overlap make the hardest cases.
pub fn World.drawn(seed: u64) -> World {
  var rng = random.new(seed)
  var world = draw_world(edit rng)
  while refusal(world.rules, world.sun_table()) is not none {
    world.rules.days_apart = rng.below(4)
  }

  world
}

// The same as `from_seed`, but its protocol may be one that's refused.
pub fn World.unfiltered(seed: u32) -> World {
  var rng = random.new(u64(seed) * 16 + u64(each(0..16)))
  draw_world(edit rng)
}

fn draw_world(edit rng: Rng) -> World {
  targets = List.filled_by(1 + rng.below(4), at => draw_target(edit rng, "T{at}"))
  usual = Sky.all[rng.below(Sky.all.size - 2)]
  var world = World {
    rules: Protocol { targets, days_apart: rng.below(4) },
    suns: List.filled_by(day_count, day => draw_sun(edit rng, day, usual)),
    outings: [],
    storms: [],
    now: 0,
  }

  for _ in 0..rng.below(16) { world.outings.push(world.draw_span(edit rng)) }
  for _ in 0..rng.below(5) { world.storms.push(world.draw_span(edit rng)) }

  // It's often the middle of an outing, and more often early in the survey than late.
  spans = world.outings + [world.draw_span(edit rng), world.draw_span(edit rng)]
  span = spans[rng.below(spans.size)]
  world.now = min(span.start + draw_length(edit rng, 4), world.draw_span(edit rng).start)
  world
}

fn draw_nudge(edit rng: Rng) -> Int { [-1, 0, 0, 0, 1][rng.below(5)] }

fn draw_length(edit rng: Rng, half_hours: Int) -> Int {
  30 * (1 + rng.below(half_hours)) + draw_nudge(edit rng)
}

fn draw_sun(edit rng: Rng, day: Int, usual: Sky) -> Sun {
  sky = if rng.below(3) == 0 { Sky.all[rng.below(Sky.all.size)] } else { usual }
  Sun {
    sunrise: if sky.rises is some(hour) { clock(day, hour, draw_nudge(edit rng)) } else { none },
    sunset: if sky.sets is some(hour) { clock(day, hour, draw_nudge(edit rng)) } else { none },
  }
}

fn draw_season(edit rng: Rng) -> Season {
  (a, b) = (rng.below(day_count), rng.below(day_count))
  Season { first: date_of(min(a, b)), last: date_of(max(a, b)) }
}

// About half of the windows are a dawn or a dusk.
fn draw_window(edit rng: Rng) -> Window {
  kinds = if rng.below(3) == 0 { 2 } else { Light.all.size }
  light = Light.all[rng.below(kinds)]
  Window {
    from: Edge { event: light.opens, offset: light.from + draw_nudge(edit rng) },
    to: Edge { event: light.closes, offset: light.to },
  }
}

fn draw_target(edit rng: Rng, name: Str) -> Target {
  minutes = draw_length(edit rng, 12)
  Target {
    name,
    seasons: List.filled_by(1 + rng.below(2), _ => draw_season(edit rng)),
    windows: List.filled_by(1 + rng.below(2), _ => draw_window(edit rng)),
    minutes,
    shortest_visit: [1, 1, minutes, draw_length(edit rng, 2), draw_length(edit rng, 4)][rng.below(
      5
    )],
  }
}

// A span begins near the start of some target's window, so that most of them matter.
pub fn World.draw_span(self, edit rng: Rng) -> Span {
  day = rng.below(day_count)
  windows = @rules.targets.flat_map(target => target.windows)
  opens = @time_of(day, windows[rng.below(windows.size)].from) else clock(day, 12)
  start = opens - 90 + draw_length(edit rng, 7)
  Span { start, end: start + draw_length(edit rng, 7) + if rng.below(8) == 0 { 720 } else { 0 } }
}

pub fn World.time_of(self, day: Int, edge: Edge) -> Int? {
  sun = @suns[day]
  (try if edge.event == :sunrise { sun.sunrise } else { sun.sunset }) + edge.offset
}

pub fn World.sun_table(self) -> SunTable {
  var sun_table: SunTable = Map()
  for day, sun in @suns { sun_table[date_of(day)] = sun }
  sun_table
}

pub fn refusal(rules: Protocol, sun_table: SunTable) -> SharedMinute? {
  _ = Survey(rules, sun_table) catch SharedMinute(found) { return found }
  none
}

pub fn World.square(self) -> Square {
  Square {
    name: "A1",
    survey: Frozen.of(Survey(@rules, @sun_table())),
    outings: @outings.map(span => Outing { observer: "Ann", span }),
    bad_weather: Times.of(@storms),
  }
}
