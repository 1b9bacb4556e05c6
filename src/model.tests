// A slow, plain model of the rules, for generated squares. It works hour by hour, tries every
// combination, and calls nothing of the library's. Only `World.square` does, to describe the same
// square to it.

import ./protocol { Protocol }
import ./samples { dawn, daylight, dusk, steady_sun, target_of }
import ./survey { Outing, Square, Survey }
import ./times { Span, Times }

const day_count = 4

pub type Day = Int where 0 <= it < day_count
pub type Hours = Int where 1 <= it <= 4
pub type HourOfDay = Int where 0 <= it < 24

pub table Light | from: Int | to: Int {
  dawn          | 5         | 8
  dusk          | 17        | 19
  daylight      | 6         | 18
}

pub data Need { light: Light, days: (Day, Day), hours: Hours, is_one_visit: Bool }

// A stretch begins near a window, so that most of them matter.
pub data Stretch { day: Day, near: Light, shift: Hours, hours: Hours, is_overnight: Bool }

pub type Needs = List<Need> where 1 <= it.size <= 4

pub data World { needs: Needs, days_apart: Day, outings: List<Stretch>, storm: Stretch? }

// One chance to visit, in hours since the survey began.
pub data Slot { day: Int, from: Int, to: Int }

fn Stretch.from(self) -> Int { @day * 24 + @near.from + @shift - 3 }

fn Stretch.to(self) -> Int {
  @from() + @hours + if @is_overnight { 12 } else { 0 }
}

fn Stretch.has(self, hour: Int) -> Bool { @from() <= hour < @to() }
fn Stretch.span(self) -> Span { Span { start: @from() * 60, end: @to() * 60 } }

pub fn World.square(self) -> Square {
  targets = @needs.map(need => {
    window = match need.light {
      :dawn => dawn
      :dusk => dusk
      :daylight => daylight
    }

    (a, b) = need.days
    target_of(
      window,
      min(a, b),
      max(a, b),
      need.hours * 60,
      if need.is_one_visit { need.hours * 60 } else { 1 },
    )
  })

  Square {
    name: "",
    survey: Frozen.of(Survey(Protocol { targets, days_apart: @days_apart }, steady_sun(day_count))),
    outings: @outings.map(stretch => Outing { observer: "", span: stretch.span() }),
    bad_weather: if @storm is some(storm) { Times.of([storm.span()]) } else { Times.of([]) },
  }
}

fn Need.accepts(self, hour: Int) -> Bool {
  (a, b) = @days
  min(a, b) <= hour / 24 <= max(a, b) and @light.from <= hour % 24 < @light.to
}

// Lists each unbroken run of hours that some need accepts.
pub fn World.slots(self) -> List<Slot> {
  var slots = List<Slot>(), from = 0
  for hour in 0..day_count * 24 {
    if @needs.any(need => need.accepts(hour)) { continue }
    if from < hour { slots.push(Slot { day: from / 24, from, to: hour }) }
    from = hour + 1
  }

  slots
}

// Lists every set of slots that are far enough apart.
pub fn World.combinations(self) -> List<List<Slot>> {
  var all: List<List<Slot>> = [[]]
  for slot in @slots() {
    allowed = all.filter(picked => picked.all(other => slot.day - other.day >= @days_apart))
    all.append(allowed.map(picked => picked + [slot]))
  }

  all
}

pub fn World.was_watched(self, hour: Int, now: Int) -> Bool {
  hour < now and @outings.any(outing => outing.has(hour))
}

// Returns the needs that these slots meet, and the minutes that they earn.
pub fn World.score(self, picked: [Slot], is_watched: fn(Int) -> Bool) -> (Int, Int) {
  var met = 0, minutes = 0
  for need in @needs {
    var total = 0
    for slot in picked {
      var hours = 0
      for hour in slot.from..slot.to {
        is_stormy = @storm is some(storm) and storm.has(hour)
        if need.accepts(hour) and is_watched(hour) and not is_stormy { hours += 1 }
      }

      if hours >= need.hours or not need.is_one_visit { total += hours }
    }

    if total >= need.hours { met += 1 }
    minutes += 60 * min(total, need.hours)
  }

  (met, minutes)
}
