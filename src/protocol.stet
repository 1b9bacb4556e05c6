// What the atlas asks of every square, and which hours of a date that makes valid.

import time { Date }
import ./times { Times, first_minute, last_minute }

const minutes_per_day = 24 * 60

pub type SunEvent = sunrise | sunset
pub type Offset = Int where -minutes_per_day <= it <= minutes_per_day

// A Minute that's still one after any Offset is added.
pub type SunMinute = Int where first_minute + minutes_per_day <= it <= last_minute - minutes_per_day

// Near the poles, a date may have no sunrise or no sunset.
pub data Sun { sunrise: SunMinute?, sunset: SunMinute? }
pub type SunTable = Map<Date, Sun>

// One end of a window, such as 30 minutes before sunrise.
pub data Edge { event: SunEvent, offset: Offset = 0 }
pub data Window { from: Edge, to: Edge }

// Both dates are in the season.
pub data Season { first: Date, last: Date } where first <= last, "ends before it begins"

pub type Length = Int where it >= 1, "must be at least 1"

// A square has to be watched for `minutes` in all, in any of these windows and seasons. A visit
// with less than `shortest_visit` valid minutes earns nothing toward it.
pub data Target {
  name: Text,
  seasons: List<Season>,
  windows: List<Window>,
  minutes: Length,
  shortest_visit: Length = 1,
}

pub data Protocol { targets: List<Target>, days_apart: Size }

fn Sun.time_of(self, event: SunEvent) -> SunMinute? {
  // The code and its claims both call this, so they'd agree on a slip in it.
  claim result == if event == :sunrise { @sunrise } else { @sunset }

  match event {
    :sunrise => @sunrise
    :sunset => @sunset
  }
}

pub spec fn Window.is_open(self, sun: Sun, minute: Int) -> Bool {
  sun.time_of(@from.event) is some(opens)
    and sun.time_of(@to.event) is some(closes)
    and opens + @from.offset <= minute < closes + @to.offset
}

fn Window.hours(self, sun: Sun) -> Times {
  claim every minute: Int { result.has(minute) == @is_open(sun, minute) }

  opens = sun.time_of(@from.event) else return Times.of([])
  closes = sun.time_of(@to.event) else return Times.of([])
  Times.between(opens + @from.offset, closes + @to.offset)
}

pub spec fn Target.is_in_season(self, date: Date) -> Bool {
  any season in @seasons { season.first <= date <= season.last }
}

pub spec fn Target.accepts(self, date: Date, sun: Sun, minute: Int) -> Bool {
  @is_in_season(date) and any window in @windows { window.is_open(sun, minute) }
}

// Returns the hours of this date in which watching counts toward the target.
pub fn Target.hours(self, date: Date, sun: Sun) -> Times {
  claim every minute: Int { result.has(minute) == @accepts(date, sun, minute) }

  var hours = Times.of([])
  if not @seasons.any(season => season.first <= date <= season.last) { return hours }
  for at, window in @windows {
    invariant every minute: Int {
      hours.has(minute) == any done in @windows[..at] { done.is_open(sun, minute) }
    }

    hours = hours.union(window.hours(sun))
  }

  hours
}

pub spec fn Protocol.is_in_season(self, date: Date) -> Bool {
  any target in @targets { target.is_in_season(date) }
}

// Lists each date that's in some target's season, in order.
pub fn Protocol.dates(self) -> List<Date> {
  claim every date: Date { result.has(date) == @is_in_season(date) }
  claim every later in 0..result.size {
    every earlier in 0..later { result[earlier] < result[later] }
  }

  var dates = Set<Date>()
  for at, target in @targets {
    invariant every date: Date {
      dates.has(date) == any done in @targets[..at] { done.is_in_season(date) }
    }

    dates.extend(target.dates())
  }

  dates.keys().sorted()
}

fn Target.dates(self) -> List<Date> {
  claim every date: Date { result.has(date) == @is_in_season(date) }

  @seasons.flat_map(season => season.dates())
}

fn Season.dates(self) -> List<Date> {
  claim every date: Date { result.has(date) == (@first <= date <= @last) }

  @first.through(@last)
}
