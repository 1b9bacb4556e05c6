// Works out which instants a date's sunrise and sunset mean, from their times on the clock.

import time { Date, TimeOfDay }
import zone { LocalTime, Zone }
import ./csv_rows { BadRow, minute_in }
import ./local_time
import ./protocol { Sun, SunMinute }
import ./times { Minute }

// The hours of the clock between which a date's daylight has to be centred.
const earliest_midday = 10
const latest_midday = 16

// A row is for the daylight around its date's noon. Far north, that may begin the evening before,
// or end after midnight. So a sunrise is within 12 hours of 06:00, and a sunset follows its
// sunrise.
pub fn sun_on(date: Date, rises: Str, sets: Str, clocks: Zone) -> Sun fails BadRow {
  morning = LocalTime { date: date, time: TimeOfDay { hour: 6, minute: 0, second: 0, ms: 0 } }
  evening_before = morning.plus(-12h) else fail out_of_range()
  sunrise = sun_time(date, rises, evening_before, clocks)
  risen = sunrise.map(minute => local_time.shown_at(minute, clocks)) else morning
  sunset = sun_time(date, sets, risen, clocks)
  if sunrise is some(first) and sunset is some(last) { check_midday(date, first, last, clocks) }
  Sun { sunrise, sunset }
}

// Any two times make some day, so a slip shows only in where its middle falls.
fn check_midday(date: Date, sunrise: Minute, sunset: Minute, clocks: Zone) {
  // This is left doubled, since the middle may be on a half minute.
  twice =
    local_time.minutes_into(date, sunrise, clocks) + local_time.minutes_into(date, sunset, clocks)
  if not (2 * 60 * earliest_midday <= twice <= 2 * 60 * latest_midday) {
    fail BadRow {
      reason: "halfway from sunrise to sunset must be from {earliest_midday}:00 to {latest_midday}:00: check that they're on a 24-hour clock, and not swapped",
    }
  }
}

// Returns the first time from `from` on that the cell could mean. Its date is settled before it's
// read, since the clocks may skip it on the row's date and not on the right one.
fn sun_time(row_date: Date, cell: Str, from: LocalTime, clocks: Zone) -> SunMinute? {
  if cell.is_empty() { return none }
  days = local_time.days_to_follow("{row_date} {cell}", from, clocks)
  date = row_date.plus_days(days) else fail out_of_range()
  SunMinute(minute_in("{date} {cell}", clocks))
}

fn out_of_range() -> BadRow {
  BadRow { reason: "its day reaches outside the years 0 to 9999" }
}
