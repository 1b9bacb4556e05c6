// Converts between Minutes and what the atlas's clocks show.

import time { Date }
import zone { LocalTime, Zone }
import ./times { Minute, Times }

pub table Unreadable | message: Str {
  malformed          | "isn't a time such as 2027-04-03 06:15"
  seconds            | "isn't a whole minute"
  ambiguous          | "happens twice, as the clocks go back: add its offset, such as +01:00"
  skipped            | "never happens, as the clocks go forward"
}

// Reads a date and a time, which is local unless it has an offset.
pub fn parse(text: Str, clocks: Zone) -> Minute {
  // A date alone could mean either end of its day.
  if not text.contains(":") { fail Unreadable.malformed }
  parsed = zone.parse_iso8601(text) else fail Unreadable.malformed
  moment = match parsed.moment_in(clocks) {
    :unique(only) => only
    :ambiguous(_, _) => fail Unreadable.ambiguous
    :skipped(_, _) => fail Unreadable.skipped
  }

  if moment.ms() % 60_000 != 0 { fail Unreadable.seconds }
  minute_of(moment)
}

// Counts the days to add to a time's date, so that the clocks show it in the 24 hours that begin at
// `from`. It's 0 for a text that isn't a time, which is for `parse` to refuse.
pub fn days_to_follow(text: Str, from: LocalTime, clocks: Zone) -> Int {
  parsed = zone.parse_iso8601(text) else return 0
  shown = if parsed.moment() is some(moment) {
    clocks.to_local(moment)
  } else {
    parsed.local_time()
  }

  time.days_between(shown.date, from.date) + if shown.time < from.time { 1 } else { 0 }
}

pub fn minute_of(moment: Moment) -> Minute { moment.ms().floor_div(60_000) }

pub fn shown_at(minute: Minute, clocks: Zone) -> LocalTime {
  clocks.to_local(Moment.from_seconds(minute * 60))
}

pub fn date_of(minute: Minute, clocks: Zone) -> Date { shown_at(minute, clocks).date }

// Counts from the start of `date` to the time that the clocks show, as if they never changed.
pub fn minutes_into(date: Date, minute: Minute, clocks: Zone) -> Int {
  shown = shown_at(minute, clocks)
  (time.days_between(date, shown.date) * 24 + shown.time.hour) * 60 + shown.time.minute
}

// Writes hours that belong to `date`, as in "05:10-06:00, 23:30-00:15(+1d)".
pub fn format_hours(hours: Times, date: Date, clocks: Zone) -> Text {
  hours.spans
    .map(span => "{format_time(span.start, date, clocks)}-{format_time(span.end, date, clocks)}")
    .join(", ")
}

fn format_time(minute: Minute, date: Date, clocks: Zone) -> Text {
  moment = Moment.from_seconds(minute * 60)
  local = clocks.to_local(moment)
  var text = "{local.time.hour.zero_pad(2)}:{local.time.minute.zero_pad(2)}"
  if clocks.to_moment(local) is :ambiguous(_, _) { text += clocks.format("(%Z)", moment) }
  days = time.days_between(date, local.date)
  if days > 0 { text += "(+{days}d)" } else if days < 0 { text += "({days}d)" }
  text
}
