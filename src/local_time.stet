// Converts between Minutes and what the atlas's clocks show.

import time { Date }
import zone { Zone }
import ./times { Minute, Times }

pub table Unreadable | message: Str {
  malformed          | "isn't a time such as 2027-04-03 06:15"
  seconds            | "isn't a whole minute"
  ambiguous          | "happens twice, as the clocks go back: add its offset, such as +01:00"
  skipped            | "never happens, as the clocks go forward"
}

// Reads a date and a time, which is local unless it has an offset.
pub fn parse(text: Str, clocks: Zone) -> Minute {
  // A date alone could mean either end of its day.
  if not text.contains(":") { fail Unreadable.malformed }
  parsed = zone.parse_iso8601(text) else fail Unreadable.malformed
  moment = match parsed.moment_in(clocks) {
    :unique(only) => only
    :ambiguous(_, _) => fail Unreadable.ambiguous
    :skipped(_, _) => fail Unreadable.skipped
  }

  if moment.ms() % 60_000 != 0 { fail Unreadable.seconds }
  minute_of(moment)
}

// Says whether a time is before `minute`. If the clocks skip or repeat it, this goes by what they
// show. It's false for a text that isn't a time.
pub fn is_before(text: Str, minute: Minute, clocks: Zone) -> Bool {
  parsed = zone.parse_iso8601(text) else return false
  moment = Moment.from_seconds(minute * 60)
  if parsed.moment_in(clocks) is :unique(only) { return only < moment }
  (shown, other) = (parsed.local_time(), clocks.to_local(moment))
  shown.date.at(shown.time) < other.date.at(other.time)
}

pub fn minute_of(moment: Moment) -> Minute { moment.ms().floor_div(60_000) }

pub fn date_of(minute: Minute, clocks: Zone) -> Date {
  clocks.to_local(Moment.from_seconds(minute * 60)).date
}

// Writes hours that belong to `date`, as in "05:10-06:00, 23:30-00:15(+1d)".
pub fn format_hours(hours: Times, date: Date, clocks: Zone) -> Text {
  hours.spans
    .map(span => "{format_time(span.start, date, clocks)}-{format_time(span.end, date, clocks)}")
    .join(", ")
}

fn format_time(minute: Minute, date: Date, clocks: Zone) -> Text {
  moment = Moment.from_seconds(minute * 60)
  local = clocks.to_local(moment)
  var text = "{local.time.hour.zero_pad(2)}:{local.time.minute.zero_pad(2)}"
  if clocks.to_moment(local) is :ambiguous(_, _) { text += clocks.format("(%Z)", moment) }
  days = time.days_between(date, local.date)
  if days > 0 { text += "(+{days}d)" } else if days < 0 { text += "({days}d)" }
  text
}
