import ./atlas { Atlas, Files, files_with, protocol_text, refusal }
import ./samples { clock }

test "empty cells mean that the sun neither rises nor sets" {
  expect Atlas.parse(files_with(sun: "B,1970-01-01,,")).squares[1].survey.sessions.is_empty()
}

test "a sunset after midnight may be at a time that its own date's clocks skip or repeat" {
  (date, sunset) = each(("2027-03-28", "2027-03-29T00:30Z"), ("2027-10-31", "2027-11-01T01:30Z"))
  files = Files {
    ..files_with(),
    protocol: protocol_text.replace("UTC", "Europe/London").replace("1970-01-01", date),
    sun: "square,date,sunrise,sunset\n,{date},03:00,01:30\n",
  }

  atlas = Atlas.parse(files)
  expect atlas.squares[0].survey.sessions[0].hours.spans[0].end
    == local_time.parse(sunset, atlas.clocks)
}

fn only_sun(files: Files) -> Sun { Atlas.parse(files).squares[1].survey.sun_table.values()[0] }

test "the first sunset after the midnight sun is at the end of its date" {
  expect only_sun(files_with(sun: "B,1970-01-01,,00:37"))
    == Sun { sunrise: none, sunset: clock(1, 0, 37) }
}

test "a sunrise before midnight doesn't move that date's sunset to the next" {
  expect only_sun(files_with(sun: "B,1970-01-01,23:55,21:40"))
    == Sun { sunrise: clock(-1, 23, 55), sunset: clock(0, 21, 40) }
}

// Hours ahead of UTC in 1970.
table Place | time_zone: Str     | ahead: Int {
  greenwich | "UTC"              | 0
  new_york  | "America/New_York" | -5
  tokyo     | "Asia/Tokyo"       | 9
}

// The sun is highest between these times on the clock, even at the edge of a wide time zone. A row
// that has both times is refused for the first hour of them.
type Noon = Int where 9 * 60 <= it <= 16 * 60
type HalfDay = Int where 0 < it < 12 * 60

fn clock_text(minute: Int) -> Text {
  in_day = minute.floor_mod(24 * 60)
  "{(in_day / 60).zero_pad(2)}:{(in_day % 60).zero_pad(2)}"
}

test "a row gives the sunrise before its date's noon, and the sunset after it" (
  noon: Noon,
  half_day: HalfDay,
  place: Place,
  is_in_utc: Bool,
) {
  highest = noon - 60 * place.ahead
  sun = Sun {
    sunrise: if each(true, false) { highest - half_day } else { none },
    sunset: if each(true, false) { highest + half_day } else { none },
  }

  cells = [sun.sunrise, sun.sunset].map(event => match event {
    some(minute) if is_in_utc => "{clock_text(minute)}Z"
    some(minute) => clock_text(minute + 60 * place.ahead)
    none => ""
  })

  files = Files {
    ..files_with(sun: "B,1970-01-01,{cells.join(",")}"),
    protocol: protocol_text.replace("UTC", place.time_zone),
  }

  if noon < 10 * 60 and not cells.has("") {
    expect refusal(files).starts_with("sun.csv: line 3: halfway from sunrise to sunset")
  } else {
    expect only_sun(files) == sun
  }
}

type ClockTime = Int where 0 <= it < 24 * 60

test "any two times are accepted just if their daylight is centred from 10:00 to 16:00" (
  sunrise: ClockTime,
  any_sunset: ClockTime,
  place: Place,
  is_in_utc: Bool,
) {
  // All but the first put the middle at a limit or half a minute beyond, or else 12 hours from
  // that.
  sunset = each(Int(any_sunset), 1199 - sunrise, 1200 - sunrise, 1920 - sunrise, 1921 - sunrise)
  cells = [Int(sunrise), sunset].map(minute => {
    if is_in_utc { "{clock_text(minute - 60 * place.ahead)}Z" } else { clock_text(minute) }
  })

  verdict = refusal(Files {
    ..files_with(sun: ",{each("1969-12-01", "1970-01-02")},{cells.join(",")}"),
    protocol: protocol_text.replace("UTC", place.time_zone),
  })

  daylight = (sunset - sunrise).floor_mod(24 * 60)
  middle = TimeOfDay.from_ms_since_midnight(0).plus(1m * sunrise + 30s * daylight)
  if TimeOfDay.of(10, 0, 0) is some(earliest) and earliest <= middle <= earliest.plus(6h) {
    expect verdict == "accepted"
  } else {
    expect verdict.starts_with("sun.csv: line 3: halfway from sunrise to sunset")
  }
}

test "the middle of a day on which the clocks change goes by the clock" {
  (row, is_accepted) = each(
    ("2027-03-28,00:30,19:30", true),
    ("2027-03-28,00:30,19:29", false),
    ("2027-10-31,00:30,19:30", true),
    ("2027-10-31,00:30,19:29", false),
    ("2027-03-27,05:00,03:00", true),
    ("2027-03-27,05:00,03:01", false),
  )

  files = Files {
    ..files_with(sun: ",{row}"),
    protocol: protocol_text.replace("UTC", "Europe/London"),
  }

  expect (refusal(files) == "accepted") == is_accepted
}
