import tzdata

fn london() -> Zone { tzdata.load("Europe/London") else panic("that's a zone") }

test "a night on which the clocks change has its real length" {
  expect parse("2027-03-28 03:00", london()) - parse("2027-03-28 00:00", london()) == 120
}

test "a time that doesn't name one minute is refused" {
  expect parse("2027-03-28 01:30", london()) fails :skipped
  expect parse("2027-10-31 01:30", london()) fails :ambiguous
  expect parse("2027-04-03 06:15:30", london()) fails :seconds
  expect parse(each("", "2027-04-03", "06:15", "2027-02-30 06:15"), london()) fails :malformed
}

test "the first and last dates can be read in any zone" {
  expect parse("0000-01-01 00:00+23:00", london()) < parse("9999-12-31 23:59-23:00", london())
}

test "a time on another date, or in a repeated hour, says so" {
  night =
    Times.between(parse("2027-10-30 23:05", london()), parse("2027-10-31 01:30+01:00", london()))
  date = date_of(night.spans[0].start, london())
  expect format_hours(night, date, london()) == "23:05-01:30(BST)(+1d)"
}
