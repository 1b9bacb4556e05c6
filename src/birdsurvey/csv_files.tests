// Which rows of the CSV files are refused, and which are read.

import server/scenarios { CommandResult, remove_file, run_command, write_file }
import ./main {
  every_command, every_report, expect_refusal, expect_report, free_csv, in_may, outings_csv,
  run_dated, set_extra_outings, set_free, sun_csv, usual_now, weather_csv, with_example,
}

test "a byte order mark, CRLF and the order of the columns make no difference" with scenarios {
  with_example(() => {
    usual = every_command.map(command => run_dated("{command} example"))
    rows = outings_csv.utf8_lossy().lines().map(row => row.split(',').list().reversed().join(","))
    write_file("example/outings.csv", "\u{feff}{rows.join("\r\n")}\r\n")
    expect rows[0] == "end,start,observer,square"
    expect every_command.map(command => run_dated("{command} example")) == usual
  })
}

const too_long = CommandResult {
  exit_code: 1,
  stderr: "birdsurvey: outings.csv: line 16: an outing can't last more than 24 hours: check its dates, or enter a longer watch as several rows\n",
}

test "an outing whose end is mistyped by weeks is refused, whatever is asked" with scenarios {
  with_example(() => {
    set_extra_outings("SK22,Eli,2027-04-03 05:30,2027-05-20 06:30\n")
    for command in every_report {
      for options in ["", "--now {usual_now}", "--square SK12", "--now '2027-04-01 00:00'"] {
        expect run_command("{command} example {options}") == too_long
      }
    }
  })
}

test "an outing may last 24 hours, and not a minute more" with scenarios {
  with_example(() => {
    set_extra_outings("SK22,Eli,2027-05-10 05:30,2027-05-11 05:30\n")
    expect_report(
      "visits example --square SK22",
      """
        SK22: 2 of 3 targets met
          early dawn  120 of 120 min  135 on 2027-04-17
          late dawn   120 of 120 min  169 on 2027-05-10
          dusk           0 of 45 min
        """,
    )

    set_extra_outings("SK22,Eli,2027-05-10 05:30,2027-05-11 05:31\n")
    expect run_command("visits example") == too_long
  })
}

test "an outing's length goes by elapsed time, and not by the clock" with scenarios {
  with_example(() => {
    set_extra_outings("SK22,Eli,2027-03-27 12:00,2027-03-28 13:00\n")
    expect run_command("visits example").exit_code == 0
    set_extra_outings("SK22,Eli,2027-10-30 12:00,2027-10-31 12:00\n")
    expect run_command("visits example") == too_long
  })
}

test "a longer watch earns in full when it's entered as several rows" with scenarios {
  with_example(() => {
    write_file(
      "example/outings.csv",
      """
        square,observer,start,end
        SK22,Eli,2027-05-10 07:00,2027-05-11 07:00
        SK22,Eli,2027-05-11 07:00,2027-05-11 12:00
        """,
    )

    // The dawn of 11 May is split between the rows, and is still one visit of 210 minutes.
    expect run_dated("visits example --square SK22").stdout
      .contains("late dawn   120 of 120 min  210 on 2027-05-11\n")
  })
}

test "bad weather may last for weeks" with scenarios {
  with_example(() => {
    write_file("example/weather.csv", concat([weather_csv, ",2027-05-01 00:00,2027-05-15 00:00\n"]))
    result = run_dated("visits example --square SK12")
    expect result.exit_code == 0 and result.stdout.starts_with("SK12: 2 of 3 targets met\n")
  })
}

// Replaces a line of the example's sun.csv, or adds one as line 63.
fn set_sun_row(line: Int, row: Str) {
  var lines = sun_csv.utf8_lossy().lines().map(one => copy one)
  lines.grow_to(line, "")
  lines[line - 1] = row
  write_file("example/sun.csv", lines.join("\n"))
}

test "a sun row whose daylight isn't centred from 10:00 to 16:00 is refused" with scenarios {
  with_example(() => {
    for (line, row) in [
      (49, ",2027-05-18,05:06,09:00"),
      (49, ",2027-05-18,05:06,14:53"),
      (49, ",2027-05-18,10:00,22:01"),
      (11, ",2027-04-10,19:55,06:22"),
      (63, ",2027-12-01,08:00,04:00"),
    ] {
      set_sun_row(line, row)
      expect_refusal(
        every_command,
        "sun.csv: line {line}: halfway from sunrise to sunset must be from 10:00 to 16:00: check that they're on a 24-hour clock, and not swapped",
      )
    }
  })
}

test "daylight may be centred on either limit, run past midnight or lack an end" with scenarios {
  with_example(() => {
    for times in ["05:06,14:54", "10:00,22:00", "02:55,00:03", "23:50,23:10", "05:06,"] {
      set_sun_row(49, ",2027-05-18,{times}")
      expect run_dated("visits example").stdout.starts_with("SK12: 2 of 3 targets met\n")
    }
  })
}

// Runs every command but `rota`.
fn other_reports() -> List<CommandResult> {
  every_report.map(command => run_dated("{command} example"))
}

test "a missing or bad free.csv stops the rota, and no other report" with scenarios {
  with_example(() => {
    usual = other_reports()
    remove_file("example/free.csv")
    expect other_reports() == usual
    expect run_command("rota example") == CommandResult {
      exit_code: 2,
      stderr: "birdsurvey: \"example/free.csv\": no such file or folder\n",
    }

    for (row, message) in [
      (in_may("SK13", "", 28, "06:00", "07:00"), "the observer needs a name"),
      (in_may("X", "Dee", 28, "06:00", "07:00"), "the protocol has no square \"X\""),
      (in_may("SK13", "Dee", 28, "07:00", "06:00"), "the end must be after the start"),
    ] {
      set_free([row])
      expect run_command("rota example")
        == CommandResult { exit_code: 1, stderr: "birdsurvey: free.csv: line 2: {message}\n" }
      expect other_reports() == usual
    }
  })
}

fn two_rows_by(name: Str) -> Text {
  in_may("SK22", name, 10, "05:30", "07:30") + in_may("SK22", name, 18, "20:10", "21:10")
}

const line_break: Str =
  "a cell has a line break: look for a ditto mark, or a quote that's left open"

test "ditto marks for a name are refused, and a quoted name isn't" with scenarios {
  with_example(() => {
    usual = other_reports()
    write_file("example/free.csv", concat([free_csv, two_rows_by(`"`)]))
    expect_refusal(["rota"], "free.csv: line 5: {line_break}")
    expect other_reports() == usual

    set_extra_outings(two_rows_by(`"`))
    expect_refusal(every_command, "outings.csv: line 16: {line_break}")
    set_extra_outings(two_rows_by(`"Eli, ""Bo"""`))
    expect run_dated("visits example").stdout.contains("SK22: 3 of 3 targets met\n")
  })
}

fn set_wet_mornings(note: Str) {
  write_file(
    "example/weather.csv",
    """
      square,start,end,notes
      ,2027-04-16 05:00,2027-04-16 09:00,{note}
      ,2027-04-17 05:00,2027-04-17 09:00,{note}
      """,
  )
}

test "ditto marks in an extra column are refused, and words there aren't" with scenarios {
  with_example(() => {
    set_wet_mornings(`"`)
    expect_refusal(every_command, "weather.csv: line 2: {line_break}")
    set_wet_mornings("rain")
    expect run_dated("visits example").stdout.contains("SK22: 0 of 3 targets met\n")
  })
}
