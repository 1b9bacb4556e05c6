// These tests run the real main on a simulated machine that holds the example.
import server/scenarios { CommandResult, remove_file, run_command, start_command, write_file }

const protocol_json: [u8] = embed "../../example/protocol.json"
const sun_csv: [u8] = embed "../../example/sun.csv"
const weather_csv: [u8] = embed "../../example/weather.csv"
const outings_csv: [u8] = embed "../../example/outings.csv"
const free_csv: [u8] = embed "../../example/free.csv"

fn with_example(scene: fn()) {
  scenarios.run(
    main,
    autostart: false,
    files: [
      ("example/protocol.json", protocol_json),
      ("example/sun.csv", sun_csv),
      ("example/weather.csv", weather_csv),
      ("example/outings.csv", outings_csv),
      ("example/free.csv", free_csv),
    ],
    scene,
  )
}

// Writes a row of free.csv or outings.csv.
fn in_may(square: Str, observer: Str, day: Int, from: Str, to: Str) -> Text {
  "{square},{observer},2027-05-{day} {from},2027-05-{day} {to}\n"
}

// Puts these rows, past or booked, after the example's own. The first is on line 16.
fn set_extra_outings(rows: Str) {
  write_file("example/outings.csv", concat([outings_csv, rows]))
}

fn set_free(rows: [Text]) {
  write_file("example/free.csv", "square,observer,start,end\n{rows.join("")}")
}

const every_report: List<Text> = ["outings", "visits", "remaining"]
const every_command: List<Text> = ["outings", "visits", "remaining", "rota"]

// This is after all of the example's outings, and before all of its free hours.
const usual_now: Str = "2027-05-22T12:00"

fn run_dated(arguments: Str, now: Str = usual_now) -> CommandResult {
  run_command("{arguments} --now {now}")
}

// Runs every command but `rota`.
fn other_reports() -> List<CommandResult> {
  every_report.map(command => run_dated("{command} example"))
}

fn expect_report(arguments: Str, expected: Str, now: Str = usual_now) {
  expect run_dated(arguments, now) == CommandResult { stdout: "{expected}\n" }
}

fn expect_refusal(commands: [Text], message: Str, now: Str = usual_now) {
  for command in commands {
    expect run_dated("{command} example", now)
      == CommandResult { exit_code: 1, stderr: "birdsurvey: {message}\n" }
  }
}

test "outings are trimmed to their valid parts" with scenarios {
  with_example(() => {
    expect_report(
      "outings example --square SK12",
      """
        square  observer  date        out          valid                     counted
        SK12    Ann       2027-04-03  05:30-08:15  06:08-07:30, 08:00-08:15  06:08-07:30, 08:00-08:15
        SK12    Bo        2027-04-03  07:00-09:00  07:00-07:30, 08:00-09:00  07:00-07:30, 08:00-09:00
        SK12    Ann       2027-05-02  05:30-06:30  05:30-06:30               05:30-06:30
        SK12    Cai       2027-05-06  05:30-07:10  05:30-07:10               -
        SK12    Bo        2027-05-10  05:30-06:40  05:30-06:40               05:30-06:40
        SK12    Cai       2027-05-18  19:00-21:15  20:00-21:15               20:00-21:15
        """,
    )
  })
}

test "two short visits are chosen over the long one between them" with scenarios {
  with_example(() => {
    expect_report(
      "visits example --square SK12",
      """
        SK12: 3 of 3 targets met
          early dawn  120 of 120 min  142 on 2027-04-03
          late dawn   120 of 120 min  60 on 2027-05-02, 70 on 2027-05-10
          dusk          45 of 45 min  75 on 2027-05-18
        """,
    )
  })
}

test "finished squares are listed, and then the dates left for the others" with scenarios {
  with_example(() => {
    expect_report(
      "remaining example",
      """
        Finished: SK12

        SK13: 2 of 3 targets met; 1 more visit can finish it
          Any one of these:
            Sun 2027-05-23  late dawn  120 min  within 04:29-07:59
            Mon 2027-05-24  late dawn  120 min  within 04:27-07:57
            Tue 2027-05-25  late dawn  120 min  within 04:26-07:56
            Wed 2027-05-26  late dawn  120 min  within 04:25-07:55
            Thu 2027-05-27  late dawn  120 min  within 04:24-07:54
            Fri 2027-05-28  late dawn   45 min  within 04:23-07:53
            Sat 2027-05-29  late dawn   45 min  within 04:22-06:00, 06:45-07:52
            Mon 2027-05-31  late dawn   45 min  within 04:20-07:50

        SK22: 1 of 3 targets met; 2 more visits can finish it
          One way:
            Sat 2027-05-22  dusk        45 min  within 20:06-22:06
            Sat 2027-05-29  late dawn  120 min  within 04:22-07:52
          Each of these is part of some way, and needs at least:
            Sat 2027-05-22  dusk        45 min  within 20:06-22:06
            Sun 2027-05-23  late dawn  120 min  within 04:29-07:59
            Sun 2027-05-23  dusk        45 min  within 20:08-22:08
            Mon 2027-05-24  late dawn  120 min  within 04:27-07:57
            Mon 2027-05-24  dusk        45 min  within 20:09-22:09
            Sat 2027-05-29  late dawn  120 min  within 04:22-07:52
            Sun 2027-05-30  dusk        45 min  within 20:17-22:17
            Mon 2027-05-31  late dawn  120 min  within 04:20-07:50
            Mon 2027-05-31  dusk        45 min  within 20:19-22:19

        SK23: 2 of 3 targets met; no other target can still be met
        """,
    )
  })
}

test "a square that can't be finished is still offered for the targets that it can meet"
    with scenarios {
  with_example(() => {
    result = run_dated("remaining example --square SK23", "2027-05-10T12:00")
    expect result.stdout.contains("it can't be finished, but 1 more visit can bring it to 2\n")
    expect result.stderr == "birdsurvey: 1 outing ends in the future, and only past minutes count\n"
  })
}

test "a visit that serves two targets is one opening, with a line for each" with scenarios {
  with_example(() => {
    write_file(
      "example/protocol.json",
      """
        \{"time_zone": "Europe/London", "squares": ["SK12", "SK13", "SK22", "SK23"],
         "days_apart": 7,
         "seasons": \{"last": \{"first": "2027-05-31", "last": "2027-05-31"}},
         "windows": \{"dawn": \{"from": "sunrise-30", "to": "sunrise+180"},
                     "song": \{"from": "sunrise", "to": "sunrise+60"}},
         "targets": [\{"name": "dawn", "seasons": ["last"], "windows": ["dawn"], "minutes": 120},
                     \{"name": "song", "seasons": ["last"], "windows": ["song"], "minutes": 30}]}
        """,
    )

    expect_report(
      "remaining example --square SK12",
      """
        Finished: none

        SK12: 0 of 2 targets met; 1 more visit can finish it
          Any one of these:
            Mon 2027-05-31  dawn  120 min  within 04:20-07:50
              and           song   30 min  within 04:50-05:50
        """,
    )
  })
}

test "each kind of mistake has its exit code" with scenarios {
  with_example(() => {
    expect run_command("visits example --square X")
      == CommandResult { exit_code: 2, stderr: "birdsurvey: there's no square \"X\"\n" }
    expect run_command("visits example --now soon") == CommandResult {
      exit_code: 2,
      stderr: "birdsurvey: --now isn't a time such as 2027-04-03 06:15\n",
    }

    expect run_command("visits x") == CommandResult {
      exit_code: 2,
      stderr: "birdsurvey: \"x/protocol.json\": no such file or folder\n",
    }

    write_file("example/sun.csv", "square,date,sunrise,sunset\n")
    expect run_command("visits example") == CommandResult {
      exit_code: 1,
      stderr: "birdsurvey: sun.csv: the table for SK12 has no row for 2027-04-01\n",
    }
  })
}

const too_long = CommandResult {
  exit_code: 1,
  stderr: "birdsurvey: outings.csv: line 16: an outing can't last more than 24 hours: check its dates, or enter a longer watch as several rows\n",
}

test "an outing whose end is mistyped by weeks is refused, whatever is asked" with scenarios {
  with_example(() => {
    set_extra_outings("SK22,Eli,2027-04-03 05:30,2027-05-20 06:30\n")
    for command in every_report {
      for options in ["", "--now {usual_now}", "--square SK12", "--now '2027-04-01 00:00'"] {
        expect run_command("{command} example {options}") == too_long
      }
    }
  })
}

test "an outing may last 24 hours, and not a minute more" with scenarios {
  with_example(() => {
    set_extra_outings("SK22,Eli,2027-05-10 05:30,2027-05-11 05:30\n")
    expect_report(
      "visits example --square SK22",
      """
        SK22: 2 of 3 targets met
          early dawn  120 of 120 min  135 on 2027-04-17
          late dawn   120 of 120 min  169 on 2027-05-10
          dusk           0 of 45 min
        """,
    )

    set_extra_outings("SK22,Eli,2027-05-10 05:30,2027-05-11 05:31\n")
    expect run_command("visits example") == too_long
  })
}

test "an outing's length goes by elapsed time, and not by the clock" with scenarios {
  with_example(() => {
    set_extra_outings("SK22,Eli,2027-03-27 12:00,2027-03-28 13:00\n")
    expect run_command("visits example").exit_code == 0
    set_extra_outings("SK22,Eli,2027-10-30 12:00,2027-10-31 12:00\n")
    expect run_command("visits example") == too_long
  })
}

test "a longer watch earns in full when it's entered as several rows" with scenarios {
  with_example(() => {
    write_file(
      "example/outings.csv",
      """
        square,observer,start,end
        SK22,Eli,2027-05-10 07:00,2027-05-11 07:00
        SK22,Eli,2027-05-11 07:00,2027-05-11 12:00
        """,
    )

    // The dawn of 11 May is split between the rows, and is still one visit of 210 minutes.
    expect run_dated("visits example --square SK22").stdout
      .contains("late dawn   120 of 120 min  210 on 2027-05-11\n")
  })
}

test "bad weather may last for weeks" with scenarios {
  with_example(() => {
    write_file("example/weather.csv", concat([weather_csv, ",2027-05-01 00:00,2027-05-15 00:00\n"]))
    result = run_dated("visits example --square SK12")
    expect result.exit_code == 0 and result.stdout.starts_with("SK12: 2 of 3 targets met\n")
  })
}

test "a reader that goes away ends the tool with 141" with scenarios {
  with_example(() => {
    process = start_command("visits example")
    process.close_output()
    expect process.wait_for_exit(1m) == 141
  })
}

// In the June atlas, the night is from 22:30 to 05:30, and the dawn from 04:10 to 07:40.
const night_and_dawn = """
  \{"name": "night", "seasons": ["june"], "windows": ["night"], "minutes": 60},
  \{"name": "dawn", "seasons": ["june"], "windows": ["dawn"], "minutes": 60}
  """

const after_the_season: Str = "2027-06-11T00:00"
const at_daybreak = "A,Ann,2027-06-02 04:20,2027-06-02 05:20\n"
const before_midnight = "A,Ann,2027-06-05 23:00,2027-06-06 00:00\n"

fn write_june(
  days_apart: Int,
  night_ends: Str = "sunset+480",
  targets: Str = night_and_dawn,
  outings: Str = at_daybreak,
) {
  write_file(
    "example/protocol.json",
    """
      \{"time_zone": "Europe/London", "squares": ["A"], "days_apart": {days_apart},
       "seasons": \{"june": \{"first": "2027-06-01", "last": "2027-06-10"},
                   "early": \{"first": "2027-06-01", "last": "2027-06-05"},
                   "late": \{"first": "2027-06-05", "last": "2027-06-10"}},
       "windows": \{"night": \{"from": "sunset+60", "to": "{night_ends}"},
                   "dawn": \{"from": "sunrise-30", "to": "sunrise+180"}},
       "targets": [{targets}]}
      """,
  )

  sun_rows = List.filled_by(10, day => ",2027-06-{(day + 1).zero_pad(2)},04:40,21:30\n")
  write_file("example/sun.csv", "square,date,sunrise,sunset\n{sun_rows.join("")}")
  write_file("example/weather.csv", "square,start,end\n")
  write_file("example/outings.csv", "square,observer,start,end\n{outings}")
}

const counted_twice: Str = "protocol.json: in square A, the same minute would count on 2027-06-01 for \"night\" and on 2027-06-02 for \"dawn\": shorten a window or change days_apart"

test "a protocol in which one hour could be two visits, a day apart, is refused" with scenarios {
  with_example(() => {
    for outings in [at_daybreak, ""] {
      write_june(1, outings: outings)
      expect_refusal(every_report, counted_twice, after_the_season)
    }
  })
}

test "a night may touch the next dawn, but not overlap it by a minute" with scenarios {
  with_example(() => {
    write_june(1, night_ends: "sunset+400")
    expect_report(
      "visits example",
      """
        A: 1 of 2 targets met
          night   0 of 60 min
          dawn   60 of 60 min  60 on 2027-06-02
        """,
      after_the_season,
    )

    write_june(1, night_ends: "sunset+401")
    expect_refusal(["visits"], counted_twice, after_the_season)
  })
}

const dawn_then_night = """
  A: 2 of 2 targets met
    night  60 of 60 min  60 on 2027-06-05
    dawn   60 of 60 min  60 on 2027-06-02
  """

test "windows may overlap if their dates are too close for both to be chosen" with scenarios {
  with_example(() => {
    write_june(2, outings: "{at_daybreak}{before_midnight}")
    expect_report("visits example", dawn_then_night, after_the_season)
  })
}

test "with no days required between visits, one hour may be two" with scenarios {
  with_example(() => {
    write_june(0)
    expect_report(
      "visits example",
      """
        A: 2 of 2 targets met
          night  60 of 60 min  60 on 2027-06-01
          dawn   60 of 60 min  60 on 2027-06-02
        """,
      after_the_season,
    )
  })
}

test "a night may run past dawn if no dawn in season follows it" with scenarios {
  with_example(() => {
    targets = """
      \{"name": "night", "seasons": ["late"], "windows": ["night"], "minutes": 60},
      \{"name": "dawn", "seasons": ["early"], "windows": ["dawn"], "minutes": 60}
      """

    write_june(1, targets: targets, outings: "{at_daybreak}{before_midnight}")
    expect_report("visits example", dawn_then_night, after_the_season)
  })
}

test "windows may overlap if the earlier date keeps the minutes for every target" with scenarios {
  with_example(() => {
    either = `{"name": "either", "seasons": ["june"], "windows": ["night", "dawn"], "minutes": 120}`
    write_june(1, targets: either)
    expect_report(
      "visits example",
      """
        A: 0 of 1 target met
          either  60 of 120 min  60 on 2027-06-01
        """,
      after_the_season,
    )
  })
}

test "a visit after midnight has the date of its night" with scenarios {
  with_example(() => {
    outings = "A,Ann,2027-06-02 02:00,2027-06-02 03:00\nA,Ann,2027-06-08 06:00,2027-06-08 07:00\n"
    write_june(7, outings: outings)
    expect_report(
      "visits example",
      """
        A: 2 of 2 targets met
          night  60 of 60 min  60 on 2027-06-01
          dawn   60 of 60 min  60 on 2027-06-08
        """,
      after_the_season,
    )
  })
}

test "the example's rota has its trips, and then its unfinished squares" with scenarios {
  with_example(() => {
    expect_report(
      "rota example",
      """
        date            hours        square  observer
        Sat 2027-05-22  20:06-20:51  SK22    Eli
        Fri 2027-05-28  06:00-06:45  SK13    Dee
        Sat 2027-05-29  04:22-06:22  SK22    Gus

        square  now  booked  rota  possible
        SK13    2    2       3     3
        SK22    1    1       3     3
        SK23    2    2       2     2
        """,
    )

    expect run_dated("rota example --square SK12").stdout
      == "date  hours  square  observer\n\nsquare  now  booked  rota  possible\n"
  })
}

// Takes all of the trips and some of the second table's lines, with one space between columns.
fn expect_rota(trips: [Str], standings: [Str], options: Str = "", now: Str = usual_now) {
  result = run_dated("rota example {options}", now)
  expect result.exit_code == 0 and result.stderr == ""
  lines = result.stdout.lines().map(line => line.words().list().join(" "))
  blank = lines.find("") else panic("there's only one table")
  expect lines[1..blank].join("\n") == trips.join("\n")
  expect lines[blank..].filter(line => standings.has(line)).join("\n") == standings.join("\n")
}

test "a volunteer has time to travel between squares, whichever is shown" with scenarios {
  with_example(() => {
    set_free([in_may("SK22", "Eli", 22, "19:00", "23:00"), in_may("", "Gus", 29, "04:00", "09:00")])
    eli: Str = "Sat 2027-05-22 20:06-20:51 SK22 Eli"
    first: Str = "Sat 2027-05-29 04:22-05:07 SK13 Gus"
    second: Str = "Sat 2027-05-29 05:37-07:37 SK22 Gus"
    expect_rota([eli, first, second], ["SK13 2 2 3 3", "SK22 1 1 3 3"])
    expect_rota([eli, second], ["SK22 1 1 3 3"], "--square SK22")
    expect_rota(
      [eli, first, "Sat 2027-05-29 05:52-07:52 SK22 Gus"],
      ["SK22 1 1 3 3"],
      "--travel 45",
    )
    expect_rota([eli, first], ["SK22 1 1 2 3"], "--travel 46")
  })
}

test "squares are served by the targets that they meet, counting bookings" with scenarios {
  with_example(() => {
    write_file(
      "example/protocol.json",
      protocol_json.replace(`"SK12", "SK13", "SK22", "SK23"`, `"SK23", "SK22", "SK13", "SK12"`),
    )

    set_free([in_may("", "Gus", 29, "04:00", "06:30")])
    expect_rota(["Sat 2027-05-29 04:22-05:07 SK13 Gus"], ["SK13 2 2 3 3"])
    set_extra_outings(in_may("SK22", "Eli", 22, "20:30", "21:15"))
    expect_rota(
      ["Sat 2027-05-29 04:22-06:22 SK22 Gus"],
      ["SK23 2 2 2 2", "SK22 1 2 3 3", "SK13 2 2 2 3"],
    )
  })
}

test "a booking earns in its own square, and needs travel from another" with scenarios {
  with_example(() => {
    set_free([in_may("SK13", "Dee", 28, "06:00", "07:00")])
    set_extra_outings(in_may("SK13", "Dee", 28, "05:00", "05:45"))
    expect_rota([], ["SK13 2 3 3 3"])
    set_extra_outings(in_may("SK13", "Dee", 28, "05:00", "05:30"))
    expect_rota(["Fri 2027-05-28 06:00-06:15 SK13 Dee"], ["SK13 2 2 3 3"])
    set_extra_outings(in_may("SK23", "Dee", 28, "05:00", "05:45"))
    expect_rota(["Fri 2027-05-28 06:15-07:00 SK13 Dee"], ["SK13 2 2 3 3"])
    set_extra_outings(in_may("SK23", "Dee", 28, "05:00", "05:46"))
    expect_rota([], ["SK13 2 2 2 3"])
  })
}

test "a trip may wait out bad weather, which earns nothing" with scenarios {
  with_example(() => {
    set_free([in_may("SK13", "Dee", 29, "05:30", "08:00")])
    expect_rota(["Sat 2027-05-29 05:30-07:00 SK13 Dee"], ["SK13 2 2 3 3"])
    expect_rota(["Sat 2027-05-29 05:50-07:20 SK13 Dee"], ["SK13 2 2 3 3"], now: "2027-05-29T05:50")
    set_free([in_may("SK13", "Dee", 29, "06:10", "08:00")])
    expect_rota(["Sat 2027-05-29 06:45-07:30 SK13 Dee"], ["SK13 2 2 3 3"])
  })
}

test "a visit that's too soon to top up is replaced, if one person's rows allow" with scenarios {
  with_example(() => {
    first = in_may("SK13", "Dee", 27, "05:00", "06:00")
    set_free([first])
    expect_rota([], ["SK13 2 2 2 3"])
    set_free([first, in_may("", "Dee", 27, "06:00", "07:00")])
    expect_rota(["Thu 2027-05-27 05:00-07:00 SK13 Dee"], ["SK13 2 2 3 3"])
    set_free([first, in_may("", "Gus", 27, "06:00", "07:00")])
    expect_rota([], ["SK13 2 2 2 3"])
  })
}

test "the fewest trips are chosen, ties go by name, and the last is shortened" with scenarios {
  with_example(() => {
    rows: List<Text> = [
      in_may("SK22", "Gus", 23, "05:00", "06:30"),
      in_may("SK22", "Gus", 31, "05:00", "06:30"),
      in_may("SK22", "Eli", 31, "05:00", "06:00"),
    ]

    set_free(rows)
    expect_rota(
      ["Sun 2027-05-23 05:00-06:30 SK22 Gus", "Mon 2027-05-31 05:00-05:30 SK22 Eli"],
      ["SK22 1 1 2 3"],
    )
    set_free(rows + [in_may("SK22", "Hal", 26, "05:00", "08:00")])
    expect_rota(["Wed 2027-05-26 05:00-07:00 SK22 Hal"], ["SK22 1 1 2 3"])
  })
}

test "a missing or bad free.csv stops the rota, and no other report" with scenarios {
  with_example(() => {
    usual = other_reports()
    remove_file("example/free.csv")
    expect other_reports() == usual
    expect run_command("rota example") == CommandResult {
      exit_code: 2,
      stderr: "birdsurvey: \"example/free.csv\": no such file or folder\n",
    }

    for (row, message) in [
      (in_may("SK13", "", 28, "06:00", "07:00"), "the observer needs a name"),
      (in_may("X", "Dee", 28, "06:00", "07:00"), "the protocol has no square \"X\""),
      (in_may("SK13", "Dee", 28, "07:00", "06:00"), "the end must be after the start"),
    ] {
      set_free([row])
      expect run_command("rota example")
        == CommandResult { exit_code: 1, stderr: "birdsurvey: free.csv: line 2: {message}\n" }
      expect other_reports() == usual
    }
  })
}

test "travel is from 0 to 1440 minutes, and only for a rota" with scenarios {
  with_example(() => {
    set_free([])
    for minutes in [0, 1440] { expect_rota([], ["SK13 2 2 2 3"], "--travel {minutes}") }
    for arguments in [
      "rota example --travel 1441",
      "rota example --travel -1",
      "visits example --travel 30",
    ] {
      result = run_command(arguments)
      expect result.exit_code == 2 and result.stdout == ""
    }
  })
}

test "a volunteer is taken off the rota, and nobody stands in" with scenarios {
  with_example(() => {
    expect_report(
      "rota example --without Dee",
      """
        date            hours        square  observer
        Sat 2027-05-22  20:06-20:51  SK22    Eli
        Sat 2027-05-29  04:22-06:22  SK22    Gus

        square  now  booked  rota  possible
        SK13    2    2       2     3
        SK22    1    1       3     3
        SK23    2    2       2     2
        """,
    )
  })
}

test "several volunteers may be taken off, in any order, and one may be named twice"
    with scenarios {
  with_example(() => {
    for options in ["--without Gus", "--without Gus --without Gus"] {
      expect_rota(
        ["Sat 2027-05-22 20:06-20:51 SK22 Eli", "Fri 2027-05-28 06:00-06:45 SK13 Dee"],
        ["SK13 2 2 3 3", "SK22 1 1 2 3"],
        options,
      )
    }

    for options in ["--without Dee --without Eli", "--without Eli --without Dee"] {
      expect_rota(
        ["Sat 2027-05-29 04:22-06:22 SK22 Gus"],
        ["SK13 2 2 2 3", "SK22 1 1 2 3"],
        options,
      )
      expect_rota([], ["SK13 2 2 2 3", "SK22 1 1 1 3"], "{options} --without Gus")
    }
  })
}

test "a volunteer is taken off the whole atlas's rota, with its time to travel" with scenarios {
  with_example(() => {
    set_free([in_may("SK22", "Eli", 22, "19:00", "23:00"), in_may("", "Gus", 29, "04:00", "09:00")])
    first: Str = "Sat 2027-05-29 04:22-05:07 SK13 Gus"
    second: Str = "Sat 2027-05-29 05:52-07:52 SK22 Gus"
    expect_rota([first, second], ["SK13 2 2 3 3", "SK22 1 1 2 3"], "--travel 45 --without Eli")
    expect_rota([first], ["SK13 2 2 3 3"], "--travel 45 --without Eli --square SK13")
  })
}

test "taking off someone who has a booking and no trip changes nothing" with scenarios {
  with_example(() => {
    set_extra_outings(in_may("SK13", "Dee", 28, "05:00", "05:45"))
    full = run_dated("rota example")
    expect full.stdout.contains("SK13    2    3       3     3\n")
    expect run_dated("rota example --without Dee") == full
  })
}

test "nobody is left to go for part of a target that won't be met" with scenarios {
  with_example(() => {
    set_free([
      in_may("SK22", "Gus", 23, "05:00", "06:30"),
      in_may("SK22", "Eli", 31, "05:00", "06:00"),
    ])
    expect_rota([], ["SK22 1 1 1 3"], "--without Eli")
  })
}

test "a name to take off may have a comma and a space" with scenarios {
  with_example(() => {
    set_free([in_may("SK13", `"Lee, Zoë"`, 28, "06:00", "07:00")])
    expect_rota([], ["SK13 2 2 2 3"], "--without 'Lee, Zoë'")
  })
}

test "a name to take off has to be in free.csv, and is only for a rota" with scenarios {
  with_example(() => {
    for name in ["dee", "Fay", "Dee "] {
      expect run_dated("rota example --without '{name}'") == CommandResult {
        exit_code: 2,
        stderr: "birdsurvey: free.csv has no volunteer \"{name}\"\n",
      }
    }

    for command in every_report {
      result = run_dated("{command} example --without Dee")
      expect result.exit_code == 2 and result.stdout == ""
    }
  })
}

// Replaces a line of the example's sun.csv, or adds one as line 63.
fn set_sun_row(line: Int, row: Str) {
  var lines = sun_csv.utf8_lossy().lines().map(one => copy one)
  lines.grow_to(line, "")
  lines[line - 1] = row
  write_file("example/sun.csv", lines.join("\n"))
}

test "a sun row whose daylight isn't centred from 10:00 to 16:00 is refused" with scenarios {
  with_example(() => {
    for (line, row) in [
      (49, ",2027-05-18,05:06,09:00"),
      (49, ",2027-05-18,05:06,14:53"),
      (49, ",2027-05-18,10:00,22:01"),
      (11, ",2027-04-10,19:55,06:22"),
      (63, ",2027-12-01,08:00,04:00"),
    ] {
      set_sun_row(line, row)
      expect_refusal(
        every_command,
        "sun.csv: line {line}: halfway from sunrise to sunset must be from 10:00 to 16:00: check that they're on a 24-hour clock, and not swapped",
      )
    }
  })
}

test "daylight may be centred on either limit, run past midnight or lack an end" with scenarios {
  with_example(() => {
    for times in ["05:06,14:54", "10:00,22:00", "02:55,00:03", "23:50,23:10", "05:06,"] {
      set_sun_row(49, ",2027-05-18,{times}")
      expect run_dated("visits example").stdout.starts_with("SK12: 2 of 3 targets met\n")
    }
  })
}

fn two_rows_by(name: Str) -> Text {
  in_may("SK22", name, 10, "05:30", "07:30") + in_may("SK22", name, 18, "20:10", "21:10")
}

const line_break: Str =
  "a cell has a line break: look for a ditto mark, or a quote that's left open"

test "ditto marks for a name are refused, and a quoted name isn't" with scenarios {
  with_example(() => {
    usual = other_reports()
    write_file("example/free.csv", concat([free_csv, two_rows_by(`"`)]))
    expect_refusal(["rota"], "free.csv: line 5: {line_break}")
    expect other_reports() == usual

    set_extra_outings(two_rows_by(`"`))
    expect_refusal(every_command, "outings.csv: line 16: {line_break}")
    set_extra_outings(two_rows_by(`"Eli, ""Bo"""`))
    expect run_dated("visits example").stdout.contains("SK22: 3 of 3 targets met\n")
  })
}

fn set_wet_mornings(note: Str) {
  write_file(
    "example/weather.csv",
    """
      square,start,end,notes
      ,2027-04-16 05:00,2027-04-16 09:00,{note}
      ,2027-04-17 05:00,2027-04-17 09:00,{note}
      """,
  )
}

test "ditto marks in an extra column are refused, and words there aren't" with scenarios {
  with_example(() => {
    set_wet_mornings(`"`)
    expect_refusal(every_command, "weather.csv: line 2: {line_break}")
    set_wet_mornings("rain")
    expect run_dated("visits example").stdout.contains("SK22: 0 of 3 targets met\n")
  })
}

// Returns SK22's suggested way, once the example has a target over all dawns and dusks.
fn way_with_total(minutes: Int) -> Text {
  total =
    `{"name": "total", "seasons": ["early", "late"], "windows": ["dawn", "dusk"], "minutes": N}`
  write_file(
    "example/protocol.json",
    protocol_json.replace("}\n  ]", "}, {total.replace("N", "{minutes}")}]"),
  )
  lines = run_dated("remaining example --square SK22").stdout.lines()
  end = lines.find_where(line => line.contains("Each of these")) else panic("there's no way")
  lines[3..end].map(line => line.strip_prefix("  ") else line).join("\n")
}

test "the suggested way counts one target's minutes toward a total that has their hours"
    with scenarios {
  with_example(() => {
    expect way_with_total(360) == """
      One way:
        Sat 2027-05-22  dusk        45 min  within 20:06-22:06
          and           total       75 min  within 20:06-22:06
        Sat 2027-05-29  late dawn  120 min  within 04:22-07:52
          and           total       75 min  within 04:22-07:52
      """

    expect way_with_total(300) == """
      One way:
        Sat 2027-05-22  dusk        45 min  within 20:06-22:06
          and           total       15 min  within 20:06-22:06
        Sat 2027-05-29  late dawn  120 min  within 04:22-07:52
          and           total       15 min  within 04:22-07:52
      """
  })
}
