// What `outings`, `visits` and `remaining` print.

import server/scenarios { CommandResult, write_file }
import ./main { expect_report, outings_csv, run_dated, set_extra_target, with_example }

test "outings are trimmed to their valid parts" with scenarios {
  with_example(() => {
    expect_report(
      "outings example --square SK12",
      """
        square  observer  date        out          valid                     counted
        SK12    Ann       2027-04-03  05:30-08:15  06:08-07:30, 08:00-08:15  06:08-07:30, 08:00-08:15
        SK12    Bo        2027-04-03  07:00-09:00  07:00-07:30, 08:00-09:00  07:00-07:30, 08:00-09:00
        SK12    Ann       2027-05-02  05:30-06:30  05:30-06:30               05:30-06:30
        SK12    Cai       2027-05-06  05:30-07:10  05:30-07:10               -
        SK12    Bo        2027-05-10  05:30-06:40  05:30-06:40               05:30-06:40
        SK12    Cai       2027-05-18  19:00-21:15  20:00-21:15               20:00-21:15
        """,
    )
  })
}

test "an outing that's under way is valid up to now, and a later one isn't at all" with scenarios {
  with_example(() => {
    now: Str = "2027-05-10T06:00"
    expect run_dated("outings example --square SK12", now) == CommandResult {
      stdout: """
        square  observer  date        out          valid                     counted
        SK12    Ann       2027-04-03  05:30-08:15  06:08-07:30, 08:00-08:15  06:08-07:30, 08:00-08:15
        SK12    Bo        2027-04-03  07:00-09:00  07:00-07:30, 08:00-09:00  07:00-07:30, 08:00-09:00
        SK12    Ann       2027-05-02  05:30-06:30  05:30-06:30               -
        SK12    Cai       2027-05-06  05:30-07:10  05:30-07:10               05:30-07:10
        SK12    Bo        2027-05-10  05:30-06:40  05:30-06:00               -
        SK12    Cai       2027-05-18  19:00-21:15  -                         -

        """,
      stderr: "birdsurvey: 2 outings end in the future, and only past minutes count\n",
    }

    expect run_dated("outings example", now).stderr
      == "birdsurvey: 4 outings end in the future, and only past minutes count\n"
  })
}

test "two short visits are chosen over the long one between them" with scenarios {
  with_example(() => {
    expect_report(
      "visits example --square SK12",
      """
        SK12: 3 of 3 targets met
          early dawn  120 of 120 min  142 on 2027-04-03
          late dawn   120 of 120 min  60 on 2027-05-02, 70 on 2027-05-10
          dusk          45 of 45 min  75 on 2027-05-18
        """,
    )
  })
}

test "finished squares are listed, and then the dates left for the others" with scenarios {
  with_example(() => {
    expect_report(
      "remaining example",
      """
        Finished: SK12

        SK13: 2 of 3 targets met; 1 more visit can finish it
          Any one of these:
            Sun 2027-05-23  late dawn  120 min  within 04:29-07:59
            Mon 2027-05-24  late dawn  120 min  within 04:27-07:57
            Tue 2027-05-25  late dawn  120 min  within 04:26-07:56
            Wed 2027-05-26  late dawn  120 min  within 04:25-07:55
            Thu 2027-05-27  late dawn  120 min  within 04:24-07:54
            Fri 2027-05-28  late dawn   45 min  within 04:23-07:53
            Sat 2027-05-29  late dawn   45 min  within 04:22-06:00, 06:45-07:52
            Mon 2027-05-31  late dawn   45 min  within 04:20-07:50

        SK22: 1 of 3 targets met; 2 more visits can finish it
          One way:
            Sat 2027-05-22  dusk        45 min  within 20:06-22:06
            Sat 2027-05-29  late dawn  120 min  within 04:22-07:52
          Each of these is part of some way, and needs at least:
            Sat 2027-05-22  dusk        45 min  within 20:06-22:06
            Sun 2027-05-23  late dawn  120 min  within 04:29-07:59
            Sun 2027-05-23  dusk        45 min  within 20:08-22:08
            Mon 2027-05-24  late dawn  120 min  within 04:27-07:57
            Mon 2027-05-24  dusk        45 min  within 20:09-22:09
            Sat 2027-05-29  late dawn  120 min  within 04:22-07:52
            Sun 2027-05-30  dusk        45 min  within 20:17-22:17
            Mon 2027-05-31  late dawn  120 min  within 04:20-07:50
            Mon 2027-05-31  dusk        45 min  within 20:19-22:19

        SK23: 2 of 3 targets met; no other target can still be met
        """,
    )
  })
}

test "a square that can't be finished is still offered for the targets that it can meet"
    with scenarios {
  with_example(() => {
    result = run_dated("remaining example --square SK23", "2027-05-10T12:00")
    expect result.stdout.contains("it can't be finished, but 1 more visit can bring it to 2\n")
    expect result.stderr == "birdsurvey: 1 outing ends in the future, and only past minutes count\n"
  })
}

test "an outing that has just ended gets no warning, and its visit can be topped up"
    with scenarios {
  with_example(() => {
    result = run_dated("remaining example --square SK13", "2027-05-21T06:15")
    expect result.exit_code == 0 and result.stderr == ""
    expect result.stdout.starts_with("""
      Finished: none

      SK13: 2 of 3 targets met; 1 more visit can finish it
        Any one of these:
          Fri 2027-05-21  late dawn   45 min  within 06:15-08:01
          Sat 2027-05-22  late dawn  120 min  within 04:30-08:00

      """)
  })
}

test "a square with no outings has none to list, and still gets a way" with scenarios {
  with_example(() => {
    others = outings_csv.utf8_lossy().lines().filter(row => not row.starts_with("SK22"))
    write_file("example/outings.csv", others.join("\n"))
    expect_report("outings example --square SK22", "square  observer  date  out  valid  counted")
    expect run_dated("remaining example --square SK22").stdout.starts_with("""
      Finished: none

      SK22: 0 of 3 targets met; it can't be finished, but 2 more visits can bring it to 2
        One way:
          Sat 2027-05-22  dusk        45 min  within 20:06-22:06
          Sat 2027-05-29  late dawn  120 min  within 04:22-07:52
        Each of these
      """)
  })
}

test "a visit that serves two targets is one opening, with a line for each" with scenarios {
  with_example(() => {
    write_file(
      "example/protocol.json",
      """
        \{"time_zone": "Europe/London", "squares": ["SK12", "SK13", "SK22", "SK23"],
         "days_apart": 7,
         "seasons": \{"last": \{"first": "2027-05-31", "last": "2027-05-31"}},
         "windows": \{"dawn": \{"from": "sunrise-30", "to": "sunrise+180"},
                     "song": \{"from": "sunrise", "to": "sunrise+60"}},
         "targets": [\{"name": "dawn", "seasons": ["last"], "windows": ["dawn"], "minutes": 120},
                     \{"name": "song", "seasons": ["last"], "windows": ["song"], "minutes": 30}]}
        """,
    )

    expect_report(
      "remaining example --square SK12",
      """
        Finished: none

        SK12: 0 of 2 targets met; 1 more visit can finish it
          Any one of these:
            Mon 2027-05-31  dawn  120 min  within 04:20-07:50
              and           song   30 min  within 04:50-05:50
        """,
    )
  })
}

// Returns SK22's suggested way, once the example has a target over all dawns and dusks.
fn way_with_total(minutes: Int) -> Text {
  total =
    `{"name": "total", "seasons": ["early", "late"], "windows": ["dawn", "dusk"], "minutes": N}`
  set_extra_target(total.replace("N", "{minutes}"))
  lines = run_dated("remaining example --square SK22").stdout.lines()
  end = lines.find_where(line => line.contains("Each of these")) else panic("there's no way")
  lines[3..end].map(line => line.strip_prefix("  ") else line).join("\n")
}

test "the suggested way counts one target's minutes toward a total that has their hours"
    with scenarios {
  with_example(() => {
    expect way_with_total(360) == """
      One way:
        Sat 2027-05-22  dusk        45 min  within 20:06-22:06
          and           total       75 min  within 20:06-22:06
        Sat 2027-05-29  late dawn  120 min  within 04:22-07:52
          and           total       75 min  within 04:22-07:52
      """

    expect way_with_total(300) == """
      One way:
        Sat 2027-05-22  dusk        45 min  within 20:06-22:06
          and           total       15 min  within 20:06-22:06
        Sat 2027-05-29  late dawn  120 min  within 04:22-07:52
          and           total       15 min  within 04:22-07:52
      """
  })
}
