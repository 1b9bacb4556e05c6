// Windows that run past midnight, or into the next dawn.

import server/scenarios { write_file }
import ./main {
  every_report, expect_refusal, expect_report, expect_rota, set_extra_target, set_free,
  with_example,
}

// In the June atlas, the night is from 22:30 to 05:30, and the dawn from 04:10 to 07:40.
const night_and_dawn = """
  \{"name": "night", "seasons": ["june"], "windows": ["night"], "minutes": 60},
  \{"name": "dawn", "seasons": ["june"], "windows": ["dawn"], "minutes": 60}
  """

const after_the_season: Str = "2027-06-11T00:00"

const at_daybreak = "A,Ann,2027-06-02 04:20,2027-06-02 05:20\n"

const before_midnight = "A,Ann,2027-06-05 23:00,2027-06-06 00:00\n"

fn write_june(
  days_apart: Int,
  night_ends: Str = "sunset+480",
  targets: Str = night_and_dawn,
  outings: Str = at_daybreak,
) {
  write_file(
    "example/protocol.json",
    """
      \{"time_zone": "Europe/London", "squares": ["A"], "days_apart": {days_apart},
       "seasons": \{"june": \{"first": "2027-06-01", "last": "2027-06-10"},
                   "early": \{"first": "2027-06-01", "last": "2027-06-05"},
                   "late": \{"first": "2027-06-05", "last": "2027-06-10"}},
       "windows": \{"night": \{"from": "sunset+60", "to": "{night_ends}"},
                   "dawn": \{"from": "sunrise-30", "to": "sunrise+180"}},
       "targets": [{targets}]}
      """,
  )

  sun_rows = List.filled_by(10, day => ",2027-06-{(day + 1).zero_pad(2)},04:40,21:30\n")
  write_file("example/sun.csv", "square,date,sunrise,sunset\n{sun_rows.join("")}")
  write_file("example/weather.csv", "square,start,end\n")
  write_file("example/outings.csv", "square,observer,start,end\n{outings}")
}

const counted_twice: Str = "protocol.json: in square A, the same minute would count on 2027-06-01 for \"night\" and on 2027-06-02 for \"dawn\": shorten a window or change days_apart"

test "a protocol in which one hour could be two visits, a day apart, is refused" with scenarios {
  with_example(() => {
    for outings in [at_daybreak, ""] {
      write_june(1, outings: outings)
      expect_refusal(every_report, counted_twice, after_the_season)
    }
  })
}

test "a night may touch the next dawn, but not overlap it by a minute" with scenarios {
  with_example(() => {
    write_june(1, night_ends: "sunset+400")
    expect_report(
      "visits example",
      """
        A: 1 of 2 targets met
          night   0 of 60 min
          dawn   60 of 60 min  60 on 2027-06-02
        """,
      after_the_season,
    )

    write_june(1, night_ends: "sunset+401")
    expect_refusal(["visits"], counted_twice, after_the_season)
  })
}

const dawn_then_night = """
  A: 2 of 2 targets met
    night  60 of 60 min  60 on 2027-06-05
    dawn   60 of 60 min  60 on 2027-06-02
  """

test "windows may overlap if their dates are too close for both to be chosen" with scenarios {
  with_example(() => {
    write_june(2, outings: "{at_daybreak}{before_midnight}")
    expect_report("visits example", dawn_then_night, after_the_season)
  })
}

test "with no days required between visits, one hour may be two" with scenarios {
  with_example(() => {
    write_june(0)
    expect_report(
      "visits example",
      """
        A: 2 of 2 targets met
          night  60 of 60 min  60 on 2027-06-01
          dawn   60 of 60 min  60 on 2027-06-02
        """,
      after_the_season,
    )
  })
}

test "a night may run past dawn if no dawn in season follows it" with scenarios {
  with_example(() => {
    targets = """
      \{"name": "night", "seasons": ["late"], "windows": ["night"], "minutes": 60},
      \{"name": "dawn", "seasons": ["early"], "windows": ["dawn"], "minutes": 60}
      """

    write_june(1, targets: targets, outings: "{at_daybreak}{before_midnight}")
    expect_report("visits example", dawn_then_night, after_the_season)
  })
}

test "windows may overlap if the earlier date keeps the minutes for every target" with scenarios {
  with_example(() => {
    either = `{"name": "either", "seasons": ["june"], "windows": ["night", "dawn"], "minutes": 120}`
    write_june(1, targets: either)
    expect_report(
      "visits example",
      """
        A: 0 of 1 target met
          either  60 of 120 min  60 on 2027-06-01
        """,
      after_the_season,
    )
  })
}

test "a visit after midnight has the date of its night" with scenarios {
  with_example(() => {
    outings = "A,Ann,2027-06-02 02:00,2027-06-02 03:00\nA,Ann,2027-06-08 06:00,2027-06-08 07:00\n"
    write_june(7, outings: outings)
    expect_report(
      "visits example",
      """
        A: 2 of 2 targets met
          night  60 of 60 min  60 on 2027-06-01
          dawn   60 of 60 min  60 on 2027-06-08
        """,
      after_the_season,
    )
  })
}

const owls: Str = `{"name": "owls", "seasons": ["late"], "windows": ["night"], "minutes": 60}`

test "a trip is shown on the date when it starts, whichever night it's for" with scenarios {
  with_example(() => {
    set_extra_target(owls)
    set_free(["SK12,Hal,2027-05-25 23:30,2027-05-26 03:00\n"])
    expect_rota(["Tue 2027-05-25 23:30-00:30(+1d) SK12 Hal"], ["SK12 3 3 4 4"], "--square SK12")
    set_free(["SK12,Hal,2027-05-26 00:15,2027-05-26 03:00\n"])
    expect_rota(["Wed 2027-05-26 00:15-01:15 SK12 Hal"], ["SK12 3 3 4 4"], "--square SK12")
  })
}

test "nobody is sent after midnight if that night is too soon after another visit" with scenarios {
  with_example(() => {
    // This is the night of 24 May, six days after SK12's dusk.
    set_extra_target(owls)
    set_free(["SK12,Hal,2027-05-25 00:15,2027-05-25 03:00\n"])
    expect_rota([], ["SK12 3 3 3 4"], "--square SK12")
  })
}
