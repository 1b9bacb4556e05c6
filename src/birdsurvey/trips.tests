// What `rota` prints, in full and with volunteers taken off.

import server/scenarios { CommandResult, run_command, write_file }
import ./main {
  expect_report, expect_rota, in_may, protocol_json, run_dated, set_extra_outings, set_free,
  with_example,
}

test "the example's rota has its trips, and then its unfinished squares" with scenarios {
  with_example(() => {
    expect_report(
      "rota example",
      """
        date            hours        square  observer
        Sat 2027-05-22  20:06-20:51  SK22    Eli
        Fri 2027-05-28  06:00-06:45  SK13    Dee
        Sat 2027-05-29  04:22-06:22  SK22    Gus

        square  now  booked  rota  possible
        SK13    2    2       3     3
        SK22    1    1       3     3
        SK23    2    2       2     2
        """,
    )

    expect run_dated("rota example --square SK12").stdout
      == "date  hours  square  observer\n\nsquare  now  booked  rota  possible\n"
  })
}

test "a volunteer has time to travel between squares, whichever is shown" with scenarios {
  with_example(() => {
    set_free([in_may("SK22", "Eli", 22, "19:00", "23:00"), in_may("", "Gus", 29, "04:00", "09:00")])
    eli: Str = "Sat 2027-05-22 20:06-20:51 SK22 Eli"
    first: Str = "Sat 2027-05-29 04:22-05:07 SK13 Gus"
    second: Str = "Sat 2027-05-29 05:37-07:37 SK22 Gus"
    expect_rota([eli, first, second], ["SK13 2 2 3 3", "SK22 1 1 3 3"])
    expect_rota([eli, second], ["SK22 1 1 3 3"], "--square SK22")
    expect_rota(
      [eli, first, "Sat 2027-05-29 05:52-07:52 SK22 Gus"],
      ["SK22 1 1 3 3"],
      "--travel 45",
    )
    expect_rota([eli, first], ["SK22 1 1 2 3"], "--travel 46")
  })
}

test "squares are served by the targets that they meet, counting bookings" with scenarios {
  with_example(() => {
    write_file(
      "example/protocol.json",
      protocol_json.replace(`"SK12", "SK13", "SK22", "SK23"`, `"SK23", "SK22", "SK13", "SK12"`),
    )

    set_free([in_may("", "Gus", 29, "04:00", "06:30")])
    expect_rota(["Sat 2027-05-29 04:22-05:07 SK13 Gus"], ["SK13 2 2 3 3"])
    set_extra_outings(in_may("SK22", "Eli", 22, "20:30", "21:15"))
    expect_rota(
      ["Sat 2027-05-29 04:22-06:22 SK22 Gus"],
      ["SK23 2 2 2 2", "SK22 1 2 3 3", "SK13 2 2 2 3"],
    )
  })
}

test "a booking earns in its own square, and needs travel from another" with scenarios {
  with_example(() => {
    set_free([in_may("SK13", "Dee", 28, "06:00", "07:00")])
    set_extra_outings(in_may("SK13", "Dee", 28, "05:00", "05:45"))
    expect_rota([], ["SK13 2 3 3 3"])
    set_extra_outings(in_may("SK13", "Dee", 28, "05:00", "05:30"))
    expect_rota(["Fri 2027-05-28 06:00-06:15 SK13 Dee"], ["SK13 2 2 3 3"])
    set_extra_outings(in_may("SK23", "Dee", 28, "05:00", "05:45"))
    expect_rota(["Fri 2027-05-28 06:15-07:00 SK13 Dee"], ["SK13 2 2 3 3"])
    set_extra_outings(in_may("SK23", "Dee", 28, "05:00", "05:46"))
    expect_rota([], ["SK13 2 2 2 3"])
  })
}

test "a trip may wait out bad weather, which earns nothing" with scenarios {
  with_example(() => {
    set_free([in_may("SK13", "Dee", 29, "05:30", "08:00")])
    expect_rota(["Sat 2027-05-29 05:30-07:00 SK13 Dee"], ["SK13 2 2 3 3"])
    expect_rota(["Sat 2027-05-29 05:50-07:20 SK13 Dee"], ["SK13 2 2 3 3"], now: "2027-05-29T05:50")
    set_free([in_may("SK13", "Dee", 29, "06:10", "08:00")])
    expect_rota(["Sat 2027-05-29 06:45-07:30 SK13 Dee"], ["SK13 2 2 3 3"])
  })
}

test "a visit that's too soon to top up is replaced, if one person's rows allow" with scenarios {
  with_example(() => {
    first = in_may("SK13", "Dee", 27, "05:00", "06:00")
    set_free([first])
    expect_rota([], ["SK13 2 2 2 3"])
    set_free([first, in_may("", "Dee", 27, "06:00", "07:00")])
    expect_rota(["Thu 2027-05-27 05:00-07:00 SK13 Dee"], ["SK13 2 2 3 3"])
    set_free([first, in_may("", "Gus", 27, "06:00", "07:00")])
    expect_rota([], ["SK13 2 2 2 3"])
  })
}

test "the fewest trips are chosen, ties go by name, and the last is shortened" with scenarios {
  with_example(() => {
    rows: List<Text> = [
      in_may("SK22", "Gus", 23, "05:00", "06:30"),
      in_may("SK22", "Gus", 31, "05:00", "06:30"),
      in_may("SK22", "Eli", 31, "05:00", "06:00"),
    ]

    set_free(rows)
    expect_rota(
      ["Sun 2027-05-23 05:00-06:30 SK22 Gus", "Mon 2027-05-31 05:00-05:30 SK22 Eli"],
      ["SK22 1 1 2 3"],
    )
    set_free(rows + [in_may("SK22", "Hal", 26, "05:00", "08:00")])
    expect_rota(["Wed 2027-05-26 05:00-07:00 SK22 Hal"], ["SK22 1 1 2 3"])
  })
}

test "a volunteer is taken off the rota, and nobody stands in" with scenarios {
  with_example(() => {
    expect_report(
      "rota example --without Dee",
      """
        date            hours        square  observer
        Sat 2027-05-22  20:06-20:51  SK22    Eli
        Sat 2027-05-29  04:22-06:22  SK22    Gus

        square  now  booked  rota  possible
        SK13    2    2       2     3
        SK22    1    1       3     3
        SK23    2    2       2     2
        """,
    )
  })
}

test "several volunteers may be taken off, in any order, and one may be named twice"
    with scenarios {
  with_example(() => {
    for options in ["--without Gus", "--without Gus --without Gus"] {
      expect_rota(
        ["Sat 2027-05-22 20:06-20:51 SK22 Eli", "Fri 2027-05-28 06:00-06:45 SK13 Dee"],
        ["SK13 2 2 3 3", "SK22 1 1 2 3"],
        options,
      )
    }

    for options in ["--without Dee --without Eli", "--without Eli --without Dee"] {
      expect_rota(
        ["Sat 2027-05-29 04:22-06:22 SK22 Gus"],
        ["SK13 2 2 2 3", "SK22 1 1 2 3"],
        options,
      )
      expect_rota([], ["SK13 2 2 2 3", "SK22 1 1 1 3"], "{options} --without Gus")
    }
  })
}

test "a volunteer is taken off the whole atlas's rota, with its time to travel" with scenarios {
  with_example(() => {
    set_free([in_may("SK22", "Eli", 22, "19:00", "23:00"), in_may("", "Gus", 29, "04:00", "09:00")])
    first: Str = "Sat 2027-05-29 04:22-05:07 SK13 Gus"
    second: Str = "Sat 2027-05-29 05:52-07:52 SK22 Gus"
    expect_rota([first, second], ["SK13 2 2 3 3", "SK22 1 1 2 3"], "--travel 45 --without Eli")
    expect_rota([first], ["SK13 2 2 3 3"], "--travel 45 --without Eli --square SK13")
  })
}

test "taking off someone who has a booking and no trip changes nothing" with scenarios {
  with_example(() => {
    set_extra_outings(in_may("SK13", "Dee", 28, "05:00", "05:45"))
    full = run_dated("rota example")
    expect full.stdout.contains("SK13    2    3       3     3\n")
    expect run_dated("rota example --without Dee") == full
  })
}

test "nobody is left to go for part of a target that won't be met" with scenarios {
  with_example(() => {
    set_free([
      in_may("SK22", "Gus", 23, "05:00", "06:30"),
      in_may("SK22", "Eli", 31, "05:00", "06:00"),
    ])
    expect_rota([], ["SK22 1 1 1 3"], "--without Eli")
  })
}

test "a name to take off may have a comma and a space" with scenarios {
  with_example(() => {
    set_free([in_may("SK13", `"Lee, Zoë"`, 28, "06:00", "07:00")])
    expect_rota([], ["SK13 2 2 2 3"], "--without 'Lee, Zoë'")
  })
}
