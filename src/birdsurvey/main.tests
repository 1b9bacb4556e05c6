// These tests run the real main on a simulated machine that holds the example. This file has the
// helpers, and the tests of options and exit codes. Each file beside it tests another subject.

import server/scenarios { CommandResult, run_command, start_command, write_file }

pub const protocol_json: [u8] = embed "../../example/protocol.json"
pub const sun_csv: [u8] = embed "../../example/sun.csv"
pub const weather_csv: [u8] = embed "../../example/weather.csv"
pub const outings_csv: [u8] = embed "../../example/outings.csv"
pub const free_csv: [u8] = embed "../../example/free.csv"

pub fn with_example(scene: fn()) {
  scenarios.run(
    main,
    autostart: false,
    files: [
      ("example/protocol.json", protocol_json),
      ("example/sun.csv", sun_csv),
      ("example/weather.csv", weather_csv),
      ("example/outings.csv", outings_csv),
      ("example/free.csv", free_csv),
    ],
    scene,
  )
}

// Gives the example's protocol one more target, which may use a night that runs past midnight.
pub fn set_extra_target(target: Str) {
  night = `"night": {"from": "sunset+120", "to": "sunset+300"}`
  with_night = protocol_json.replace(`"windows": {`, "\"windows\": \{{night},")
  write_file("example/protocol.json", with_night.replace("}\n  ]", "}, {target}]"))
}

// Writes a row of free.csv or outings.csv.
pub fn in_may(square: Str, observer: Str, day: Int, from: Str, to: Str) -> Text {
  "{square},{observer},2027-05-{day} {from},2027-05-{day} {to}\n"
}

// Puts these rows, past or booked, after the example's own. The first is on line 16.
pub fn set_extra_outings(rows: Str) {
  write_file("example/outings.csv", concat([outings_csv, rows]))
}

pub fn set_free(rows: [Text]) {
  write_file("example/free.csv", "square,observer,start,end\n{rows.join("")}")
}

pub const every_report: List<Text> = ["outings", "visits", "remaining"]
pub const every_command: List<Text> = ["outings", "visits", "remaining", "rota"]

// This is after all of the example's outings, and before all of its free hours.
pub const usual_now: Str = "2027-05-22T12:00"

pub fn run_dated(arguments: Str, now: Str = usual_now) -> CommandResult {
  run_command("{arguments} --now {now}")
}

pub fn expect_report(arguments: Str, expected: Str, now: Str = usual_now) {
  expect run_dated(arguments, now) == CommandResult { stdout: "{expected}\n" }
}

pub fn expect_refusal(commands: [Text], message: Str, now: Str = usual_now) {
  for command in commands {
    expect run_dated("{command} example", now)
      == CommandResult { exit_code: 1, stderr: "birdsurvey: {message}\n" }
  }
}

// Takes all of the trips and some of the second table's lines, with one space between columns.
pub fn expect_rota(trips: [Str], standings: [Str], options: Str = "", now: Str = usual_now) {
  result = run_dated("rota example {options}", now)
  expect result.exit_code == 0 and result.stderr == ""
  lines = result.stdout.lines().map(line => line.words().list().join(" "))
  blank = lines.find("") else panic("there's only one table")
  expect lines[1..blank].join("\n") == trips.join("\n")
  expect lines[blank..].filter(line => standings.has(line)).join("\n") == standings.join("\n")
}

test "each kind of mistake has its exit code" with scenarios {
  with_example(() => {
    expect run_command("visits example --square X")
      == CommandResult { exit_code: 2, stderr: "birdsurvey: there's no square \"X\"\n" }
    expect run_dated("rota example --square SK99")
      == CommandResult { exit_code: 2, stderr: "birdsurvey: there's no square \"SK99\"\n" }
    expect run_command("visits example --now soon") == CommandResult {
      exit_code: 2,
      stderr: "birdsurvey: --now isn't a time such as 2027-04-03 06:15\n",
    }

    expect run_command("visits x") == CommandResult {
      exit_code: 2,
      stderr: "birdsurvey: \"x/protocol.json\": no such file or folder\n",
    }

    write_file("example/sun.csv", "square,date,sunrise,sunset\n")
    expect run_command("visits example") == CommandResult {
      exit_code: 1,
      stderr: "birdsurvey: sun.csv: the table for SK12 has no row for 2027-04-01\n",
    }
  })
}

test "travel is from 0 to 1440 minutes, and only for a rota" with scenarios {
  with_example(() => {
    set_free([])
    for minutes in [0, 1440] { expect_rota([], ["SK13 2 2 2 3"], "--travel {minutes}") }
    for arguments in [
      "rota example --travel 1441",
      "rota example --travel -1",
      "visits example --travel 30",
    ] {
      result = run_command(arguments)
      expect result.exit_code == 2 and result.stdout == ""
    }
  })
}

test "a name to take off has to be in free.csv, and is only for a rota" with scenarios {
  with_example(() => {
    for name in ["dee", "Fay", "Dee "] {
      expect run_dated("rota example --without '{name}'") == CommandResult {
        exit_code: 2,
        stderr: "birdsurvey: free.csv has no volunteer \"{name}\"\n",
      }
    }

    for command in every_report {
      result = run_dated("{command} example --without Dee")
      expect result.exit_code == 2 and result.stdout == ""
    }
  })
}

test "a reader that goes away ends the tool with 141" with scenarios {
  with_example(() => {
    process = start_command("visits example")
    process.close_output()
    expect process.wait_for_exit(1m) == 141
  })
}
