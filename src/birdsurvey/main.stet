// The command that drives the library. It's the only module that reads files or the clock.

import cli
import io
import system
import ../atlas { Atlas, BadInput, Files, Source }
import ../local_time
import ../report

// Works out which bird survey visits count, and when each square still needs one. FOLDER holds
// protocol.json, sun.csv, weather.csv and outings.csv.
data Options {
  command: Command,
  now: Text?,     // report as of this local time, such as "2027-05-24 12:00"
  square: Text?,  // report on this square alone
}

type Command =
  | outings(folder: cli.File)    // trim each outing to the parts that count
  | visits(folder: cli.File)     // show the visits chosen for each target
  | remaining(folder: cli.File)  // list finished squares, and when the others could be completed

Options is cli.Cli {
  command as "COMMAND", now as "--now TIME", square as "--square NAME"
}

type BadOption { message: Text }

fn read_atlas(folder: Path) -> Atlas {
  Atlas.parse(Files {
    protocol: read_source(folder, :protocol),
    sun: read_source(folder, :sun),
    weather: read_source(folder, :weather),
    outings: read_source(folder, :outings),
  })
}

fn read_source(folder: Path, source: Source) -> Text { io.read_text("{folder}/{source.file_name}") }

fn run(options: Options) -> Text {
  var atlas = match options.command {
    :outings(folder) | :visits(folder) | :remaining(folder) => read_atlas(folder.path())
  }

  if options.square is some(name) {
    atlas.squares.retain(square => square.name == name)
    if atlas.squares.is_empty() { fail BadOption { message: "there's no square \"{name}\"" } }
  }

  now = if options.now is some(text) {
    local_time.parse(text, atlas.clocks) catch e { fail BadOption { message: "--now {e.message}" } }
  } else {
    local_time.minute_of(Clock.now())
  }

  // This is often a mistyped date, which would otherwise lose a volunteer's work unnoticed.
  unfinished = atlas.squares.sum(square => square.outings.count(outing => outing.span.end > now))
  if unfinished > 0 {
    io.print_error(
      "birdsurvey: {unfinished.with_noun("outing ends", "outings end")} in the future, and only past minutes count"
    )
  }

  match options.command {
    :outings(_) => report.outings(atlas, now)
    :visits(_) => report.visits(atlas, now)
    :remaining(_) => report.remaining(atlas, now)
  }
}

fn main() -> u8 {
  options = cli.read<Options>("birdsurvey") catch e { return cli.report(e) }
  output = run(options) catch e {
    return match e {
      BadInput(bad) => report_error(1, "{bad.source.file_name}: {bad.message}")
      BadOption(bad) => report_error(2, bad.message)
      io.Error(problem) => report_error(2, "{problem}")
    }
  }

  io.with_stdout(add => add(output)) catch e { return report_error(3, "output was lost: {e}") }
  0
}

fn report_error(exit_code: u8, message: Str) -> u8 {
  io.report(exit_code, "birdsurvey: {system.unquoted_line(message)}")
}
