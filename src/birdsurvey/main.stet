// The command that drives the library. It's the only module that reads files or the clock.

import cli
import io
import system
import ../atlas { Atlas, BadFreeHours, BadInput, Files, Source }
import ../local_time
import ../report
import ../rota { Rota, UnknownVolunteer, usual_travel }
import ../times { Minute }
import ../trips { Travel }

// Works out which bird survey visits count, and when each square still needs one. FOLDER holds
// protocol.json, sun.csv, weather.csv and outings.csv, and free.csv for a rota.
data Options {
  command: Command,
  now: Text?,     // report as of this local time, such as "2027-05-24 12:00"
  square: Text?,  // report on this square alone
}

type Command =
  | outings(folder: cli.File)  // trim each outing to the parts that count
  | visits(folder: cli.File)  // show the visits chosen for each target
  | remaining(folder: cli.File)  // list finished squares, and when the others could be completed
  | rota(folder: cli.File, RotaOptions)  // plan who goes where, from volunteers' free hours

data RotaOptions {
  travel: Travel = usual_travel,  // the time that a volunteer needs between two squares
  without: List<Text>,            // take this volunteer off the rota, once it's drawn up
}

Options is cli.Cli {
  command as "COMMAND", now as "--now TIME", square as "--square NAME"
}

RotaOptions is cli.Cli { travel as "--travel MINUTES", without as "--without NAME" }

type BadOption { message: Text }

const free_file: Str = "free.csv"

fn read_files(folder: Path) -> Files {
  Files {
    protocol: read_source(folder, :protocol),
    sun: read_source(folder, :sun),
    weather: read_source(folder, :weather),
    outings: read_source(folder, :outings),
  }
}

fn read_source(folder: Path, source: Source) -> Text { io.read_text("{folder}/{source.file_name}") }

fn Options.chosen_square(self, atlas: Atlas) -> Size? {
  name = try @square
  at = atlas.squares.find_where(square => square.name == name)
    else fail BadOption { message: "there's no square \"{name}\"" }
  at
}

fn Options.chosen_time(self, atlas: Atlas) -> Minute {
  text = @now else return local_time.minute_of(Clock.now())
  local_time.parse(text, atlas.clocks) catch e { fail BadOption { message: "--now {e.message}" } }
}

fn run(options: Options) -> Text {
  match options.command {
    :outings(folder) => run_report(options, folder.path(), report.outings)
    :visits(folder) => run_report(options, folder.path(), report.visits)
    :remaining(folder) => run_report(options, folder.path(), report.remaining)
    :rota(folder, more) => run_rota(options, folder.path(), more)
  }
}

fn run_report(options: Options, folder: Path, write: fn(Atlas, Minute) -> Text) -> Text {
  var atlas = Atlas.parse(read_files(folder))
  if options.chosen_square(atlas) is some(at) { atlas.squares = [copy atlas.squares[at]] }
  now = options.chosen_time(atlas)

  // This is often a mistyped date, which would otherwise lose a volunteer's work unnoticed.
  unfinished = atlas.squares.sum(square => square.outings.count(outing => outing.span.end > now))
  if unfinished > 0 {
    io.print_error(
      "birdsurvey: {unfinished.with_noun("outing ends", "outings end")} in the future, and only past minutes count"
    )
  }

  write(atlas, now)
}

fn run_rota(options: Options, folder: Path, more: RotaOptions) -> Text {
  (files, free_text) = (read_files(folder), io.read_text("{folder}/{free_file}"))
  atlas = Atlas.parse(files)
  free = atlas.parse_free_hours(free_text)
  shown = options.chosen_square(atlas)

  // Every square competes for the volunteers, whichever is shown.
  var plan =
    Rota.without(more.without, atlas.squares, free, options.chosen_time(atlas), more.travel)
  if shown is some(at) {
    plan.trips.retain(trip => trip.square == at)
    plan.standings.retain(standing => standing.square == at)
  }

  report.rota_tables(atlas, plan)
}

fn main() -> u8 {
  options = cli.read<Options>("birdsurvey") catch e { return cli.report(e) }
  output = run(options) catch e {
    return match e {
      BadInput(bad) => report_error(1, "{bad.source.file_name}: {bad.message}")
      BadFreeHours(bad) => report_error(1, "{free_file}: {bad.message}")
      BadOption(bad) => report_error(2, bad.message)
      UnknownVolunteer(who) => report_error(2, "{free_file} has no volunteer \"{who.name}\"")
      io.Error(problem) => report_error(2, "{problem}")
    }
  }

  io.with_stdout(add => add(output)) catch e { return report_error(3, "output was lost: {e}") }
  0
}

fn report_error(exit_code: u8, message: Str) -> u8 {
  io.report(exit_code, "birdsurvey: {system.unquoted_line(message)}")
}
