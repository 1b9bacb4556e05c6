// Writes the library's answers for people to read.

import printf
import unicode
import zone
import ./atlas { Atlas }
import ./local_time { date_of, format_hours }
import ./outlook { Opening, Outlook }
import ./protocol { Target }
import ./rota { Rota }
import ./survey { Progress, Square }
import ./times { Minute, Times }

// Shows what's left of each outing after trimming, and how much of that is in a chosen visit.
pub fn outings(atlas: Atlas, now: Minute) -> Text {
  var rows: List<List<Text>> = [["square", "observer", "date", "out", "valid", "counted"]]
  for square in atlas.squares {
    for trimmed in square.trimmed_outings(now) {
      date = date_of(trimmed.outing.span.start, atlas.clocks)
      var row: List<Text> = [square.name, trimmed.outing.observer, "{date}"]
      for hours in [Times.of([trimmed.outing.span]), trimmed.valid, trimmed.counted] {
        row.push(if hours.is_empty() { "-" } else { format_hours(hours, date, atlas.clocks) })
      }

      rows.push(row)
    }
  }

  unicode.format_table(rows, [])
}

// Shows each square's minutes for each target, and the visits that were chosen to earn them.
pub fn visits(atlas: Atlas, now: Minute) -> Text {
  sections = atlas.squares.map(square => {
    progress = square.progress(now)
    var rows = List<List<Text>>()
    for at, target in square.survey.rules.targets {
      earners = progress.visits.filter(visit => visit.minutes[at] > 0)
      rows.push([
        "  {target.name}",
        "{progress.earned[at]} of {target.minutes} min",
        earners.map(visit => "{visit.minutes[at]} on {visit.date}").join(", "),
      ])
    }

    "{heading(square, progress)}\n{unicode.format_table(rows, [:left, :right])}"
  })

  sections.join("\n")
}

// Lists the finished squares, and then when each of the others could be completed.
pub fn remaining(atlas: Atlas, now: Minute) -> Text {
  var finished = List<Text>(), others = ""
  for square in atlas.squares {
    progress = square.progress(now)
    if progress.is_finished() {
      finished.push(printf.replace_control_chars(square.name))
      continue
    }

    outlook = Outlook.of(square, now)
    targets = square.survey.rules.targets
    others += "\n{heading(square, progress)}; {prospect(outlook, targets.size)}\n"
    if outlook.plan.size == 1 {
      others += "  Any one of these:\n"
    } else if outlook.plan.size > 1 {
      others += "  One way:\n{format_openings(outlook.plan, targets, atlas.clocks)}"
      others += "  Each of these is part of some way, and needs at least:\n"
    }

    others += format_openings(outlook.openings, targets, atlas.clocks)
  }

  names = if finished.is_empty() { "none" } else { finished.join(", ") }
  "Finished: {names}\n{others}"
}

// Shows the trips, and then how far they take each unfinished square.
pub fn rota_tables(atlas: Atlas, plan: Rota) -> Text {
  var trips: List<List<Text>> = [["date", "hours", "square", "observer"]]
  for trip in plan.trips {
    date = date_of(trip.span.start, atlas.clocks)
    trips.push([
      zone.format("%a %F", date.start_of_day()),
      format_hours(Times.of([trip.span]), date, atlas.clocks),
      atlas.squares[trip.square].name,
      trip.observer,
    ])
  }

  var standings: List<List<Text>> = [["square", "now", "booked", "rota", "possible"]]
  for one in plan.standings {
    name = atlas.squares[one.square].name
    standings.push([name, "{one.now}", "{one.booked}", "{one.with_trips}", "{one.possible}"])
  }

  "{unicode.format_table(trips, [])}\n{unicode.format_table(standings, [])}"
}

fn heading(square: Square, progress: Progress) -> Text {
  name = printf.replace_control_chars(square.name)
  "{name}: {progress.met} of {progress.earned.size.with_noun("target", "targets")} met"
}

fn prospect(outlook: Outlook, target_count: Size) -> Text {
  more = outlook.plan.size.with_noun("more visit", "more visits")
  if outlook.reachable == target_count { return "{more} can finish it" }
  if outlook.plan.is_empty() { return "no other target can still be met" }
  "it can't be finished, but {more} can bring it to {outlook.reachable}"
}

// An opening that serves several targets has a line for each, and its date on the first alone.
fn format_openings(openings: [Opening], targets: [Target], clocks: zone.Zone) -> Text {
  var rows = List<List<Text>>()
  for opening in openings {
    for at, need in opening.needs {
      rows.push([
        if at == 0 { zone.format("    %a %F", opening.date.start_of_day()) } else { "      and" },
        targets[need.target].name,
        "{need.minutes} min",
        "within {format_hours(need.hours, opening.date, clocks)}",
      ])
    }
  }

  unicode.format_table(rows, [:left, :left, :right])
}
