#!/bin/sh
# Adds the library to a new program, as a user would, and runs README.md's example there.
# That program also has to tell the two ways in which a survey is refused apart, and it relies on
# a Source being one of just four files.
set -e

project=$(cd "$(dirname "$0")/.." && pwd)
folder=$(mktemp -d)
trap 'rm -rf "$folder"' EXIT
cd "$folder"

stet new . tool empty
stet add "$project" local/birdsurvey
sed -n '/^```stet$/,/^```$/p' "$project/README.md" | grep -v '^```' > src/next_dates.stet
cp "$project"/example/* src/
cat > src/main.stet <<'END'
import local/birdsurvey {
  Atlas, Edge, Files, MissingSun, Protocol, SharedMinute, Source, SunTable, Survey,
  UnknownVolunteer, Window,
}
import time { Date }
import ./next_dates { print_next_dates, print_trips, print_trips_left }

const protocol: Str = embed "protocol.json"
const sun: Str = embed "sun.csv"
const weather: Str = embed "weather.csv"
const outings: Str = embed "outings.csv"
const free: Str = embed "free.csv"

table text_of(source: Source) -> Str {
  :protocol => protocol
  :sun      => sun
  :weather  => weather
  :outings  => outings
}

fn verdict(rules: Protocol, sun_table: SunTable) -> Text {
  _ = Survey(rules, sun_table) catch e {
    return match e {
      MissingSun(missing) => "no sun on {missing.date}"
      SharedMinute(found) => "shared by {found.earlier.date} and {found.later.date}"
    }
  }

  "accepted"
}

fn main() {
  files = Files { protocol: text_of(:protocol), sun, weather, outings }
  now = Date { year: 2027, month: 5, day: 29 }.start_of_day().seconds() / 60
  print_next_dates(files, now)
  print_trips(Atlas.parse(files), free, now)
  for name in ["Dee", "Gus", "Fay"] {
    print_trips_left(Atlas.parse(files), free, now, [name]) catch UnknownVolunteer(who) {
      Console.print("{who.name} is unknown")
    }
  }

  // The dusk becomes a night that runs into the next dawn.
  survey = Atlas.parse(files).squares[0].survey
  var rules = Protocol { ..survey.rules, days_apart: 1 }
  rules.targets[2].windows =
    [Window { from: Edge { event: :sunset }, to: Edge { event: :sunset, offset: 720 } }]
  Console.print(verdict(rules, survey.sun_table))
  Console.print(verdict(rules, Map()))
}
END

stet run > out
diff - out <<'END'
SK13 2027-05-29
SK22 2027-05-29
Gus goes to SK13
Gus goes to SK22
2 trips are left
0 trips are left
Fay is unknown
shared by 2027-04-01 and 2027-04-02
no sun on 2027-04-01
END
