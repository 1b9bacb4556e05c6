#!/bin/sh
# Adds the library to a new program, as a user would, and runs README.md's example there.
set -e

project=$(cd "$(dirname "$0")/.." && pwd)
folder=$(mktemp -d)
trap 'rm -rf "$folder"' EXIT
cd "$folder"

stet new . tool empty
stet add "$project" local/birdsurvey
sed -n '/^```stet$/,/^```$/p' "$project/README.md" | grep -v '^```' > src/next_dates.stet
cp "$project"/example/* src/
cat > src/main.stet <<'END'
import local/birdsurvey { Files }
import time { Date }
import ./next_dates { print_next_dates }

const protocol: Str = embed "protocol.json"
const sun: Str = embed "sun.csv"
const weather: Str = embed "weather.csv"
const outings: Str = embed "outings.csv"

fn main() {
  now = Date { year: 2027, month: 5, day: 29 }.start_of_day().seconds() / 60
  print_next_dates(Files { protocol, sun, weather, outings }, now)
}
END

stet run > out
diff - out <<'END'
SK13 2027-05-29
SK22 2027-05-29
END
