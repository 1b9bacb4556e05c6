#!/bin/sh
# Runs the built program, $PROGRAM, on a two-day survey, by the real clock and as of an earlier time.
set -e

folder=$(mktemp -d)
trap 'rm -rf "$folder"' EXIT
cd "$folder"

cat > protocol.json <<'END'
{"time_zone": "Europe/Oslo", "squares": ["A", "B"], "days_apart": 1,
 "seasons": {"early": {"first": "2020-04-01", "last": "2020-04-02"}},
 "windows": {"dawn": {"from": "sunrise", "to": "sunrise+120"}},
 "targets": [{"name": "dawn", "seasons": ["early"], "windows": ["dawn"], "minutes": 60}]}
END
printf 'square,date,sunrise,sunset\n,2020-04-01,06:42,20:02\n,2020-04-02,06:39,20:04\n' > sun.csv
printf 'square,start,end\n' > weather.csv
printf 'square,observer,start,end\nA,Ann,2020-04-01 06:00,2020-04-01 07:42\n' > outings.csv

"$PROGRAM" remaining . > out
"$PROGRAM" remaining . --now '2020-04-02 07:00' --square B >> out
diff - out <<'END'
Finished: A

B: 0 of 1 target met; no other target can still be met
Finished: none

B: 0 of 1 target met; 1 more visit can finish it
  Any one of these:
    Thu 2020-04-02  dawn  60 min  within 07:00-08:39
END

# A report that can't be written is never taken for a success. Not every system has a full device.
if [ -c /dev/full ]; then
  code=0
  "$PROGRAM" visits . > /dev/full 2> errors || code=$?
  test "$code" = 3
  head -n 1 errors | grep -q '^birdsurvey: output was lost: '
fi
