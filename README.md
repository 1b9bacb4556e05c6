# Bird survey visits that count

A local bird atlas needs each of its map squares watched for set lengths of time, at set times of the
day and year. This library and its small command are for the atlas's organizer. They work out which
parts of the volunteers' outings count, which squares are finished, and when each of the others could
still be completed. Given volunteers' free hours, they also draw up a rota.

## The words used here

- A **season** is a run of dates, such as 1 to 31 May.
- A **window** is a part of the day that goes by the sun. A dawn window might be from 30 minutes before
  sunrise to 3 hours after it.
- A **target** is a number of minutes for which each square has to be watched, in certain seasons and
  windows, such as 120 minutes of dawn in May. A square is finished when it has met every target.
- An **outing** is one person's time in one square. Its minutes are **valid** for a target if they're
  in that target's season and window, and the weather wasn't bad.
- A **visit** is all the valid watching of a square in one window of one date, whoever did it. Windows
  of one date that touch or overlap make one visit. Minutes add up over visits, and one visit may
  serve several targets.
- The **protocol** sets out the seasons, windows and targets, and the days that are required between
  two visits to a square. Visits that are closer can't both count, so the program **chooses** the ones
  that meet the most targets.
- A **way** is a set of further visits, as few as possible, that brings a square to the most targets
  that it can still meet.

## Finding what remains

The folder example/ holds an atlas of four squares. Each needs 120 minutes of dawn in April (early),
120 more in May (late), and 45 minutes of one dusk, with 7 days between visits. Build the command from
the top of the project:

    stet build src/birdsurvey/main.stet -o tmp/birdsurvey

Then ask what remains at noon on 22 May:

```console
$ tmp/birdsurvey remaining example --now "2027-05-22 12:00"
Finished: SK12

SK13: 2 of 3 targets met; 1 more visit can finish it
  Any one of these:
    Sun 2027-05-23  late dawn  120 min  within 04:29-07:59
    Mon 2027-05-24  late dawn  120 min  within 04:27-07:57
    Tue 2027-05-25  late dawn  120 min  within 04:26-07:56
    Wed 2027-05-26  late dawn  120 min  within 04:25-07:55
    Thu 2027-05-27  late dawn  120 min  within 04:24-07:54
    Fri 2027-05-28  late dawn   45 min  within 04:23-07:53
    Sat 2027-05-29  late dawn   45 min  within 04:22-06:00, 06:45-07:52
    Mon 2027-05-31  late dawn   45 min  within 04:20-07:50

SK22: 1 of 3 targets met; 2 more visits can finish it
  One way:
    Sat 2027-05-22  dusk        45 min  within 20:06-22:06
    Sat 2027-05-29  late dawn  120 min  within 04:22-07:52
  Each of these is part of some way, and needs at least:
    Sat 2027-05-22  dusk        45 min  within 20:06-22:06
    Sun 2027-05-23  late dawn  120 min  within 04:29-07:59
    Sun 2027-05-23  dusk        45 min  within 20:08-22:08
    Mon 2027-05-24  late dawn  120 min  within 04:27-07:57
    Mon 2027-05-24  dusk        45 min  within 20:09-22:09
    Sat 2027-05-29  late dawn  120 min  within 04:22-07:52
    Sun 2027-05-30  dusk        45 min  within 20:17-22:17
    Mon 2027-05-31  late dawn  120 min  within 04:20-07:50
    Mon 2027-05-31  dusk        45 min  within 20:19-22:19

SK23: 2 of 3 targets met; no other target can still be met
```

Each line with a date is a visit that a volunteer could make. It gives the target, the minutes needed,
and the hours in which they have to fall. SK13 had 75 of its 120 minutes on 21 May. A visit within a
week of that has to replace it, and a later one only has to top it up.

SK22 needs several visits, so it also gets a **suggested way**, under "One way". The dates listed
after that are all the visits that are part of any way.

A visit that's asked to serve several targets has a line for each. A line's minutes count toward every
target whose hours on that visit include all of the line's hours. So if one target were a total over
all dawns and dusks, 120 minutes of dawn would also give it 120, even if that visit's line for the
total said 75. Lines whose hours have no minute in common add up. Counting so, no visit of the
suggested way asks for a minute that could be dropped with nothing else changed. Where two targets'
hours only partly overlap, it may ask for more.

## Seeing what has counted

`visits` shows the visits that were chosen for each target, and `outings` shows the parts of each
outing that are valid, and that are in a chosen visit.

```console
$ tmp/birdsurvey visits example --now "2027-05-22 12:00" --square SK12
SK12: 3 of 3 targets met
  early dawn  120 of 120 min  142 on 2027-04-03
  late dawn   120 of 120 min  60 on 2027-05-02, 70 on 2027-05-10
  dusk          45 of 45 min  75 on 2027-05-18
```

```console
$ tmp/birdsurvey outings example --now "2027-05-22 12:00" --square SK12
square  observer  date        out          valid                     counted
SK12    Ann       2027-04-03  05:30-08:15  06:08-07:30, 08:00-08:15  06:08-07:30, 08:00-08:15
SK12    Bo        2027-04-03  07:00-09:00  07:00-07:30, 08:00-09:00  07:00-07:30, 08:00-09:00
SK12    Ann       2027-05-02  05:30-06:30  05:30-06:30               05:30-06:30
SK12    Cai       2027-05-06  05:30-07:10  05:30-07:10               -
SK12    Bo        2027-05-10  05:30-06:40  05:30-06:40               05:30-06:40
SK12    Cai       2027-05-18  19:00-21:15  20:00-21:15               20:00-21:15
```

Ann and Bo were out together on 3 April, and earn those minutes only once. Cai's dawn of 6 May is too
close to the two around it, which meet the target between them.

`--now` is the present unless you give it, and nothing after it counts in these three reports.
`--square` reports on one square. The exit code is 1 for a mistake in a file, 2 for a wrong option or a
file that can't be read, and 3 if output was lost.

## The organizer's files

An atlas's folder holds these files, as example/ does. Only `rota` needs or reads free.csv. Times are
local, in whole minutes.

| File | What it has |
|-|-|
| protocol.json | The time zone, the squares, `days_apart`, named seasons and windows, and the targets. A window runs between two times such as `sunrise-30` and `sunset+60`. A target needs `minutes` in all, in any of its seasons and windows. A visit shorter than its optional `shortest_visit` earns nothing toward it. |
| sun.csv | `square,date,sunrise,sunset` for every date of the seasons. Rows with no square are the table for every square that has none of its own. |
| weather.csv | `square,start,end` for bad weather, past or forecast. A row with no square is for them all. |
| outings.csv | `square,observer,start,end`. An outing that lasts more than 24 hours, by elapsed time, is refused. Enter a longer watch as several rows, which earn the same. Bad weather may be any length. |
| free.csv | `square,observer,start,end` for the hours when a volunteer could go to a square. A row with no square is for any. Rows may be any length, and one person's rows for a square join where they touch or overlap. A name can't be empty, and must be written just as in outings.csv. |

The four CSV files may have extra columns and quoted cells, but no cell may have a line break, even
in an extra column or the header. So don't use `"` as a ditto mark, which CSV reads as the start of a
cell that runs on to the next `"`. Such a row is refused, by the line on which it begins.

A row of sun.csv goes by daylight: it has the sunrise before its date's noon, and the sunset after
it. If your almanac goes by the calendar, move each sunset after midnight up to the row of the date
before, and each sunrise before midnight down to the row of the date after.

A row that has both times is refused unless the point halfway between them, by the clock, is from
10:00 to 16:00 on its date, both included. That goes for rows outside the seasons too. It catches a
sunset on a 12-hour clock, and swapped columns, but not a smaller slip or one in a row with an empty
time. A sun table that a program builds itself has no such limit.

A visit has its window's date, even after midnight, and days apart are counted between those dates.
So 02:00 on 2 June, in the night of 1 June, is 7 days from the dawn of 8 June.

When `days_apart` is 1 or more, a protocol is refused if some minute would be valid on two dates that
could both be chosen, as when one target's night runs into another's dawn and 1 day is required. The
message names the first square affected, and the two dates and a target of each. Shorten a window or
change `days_apart`. Windows may still touch, and may overlap if:

- their dates are too close for both to be chosen,
- every target that has the minute on the later date has it on the earlier one, which keeps it, or
- `days_apart` is 0.

## The rota

The rota says who goes where. Each line of its first table is a **trip**, on which one volunteer is
asked to spend an unbroken time in one square.

```console
$ tmp/birdsurvey rota example --now "2027-05-22 12:00"
date            hours        square  observer
Sat 2027-05-22  20:06-20:51  SK22    Eli
Fri 2027-05-28  06:00-06:45  SK13    Dee
Sat 2027-05-29  04:22-06:22  SK22    Gus

square  now  booked  rota  possible
SK13    2    2       3     3
SK22    1    1       3     3
SK23    2    2       2     2
```

An outing's minutes from now on are a **booking**, and the rota takes it that each will be kept.
The second table has each square that's unfinished now, with the targets that it meets now, with
bookings, with bookings and trips, and at most. Recruit where `rota` is less than `possible`.
`--square` shows one square's lines of the whole atlas's rota.

A trip is within its volunteer's free hours and one visit's windows. It may wait out bad weather, and
may top up minutes that are watched or booked. A visit gets one trip at most. A trip never overlaps
its volunteer's other trips or outings, and is at least `--travel MINUTES` from those in other
squares, past ones included. That's 0 to 1440, and 30 unless you give it after `rota`.

Squares are served one at a time. Those with the most targets met, counting bookings, go first, and
ties are in the protocol's order. For each square, the rota:

1. Reaches the most targets that the hours left allow, in the fewest trips. It may give up a visit
   that's made or booked.
2. Prefers, among equal sets of trips, the one whose first trip starts earliest at its longest, and
   then whose volunteer's name sorts first by character code, and likewise for each later trip.
3. Shortens the trips, last first, each from its end and then from its start, as far as keeps that
   many targets.

It has two limits:

- Serving squares in turn may not give the best rota for the whole atlas. An earlier square's trips
  stand, even if they take the only hours that would have finished a later one.
- Where two dates' windows overlap, as when a night runs into the next dawn, the choice may not be
  the best. A trip that reaches into both at its longest is the only one for either visit, so a
  square may miss a target that two shorter trips would meet. The rules for a trip still hold.

### When a volunteer drops out

Leave their rows in free.csv, and add `--without NAME` to the command that gave the rota you sent
out. Keep the same files, `--travel` and `--now`. If you didn't give `--now` then, give the time at
which you ran it. Repeat the option for several volunteers. A name that isn't in free.csv, exactly as
given, is refused with exit code 2.

```console
$ tmp/birdsurvey rota example --now "2027-05-22 12:00" --without Dee
date            hours        square  observer
Sat 2027-05-22  20:06-20:51  SK22    Eli
Sat 2027-05-29  04:22-06:22  SK22    Gus

square  now  booked  rota  possible
SK13    2    2       2     3
SK22    1    1       3     3
SK23    2    2       2     2
```

The rota is drawn up as ever, and then their trips are taken off. No trip is added, lengthened or
handed to someone else. `rota` becomes the targets met with bookings and everyone else's trips. The
volunteer's own outings and bookings still count.

**Check the other trips in each square that they had a trip in.** Nobody is sent out for nothing, so
those are shortened again, as in step 3, and one that's no longer any use is left out. If Gus had 90
minutes of a 120-minute target and Eli the other 30, `--without Eli` drops Gus's trip too. If you find
a stand-in for Eli's trip, Gus is still needed as in the full rota.

## The library

Add it to a Stet program with `stet add DIR local/birdsurvey`, where DIR is this folder.
birdsurvey.stet lists its types. A `Minute` counts minutes since 1970 began in UTC. An `Outlook` is
what remains for one square: its field `plan` is the suggested way, and `openings` has the listed dates.

```stet
import local/birdsurvey { Atlas, Files, Minute, Outlook, Rota }

pub fn print_next_dates(files: Files, now: Minute) {
  for square in Atlas.parse(files).squares {
    if square.progress(now).is_finished() { continue }
    for opening in Outlook.of(square, now).plan { Console.print("{square.name} {opening.date}") }
  }
}

pub fn print_trips(atlas: Atlas, free_csv: Str, now: Minute) {
  for trip in Rota.of(atlas.squares, atlas.parse_free_hours(free_csv), now, travel: 45).trips {
    Console.print("{trip.observer} goes to {atlas.squares[trip.square].name}")
  }
}

pub fn print_trips_left(atlas: Atlas, free_csv: Str, now: Minute, gone: [Text]) {
  rota = Rota.without(gone, atlas.squares, atlas.parse_free_hours(free_csv), now, travel: 45)
  Console.print("{rota.trips.size} trips are left")
}
```

It reads no files and no clock. To do without the file formats, build a `Square` (src/survey.stet)
from a `Protocol` and a `SunTable` (src/protocol.stet). `Survey(rules, sun_table)` fails with
`MissingSun` if the table lacks a date, or `SharedMinute` if a minute could count in two visits.
`parse_free_hours` fails with `BadFreeHours`, and a program may build its own `FreeHours` instead.
`Rota.without` fails with `UnknownVolunteer` if a name isn't in the free hours.

## How long it takes

The search is exact, and has no time limit. These took the times shown on one core, whose speed
varied about twofold:

| Atlas | Time |
|-|-|
| One year, six targets, 1,000 squares and 20,000 outings | about a second for each report |
| The example's protocol, 800 squares, 200 volunteers and 5,000 free times | 1 to 4 s for `rota` |
| Four years, eight 2-hour targets, 100 squares with 20 outings each | under a second for `remaining` or `rota` |
| The same with 3-hour targets | 3 to 6 s for `remaining` |
| One year, six 5-hour targets, 100 squares, 1,500 free times of up to 2 hours | 3 to 7 s for `rota` |

It's slow when a square's targets could be partly met in very many combinations. Each target whose
seasons overlap another's, or come round again, multiplies those by about the number of visits that it
needs. So do past visits that clash, and free times of many lengths. Starting from the atlases above:

| Change | Time |
|-|-|
| Four years: the eight targets are 4, 5 or 7 hours long | 0.2 s, 3 s or 12 to 30 s **for each square** |
| Four years: a ninth target is a total over all the windows, so each visit serves two | 1 s for each square |
| Four years: a square has 60 or 200 short outings, and years still to come | 1 s or 30 s for that square |
| One year's rota: the six targets are 10 hours long | 2 minutes in all |
| One year's rota: a night runs into the next dawn, so each trip needs its own search | 30 s in all |

`rota` also searches the remaining dates of each unfinished square, for `possible`, so it slows on
long targets over several years too. `remaining --square` searches just one square, but
`rota --square` still serves them all.

## What's proved

Apart from the first, these rules are about the library's answers, given a protocol, sun times,
weather, outings and free hours. Reading those from the files, and printing the answers, is only
tested. The proofs cover every call that returns, and don't say how long it takes.

**The files** (`Atlas.parse`)

- No square gets an outing of more than 24 hours. That the row is refused, and not dropped or cut
  short, is only tested.

**The calendar** (`Survey`)

- Every minute in a target's season and window is valid for that target, and no other minute is.
- A minute is valid on its window's date. If a target's windows have it on two dates that could both
  be chosen, only the earlier date gets it.
- Two of a date's minutes are in the same visit exactly when its windows don't shut between them.
- Building a `Survey` fails with `MissingSun` exactly when the sun table lacks a date of some season.
- Otherwise it fails exactly when days are required between visits, and some minute is valid on two
  dates that are at least that far apart. The `SharedMinute` gives the earliest such minute, the two
  dates, and a target for each.

**Trimming** (`Square.trimmed_outings`)

- Each outing is listed once. Its valid part is just its minutes that are before now, outside bad
  weather, and in a target's season and window.
- Its counted part is just its minutes that are in a chosen visit, and those are all valid.

**Progress** (`Square.progress`)

- A chosen visit has only minutes that someone watched, before now, outside bad weather, and in a
  target's season and window. Each target gets all of the visit's minutes that are valid for it, or
  none if they're fewer than its `shortest_visit`.
- Each minute earns once toward a target, however many people watched it.
- The chosen visits are at least the required days apart, going by the dates of their windows.
- If any days are required between visits, no minute is in two chosen visits, for any targets.
- Each target's minutes are what the listed visits earn for it, up to its length. A square is
  finished exactly when those visits meet every target.
- No other combination of visits meets more targets, or as many with more minutes.
- Adding outings never lowers the number of targets met. If that stays the same, the total of
  minutes toward them doesn't fall.

**What remains** (`Outlook.of`), provided that the bad weather and the watching before now stay as
they were given. A square's outlook gives the most targets that it can still reach, the suggested
way, and the listed visits.

- No further outings can bring a square to more targets than its outlook says, or to as many in
  fewer visits than its suggested way has.
- If volunteers watch for the minutes that the suggested way asks, anywhere in the hours given, the
  square meets that many targets. A way is suggested exactly when that's more than it has met already.
- The hours given for a target are all of that visit's valid minutes from now on, outside bad
  weather, and no others. There are enough of them for the minutes asked.
- Every visit of every way is listed.
- Each listed visit is part of a way: its minutes are enough if the way's other visits are
  watched in full. If one visit is enough, any listed one will do.

**The rota** (`Rota.of` and `Rota.without`), whether or not two dates' windows overlap. These rules
say that its trips can be made and aren't wasted. They don't say that it finds the trips that it could.

- Every minute of a trip is from now on, and in its volunteer's free hours for that square.
- A trip overlaps none of its volunteer's other trips or outings, and leaves the time to travel to
  and from those in other squares. Two spellings of a name count as two people.
- A trip is within one visit's windows, and no visit has minutes of two trips.
- If a square's bookings are kept, in the weather given and with no other watching, it meets exactly
  the number of targets shown as `booked`. If its trips are kept too, it meets exactly the number shown
  as `rota`.
- A square would meet fewer targets without any one of its trips, or that trip's first or last minute.

**Taking volunteers off** (`Rota.without`)

- A volunteer who has been taken off has no trip.
- Each trip is all or part of one that the full rota gave the same volunteer in the same square.
- A square in which none of them had a trip keeps all of its trips. In the other squares, anyone's
  trip may be shortened or dropped.
- It fails exactly when some name isn't in the free hours, and `UnknownVolunteer` has such a name.

## What's only tested

- That no visit of the suggested way has a minute to spare, and that a listed date asks for no more
  minutes than are needed.
- Which of several equally good ways is suggested.
- That the rota reaches the most targets in the fewest trips, or finds any trips at all.
- The order in which it serves squares, how it breaks ties, and which minutes shortening keeps.
- Which squares are in the rota's second table, its `now` and `possible`, and the order of its lines.
- That with volunteers taken off, shortening the others' trips again costs no target, and that the
  order of the names, or repeating one, makes no difference.
- That outings and dates are listed in order, and no visit is listed twice.
- That sun times which are centred outside 10:00 to 16:00, and cells with line breaks, are refused.
- Reading the files, which date a sun time falls on, time zones, the command's options, and the
  text of reports and refusals, including which square is named. So a report could misprint an
  answer that's proved.

The calendar, its refusals, trimming, progress and the outlook are also compared with a plain model
that goes minute by minute and tries every combination (src/model.tests). Its generated squares have
six days, up to four targets, and nights, storms and dates with no sunrise or sunset. The squares
that are accepted are written out as files and read back, across both of London's clock changes.
The rota has a model too (src/rota_model.tests), for up to three such squares and three volunteers,
with every set of them taken off. The search is compared with one that takes no short cuts
(src/choice.tests), and test/long_searches.py times it on large atlases.

Indexes, sums and the order of the search's input are checked at run time.

To check all of this, run `stet prove --thorough` and then `stet test --thorough --scripts`. The scripts
also run this page's examples.
