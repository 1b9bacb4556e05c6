# Bird survey visits that count

A library for a bird atlas, with a small command. It trims outings to the parts that are valid,
chooses the visits that meet the most of each map square's targets, and lists the dates and hours on
which a volunteer could complete each unfinished square.

    stet build
    tmp/main outings example --now "2027-05-22 12:00"     # the parts of each outing that count
    tmp/main visits example --now "2027-05-22 12:00"      # the visits chosen for each target
    tmp/main remaining example --now "2027-05-22 12:00"   # finished squares, and dates for the rest

The last one prints:

    Finished: SK12

    SK13: 2 of 3 targets met; 1 more visit can finish it
      Any one of these:
        Sun 2027-05-23  late dawn  120 min  within 04:29-07:59
        ...
        Fri 2027-05-28  late dawn   45 min  within 04:23-07:53
        Sat 2027-05-29  late dawn   45 min  within 04:22-06:00, 06:45-07:52
    ...

SK13 had 75 of its 120 minutes on 21 May. A visit within a week of that has to replace it, and a
later one only has to top it up.

`--now` is the present unless you give it, and nothing after it counts. `--square SK13` reports on
one square. The exit code is 1 for a mistake in a file, 2 for a wrong option or a file that can't be
read, and 3 if output was lost.

## The organizer's files

The folder holds four files, as example/ does. Times are local, in whole minutes.

| File | What it has |
|-|-|
| protocol.json | The time zone, the squares, `days_apart`, named seasons and windows, and the targets. A window runs between two times such as `sunrise-30` and `sunset+60`. A target needs `minutes` in all, in any of its seasons and windows. A visit shorter than its optional `shortest_visit` earns nothing toward it. |
| sun.csv | `square,date,sunrise,sunset` for every date of the seasons. Rows with no square are the table for every square that has none of its own. |
| weather.csv | `square,start,end` for bad weather, past or forecast. A row with no square is for them all. |
| outings.csv | `square,observer,start,end` |

## The library

```stet
import /src/atlas { Atlas, Files }
import /src/outlook { Outlook }
import /src/times { Minute }

pub fn print_next_dates(files: Files, now: Minute) {
  for square in Atlas.parse(files).squares {
    if square.progress(now).is_finished() { continue }
    for opening in Outlook.of(square, now).plan { Console.print("{square.name} {opening.date}") }
  }
}
```

It reads no files and no clock. To do without the file formats, build a `Square` (src/survey.stet)
from a `Protocol` and a `SunTable` (src/protocol.stet).

The search is exact. With six targets, 1,000 squares and 20,000 outings take about a second. It
slows to seconds or more for each square if several overlapping targets each need dozens of visits.

## What's proved

These hold for every call of `Square.progress` that returns:

- A chosen visit has only minutes that someone watched, before now, outside bad weather, and in a
  target's season and window.
- Each minute earns once toward a target, however many people watched it.
- The chosen visits are at least the required days apart.
- No other combination of visits meets more targets, or as many with more minutes.
- Adding outings never lowers the number of targets met. If that stays the same, the total of
  minutes toward them doesn't fall.

## What's only tested

- That every valid minute is offered to the search, grouped into the right visits, and that the
  remaining dates are the right ones. Both are compared with a plain model that tries every
  combination, on generated squares.
- That the visits listed for each target add up to its minutes.
- That volunteers who watch for the minutes asked of them get what's promised.
- The split of each outing in the `outings` report, reading the files, time zones and the reports'
  text.

Indexes, sums and the order of the search's input are checked at run time.
