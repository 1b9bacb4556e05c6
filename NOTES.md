# Notes

## Rules that must always hold
1. Only minutes that someone watched, in a target's season and window and in good weather, count.
2. Two people watching together earn the minutes only once.
3. Visits chosen for a square are always at least the required days apart.
4. No other combination of a square's visits meets more targets than the chosen one.
5. Adding another outing never makes a square less complete.
6. Where windows overlap, nobody who keeps to a target's window loses minutes to another target's.
   Yet when any days are required between visits, no minute counts in two chosen visits.
7. No square is given up while it can still be finished.
8. Volunteers who do what's asked get what's promised. In the weather given, a square meets just the
   number of targets that its suggested way says, or that the rota shows for its bookings and trips.
9. No volunteer is sent out for nothing. A square would meet fewer targets without the first or last
   minute of any trip, or if any visit of its suggested way were a minute shorter, counting its lines
   as README.md says. Only where two targets' hours partly overlap may that way ask for more.
10. The rota never sends anyone outside their free hours, or to two places at once, or leaves them too
    little time to travel.
11. A volunteer who has been taken off the rota has no trip, and nobody else is then asked for a
    minute in a square that the full rota didn't ask of them.
12. A row of the organizer's files is refused, and never used or dropped unnoticed, if it has another
    row inside it, an outing of more than 24 hours, or daylight centred before 10:00 or after 16:00.

## Other rules
These are the rules that neither SPEC.md nor README.md gives.

### What counts
- A target that has to be done in one visit sets its `shortest_visit` to its whole length.
- A visit's minutes needn't be unbroken, or by one person, even for `shortest_visit`.
- The days between visits are required across seasons too, and between a dawn and a dusk of one date.
- "More complete" means more targets met, and then more minutes in total, counting none beyond a
  target's length. So a new outing may change which targets are met.
- Where two dates' windows overlap, the dates "could both be chosen" if they're at least `days_apart`
  apart, even if a `shortest_visit` is too long for one of them ever to earn.

### What remains
- Every hour that weather.csv doesn't list is taken to be fair.
- The suggested way has the fewest visits, but not always the fewest minutes, and may give up a visit
  that's chosen today. Its visits are shortened last first, as far as any choice of past visits
  allows. One that can't be shortened keeps a line that its other lines already cover.
- A listed date asks for the least that any way with the fewest visits needs of it. If it serves
  several targets, that's the least in total, so another way may need less for one of them.

### The rota
- Bookings are taken as given, even if they overlap, leave no time to travel or are outside free hours.
- Everyone named by `--without` is taken off at once, before any trip is shortened again.

### The files
- One bad row, an unknown square or a missing date in a sun table refuses the whole run.
- A line break in a cell is an LF or a CR. It's refused even in a row that's otherwise blank.
- Each end of a window is at most 1,440 minutes from its sunrise or sunset, and a window can't run
  from a sunset to a sunrise. For the night, write one such as `sunset+60` to `sunset+480`.
- In sun.csv, a sunrise from 18:00 on is on the evening before its date. A sunset is the first after
  its sunrise, or after 06:00 if there's none. A time with an offset is first put on the atlas's clock.
- An empty sunrise or sunset means that there is none, and the windows that need it stay shut on
  that date.
- A local time that the clocks skip is refused, and one that they repeat needs an offset, as in
  `2027-10-31 01:30+01:00`.
- Capitals in a name matter. Spaces around one are dropped in the files, but not after `--without`.
- A program that builds its own `Square` may give it outings of any length.

### The command
- Outings that end in the future get a warning on standard error, except from `rota`.
- Only `rota` takes `--travel` and `--without`.
- If several names after `--without` aren't in free.csv, the message gives the first.
