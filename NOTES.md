# Notes

## Open questions
There are none.

## Rules that must always hold
1. Only minutes that someone watched, in a target's season and window and in good weather, count.
2. Two people watching together earn the minutes only once.
3. Visits chosen for a square are always at least the required days apart.
4. No other combination of a square's visits meets more targets than the chosen one.
5. Adding another outing never makes a square less complete.
6. No volunteer is sent out for nothing, and no square is given up while it can still be finished.
7. No outing of more than 24 hours in the organizer's file earns anything, or is dropped unnoticed.
8. When any days are required between visits, no minute counts in two chosen visits.
9. Nobody who keeps to a target's window loses minutes to another target's window.
10. The rota never sends anyone outside their free hours, or to two places at once, or leaves them too
    little time to travel.
11. If every booking and trip is kept, in the weather given, each square meets just the number of
    targets that the rota shows.
12. Without any one trip, or its first or last minute, its square would meet fewer targets.
13. A volunteer who has been taken off the rota has no trip.
14. With volunteers taken off, nobody is asked for a minute in a square that the full rota didn't ask
    of them.
15. No report is made from a row of sun.csv whose daylight is centred before 10:00 or after 16:00.
16. No row of the organizer's files is lost inside another.
17. The suggested way meets as many targets as it says. None of its visits could be a minute shorter,
    counting each line toward every target whose hours on that visit include all of the line's.
    Only where two targets' hours partly overlap may it ask for more.

## Other rules
- Minutes add up over visits. A target that has to be done in one visit sets its `shortest_visit` to
  its whole length.
- A dawn and a dusk on one date are two visits, so only one is chosen unless `days_apart` is 0.
  Windows of one date that overlap or touch make one visit.
- One visit may serve several targets.
- "More complete" means more targets met, and then more minutes in total, counting none beyond a
  target's length. So a new outing may change which targets are met, but never lowers how many.
- Days apart are counted between dates: 1 and 8 April are 7 apart, whatever the hour. The rule holds
  across seasons too.
- A visit's minutes needn't be unbroken, or by one person, even for `shortest_visit`.
- Where two dates' windows overlap and the protocol is accepted, each target gets its own window's
  minutes. For a target that has both windows, the earlier date keeps the shared minutes if the two
  dates could both be chosen.
- In refusing a protocol, two dates "could both be chosen" if they're at least `days_apart` apart,
  even if a `shortest_visit` is too long for one of them ever to earn.
- A window can't run from a sunset to a sunrise. For the night, write one such as `sunset+60` to
  `sunset+480`. The protocol may then be refused, as when `days_apart` is 1 and a summer night runs
  into another target's dawn.
- Each end of a window is at most 1,440 minutes from its sunrise or sunset.
- A row of sun.csv is for the daylight around its date's noon. A sunrise from 18:00 on is on the
  evening before. A sunset is the first after its sunrise, or after 06:00 if there's none.
- A sun time that's written with an offset is put on the atlas's clock before the middle of its
  daylight is found.
- An empty sunrise or sunset means that there is none, and the windows that need it stay shut on
  that date.
- A square that can't be finished still gets dates for the most targets that it can meet.
- Only dates on a way with the fewest further visits are listed.
- The suggested way to finish has the fewest visits, but not always the fewest minutes. It may give
  up a visit that's chosen today. A minute is spare if any choice of past visits would do without it.
- The way's visits are shortened last first. One that has no minute to spare keeps a line that its
  other lines already cover, so a target's own lines may add up to less than it lacks.
- A listed date asks for the least that any way with the fewest visits needs of it. If it serves
  several targets, that's the least in total, so another way may need less for one of them.
- Remaining dates take the weather file as it stands, and treat every other hour as fair.
- A local time that the clocks skip is refused, and one that they repeat needs an offset, as in
  `2027-10-31 01:30+01:00`.
- One bad row, an unknown square or a missing date in a sun table refuses the whole run.
- A line break in a cell is an LF or a CR. It's refused even in a row that's otherwise blank.
- The 24-hour limit is on rows of outings.csv. A program that builds its own `Square` has none.
- Outings that end in the future get a warning on standard error, except from `rota`.
- Where two dates' windows overlap, a trip with a minute in both is the one trip of both visits.
- Spaces around a name are dropped, in free.csv as in outings.csv. Capitals matter.
- Bookings are taken as given, even if they overlap, leave no time to travel or are outside free hours.
- A square that bookings will finish is still in the rota's second table, until it's finished.
- Only `rota` takes `--travel` and `--without`.
- Everyone named by `--without` is taken off at once. Each square that lost a trip then has its other
  trips shortened again, in the usual order, and loses any that it no longer needs.
- Spaces around a name given to `--without` aren't dropped. If several names aren't in free.csv, the
  message gives the first.
