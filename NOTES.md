# Notes

## Open questions
- **Do minutes add up over several visits?** SPEC.md says "set lengths of time". Here they add up.
  A target that has to be done in one visit sets its `shortest_visit` to its whole length.
- **Are a dawn and a dusk on one date one visit or two?** Here they're two, so only one of them is
  chosen unless the protocol asks for 0 days between visits. Windows of one date that overlap or
  touch make one visit.
- **May one visit serve several targets?** Here it may: a dawn hour in April counts toward both a
  dawn target and an early-season target.
- **Which remaining dates are worth listing?** Here, those that belong to a way of finishing the
  square in the fewest further visits. A date that would only help in a longer way is left out.
- **Which date does a visit after midnight have?** Here, that of its window's sunrise or sunset. So
  02:00 on 2 June, in the night of 1 June, is 7 days from the dawn of 8 June. Going by the clock's
  date would be stricter.
- **May a new outing change which targets are met?** Here it may, though never to fewer. Keeping
  every target that's been met would sometimes mean not meeting the most.
- **Do sun tables go by daylight or by the calendar?** Here a sunset at 00:10 ends its row's day. An
  almanac that lists it under the next date needs those cells moved up a row.
- **Must the search be exact for very long targets?** Here it is, and README.md says when that's too
  slow. A time limit would give up rules 4 and 6 below.

## Rules that must always hold
1. Only minutes that someone watched, in a target's season and window and in good weather, count.
2. Two people watching together earn the minutes only once.
3. Visits chosen for a square are always at least the required days apart.
4. No other combination of a square's visits meets more targets than the chosen one.
5. Adding another outing never makes a square less complete.
6. No volunteer is sent out for nothing, and no square is given up while it can still be finished.
7. No outing of more than 24 hours in the organizer's file earns anything, or is dropped unnoticed.
8. When any days are required between visits, no minute counts in two chosen visits.
9. Nobody who keeps to a target's window loses minutes to another target's window.

## Other rules
- "More complete" means more targets met, and then more minutes in total, counting none beyond a
  target's length. So a new outing may change which targets are met, but never lowers how many.
- Days apart are counted between dates: 1 and 8 April are 7 apart, whatever the hour. The rule holds
  across seasons too.
- A visit's minutes needn't be unbroken, or by one person, even for `shortest_visit`.
- Where two dates' windows overlap and the protocol is accepted, each target gets its own window's
  minutes. For a target that has both windows, the earlier date keeps the shared minutes if the two
  dates could both be chosen.
- In refusing a protocol, two dates "could both be chosen" if they're at least `days_apart` apart,
  even if a `shortest_visit` is too long for one of them ever to earn.
- A window can't run from a sunset to a sunrise. For the night, write one such as `sunset+60` to
  `sunset+480`. With `days_apart` 1, that may be refused: in summer it can run into the next dawn.
- Each end of a window is at most 1,440 minutes from its sunrise or sunset.
- A row of sun.csv is for the daylight around its date's noon. A sunrise from 18:00 on is on the
  evening before. A sunset is the first after its sunrise, or after 06:00 if there's none.
- An empty sunrise or sunset means that there is none, and the windows that need it stay shut on
  that date.
- A square that can't be finished still gets dates for the most targets that it can meet.
- The suggested way to finish has the fewest visits, but not always the fewest minutes. It may give
  up a visit that's chosen today.
- A listed date asks for the least that any way with the fewest visits needs of it. If it serves
  several targets, that's the least in total, so another way may need less for one of them.
- Remaining dates take the weather file as it stands, and treat every other hour as fair.
- A local time that the clocks skip is refused, and one that they repeat needs an offset, as in
  `2027-10-31 01:30+01:00`.
- One bad row, an unknown square or a missing date in a sun table refuses the whole run.
- The 24-hour limit is on rows of outings.csv. A program that builds its own `Square` has none.
- Outings that end in the future get a warning on standard error.
