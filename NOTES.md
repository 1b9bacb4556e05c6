# Notes

## Open questions
- **Do minutes add up over several visits?** SPEC.md says "set lengths of time". Here they add up.
  A target that has to be done in one visit sets its `shortest_visit` to its whole length.
- **Are a dawn and a dusk on one date one visit or two?** Here they're two, so only one of them is
  chosen unless the protocol asks for 0 days between visits. Windows of one date that overlap or
  touch make one visit.
- **May one visit serve several targets?** Here it may: a dawn hour in April counts toward both a
  dawn target and an early-season target.
- **Which remaining dates are worth listing?** Here, those that belong to a way of finishing the
  square in the fewest further visits. A date that would only help in a longer way is left out.

## Rules that must always hold
1. Only minutes that someone watched, in a target's season and window and in good weather, count.
2. Two people watching together earn the minutes only once.
3. Visits chosen for a square are always at least the required days apart.
4. No other combination of a square's visits meets more targets than the chosen one.
5. Adding another outing never makes a square less complete.
6. No volunteer is sent out for nothing, and no square is given up while it can still be finished.
