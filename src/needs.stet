// What a visit asks for each target, and how far that serves the other targets too.

import ./times { Times, last_minute, shared_before }

// Watch for `minutes` within `hours`, for the target at this position in the protocol.
pub data Need { target: Size, minutes: Size, hours: Times }

// Says that these times have the minutes that are asked for, wherever in the hours they fall.
pub spec fn are_met(needs: [Need], later: Times) -> Bool {
  every need in needs {
    shared_before(later, need.hours, last_minute) >= need.minutes
  }
}

// Counts the minutes of these hours that are watched, however the needs are met. A need counts if
// its hours are all among them. Two add up only if they have no minute in common.
// allow(deep-input): it goes one level deeper for each target of the protocol, at most.
pub fn sure_minutes(needs: [Need], hours: Times) -> Size {
  decreases needs.size
  claim every later: Times {
    if are_met(needs, later) { shared_before(later, hours, last_minute) >= result }
  }

  at = needs.find_where(need => need.hours.without(hours).is_empty()) else return 0
  (first, rest) = (needs[at], needs[at + 1..])
  other_hours = hours.without(first.hours)
  prove every later: Times {
    shared_before(later, hours, last_minute)
      == shared_before(later, first.hours, last_minute)
        + shared_before(later, other_hours, last_minute)
  } by {
    times.parts_share_it_all(later, hours, first.hours, other_hours, last_minute)
  }

  with_first = first.minutes + sure_minutes(rest, other_hours)
  if rest.all(need => need.hours.intersection(first.hours).is_empty()) { return with_first }
  max(with_first, sure_minutes(rest, hours))
}
