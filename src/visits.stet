// Trims outings to their valid parts. A visit is all the watching of one square in one session,
// whoever did it, so it may come from several outings, and a long outing may make several visits.

import ./protocol { Target }
import ./sessions { Session }
import ./times { Span, Times, covered_before, covers, last_minute, shared_before }

// `target_parts` has the minutes that count toward each target, in the protocol's order.
pub data Visit { target_parts: List<Times> }

// Returns the minutes in which at least one person was out, and the weather wasn't bad.
pub fn fair_watching(outings: [Span], bad_weather: Times) -> Times {
  claim every minute: Int {
    result.has(minute) == (covers(outings, minute) and not bad_weather.has(minute))
  }

  Times.of(outings).without(bad_weather)
}

pub fn visit_in(session: Session, watched: Times, targets: [Target]) -> Visit {
  require session.target_hours.size == targets.size
  claim result.target_parts.size == targets.size
  claim every at, target in targets {
    is_valid_part(result.target_parts[at], watched, session.target_hours[at], target.shortest_visit)
  }

  Visit {
    target_parts: List.filled_by(
      targets.size,
      at => valid_part(watched, session.target_hours[at], targets[at].shortest_visit),
    ),
  }
}

// Counts the watched minutes among the hours, each once, unless there are too few for a visit.
pub spec fn earnings(watched: Times, hours: Times, shortest_visit: Int) -> Int {
  count = shared_before(watched, hours, last_minute)
  if count >= shortest_visit { count } else { 0 }
}

// Says that the minute is one of those.
pub spec fn is_earning(minute: Int, watched: Times, hours: Times, shortest_visit: Int) -> Bool {
  watched.has(minute)
    and hours.has(minute)
    and shared_before(watched, hours, last_minute) >= shortest_visit
}

pub spec fn is_valid_part(part: Times, watched: Times, hours: Times, shortest_visit: Int) -> Bool {
  covered_before(part.spans, last_minute) == earnings(watched, hours, shortest_visit)
    and every minute: Int {
      part.has(minute) == is_earning(minute, watched, hours, shortest_visit)
    }
}

fn valid_part(watched: Times, hours: Times, shortest_visit: Int) -> Times {
  claim is_valid_part(result, watched, hours, shortest_visit)

  part = watched.intersection(hours)
  if part.minutes() >= shortest_visit { part } else { Times.of([]) }
}

// Returns the minutes that count toward at least one target.
pub fn Visit.parts(self) -> Times {
  claim every minute: Int {
    result.has(minute) == any part in @target_parts { part.has(minute) }
  }

  Times.of(@target_parts.flat_map(part => part.spans))
}

// Returns what the visit earns for each target.
pub fn Visit.minutes(self) -> List<Size> { @target_parts.map(part => part.minutes()) }
