// Trims outings to their valid parts. A visit is all the watching of one square in one session,
// whoever did it, so it may come from several outings, and a long outing may make several visits.

import ./protocol { Target }
import ./sessions { Session }
import ./times { Span, Times, covers }

// `target_parts` has the minutes that count toward each target, in the protocol's order.
pub data Visit { target_parts: List<Times> }

// Returns the minutes in which at least one person was out, and the weather wasn't bad.
pub fn fair_watching(outings: [Span], bad_weather: Times) -> Times {
  claim every minute: Int {
    result.has(minute) == (covers(outings, minute) and not bad_weather.has(minute))
  }

  Times.of(outings).without(bad_weather)
}

pub fn visit_in(session: Session, watched: Times, targets: [Target]) -> Visit {
  require session.target_hours.size == targets.size
  claim result.target_parts.size == targets.size
  claim every at, target in targets {
    result.target_parts[at] == valid_part(watched, session.target_hours[at], target.shortest_visit)
  }

  Visit {
    target_parts: List.filled_by(
      targets.size,
      at => valid_part(watched, session.target_hours[at], targets[at].shortest_visit),
    ),
  }
}

pub fn valid_part(watched: Times, hours: Times, shortest_visit: Int) -> Times {
  spec is_long_enough = watched.intersection(hours).minutes() >= shortest_visit
  claim every minute: Int {
    result.has(minute) == (is_long_enough and watched.has(minute) and hours.has(minute))
  }

  part = watched.intersection(hours)
  if part.minutes() >= shortest_visit { part } else { Times.of([]) }
}

// Returns the minutes that count toward at least one target.
pub fn Visit.parts(self) -> Times { Times.of(@target_parts.flat_map(part => part.spans)) }

// Returns what the visit earns for each target.
pub fn Visit.minutes(self) -> List<Size> { @target_parts.map(part => part.minutes()) }
