// Cuts a square's trips down to the minutes that it needs.

import ./survey { Outing, Square }
import ./times { Minute, Span }

// Shortens the trips, last first, as far as keeps the targets that they meet. One that isn't needed
// at all is left out.
pub fn shortened(square: Square, trips: [Outing]) -> List<Outing> {
  claim every cut in result {
    any trip in trips { cut.is_part_of(trip) }
  }

  claim if square.survey.has_a_visit_each(trips) { square.survey.has_a_visit_each(result) }

  targets = square.met_with(trips)
  var done = List<Outing>()
  for at, trip in reverse trips {
    invariant every cut in done {
      any later in at..trips.size { cut.is_part_of(trips[later]) }
    }

    invariant if square.survey.has_a_visit_each(trips) { square.survey.has_a_visit_each(done) }

    if shortest(square, trips[..at] + copy done, trip, targets) is some(cut) { done.insert(0, cut) }
  }

  done
}

// Shortens one trip from its end, and then from its start. More watching never hurts, so a binary
// search finds each length.
fn shortest(square: Square, others: [Outing], trip: Outing, targets: Size) -> Outing? {
  claim if result is some(cut) { cut.is_part_of(trip) }

  first = trip.span.start
  end = first + (trip.span.end - first).partition_point(length => {
    met_beside(square, others, part_of(trip, first, first + length)) < targets
  })

  start = end - (end - first).partition_point(length => {
    met_beside(square, others, part_of(trip, end - length, end)) < targets
  })

  part_of(trip, start, end)
}

fn part_of(trip: Outing, start: Minute, end: Minute) -> Outing? {
  if start < end { Outing { ..trip, span: Span { start, end } } } else { none }
}

fn met_beside(square: Square, others: [Outing], part: Outing?) -> Size {
  if part is some(trip) { square.met_with(others + [trip]) } else { square.met_with(others) }
}
