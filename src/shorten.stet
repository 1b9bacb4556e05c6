// Cuts a square's trips down to the minutes that it needs.

import ./survey { Square }
import ./times { Minute, Span, Times }
import ./trips { Trip, falls_short, has_a_visit_each, met_with, reaches, would_watch }

// Says that the square meets fewer than this many targets if no trip has the `missed` minute.
pub spec fn is_needed(missed: Int, square: Square, trips: [Trip], targets: Int) -> Bool {
  every watched: Times {
    if every minute: Int {
      if watched.has(minute) {
        would_watch(square, trips, minute) and (minute != missed or square.was_watched(minute))
      }
    } {
      not square.survey.can_meet(watched, targets)
    }
  }
}

pub spec fn needs_both_ends(trip: Trip, square: Square, trips: [Trip], targets: Int) -> Bool {
  is_needed(trip.span.start, square, trips, targets)
    and is_needed(trip.span.end - 1, square, trips, targets)
}

pub spec fn are_just_enough(trips: [Trip], square: Square) -> Bool {
  opaque
  any targets: Int {
    reaches(square, trips, targets)
      and every trip in trips { needs_both_ends(trip, square, trips, targets) }
  }
}

// Shortens the trips, last first, as far as keeps the targets that they meet. One that isn't needed
// at all is left out.
pub fn shortened(square: Square, trips: [Trip]) -> List<Trip> {
  claim every cut in result {
    any trip in trips { cut.is_part_of(trip) }
  }

  claim if has_a_visit_each(square.survey, trips) { has_a_visit_each(square.survey, result) }
  claim are_just_enough(result, square)

  targets = met_with(square, trips)
  var done = List<Trip>()
  for at, trip in reverse trips {
    invariant every cut in done {
      any later in at..trips.size { cut.is_part_of(trips[later]) }
    }

    invariant if has_a_visit_each(square.survey, trips) { has_a_visit_each(square.survey, done) }
    invariant reaches(square, trips[..at] + done, targets)

    // Shortening an earlier trip can't make a later one's minutes spare.
    invariant every cut in done { needs_both_ends(cut, square, trips[..at] + done, targets) }

    if shortest(square, trips[..at] + copy done, trip, targets) is some(cut) { done.insert(0, cut) }
  }

  prove trips[..0] + done == done
  prove reaches(square, done, targets)
  done
}

// Shortens one trip from its end, and then from its start. More watching never hurts, so a binary
// search finds each length.
fn shortest(square: Square, others: [Trip], trip: Trip, targets: Size) -> Trip? {
  proved require reaches(square, others + [trip], targets)
  claim reaches(square, beside(others, result), targets)
  claim if result is some(cut) {
    cut.is_part_of(trip) and needs_both_ends(cut, square, others + [cut], targets)
  }

  first = trip.span.start
  end = first + (trip.span.end - first).partition_point(length => {
    is_too_short(part_of(trip, first, first + length), square, others, targets)
  })

  spare = (end - first).partition_point(skipped => {
    not is_too_short(part_of(trip, first + skipped + 1, end), square, others, targets)
  })

  prove reaches(square, beside(others, part_of(trip, first, end)), targets)
  prove if first < end {
    falls_short(square, beside(others, part_of(trip, first, end - 1)), targets)
  }

  prove reaches(square, beside(others, part_of(trip, first + spare, end)), targets)
  prove if first + spare < end {
    falls_short(square, beside(others, part_of(trip, first + spare + 1, end)), targets)
  }

  part_of(trip, first + spare, end)
}

fn part_of(trip: Trip, start: Minute, end: Minute) -> Trip? {
  if start < end { Trip { ..trip, span: Span { start, end } } } else { none }
}

spec fn beside(others: [Trip], part: Trip?) -> [Trip] {
  if part is some(trip) { others + [trip] } else { others }
}

fn is_too_short(part: Trip?, square: Square, others: [Trip], targets: Size) -> Bool {
  claim if result {
    falls_short(square, beside(others, part), targets)
  } else {
    reaches(square, beside(others, part), targets)
  }

  met = if part is some(trip) {
    met_with(square, others + [trip])
  } else {
    met_with(square, others)
  }

  met < targets
}
