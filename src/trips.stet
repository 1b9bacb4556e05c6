// A rota's trips, and what a square meets if they're kept.

import ./survey { Outing, Square, Survey }
import ./times { Span, Times }
import ./visits { fair_watching }

part proofs/trips

// The minutes that a volunteer needs between two squares.
pub type Travel = Int where 0 <= it <= 1440

// An unbroken time that a volunteer spends in the square at this position in the atlas.
pub data Trip { square: Size, observer: Text, span: Span }

// An outing, past or booked, takes up its observer's time just as this trip would.
internal fn Trip.of(square: Size, outing: Outing) -> Trip {
  // The code and its claims both call this, so they'd agree on a slip in it.
  claim result.square == square
    and result.observer == outing.observer
    and result.span == outing.span

  Trip { square, observer: outing.observer, span: outing.span }
}

internal spec fn Trip.has(self, minute: Int) -> Bool { @span.start <= minute < @span.end }

internal spec fn Trip.is_part_of(self, whole: Trip) -> Bool {
  @square == whole.square
    and @observer == whole.observer
    and whole.span.start <= @span.start
    and @span.end <= whole.span.end
}

// Says that whoever makes this trip could also make the other.
pub spec fn Trip.leaves_time_for(self, other: Trip, travel: Int) -> Bool {
  gap = if other.square == @square { 0 } else { travel }
  @observer != other.observer
    or @span.end + gap <= other.span.start
    or other.span.end + gap <= @span.start
}

// Says that each trip is within one visit, and no visit has a minute of two.
pub spec fn has_a_visit_each(survey: Survey, trips: [Trip]) -> Bool {
  every at, trip in trips {
    survey.is_in_one_visit(trip.span)
      and every earlier in 0..at { survey.keeps_apart(trips[earlier].span, trip.span) }
  }
}

pub spec fn would_watch(square: Square, trips: [Trip], minute: Int) -> Bool {
  (square.was_watched(minute) or any trip in trips { trip.has(minute) })
    and not square.bad_weather.has(minute)
}

// Says that keeping all of the square's outings and these trips meets at least this many targets.
pub spec fn reaches(square: Square, trips: [Trip], targets: Int) -> Bool {
  every watched: Times {
    if every minute: Int {
      watched.has(minute) or not would_watch(square, trips, minute)
    } {
      square.survey.can_meet(watched, targets)
    }
  }
}

// Says that they meet fewer than this many, and so does any part of them.
pub spec fn falls_short(square: Square, trips: [Trip], targets: Int) -> Bool {
  every watched: Times {
    if every minute: Int {
      would_watch(square, trips, minute) or not watched.has(minute)
    } {
      not square.survey.can_meet(watched, targets)
    }
  }
}

// Returns the fair watching that the square ends up with, if all its outings and these trips are
// kept.
pub fn watched_with(square: Square, trips: [Trip]) -> Times {
  claim every minute: Int { result.has(minute) == would_watch(square, trips, minute) }

  fair_watching(
    square.outings.map(outing => outing.span) + trips.map(trip => trip.span),
    square.bad_weather,
  )
}

// Counts the targets that it then meets.
pub fn met_with(square: Square, trips: [Trip]) -> Size {
  claim every targets: Int {
    if targets <= result {
      reaches(square, trips, targets)
    } else {
      falls_short(square, trips, targets)
    }
  }

  watched = watched_with(square, trips)
  problem = square.survey.problem(watched)
  best = problem.best()
  proof survey.best_is_the_most(square.survey, problem, watched, best.picks)
  proof watching_decides(square, trips, watched)
  problem.score(best.tally).met
}
