// What a rota promises. `Rota.of` and `Rota.without` both claim `keeps_the_rules`, and that's all
// that the two proofs here require, so each of those holds of both.

part of rota

// Says that the trips can all be made, and that they and the standings come from the squares in the
// way that the proofs below need.
pub spec fn Rota.keeps_the_rules(
  self,
  squares: [Square],
  free: [FreeHours],
  now: Minute,
  travel: Travel,
) -> Bool {
  (every trip in @trips { can_be_made(trip, squares, free, now, travel) })
    and (every at, trip in @trips {
      every earlier in 0..at { can_both_be_made(@trips[earlier], trip, squares, travel) }
    })
    and any by_square: [List<Trip>] { @is_drawn_from(by_square, squares) }
}

// Says that the trip is from now on, in one visit's windows and in its volunteer's free hours for
// its square, and leaves time for all of their outings.
pub spec fn can_be_made(
  trip: Trip,
  squares: [Square],
  free: [FreeHours],
  now: Minute,
  travel: Travel,
) -> Bool {
  square = squares.get(trip.square) else return false
  square.survey.is_in_one_visit(trip.span)
    and (every minute in trip.span.start..trip.span.end {
      minute >= now and any row in free { row.allows(trip.observer, square.name, minute) }
    })
    and every at, other in squares {
      every outing in other.outings { trip.leaves_time_for(Trip.of(at, outing), travel) }
    }
}

// Says that there's time for both trips, and that they aren't for the same visit.
pub spec fn can_both_be_made(one: Trip, other: Trip, squares: [Square], travel: Travel) -> Bool {
  one.leaves_time_for(other, travel)
    and (one.square != other.square
      or (squares.get(one.square) is some(square)
        and square.survey.keeps_apart(one.span, other.span)))
}

// Says that one of the trips is in the square at this position, at that minute.
pub spec fn is_on_a_trip(trips: [Trip], at: Size, minute: Int) -> Bool {
  any trip in trips {
    trip.square == at and trip.span.start <= minute < trip.span.end
  }
}

// Says that `later` is the square at `at`, once all of its outings and its share of the trips are
// over, with no other watching. The trips leave out the `missed` minute, if there is one.
pub spec fn were_kept(
  trips: [Trip],
  missed: Int?,
  squares: [Square],
  at: Size,
  later: Square,
  then: Minute,
) -> Bool {
  square = squares.get(at) else return false
  identical(later.survey, square.survey)
    and later.bad_weather == square.bad_weather
    and every minute: Int {
      later.was_watched(minute)
          == (square.was_watched(minute) or (is_on_a_trip(trips, at, minute) and missed != minute))
        and (minute < then or not later.was_watched(minute))
    }
}

// Says that `met` is the number shown for the square, if just its bookings were kept or its trips
// too.
pub spec fn Rota.foretells(self, met: Int, squares: [Square], later: Square, then: Minute) -> Bool {
  every one in @standings {
    (if were_kept([], none, squares, one.square, later, then) { met == one.booked })
      and if were_kept(@trips, none, squares, one.square, later, then) { met == one.with_trips }
  }
}

pub proof fn the_rota_keeps_its_promise(
  plan: Rota,
  squares: [Square],
  free: [FreeHours],
  now: Minute,
  travel: Travel,
  later: Square,
  then: Minute,
) {
  require plan.keeps_the_rules(squares, free, now, travel)
  claim if later.progress(then) returns progress {
    plan.foretells(progress.met, squares, later, then)
  } by {
    survey.progress_is_the_most(later, then, later.progress(then))
    standings_come_true(plan, squares, later, then, later.progress(then).met)
  }
}

// Says that the rota was kept in both versions of a square, but for the first or last minute of one
// trip in `cut`.
pub spec fn Rota.loses_an_end(
  self,
  squares: [Square],
  kept: Square,
  cut: Square,
  then: Minute,
) -> Bool {
  any trip in @trips {
    were_kept(@trips, none, squares, trip.square, kept, then)
      and (were_kept(@trips, trip.span.start, squares, trip.square, cut, then)
        or were_kept(@trips, trip.span.end - 1, squares, trip.square, cut, then))
  }
}

pub proof fn no_trip_has_a_minute_to_spare(
  plan: Rota,
  squares: [Square],
  free: [FreeHours],
  now: Minute,
  travel: Travel,
  kept: Square,
  cut: Square,
  then: Minute,
) {
  require plan.keeps_the_rules(squares, free, now, travel)
  claim if kept.progress(then) returns full and cut.progress(then) returns less {
    if plan.loses_an_end(squares, kept, cut, then) { less.met < full.met }
  } by {
    // Each progress is the most that its square's watching can meet.
    survey.progress_is_the_most(kept, then, kept.progress(then))
    survey.progress_is_the_most(cut, then, cut.progress(then))
    every_end_is_needed(
      plan,
      squares,
      kept,
      cut,
      then,
      kept.progress(then).met,
      cut.progress(then).met,
    )
  }
}

// `Rota.without` also claims these two, which compare its rota with the full one.

// Says that each trip is within one that the other rota gives the same volunteer in the same
// square.
pub spec fn Rota.asks_no_more_than(self, full: Rota) -> Bool {
  every trip in @trips {
    any whole in full.trips {
      whole.observer == trip.observer
        and whole.square == trip.square
        and whole.span.start <= trip.span.start
        and trip.span.end <= whole.span.end
    }
  }
}

// Says that it has all of the other rota's trips, in each square where these volunteers had none.
pub spec fn Rota.leaves_other_squares_alone(self, full: Rota, names: [Text]) -> Bool {
  every trip in full.trips {
    @trips.has(trip)
      or any gone in full.trips { gone.square == trip.square and names.has(gone.observer) }
  }
}
