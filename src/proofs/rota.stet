// Why the rota keeps its rules: each square's trips do, and the rota lists just those.

part of rota

spec fn are_by_square(by_square: [List<Trip>]) -> Bool {
  every at, own in by_square {
    every trip in own { trip.square == at }
  }
}

spec fn is_workable(
  by_square: [List<Trip>],
  squares: [Square],
  free: [FreeHours],
  now: Minute,
  travel: Travel,
) -> Bool {
  by_square.size == squares.size
    and are_by_square(by_square)
    and leave_time_to_travel(by_square, travel)
    and every at, own in by_square {
      has_a_visit_each(squares[at].survey, own)
        and every trip in own { can_be_made(trip, squares, free, now, travel) }
    }
}

spec fn leave_time_to_travel(by_square: [List<Trip>], travel: Travel) -> Bool {
  every at, own in by_square { fit_among(by_square, at, own, travel) }
}

// Says that these trips, for the square at `at`, leave time for those of every other square.
spec fn fit_among(by_square: [List<Trip>], at: Size, trips: [Trip], travel: Travel) -> Bool {
  every elsewhere, others in by_square {
    every trip in trips {
      every other in others { at == elsewhere or trip.leaves_time_for(other, travel) }
    }
  }
}

proof fn one_more_square(by_square: [List<Trip>], at: Size, trips: List<Trip>, travel: Travel) {
  require at < by_square.size, leave_time_to_travel(by_square, travel)
  require fit_among(by_square, at, trips, travel)
  claim leave_time_to_travel(by_square.with_item_at(at, trips), travel)
}

spec fn are_parts_of(left: [List<Trip>], sent: [List<Trip>]) -> Bool {
  left.size == sent.size and every at, own in left {
    every cut in own {
      any trip in sent[at] { cut.is_part_of(trip) }
    }
  }
}

proof fn parts_are_workable(
  left: [List<Trip>],
  sent: [List<Trip>],
  squares: [Square],
  free: [FreeHours],
  now: Minute,
  travel: Travel,
) {
  require is_workable(sent, squares, free, now, travel), are_parts_of(left, sent)
  require every at, own in left { has_a_visit_each(squares[at].survey, own) }
  claim is_workable(left, squares, free, now, travel)
}

spec fn lists(trips: [Trip], by_square: [List<Trip>]) -> Bool {
  are_by_square(by_square)
    and (every own in by_square {
      every trip in own { trips.has(trip) }
    })
    and every trip in trips { by_square.get(trip.square) is some(own) and own.has(trip) }
}

proof fn parts_ask_no_more(plan: Rota, left: [List<Trip>], sent: [List<Trip>]) {
  require lists(plan.trips, left), are_parts_of(left, sent)
  claim every full: Rota {
    if lists(full.trips, sent) { plan.asks_no_more_than(full) }
  }
}

proof fn other_squares_are_kept(plan: Rota, left: [List<Trip>], sent: [List<Trip>], names: [Text]) {
  require lists(plan.trips, left), left.size == sent.size
  require every at, own in sent {
    left[at] == own or any trip in own { names.has(trip.observer) }
  }

  claim every full: Rota {
    if lists(full.trips, sent) { plan.leaves_other_squares_alone(full, names) }
  }
}

proof fn own_trips_are_distinct(square: Square, trips: [Trip]) {
  require has_a_visit_each(square.survey, trips)
  claim trips.all_distinct(trip => trip)
}

// Two trips in one square can't overlap, since a visit would have a minute of both.
proof fn own_trips_are_apart(square: Square, trips: [Trip]) {
  require has_a_visit_each(square.survey, trips)
  claim every one in trips {
    every other in trips {
      one == other
        or (square.survey.keeps_apart(one.span, other.span)
          and (one.span.end <= other.span.start or other.span.end <= one.span.start))
    }
  }
}

proof fn listed_trips_fit_together(
  trips: [Trip],
  by_square: [List<Trip>],
  squares: [Square],
  travel: Travel,
) {
  require by_square.size == squares.size,
    lists(trips, by_square),
    leave_time_to_travel(by_square, travel)
  require every at, own in by_square { has_a_visit_each(squares[at].survey, own) }
  claim every one in trips {
    every other in trips {
      one == other or can_both_be_made(one, other, squares, travel)
    }
  } by {
    // The time to travel only keeps apart trips in different squares.
    own_trips_are_apart(squares[one.square], by_square[one.square])
  }
}

spec fn meets_just(square: Square, trips: [Trip], targets: Int) -> Bool {
  reaches(square, trips, targets) and falls_short(square, trips, targets + 1)
}

spec fn Standing.counts(self, square: Square, trips: [Trip]) -> Bool {
  opaque
  meets_just(square, [], @booked) and meets_just(square, trips, @with_trips)
}

spec fn Standing.is_true_of(self, by_square: [List<Trip>], squares: [Square]) -> Bool {
  @square < by_square.size == squares.size and @counts(squares[@square], by_square[@square])
}

pub spec fn Rota.is_drawn_from(self, by_square: [List<Trip>], squares: [Square]) -> Bool {
  by_square.size == squares.size
    and lists(@trips, by_square)
    and (every at, own in by_square { own.size == 0 or are_just_enough(own, squares[at]) })
    and every standing in @standings { standing.is_true_of(by_square, squares) }
}

proof fn trips_have_the_same_minutes(trips: [Trip], by_square: [List<Trip>], at: Size) {
  require lists(trips, by_square), at < by_square.size
  claim every minute: Int {
    is_on_a_trip(trips, at, minute) == any trip in by_square[at] { trip.has(minute) }
  }
}

// The same as `were_kept`, for one square and its own trips.
spec fn follows(later: Square, then: Minute, square: Square, trips: [Trip], missed: Int?) -> Bool {
  identical(later.survey, square.survey) and every minute: Int {
    (later.was_watched(minute) and not later.bad_weather.has(minute) and minute < then)
      == (would_watch(square, trips, minute) and (missed != minute or square.was_watched(minute)))
  }
}

proof fn count_comes_true(
  square: Square,
  trips: [Trip],
  targets: Int,
  later: Square,
  then: Minute,
  met: Int,
) {
  require meets_just(square, trips, targets), later.has_met(met, then)
  claim if follows(later, then, square, trips, none) { met == targets }
}

proof fn standings_come_true(plan: Rota, squares: [Square], later: Square, then: Minute, met: Int) {
  require any by_square: [List<Trip>] { plan.is_drawn_from(by_square, squares) }
  require later.has_met(met, then)
  claim plan.foretells(met, squares, later, then)

  prove every by_square: [List<Trip>] {
    every one in plan.standings {
      if plan.is_drawn_from(by_square, squares)
          and were_kept([], none, squares, one.square, later, then) {
        met == one.booked
      }
    }
  } by {
    count_comes_true(squares[one.square], [], one.booked, later, then, met)
  }

  prove every by_square: [List<Trip>] {
    every one in plan.standings {
      if plan.is_drawn_from(by_square, squares)
          and were_kept(plan.trips, none, squares, one.square, later, then) {
        met == one.with_trips
      }
    }
  } by {
    trips_have_the_same_minutes(plan.trips, by_square, one.square)
  }
}

proof fn an_end_is_needed(
  square: Square,
  trips: [Trip],
  trip: Trip,
  kept: Square,
  cut: Square,
  then: Minute,
  full: Int,
  less: Int,
) {
  require are_just_enough(trips, square), trips.has(trip)
  require kept.has_met(full, then), cut.has_met(less, then)
  require follows(kept, then, square, trips, none)
  require follows(cut, then, square, trips, trip.span.start)
    or follows(cut, then, square, trips, trip.span.end - 1)
  claim less < full
}

proof fn every_end_is_needed(
  plan: Rota,
  squares: [Square],
  kept: Square,
  cut: Square,
  then: Minute,
  full: Int,
  less: Int,
) {
  require any by_square: [List<Trip>] { plan.is_drawn_from(by_square, squares) }
  require kept.has_met(full, then), cut.has_met(less, then)
  claim if plan.loses_an_end(squares, kept, cut, then) { less < full }

  prove every by_square: [List<Trip>] {
    every trip in plan.trips {
      if plan.is_drawn_from(by_square, squares)
          and were_kept(plan.trips, none, squares, trip.square, kept, then)
          and (were_kept(plan.trips, trip.span.start, squares, trip.square, cut, then)
            or were_kept(plan.trips, trip.span.end - 1, squares, trip.square, cut, then)) {
        less < full
      }
    }
  } by {
    trips_have_the_same_minutes(plan.trips, by_square, trip.square)
    an_end_is_needed(
      squares[trip.square],
      by_square[trip.square],
      trip,
      kept,
      cut,
      then,
      full,
      less,
    )
  }
}
