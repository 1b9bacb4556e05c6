// Who goes where. The squares are served one at a time, from the hours that earlier ones leave.

import ./offers { choose_trips }
import ./outlook { most_reachable }
import ./shorten { are_just_enough, shortened }
import ./survey { Outing, Square }
import ./times { Minute }
import ./trips { Travel, Trip, falls_short, has_a_visit_each, met_with, reaches, would_watch }
import ./volunteers { Diaries, FreeHours }

part proofs/rota

pub const usual_travel: Travel = 30

// The targets that the square at this position meets: now, with its bookings, with its trips as
// well, and at most, whoever might be free.
pub data Standing { square: Size, now: Size, booked: Size, with_trips: Size, possible: Size }

// The trips are in order of their starts, and then of their squares. Each square that's unfinished
// now has a standing, in order.
pub data Rota { trips: List<Trip>, standings: List<Standing> }

// No row of the free hours has this name.
pub data UnknownVolunteer { name: Text }

// Says that the trip is from now on, in one visit's windows and in its volunteer's free hours for
// its square, and leaves time for all of their outings.
pub spec fn can_be_made(
  trip: Trip,
  squares: [Square],
  free: [FreeHours],
  now: Minute,
  travel: Travel,
) -> Bool {
  square = squares.get(trip.square) else return false
  square.survey.is_in_one_visit(trip.span)
    and (every minute in trip.span.start..trip.span.end {
      minute >= now and any row in free { row.allows(trip.observer, square.name, minute) }
    })
    and every at, other in squares {
      every outing in other.outings { trip.leaves_time_for(Trip.of(at, outing), travel) }
    }
}

// Says that there's time for both trips, and that they aren't for the same visit.
pub spec fn can_both_be_made(one: Trip, other: Trip, squares: [Square], travel: Travel) -> Bool {
  one.leaves_time_for(other, travel)
    and (one.square != other.square
      or (squares.get(one.square) is some(square)
        and square.survey.keeps_apart(one.span, other.span)))
}

pub fn Rota.of(
  squares: [Square],
  free: [FreeHours],
  now: Minute,
  travel: Travel = usual_travel,
) -> Rota {
  claim every trip in result.trips { can_be_made(trip, squares, free, now, travel) }
  claim every at, trip in result.trips {
    every earlier in 0..at {
      can_both_be_made(result.trips[earlier], trip, squares, travel)
    }
  }

  claim any planned: [List<Outing>] { result.is_drawn_from(planned, squares) }
  claim if serve_in_turn(squares, free, now, travel) returns sent { lists(result.trips, sent) }

  by_square = serve_in_turn(squares, free, now, travel)
  plan = rota_from(by_square, squares, now)
  proof listed_trips_fit_together(plan.trips, by_square, squares, travel)
  prove plan.is_drawn_from(by_square, squares)
  plan
}

// Says that each trip is within one that the other rota gives the same volunteer in the same
// square.
pub spec fn Rota.asks_no_more_than(self, full: Rota) -> Bool {
  every trip in @trips {
    any whole in full.trips {
      whole.observer == trip.observer
        and whole.square == trip.square
        and whole.span.start <= trip.span.start
        and trip.span.end <= whole.span.end
    }
  }
}

// Says that it has all of the other rota's trips, in each square where these volunteers had none.
pub spec fn Rota.leaves_other_squares_alone(self, full: Rota, names: [Text]) -> Bool {
  every trip in full.trips {
    @trips.has(trip)
      or any gone in full.trips { gone.square == trip.square and names.has(gone.observer) }
  }
}

// Draws up the same rota as `Rota.of`, and then takes these volunteers off it.
pub fn Rota.without(
  names: [Text],
  squares: [Square],
  free: [FreeHours],
  now: Minute,
  travel: Travel = usual_travel,
) -> Rota fails UnknownVolunteer {
  claim succeeds == every name in names {
    any row in free { row.observer == name }
  }

  claim if fails UnknownVolunteer(who) {
    names.has(who.name) and every row in free { row.observer != who.name }
  }

  claim if succeeds {
    every trip in result.trips { not names.has(trip.observer) }
  }

  claim if succeeds and Rota.of(squares, free, now, travel) returns full {
    result.asks_no_more_than(full) and result.leaves_other_squares_alone(full, names)
  }

  // It keeps every rule that the full rota does.
  claim if succeeds {
    every trip in result.trips { can_be_made(trip, squares, free, now, travel) }
  }

  claim if succeeds {
    every at, trip in result.trips {
      every earlier in 0..at {
        can_both_be_made(result.trips[earlier], trip, squares, travel)
      }
    }
  }

  claim if succeeds {
    any planned: [List<Outing>] { result.is_drawn_from(planned, squares) }
  }

  for name in names {
    if not free.any(row => row.observer == name) { fail UnknownVolunteer { name } }
  }

  sent = serve_in_turn(squares, free, now, travel)
  left = List.filled_by(squares.size, at => trips_without(names, squares[at], sent[at]))
  plan = rota_from(left, squares, now)
  proof parts_are_workable(left, sent, squares, free, now, travel)
  proof listed_trips_fit_together(plan.trips, left, squares, travel)
  proof parts_ask_no_more(plan, left, sent)
  proof other_squares_are_kept(plan, left, sent, names)
  prove every at, own in left { own.all_distinct(trip => trip) } by {
    own_trips_are_distinct(squares[at], own)
  }

  prove plan.is_drawn_from(left, squares)
  plan
}

// Says that one of the trips is in the square at this position, at that minute.
pub spec fn is_on_a_trip(trips: [Trip], at: Size, minute: Int) -> Bool {
  any trip in trips {
    trip.square == at and trip.span.start <= minute < trip.span.end
  }
}

// Says that `later` is the square at `at`, once all of its outings and its share of the trips are
// over, with no other watching. The trips leave out the `missed` minute, if there is one.
pub spec fn were_kept(
  trips: [Trip],
  missed: Int?,
  squares: [Square],
  at: Size,
  later: Square,
  then: Minute,
) -> Bool {
  square = squares.get(at) else return false
  identical(later.survey, square.survey)
    and later.bad_weather == square.bad_weather
    and every minute: Int {
      later.was_watched(minute)
          == (square.was_watched(minute) or (is_on_a_trip(trips, at, minute) and missed != minute))
        and (minute < then or not later.was_watched(minute))
    }
}

pub proof fn the_rota_keeps_its_promise(
  squares: [Square],
  free: [FreeHours],
  now: Minute,
  travel: Travel,
  later: Square,
  then: Minute,
) {
  claim if Rota.of(squares, free, now, travel) returns plan
      and later.progress(then) returns progress {
    plan.foretells(progress.met, squares, later, then)
  } by {
    survey.progress_is_the_most(later, then, later.progress(then))
    standings_come_true(
      Rota.of(squares, free, now, travel),
      squares,
      later,
      then,
      later.progress(then).met,
    )
  }
}

// Says that `met` is the number shown for the square, if just its bookings were kept or its trips
// too.
pub spec fn Rota.foretells(self, met: Int, squares: [Square], later: Square, then: Minute) -> Bool {
  every one in @standings {
    (if were_kept([], none, squares, one.square, later, then) { met == one.booked })
      and if were_kept(@trips, none, squares, one.square, later, then) { met == one.with_trips }
  }
}

pub proof fn no_trip_has_a_minute_to_spare(
  squares: [Square],
  free: [FreeHours],
  now: Minute,
  travel: Travel,
  kept: Square,
  cut: Square,
  then: Minute,
) {
  claim if Rota.of(squares, free, now, travel) returns plan
      and kept.progress(then) returns full
      and cut.progress(then) returns less {
    if plan.loses_an_end(squares, kept, cut, then) { less.met < full.met }
  } by {
    survey.progress_is_the_most(kept, then, kept.progress(then))
    survey.progress_is_the_most(cut, then, cut.progress(then))
    every_end_is_needed(
      Rota.of(squares, free, now, travel),
      squares,
      kept,
      cut,
      then,
      kept.progress(then).met,
      cut.progress(then).met,
    )
  }
}

// Says that the rota was kept in both versions of a square, but for the first or last minute of one
// trip in `cut`.
pub spec fn Rota.loses_an_end(
  self,
  squares: [Square],
  kept: Square,
  cut: Square,
  then: Minute,
) -> Bool {
  any trip in @trips {
    were_kept(@trips, none, squares, trip.square, kept, then)
      and (were_kept(@trips, trip.span.start, squares, trip.square, cut, then)
        or were_kept(@trips, trip.span.end - 1, squares, trip.square, cut, then))
  }
}

// Both of those hold with volunteers taken off too.
pub proof fn what_is_left_keeps_its_promise(
  names: [Text],
  squares: [Square],
  free: [FreeHours],
  now: Minute,
  travel: Travel,
  later: Square,
  then: Minute,
) {
  claim if Rota.without(names, squares, free, now, travel) returns plan
      and later.progress(then) returns progress {
    plan.foretells(progress.met, squares, later, then)
  } by {
    survey.progress_is_the_most(later, then, later.progress(then))
    standings_come_true(
      Rota.without(names, squares, free, now, travel),
      squares,
      later,
      then,
      later.progress(then).met,
    )
  }
}

pub proof fn what_is_left_has_no_minute_to_spare(
  names: [Text],
  squares: [Square],
  free: [FreeHours],
  now: Minute,
  travel: Travel,
  kept: Square,
  cut: Square,
  then: Minute,
) {
  claim if Rota.without(names, squares, free, now, travel) returns plan
      and kept.progress(then) returns full
      and cut.progress(then) returns less {
    if plan.loses_an_end(squares, kept, cut, then) { less.met < full.met }
  } by {
    survey.progress_is_the_most(kept, then, kept.progress(then))
    survey.progress_is_the_most(cut, then, cut.progress(then))
    every_end_is_needed(
      Rota.without(names, squares, free, now, travel),
      squares,
      kept,
      cut,
      then,
      kept.progress(then).met,
      cut.progress(then).met,
    )
  }
}

// Returns each square's trips.
fn serve_in_turn(
  squares: [Square],
  free: [FreeHours],
  now: Minute,
  travel: Travel,
) -> List<List<Outing>> {
  claim is_workable(result, squares, free, now, travel)
  claim every at, own in result { own.is_empty() or are_just_enough(own, squares[at]) }

  var diaries = Diaries(squares, free), by_square = List.filled(squares.size, List<Outing>())
  for at in turns(squares) {
    invariant is_workable(by_square, squares, free, now, travel)
    invariant every other, own in by_square {
      own.is_empty() or are_just_enough(own, squares[other])
    }

    invariant every other, own in by_square {
      every trip in own { diaries.has_trip(Trip.of(other, trip)) }
    }

    invariant every other, one in squares {
      every outing in one.outings { diaries.has_trip(Trip.of(other, outing)) }
    }

    square = squares[at]
    available = diaries.available(at, square.name, now, travel)
    trips = shortened(square, choose_trips(square, available))

    // Each trip is part of a time that's available, so it fits wherever that does.
    prove every trip in trips {
      any whole in available { trip.is_part_of(whole) }
    }

    prove every trip in trips {
      every other: Trip {
        if diaries.has_trip(other) { Trip.of(at, trip).leaves_time_for(other, travel) }
      }
    }

    prove every trip in trips {
      every minute in trip.span.start..trip.span.end {
        minute >= now and diaries.is_free(trip.observer, square.name, minute)
      }
    }

    prove every trip in trips { can_be_made(Trip.of(at, trip), squares, free, now, travel) }
    proof one_more_square(by_square, at, trips, travel)
    diaries.add(at, trips)
    by_square[at] = trips
  }

  by_square
}

// Lists the squares' positions, with those that meet the most targets first, counting bookings.
fn turns(squares: [Square]) -> List<Size> {
  booked = squares.map(square => met_with(square, []))
  List.filled_by(squares.size, at => Size(at)).sorted_by(at => -booked[at])
}

// A trip that shared a target with one that's taken off may now have minutes to spare, so the rest
// are shortened again. Everyone is taken off first, or the order of the names could matter.
fn trips_without(names: [Text], square: Square, trips: [Outing]) -> List<Outing> {
  claim every cut in result {
    not names.has(cut.observer) and any trip in trips { cut.is_part_of(trip) }
  }

  claim if has_a_visit_each(square.survey, trips) { has_a_visit_each(square.survey, result) }
  claim if are_just_enough(trips, square) { are_just_enough(result, square) }
  claim result == trips or any trip in trips { names.has(trip.observer) }

  others = trips.filter(trip => not names.has(trip.observer))
  if others.size == trips.size { trips } else { shortened(square, others) }
}

fn rota_from(by_square: [List<Outing>], squares: [Square], now: Minute) -> Rota {
  require by_square.size == squares.size

  var standings = List<Standing>()
  for at, square in squares {
    if standing_of(square, at, by_square[at], now) is some(standing) { standings.push(standing) }
  }

  Rota { trips: in_order(by_square), standings }
}

fn in_order(by_square: [List<Outing>]) -> List<Trip> {
  claim lists(result, by_square)
  claim if every own in by_square { own.all_distinct(trip => trip) } {
    result.all_distinct(trip => trip)
  }

  var trips = List<Trip>()
  for at, own in by_square { trips.append(own.map(outing => Trip.of(at, outing))) }
  trips.sorted_by(trip => (trip.span.start, trip.square))
}

fn standing_of(square: Square, at: Size, trips: [Outing], now: Minute) -> Standing? {
  claim if result is some(standing) { standing.square == at and standing.counts(square, trips) }

  progress = square.progress(now)
  if progress.is_finished() { return none }
  Standing {
    square: at,
    now: progress.met,
    booked: met_with(square, []),
    with_trips: met_with(square, trips),
    possible: most_reachable(square, now),
  }
}
