// Who goes where. The squares are served one at a time, from the hours that earlier ones leave.

import ./offers { choose_trips }
import ./outlook { most_reachable }
import ./shorten { are_just_enough, shortened }
import ./survey { Square }
import ./times { Minute }
import ./trips { Travel, Trip, falls_short, has_a_visit_each, met_with, reaches, would_watch }
import ./volunteers { Diaries, FreeHours, is_available }

part promises/rota, proofs/rota

pub const usual_travel: Travel = 30

// The targets that the square at this position meets: now, with its bookings, with its trips as
// well, and at most, whoever might be free.
pub data Standing { square: Size, now: Size, booked: Size, with_trips: Size, possible: Size }

// The trips are in order of their starts, and then of their squares. Each square that's unfinished
// now has a standing, in order.
pub data Rota { trips: List<Trip>, standings: List<Standing> }

// No row of the free hours has this name.
pub data UnknownVolunteer { name: Text }

pub fn Rota.of(
  squares: [Square],
  free: [FreeHours],
  now: Minute,
  travel: Travel = usual_travel,
) -> Rota {
  claim result.keeps_the_rules(squares, free, now, travel)
  claim if serve_in_turn(squares, free, now, travel) returns sent { lists(result.trips, sent) }

  by_square = serve_in_turn(squares, free, now, travel)
  plan = rota_from(by_square, squares, now)
  proof listed_trips_fit_together(plan.trips, by_square, squares, travel)
  prove plan.is_drawn_from(by_square, squares)
  plan
}

// Draws up the same rota as `Rota.of`, and then takes these volunteers off it.
pub fn Rota.without(
  names: [Text],
  squares: [Square],
  free: [FreeHours],
  now: Minute,
  travel: Travel = usual_travel,
) -> Rota fails UnknownVolunteer {
  claim succeeds == every name in names {
    any row in free { row.observer == name }
  }

  claim if fails UnknownVolunteer(who) {
    names.has(who.name) and every row in free { row.observer != who.name }
  }

  claim if succeeds {
    every trip in result.trips { not names.has(trip.observer) }
  }

  claim if succeeds and Rota.of(squares, free, now, travel) returns full {
    result.asks_no_more_than(full) and result.leaves_other_squares_alone(full, names)
  }

  claim if succeeds { result.keeps_the_rules(squares, free, now, travel) }

  for name in names {
    if not free.any(row => row.observer == name) { fail UnknownVolunteer { name } }
  }

  sent = serve_in_turn(squares, free, now, travel)
  left = List.filled_by(squares.size, at => trips_without(names, squares[at], sent[at]))
  plan = rota_from(left, squares, now)
  proof parts_are_workable(left, sent, squares, free, now, travel)
  proof listed_trips_fit_together(plan.trips, left, squares, travel)
  proof parts_ask_no_more(plan, left, sent)
  proof other_squares_are_kept(plan, left, sent, names)
  prove every at, own in left { own.all_distinct(trip => trip) } by {
    own_trips_are_distinct(squares[at], own)
  }

  prove plan.is_drawn_from(left, squares)
  plan
}

// Returns each square's trips.
fn serve_in_turn(
  squares: [Square],
  free: [FreeHours],
  now: Minute,
  travel: Travel,
) -> List<List<Trip>> {
  claim is_workable(result, squares, free, now, travel)
  claim every at, own in result { own.is_empty() or are_just_enough(own, squares[at]) }

  var diaries = Diaries(squares, free), by_square = List.filled(squares.size, List<Trip>())
  for at in turns(squares) {
    invariant is_workable(by_square, squares, free, now, travel)
    invariant every other, own in by_square {
      own.is_empty() or are_just_enough(own, squares[other])
    }

    invariant every own in by_square {
      every trip in own { diaries.has_trip(trip) }
    }

    invariant every other, one in squares {
      every outing in one.outings { diaries.has_trip(Trip.of(other, outing)) }
    }

    square = squares[at]
    available = diaries.available(at, square.name, now, travel)
    trips = shortened(square, choose_trips(square, available))

    // Each trip is part of a time that's available, so it fits wherever that does.
    prove every trip in trips { is_available(trip, available) }

    prove every trip in trips {
      every other: Trip {
        if diaries.has_trip(other) { trip.leaves_time_for(other, travel) }
      }
    }

    prove every trip in trips {
      every minute in trip.span.start..trip.span.end {
        minute >= now and diaries.is_free(trip.observer, square.name, minute)
      }
    }

    prove every trip in trips { can_be_made(trip, squares, free, now, travel) }
    proof one_more_square(by_square, at, trips, travel)
    diaries.add(trips)
    by_square[at] = trips
  }

  by_square
}

// Lists the squares' positions, with those that meet the most targets first, counting bookings.
fn turns(squares: [Square]) -> List<Size> {
  booked = squares.map(square => met_with(square, []))
  List.filled_by(squares.size, at => Size(at)).sorted_by(at => -booked[at])
}

// A trip that shared a target with one that's taken off may now have minutes to spare, so the rest
// are shortened again. Everyone is taken off first, or the order of the names could matter.
fn trips_without(names: [Text], square: Square, trips: [Trip]) -> List<Trip> {
  claim every cut in result {
    not names.has(cut.observer) and any trip in trips { cut.is_part_of(trip) }
  }

  claim if has_a_visit_each(square.survey, trips) { has_a_visit_each(square.survey, result) }
  claim if are_just_enough(trips, square) { are_just_enough(result, square) }
  claim result == trips or any trip in trips { names.has(trip.observer) }

  others = trips.filter(trip => not names.has(trip.observer))
  if others.size == trips.size { trips } else { shortened(square, others) }
}

fn rota_from(by_square: [List<Trip>], squares: [Square], now: Minute) -> Rota {
  require by_square.size == squares.size
  proved require are_by_square(by_square)

  var standings = List<Standing>()
  for at, square in squares {
    if standing_of(square, at, by_square[at], now) is some(standing) { standings.push(standing) }
  }

  Rota { trips: in_order(by_square), standings }
}

fn in_order(by_square: [List<Trip>]) -> List<Trip> {
  proved require are_by_square(by_square)
  claim lists(result, by_square)
  claim if every own in by_square { own.all_distinct(trip => trip) } {
    result.all_distinct(trip => trip)
  }

  var trips = List<Trip>()
  for own in by_square { trips.extend(own) }
  trips.sorted_by(trip => (trip.span.start, trip.square))
}

fn standing_of(square: Square, at: Size, trips: [Trip], now: Minute) -> Standing? {
  claim if result is some(standing) { standing.square == at and standing.counts(square, trips) }

  progress = square.progress(now)
  if progress.is_finished() { return none }
  Standing {
    square: at,
    now: progress.met,
    booked: met_with(square, []),
    with_trips: met_with(square, trips),
    possible: most_reachable(square, now),
  }
}
