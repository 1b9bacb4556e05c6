// Who goes where. The squares are served one at a time, from the hours that earlier ones leave.

import ./offers { choose_trips }
import ./outlook { Outlook }
import ./shorten { shortened }
import ./survey { Outing, Square }
import ./times { Minute }
import ./volunteers { Diaries, FreeHours, Travel, Trip }

pub const usual_travel: Travel = 30

// The targets that the square at this position meets: now, with its bookings, with its trips as
// well, and at most, whoever might be free.
pub data Standing { square: Size, now: Size, booked: Size, with_trips: Size, possible: Size }

// The trips are in order of their starts, and then of their squares. Each square that's unfinished
// now has a standing, in order.
pub data Rota { trips: List<Trip>, standings: List<Standing> }

pub fn Rota.of(
  squares: [Square],
  free: [FreeHours],
  now: Minute,
  travel: Travel = usual_travel,
) -> Rota {
  by_square = serve_in_turn(squares, free, now, travel)
  var standings = List<Standing>()
  for at, square in squares {
    if standing_of(square, at, by_square[at], now) is some(standing) { standings.push(standing) }
  }

  Rota { trips: in_order(by_square), standings }
}

// Returns each square's trips.
fn serve_in_turn(
  squares: [Square],
  free: [FreeHours],
  now: Minute,
  travel: Travel,
) -> List<List<Outing>> {
  var diaries = Diaries(squares, free), by_square = List.filled(squares.size, List<Outing>())
  for at in turns(squares) {
    square = squares[at]
    trips = shortened(square, choose_trips(square, diaries.available(at, square.name, now, travel)))
    diaries.add(at, trips)
    by_square[at] = trips
  }

  by_square
}

// Lists the squares' positions, with those that meet the most targets first, counting bookings.
fn turns(squares: [Square]) -> List<Size> {
  booked = squares.map(square => square.met_with([]))
  List.filled_by(squares.size, at => Size(at)).sorted_by(at => -booked[at])
}

fn in_order(by_square: [List<Outing>]) -> List<Trip> {
  var trips = List<Trip>()
  for at, own in by_square { trips.append(own.map(outing => Trip.of(at, outing))) }
  trips.sorted_by(trip => (trip.span.start, trip.square))
}

fn standing_of(square: Square, at: Size, trips: [Outing], now: Minute) -> Standing? {
  progress = square.progress(now)
  if progress.is_finished() { return none }
  Standing {
    square: at,
    now: progress.met,
    booked: square.met_with([]),
    with_trips: square.met_with(trips),
    possible: Outlook.of(square, now).reachable,
  }
}
