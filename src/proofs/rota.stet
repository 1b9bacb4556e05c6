// Why the rota keeps its rules: each square's trips do, and the rota lists just those.

part of rota

spec fn is_workable(
  by_square: [List<Outing>],
  squares: [Square],
  free: [FreeHours],
  now: Minute,
  travel: Travel,
) -> Bool {
  by_square.size == squares.size
    and leave_time_to_travel(by_square, travel)
    and every at, own in by_square {
      squares[at].survey.has_a_visit_each(own)
        and every trip in own { can_be_made(Trip.of(at, trip), squares, free, now, travel) }
    }
}

spec fn leave_time_to_travel(by_square: [List<Outing>], travel: Travel) -> Bool {
  every at, own in by_square { fit_among(by_square, at, own, travel) }
}

// Says that these trips, for the square at `at`, leave time for those of every other square.
spec fn fit_among(by_square: [List<Outing>], at: Size, trips: [Outing], travel: Travel) -> Bool {
  every elsewhere, others in by_square {
    every trip in trips {
      every other in others {
        at == elsewhere or Trip.of(at, trip).leaves_time_for(Trip.of(elsewhere, other), travel)
      }
    }
  }
}

proof fn one_more_square(by_square: [List<Outing>], at: Size, trips: List<Outing>, travel: Travel) {
  require at < by_square.size, leave_time_to_travel(by_square, travel)
  require fit_among(by_square, at, trips, travel)
  claim leave_time_to_travel(by_square.with_item_at(at, trips), travel)
}

spec fn lists(trips: [Trip], by_square: [List<Outing>]) -> Bool {
  (every at, own in by_square {
    every trip in own { trips.has(Trip.of(at, trip)) }
  })
    and every trip in trips {
      by_square.get(trip.square) is some(own)
        and own.has(Outing { observer: trip.observer, span: trip.span })
    }
}
