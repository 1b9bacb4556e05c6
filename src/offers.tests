import ./protocol { Edge, Protocol, Target, Window }
import ./rota_model { County }
import ./samples { dawn, dusk, hours_of, night, out, square_of, target_of }

test "one long trip is preferred to two earlier ones, and is cut to its window" {
  square = square_of([target_of(dawn, 0, 5, 120)], 1)
  short = [out("Ann", 0, 5, 6), out("Ann", 1, 5, 6)]
  expect choose_trips(square, short) == short
  expect choose_trips(square, short + [out("Bo", 2, 0, 12)]) == [out("Bo", 2, 5, 8)]
}

test "of the trips that are enough, the earliest is chosen, and then the first listed" {
  square = square_of([target_of(dawn, 0, 5)], 1)
  available = [out("Ann", 0, 6, 8), out("Bo", 0, 5, 6), out("Cai", 0, 1, 8)]
  expect choose_trips(square, available) == [out("Bo", 0, 5, 6)]
}

test "nobody is sent for minutes that meet no target, or two to one visit" {
  square = square_of([target_of(dawn, 0, 5, 120)], 1)
  expect choose_trips(square, [out("Ann", 0, 5, 6), out("Bo", 0, 6, 7)]).is_empty()
}

test "a trip tops up a booking, and earns nothing for the minutes that they share" {
  square = square_of([target_of(dawn, 0, 5, 120, 120)], 1, [out("Cai", 0, 5, 6)])
  expect choose_trips(square, [out("Ann", 0, 5, 6), out("Bo", 0, 6, 7)]) == [out("Bo", 0, 6, 7)]
}

test "a booking is given up if it blocks another target" {
  square = square_of([target_of(dawn, 0, 5), target_of(dusk, 0, 5)], 3, [out("Cai", 2, 5, 6)])
  available = [out("Ann", 0, 17, 18), out("Ann", 3, 5, 6)]
  expect choose_trips(square, available) == available
}

test "trips go by their starts, even if a later date's window comes first" {
  // 12:00 to 13:00 on the date before.
  eve = Window {
    from: Edge { event: :sunrise, offset: -18 * 60 },
    to: Edge { event: :sunrise, offset: -17 * 60 },
  }

  square = square_of([Target { ..target_of(dusk, 0, 5), windows: [dusk, eve] }], 1)
  expect choose_trips(square, [out("Ann", 0, 0, 24)]) == [out("Ann", 0, 12, 13)]
}

test "a trip in both a night and the next dawn is the only one for either" {
  square = square_of([target_of(night, 0, 0), target_of(dawn, 1, 2, 180)], 0)
  expect choose_trips(square, [out("Ann", 0, 0, 72)])
    == [out("Ann", 0, 19, 31), out("Ann", 2, 5, 8)]
}

test "the first search gives each trip that a new search would" (seed: u32) {
  county = County.from_seed(seed)
  square = county.squares([])[0]
  var offers =
    offers_for(square, county.free.map(row => Outing { observer: row.observer, span: row.span }))
  lookahead = Lookahead.of(square, offers) else return
  var trips = List<Outing>()
  while not offers.is_empty() {
    problem = problem_with(square, trips, offers)
    found = first_on_a_best_way(problem, offers)
    expect lookahead.first_on_a_best_way(problem, offers, trips.size) == found
    at = found else break
    taken = offers[at]
    trips.push(taken.trip)
    offers = offers[at + 1..].filter(offer => offer.visit.order != taken.visit.order)
  }
}
